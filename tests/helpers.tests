import random { Rng }
import spotter { Amount, Config, Document, Evidence, Meaning, Scanner, Span, Verdict }

// The part of a text that an amount covers.
pub fn text_of(amount: Amount, text: Str) -> Text { text[amount.span.start..amount.span.end] }

// Each amount as it was written.
pub fn taken(text: Str) -> Text {
  spotter.scan(text).amounts.map(amount => text_of(amount, text)).join("|")
}

// Each amount as it was written, and as it was read.
pub fn found(text: Str, config: Config = Config {}) -> Text {
  spotter.scan(text, config).amounts.map(amount => "{text_of(amount, text)} = {amount}").join("; ")
}

pub const tables = Config { reads_tables: true }

// Each amount's column, its text and its reading.
pub fn read_tables(text: Str, config: Config = tables) -> List<Text> {
  var scanner = Scanner.new(config)
  document = scan_in_chunks(edit scanner, text, 1)
  expect document == spotter.scan(text, config)
  document.amounts.map(amount => {
    column = if amount.column is some(number) { "{number}: " } else { "" }
    "{column}{text_of(amount, text)} = {amount}"
  })
}

pub fn scan_in_chunks(edit scanner: Scanner, text: [u8], size: Size) -> Document {
  var amounts = List<Amount>()
  for chunk in text.chunks(size) { scanner.push(chunk, amount => amounts.push(amount)) }
  verdict = scanner.finish(amount => amounts.push(amount))
  Document { amounts, verdict }
}

// All that a text says but its byte positions. Each span, even in evidence, is replaced by its
// amount's index.
pub fn without_positions(edit scanner: Scanner, text: Str) -> Document {
  Document { amounts, verdict } = scan_in_chunks(edit scanner, text, 7)
  var indexed = copy amounts
  for edit amount in indexed {
    amount.span = index_for(amount.span, amounts)
    if amount.outcome is :settled(value, evidence) {
      amount.outcome = :settled(value, by_index(evidence, amounts))
    }
  }

  overall: Verdict = match verdict {
    :no_evidence => :no_evidence
    :agreed(evidence) => :agreed(by_index(evidence, amounts))
    :conflict(first, later) => :conflict(by_index(first, amounts), by_index(later, amounts))
  }

  Document { amounts: indexed, verdict: overall }
}

fn by_index(evidence: Evidence, amounts: [Amount]) -> Evidence {
  Evidence { ..evidence, span: index_for(evidence.span, amounts) }
}

fn index_for(span: Span, amounts: [Amount]) -> Span {
  index = amounts.find_where(amount => amount.span == span) else panic("it's an amount's span")
  Span { start: index, end: index }
}

pub fn one_of<T: Copy>(edit rng: Rng, choices: [T]) -> T { choices[rng.below(choices.size)] }

// One of the choices, which are parted by "|".
pub fn pick(edit rng: Rng, choices: Str) -> Text { one_of(edit rng, choices.split('|').list()) }

// From `least` to `most` picks, one after another.
pub fn run_of(edit rng: Rng, choices: Str, least: Size, most: Size) -> Text {
  List.filled_by(least + rng.below(most - least + 1), _ => pick(edit rng, choices)).join("")
}

pub const column_breaks = "  |\t|      | \t|\u{a0}\u{202f}"

pub fn spellings_where(has_meaning: fn(Meaning) -> Bool) -> List<Text> {
  Config {}.words.filter(word => has_meaning(word.meaning)).map(word => "{word.text}")
}

const pieces: List<Text> = (
  "1|50|234|0|1.500|2,50|.|,|'|´| | | |\u{a0}|\u{202f}|\t|$|US$|COP|€|"
    + "pesos|(|)|-|−|/|:|#|%|mil|millón|de|pedido|total|kg|x|ñ|,oo|=|CR|(USD)|S/.|por hora "
).split('|').map(piece => "{piece}")

// Has lines and runs of blanks that are longer than the scanner's reach.
pub fn jumble(seed: u64, size: Size) -> Text {
  var rng = random.new(seed), text = ""
  while text.size < size {
    match rng.below(400) {
      0 => text.add(" ".repeat(240 + rng.below(32)))
      1..=3 => text.add("\n")
      else => text.add(one_of(edit rng, pieces))
    }
  }

  text
}
