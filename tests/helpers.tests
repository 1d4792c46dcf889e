import random { Rng }
import spotter { Amount, Config, Document, Meaning, Scanner }

// The part of a text that an amount covers.
pub fn text_of(amount: Amount, text: Str) -> Text { text[amount.span.start..amount.span.end] }

// Each amount as it was written.
pub fn taken(text: Str) -> Text {
  spotter.scan(text).amounts.map(amount => text_of(amount, text)).join("|")
}

// Each amount as it was written, and as it was read.
pub fn found(text: Str, config: Config = Config {}) -> Text {
  spotter.scan(text, config).amounts.map(amount => "{text_of(amount, text)} = {amount}").join("; ")
}

pub fn scan_in_chunks(edit scanner: Scanner, text: [u8], size: Size) -> Document {
  var amounts = List<Amount>()
  for chunk in text.chunks(size) { scanner.push(chunk, amount => amounts.push(amount)) }
  verdict = scanner.finish(amount => amounts.push(amount))
  Document { amounts, verdict }
}

// All that a document says but its byte positions. An amount's index stands for its evidence.
pub fn readings(edit scanner: Scanner, text: Str) -> List<Text> {
  Document { amounts, verdict } = scan_in_chunks(edit scanner, text, 7)
  shown = amounts.map(amount => {
    :settled(_, evidence) = amount.outcome else return "{amount}"
    index = amounts.find_where(other => other.span == evidence.span) else panic("it's an amount")
    "{"{amount}".cut_text(" at ").0} {index})"
  })

  shown + [
    match verdict {
      :no_evidence => "no evidence"
      :agreed(evidence) => "{evidence.style.name}"
      :conflict(_, _) => "conflict"
    },
  ]
}

pub fn one_of<T: Copy>(edit rng: Rng, choices: [T]) -> T { choices[rng.below(choices.size)] }

// One of the choices, which are parted by "|".
pub fn pick(edit rng: Rng, choices: Str) -> Text { one_of(edit rng, choices.split('|').list()) }

// From `least` to `most` picks, one after another.
pub fn run_of(edit rng: Rng, choices: Str, least: Size, most: Size) -> Text {
  List.filled_by(least + rng.below(most - least + 1), _ => pick(edit rng, choices)).join("")
}

pub const column_breaks = "  |\t|      | \t|\u{a0}\u{202f}"

pub fn spellings_where(has_meaning: fn(Meaning) -> Bool) -> List<Text> {
  Config {}.words.filter(word => has_meaning(word.meaning)).map(word => "{word.text}")
}

const pieces: List<Text> = (
  "1|50|234|0|1.500|2,50|.|,|'|´| | | |\u{a0}|\u{202f}|\t|$|US$|COP|€|"
    + "pesos|(|)|-|−|/|:|#|%|mil|millón|de|pedido|total|kg|x|ñ|,oo|=|CR|(USD)|S/.|por hora "
).split('|').map(piece => "{piece}")

// Has lines and runs of blanks that are longer than the scanner's reach.
pub fn jumble(seed: u64, size: Size) -> Text {
  var rng = random.new(seed), text = ""
  while text.size < size {
    match rng.below(400) {
      0 => text.add(" ".repeat(240 + rng.below(32)))
      1..=3 => text.add("\n")
      else => text.add(one_of(edit rng, pieces))
    }
  }

  text
}
