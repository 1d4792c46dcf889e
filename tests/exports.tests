import random { Rng }
import spotter { Span }

import ../bench/exports { Export, export_width, spreadsheet }
import ./helpers { one_of, tables }

const separators: List<Text> = ["\t", ";", "|", ","]

fn expect_as_meant(made: Export) {
  found = spotter.scan(made.text, tables).amounts
  expect found.map(amount => amount.span) == made.amounts.map(written => written.cell)
  for i, amount in found {
    meant = made.amounts[i]
    expect amount.column is some(column) and column == meant.column
    expect amount.currency == (meant.currency else spotter.cop)
    expect amount.has_sign == (meant.currency is not none or made.text[meant.cell.start] == '$')
    match amount.outcome {
      :certain(value) => expect value == :exact(meant.cents)
      :settled(value, evidence) => {
        expect value == :exact(meant.cents)
        expect found.any(other => other.span == evidence.span and other.currency == amount.currency)
      }
      :unsettled(both, reason) => {
        value = if amount.currency == spotter.usd { both.decimal_dot } else { both.decimal_comma }
        expect value == :exact(meant.cents) and reason == :no_evidence
      }
      :unreadable => panic("{amount.span} is unreadable")
    }
  }
}

// Adds text, and moves the amounts that follow it.
fn insert(edit made: Export, at: Size, text: Str) {
  made.text.insert(at, text)
  for edit written in made.amounts {
    Span { start, end } = written.cell
    if start >= at {
      written.cell = Span { start: start + text.size, end: end + text.size }
    }
  }
}

const captions: List<Text> = [
  "Liquidación de ventas enero 2027",
  "Total USD",
  `"Propinas; norte, sur"`,
  "Devoluciones",
  "€",
]

// A line as a spreadsheet writes it, with this text in any cell but the last.
fn padded(edit rng: Rng, text: Str, width: Size, separator: Str) -> Text {
  var cells = List.filled_by(width, _ => one_of(edit rng, ["", "", "", " ", "\u{a0}", `""`, `" "`]))
  cells[rng.below(width - 1)] = text
  cells.join(separator)
}

test "each money cell of an export gives one amount, as its writer meant it" (seed: u64) {
  expect_as_meant(spreadsheet(seed, each(separators), 40))
}

test "the captions above an export change none of its amounts" (seed: u64) {
  separator = each(separators)
  var rng = random.new(seed), made = spreadsheet(seed, separator, 3)
  for _ in 0..=rng.below(3) {
    (caption, width) = (one_of(edit rng, captions), 2 + rng.below(8))
    insert(edit made, 0, "{padded(edit rng, caption, width, separator)}\r\n")
  }

  expect_as_meant(made)
}

test "empty rows change none of an export's amounts, whatever its separator" (seed: u64) {
  separator = each(separators)
  var rng = random.new(seed), made = spreadsheet(seed, separator, 6)
  for _ in 0..=rng.below(6) {
    from = rng.below(made.text.size)
    next_line = from + made.text.bytes[from..].find_or_end('\n') + 1
    width = 2 + rng.below(8)
    insert(edit made, next_line, "{padded(edit rng, "", width, separator)}\r\n")
  }

  expect_as_meant(made)
}

test "each section of an export is read by its own titles, whatever came before" (seed: u64) {
  // In a table, a caption's year is an amount if it falls in a money cell.
  undated = captions.filter(caption => not caption.contains("2027"))
  var rng = random.new(seed), made = Export {}
  for section in 0..4 {
    separator = one_of(edit rng, separators)
    var next = spreadsheet(seed +% u64(section), separator, rng.below(3))
    insert(edit next, 0, made.text)
    made = Export { text: next.text, amounts: made.amounts + next.amounts }
    for _ in 0..=rng.below(2) {
      gap = match rng.below(3) {
        0 => "Propinas del mes"
        1 => padded(edit rng, "", export_width, separator)
        else => padded(edit rng, one_of(edit rng, undated), export_width, separator)
      }

      made.text.add("{gap}\r\n")
    }
  }

  expect_as_meant(made)
}
