// Compares the scanner with a plain version of the rules for which titles each line is read by.
import random
import spotter { Amount, Scanner }

import ./helpers { one_of, scan_in_chunks, tables }

// No number in these has two values, so a line's amounts need no evidence from another line.
const empties: List<Text> = ["", "", " ", `""`]
const figures: List<Text> = ["90", "$5", "local 45", "$ -", "€"]
const words: List<Text> = ["Pedido", "Total", "Valor USD", "currency_code", "EUR", "N/A"]

const money_titles: List<Text> = ["$ -", "€", "Total", "Valor USD", "EUR"]

data Line { separator: Text, cells: List<Text> }

fn Line.text(self) -> Text { @cells.join(@separator) }

fn Line.is_row_under(self, titles: Line) -> Bool {
  @separator == titles.separator and @cells.size == titles.cells.size
}

fn Line.is_gap_under(self, titles: Line) -> Bool {
  @text().is_blank()
    or not @text().contains(titles.separator)
    or (@is_row_under(titles) and @cells.count(cell => not empties.has(cell)) <= 1)
}

fn Line.has_figure_under(self, titles: Line) -> Bool {
  if not @is_row_under(titles) { return false }
  for i, cell in @cells {
    if figures.has(cell) and money_titles.has(titles.cells[i]) { return true }
  }

  false
}

fn amounts_in(edit scanner: Scanner, text: Str) -> List<Amount> {
  scan_in_chunks(edit scanner, text, 7).amounts
}

// The second line is a broken row in any table, and has no amount outside one.
fn starts_table(edit scanner: Scanner, line: Str) -> Bool {
  amounts_in(edit scanner, "{line}\n\"\t;|,x7").any(amount => amount.span.start > line.size)
}

fn shown(amount: Amount, offset: Int) -> Text {
  "{offset + amount.span.start}..{offset + amount.span.end} {amount.column else 0} {amount}"
}

test "each line reads as it would just under the titles that are in force" (seed: u64) {
  choices = empties + figures + words + words
  var rng = random.new(seed), scanner = Scanner.new(tables)
  var document = "", expected = List<Text>(), in_force: Line? = none, follows_gap = false
  separators = List.filled_by(2, _ => ["\t", ";", "|", ","][rng.below(4)])
  for _ in 0..100 {
    cells = List.filled_by(1 + rng.below(3), _ => one_of(edit rng, choices))
    line = Line { separator: separators[rng.below(2)], cells }
    text = line.text()
    may_start = if in_force is some(titles) {
      follows_gap and not line.has_figure_under(titles)
    } else {
      true
    }

    if may_start and starts_table(edit scanner, text) {
      (in_force, follows_gap) = (line, false)
    } else {
      above = in_force.map(titles => "{titles.text()}\n") else ""
      found = amounts_in(edit scanner, above + text)
      expected += found.map(amount => shown(amount, document.size - above.size))
      if in_force is some(titles) {
        follows_gap = line.is_gap_under(titles)
        if text.is_blank() and not (titles.separator == "\t" and text.has('\t')) { in_force = none }
      }
    }

    document.add("{text}\n")
  }

  expect amounts_in(edit scanner, document).map(amount => shown(amount, 0)) == expected
}
