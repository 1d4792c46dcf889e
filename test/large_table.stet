// Streams a table with a broken row of over 4 GiB, and then 200,000 good rows.
import spotter { Config, Scanner, Span }

import ../bench/exports { spreadsheet }

fn main() -> u8 {
  made = spreadsheet(7, ",", 200_000)
  first_row = made.text.find_or_end('\n') + 1
  filler = "4471,45000.00,".repeat(70_000)
  rounds = (1 << 32) / filler.size + 1
  offset = rounds * filler.size + 1

  var expected: List<Span> = [Span { start: first_row, end: first_row + offset - 1 }]
  for written in made.amounts {
    expected.push(Span { start: offset + written.cell.start, end: offset + written.cell.end })
  }

  var scanner = Scanner.new(Config { reads_tables: true }), found = List<Span>()
  scanner.push(made.text[..first_row], amount => found.push(amount.span))
  for _ in 0..rounds { scanner.push(filler, amount => found.push(amount.span)) }

  scanner.push(made.text[first_row - 1..], amount => found.push(amount.span))
  _ = scanner.finish(amount => found.push(amount.span))
  Console.print("{found.size} of {expected.size} amounts were found")
  if found == expected { 0 } else { 1 }
}
