import random
import spotter { Amount, Config, Scanner }

import ./helpers { jumble, one_of, scan_in_chunks, tables }

// Each amount's column, or 0, its size and its reading.
fn read(text: Str) -> List<Text> {
  var scanner = Scanner.new(tables)
  document = scan_in_chunks(edit scanner, text, text.size)
  for size in [1, 1000] { expect scan_in_chunks(edit scanner, text, size) == document }
  document.amounts.map(amount => {
    "{amount.column else 0} {amount.span.end - amount.span.start} {amount}"
  })
}

// Reads a line in a table, and expects the table to go on after it.
fn read_line(line: Str) -> List<Text> {
  (mark, line_end) = each(("", "\n"), ("", "\r\n"), ("\u{feff}", "\r\n"))
  var amounts = read("nota;valor\n{mark}{line}{line_end}x;9")
  expect amounts.pop() == "2 1 [COP] 9.00"
  expect read("nota;valor\n{mark}{line}") == amounts
  amounts
}

test "a row may have 4,096 bytes" {
  expect read_line(";5".pad_start(4096, 'x')) == ["2 1 [COP] 5.00"]
}

test "a row may have 64 cells" {
  (titles, row) = ("valor" + ",iva".repeat(63), "5" + ",5".repeat(63))
  expect read("{titles}\n{row}") == List.filled_by(64, i => "{i + 1} 1 [COP] 5.00")
  expect read("{titles}\n{row},") == ["0 128 [COP] unreadable"]
}

test "a longer row is one unreadable amount, wherever its digit and its separator are" {
  size = each(4097, 20_000, 65_536, 65_537, 65_540, 65_541, 131_080)
  line = each("5;".pad_end(size, 'x'), ";5".pad_start(size), "$5" + ";".pad_start(size - 2))
  expect read_line(line) == ["0 {size} [COP] unreadable"]
}

test "a long row with no digit gives nothing" {
  expect read_line(";".pad_end(each(4097, 70_000), 'x')).is_empty()
}

test "a long line without the separator is plain text, as far as it can be held" {
  expect read_line("$5 ".pad_end(each(4097, 65_536), 'x')) == ["0 2 COP 5.00"]
  expect read("nota;valor\n" + "$5 ".pad_end(65_537, 'x')) == ["0 65537 [COP] unreadable"]
}

test "titles may follow a line of any length, so long as it lacks the separator" {
  size = each(4097, 65_537, 140_000)
  (line, column) =
    each(("x".repeat(size), 1), (";".pad_start(size, 'x'), 2), (";".pad_end(size, 'x'), 2))

  expect read("nota;valor\n;\n{line}\nvalor;nota\n9;9") == ["{column} 1 [COP] 9.00"]
}

test "a long blank line ends a table" {
  expect read("nota;valor\n{" ".repeat(5000)}\nx;9").is_empty()
}

test "a line that's too long for titles is plain text" {
  mark = each("", "\u{feff}")
  expect read(mark + "nota;valor".pad_end(4096) + "\r\nx;9") == ["2 1 [COP] 9.00"]
  for size in [4097, 4101, 4102, 70_000] {
    expect read(mark + "nota;valor".pad_end(size) + "\r\nx;9;$5") == ["0 2 COP 5.00"]
    expect read(mark + "nota;valor".pad_start(size) + "\nx;9").is_empty()
  }
}

test "a row's amounts come out when it ends, and a long line of prose doesn't wait for its end" {
  var scanner = Scanner.new(tables), amounts = List<Amount>(), counts = List<Int>()
  for chunk in ["iva,valor\n1,2", "\n", "\n$5".pad_end(4200)] {
    scanner.push(chunk, amount => amounts.push(amount))
    counts.push(amounts.size)
  }

  expect counts == [0, 2, 3]
}

test "lines that aren't rows read as they do with tables off" (seed: u64) {
  lines = jumble(seed, 10_000)

  // A cell with a bare number keeps a line from being titles, and so does a full row before it.
  // None of the lines has a semicolon.
  numbered = lines.replace("\n", "\t7\n") + "\t7"
  between_rows = "nota;valor\nx{lines.replace("\n", "x\nx;x\n")}"
  text = each(numbered, "nota;valor\n{numbered}", between_rows)
  expect spotter.scan(text, tables) == spotter.scan(text)
}

test "a jumble of titles, quotes and numbers reads the same in any chunks, and in order" (
  seed: u64,
) {
  pieces = "valor~moneda~id~USD~x~$~5~1.500~2,50~mil~(~)~-~ ~\u{a0}~\u{feff}~\"~,~,~;~|~\t~\r~\n~\n"
  var rng = random.new(seed), scanner = Scanner.new(Config { ..tables, queue_capacity: 2 })
  parts = pieces.split('~').list()
  text = List.filled_by(10_000, _ => one_of(edit rng, parts)).join("")
  whole = scan_in_chunks(edit scanner, text, text.size)
  for size in [1, 7, 300] { expect scan_in_chunks(edit scanner, text, size) == whole }

  var end = 0
  for amount in whole.amounts {
    expect end <= amount.span.start < amount.span.end <= text.size
    end = amount.span.end
  }
}
