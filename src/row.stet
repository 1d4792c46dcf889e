// Splits one line of a table into cells, which may be quoted as in CSV.

import ./chars { byte_at, skip_blanks, skip_blanks_back, space_at }

must only panic explicitly

pub const longest_row = 4096

// In the order in which they're tried.
const separators: [u8; 4] = ['\t', ';', '|', ',']

// Its text is at start..end, without quotes or blanks. `stop` is the separator that follows it, or
// the end of the line.
pub data Cell { start: Size, end: Size, stop: Size } where start <= end <= stop <= longest_row

// Returns the cell that starts here, or none if its quote isn't closed.
pub fn cell_at(line: [u8], from: Size, separator: u8) -> Cell? {
  require from <= line.size <= longest_row
  claim if result is some(cell) { from <= cell.start and cell.stop <= line.size }
  claim if result is some(cell) { cell.stop == line.size or line[cell.stop] == separator }

  first_stop = next_stop(line, from, separator)
  start = skip_blanks(line[..first_stop], from)
  if start == first_stop or line[start] != '"' {
    return trimmed(line, start, first_stop, first_stop)
  }

  quote = try closing_quote(line, start + 1)
  stop = next_stop(line, quote + 1, separator)
  is_quoted = skip_blanks(line[..stop], quote + 1) == stop
  if is_quoted { trimmed(line, start + 1, quote, stop) } else { trimmed(line, start, stop, stop) }
}

inline fn next_stop(line: [u8], from: Size, separator: u8) -> Size {
  require from <= line.size

  from + line[from..].find_or_end(separator)
}

inline fn trimmed(line: [u8], from: Size, to: Size, stop: Size) -> Cell {
  require from <= to <= stop <= line.size <= longest_row

  start = skip_blanks(line[..to], from)
  Cell { start, end: start + skip_blanks_back(line[start..to], to - start), stop }
}

// Two quotes together stand for one, and close nothing.
fn closing_quote(line: [u8], from: Size) -> Size? {
  claim if result is some(quote) { from <= quote < line.size }

  var at: Int = from
  while at < line.size {
    if line[at] == '"' and byte_at(line, at + 1) != '"' { return at }
    at += if line[at] == '"' { 2 } else { 1 }
  }

  none
}

// The first separator that splits a line. Until that's known, a quoted cell may follow any of them.
pub fn separator_of(line: [u8]) -> u8? {
  var best = separators.size, at: Size = 0, starts_cell = true
  while at < line.size {
    decreases line.size - at

    if starts_cell and space_at(line, at) > 0 {
      at += space_at(line, at)
    } else if starts_cell and line[at] == '"' and closing_quote(line, at + 1) is some(quote) {
      (at, starts_cell) = (quote + 1, false)
    } else {
      rank = separators.find(line[at])
      if rank is some(found) { best = min(best, found) }
      (at, starts_cell) = (at + 1, rank is not none)
    }
  }

  separators.get(best)
}
