// Follows a document's lines into and out of tables, and finds the amounts in their rows. Any other
// line is left for the finder to read as plain text.
//
// A line in a table is a gap if it lacks the separator, or is an unbroken row with text in at most
// one cell. New titles may follow a gap.

part proofs/table

import ./chars { has_digit, has_letter, skip_blanks }
import ./config { Config }
import ./phrase { Context, Grammar, Naming, Scaling, Title }
import ./row { Cell, cell_at, longest_row, separator_of }
import ./settler { Candidate, Column, Span, most_columns }

must only panic explicitly

// A line in a table waits to show whether it has the separator. Memory is fixed, so one that's
// longer than this is taken to have it.
const longest_wait = 64 * 1024

// A line's size leaves out a byte order mark and a CR. One more byte shows that it's too long.
const margin = 5
pub const longest_lookahead = longest_wait + margin

type Layout { separator: u8, titles: [Title; most_columns], columns: Size }
  where columns <= most_columns

// Returns the table that a line starts, if it starts one.
fn layout_of(grammar: Grammar, line: [u8]) -> Layout? {
  claim if result is some(layout) { layout.is_in(grammar.config) }

  if line.size > longest_row { return none }
  separator = try separator_of(line)
  if not has_shape_of_titles(line, separator) { return none }

  var titles = [Title {}; most_columns], columns: Size = 0, from: Size = 0
  while from <= line.size {
    decreases most_columns - columns

    if columns == most_columns { return none }
    cell = try cell_at(line, from, separator)
    titles[columns] = grammar.title(line[cell.start..cell.end])
    (columns, from) = (columns + 1, cell.stop + 1)
  }

  starts_table = columns >= 2
    and titles[..columns].any(title => title.kind is :money)
    and grammar.next_amount(line, -1, Context {}) is none

  if starts_table { Layout { separator, titles, columns } } else { none }
}

// What can be told without looking up any words, which is much slower.
fn has_shape_of_titles(line: [u8], separator: u8) -> Bool {
  require line.size <= longest_row

  var filled: Size = 0, ends_in_text = false, from: Size = 0
  while from <= line.size {
    decreases line.size + 1 - from

    cell = cell_at(line, from, separator) else return false
    text = line[cell.start..cell.end]
    if not has_letter(text) and has_digit(text) { return false }
    ends_in_text = not text.is_empty()
    (filled, from) = (filled + Int(ends_in_text), cell.stop + 1)
  }

  // A spreadsheet pads a report's name with empty cells.
  filled >= 2 or ends_in_text
}

spec fn Layout.is_in(self, config: Config) -> Bool {
  every title in @titles { title.naming.is_in(config) }
}

// How far a row of `size` bytes has been read.
type Row {
  size: Size,
  is_gap: Bool,

  // What its currency cells name.
  naming: Naming,
  column: Column,
  cell: Cell,

  // Where the cell's last amount ended, counted from its start.
  last_end: Int = -1,
} where cell.stop <= size <= longest_row and -1 <= last_end <= cell.end - cell.start

// Starts a row at its first cell, or returns none if it's broken.
fn Layout.open_row(self, grammar: Grammar, line: [u8]) -> Row? {
  claim if result is some(row) { row.size == line.size }
  claim if result is some(row) { row.naming.is_in(grammar.config) }

  if line.size > longest_row { return none }
  var naming = Naming.missing, filled: Size = 0, from: Size = 0
  for title in @titles[..@columns] {
    if from > line.size { return none }
    cell = try cell_at(line, from, @separator)
    if title.kind is :currency {
      naming = naming.together_with(grammar.currency_cell(line[cell.start..cell.end]))
    }

    (filled, from) = (filled + Int(cell.start < cell.end), cell.stop + 1)
  }

  if from <= line.size { return none }
  first = try cell_at(line, 0, @separator)
  Row { size: line.size, is_gap: filled <= 1, naming, column: 1, cell: first }
}

// Whether a line is a row even if it looks like titles. It has to be unbroken, and have a money
// cell with a digit, or with text but no letter, like "$ -".
fn Layout.keeps_as_row(self, grammar: Grammar, line: [u8]) -> Bool {
  claim if not result and @open_row(grammar, line) is not none {
    every column: Column { not @has_money_digit(line, column) }
  }

  var row = @open_row(grammar, line) else return false
  loop {
    invariant row.size == line.size and nth_cell(line, @separator, row.column) == row.cell
    invariant every column: Column { column >= row.column or not @has_money_digit(line, column) }
    decreases row.unread()

    text = line[row.cell.start..row.cell.end]
    is_figure = has_digit(text) or not (text.is_empty() or has_letter(text))
    if is_figure and @titles[row.column - 1].kind is :money { return true }
    proof cells_end_once(line, @separator, row.column)
    row = row.next_cell(self, line) else return false
  }
}

// Returns the cell's next amount, if it has one, and what's then left of the row, if anything.
// `start` is the line's position in the document.
fn Row.read(self, grammar: Grammar, layout: Layout, line: [u8], start: Int) -> (Candidate?, Row?) {
  require line.size == @size and -longest_row <= start <= 1 << 56

  // An amount is within its cell, has that cell's column, and comes before all that's left.
  claim if result.0 is some(found) {
    start + @size - @unread() <= found.span.start < found.span.end <= start + @cell.end
      and found.column == @column
      and if result.1 is some(rest) { found.span.end <= start + @size - rest.unread() }
  }

  claim if result.1 is some(rest) { rest.unread() < @unread() }
  claim if result.1 is some(rest) { rest.size == @size and rest.naming == @naming }

  claim if result.0 is some(found)
      and layout.is_in(grammar.config)
      and @naming.is_in(grammar.config) {
    grammar.config.has_currency(found.currency)
  }

  title = layout.titles[@column - 1]
  text = line[@cell.start..@cell.end]
  naming = title.naming.or_else(@naming)
  found: Candidate? = match title.kind {
    :money if @last_end < 0 => grammar.money_cell(text, naming, title.scaling)
    :money | :currency => none
    :codes | :text => grammar.next_amount(text, @last_end, Context { kind: title.kind, naming })
  }

  amount = found else return (none, @next_cell(layout, line))
  offset = start + @cell.start
  span = Span { start: offset + amount.span.start, end: offset + amount.span.end }
  (Candidate { ..amount, span, column: @column }, Row { ..self, last_end: amount.span.end })
}

fn Row.next_cell(self, layout: Layout, line: [u8]) -> Row? {
  require line.size == @size
  claim if result is some(later) { later.unread() < @unread() }

  if @cell.stop == @size or @column == most_columns { return none }
  cell = try cell_at(line, @cell.stop + 1, layout.separator)
  Row { ..self, column: @column + 1, cell, last_end: -1 }
}

// How many of its last bytes may still be in an amount.
fn Row.unread(self) -> Int { @size - @cell.start - max(@last_end, 0) }

// The part of a broken row that has passed.
type Passed { size: Size = 0, has_digit: Bool = false, has_separator: Bool = false }
  where size > 0 or not has_digit

fn Passed.plus(self, bytes: [u8], separator: u8) -> Passed {
  require @size + bytes.size <= 1 << 56

  Passed {
    size: @size + bytes.size,
    has_digit: @has_digit or has_digit(bytes),
    has_separator: @has_separator or bytes.has(separator),
  }
}

type Stage =
  | off
  | line_start
  // The finder reads the rest of the line.
  | text
  // The row has been copied, and the finder is at its end.
  | row(Row)
  | broken(Passed)

pub type Tables { stage: Stage, layout: Layout, follows_gap: Bool = false, line: [u8; longest_row] }

const no_table = Layout { separator: 0, titles: [Title {}; most_columns], columns: 0 }

pub fn Tables.new(is_on: Bool) -> Tables {
  Tables { stage: if is_on { :line_start } else { :off }, layout: no_table, line: [0; longest_row] }
}

pub fn Tables.is_on(self) -> Bool { @stage is not :off }
pub fn Tables.is_in_text(self) -> Bool { @stage is :off | :text }
pub spec fn Tables.is_in_row(self) -> Bool { @stage is :row(_) | :broken(_) }

// How much of the line the next step has to see, unless the line ends sooner.
pub fn Tables.lookahead(self) -> Size {
  if @stage is :off | :text | :row(_) { return 0 }
  if @layout.columns == 0 { longest_row + margin } else { longest_lookahead }
}

// How many of the bytes that it has taken may still be in an amount.
pub fn Tables.held(self) -> Int {
  match @stage {
    :off | :line_start | :text => 0
    :row(row) => row.unread()
    :broken(passed) => passed.size
  }
}

// This falls at each step that takes no bytes.
pub fn Tables.work_left(self) -> Int {
  match @stage {
    :off | :text | :broken(_) => 0
    :line_start => 1
    :row(row) => row.unread() + 1
  }
}

// Whether it only names configured currencies.
pub spec fn Tables.is_in(self, config: Config) -> Bool {
  @layout.is_in(config) and if @stage is :row(row) { row.naming.is_in(config) }
}

// Returns how many bytes it takes, and any amount that it finds. `ahead` is the line from
// `position` on, as far as the lookahead. In plain text, only call this at the end of a line.
pub fn Tables.step(edit self, grammar: Grammar, ahead: [u8], position: Int) -> (Size, Candidate?) {
  require ahead.size <= @lookahead() and @held() <= position <= (1 << 56) - ahead.size
  claim never panics
  claim terminates

  // It only takes a line's end once it has seen that, and has finished any row.
  claim result.0 <= ahead.size + 1 and result.0 <= max(old @lookahead(), 1)
  claim result.0 <= ahead.size or not @is_in_row()

  claim @work_left() < old @work_left() + 2 * result.0
  claim @held() <= old @held() + result.0
  claim if result.1 is some(found) {
    position - old @held() <= found.span.start < found.span.end <= position + result.0 - @held()
  }

  claim if (old self).is_in(grammar.config) {
    @is_in(grammar.config)
      and if result.1 is some(found) { grammar.config.has_currency(found.currency) }
  }

  match @stage {
    :off | :text => {
      @stage = :line_start
      (1, none)
    }
    :line_start => (@start_line(grammar, ahead), none)
    :row(row) => {
      (found, rest) = row.read(grammar, @layout, @line[..row.size], position - row.size)
      @stage = if rest is some(later) { :row(later) } else { :text }
      (0, found)
    }
    // The last byte is left, as it may be the CR of a line end.
    :broken(passed) if ahead.size == @lookahead() => {
      @stage = :broken(passed.plus(ahead[..ahead.size - 1], @layout.separator))
      (ahead.size - 1, none)
    }
    :broken(passed) => {
      rest = without_cr(ahead)
      line = passed.plus(rest, @layout.separator)
      (@stage, @follows_gap) = (:line_start, not line.has_separator)
      span = Span { start: position - passed.size, end: position + rest.size }
      whole = Candidate { span, currency: grammar.home, has_sign: false, reading: :unreadable }
      (ahead.size + 1, if line.has_digit { some(whole) } else { none })
    }
  }
}

// Decides what a line is, and returns how many of its bytes that takes.
fn Tables.start_line(edit self, grammar: Grammar, ahead: [u8]) -> Size {
  claim @held() <= result <= ahead.size and @work_left() <= 2 * result
  claim if (old self).is_in(grammar.config) { @is_in(grammar.config) }

  (start, line) = line_in(ahead)
  is_in_table = @layout.columns > 0
  if (@follows_gap or not is_in_table)
      and layout_of(grammar, line) is some(layout)
      and not @layout.keeps_as_row(grammar, line) {
    (@stage, @layout, @follows_gap) = (:text, layout, false)
    return 0
  }

  if is_in_table and line.size <= longest_wait and skip_blanks(line, 0) == line.size {
    // Where tabs are the separator, a blank line that has one is an empty row.
    if not line.has(@layout.separator) { @layout = no_table }
  } else if is_in_table and (line.size > longest_wait or line.has(@layout.separator)) {
    row = @layout.open_row(grammar, line) else {
      @stage = :broken(Passed {})
      return start
    }

    @line[..line.size].copy_from(line)
    (@stage, @follows_gap) = (:row(row), row.is_gap)
    return start + line.size
  }

  (@stage, @follows_gap) = (:text, true)
  0
}

// Where a line starts after any byte order mark, and its bytes from there.
fn line_in(ahead: [u8]) -> (Size, [u8]) {
  start: Size = if ahead.starts_with("\u{feff}") { 3 } else { 0 }
  (start, without_cr(ahead[start..]))
}

fn without_cr(line: [u8]) -> [u8] { line[..line.size - Int(line.last() == '\r')] }
