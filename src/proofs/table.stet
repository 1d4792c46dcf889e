part of table

// Takes the real steps through a row, and keeps the amounts that give one column as theirs. It's
// none if the row is broken. Only its claim uses this.
pub fn amounts_in_column(
  grammar: Grammar,
  tables: Tables,
  line: [u8],
  column: Column,
) -> List<Candidate>? {
  // A money cell gives exactly one amount if it has a digit, and that's within the cell.
  claim if result is some(amounts)
      and tables.layout.titles[column - 1].kind is :money
      and nth_cell(line, tables.layout.separator, column) is some(cell) {
    is_all_that_it_gives(amounts, line, cell)
  }

  layout = tables.layout
  spec is_money = layout.titles[column - 1].kind is :money
  var row = try layout.open_row(grammar, line), amounts = List<Candidate>()
  loop {
    invariant row.size == line.size and nth_cell(line, layout.separator, row.column) == row.cell
    invariant if is_money and nth_cell(line, layout.separator, column) is some(cell) {
      is_read = row.column > column or (row.column == column and row.last_end >= 0)
      if is_read { is_all_that_it_gives(amounts, line, cell) } else { amounts.is_empty() }
    }

    decreases row.unread()

    (found, rest) = row.read(grammar, layout, line, 0)
    if found is some(amount) and amount.column == column { amounts.push(amount) }
    proof if row.column < column {
      cells_have_no_gaps(line, layout.separator, row.column + 1, column)
    }

    row = rest else return amounts
  }
}

spec fn is_all_that_it_gives(amounts: [Candidate], line: [u8], cell: Cell) -> Bool {
  require cell.end <= line.size

  amounts.size == Int(any byte in line[cell.start..cell.end] { '0' <= byte <= '9' })
    and every amount in amounts {
      cell.start <= amount.span.start < amount.span.end <= cell.end
    }
}

// An unbroken row with a digit in a money cell is never taken for titles, whatever came before it.
pub proof fn keeps_money_rows(grammar: Grammar, tables: Tables, ahead: [u8], column: Column) {
  spec line = line_in(ahead).1
  spec later = tables.after_starting(grammar, ahead)

  require tables.layout.columns > 0 and line.has(tables.layout.separator)
  require tables.layout.has_money_digit(line, column)

  claim if tables.layout.open_row(grammar, line) is some(row) {
    later.stage == :row(row) and later.layout == tables.layout
  }
}

// Titles are kept, dropped or replaced as a whole. New ones are just what their line would give
// outside a table, and no row of the old ones is left to read.
pub proof fn replaces_titles_entirely(grammar: Grammar, tables: Tables, ahead: [u8]) {
  spec later = tables.after_starting(grammar, ahead)

  claim later.layout == tables.layout
    or later.layout == no_table
    or (layout_of(grammar, line_in(ahead).1) == later.layout and later.stage is :text)
}

// Giving a title another scale changes nothing that a row gives, except in its own money cell.
pub proof fn scales_only_its_column(
  grammar: Grammar,
  tables: Tables,
  line: [u8],
  start: Size,
  column: Column,
  scaling: Scaling,
) {
  spec layout = tables.layout
  spec changed = layout.with_scaling(column, scaling)

  // Even that cell leaves the rest of the row as it would have.
  claim if tables.stage is :row(row) and row.size == line.size {
    row.read(grammar, changed, line, start).1 == row.read(grammar, layout, line, start).1
  }

  claim if tables.stage is :row(row)
      and row.size == line.size
      and (row.column != column or layout.titles[column - 1].kind is not :money) {
    row.read(grammar, changed, line, start) == row.read(grammar, layout, line, start)
  }
}

spec fn Layout.with_scaling(self, column: Column, scaling: Scaling) -> Layout {
  var changed = self
  changed.titles[column - 1].scaling = scaling
  changed
}

spec fn Tables.after_starting(self, grammar: Grammar, ahead: [u8]) -> Tables {
  var later = self
  _ = later.start_line(grammar, ahead)
  later
}

spec fn Layout.has_money_digit(self, line: [u8], column: Column) -> Bool {
  @titles[column - 1].kind is :money
    and nth_cell(line, @separator, column) is some(cell)
    and any byte in line[cell.start..cell.end] { '0' <= byte <= '9' }
}

spec fn nth_cell(line: [u8], separator: u8, column: Int) -> Cell? {
  claim if result is some(cell) { cell.stop <= line.size }

  if line.size > longest_row { return none }
  if column <= 1 { return cell_at(line, 0, separator) }
  earlier = try nth_cell(line, separator, column - 1)
  if earlier.stop == line.size { none } else { cell_at(line, earlier.stop + 1, separator) }
}

proof fn cells_have_no_gaps(line: [u8], separator: u8, earlier: Int, later: Int) {
  require 1 <= earlier <= later
  claim nth_cell(line, separator, later) is none or nth_cell(line, separator, earlier) is not none

  if earlier < later { cells_have_no_gaps(line, separator, earlier, later - 1) }
}

proof fn cells_end_once(line: [u8], separator: u8, column: Column) {
  claim if nth_cell(line, separator, column + 1) is none {
    every later in column + 1..=most_columns { nth_cell(line, separator, later) is none }
  }
}
