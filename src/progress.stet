// Says which amounts a document has by stepping through all of its text, with no window and no
// chunks. Claims use this. It shares the grammar, so it doesn't show that the grammar is right.

part of finder

// The amounts in a document, whose last line has been ended.
pub spec fn candidates_in(grammar: Grammar, text: [u8]) -> [Candidate] {
  Progress.new(grammar).run(grammar, text, text.size).found
}

// No number or row is lost by still being open when the document ends.
pub proof fn last_number_is_ended(grammar: Grammar, text: [u8]) {
  require text.last() == '\n', text.size <= longest_document

  spec last = Progress.new(grammar).run(grammar, text, text.size)
  claim last.cursor == text.size and last.open is none and not last.tables.is_in_row()

  runs_to_the_end(Progress.new(grammar), grammar, text)
}

spec data Progress {
  cursor: Int = 0,
  last_end: Int = -1,
  open: Open? = none,
  tables: Tables,
  found: List<Candidate> = [],
}

spec fn Progress.new(grammar: Grammar) -> Progress {
  Progress { tables: Tables.new(grammar.reads_tables) }
}

spec fn Progress.is_valid(self, grammar: Grammar) -> Bool {
  @cursor >= 0 and can_be_at(grammar, @cursor, @last_end, @open, @tables)
}

// Takes each step that starts before `limit`.
spec fn Progress.run(self, grammar: Grammar, text: [u8], limit: Int) -> Progress {
  require @is_valid(grammar), limit <= text.size
  decreases (max(limit - @cursor, 0), Int(@open is not none) + @tables.work_left())

  if @cursor >= limit or text.size > longest_document { return self }
  if @is_for_tables(text) {
    line = line_ahead(text, @cursor, @tables.lookahead()) else return self
    return @step_in_tables(grammar, line).run(grammar, text, limit)
  }

  @step(grammar, bytes_behind(text, @cursor), bytes_ahead(text, @cursor)).run(grammar, text, limit)
}

// Tables take over at the end of each line of plain text.
spec fn Progress.is_for_tables(self, text: [u8]) -> Bool {
  require 0 <= @cursor < text.size

  not @tables.is_in_text() or (@tables.is_on() and @open is none and text[@cursor] == '\n')
}

spec fn Progress.step_in_tables(self, grammar: Grammar, line: [u8]) -> Progress {
  opaque

  require @is_valid(grammar), @open is none, line.size <= @tables.lookahead()
  require @cursor + line.size <= longest_document
  claim result.is_valid(grammar) and result.open is none
  claim result.cursor > @cursor
    or (result.cursor == @cursor and result.tables.work_left() < @tables.work_left())
  claim result.cursor <= @cursor + line.size + Int(not result.tables.is_in_row())

  var tables = @tables
  (size, candidate) = tables.step(grammar, line, @cursor)
  later = Progress { ..self, cursor: @cursor + size, tables }
  found = candidate else return later
  Progress { ..later, last_end: found.span.end, found: @found + [found] }
}

spec fn Progress.step(self, grammar: Grammar, before: [u8], after: [u8]) -> Progress {
  opaque

  require @is_valid(grammar), before.size <= min(@cursor, lookbehind), after.size <= reach
  require @cursor + max(after.size, 1) <= longest_document, @tables.is_in_text()
  claim result.is_valid(grammar) and result.tables == @tables
  claim result.cursor > @cursor
    or (result.cursor == @cursor and @open is not none and result.open is none)

  if @open is some(open) { return @read_on(grammar, open, after) }
  if after.size == 0 or not after[0].is_digit() { return Progress { ..self, cursor: @cursor + 1 } }
  if grammar.digits_to_skip(before, after) is some(size) {
    return Progress { ..self, cursor: @cursor + size }
  }

  @read_on(grammar, open_number(grammar, before, after, @cursor, @last_end), after)
}

// Adds one digit or mark to a number, or else ends it.
spec fn Progress.read_on(self, grammar: Grammar, open: Open, after: [u8]) -> Progress {
  require after.size <= reach, 0 <= open.start, open.start + open.number.written.size() <= @cursor
  require @cursor + max(after.size, 1) <= longest_document

  if open.number.written.step(after) is some((_, size)) {
    longer = Open { ..open, number: open.number.with_first_of(after) }
    return Progress { ..self, cursor: @cursor + size, open: longer }
  }

  digits = Span { start: open.start, end: @cursor }
  found = grammar.amount(open.prefix, open.number, digits, after)
    else return Progress { ..self, open: none }
  Progress {
    cursor: found.span.end,
    last_end: found.span.end,
    tables: @tables,
    found: @found + [found],
  }
}

// Whether a number that the grammar has to read starts here.
spec fn starts_number(grammar: Grammar, text: [u8], at: Int) -> Bool {
  0 <= at < text.size
    and text[at].is_digit()
    and grammar.digits_to_skip(bytes_behind(text, at), bytes_ahead(text, at)) is none
}

spec fn bytes_behind(text: [u8], at: Int) -> [u8] {
  require 0 <= at <= text.size

  text[max(at - lookbehind, 0)..at]
}

spec fn bytes_ahead(text: [u8], at: Int) -> [u8] {
  require 0 <= at <= text.size

  text[at..end_of_line(text, at, min(at + reach, text.size))]
}

// The rest of the line, as far as the lookahead. It's none if more text could add to that.
spec fn line_ahead(text: [u8], at: Int, lookahead: Int) -> [u8]? {
  require 0 <= at <= text.size, lookahead >= 0

  end = end_of_line(text, at, min(at + lookahead, text.size))
  if end == text.size and end < at + lookahead { none } else { text[at..end] }
}

spec fn end_of_line(text: [u8], at: Int, limit: Int) -> Int {
  require 0 <= at <= limit <= text.size
  decreases limit - at
  claim at <= result <= limit and (result == limit or text[result] == '\n')
  claim every i in at..result { text[i] != '\n' }

  if at == limit or text[at] == '\n' { at } else { end_of_line(text, at + 1, limit) }
}

// Whether nothing that's added to the text can change what's ahead of a position before `limit`.
spec fn is_ready(text: [u8], limit: Int) -> Bool {
  0 <= limit <= text.size and (limit == 0 or limit + reach <= text.size or text[limit - 1] == '\n')
}
