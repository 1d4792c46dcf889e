part of finder

// The steps that have been taken are still right when more text arrives.
proof fn resumes(from: Progress, grammar: Grammar, text: [u8], limit: Int, more: [u8], later: Int) {
  require from.is_valid(grammar),
    is_ready(text, limit),
    limit <= later <= text.size + more.size <= longest_document
  decreases (max(limit - from.cursor, 0), Int(from.open is not none) + from.tables.work_left())

  spec paused = from.run(grammar, text, limit)
  claim paused.is_valid(grammar)
    and paused.run(grammar, text + more, later) == from.run(grammar, text + more, later)

  if from.cursor < limit and from.is_for_tables(text) {
    if line_ahead(text, from.cursor, from.tables.lookahead()) is some(line) {
      resumes(from.step_in_tables(grammar, line), grammar, text, limit, more, later)
    }
  } else if from.cursor < limit {
    before = bytes_behind(text, from.cursor)
    after = bytes_ahead(text, from.cursor)
    resumes(from.step(grammar, before, after), grammar, text, limit, more, later)
  }
}

proof fn window_shows_the_same(text: [u8], offset: Int, at: Int) {
  require 0 <= offset, 0 <= at, offset + at <= text.size, offset == 0 or at >= lookbehind
  claim bytes_behind(text[offset..], at) == bytes_behind(text, offset + at)
  claim bytes_ahead(text[offset..], at) == bytes_ahead(text, offset + at)
}

proof fn passes_over(from: Progress, grammar: Grammar, text: [u8], to: Int, limit: Int) {
  require from.is_valid(grammar),
    from.open is none,
    from.cursor <= to <= limit <= text.size <= longest_document
  require every i in from.cursor..to { not text[i].is_digit() }
  require from.tables.is_in_text()
  require not from.tables.is_on() or every i in from.cursor..to { text[i] != '\n' }
  decreases to - from.cursor
  claim Progress { ..from, cursor: to }.run(grammar, text, limit) == from.run(grammar, text, limit)

  if from.cursor < to {
    next = Progress { ..from, cursor: from.cursor + 1 }
    passes_over(next, grammar, text, to, limit)
  }
}

proof fn skips(from: Progress, grammar: Grammar, text: [u8], limit: Int) {
  require from.is_valid(grammar), from.open is none, from.tables.is_in_text()
  require from.cursor < limit <= text.size <= longest_document, text[from.cursor].is_digit()

  spec before = bytes_behind(text, from.cursor)
  spec after = bytes_ahead(text, from.cursor)
  claim if grammar.digits_to_skip(before, after) is some(size) {
    Progress { ..from, cursor: from.cursor + size }.run(grammar, text, limit)
      == from.run(grammar, text, limit)
  }
}

// Whether this number is open, or is about to be.
spec fn is_reading(from: Progress, grammar: Grammar, text: [u8], open: Open) -> Bool {
  require from.is_valid(grammar)

  if from.open is not none { return from.open == open }
  text.size <= longest_document
    and from.tables.is_in_text()
    and starts_number(grammar, text, from.cursor)
    and open == open_number(
      grammar,
      bytes_behind(text, from.cursor),
      bytes_ahead(text, from.cursor),
      from.cursor,
      from.last_end,
    )
}

proof fn takes_a_step(from: Progress, grammar: Grammar, text: [u8], limit: Int, open: Open) {
  require from.is_valid(grammar), is_reading(from, grammar, text, open)
  require from.cursor < limit <= text.size <= longest_document

  spec next = from.read_on(grammar, open, bytes_ahead(text, from.cursor))
  claim next.is_valid(grammar) and next.run(grammar, text, limit) == from.run(grammar, text, limit)

  after = bytes_ahead(text, from.cursor)
  prove from.step(grammar, bytes_behind(text, from.cursor), after)
    == from.read_on(grammar, open, after)
}

// A digit or a mark is only a few bytes, and is on one line.
proof fn step_stays_in_reach(written: Written, text: [u8], at: Int) {
  require 0 <= at <= text.size
  claim written.step(text[at..]) == written.step(bytes_ahead(text, at))
}

// Reading a number from the window, which starts at `offset`, is the same as taking its steps.
proof fn reads_in_steps(
  from: Progress,
  grammar: Grammar,
  text: [u8],
  offset: Int,
  limit: Int,
  open: Open,
  read: Number,
  end: Int,
) {
  require from.is_valid(grammar),
    is_reading(from, grammar, text, open),
    0 <= offset <= from.cursor <= text.size,
    limit <= text.size <= longest_document
  require from.open is not none or from.cursor < limit
  require open.number.written.after(text[offset..], from.cursor - offset, limit - offset)
    == (read.written, end - offset)
  decreases text.size - from.cursor

  spec to = Progress { ..from, cursor: end, open: Open { ..open, number: read } }
  claim end <= text.size
    and to.is_valid(grammar)
    and to.run(grammar, text, limit) == from.run(grammar, text, limit)
    and (end >= limit or read.written.step(bytes_ahead(text, end)) is none)

  after = bytes_ahead(text, from.cursor)
  step_stays_in_reach(open.number.written, text, from.cursor)
  if from.cursor < limit and open.number.written.step(after) is some((_, size)) {
    longer = Open { ..open, number: open.number.with_first_of(after) }
    next = Progress { ..from, cursor: from.cursor + size, open: longer }
    takes_a_step(from, grammar, text, limit, open)
    reads_in_steps(next, grammar, text, offset, limit, longer, read, end)
  } else {
    // Reading many digits at once leaves the same number as reading them singly.
    number.is_what_was_written(open.number, read)
  }
}

proof fn runs_to_the_end(from: Progress, grammar: Grammar, text: [u8]) {
  require from.is_valid(grammar), text.last() == '\n', text.size <= longest_document
  require from.cursor + Int(from.open is not none or from.tables.is_in_row()) <= text.size
  decreases (text.size - from.cursor, Int(from.open is not none) + from.tables.work_left())

  spec last = from.run(grammar, text, text.size)
  claim last.cursor == text.size and last.open is none and not last.tables.is_in_row()

  if from.cursor < text.size and from.is_for_tables(text) {
    if line_ahead(text, from.cursor, from.tables.lookahead()) is some(line) {
      runs_to_the_end(from.step_in_tables(grammar, line), grammar, text)
    }
  } else if from.cursor < text.size {
    before = bytes_behind(text, from.cursor)
    after = bytes_ahead(text, from.cursor)
    runs_to_the_end(from.step(grammar, before, after), grammar, text)
  }
}
