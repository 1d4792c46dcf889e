// Moves a fixed window over a stream of text, and finds each amount in it.
//
// It jumps from one number to the next, and only looks at the words that are beside them. A number
// can be of any length, since it's read as it passes. The grammar is only ever given the bytes
// `behind` a position and those `ahead` of it, which are the same wherever the chunks were cut.
//
// With tables on, each line is first offered to `Tables`, which takes those that are rows.

part progress, proofs/finder

import ./chars { byte_at, is_word_before }
import ./config { Config }
import ./number { Number, Written }
import ./phrase { Grammar, Open, lookbehind, next_digit, open_number, reach }
import ./settler { Candidate, Span }
import ./table { Tables, longest_lookahead }

// The most that can be added at once. The window also keeps what the last piece left it needing.
pub const piece_size = 16 * 1024
const kept = lookbehind + longest_lookahead
const window_size = kept + piece_size

// Unless a long line is waiting, only this much of the window is used, so that it stays in the
// cache.
const usual_size = lookbehind + reach + piece_size

// A count of digits is a Size.
const longest_document = 1 << 56

pub type Finder {
  pub readonly grammar: Grammar,
  window: List<u8>,
  place: Place,

  // The whole document so far, and the amounts that `next` has returned from it.
  pub readonly document: ProofOnly<List<u8>> = proof_only([]),
  pub readonly found: ProofOnly<List<Candidate>> = proof_only([]),
} where window.size == window_size
  claim @place.is_valid(@grammar, @document)
  claim @window[..@place.filled] == @document[@place.offset..]
  // Going on from here finds just what starting again would, with all of the text at once.
  claim @place.outlook(@grammar, @document, @found)
    == Progress.new(@grammar).run(@grammar, @document, @place.offset + @place.ready)

// How far it has got in a document.
type Place {
  // The document's position of the window's first byte, and of the end of the last amount, if any.
  offset: Size = 0,
  last_end: Int = -1,

  // In the window: how many bytes it has, how many of them can be scanned, and the next to scan.
  filled: Size = 0,
  ready: Size = 0,
  cursor: Size = 0,

  // No line ends between the cursor and here, which saves searching a line for each of its numbers.
  line_end: Size = 0,
  open: Open? = none,
  tables: Tables,
}
  where filled <= window_size
    and cursor <= filled
    and line_end <= filled
    and filled - reach <= ready <= filled
    and offset + filled <= longest_document
    and last_end >= -1
    and max(last_end, 0) + tables.held() <= offset + cursor
    and (open is none or tables.is_in_text())
    and if open is some(held) { held.start + held.number.largest_count() <= offset + cursor }

spec fn Place.is_valid(self, grammar: Grammar, document: [u8]) -> Bool {
  can_be_at(grammar, @offset + @cursor, @last_end, @open, @tables)
    and document.size == @offset + @filled
    and (@offset == 0 or @cursor >= lookbehind)
    and is_ready(document, @offset + @ready)
    and (@ready == @filled or document[document.size - 1] != '\n')
    and every i in @offset + @cursor..@offset + @line_end { document[i] != '\n' }
}

spec fn Place.progress(self, found: [Candidate]) -> Progress {
  Progress { cursor: @offset + @cursor, last_end: @last_end, open: @open, tables: @tables, found }
}

// Where it will be once it has scanned all that's ready.
spec fn Place.outlook(self, grammar: Grammar, document: [u8], found: [Candidate]) -> Progress {
  require @is_valid(grammar, document)

  @progress(found).run(grammar, document, @offset + @ready)
}

// Whether the last amount, the open number or row, and the cursor come in that order.
spec fn can_be_at(
  grammar: Grammar,
  cursor: Int,
  last_end: Int,
  open: Open?,
  tables: Tables,
) -> Bool {
  last_end >= -1
    and max(last_end, 0) + tables.held() <= cursor
    and tables.is_in(grammar.config)
    and (open is none or tables.is_in_text())
    and if open is some(Open { start, prefix, number }) {
      max(last_end, 0) <= start - prefix.size()
        and start + max(number.written.size(), 1) <= cursor
        and prefix.is_in(grammar.config)
    }
}

pub spec fn Finder.last_end(self) -> Int { @place.last_end }

// Whether any new amount is in a configured currency, and follows the one that ended at `earlier`.
spec fn Finder.has_reported(self, candidate: Candidate?, earlier: Int) -> Bool {
  found = candidate else return @last_end() == earlier
  max(earlier, 0) <= found.span.start < found.span.end
    and @last_end() == found.span.end
    and @grammar.config.has_currency(found.currency)
}

// Whether it has scanned all that it can. A line that may be in a table waits for its end.
pub fn Finder.is_idle(self) -> Bool {
  @place.cursor >= @place.ready
    or (@place.line_end == @place.filled
      and @place.filled < @place.cursor + @place.tables.lookahead())
}

// Each amount takes a byte, or ends the open number, or is in the row that has been taken.
pub fn Finder.work_left(self) -> Int {
  2 * (@place.filled - @place.cursor) + Int(@place.open is not none) + @place.tables.work_left()
}

pub fn Finder.new(config: Config) -> Finder {
  claim result.grammar.config == config and result.document.is_empty() and result.found.is_empty()

  place = Place { tables: Tables.new(config.reads_tables) }
  Finder { grammar: Grammar.new(config), window: List.filled(window_size, u8(0)), place }
}

// Takes the document's next bytes. Call `next` until it returns none before adding more.
pub fn Finder.add(edit self, piece: [u8]) {
  require @is_idle() and piece.size <= piece_size
  claim @document == old @document + piece and @last_end() == (old self).last_end()
  claim @work_left() <= old @work_left() + 2 * piece.size

  if @place.offset + @place.filled + piece.size > longest_document { document_is_too_long() }
  if @place.filled + piece.size > usual_size and @place.cursor > lookbehind { @slide() }
  filled = @place.filled + piece.size
  @window[@place.filled..filled].copy_from(piece)

  // A position can be scanned once all that could affect it has arrived.
  recent = piece.last_items(reach)
  unready = if recent.find_last('\n') is some(at) { recent.size - at - 1 } else { reach }
  ready: Size = max(@place.ready, filled - unready)

  proof {
    (limit, later) = (@place.offset + @place.ready, @place.offset + ready)
    resumes(Progress.new(@grammar), @grammar, @document, limit, piece, later)
  }

  (@place.filled, @place.ready) = (filled, ready)
  @document = proof_only(@document + piece)
}

internal fn document_is_too_long() -> never { panic("a document has at most 2^56 bytes") }

// Makes room. The cursor needs `lookbehind` behind it.
fn Finder.slide(edit self) {
  require @is_idle() and @place.cursor >= lookbehind
  claim @place.filled <= kept
    and @place.offset + @place.filled == old (@place.offset + @place.filled)
  claim @is_idle() and @work_left() == old @work_left()

  dropped = @place.cursor - lookbehind
  @window.copy_items(dropped, 0, @place.filled - dropped)
  (@place.offset, @place.filled, @place.ready, @place.cursor, @place.line_end) = (
    @place.offset + dropped,
    @place.filled - dropped,
    @place.ready - dropped,
    lookbehind,
    max(@place.line_end - dropped, 0),
  )
}

// Returns the next amount, or none if that will take more text.
pub fn Finder.next(edit self) -> Candidate? {
  claim result is not none or @is_idle()
  claim @found == if result is some(found) { old @found + [found] } else { old @found }
  claim @work_left() <= old @work_left() - Int(result is not none)
  claim @has_reported(result, (old self).last_end())

  loop {
    invariant @found == old @found and @last_end() == (old self).last_end()
    invariant @work_left() <= old @work_left()
    decreases @work_left()

    if @place.tables.is_in_text() and @next_in_text() is some(found) { return found }
    if @place.cursor >= @place.ready { return none }
    @place.line_end = find_line_end(@window[..@place.filled], @place.cursor, @place.line_end)
    if @is_idle() { return none }
    if @step_in_tables() is some(found) { return found }
  }
}

// Shows `Tables` the rest of the line, whose end has been looked for.
fn Finder.step_in_tables(edit self) -> Candidate? {
  require not @is_idle() and @place.cursor <= @place.line_end and @place.open is none
  proved require @place.progress(@found).is_for_tables(@document)
  proved require @place.line_end == @place.filled or @window[@place.line_end] == '\n'
  claim @found == if result is some(found) { old @found + [found] } else { old @found }
  claim @work_left() < old @work_left()
  claim @has_reported(result, (old self).last_end())

  line = @window[@place.cursor..min(@place.line_end, @place.cursor + @place.tables.lookahead())]
  prove line_ahead(@document, @place.offset + @place.cursor, @place.tables.lookahead()) == line
  found = try @place.step_in_tables(@grammar, line)
  @found = proof_only(@found + [found])
  found
}

fn Place.step_in_tables(edit self, grammar: Grammar, line: [u8]) -> Candidate? {
  require @open is none and line.size <= @tables.lookahead()
  require @cursor + min(line.size + 1, max(@tables.lookahead(), 1)) <= @filled
  claim @tables.work_left() < old @tables.work_left() + 2 * (@cursor - old @cursor)

  (size, found) = @tables.step(grammar, line, @offset + @cursor)
  @cursor += size
  if found is some(amount) { @last_end = amount.span.end }
  found
}

// Returns the next amount in plain text. With tables on, it stops at the end of the line.
fn Finder.next_in_text(edit self) -> Candidate? {
  require @place.tables.is_in_text()
  claim if result is none and @place.cursor < @place.ready {
    @place.open is none and @place.progress(@found).is_for_tables(@document)
  }

  claim @found == if result is some(found) { old @found + [found] } else { old @found }
  claim @work_left() <= old @work_left() - Int(result is not none)
  claim @has_reported(result, (old self).last_end())

  text = @window[..@place.filled]
  while @place.cursor < @place.ready {
    invariant @place.is_valid(@grammar, @document)
    invariant @place.outlook(@grammar, @document, @found)
      == (old @place).outlook(@grammar, @document, @found)
    invariant @work_left() <= old @work_left()
    decreases @work_left()

    spec was_open = @place.open
    var open = @place.open.take() else {
      @place.skim(@grammar, text, @document, @found)
      if @place.cursor >= @place.ready or not text[@place.cursor].is_digit() { break }
      proof window_shows_the_same(@document, @place.offset, @place.cursor)
      position = @place.offset + @place.cursor
      rest = ahead(text, @place.cursor, edit @place.line_end)
      open_number(@grammar, behind(text, @place.cursor), rest, position, @place.last_end)
    }

    spec begun = open
    spec from = Progress { ..@place.progress(@found), open: was_open }
    @place.cursor = open.number.read(text, @place.cursor, @place.ready)
    proof reads_in_steps(
      from,
      @grammar,
      @document,
      @place.offset,
      @place.offset + @place.ready,
      begun,
      open.number,
      @place.offset + @place.cursor,
    )
    if @place.cursor >= @place.ready {
      @place.open = open
      break
    }

    span = Span { start: open.start, end: @place.offset + @place.cursor }
    after = ahead(text, @place.cursor, edit @place.line_end)
    proof window_shows_the_same(@document, @place.offset, @place.cursor)
    prove after == bytes_ahead(@document, span.end)
    proof takes_a_step(
      Progress { ..@place.progress(@found), open },
      @grammar,
      @document,
      @place.offset + @place.ready,
      open,
    )
    candidate = @grammar.amount(open.prefix, open.number, span, after) else continue
    @place.cursor = candidate.span.end - @place.offset
    @place.last_end = candidate.span.end
    @found = proof_only(@found + [candidate])
    return candidate
  }

  none
}

pub fn Finder.end_document(edit self) {
  claim @document.is_empty() and @found.is_empty()

  tables = Tables.new(@grammar.reads_tables)
  (@place, @document, @found) = (Place { tables }, proof_only([]), proof_only([]))
}

// Once the last line has ended, it has found the same amounts however the text was cut.
pub proof fn finds_them_all(finder: Finder) {
  require finder.is_idle(), finder.document.last() == '\n'
  claim finder.found == candidates_in(finder.grammar, finder.document)
}

// Moves on to the next number that could be money, or past all that's ready if there's none. With
// tables on, it stops at the end of the line.
fn Place.skim(
  edit self,
  grammar: Grammar,
  text: [u8],
  document: ProofOnly<List<u8>>,
  found: ProofOnly<List<Candidate>>,
) {
  require text.size == @filled and @open is none and @tables.is_in_text()
  proved require @is_valid(grammar, document) and text == document[@offset..]
  claim @cursor >= old @cursor
    and (@cursor >= @ready
      or text[@cursor].is_digit()
      or (@tables.is_on() and text[@cursor] == '\n'))
  claim @is_valid(grammar, document)
  claim @outlook(grammar, document, found) == old @outlook(grammar, document, found)
  claim @cursor >= @ready
    or text[@cursor] == '\n'
    or starts_number(grammar, document, @offset + @cursor)
  claim terminates

  var at = @cursor, line_end = @line_end
  if @tables.is_on() { line_end = find_line_end(text, at, line_end) }
  limit = if @tables.is_on() { min(line_end, @ready) } else { @ready }
  while at < limit {
    spec here = Place { ..self, cursor: at, line_end }

    invariant @cursor <= at <= text.size and line_end <= text.size
    invariant here.is_valid(grammar, document)
    invariant limit == @ready or (@tables.is_on() and at <= limit and text[limit] == '\n')

    // What it skips changes nothing that will be found.
    invariant here.outlook(grammar, document, found) == @outlook(grammar, document, found)

    spec from = Progress { ..@progress(found), cursor: @offset + at }
    if not text[at].is_digit() {
      at = next_digit(text[..limit], at + 1)
      proof passes_over(from, grammar, document, @offset + at, @offset + @ready)
      continue
    }

    proof window_shows_the_same(document, @offset, at)
    proof skips(from, grammar, document, @offset + @ready)
    at += grammar.digits_to_skip(behind(text, at), ahead(text, at, edit line_end)) else break
  }

  (@cursor, @line_end) = (at, line_end)
}

inline fn behind(text: [u8], at: Size) -> [u8] { text[max(at - lookbehind, 0)..at] }

// The rest of the line, as far as the reach.
inline fn ahead(text: [u8], at: Size, edit line_end: Size) -> [u8] {
  require at <= text.size and line_end <= text.size
  proved require every i in at..line_end { text[i] != '\n' }
  claim line_end <= text.size and every i in at..line_end { text[i] != '\n' }
  claim result == bytes_ahead(text, at)

  line_end = find_line_end(text, at, line_end)
  text[at..min(line_end, at + reach)]
}

// Where the line ends, or else the text. No line ends between `at` and `searched`.
inline fn find_line_end(text: [u8], at: Size, searched: Size) -> Size {
  require at <= text.size and searched <= text.size

  from = max(searched, at)
  if byte_at(text, from) == '\n' { from } else { from + text[from..].find_or_end('\n') }
}
