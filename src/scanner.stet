// Moves a fixed window over a stream of text, and passes each amount in it to the settler.
//
// It jumps from one number to the next, and only looks at the words that are beside them. A number
// can be of any length, since it's read as it passes. What surrounds it is read from the same
// bytes on each side wherever the chunks were cut, so the cuts can't change an answer.

import ./chars { byte_at, is_word_before }
import ./config { Config }
import ./number { Number }
import ./phrase { Grammar, Prefix }
import ./settler { Amount, Settler, Span, Verdict }

// How far a number's signs and words can be from its digits.
const reach = 256

// A heading may start at the edge of the reach, and what it follows matters too.
const lookbehind = 2 * reach
const window_size = 16 * 1024

// A number that's being read. `start` is its position in the document.
type Open { start: Int, prefix: Prefix, number: Number }

// Scans one document after another. It allocates all of its memory when it's made.
pub type Scanner { grammar: Grammar, settler: Settler, window: List<u8>, place: Place = Place {} }

// How far the scanner has got in a document.
type Place {
  // The document's position of the window's first byte, and of the end of the last amount, if any.
  offset: Int = 0,
  last_end: Int = -1,

  // In the window: how many bytes it has, and the next one to scan.
  filled: Size = 0,
  cursor: Size = 0,
  open: Open? = none,
}

pub fn Scanner.new(config: Config = Config {}) -> Scanner {
  Scanner {
    grammar: Grammar.new(config),
    settler: Settler.new(config.queue_capacity, config.currencies()),
    window: List.filled(window_size, u8(0)),
  }
}

// Takes the document's next bytes, which may be cut anywhere, and emits the amounts that are ready.
pub fn Scanner.push(edit self, chunk: [u8], emit: fn(Amount)) {
  var rest = chunk
  while not rest.is_empty() {
    if @place.filled == window_size { @slide() }
    piece = rest.first_items(window_size - @place.filled)
    rest = rest[piece.size..]
    @window[@place.filled..@place.filled + piece.size].copy_from(piece)
    @place.filled += piece.size

    // A position can be scanned once all that could affect it has arrived.
    recent = piece.last_items(reach)
    unready = if recent.find_last('\n') is some(at) { recent.size - at - 1 } else { reach }
    @scan_to(max(@place.filled - unready, 0), emit)
  }
}

// Ends the document, and emits its remaining amounts. The next push starts a new one.
pub fn Scanner.finish(edit self, emit: fn(Amount)) -> Verdict {
  @push("\n", emit)
  @place = Place {}
  while @settler.next(has_ended: true) is some(amount) { emit(amount) }
  @settler.end_document()
}

// Makes room. The cursor is within `reach` of the end, and needs `lookbehind` behind it.
fn Scanner.slide(edit self) {
  kept = lookbehind + reach
  dropped = window_size - kept
  @window.copy_items(dropped, 0, kept)
  @place.offset += dropped
  @place.filled -= dropped
  @place.cursor -= dropped
}

fn Scanner.scan_to(edit self, limit: Size, emit: fn(Amount)) {
  text = @window[..@place.filled]
  var at = @place.cursor
  while at < limit {
    var open = @place.open.take() else {
      at = @grammar.skim(text, at, limit)
      if at == limit { break }
      open_number(@grammar, @place, text, at)
    }

    at = open.number.read(text, at, limit)
    if at >= limit {
      @place.open = open
      break
    }

    span = Span { start: open.start, end: @place.offset + at }
    after = text[at..].first_items(reach)
    candidate = @grammar.amount(open.prefix, open.number, span, after) else continue
    @place.last_end = candidate.span.end
    at = candidate.span.end - @place.offset
    @settler.add(candidate)
    while @settler.next(has_ended: false) is some(amount) { emit(amount) }
  }

  @place.cursor = at
}

// Starts the number whose first digit is at `at`.
fn open_number(grammar: Grammar, place: Place, text: [u8], at: Size) -> Open {
  var number = grammar.empty_number, start = at
  if has_leading_dot(text, at) and place.offset + at > place.last_end {
    number.push_mark(:dot)
    start -= 1
  }

  from = max(at - lookbehind, 0)
  first = max(at - reach, 0) - from
  prefix = grammar.prefix(text[from..start], first, place.last_end - place.offset - from)
  if prefix.role is not :free { number.end_at_a_space() }
  Open { start: place.offset + start, prefix, number }
}

// The dot in $.50 is part of the number, and those in "No.50" and "Total....50" aren't.
fn has_leading_dot(text: [u8], at: Size) -> Bool {
  byte_at(text, at - 1) == '.' and byte_at(text, at - 2) != '.' and not is_word_before(text, at - 1)
}
