// Walks along a row of numbers and signs, as in "5 USD 6 USD 7 USD". If the row ends in a sign,
// each sign is probably that of the number before it.

part of phrase

// How many more numbers stand for the rest of a row whose end is out of reach.
const row_lookahead = 8

// A glance is enough to choose between two numbers that could each take a sign. It takes a thorough
// walk to overrule the sign before a number, as the amount after a description does.
type Pace = glance | thorough

// What a walk stopped at. It's `is_mixed` if the signs so far are of more than one currency.
type Stop =
  // A number that has no sign after it, or one that leads the next column.
  | number
  // A name, at most one space after a number, whose currency isn't the last sign's.
  | other_name
  // A sign that no later number takes.
  | sign(end: Size, is_mixed: Bool)
  // It gave up before the row ended.
  | unseen(is_mixed: Bool)

// What a row seems to end with. With `mixed_signs` it has more than one currency.
type RowEnd = number | same_sign | mixed_signs

// Glances along a row from `first`, which comes after a sign of this currency.
fn Grammar.row_end(self, currency: Currency, text: [u8], first: Rival) -> RowEnd {
  require first.end <= text.size

  match @walk_row(:glance, currency, text, first) {
    :number => :number
    :other_name => :mixed_signs
    :sign(_, is_mixed) => if is_mixed { :mixed_signs } else { :same_sign }
    // A row whose end wasn't seen only counts if its signs are all alike.
    :unseen(is_mixed) => if is_mixed { :number } else { :same_sign }
  }
}

// Whether the row surely ends in a sign. A name won't do, since "MXN    1,500.50 pesos" has its
// sign before it. Nor will a sign whose number may be just out of reach.
fn Grammar.is_seen_to_end_in_sign(self, currency: Currency, text: [u8], first: Rival) -> Bool {
  require first.end <= text.size

  @walk_row(:thorough, currency, text, first) is :sign(end, _)
    and (text.size < reach or has_letter(text[end..]))
}

inline fn Grammar.walk_row(self, pace: Pace, currency: Currency, text: [u8], first: Rival) -> Stop {
  require first.end <= text.size
  claim if result is :sign(end, _) { end <= text.size }

  // A glance gives up early if the line goes on out of reach.
  steps = if pace is :glance and text.size >= reach { row_lookahead } else { text.size }
  var rival = first, last = currency, is_mixed = false
  for _ in 0..steps {
    // Only a thorough walk passes a scale after a number's closing bracket.
    passes_scale = pace is :thorough and rival.is_money
    end = rival.end + if passes_scale { @scale(text[rival.end..]).size } else { 0 }
    start = skip_blanks(text, end)
    word = @word_in_row(text, rival, start) else return :number
    if word.meaning is :name(named) and named != last and is_adjacent(text, end, start) {
      return :other_name
    }

    :sign(next) = word.meaning else return :number
    if next != last { (last, is_mixed) = (next, true) }
    later = @rival(text, word.edge) else return :sign(word.edge, is_mixed)
    if leads_column(text, end, start, word.edge, later) { return :number }

    // A glance also gives up at a number that has a sign of its own before it.
    if pace is :glance and later.has_spaced_home_sign { break }
    rival = later
  }

  :unseen(is_mixed)
}

// The word that starts here, after a number in a row. A tag only counts after one that's money.
inline fn Grammar.word_in_row(self, text: [u8], number: Rival, at: Size) -> Found<Meaning>? {
  tag = if number.is_money { @tag_at(text, at) } else { none }
  tag else @word_after(text, at)
}
