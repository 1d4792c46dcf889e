// Says what a money title multiplies its column by, as in "Ventas (millones)".

part of phrase

// It's `unclear` with two different scales, or one that writers don't agree on.
pub type Scaling = missing | zeros(Zeros) | unclear

// These aren't the scales that follow a number, since a title's "mil" may be a name's or a rate's.
const title_scales: List<Entry<Scaling>> = [
  Entry { text: "miles", meaning: :zeros(3) },
  Entry { text: "thousands", meaning: :zeros(3) },
  Entry { text: "millones", meaning: :zeros(6) },
  Entry { text: "millions", meaning: :zeros(6) },
  Entry { text: "billions", meaning: :zeros(9) },
  Entry { text: "billones", meaning: :zeros(12) },
  Entry { text: "MM", meaning: :unclear },
]

const billion_phrases: List<Text> = ["miles de millones", "mil millones"]

// The scale's word or phrase that starts here in a title.
fn Grammar.title_scale_at(self, text: [u8], at: Size) -> Found<Scaling>? {
  for phrase in billion_phrases {
    if skip_phrase(text, at, phrase) is some(edge) { return Found { meaning: :zeros(9), edge } }
  }

  @titles.scales.starting_at(text, at)
}

// Returns where a phrase ends, if it starts here in any case. One hyphen or any number of spaces
// may stand for each of its spaces.
fn skip_phrase(text: [u8], from: Size, phrase: [u8]) -> Size? {
  var at = from
  for byte in phrase {
    if at >= text.size { return none }
    if byte == ' ' and space_at(text, at) > 0 {
      at = skip_spaces(text, at)
    } else if text[at].lower_ascii() == byte or (byte == ' ' and text[at] == '-') {
      at += 1
    } else {
      return none
    }
  }

  if is_word_at(text, at) { none } else { at }
}

// What a title gives once it has this word too.
fn Scaling.followed_by(self, word: Scaling) -> Scaling {
  if self is :missing or self == word { word } else { :unclear }
}

// The power of ten of a number with these scales of its own, after its digits and after its
// bracket, or none if its title leaves that unsure.
inline fn Scaling.zeros_with(self, inner: Scale, outer: Scale) -> u8? {
  own = inner.zeros + outer.zeros
  match self {
    :missing => own
    :zeros(zeros) if (inner.size == 0 and outer.size == 0) or own == zeros => zeros
    :zeros(_) | :unclear => none
  }
}

// The power of ten of the number that `text` follows, with `outside` after its bracket. It's the
// title's if there is one.
spec fn Grammar.zeros_under(self, title: Scaling, text: [u8], outside: [u8]) -> u8 {
  if title is :zeros(zeros) { zeros } else { @scale_zeros(text) + @scale_zeros(outside) }
}

// Whether the title's scale is unclear, or that number has another.
spec fn Grammar.has_doubtful_scale(self, title: Scaling, text: [u8], outside: [u8]) -> Bool {
  has_own = @scale_word(text, 0) is not none or @scale_word(outside, 0) is not none
  title is :unclear
    or (title is :zeros(zeros) and has_own and @zeros_under(:missing, text, outside) != zeros)
}

// A title's scale leaves an amount's positions and currency alone, and whether it has a sign.
pub proof fn scales_only_the_reading(
  grammar: Grammar,
  cell: [u8],
  given: Naming,
  scaling: Scaling,
) {
  require cell.size <= longest_row

  claim if grammar.money_cell(cell, given, :missing) is some(plain) {
    grammar.money_cell(cell, given, scaling) is some(scaled)
      and scaled == Candidate { ..plain, reading: scaled.reading }
  }
}
