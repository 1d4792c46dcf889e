// Reads forward from a number. In each function, `text` starts just after the last digit, or
// after the ",oo" that stands for two more.

part of phrase

// The words that multiply a number, and how many bytes they take.
type Scale { size: Size = 0, zeros: u8 = 0, is_unclear: Bool = false, has_two_words: Bool = false }

// There may be two words, as in "mil millones". Each is at most one space away, since a wider gap
// starts another column.
inline fn Grammar.scale(self, text: [u8]) -> Scale {
  claim result.size <= text.size and result.zeros == @scale_zeros(text)

  first = @after.starting_at(text, space_at(text, 0)) else return Scale {}
  if first.meaning is :unclear_scale { return Scale { size: first.edge, is_unclear: true } }
  :scale(zeros) = first.meaning else return Scale {}

  second = @after.starting_at(text, first.edge + space_at(text, first.edge))
  if second is some(Found { meaning: :scale(more), edge }) and more > zeros {
    return Scale { size: edge, zeros: zeros + more, has_two_words: true }
  }

  if second is some(Found { meaning: :unclear_scale, edge }) {
    return Scale { size: edge, zeros, is_unclear: true }
  }

  Scale { size: first.edge, zeros }
}

// The zeros of the smallest scale that's trusted after a closing bracket. Merchants' names start
// like the others, as "Mil Sabores" does.
const million_zeros = 6

// Whether the scale after a number's closing bracket has a sure meaning, given the one inside.
inline fn Scale.is_sure_after(self, inner: Scale) -> Bool {
  makes_pair = not @has_two_words and not inner.has_two_words and @zeros > inner.zeros
  not @is_unclear and @zeros >= million_zeros and (inner.size == 0 or makes_pair)
}

// The zeros of the scale that follows a number, and of a larger one straight after that.
spec fn Grammar.scale_zeros(self, text: [u8]) -> u8 {
  claim result <= 36

  (first, end) = @scale_word(text, 0) else return 0
  (second, _) = @scale_word(text, end) else return first
  if second > first { first + second } else { first }
}

spec fn Grammar.scale_word(self, text: [u8], from: Size) -> (Zeros, Size)? {
  if from > text.size { return none }
  word = try @after.starting_at(text, from + space_at(text, from))
  if word.meaning is :scale(zeros) { (zeros, word.edge) } else { none }
}

// Returns the size of the minus that banks write after an amount, as in 500,00-, or 0. A dash that
// leads on to something is a range.
inline fn trailing_minus_at(text: [u8], at: Size) -> Size {
  size = dash_at(text, at)
  if size > 0 and is_break_at(text, at + size) { size } else { 0 }
}

spec fn has_dash(text: [u8]) -> Bool {
  any at in 0..text.size { dash_at(text, at) > 0 }
}

// Whether a word, a column or a clause ends here.
fn is_break_at(text: [u8], at: Size) -> Bool {
  match byte_at(text, at) {
    '\n' | '\r' | '\t' | ';' | '|' | '"' | ')' => true
    '.' | ',' => not byte_at(text, at + 1).is_digit()
    else => space_at(text, at) > 0
  }
}

inline fn Phrase.with_minus(self, text: [u8]) -> Phrase {
  size = trailing_minus_at(text, @after)
  Phrase { ..self, after: @after + size, is_negative: @is_negative or size > 0 }
}

// Banks write 500,00CR for a credit, and DB or DR for a debit. That leaves the sign alone, since it
// depends on whose account it is.
fn is_bank_mark_at(text: [u8], at: Size) -> Bool {
  letters = (byte_at(text, at).upper_ascii(), byte_at(text, at + 1).upper_ascii())
  letters is ('C', 'R') | ('D', 'B' | 'R') and not is_word_at(text, at + 2)
}

// People write "=", ".-" or ",-" straight after the digits, so that nobody can add more.
fn skip_closing_mark(text: [u8], at: Size) -> Size {
  match byte_at(text, at) {
    '=' => at + 1
    '.' | ',' if dash_at(text, at + 1) > 0 => at + 1 + dash_at(text, at + 1)
    else => at
  }
}

// Returns the end of the bracket that closes an amount, which a bank's mark may come before.
fn closing_bracket(text: [u8], from: Size) -> Size? {
  claim if result is some(end) { end <= text.size }

  mark = from + space_at(text, from)
  at = skip_blanks(text, if is_bank_mark_at(text, mark) { mark + 2 } else { from })
  if byte_at(text, at) == ')' { at + 1 } else { none }
}

// Reads what follows the tail. A bracket may close before a sign, as in (5) COP, or after it.
// The text includes any ",oo", since the reach is measured from the last digit.
inline fn Grammar.read_suffix(
  self,
  prefix: Prefix,
  tail_size: Size,
  look: Look,
  text: [u8],
) -> Phrase {
  require zero_cents_size(text) + tail_size <= text.size
  claim result.is_true_to(prefix, text, @config)

  ending = zero_cents_size(text)
  bare = Phrase {
    before: prefix.lead.size,
    after: ending + tail_size,
    sign: prefix.lead.sign,
    support: Support.new(prefix.lead.has_own_sign()),
    is_negative: prefix.lead.has_minus,
    has_tail: tail_size > 0,
    is_garbled: prefix.is_garbled,
    look,
  }

  var phrase = bare.with_minus(text)
  if prefix.bracketed is some(lead) {
    after = max(phrase.after, skip_closing_mark(text, ending))
    (before, sign, support) = (lead.size, lead.sign, Support.new(lead.has_own_sign()))
    inside = @with_sign(Phrase { ..phrase, before, after, sign, support }, text)
    if closing_bracket(text, inside.after) is some(end) {
      phrase = @with_bracket(inside, text, end)
    }
  }

  @with_sign(phrase, text)
}

// Adds the closing bracket that ends here, and any scale after that.
inline fn Grammar.with_bracket(self, inside: Phrase, text: [u8], end: Size) -> Phrase {
  require end <= text.size

  closed = Phrase { ..inside, after: end, is_negative: true, bracket_end: end }
  size = @scale(text[end..]).size
  if size == 0 { return closed }
  support = inside.support.with_scale_after_bracket()
  Phrase { ..closed, after: end + size, has_tail: true, look: :money, support }
}

// Adds the sign or the name that follows a phrase, if it agrees with any that the phrase has, and a
// minus after that.
inline fn Grammar.with_sign(self, phrase: Phrase, text: [u8]) -> Phrase {
  claim result.before == phrase.before and result.after <= max(phrase.after, text.size)
  claim result == phrase or (result.sign is not :missing and result.sign.is_in(@config))
  claim if phrase.support.makes_amount() { result.support.makes_amount() }
  claim if phrase.support.allows_evidence() { result.support.allows_evidence() }
  claim result.is_negative == phrase.is_negative or (result.is_negative and has_dash(text))

  from = phrase.after
  start = skip_blanks(text, from)

  // A scale may be linked to its currency, as in "2 millones de pesos".
  found = if phrase.has_tail { @word_after(text, start) } else { @word_at(text, start) }
  tag = @tag_at(text, start)
  word = tag else found else return phrase
  if word.edge > sign_reach { return phrase }
  sign = naming_of(word.meaning)
  if sign is :missing { return phrase }
  if sign is :home and (phrase.sign is not :missing or not is_adjacent(text, from, start)) {
    return phrase
  }

  if phrase.sign is :named(_) and phrase.sign != sign { return phrase }
  if sign is :home and start > from and @starts_empty_cell(text, word.edge) { return phrase }
  owner: Owner = if word.meaning.goes_before() {
    @owner(word, phrase, text, start)
  } else {
    :earlier
  }

  if owner is :later { return phrase }
  support = phrase.support.with_sign_after(tag is not none, owner is :probably_earlier)
  after = @skip_second_name(sign, text, word.edge)
  before_sign = phrase.before_sign else from
  Phrase { ..phrase, after, sign, support, before_sign }.with_minus(text)
}

// A currency may be named again, as in "500 pesos M/CTE".
fn Grammar.skip_second_name(self, sign: Naming, text: [u8], from: Size) -> Size {
  require from <= text.size
  claim result <= text.size

  start = from + space_at(text, from)
  word = @tag_at(text, start) else @after.starting_at(text, start) else return from
  if sign is not :named(_) or naming_of(word.meaning) != sign { return from }
  if word.meaning.goes_before() and @rival(text, word.edge) is not none { from } else { word.edge }
}

// Returns the word that starts here, or the next one if that's a word such as "de".
inline fn Grammar.word_after(self, text: [u8], at: Size) -> Found<Meaning>? {
  word = try @word_at(text, at)
  if word.meaning is :link { @word_at(text, skip_blanks(text, word.edge)) } else { word }
}

// Returns the known word that starts here. A currency's name isn't one if it starts a column of
// other words, as in "DOLLAR CITY".
inline fn Grammar.word_at(self, text: [u8], at: Size) -> Found<Meaning>? {
  word = try @after.starting_at(text, at)
  is_merchant = word.meaning is :name(_)
    and follows_column_break(text, at)
    and @is_joined_to_other_word(text, word.edge)

  if is_merchant { none } else { word }
}

// Whether one space or a hyphen leads on to a word that's neither a currency nor a bank's mark.
fn Grammar.is_joined_to_other_word(self, text: [u8], end: Size) -> Bool {
  require end <= text.size

  next = end + if byte_at(text, end) == '-' { 1 } else { space_at(text, end) }
  next > end
    and is_letter_at(text, next)
    and not is_bank_mark_at(text, next)
    and @after.starting_at(text, next)?.meaning is not some(:sign(_) | :home_sign | :name(_))
}
