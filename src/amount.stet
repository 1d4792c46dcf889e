// Turns a number and its phrase into an amount. Each step has a function of its own: whether it's
// money, what it's scaled by, whether it can be read, and whether it may be evidence.

part of phrase

// A number, and all that has been read around it. `rest` is the text after the number and any
// ",oo".
type Figure {
  prefix: Prefix,
  number: Number,
  rest: [u8],
  tail: Tail,
  phrase: Phrase,
  support: Support,
}

// Returns the amount that a number is part of, if it is one. `digits` is where the number is in the
// document, and `text` is what follows it.
pub fn Grammar.amount(
  self,
  prefix: Prefix,
  bare: Number,
  digits: Span,
  text: [u8],
  context: Context = Context {},
) -> Candidate? {
  require 0 <= digits.start <= digits.end <= 1 << 56
  require bare.largest_count() + text.size <= 1 << 56

  // The number with any ",oo", and the text after that.
  spec meant = bare.with_zero_cents(text)
  spec beyond = text[zero_cents_size(text)..]

  // What surrounds it, and the text after a negative's closing bracket.
  spec around = @phrase_of(prefix, meant, text, context.kind)
  spec outside = text[(around?.bracket_end else text.size)..]

  claim never panics
  claim terminates

  // It covers the digits, and takes nothing but the prefix and the text.
  claim if result is some(found) { 0 <= digits.start - found.span.start <= prefix.size() }
  claim if result is some(found) { digits.end <= found.span.end <= digits.end + text.size }

  // A title's scale has no say in whether a money cell has an amount, or in anything but its
  // reading.
  claim if context.kind is :money { (result is none) == (around is none) }
  claim if result is some(found) and around is some(phrase) {
    found == @candidate(phrase, digits, phrase.sign.or_else(context.naming), found.reading)
  }

  // Its currency is a configured one, and with no sign it's the home currency.
  claim if result is some(found) and prefix.is_in(@config) and context.naming.is_in(@config) {
    @config.has_currency(found.currency) and (found.has_sign or found.currency == @config.home)
  }

  // An ambiguous number keeps both values. Each is scaled once, by its title or else the words that
  // follow the number and its bracket, and is in the smallest unit of the currency that's reported.
  claim if result is some(found) and found.reading is not :unreadable {
    zeros = @zeros_under(context.scaling, beyond, outside) + found.currency.decimals
    (found.reading is :two(_)) == meant.written.is_ambiguous()
      and (meant.has_every_value(found.reading, zeros, is_negative: false)
        or meant.has_every_value(found.reading, zeros, is_negative: true))
  }

  // It has no value if its title's scale is unclear, or differs from its own.
  claim if result is some(found) and @has_doubtful_scale(context.scaling, beyond, outside) {
    found.reading is :unreadable
  }

  // Nor has it with a scale after its bracket that's unclear, or less than a million.
  claim if result is some(found) and @has_weak_scale(outside) { found.reading is :unreadable }

  // A number that a sign touches is never passed over.
  claim if prefix.has_touching_sign and prefix.has_sure_sign() { result is not none }

  // A minus before it is never lost, and it isn't negative without a dash or a bracket.
  claim if result is some(found) and found.reading is not :unreadable {
    zeros = @zeros_under(context.scaling, beyond, outside) + found.currency.decimals
    if prefix.lead.has_minus or (prefix.bracketed is none and not has_dash(text)) {
      meant.has_every_value(found.reading, zeros, prefix.lead.has_minus)
    }
  }

  // It's only evidence for a style that its number shows. A number that could be a time or a tax
  // number also needs a sign or a money cell, and no label but one like "por hora".
  claim if result is some(found) and found.reading is :decisive(_, style) {
    meant.written.shows(style)
      and (meant.written.has_groups_and_decimals()
        or ((found.has_sign or context.kind is :money)
          and prefix.role is :free | :fee_or_labeled | :after_month))
  }

  // Plain evidence isn't passed over.
  claim every style: Style {
    is_sure = meant.written.has_groups_and_decimals() or prefix.has_sure_sign()
    if result is some(found) and is_sure and meant.written.shows(style) {
      found.reading is :decisive(_, _) | :unreadable
    }
  }

  // It's only unreadable for one of these reasons.
  claim if result is some(found) and found.reading is :unreadable {
    not meant.written.is_readable()
      or prefix.is_garbled
      or @scale(beyond).is_unclear
      or (@scale(outside).size > 0 and not @scale(outside).is_sure_after(@scale(beyond)))
      or is_word_at(beyond, 0)
      or may_be_cut_at_a_space(prefix, meant, beyond)
      or context.naming is :unclear
      or @has_doubtful_scale(context.scaling, beyond, outside)
  }

  (number, rest) = (bare.with_zero_cents(text), text[zero_cents_size(text)..])
  tail = @tail(prefix, number, rest, context.kind)
  if @is_date_or_code(prefix, number, tail.size(), rest) { return none }

  phrase = @read_phrase(prefix, tail.size(), look_of(number, prefix.role, tail.size()), text)
  support = if context.kind is :money { phrase.support.in_money_cell() } else { phrase.support }
  figure = Figure { prefix, number, rest, tail, phrase, support }
  if not @is_money(figure, context.kind) { return none }

  naming = phrase.sign.or_else(context.naming)
  var reading = Reading.unreadable
  if naming is not :unclear
      and figure.is_legible()
      and @zeros_of(figure, text, context.scaling) is some(zeros) {
    reading = number.reading(zeros + @currency_of(naming).decimals, phrase.is_negative)
  }

  if reading is :decisive(only, _) and not figure.may_be_evidence() { reading = :one(only) }
  @candidate(phrase, digits, naming, reading)
}

// With no sign, a number has to be written like money, and can't go on like a code or have a unit.
inline fn Grammar.is_money(self, figure: Figure, kind: Kind) -> Bool {
  figure.support.makes_amount()
    or (@finds_unsigned
      and kind is not :codes
      and figure.is_written_like_money()
      and not is_joined_after(figure.rest)
      and not @has_unit(figure.tail.size(), figure.rest))
}

// It also has to have a sure reading, unless only spaces keep it from that, as in "1 234 567,89".
inline fn Figure.is_written_like_money(self) -> Bool {
  if @tail is :groups(_, has_two_decimals) { return has_two_decimals }

  role: Role = if @prefix.role is :fee_or_labeled { :labeled } else { @prefix.role }
  has_shape = (look_of(@number, role, @tail.size()) is :money and @number.is_readable())
    or is_money_with_spaces(@prefix, @number)

  has_shape and not @has_unclear_words()
}

// Whether an unknown sign, an unclear scale or letters that touch it may change its value, as in
// "HK$5", "$5 MM" and "$5x".
inline fn Figure.has_unclear_words(self) -> Bool {
  @phrase.is_garbled
    or (@tail is :scale(scale) and scale.is_unclear)
    or (@phrase.after == 0 and is_word_at(@rest, 0) and not is_bank_mark_at(@rest, 0))
}

// Whether the text beside its digits leaves them a sure meaning.
inline fn Figure.is_legible(self) -> Bool {
  spaces_matter = @support.makes_amount() or is_money_with_spaces(@prefix, @number)
  not @has_unclear_words()
    and not (spaces_matter and may_be_cut_at_a_space(@prefix, @number, @rest))
}

// The power of ten that it's scaled by, or none if that's unsure. `text` follows its last digit.
inline fn Grammar.zeros_of(self, figure: Figure, text: [u8], title: Scaling) -> u8? {
  require (figure.phrase.bracket_end else 0) <= text.size

  :scale(inner) = figure.tail else return none
  outer = if figure.phrase.bracket_end is some(end) { @scale(text[end..]) } else { Scale {} }
  if outer.size > 0 and not outer.is_sure_after(inner) { return none }
  title.zeros_with(inner, outer)
}

// 10.30 may be a time, and 900.123.456 a tax number, so they need a sure sign to be evidence.
inline fn Figure.may_be_evidence(self) -> Bool {
  @number.has_groups_and_decimals()
    or (@support.allows_evidence() and not @prefix.role.suggests_code())
}

inline fn Grammar.candidate(
  self,
  phrase: Phrase,
  digits: Span,
  naming: Naming,
  reading: Reading,
) -> Candidate {
  span = Span { start: digits.start - phrase.before, end: digits.end + phrase.after }
  has_sign = phrase.sign is not :missing or naming is :named(_)
  Candidate { span, currency: @currency_of(naming), has_sign, reading }
}

// What surrounds a number, unless it's a date or a code.
spec fn Grammar.phrase_of(self, prefix: Prefix, number: Number, text: [u8], kind: Kind) -> Phrase? {
  rest = text[zero_cents_size(text)..]
  tail_size = @tail(prefix, number, rest, kind).size()
  if @is_date_or_code(prefix, number, tail_size, rest) { return none }
  @read_phrase(prefix, tail_size, look_of(number, prefix.role, tail_size), text)
}

// Whether a text starts with a scale that's unclear, or less than a million.
spec fn Grammar.has_weak_scale(self, text: [u8]) -> Bool {
  @scale(text).is_unclear or (@scale_word(text, 0) is not none and @scale_zeros(text) < 6)
}
