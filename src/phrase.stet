// Reads the words and signs around a number, and decides whether it's an amount of money.
//
// The text after a number stops at the end of its line, so the scanner needn't wait for the next
// one.

part prefix
part suffix
part tail
part between
part row_end
part codes
part heading
part strays
part tags
part empty_cell
part description
part skim
part naming
part scaling
part title
part cell

import ./chars {
  byte_at, dash_at, dash_before, follows_column_break, has_letter, is_letter_at, is_word_at,
  is_word_before, skip_blanks, skip_blanks_back, skip_spaces, skip_word, space_at, space_before,
}
import ./config { Config, Meaning, Spelling, Zeros }
import ./currency { Currency }
import ./lexicon { Entry, Found, Lexicon }
import ./number { Number, Reading, Style, Written, is_group_at, zero_cents_size }
import ./row { longest_row }
import ./settler { Candidate, Span }
import ./support { Support }

must only panic explicitly

// How far a number's signs and words can be from its digits.
pub const reach = 256

// A heading may start at the edge of the reach, and what it follows matters too.
pub const lookbehind = 2 * reach

// A sign has to leave room to see that its word doesn't go on, even before a leading dot.
const sign_reach = reach - 3

pub type Grammar {
  before: Lexicon<Meaning>,
  after: Lexicon<Meaning>,
  pub readonly home: Currency,
  finds_unsigned: Bool,
  pub readonly reads_tables: Bool,
  titles: TitleWords,

  // For skimming: the words that can make money of a whole number.
  money_before: Lexicon<Meaning>,
  money_after: Lexicon<Meaning>,
  groups_with_spaces: Bool,

  // The recognizers, before their first digit.
  pub readonly empty_number: Number,
  pub readonly config: ProofOnly<Config>,
} where empty_number.largest_count() == 0
  claim @home == @config.home
  claim @empty_number.written == Written { conventions: @config.conventions }
  claim every meaning: Meaning {
    if @before.knows(meaning) or @after.knows(meaning) { @config.has_meaning(meaning) }
  }

pub fn Grammar.new(config: Config) -> Grammar {
  claim result.config == config

  words = config.words.map(word => {
    Entry { text: "{word.text}", meaning: word.meaning, needs_capitals: word.needs_capitals }
  })

  money = words.filter(word => word.meaning.makes_money())
  Grammar {
    before: Lexicon.new(words.filter(word => word.meaning.goes_before()), :backward),
    after: Lexicon.new(words.filter(word => word.meaning.goes_after()), :forward),
    home: config.home,
    finds_unsigned: config.finds_unsigned,
    reads_tables: config.reads_tables,
    titles: TitleWords.new(config, words),
    money_before: Lexicon.new(money.filter(word => word.meaning.goes_before()), :backward),
    money_after: Lexicon.new(money, :forward),
    groups_with_spaces: config.conventions.any(convention => convention.thousands is :space),
    empty_number: Number.new(config.conventions),
    config: proof_only(config),
  }
}

// What a number would be taken for if it had no sign. A code is a date or an order number.
type Look = money | code | other

// What surrounds a number, and how many bytes that takes on each side.
type Phrase {
  before: Size,
  after: Size,
  sign: Naming,
  support: Support,
  is_negative: Bool,

  // It has a tail, or a scale after its bracket.
  has_tail: Bool,
  look: Look,

  // It starts with the $ of some currency that isn't known.
  is_garbled: Bool,

  // Where it ended before it took a sign or a name after the number.
  before_sign: Size? = none,

  // Where the bracket that makes it negative ends.
  bracket_end: Size? = none,
} where sign is not :unclear

// What holds of each reading of a phrase, whichever of the prefix's signs it takes.
spec fn Phrase.is_true_to(self, prefix: Prefix, text: [u8], config: Config) -> Bool {
  @before <= prefix.size()
    and @after <= text.size
    and (@bracket_end else 0) <= text.size
    and (if prefix.is_in(config) { @sign.is_in(config) })
    and (if prefix.has_sure_sign() { @support.makes_amount() and @support.allows_evidence() })
    and (if @support.has_own_sign { @sign is not :missing })
    and (if @is_garbled { prefix.is_garbled })
    and (if prefix.lead.has_minus { @is_negative })
    and (if @is_negative {
      prefix.lead.has_minus or prefix.bracketed is not none or has_dash(text)
    })
}

// A number that's being read. `start` is its position in the document.
pub data Open { start: Size, prefix: Prefix, number: Number }

// Starts the number whose first digit is at `position` in the document, between `history` and
// `rest`.
pub fn open_number(
  grammar: Grammar,
  history: [u8],
  rest: [u8],
  position: Int,
  last_end: Int,
) -> Open {
  require history.size <= position < 1 << 56 and -1 <= last_end <= position
  claim result.start + result.number.largest_count() <= position
  claim max(last_end, 0) <= result.start - result.prefix.size()
  claim result.start + result.number.written.size() == position
  claim result.prefix.is_in(grammar.config)
  claim result.number.written.conventions == grammar.config.conventions
  claim never panics
  claim terminates

  var number = grammar.empty_number
  dots = Int(grammar.ends_with_leading_dot(history) and position > last_end)
  if dots > 0 { number.push_mark(:dot) }

  first = max(history.size - reach, 0)
  prefix =
    grammar.prefix(history[..history.size - dots], first, last_end - (position - history.size))
  if not grammar.may_have_spaces(prefix, rest) { number.end_at_a_space() }
  Open { start: position - dots, prefix, number }
}

// Returns the amount that a number is part of, if it is one. `digits` is where the number is in the
// document, and `text` is what follows it.
pub fn Grammar.amount(
  self,
  prefix: Prefix,
  bare: Number,
  digits: Span,
  text: [u8],
  context: Context = Context {},
) -> Candidate? {
  require 0 <= digits.start <= digits.end <= 1 << 56
  require bare.largest_count() + text.size <= 1 << 56

  // The number with any ",oo", and the text after that.
  spec meant = bare.with_zero_cents(text)
  spec beyond = text[zero_cents_size(text)..]

  // What surrounds it, and the text after a negative's closing bracket.
  spec around = @phrase_of(prefix, meant, text, context.kind)
  spec outside = text[(around?.bracket_end else text.size)..]

  claim never panics
  claim terminates

  // It covers the digits, and takes nothing but the prefix and the text.
  claim if result is some(found) { 0 <= digits.start - found.span.start <= prefix.size() }
  claim if result is some(found) { digits.end <= found.span.end <= digits.end + text.size }

  // A title's scale has no say in whether a money cell has an amount, or in anything but its
  // reading.
  claim if context.kind is :money { (result is none) == (around is none) }
  claim if result is some(found) and around is some(phrase) {
    found == @candidate(phrase, digits, phrase.sign.or_else(context.naming), found.reading)
  }

  // Its currency is a configured one, and with no sign it's the home currency.
  claim if result is some(found) and prefix.is_in(@config) and context.naming.is_in(@config) {
    @config.has_currency(found.currency) and (found.has_sign or found.currency == @config.home)
  }

  // An ambiguous number keeps both values. Each is scaled once, by its title or else the words that
  // follow the number and its bracket, and is in the smallest unit of the currency that's reported.
  claim if result is some(found) and found.reading is not :unreadable {
    zeros = @zeros_under(context.scaling, beyond, outside) + found.currency.decimals
    (found.reading is :two(_)) == meant.written.is_ambiguous()
      and (meant.has_every_value(found.reading, zeros, is_negative: false)
        or meant.has_every_value(found.reading, zeros, is_negative: true))
  }

  // It has no value if its title's scale is unclear, or differs from its own.
  claim if result is some(found) and @has_doubtful_scale(context.scaling, beyond, outside) {
    found.reading is :unreadable
  }

  // Nor has it with a scale after its bracket that's unclear, or less than a million.
  claim if result is some(found) and @has_weak_scale(outside) { found.reading is :unreadable }

  // A number that a sign touches is never passed over.
  claim if prefix.has_touching_sign and prefix.has_sure_sign() { result is not none }

  // A minus before it is never lost, and it isn't negative without a dash or a bracket.
  claim if result is some(found) and found.reading is not :unreadable {
    zeros = @zeros_under(context.scaling, beyond, outside) + found.currency.decimals
    if prefix.lead.has_minus or (prefix.bracketed is none and not has_dash(text)) {
      meant.has_every_value(found.reading, zeros, prefix.lead.has_minus)
    }
  }

  // It's only evidence for a style that its number shows. A number that could be a time or a tax
  // number also needs a sign or a money cell, and no label but one like "por hora".
  claim if result is some(found) and found.reading is :decisive(_, style) {
    meant.written.shows(style)
      and (meant.written.has_groups_and_decimals()
        or ((found.has_sign or context.kind is :money)
          and prefix.role is :free | :fee_or_labeled | :after_month))
  }

  // Plain evidence isn't passed over.
  claim every style: Style {
    is_sure = meant.written.has_groups_and_decimals() or prefix.has_sure_sign()
    if result is some(found) and is_sure and meant.written.shows(style) {
      found.reading is :decisive(_, _) | :unreadable
    }
  }

  // It's only unreadable for one of these reasons.
  claim if result is some(found) and found.reading is :unreadable {
    not meant.written.is_readable()
      or prefix.is_garbled
      or @scale(beyond).is_unclear
      or (@scale(outside).size > 0 and not @scale(outside).is_sure_after(@scale(beyond)))
      or is_word_at(beyond, 0)
      or may_be_cut_at_a_space(prefix, meant, beyond)
      or context.naming is :unclear
      or @has_doubtful_scale(context.scaling, beyond, outside)
  }

  (number, rest) = (bare.with_zero_cents(text), text[zero_cents_size(text)..])
  tail = @tail(prefix, number, rest, context.kind)
  tail_size = tail.size()
  if @is_date_or_code(prefix, number, tail_size, rest) { return none }

  look = look_of(number, prefix.role, tail_size)
  phrase = @read_phrase(prefix, tail_size, look, text)
  support = if context.kind is :money { phrase.support.in_money_cell() } else { phrase.support }
  is_signed = support.makes_amount()
  if not is_signed
      and (context.kind is :codes or not @is_unsigned_money(prefix, number, tail_size, rest)) {
    return none
  }

  naming = phrase.sign.or_else(context.naming)
  currency = @currency_of(naming)
  scale = if tail is :scale(own) { own } else { Scale {} }
  outer = if phrase.bracket_end is some(end) { @scale(text[end..]) } else { Scale {} }
  var reading = if context.scaling.zeros_with(scale, outer) is some(zeros) {
    number.reading(zeros + currency.decimals, phrase.is_negative)
  } else {
    :unreadable
  }

  // Letters that touch the number may change its value, as in $5M.
  has_touching_letters = phrase.after == 0 and is_word_at(rest, 0) and not is_bank_mark_at(rest, 0)
  is_unclear =
    phrase.is_garbled or tail is :groups(_, _) or scale.is_unclear or has_touching_letters
  is_spaced = is_money_with_spaces(prefix, number)
  if is_unclear or ((is_signed or is_spaced) and may_be_cut_at_a_space(prefix, number, rest)) {
    reading = :unreadable
  }

  // With no sign, it's only reported as unreadable for its spaces.
  is_only_split = tail is :groups(_, true) or (is_spaced and not is_unclear)
  if not is_signed and reading is :unreadable and not is_only_split { return none }
  if naming is :unclear or (outer.size > 0 and not outer.is_sure_after(scale)) {
    reading = :unreadable
  }

  // 10.30 may be a time, and 900.123.456 a tax number, so they need a sure sign to be evidence.
  is_surely_money = number.has_groups_and_decimals()
    or (support.allows_evidence() and not prefix.role.suggests_code())

  if reading is :decisive(only, _) and not is_surely_money { reading = :one(only) }
  @candidate(phrase, digits, naming, reading)
}

inline fn Grammar.candidate(
  self,
  phrase: Phrase,
  digits: Span,
  naming: Naming,
  reading: Reading,
) -> Candidate {
  span = Span { start: digits.start - phrase.before, end: digits.end + phrase.after }
  has_sign = phrase.sign is not :missing or naming is :named(_)
  Candidate { span, currency: @currency_of(naming), has_sign, reading }
}

// What surrounds a number, unless it's a date or a code.
spec fn Grammar.phrase_of(self, prefix: Prefix, number: Number, text: [u8], kind: Kind) -> Phrase? {
  rest = text[zero_cents_size(text)..]
  tail_size = @tail(prefix, number, rest, kind).size()
  if @is_date_or_code(prefix, number, tail_size, rest) { return none }
  @read_phrase(prefix, tail_size, look_of(number, prefix.role, tail_size), text)
}

// Whether a text starts with a scale that's unclear, or less than a million.
spec fn Grammar.has_weak_scale(self, text: [u8]) -> Bool {
  @scale(text).is_unclear or (@scale_word(text, 0) is not none and @scale_zeros(text) < 6)
}

inline fn look_of(number: Number, role: Role, tail_size: Size) -> Look {
  if tail_size > 0 { return :money }
  if role.suggests_code() {
    return if number.has_groups_and_decimals() { :money } else { :code }
  }

  if number.looks_like_money() { :money } else if number.is_padded_date() { :code } else { :other }
}

// A number with no sign has to be written like money, and can't go on like a code or have a unit.
fn Grammar.is_unsigned_money(
  self,
  prefix: Prefix,
  number: Number,
  tail_size: Size,
  text: [u8],
) -> Bool {
  role: Role = if prefix.role is :fee_or_labeled { :labeled } else { prefix.role }
  @finds_unsigned
    and (look_of(number, role, tail_size) is :money or is_money_with_spaces(prefix, number))
    and not is_joined_after(text)
    and not @has_unit(tail_size, text)
}

fn Grammar.has_unit(self, tail_size: Size, text: [u8]) -> Bool {
  @word_after(text, tail_size + space_at(text, tail_size))?.meaning == :unit
}
