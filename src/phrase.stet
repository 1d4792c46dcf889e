// Reads the words and signs around a number, and decides whether it's an amount of money. The
// prefix is read when the number starts. Once it has ended, `Grammar.amount` reads the rest.
//
// The text after a number stops at the end of its line, so the scanner needn't wait for the next
// one.

part amount
part prefix
part suffix
part tail
part between
part row_end
part codes
part heading
part strays
part tags
part empty_cell
part description
part skim
part naming
part scaling
part title
part cell

import ./chars {
  byte_at, dash_at, dash_before, follows_column_break, has_letter, is_letter_at, is_word_at,
  is_word_before, skip_blanks, skip_blanks_back, skip_spaces, skip_word, space_at, space_before,
}
import ./config { Config, Meaning, Spelling, Zeros }
import ./currency { Currency }
import ./lexicon { Entry, Found, Lexicon }
import ./number { Number, Reading, Style, Written, is_group_at, zero_cents_size }
import ./row { longest_row }
import ./settler { Candidate, Span }
import ./support { Support }

must only panic explicitly

// How far a number's signs and words can be from its digits.
pub const reach = 256

// A heading may start at the edge of the reach, and what it follows matters too.
pub const lookbehind = 2 * reach

// A sign has to leave room to see that its word doesn't go on, even before a leading dot.
const sign_reach = reach - 3

pub type Grammar {
  before: Lexicon<Meaning>,
  after: Lexicon<Meaning>,
  pub readonly home: Currency,
  finds_unsigned: Bool,
  pub readonly reads_tables: Bool,
  titles: TitleWords,

  // For skimming: the words that can make money of a whole number.
  money_before: Lexicon<Meaning>,
  money_after: Lexicon<Meaning>,
  groups_with_spaces: Bool,

  // The recognizers, before their first digit.
  pub readonly empty_number: Number,
  pub readonly config: ProofOnly<Config>,
} where empty_number.largest_count() == 0
  claim @home == @config.home
  claim @empty_number.written == Written { conventions: @config.conventions }
  claim every meaning: Meaning {
    if @before.knows(meaning) or @after.knows(meaning) { @config.has_meaning(meaning) }
  }

pub fn Grammar.new(config: Config) -> Grammar {
  claim result.config == config

  words = config.words.map(word => {
    Entry { text: "{word.text}", meaning: word.meaning, needs_capitals: word.needs_capitals }
  })

  money = words.filter(word => word.meaning.makes_money())
  Grammar {
    before: Lexicon.new(words.filter(word => word.meaning.goes_before()), :backward),
    after: Lexicon.new(words.filter(word => word.meaning.goes_after()), :forward),
    home: config.home,
    finds_unsigned: config.finds_unsigned,
    reads_tables: config.reads_tables,
    titles: TitleWords.new(config, words),
    money_before: Lexicon.new(money.filter(word => word.meaning.goes_before()), :backward),
    money_after: Lexicon.new(money, :forward),
    groups_with_spaces: config.conventions.any(convention => convention.thousands is :space),
    empty_number: Number.new(config.conventions),
    config: proof_only(config),
  }
}

// What a number would be taken for if it had no sign. A code is a date or an order number.
type Look = money | code | other

// What surrounds a number, and how many bytes that takes on each side.
type Phrase {
  before: Size,
  after: Size,
  sign: Naming,
  support: Support,
  is_negative: Bool,

  // It has a tail, or a scale after its bracket.
  has_tail: Bool,
  look: Look,

  // It starts with the $ of some currency that isn't known.
  is_garbled: Bool,

  // Where it ended before it took a sign or a name after the number.
  before_sign: Size? = none,

  // Where the bracket that makes it negative ends.
  bracket_end: Size? = none,
} where sign is not :unclear

// What holds of each reading of a phrase, whichever of the prefix's signs it takes.
spec fn Phrase.is_true_to(self, prefix: Prefix, text: [u8], config: Config) -> Bool {
  @before <= prefix.size()
    and @after <= text.size
    and (@bracket_end else 0) <= text.size
    and (if prefix.is_in(config) { @sign.is_in(config) })
    and (if prefix.has_sure_sign() { @support.makes_amount() and @support.allows_evidence() })
    and (if @support.has_own_sign { @sign is not :missing })
    and (if @is_garbled { prefix.is_garbled })
    and (if prefix.lead.has_minus { @is_negative })
    and (if @is_negative {
      prefix.lead.has_minus or prefix.bracketed is not none or has_dash(text)
    })
}

// A number that's being read. `start` is its position in the document.
pub data Open { start: Size, prefix: Prefix, number: Number }

// Starts the number whose first digit is at `position` in the document, between `history` and
// `rest`.
pub fn open_number(
  grammar: Grammar,
  history: [u8],
  rest: [u8],
  position: Int,
  last_end: Int,
) -> Open {
  require history.size <= position < 1 << 56 and -1 <= last_end <= position
  claim result.start + result.number.largest_count() <= position
  claim max(last_end, 0) <= result.start - result.prefix.size()
  claim result.start + result.number.written.size() == position
  claim result.prefix.is_in(grammar.config)
  claim result.number.written.conventions == grammar.config.conventions
  claim never panics
  claim terminates

  var number = grammar.empty_number
  dots = Int(grammar.ends_with_leading_dot(history) and position > last_end)
  if dots > 0 { number.push_mark(:dot) }

  first = max(history.size - reach, 0)
  prefix =
    grammar.prefix(history[..history.size - dots], first, last_end - (position - history.size))
  if not grammar.may_have_spaces(prefix, rest) { number.end_at_a_space() }
  Open { start: position - dots, prefix, number }
}

inline fn look_of(number: Number, role: Role, tail_size: Size) -> Look {
  if tail_size > 0 { return :money }
  if role.suggests_code() {
    return if number.has_groups_and_decimals() { :money } else { :code }
  }

  if number.looks_like_money() { :money } else if number.is_padded_date() { :code } else { :other }
}

fn Grammar.has_unit(self, tail_size: Size, text: [u8]) -> Bool {
  @word_after(text, tail_size + space_at(text, tail_size))?.meaning == :unit
}
