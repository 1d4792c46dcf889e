// Reads the words and signs around a number, and decides whether it's an amount of money.
//
// Nothing here looks past the end of a line, so the scanner needn't wait for the next one.

part prefix, suffix, codes

import ./chars {
  byte_at, dash_before, is_word_at, is_word_before, skip_blanks, skip_blanks_back, space_at,
  space_before,
}
import ./config { Config, Meaning }
import ./currency { Currency }
import ./lexicon { Found, Lexicon }
import ./number { Number }
import ./settler { Candidate, Span }

pub type Grammar {
  before: Lexicon<Meaning>,
  after: Lexicon<Meaning>,
  home: Currency,
  finds_unsigned: Bool,
}

pub fn Grammar.new(config: Config) -> Grammar {
  words = config.words.map(word => ("{word.text}", word.meaning))
  Grammar {
    before: Lexicon.new(words.filter(((_, meaning)) => meaning.goes_before()), :backward),
    after: Lexicon.new(words.filter(((_, meaning)) => meaning.goes_after()), :forward),
    home: config.home,
    finds_unsigned: config.finds_unsigned,
  }
}

type Sign = missing | home | named(Currency)

// Returns the amount that a number is part of, if it is one. `digits` is where the number is in the
// document, and `text` is what follows it.
pub fn Grammar.amount(
  self,
  prefix: Prefix,
  number: Number,
  digits: Span,
  text: [u8],
) -> Candidate? {
  scale = @scale(text)
  if @is_date_or_code(prefix, number, scale, text) { return none }

  var end = scale.size
  has_trailing_minus = is_trailing_minus(text, end)
  if has_trailing_minus { end += 1 }

  // A bracket may close before a sign, as in (5) COP, or after it, as in (5 COP).
  var lead = prefix.lead, is_bracketed = false
  if prefix.bracketed is some(longer) and @closing_bracket(longer.sign, text, end) is some(at) {
    (lead, is_bracketed) = (longer, true)
    if @sign_after(lead.sign, text, end) is some((sign, _)) { lead.sign = sign }
    end = at + 1
  }

  if @sign_after(lead.sign, text, end) is some((sign, edge)) { (lead.sign, end) = (sign, edge) }

  has_sign = lead.sign is not :missing
  if not has_sign and not @is_unsigned_money(prefix, number, scale, text) { return none }

  currency = if lead.sign is :named(named) { named } else { @home }
  is_negative = lead.has_minus or has_trailing_minus or is_bracketed
  var reading = number.reading(scale.zeros + currency.decimals, is_negative)

  // Letters that touch the number may change its value, as in $5M.
  if prefix.is_garbled or scale.is_unclear or (end == 0 and is_word_at(text, 0)) {
    reading = :unreadable
  }

  if not has_sign {
    if reading is :unreadable { return none }

    // 10.30 may be a time, and 900.123.456 a tax number, so neither can settle an amount.
    if reading is :decisive(only, _) and not number.has_groups_and_decimals() {
      reading = :one(only)
    }
  }

  span = Span { start: digits.start - lead.size, end: digits.end + end }
  Candidate { span, currency, has_sign, reading }
}

fn Grammar.is_unsigned_money(
  self,
  prefix: Prefix,
  number: Number,
  scale: Scale,
  text: [u8],
) -> Bool {
  if not @finds_unsigned { return false }
  is_written_as_money = scale.size > 0
    or if prefix.role is :labeled | :joined {
      number.has_groups_and_decimals()
    } else {
      number.looks_like_money()
    }

  is_written_as_money
    and not is_joined_after(text)
    and @word_after(text, scale.size + space_at(text, scale.size))?.meaning != :unit
}
