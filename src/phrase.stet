// Reads the words and signs around a number, and decides whether it's an amount of money.
//
// Nothing here looks past the end of a line, so the scanner needn't wait for the next one.

part prefix, suffix, codes

import ./chars {
  byte_at, dash_before, is_word_at, is_word_before, skip_blanks, skip_blanks_back, space_at,
  space_before,
}
import ./config { Config, Meaning }
import ./currency { Currency }
import ./lexicon { Found, Lexicon }
import ./number { Number }
import ./settler { Candidate, Span }

pub type Grammar { before: Lexicon<Meaning>, after: Lexicon<Meaning>, home: Currency }

pub fn Grammar.new(config: Config) -> Grammar {
  words = config.words.map(word => ("{word.text}", word.meaning))
  Grammar {
    before: Lexicon.new(words.filter(((_, meaning)) => meaning.goes_before()), :backward),
    after: Lexicon.new(words.filter(((_, meaning)) => meaning.goes_after()), :forward),
    home: config.home,
  }
}

type Sign = missing | home | named(Currency)

// Returns the amount that a number is part of, if it is one. `digits` is where the number is in the
// document, and `text` is what follows it.
pub fn Grammar.amount(
  self,
  prefix: Prefix,
  number: Number,
  digits: Span,
  text: [u8],
) -> Candidate? {
  scale = @scale(text)
  if @is_date_or_code(prefix, number, scale, text) { return none }

  var end = scale.size
  has_trailing_minus = is_trailing_minus(text, end)
  if has_trailing_minus { end += 1 }

  // A bracket may close before a sign, as in (5) COP, or after it, as in (5 COP).
  var lead = prefix.lead, is_bracketed = false
  if prefix.bracketed is some(longer) and @closing_bracket(longer.sign, text, end) is some(at) {
    (lead, is_bracketed) = (longer, true)
    if @sign_after(lead.sign, text, end) is some((sign, _)) { lead.sign = sign }
    end = at + 1
  }

  if @sign_after(lead.sign, text, end) is some((sign, edge)) { (lead.sign, end) = (sign, edge) }

  currency = match lead.sign {
    :missing => return none
    :home => @home
    :named(named) => named
  }

  // Letters that touch the number may change its value, as in $5M.
  is_garbled = prefix.is_garbled or scale.is_unclear or (end == 0 and is_word_at(text, 0))
  zeros = scale.zeros + currency.decimals
  is_negative = lead.has_minus or has_trailing_minus or is_bracketed
  Candidate {
    span: Span { start: digits.start - lead.size, end: digits.end + end },
    currency,
    reading: if is_garbled { :unreadable } else { number.reading(zeros, is_negative) },
  }
}
