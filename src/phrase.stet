// Reads the words and signs around a number, and decides whether it's an amount of money.
//
// Nothing here looks past the end of a line, so the scanner needn't wait for the next one.

import ./chars { byte_at, is_word_at, is_word_before, skip_blanks, skip_blanks_back, space_at }
import ./config { Config, Meaning }
import ./currency { Currency }
import ./lexicon { Lexicon }
import ./number { Number }
import ./settler { Candidate, Span }

pub type Grammar { before: Lexicon<Meaning>, after: Lexicon<Meaning>, home: Currency }

pub fn Grammar.new(config: Config) -> Grammar {
  words = config.words.map(word => ("{word.text}", word.meaning))
  Grammar {
    before: Lexicon.new(words.filter(((_, meaning)) => meaning.goes_before()), :backward),
    after: Lexicon.new(words, :forward),
    home: config.home,
  }
}

type Sign = missing | home | named(Currency)

// What comes before a number. `size` counts the bytes that belong to the amount.
pub type Prefix {
  size: Size = 0,
  sign: Sign = :missing,

  // It ends in a $ of some currency that isn't known, as in HK$.
  is_garbled: Bool = false,

  // The number is part of a word, a date or a code.
  pub readonly is_joined: Bool = false,
}

// `text` ends where the number starts, and its bytes before `floor` belong to an earlier amount.
pub fn Grammar.prefix(self, text: [u8], floor: Size) -> Prefix {
  var prefix = Prefix {}, start = text.size
  while prefix.sign is not :named(_) {
    word = @before.ending_at(text, floor, skip_gap_back(text, start)) else break
    match word.meaning {
      :sign(currency) => prefix.sign = :named(currency)
      :home_sign if prefix.sign is :missing => prefix.sign = :home
      else => break
    }

    start = word.edge
  }

  prefix.size = text.size - start
  prefix.is_garbled = prefix.sign is :home and is_country_before(text, start)
  prefix.is_joined = start == text.size and is_word_before(text, start)
  prefix
}

// A colon may follow a sign, as in "Total USD: 12.50".
fn skip_gap_back(text: [u8], from: Size) -> Size {
  at = skip_blanks_back(text, from)
  if byte_at(text, at - 1) == ':' { at - 1 } else { at }
}

// Whether a word of one or two capitals ends here.
fn is_country_before(text: [u8], at: Size) -> Bool {
  if byte_at(text, at - 1) is not 'A'..='Z' { return false }
  not is_word_before(text, if byte_at(text, at - 2) is 'A'..='Z' { at - 2 } else { at - 1 })
}

// Returns the amount that a number is part of, if it is one. `digits` is where the number is in the
// document, and `text` is what follows it.
pub fn Grammar.amount(
  self,
  prefix: Prefix,
  number: Number,
  digits: Span,
  text: [u8],
) -> Candidate? {
  if prefix.is_joined { return none }
  var sign = prefix.sign, end: Size = 0
  if @sign_after(sign, text, end) is some((later_sign, edge)) { (sign, end) = (later_sign, edge) }

  currency = match sign {
    :missing => return none
    :home => @home
    :named(named) => named
  }

  // Letters that touch the number may change its value, as in $5M.
  is_garbled = prefix.is_garbled or (end == 0 and is_word_at(text, 0))
  Candidate {
    span: Span { start: digits.start - prefix.size, end: digits.end + end },
    currency,
    reading: if is_garbled { :unreadable } else { number.reading(currency.decimals, false) },
  }
}

// Returns a sign or a name that follows the number and agrees with `sign`, and where it ends.
fn Grammar.sign_after(self, sign: Sign, text: [u8], from: Size) -> (Sign, Size)? {
  start = skip_blanks(text, from)
  word = try @after.starting_at(text, start)
  if word.meaning.goes_before() and byte_at(text, word.edge).is_digit() { return none }
  match word.meaning {
    :sign(currency) | :name(currency) => {
      if sign is :named(earlier) and earlier != currency { return none }
      (:named(currency), word.edge)
    }
    :home_sign if sign is :missing and start <= from + space_at(text, from) => (:home, word.edge)
    else => none
  }
}
