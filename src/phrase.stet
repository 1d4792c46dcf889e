// Reads the words and signs around a number, and decides whether it's an amount of money.
//
// Nothing here looks past the end of a line, so the scanner needn't wait for the next one.

import ./chars {
  byte_at, dash_before, is_word_at, is_word_before, skip_blanks, skip_blanks_back, space_at,
}
import ./config { Config, Meaning }
import ./currency { Currency }
import ./lexicon { Found, Lexicon }
import ./number { Number }
import ./settler { Candidate, Span }

pub type Grammar { before: Lexicon<Meaning>, after: Lexicon<Meaning>, home: Currency }

pub fn Grammar.new(config: Config) -> Grammar {
  words = config.words.map(word => ("{word.text}", word.meaning))
  Grammar {
    before: Lexicon.new(words.filter(((_, meaning)) => meaning.goes_before()), :backward),
    after: Lexicon.new(words, :forward),
    home: config.home,
  }
}

type Sign = missing | home | named(Currency)

// The signs before a number, and how many bytes they take.
type Lead { size: Size = 0, sign: Sign = :missing, has_minus: Bool = false }

// What comes before a number.
pub type Prefix {
  lead: Lead,

  // The longer lead that counts if an opening bracket turns out to be closed.
  bracketed: Lead?,

  // The lead starts with the $ of some currency that isn't known, as in HK$.
  is_garbled: Bool,

  // The number is part of a word, a date or a code.
  pub readonly is_joined: Bool,
}

// `text` ends where the number starts. The last amount ended at `floor`, which may be before it.
pub fn Grammar.prefix(self, text: [u8], floor: Int) -> Prefix {
  lead = @extend_lead(Lead {}, text, floor)
  gap = skip_blanks_back(text, text.size - lead.size)
  bracketed = if byte_at(text, gap - 1) == '(' and gap > floor {
    some(@extend_lead(Lead { ..lead, size: text.size - gap + 1 }, text, floor))
  } else {
    none
  }

  longest = bracketed else lead
  Prefix {
    lead,
    bracketed,
    is_garbled: longest.sign is :home and is_country_before(text, text.size - longest.size),
    is_joined: longest.size == 0 and is_word_before(text, text.size),
  }
}

// Reads backward over a minus and currency signs, in either order.
fn Grammar.extend_lead(self, inner: Lead, text: [u8], floor: Int) -> Lead {
  var lead = inner
  loop {
    start = text.size - lead.size
    if not lead.has_minus and @is_minus_before(text, floor, start) {
      lead.has_minus = true
      lead.size += dash_before(text, start)
      continue
    }

    if lead.sign is :named(_) { return lead }
    word = @before.ending_at(text, max(floor, 0), skip_gap_back(text, start)) else return lead
    match word.meaning {
      :sign(currency) => lead.sign = :named(currency)
      :home_sign if lead.sign is :missing => lead.sign = :home
      else => return lead
    }

    lead.size = text.size - word.edge
  }
}

// A dash isn't a minus in a range such as $5-$9, in a row of dashes, or joined to an ordinary word.
fn Grammar.is_minus_before(self, text: [u8], floor: Int, end: Size) -> Bool {
  start = end - dash_before(text, end)
  if start == end or start <= floor or dash_before(text, start) > 0 { return false }
  not is_word_before(text, start)
    or @before.ending_at(text, max(floor, 0), start)?.meaning is some(:sign(_))
}

// A colon may follow a sign, as in "Total USD: 12.50".
fn skip_gap_back(text: [u8], from: Size) -> Size {
  at = skip_blanks_back(text, from)
  if byte_at(text, at - 1) == ':' { at - 1 } else { at }
}

// Whether a word of one or two capitals ends here.
fn is_country_before(text: [u8], at: Size) -> Bool {
  if byte_at(text, at - 1) is not 'A'..='Z' { return false }
  not is_word_before(text, if byte_at(text, at - 2) is 'A'..='Z' { at - 2 } else { at - 1 })
}

// Returns the amount that a number is part of, if it is one. `digits` is where the number is in the
// document, and `text` is what follows it.
pub fn Grammar.amount(
  self,
  prefix: Prefix,
  number: Number,
  digits: Span,
  text: [u8],
) -> Candidate? {
  if prefix.is_joined { return none }
  scale = @scale(text)
  var end = scale.size
  has_trailing_minus = is_trailing_minus(text, end)
  if has_trailing_minus { end += 1 }

  // A bracket may close before a sign, as in (5) COP, or after it, as in (5 COP).
  var lead = prefix.lead, is_bracketed = false
  if prefix.bracketed is some(longer) and @closing_bracket(longer.sign, text, end) is some(at) {
    (lead, is_bracketed) = (longer, true)
    if @sign_after(lead.sign, text, end) is some((sign, _)) { lead.sign = sign }
    end = at + 1
  }

  if @sign_after(lead.sign, text, end) is some((sign, edge)) { (lead.sign, end) = (sign, edge) }

  currency = match lead.sign {
    :missing => return none
    :home => @home
    :named(named) => named
  }

  // Letters that touch the number may change its value, as in $5M.
  is_garbled = prefix.is_garbled or scale.is_unclear or (end == 0 and is_word_at(text, 0))
  zeros = scale.zeros + currency.decimals
  is_negative = lead.has_minus or has_trailing_minus or is_bracketed
  Candidate {
    span: Span { start: digits.start - lead.size, end: digits.end + end },
    currency,
    reading: if is_garbled { :unreadable } else { number.reading(zeros, is_negative) },
  }
}

// The words that multiply a number, and how many bytes they take.
type Scale { size: Size = 0, zeros: u8 = 0, is_unclear: Bool = false }

// There may be two words, as in "mil millones". Each is at most one space away, since a wider gap
// starts another column.
fn Grammar.scale(self, text: [u8]) -> Scale {
  first = @after.starting_at(text, space_at(text, 0)) else return Scale {}
  if first.meaning is :unclear_scale { return Scale { size: first.edge, is_unclear: true } }
  :scale(zeros) = first.meaning else return Scale {}

  second = @after.starting_at(text, first.edge + space_at(text, first.edge))
  if second is some(Found { meaning: :scale(more), edge }) and more > zeros {
    return Scale { size: edge, zeros: zeros + more }
  }

  Scale { size: first.edge, zeros }
}

// Banks write 500,00- at the end of a column. A dash that leads on to something is a range.
fn is_trailing_minus(text: [u8], at: Size) -> Bool {
  byte_at(text, at) == '-'
    and (byte_at(text, at + 1) is '\n' | '\r' | '\t' | ';' | '|' | '"'
      or space_at(text, at + 1) > 0)
}

// Returns where a bracket closes, if there's at most a currency sign before it.
fn Grammar.closing_bracket(self, sign: Sign, text: [u8], from: Size) -> Size? {
  at = skip_blanks(text, if @sign_after(sign, text, from) is some((_, edge)) { edge } else { from })
  if byte_at(text, at) == ')' { at } else { none }
}

// Returns a sign or a name that follows the number and agrees with `sign`, and where it ends.
fn Grammar.sign_after(self, sign: Sign, text: [u8], from: Size) -> (Sign, Size)? {
  start = skip_blanks(text, from)
  var word = try @after.starting_at(text, start)

  // `from` is past 0 when there's a scale, as in "2 millones de pesos".
  if word.meaning is :link and from > 0 {
    word = try @after.starting_at(text, skip_blanks(text, word.edge))
  }

  if word.meaning.goes_before() and byte_at(text, word.edge).is_digit() { return none }
  match word.meaning {
    :sign(currency) | :name(currency) => {
      if sign is :named(earlier) and earlier != currency { return none }
      (:named(currency), word.edge)
    }
    :home_sign if sign is :missing and start <= from + space_at(text, from) => (:home, word.edge)
    else => none
  }
}
