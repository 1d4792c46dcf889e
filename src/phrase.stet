// Reads the words and signs around a number, and decides whether it's an amount of money.
//
// Nothing here looks past the end of a line, so the scanner needn't wait for the next one.

import ./chars {
  byte_at, dash_before, is_word_at, is_word_before, skip_blanks, skip_blanks_back, space_at,
  space_before,
}
import ./config { Config, Meaning }
import ./currency { Currency }
import ./lexicon { Found, Lexicon }
import ./number { Number }
import ./settler { Candidate, Span }

pub type Grammar { before: Lexicon<Meaning>, after: Lexicon<Meaning>, home: Currency }

pub fn Grammar.new(config: Config) -> Grammar {
  words = config.words.map(word => ("{word.text}", word.meaning))
  Grammar {
    before: Lexicon.new(words.filter(((_, meaning)) => meaning.goes_before()), :backward),
    after: Lexicon.new(words.filter(((_, meaning)) => meaning.goes_after()), :forward),
    home: config.home,
  }
}

type Sign = missing | home | named(Currency)

// The signs before a number, and how many bytes they take.
type Lead { size: Size = 0, sign: Sign = :missing, has_minus: Bool = false }

// What comes before a number.
pub type Prefix {
  lead: Lead,

  // The longer lead that counts if an opening bracket turns out to be closed.
  bracketed: Lead?,

  // The lead starts with the $ of some currency that isn't known, as in HK$.
  is_garbled: Bool,

  // There's a currency sign with nothing between it and the digits.
  has_touching_sign: Bool,
  pub readonly role: Role,
}

// What the text before a number makes of it.
pub type Role =
  | free
  | labeled
  // It may be a later part of a date or a code.
  | joined
  // It follows a day and a month.
  | after_month
  // It touches a letter, or is the seconds of a time, which may have decimals.
  | never_money

// `text` ends where the number starts. The last amount ended at `floor`, which may be before it.
pub fn Grammar.prefix(self, text: [u8], floor: Int) -> Prefix {
  lead = @extend_lead(Lead {}, text, floor)
  gap = skip_blanks_back(text, text.size - lead.size)
  bracketed = if byte_at(text, gap - 1) == '(' and gap > floor {
    some(@extend_lead(Lead { ..lead, size: text.size - gap + 1 }, text, floor))
  } else {
    none
  }

  longest = bracketed else lead
  Prefix {
    lead,
    bracketed,
    is_garbled: longest.sign is :home and is_country_before(text, text.size - longest.size),
    has_touching_sign: lead.sign is not :missing
      and byte_at(text, text.size - 1) is not '-' | ':'
      and skip_blanks_back(text, text.size) == text.size,
    role: if longest.size > 0 { :free } else { @role(text, floor) },
  }
}

fn Grammar.role(self, text: [u8], floor: Int) -> Role {
  if is_word_before(text, text.size) { return :never_money }
  if text.last_items(4) is [':', _, _, ':'] and text[text.size - 2].is_digit() {
    return :never_money
  }

  if is_joined_before(text, floor) { return :joined }

  // A wider gap than the one in "No.: 123" starts another column.
  var end = text.size
  for _ in 0..3 {
    end -= if byte_at(text, end - 1) is '.' | ':' { 1 } else { space_before(text, end) }
  }

  word = @before.ending_at(text, 0, end) else return :free
  if word.meaning is :label {
    earlier = @before.ending_at(text, 0, @skip_link_back(text, word.edge))
    return if earlier?.meaning == :total { :free } else { :labeled }
  }

  month = @before.ending_at(text, 0, @skip_link_back(text, end)) else return :free
  has_day = byte_at(text, @skip_link_back(text, month.edge) - 1).is_digit()
  if month.meaning is :month and has_day { :after_month } else { :free }
}

// Goes back over blanks, and a word such as "de" if there is one.
fn Grammar.skip_link_back(self, text: [u8], from: Size) -> Size {
  at = skip_blanks_back(text, from)
  word = @before.ending_at(text, 0, at) else return at
  if word.meaning is :link { skip_blanks_back(text, word.edge) } else { at }
}

// Whether the text ends like "07/", "10:" or "ORD-". A dash straight after an amount is a range.
fn is_joined_before(text: [u8], floor: Int) -> Bool {
  at = text.size - 1
  if at < 0 or at <= floor { return false }
  match text[at] {
    '/' | '-' | '_' => is_word_before(text, at)
    ':' => byte_at(text, at - 1).is_digit()
    else => false
  }
}

// Whether a number is followed by the rest of a date, a time or a code.
fn Grammar.is_dated(self, number: Number, after: [u8]) -> Bool {
  size = number.plain_size() else return number.is_dotted_date()
  if is_joined_after(after) { return true }
  gap = if byte_at(after, 0) is '/' | '-' { 1 } else { space_at(after, 0) }
  size <= 2 and @word_after(after, gap)?.meaning == :month
}

fn is_joined_after(text: [u8]) -> Bool {
  byte_at(text, 0) is '/' | '-' | '_' | ':' and byte_at(text, 1).is_digit()
}

// Returns the word that starts here, or the next one if that's a word such as "de".
fn Grammar.word_after(self, text: [u8], at: Size) -> Found<Meaning>? {
  word = try @after.starting_at(text, at)
  if word.meaning is :link { @after.starting_at(text, skip_blanks(text, word.edge)) } else { word }
}

// Reads backward over a minus and currency signs, in either order.
fn Grammar.extend_lead(self, inner: Lead, text: [u8], floor: Int) -> Lead {
  var lead = inner
  loop {
    start = text.size - lead.size
    if not lead.has_minus and @is_minus_before(text, floor, start) {
      lead.has_minus = true
      lead.size += dash_before(text, start)
      continue
    }

    if lead.sign is :named(_) { return lead }
    word = @before.ending_at(text, max(floor, 0), skip_gap_back(text, start)) else return lead
    match word.meaning {
      :sign(currency) => lead.sign = :named(currency)
      :home_sign if lead.sign is :missing => lead.sign = :home
      else => return lead
    }

    lead.size = text.size - word.edge
  }
}

// A dash isn't a minus in a range such as $5-$9, in a row of dashes, or joined to an ordinary word.
fn Grammar.is_minus_before(self, text: [u8], floor: Int, end: Size) -> Bool {
  start = end - dash_before(text, end)
  if start == end or start <= floor or dash_before(text, start) > 0 { return false }
  not is_word_before(text, start)
    or @before.ending_at(text, max(floor, 0), start)?.meaning is some(:sign(_))
}

// A colon may follow a sign, as in "Total USD: 12.50".
fn skip_gap_back(text: [u8], from: Size) -> Size {
  at = skip_blanks_back(text, from)
  if byte_at(text, at - 1) == ':' { at - 1 } else { at }
}

// Whether a word of one or two capitals ends here.
fn is_country_before(text: [u8], at: Size) -> Bool {
  if byte_at(text, at - 1) is not 'A'..='Z' { return false }
  not is_word_before(text, if byte_at(text, at - 2) is 'A'..='Z' { at - 2 } else { at - 1 })
}

// Returns the amount that a number is part of, if it is one. `digits` is where the number is in the
// document, and `text` is what follows it.
pub fn Grammar.amount(
  self,
  prefix: Prefix,
  number: Number,
  digits: Span,
  text: [u8],
) -> Candidate? {
  scale = @scale(text)
  if @is_date_or_code(prefix, number, scale, text) { return none }

  var end = scale.size
  has_trailing_minus = is_trailing_minus(text, end)
  if has_trailing_minus { end += 1 }

  // A bracket may close before a sign, as in (5) COP, or after it, as in (5 COP).
  var lead = prefix.lead, is_bracketed = false
  if prefix.bracketed is some(longer) and @closing_bracket(longer.sign, text, end) is some(at) {
    (lead, is_bracketed) = (longer, true)
    if @sign_after(lead.sign, text, end) is some((sign, _)) { lead.sign = sign }
    end = at + 1
  }

  if @sign_after(lead.sign, text, end) is some((sign, edge)) { (lead.sign, end) = (sign, edge) }

  currency = match lead.sign {
    :missing => return none
    :home => @home
    :named(named) => named
  }

  // Letters that touch the number may change its value, as in $5M.
  is_garbled = prefix.is_garbled or scale.is_unclear or (end == 0 and is_word_at(text, 0))
  zeros = scale.zeros + currency.decimals
  is_negative = lead.has_minus or has_trailing_minus or is_bracketed
  Candidate {
    span: Span { start: digits.start - lead.size, end: digits.end + end },
    currency,
    reading: if is_garbled { :unreadable } else { number.reading(zeros, is_negative) },
  }
}

fn Grammar.is_date_or_code(self, prefix: Prefix, number: Number, scale: Scale, text: [u8]) -> Bool {
  is_plain = number.plain_size() is not none and scale.size == 0
  is_claimed = match prefix.role {
    :free => false
    :labeled => is_plain and @word_after(text, space_at(text, 0))?.meaning is not some(:name(_))
    :joined => is_plain
    :after_month => number.plain_size() == 4
    :never_money => true
  }

  is_claimed or (not prefix.has_touching_sign and @is_dated(number, text))
}

// The words that multiply a number, and how many bytes they take.
type Scale { size: Size = 0, zeros: u8 = 0, is_unclear: Bool = false }

// There may be two words, as in "mil millones". Each is at most one space away, since a wider gap
// starts another column.
fn Grammar.scale(self, text: [u8]) -> Scale {
  first = @after.starting_at(text, space_at(text, 0)) else return Scale {}
  if first.meaning is :unclear_scale { return Scale { size: first.edge, is_unclear: true } }
  :scale(zeros) = first.meaning else return Scale {}

  second = @after.starting_at(text, first.edge + space_at(text, first.edge))
  if second is some(Found { meaning: :scale(more), edge }) and more > zeros {
    return Scale { size: edge, zeros: zeros + more }
  }

  Scale { size: first.edge, zeros }
}

// Banks write 500,00- at the end of a column. A dash that leads on to something is a range.
fn is_trailing_minus(text: [u8], at: Size) -> Bool {
  byte_at(text, at) == '-'
    and (byte_at(text, at + 1) is '\n' | '\r' | '\t' | ';' | '|' | '"'
      or space_at(text, at + 1) > 0)
}

// Returns where a bracket closes, if there's at most a currency sign before it.
fn Grammar.closing_bracket(self, sign: Sign, text: [u8], from: Size) -> Size? {
  at = skip_blanks(text, if @sign_after(sign, text, from) is some((_, edge)) { edge } else { from })
  if byte_at(text, at) == ')' { at } else { none }
}

// Returns a sign or a name that follows the number and agrees with `sign`, and where it ends.
fn Grammar.sign_after(self, sign: Sign, text: [u8], from: Size) -> (Sign, Size)? {
  start = skip_blanks(text, from)

  // `from` is past 0 when there's a scale, as in "2 millones de pesos".
  word = try if from > 0 { @word_after(text, start) } else { @after.starting_at(text, start) }
  if word.meaning.goes_before() and byte_at(text, word.edge).is_digit() { return none }
  match word.meaning {
    :sign(currency) | :name(currency) => {
      if sign is :named(earlier) and earlier != currency { return none }
      (:named(currency), word.edge)
    }
    :home_sign if sign is :missing and start <= from + space_at(text, from) => (:home, word.edge)
    else => none
  }
}
