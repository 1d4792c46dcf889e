// Recognizes the numbers that aren't money: dates, times, order numbers and other codes.

part of phrase

// What the text before a number makes of it.
pub type Role =
  | free
  | labeled
  // Its label follows "por", so it's free if it has its own sign, and otherwise labeled.
  | fee_or_labeled
  // It may be a later part of a date or a code.
  | joined
  // It's joined as only a later part of a date or a time is, so no scale word makes it money.
  | in_date
  // It follows a day and a month, in either order.
  | after_month
  // It touches a letter, or is the seconds of a time, which may have decimals.
  | never_money

// Whether it takes both groups and decimals to show that the number is money.
fn Role.suggests_code(self) -> Bool { self is :labeled | :joined | :in_date }

// A label reaches over three characters, of up to three bytes each.
const widest_label_gap = 9

inline fn Grammar.role(self, history: [u8], first: Size, last_end: Int) -> Role {
  require first == 0 or first + widest_label_gap <= history.size

  if is_word_before(history, history.size) { return :never_money }
  if @ends_with_minutes(history, first) { return :never_money }
  if is_joined_before(history, last_end) {
    return if ends_like_date(history) { :in_date } else { :joined }
  }

  if @ends_with_month_and_day(history) { return :after_month }

  (start, end) = @before_label_gap(history, first)
  @role_after_word(history[start..], end - start)
}

// Returns the part of the history that would end with the number's label. A wider gap than the one
// in "No.: 123" starts another column, unless it's a heading's padding or leader.
inline fn Grammar.before_label_gap(self, history: [u8], first: Size) -> (Size, Size) {
  require first == 0 or first + widest_label_gap <= history.size
  claim result.0 <= result.1 <= history.size

  gap_end = history.size - Int(byte_at(history, history.size - 1) is '.' | ':')
  padding = @padding_before(history, first, gap_end)
  var end = history.size, start = first
  for _ in 0..3 {
    // The words that would be in reach if a heading weren't lined up still are.
    if padding > 0 and end == gap_end {
      (start, end) = (max(start - (padding - 1), 0), end - padding)
    } else if byte_at(history, end - 1) == ':' {
      leader = @leader_before(history, first, end - 1)
      (start, end) = (max(start - leader, 0), end - 1 - leader)
    } else {
      end -= if byte_at(history, end - 1) == '.' { 1 } else { space_before(history, end) }
    }
  }

  (start, end)
}

// What the word that ends here makes of the next number.
inline fn Grammar.role_after_word(self, text: [u8], end: Size) -> Role {
  require end <= text.size

  word = @before.ending_at(text, 0, end) else return :free
  if word.meaning is :label {
    earlier = @before.ending_at(text, 0, @skip_link_back(text, word.edge))
    if earlier?.meaning == :total { return :free }
    may_be_fee = earlier?.meaning == :per and @follows_per(text, word.edge)
    return if may_be_fee { :fee_or_labeled } else { :labeled }
  }

  month = @before.ending_at(text, 0, @skip_link_back(text, end)) else return :free
  has_day = byte_at(text, @skip_link_back(text, month.edge) - 1).is_digit()
  if month.meaning is :month and has_day { :after_month } else { :free }
}

// Whether this is one space after a word such as "por".
fn Grammar.follows_per(self, text: [u8], at: Size) -> Bool {
  require at <= text.size

  end = at - space_before(text, at)
  end < at and @before.ending_at(text, 0, end)?.meaning == :per
}

// Whether spaces may group the number that `ahead` starts with, as they can't a date or a code.
pub inline fn Grammar.may_have_spaces(self, prefix: Prefix, ahead: [u8]) -> Bool {
  prefix.role is :free or (prefix.role is :fee_or_labeled and @has_own_sign(prefix, ahead))
}

fn Grammar.has_own_sign(self, prefix: Prefix, ahead: [u8]) -> Bool {
  claim never panics
  claim terminates

  var bare = @empty_number
  text = ahead[bare.read(ahead, 0, ahead.size)..]
  tail_size = @scale(text[zero_cents_size(text)..]).size
  look = look_of(bare.with_zero_cents(text), prefix.role, tail_size)
  @read_suffix(prefix, tail_size, look, text).support.has_own_sign
}

// Whether the text ends like "January 7, " or "enero 7 de ".
inline fn Grammar.ends_with_month_and_day(self, text: [u8]) -> Bool {
  gap = text.size - space_before(text, text.size)
  if byte_at(text, gap - 1) is '0'..='9' | ' ' | '\t' { return false }
  end = if byte_at(text, gap - 1) == ',' { gap - 1 } else { @skip_link_back(text, gap) }
  if not byte_at(text, end - 1).is_digit() { return false }

  day = end - 1 - Int(byte_at(text, end - 2).is_digit())
  at = day - space_before(text, day)
  @before.ending_at(text, 0, at - Int(byte_at(text, at - 1) == '.'))?.meaning == :month
}

// Whether the text ends like "10:30:", or like "Hora: 5:".
inline fn Grammar.ends_with_minutes(self, text: [u8], first: Size) -> Bool {
  digit = text.size - 2
  byte_at(text, digit + 1) == ':'
    and byte_at(text, digit).is_digit()
    and (byte_at(text, digit - 2) == ':' or @padding_before(text, first, digit) > 0)
}

// Goes back over blanks, and a word such as "de" if there is one.
fn Grammar.skip_link_back(self, text: [u8], from: Size) -> Size {
  require from <= text.size
  claim result <= from

  at = skip_blanks_back(text, from)
  word = @before.ending_at(text, 0, at) else return at
  if word.meaning is :link { skip_blanks_back(text, word.edge) } else { at }
}

// Whether the text ends like "07/", "10:" or "ORD-". A dash straight after an amount is a range.
fn is_joined_before(text: [u8], floor: Int) -> Bool {
  at = text.size - 1
  if at < 0 or at <= floor { return false }
  match text[at] {
    '/' | '-' | '_' => is_word_before(text, at)
    ':' => byte_at(text, at - 1).is_digit()
    else => false
  }
}

// Whether a text that ends with a joining mark ends like "01/", "10:" or "07-ENE-", and not like
// the "5-" of a range.
fn ends_like_date(text: [u8]) -> Bool {
  end = text.size - 1
  mark = byte_at(text, end)
  if mark != '-' and byte_at(text, end - 1).is_digit() { return true }

  // A month takes one to three characters.
  [end - 2, end - 3, end - 4].any(
    at => byte_at(text, at) == mark and byte_at(text, at - 1).is_digit()
  )
}

inline fn Grammar.is_date_or_code(
  self,
  prefix: Prefix,
  number: Number,
  tail_size: Size,
  text: [u8],
) -> Bool {
  is_plain = number.plain_size() is not none and tail_size == 0
  is_claimed = match prefix.role {
    :free | :fee_or_labeled => false
    :labeled => is_plain and @word_after(text, space_at(text, 0))?.meaning is not some(:name(_))
    :joined => is_plain
    :in_date => number.plain_size() is not none
    :after_month => number.could_be_year()
    :never_money => true
  }

  is_claimed or (not prefix.has_touching_sign and (@is_dated(number, text) or is_rate(text)))
}

fn is_rate(after: [u8]) -> Bool { byte_at(after, space_at(after, 0)) == '%' }

// Whether a number is followed by the rest of a date, a time or a code.
fn Grammar.is_dated(self, number: Number, after: [u8]) -> Bool {
  size = number.plain_size() else return number.is_dotted_date()
  if is_joined_after(after) { return true }
  gap = if byte_at(after, 0) is '/' | '-' { 1 } else { space_at(after, 0) }
  size <= 2 and @word_after(after, gap)?.meaning == :month
}

fn is_joined_after(text: [u8]) -> Bool {
  byte_at(text, 0) is '/' | '-' | '_' | ':' and byte_at(text, 1).is_digit()
}
