// Skips the whole numbers that can't be money, which are most of the numbers in a statement.
//
// A number with no marks is only money if a sign, a name or a scale is beside it. This is only a
// shortcut, so when in doubt it stops, and lets the full grammar decide.

part of phrase

// Beyond this many digits or blanks, a word might be cut off by the end of the text.
const widest_gap = 32

const digit_set = ascii_set("0123456789")

// Returns the size of the number that `ahead` starts with, if it can't be money.
pub inline fn Grammar.digits_to_skip(self, behind: [u8], ahead: [u8]) -> Size? {
  claim if result is some(size) { 0 < size <= ahead.size }
  claim never panics
  claim terminates

  var size: Size = 0
  while size < ahead.size and ahead[size].is_digit() { size += 1 }
  if size == 0 or size > widest_gap { return none }
  if @may_go_on(ahead, size) or byte_at(behind, behind.size - 1) == '.' { return none }
  if @may_have_sign_after(ahead, size) or @may_have_sign_before(behind, behind.size) { return none }
  size
}

// The next digit is often so near that a vector search wouldn't pay for its setup.
pub inline fn next_digit(text: [u8], from: Size) -> Size {
  require from <= text.size
  claim from <= result <= text.size and (result == text.size or text[result].is_digit())
  claim every i in from..result { not text[i].is_digit() }

  var at = from
  while at + 8 <= text.size and at < from + 32 {
    invariant from <= at <= text.size and every i in from..at { not text[i].is_digit() }

    found = digit_bits(text.load_le64(at))
    prove every k in 0..8 { ((found >> (8 * k)) & 0xff != 0) == text[at + k].is_digit() }

    proof finds_first_byte(found)
    if found != 0 { return at + found.trailing_zeros() / 8 }
    at += 8
  }

  at + text[at..].find_in_or_end(digit_set)
}

proof fn finds_first_byte(word: u64) {
  claim every k in 0..8 {
    if k <= word.trailing_zeros() / 8 {
      ((word >> (8 * k)) & 0xff != 0) == (k == word.trailing_zeros() / 8)
    }
  } by bits
}

// Sets the top bit of each byte that's a digit.
inline fn digit_bits(bytes: u64) -> u64 {
  claim every k in 0..8 {
    (result >> (8 * k)) & 0xff == if 0x30 <= (bytes >> (8 * k)) & 0xff <= 0x39 { 0x80 } else { 0 }
  } by bits

  values = bytes ^ 0x3030_3030_3030_3030
  ~(((values & 0x7f7f_7f7f_7f7f_7f7f) +% 0x7676_7676_7676_7676) | values) & 0x8080_8080_8080_8080
}

// Whether the digits that end here may be followed by a mark and more digits.
inline fn Grammar.may_go_on(self, text: [u8], at: Size) -> Bool {
  match byte_at(text, at) {
    '.' | ',' | '\'' | '`' | 0x80..=0xff => true
    ' ' => @groups_with_spaces
    else => false
  }
}

// The bytes from 0x80 up are passed over, since no-break spaces and dashes are made of them.
inline fn Grammar.may_have_sign_after(self, text: [u8], from: Size) -> Bool {
  for at in from..from + widest_gap {
    if @money_after.starting_at(text, at) is not none { return true }
    if byte_at(text, at) is not ' ' | '\t' | '(' | ')' | '-' | '=' | 0x80..=0xff {
      return is_bank_mark_at(text, at)
    }
  }

  true
}

inline fn Grammar.may_have_sign_before(self, text: [u8], from: Size) -> Bool {
  for gap in 0..widest_gap {
    if @money_before.ending_at(text, 0, from - gap) is not none { return true }
    byte = byte_at(text, from - gap - 1)
    if byte is not ' ' | '\t' | '(' | ')' | '-' | '+' | ':' | '.' | 0x80..=0xff { return false }
  }

  true
}
