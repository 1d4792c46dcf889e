// The few kinds of character that matter around a number, found directly in UTF-8 bytes.

must only panic explicitly

// Returns the byte at a position. What's outside the text counts as the end of a line.
pub inline fn byte_at(text: [u8], at: Int) -> u8 { text.get(at) else '\n' }

// Whether a digit or a letter starts here. The letters are ASCII's and Latin-1's, such as ñ and ó.
pub inline fn is_word_at(text: [u8], at: Size) -> Bool {
  byte = byte_at(text, at)
  byte.is_digit() or byte.is_letter() or is_accented(byte, byte_at(text, at + 1))
}

// Whether a digit or a letter ends here.
pub inline fn is_word_before(text: [u8], at: Size) -> Bool {
  byte = byte_at(text, at - 1)
  byte.is_digit() or byte.is_letter() or is_accented(byte_at(text, at - 2), byte)
}

pub inline fn is_letter_at(text: [u8], at: Size) -> Bool {
  is_word_at(text, at) and not byte_at(text, at).is_digit()
}

pub fn has_digit(text: [u8]) -> Bool { text.any(byte => byte.is_digit()) }

pub fn has_letter(text: [u8]) -> Bool {
  for at in 0..text.size {
    if is_letter_at(text, at) { return true }
  }

  false
}

// Returns where the digits and letters that start here end.
pub fn skip_word(text: [u8], from: Size) -> Size {
  claim from <= result <= max(from, text.size)

  var at = from
  while at < text.size and (is_word_at(text, at) or is_word_before(text, at + 1)) { at += 1 }
  at
}

// The two exceptions are × and ÷.
inline fn is_accented(first: u8, second: u8) -> Bool {
  first == 0xc3 and second != 0x97 and second != 0xb7
}

// Returns the size of the space that starts here, or 0. It may be a no-break or a narrow one.
pub inline fn space_at(text: [u8], at: Size) -> Size {
  match byte_at(text, at) {
    ' ' => 1
    0xc2 if byte_at(text, at + 1) == 0xa0 => 2
    0xe2 if byte_at(text, at + 1) == 0x80 and byte_at(text, at + 2) is 0x87 | 0x89 | 0xaf => 3
    else => 0
  }
}

// Returns the size of the space that ends here, or 0.
pub inline fn space_before(text: [u8], at: Size) -> Size {
  match byte_at(text, at - 1) {
    ' ' => 1
    0xa0 if byte_at(text, at - 2) == 0xc2 => 2
    0x87 | 0x89 | 0xaf if byte_at(text, at - 2) == 0x80 and byte_at(text, at - 3) == 0xe2 => 3
    else => 0
  }
}

// Returns where the spaces that start here end.
pub fn skip_spaces(text: [u8], from: Size) -> Size {
  claim from <= result <= max(from, text.size)

  var at = from
  while space_at(text, at) > 0 { at += space_at(text, at) }
  at
}

// Returns where the spaces and tabs that start here end.
pub fn skip_blanks(text: [u8], from: Size) -> Size {
  claim from <= result <= max(from, text.size)
  claim every i in from..result { not text[i].is_digit() }

  var at = from
  while at < text.size {
    size = if text[at] == '\t' { 1 } else { space_at(text, at) }
    if size == 0 { break }
    at += size
  }

  at
}

// Returns where the spaces and tabs that end here start.
pub inline fn skip_blanks_back(text: [u8], from: Size) -> Size {
  require from <= text.size
  claim result <= from

  // Most calls find none.
  if byte_at(text, from - 1) is '!'..='~' { return from }

  // A column is padded with many spaces, so they're counted eight at a time.
  var at = from
  while at >= 8 {
    spaces = (text.load_le64(at - 8) ^ 0x2020_2020_2020_2020).leading_zeros() / 8
    at -= spaces
    if spaces < 8 { break }
  }

  while at > 0 {
    size = if byte_at(text, at - 1) == '\t' { 1 } else { space_before(text, at) }
    if size == 0 { break }
    at -= size
  }

  at
}

// Whether the blanks that end here have a tab, or two or more spaces.
pub inline fn follows_column_break(text: [u8], at: Size) -> Bool {
  start = at - space_before(text, at)
  byte_at(text, start - 1) == '\t' or space_before(text, start) > 0
}

// Returns the size of the hyphen, minus sign or en dash that starts here, or 0.
pub inline fn dash_at(text: [u8], at: Size) -> Size {
  match byte_at(text, at) {
    '-' => 1
    0xe2 if byte_at(text, at + 1) == 0x88 and byte_at(text, at + 2) == 0x92 => 3
    0xe2 if byte_at(text, at + 1) == 0x80 and byte_at(text, at + 2) == 0x93 => 3
    else => 0
  }
}

// Returns the size of the hyphen, minus sign or en dash that ends here, or 0.
pub inline fn dash_before(text: [u8], at: Size) -> Size {
  match byte_at(text, at - 1) {
    '-' => 1
    0x92 if byte_at(text, at - 2) == 0x88 and byte_at(text, at - 3) == 0xe2 => 3
    0x93 if byte_at(text, at - 2) == 0x80 and byte_at(text, at - 3) == 0xe2 => 3
    else => 0
  }
}
