// The few kinds of character that matter around a number, found directly in UTF-8 bytes.

must only panic explicitly

// Returns the byte at a position. What's outside the text counts as the end of a line.
pub inline fn byte_at(text: [u8], at: Int) -> u8 { text.get(at) else '\n' }

// Whether a digit or a letter starts here. The letters are ASCII's and Latin-1's, such as ñ and ó.
pub inline fn is_word_at(text: [u8], at: Size) -> Bool {
  byte = byte_at(text, at)
  byte.is_digit() or byte.is_letter() or is_accented(byte, byte_at(text, at + 1))
}

// Whether a digit or a letter ends here.
pub inline fn is_word_before(text: [u8], at: Size) -> Bool {
  byte = byte_at(text, at - 1)
  byte.is_digit() or byte.is_letter() or is_accented(byte_at(text, at - 2), byte)
}

// The two exceptions are × and ÷.
inline fn is_accented(first: u8, second: u8) -> Bool {
  first == 0xc3 and second != 0x97 and second != 0xb7
}
