// Rules out a whole set of words by looking at two bytes. It never rules out a word that's there.

import ./chars { byte_at }

must only panic explicitly

// Has a bit for each pair of bytes. The near byte is the one at which a search starts.
pub type Pairs { bits: [u64; 1024] = [0; 1024] }

pub fn Pairs.new() -> Pairs { Pairs {} }

// Adds a word, in any ASCII case. Its bytes are in the order in which they're searched.
pub fn Pairs.add(edit self, word: [u8]) {
  // No search finds an empty word.
  if word.is_empty() { return }
  for near in [word[0].lower_ascii(), word[0].upper_ascii()] {
    if word.size == 1 {
      @bits[Int(near) * 4..Int(near) * 4 + 4].fill(~u64(0))
      continue
    }

    for far in [word[1].lower_ascii(), word[1].upper_ascii()] {
      @bits[Int(near) * 4 + (far >> 6)] |= u64(1) << (far & 63)
    }
  }
}

inline fn Pairs.has(self, near: u8, far: u8) -> Bool {
  (@bits[Int(near) * 4 + (far >> 6)] >> (far & 63)) & 1 == 1
}

pub inline fn Pairs.may_start_at(self, text: [u8], at: Size) -> Bool {
  @has(byte_at(text, at), byte_at(text, at + 1))
}

pub inline fn Pairs.may_end_at(self, text: [u8], at: Size) -> Bool {
  @has(byte_at(text, at - 1), byte_at(text, at - 2))
}
