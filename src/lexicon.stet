// Finds the longest known word that starts or ends at a position, whatever its case.

import unicode

import ./chars { is_word_at, is_word_before }
import ./pairs { Pairs }

must only panic explicitly

pub type Direction = forward | backward

// A trie over bytes. Bytes are first put in classes, to fold ASCII's case and keep the rows short.
// Node 0 is the root. No edge leads back to it, so an edge of 0 means that there's no such word.
pub type Lexicon<Meaning: Plain> {
  pairs: Pairs,
  class_of: [u8; 256],
  row_size: Size,
  edges: List<u32>,
  pub readonly meanings: List<Meaning?>,
}
  // Each node has a whole row, and each edge leads to a node.
  claim @meanings.size > 0 and @row_size <= 256 and @edges.size == @meanings.size * @row_size
  claim every class in @class_of { class < @row_size }
  claim every node in @edges { node < @meanings.size }

// A word that was found. `edge` is its far end, seen from where the search began.
pub data Found<Meaning: Plain> { meaning: Meaning, edge: Size }

// If a word is given twice, its last meaning counts.
pub fn Lexicon.new(words: [(Text, Meaning)], direction: Direction) -> Lexicon<Meaning> {
  claim every held in result.meanings {
    if held is some(meaning) { is_among(meaning, words) }
  }

  var spellings = List<(List<u8>, Meaning)>()
  for (text, meaning) in words {
    invariant every spelling in spellings { is_among(spelling.1, words) }

    for cased in [unicode.lower(text), unicode.upper(text)] {
      invariant every spelling in spellings { is_among(spelling.1, words) }

      bytes = cased.bytes.lower_ascii()
      spellings.push((if direction is :backward { bytes.reversed() } else { bytes }, meaning))
    }
  }

  var is_used = [false; 256]
  for (bytes, _) in spellings {
    for byte in bytes { is_used[byte] = true }
  }

  (class_of, classes) = byte_classes(is_used)
  var lexicon = Lexicon<Meaning> {
    pairs: Pairs.new(),
    class_of,
    row_size: classes,
    edges: List.filled(classes, u32(0)),
    meanings: [none],
  }

  for (bytes, meaning) in spellings {
    invariant every held in lexicon.meanings {
      if held is some(known) { is_among(known, words) }
    }

    lexicon.insert(bytes, meaning)
  }

  lexicon
}

spec fn is_among<Meaning: Plain>(meaning: Meaning, words: [(Text, Meaning)]) -> Bool {
  any word in words { identical(word.1, meaning) }
}

// Returns each byte's class, and how many classes there are. Class 0 has the bytes that are in no
// word, and a capital letter is in its small letter's class.
fn byte_classes(is_used: [Bool; 256]) -> ([u8; 256], Size) {
  claim result.1 <= 256 and every class in result.0 { class < result.1 }

  var class_of = [u8(0); 256], last = u8(0)
  for byte in 0..256 {
    invariant last <= if byte > 'A' { byte - 1 } else { byte }
    invariant every class in class_of { class <= last }

    if not is_used[byte] or u8(byte) is 'A'..='Z' { continue }
    last += 1
    class_of[byte] = last
    class_of[u8(byte).upper_ascii()] = last
  }

  (class_of, Int(last) + 1)
}

fn Lexicon.insert(edit self, bytes: [u8], meaning: Meaning) {
  claim every i, held in @meanings {
    held is none
      or identical(held, some(meaning))
      or (i < old @meanings.size and identical(held, (old @meanings)[i]))
  }

  @pairs.add(bytes)
  var node = u32(0)
  for byte in bytes {
    invariant node < @meanings.size

    if @step(node, byte) == 0 {
      added = u32.of(@meanings.size) else panic("the words have fewer than 2^32 bytes in all")
      @edges[Int(node) * @row_size + @class_of[byte]] = added
      @edges.grow_by(@row_size, 0)
      @meanings.push(none)
    }

    node = @step(node, byte)
  }

  @meanings[node] = meaning
}

inline fn Lexicon.step(self, node: u32, byte: u8) -> u32 {
  proved require node < @meanings.size
  claim result < @meanings.size

  @edges[Int(node) * @row_size + @class_of[byte]]
}

pub spec fn Lexicon.knows(self, meaning: Meaning) -> Bool {
  any held in @meanings { identical(held, some(meaning)) }
}

// For a forward lexicon. The word can't be just the start of a longer one, as "mil" is of "milla".
pub inline fn Lexicon.starting_at(self, text: [u8], start: Size) -> Found<Meaning>? {
  if @pairs.may_start_at(text, start) { @walk_forward(text, start) } else { none }
}

fn Lexicon.walk_forward(self, text: [u8], start: Size) -> Found<Meaning>? {
  claim if result is some(word) { start < word.edge <= text.size }
  claim if result is some(word) { @knows(word.meaning) }

  var node = u32(0), found: Found<Meaning>? = none
  for at in start..text.size {
    invariant node < @meanings.size
    invariant if found is some(word) { start < word.edge <= text.size }
    invariant if found is some(word) { @knows(word.meaning) }

    node = @step(node, text[at])
    if node == 0 { break }
    if @meanings[node] is some(meaning) and not is_inside_word(text, at + 1) {
      found = Found { meaning, edge: at + 1 }
    }
  }

  found
}

// For a backward lexicon. The word starts at `floor` or later.
pub inline fn Lexicon.ending_at(self, text: [u8], floor: Size, end: Size) -> Found<Meaning>? {
  require end <= text.size

  if @pairs.may_end_at(text, end) { @walk_backward(text, floor, end) } else { none }
}

fn Lexicon.walk_backward(self, text: [u8], floor: Size, end: Size) -> Found<Meaning>? {
  require end <= text.size
  claim if result is some(word) { floor <= word.edge < end }
  claim if result is some(word) { @knows(word.meaning) }

  var node = u32(0), found: Found<Meaning>? = none
  for at in reverse floor..end {
    invariant node < @meanings.size
    invariant if found is some(word) { floor <= word.edge < end }
    invariant if found is some(word) { @knows(word.meaning) }

    node = @step(node, text[at])
    if node == 0 { break }
    if @meanings[node] is some(meaning) and not is_inside_word(text, at) {
      found = Found { meaning, edge: at }
    }
  }

  found
}

inline fn is_inside_word(text: [u8], at: Size) -> Bool {
  is_word_at(text, at) and is_word_before(text, at)
}
