// Finds the longest known word that starts or ends at a position.

import unicode

import ./chars { byte_at, is_word_at, is_word_before }
import ./pairs { Pairs }

must only panic explicitly

pub type Direction = forward | backward

// A trie over bytes. Bytes are first put in classes, to fold ASCII's case and keep the rows short.
// Node 0 is the root. No edge leads back to it, so an edge of 0 means that there's no such word.
pub type Lexicon<Meaning: Plain> {
  pairs: Pairs,
  class_of: [u8; 256],
  row_size: Size,
  edges: List<u32>,
  pub readonly meanings: List<Meaning?>,
  needs_capitals: List<Bool>,
}
  // Each node has a whole row, and each edge leads to a node.
  claim @meanings.size > 0 and @row_size <= 256 and @edges.size == @meanings.size * @row_size
  claim every class in @class_of { class < @row_size }
  claim every node in @edges { node < @meanings.size }
  claim @needs_capitals.size == @meanings.size

// A word to look for. It matches in any case, unless it needs capitals.
pub data Entry<Meaning: Plain> { text: Text, meaning: Meaning, needs_capitals: Bool = false }

// A word that was found. `edge` is its far end, seen from where the search began.
pub data Found<Meaning: Plain> { meaning: Meaning, edge: Size }

// If a word is given twice, its last entry counts.
pub fn Lexicon.new(words: [Entry<Meaning>], direction: Direction) -> Lexicon<Meaning> {
  claim every held in result.meanings {
    if held is some(meaning) { is_among(meaning, words) }
  }

  var spellings = List<Entry<Meaning>>()
  for word in words {
    invariant every spelling in spellings { is_among(spelling.meaning, words) }

    for text in [unicode.lower(word.text), unicode.upper(word.text)] {
      spellings.push(Entry { ..word, text })
    }
  }

  var is_used = [false; 256]
  for Entry { text, .. } in spellings {
    for byte in text.bytes { is_used[byte.lower_ascii()] = true }
    if text.is_ascii() { continue }
    for char in text.chars {
      for byte in "{other_case(char)}".bytes { is_used[byte] = true }
    }
  }

  (class_of, classes) = byte_classes(is_used)
  var lexicon = Lexicon<Meaning> {
    pairs: Pairs.new(),
    class_of,
    row_size: classes,
    edges: List.filled(classes, u32(0)),
    meanings: [none],
    needs_capitals: [false],
  }

  for spelling in spellings { lexicon.insert(spelling, direction) }

  lexicon
}

spec fn is_among<Meaning: Plain>(meaning: Meaning, words: [Entry<Meaning>]) -> Bool {
  any word in words { identical(word.meaning, meaning) }
}

// Returns each byte's class, and how many classes there are. Class 0 has the bytes that are in no
// word, and a capital letter is in its small letter's class.
fn byte_classes(is_used: [Bool; 256]) -> ([u8; 256], Size) {
  claim result.1 <= 256 and every class in result.0 { class < result.1 }

  var class_of = [u8(0); 256], last = u8(0)
  for byte in 0..256 {
    invariant last <= if byte > 'A' { byte - 1 } else { byte }
    invariant every class in class_of { class <= last }

    if not is_used[byte] or u8(byte) is 'A'..='Z' { continue }
    last += 1
    class_of[byte] = last
    class_of[u8(byte).upper_ascii()] = last
  }

  (class_of, Int(last) + 1)
}

fn Lexicon.insert(edit self, word: Entry<Meaning>, direction: Direction) {
  claim every i, held in @meanings {
    held is none
      or identical(held, some(word.meaning))
      or (i < old @meanings.size and identical(held, (old @meanings)[i]))
  }

  text = word.text
  bytes = direction.bytes_of(text)
  @pairs.add(bytes)
  node = if text.is_ascii() { @add_path(0, bytes, none) } else { @add_letters(text, direction) }
  @meanings[node] = word.meaning
  @needs_capitals[node] = word.needs_capitals
}

// Both cases of a letter lead to the same node, so a word may mix them. Returns the last node.
fn Lexicon.add_letters(edit self, text: Str, direction: Direction) -> u32 {
  claim result < @meanings.size and only_adds_nodes(old @meanings, @meanings)

  var node = u32(0), chars = text.char_list()
  if direction is :backward { chars.reverse() }
  for char in chars {
    next = @add_path(node, direction.bytes_of("{char}"), none)
    _ = @add_path(node, direction.bytes_of("{other_case(char)}"), next)
    node = next
  }

  node
}

// Adds any edges that these bytes lack, and returns where they lead. A new last edge goes to `end`.
fn Lexicon.add_path(edit self, start: u32, bytes: [u8], end: u32?) -> u32 {
  proved require start < @meanings.size and (end else 0) < @meanings.size
  claim result < @meanings.size and only_adds_nodes(old @meanings, @meanings)

  var node = start
  for i, byte in bytes {
    if @step(node, byte) == 0 {
      next = if i == bytes.size - 1 and end is some(shared) { shared } else { @add_node() }
      @edges[Int(node) * @row_size + @class_of[byte]] = next
    }

    node = @step(node, byte)
  }

  node
}

fn Lexicon.add_node(edit self) -> u32 {
  claim result == old @meanings.size and identical(@meanings, old @meanings + [none])

  added = u32.of(@meanings.size) else panic("the words need fewer than 2^32 nodes")
  @edges.grow_by(@row_size, 0)
  @meanings.push(none)
  @needs_capitals.push(false)
  added
}

spec fn only_adds_nodes<Meaning: Plain>(before: [Meaning?], after: [Meaning?]) -> Bool {
  before.size <= after.size and every i, held in after {
    if i < before.size { identical(held, before[i]) } else { held is none }
  }
}

// The letter itself, unless it's one of a pair like ñ and Ñ.
fn other_case(char: Char) -> Char {
  (lower, upper) = (unicode.lower_char(char), unicode.upper_char(char))
  if unicode.upper_char(lower) != upper or unicode.lower_char(upper) != lower { return char }
  if char == lower { upper } else if char == upper { lower } else { char }
}

// A word's bytes, in the order in which they're searched.
fn Direction.bytes_of(self, text: Str) -> List<u8> {
  var bytes = text.bytes.lower_ascii()
  if self is :backward { bytes.reverse() }
  bytes
}

inline fn Lexicon.step(self, node: u32, byte: u8) -> u32 {
  proved require node < @meanings.size
  claim result < @meanings.size

  @edges[Int(node) * @row_size + @class_of[byte]]
}

pub spec fn Lexicon.knows(self, meaning: Meaning) -> Bool {
  any held in @meanings { identical(held, some(meaning)) }
}

// For a forward lexicon. The word can't be just the start of a longer one, as "mil" is of "milla".
pub inline fn Lexicon.starting_at(self, text: [u8], start: Size) -> Found<Meaning>? {
  if @pairs.may_start_at(text, start) { @walk_forward(text, start) } else { none }
}

fn Lexicon.walk_forward(self, text: [u8], start: Size) -> Found<Meaning>? {
  claim if result is some(word) { start < word.edge <= text.size }
  claim if result is some(word) { @knows(word.meaning) }

  var node = u32(0), found: Found<Meaning>? = none
  for at in start..text.size {
    node = @step(node, text[at])
    if node == 0 { break }
    if @meanings[node] is some(meaning) and not goes_on(text, at + 1) {
      if @needs_capitals[node] and has_small_letter(text[start..at + 1]) { continue }
      found = Found { meaning, edge: at + 1 }
    }
  }

  found
}

// For a backward lexicon. The word starts at `floor` or later.
pub inline fn Lexicon.ending_at(self, text: [u8], floor: Size, end: Size) -> Found<Meaning>? {
  require end <= text.size

  if @pairs.may_end_at(text, end) { @walk_backward(text, floor, end) } else { none }
}

fn Lexicon.walk_backward(self, text: [u8], floor: Size, end: Size) -> Found<Meaning>? {
  require end <= text.size
  claim if result is some(word) { floor <= word.edge < end }
  claim if result is some(word) { @knows(word.meaning) }

  var node = u32(0), found: Found<Meaning>? = none
  for at in reverse floor..end {
    node = @step(node, text[at])
    if node == 0 { break }
    if @meanings[node] is some(meaning) and not is_inside_word(text, at) {
      if @needs_capitals[node] and has_small_letter(text[at..end]) { continue }
      found = Found { meaning, edge: at }
    }
  }

  found
}

fn has_small_letter(word: [u8]) -> Bool { word.any(byte => byte is 'a'..='z') }

// A slash before a letter is the middle of an abbreviation, as in "S/N" and "S/IVA".
inline fn goes_on(text: [u8], at: Size) -> Bool {
  is_inside_word(text, at) or (byte_at(text, at - 1) == '/' and byte_at(text, at).is_letter())
}

inline fn is_inside_word(text: [u8], at: Size) -> Bool {
  is_word_at(text, at) and is_word_before(text, at)
}
