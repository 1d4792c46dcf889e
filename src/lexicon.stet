// Finds the longest known word that starts or ends at a position, whatever its case.

import unicode

import ./chars { is_word_at, is_word_before }
import ./pairs { Pairs }

pub type Direction = forward | backward

// A trie over bytes. Bytes are first put in classes, to fold ASCII's case and keep the rows short.
// Node 0 is the root. No edge leads back to it, so an edge of 0 means that there's no such word.
pub type Lexicon<Meaning: Plain> {
  pairs: Pairs,
  class_of: [u8; 256],
  row_size: Size,
  edges: List<u32>,
  meanings: List<Meaning?>,
}

// A word that was found. `edge` is its far end, seen from where the search began.
pub data Found<Meaning: Plain> { meaning: Meaning, edge: Size }

// If a word is given twice, its last meaning counts.
pub fn Lexicon.new(words: [(Text, Meaning)], direction: Direction) -> Lexicon<Meaning> {
  var spellings = List<(List<u8>, Meaning)>()
  for (text, meaning) in words {
    for cased in [unicode.lower(text), unicode.upper(text)] {
      bytes = cased.bytes.lower_ascii()
      spellings.push((if direction is :backward { bytes.reversed() } else { bytes }, meaning))
    }
  }

  // Class 0 has the bytes that are in no word.
  var class_of = [u8(0); 256], classes = u8(1)
  for (bytes, _) in spellings {
    for byte in bytes {
      if class_of[byte] != 0 { continue }
      class_of[byte] = classes
      class_of[byte.upper_ascii()] = classes
      classes += 1
    }
  }

  var lexicon = Lexicon<Meaning> {
    pairs: Pairs.new(),
    class_of,
    row_size: classes,
    edges: List.filled(classes, u32(0)),
    meanings: [none],
  }

  for (bytes, meaning) in spellings { lexicon.insert(bytes, meaning) }
  lexicon
}

fn Lexicon.insert(edit self, bytes: [u8], meaning: Meaning) {
  @pairs.add(bytes)
  var node = u32(0)
  for byte in bytes {
    if @step(node, byte) == 0 {
      @edges[Int(node) * @row_size + @class_of[byte]] = u32(@meanings.size)
      @edges.grow_by(@row_size, 0)
      @meanings.push(none)
    }

    node = @step(node, byte)
  }

  @meanings[node] = meaning
}

inline fn Lexicon.step(self, node: u32, byte: u8) -> u32 {
  @edges[Int(node) * @row_size + @class_of[byte]]
}

// For a forward lexicon. The word can't be just the start of a longer one, as "mil" is of "milla".
pub inline fn Lexicon.starting_at(self, text: [u8], start: Size) -> Found<Meaning>? {
  if @pairs.may_start_at(text, start) { @walk_forward(text, start) } else { none }
}

fn Lexicon.walk_forward(self, text: [u8], start: Size) -> Found<Meaning>? {
  var node = u32(0), found: Found<Meaning>? = none
  for at in start..text.size {
    node = @step(node, text[at])
    if node == 0 { break }
    if @meanings[node] is some(meaning) and not is_inside_word(text, at + 1) {
      found = Found { meaning, edge: at + 1 }
    }
  }

  found
}

// For a backward lexicon. The word starts at `floor` or later.
pub inline fn Lexicon.ending_at(self, text: [u8], floor: Size, end: Size) -> Found<Meaning>? {
  if @pairs.may_end_at(text, end) { @walk_backward(text, floor, end) } else { none }
}

fn Lexicon.walk_backward(self, text: [u8], floor: Size, end: Size) -> Found<Meaning>? {
  require end <= text.size

  var node = u32(0), found: Found<Meaning>? = none
  for at in reverse floor..end {
    node = @step(node, text[at])
    if node == 0 { break }
    if @meanings[node] is some(meaning) and not is_inside_word(text, at) {
      found = Found { meaning, edge: at }
    }
  }

  found
}

inline fn is_inside_word(text: [u8], at: Size) -> Bool {
  is_word_at(text, at) and is_word_before(text, at)
}
