import random { Rng }

// Each word's meaning is its position.
fn numbered(texts: [Text]) -> List<Entry<Int>> {
  List.filled_by(texts.size, i => Entry { text: texts[i], meaning: Int(i) })
}

const words = numbered(["mil", "millón", "mil millones", "$", "US$", "€", "MIL"])

fn first_word(text: Str) -> (Int, Int)? {
  found = try Lexicon<Int>.new(words, :forward).starting_at(text, 0)
  (found.meaning, found.edge)
}

test first_word {
  "mil pesos"       => (6, 3)
  "MILLÓN."         => (1, 7)
  "Mil Millones"    => (2, 12)
  "mil millonarios" => (6, 3)
  "$5"              => (3, 1)
  "milla"           => none
  "milésima"        => none
  ""                => none
}

fn last_word(text: Str, floor: Size) -> (Int, Int)? {
  found = try Lexicon<Int>.new(words, :backward).ending_at(text, floor, text.size)
  (found.meaning, found.edge)
}

test last_word {
  "en us$", 0 => (4, 3)
  "en us$", 4 => (3, 5)
  "BUS$", 0   => (3, 3)
  "2×mil", 0  => (6, 3)
  "símil", 0  => none
  "7mil", 0   => none
}

fn is_word_char(char: Char?) -> Bool { char is some('a'..='z' | '0'..='9' | 'ñ') }

// The plain version tries every word against the start of a text that's in lower case.
fn plain_word(known: [List<Char>], text: [Char]) -> (Int, Int)? {
  var best: (Int, Int)? = none
  for meaning, word in known {
    if text.first_items(word.size) != word { continue }
    if is_word_char(word.last()) and is_word_char(text.get(word.size)) { continue }
    size = word.sum(char => Int(char.utf8_size()))
    if size >= (best?.1 else 0) { best = (meaning, size) }
  }

  best
}

// With so few characters, words often repeat or start one another.
fn some_text(edit rng: Rng, longest: Size) -> Text {
  chars = ["a", "A", "z", "ñ", "Ñ", "ы", "Ы", "7", "$", " ", "€"]
  List.filled_by(1 + rng.below(longest), _ => chars[rng.below(chars.size)]).join("")
}

test "any words are found as the plain version finds them" (seed: u64) {
  var rng = random.new(seed)
  given = numbered(List.filled_by(20, _ => some_text(edit rng, 3)))
  known = given.map(word => unicode.lower(word.text).char_list())
  reversed = known.map(word => word.reversed())
  (forward, backward) = (Lexicon<Int>.new(given, :forward), Lexicon<Int>.new(given, :backward))
  for _ in 0..100 {
    text = some_text(edit rng, 5)
    chars = unicode.lower(text).char_list()
    expect forward.starting_at(text, 0).map(word => (word.meaning, Int(word.edge)))
      == plain_word(known, chars)
    expect backward.ending_at(text, 0, text.size).map(word => (word.meaning, text.size - word.edge))
      == plain_word(reversed, chars.reversed())
  }
}
