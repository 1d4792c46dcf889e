const words: List<(Text, Int)> = [
  ("mil", 0),
  ("millón", 1),
  ("mil millones", 2),
  ("$", 3),
  ("US$", 4),
  ("€", 5),
  ("MIL", 6),
]

fn first_word(text: Str) -> (Int, Int)? {
  found = try Lexicon<Int>.new(words, :forward).starting_at(text, 0)
  (found.meaning, found.edge)
}

test first_word {
  "mil pesos"       => (6, 3)
  "MILLÓN."         => (1, 7)
  "Mil Millones"    => (2, 12)
  "mil millonarios" => (6, 3)
  "$5"              => (3, 1)
  "milla"           => none
  "milésima"        => none
  ""                => none
}

fn last_word(text: Str, floor: Size) -> (Int, Int)? {
  found = try Lexicon<Int>.new(words, :backward).ending_at(text, floor, text.size)
  (found.meaning, found.edge)
}

test last_word {
  "en us$", 0 => (4, 3)
  "en us$", 4 => (3, 5)
  "BUS$", 0   => (3, 3)
  "2×mil", 0  => (6, 3)
  "símil", 0  => none
  "7mil", 0   => none
}
