import spotter { Config, Word }

import ./helpers { found, spellings_where }

test found {
  "$50 mil"                 => "$50 mil = COP 50000.00"
  "$50K"                    => "$50K = COP 50000.00"
  "50 mil pesos"            => "50 mil pesos = COP 50000.00"
  "$1 MILLÓN"               => "$1 MILLÓN = COP 1000000.00"
  "1,5 millones de dólares" => "1,5 millones de dólares = USD 1500000.00"
  "$2 mil millones"         => "$2 mil millones = COP 2000000000.00"
  "$1 billón"               => "$1 billón = COP 1000000000000.00"
  "US$1 billion"            => "US$1 billion = USD 1000000000.00"
  "($2,5 mil)"              => "($2,5 mil) = COP -2500.00"
  "$1.234 mil"              => "$1.234 mil = COP 1234000.00 or 1234.00 (no_evidence)"
  "$99 mil billones"        => "$99 mil billones = COP too large"
  "$5 mil de propina"       => "$5 mil = COP 5000.00"
  "$5 millas"               => "$5 = COP 5.00"
  "$5  Mil Sabores"         => "$5 = COP 5.00"
  "$5\tMil Sabores"         => "$5 = COP 5.00"
  "$5 MM"                   => "$5 MM = COP unreadable"
  "$5 M/CTE"                => "$5 M/CTE = COP 5.00"
  "$1 millón y medio"       => "$1 millón y medio = COP unreadable"
}

test "an amount is too large only in the reading that makes it so" {
  expect spotter.scan("$100.000 billones").amounts[0].outcome is :unsettled(both, _)
    and both.decimal_comma == :too_large
    and both.decimal_dot == :exact(10_000_000_000_000_000)
}

test "a caller can say what M means" {
  var config = Config {}
  config.words.push(Word { text: "M", meaning: :scale(6) })
  expect found("$1,5M", config) == "$1,5M = COP 1500000.00"
}

// The proofs take the words' meanings as given, so this repeats them.
test "each default scale has its power of ten" {
  (spellings, value) = each(
    ("mil|k|thousand", "7000.00"),
    ("millón|millon|millones|million|millions", "7000000.00"),
    ("billion|billions", "7000000000.00"),
    ("billón|billon|billones", "7000000000000.00"),
    ("m|mm|mill|bn|miles|millón y medio|millones y medio", "unreadable"),
  )

  for word in spellings.split('|') { expect found("$7 {word}") == "$7 {word} = COP {value}" }
}

test "a second scale only counts if it's larger" {
  expect found("$2 millones {each("mil", "millones")}") == "$2 millones = COP 2000000.00"
}

test "a caller's word is known with a capital, though its letters aren't ASCII" {
  var config = Config {}
  config.words.push(Word { text: "þúsund", meaning: :scale(3) })
  word = each("þúsund", "ÞÚSUND", "Þúsund")
  expect found("€5 {word}", config) == "€5 {word} = EUR 5000.00"
}

test "half of a scale isn't taken for all of it" {
  text = each("$2 mil MM", "$2 mil millones y medio", "$1 millon y medio")
  expect found(text) == "{text} = COP unreadable"
}

test "an unclear scale is unreadable after any other" {
  for first in spellings_where(meaning => meaning is :scale(_)) {
    for second in spellings_where(meaning => meaning is :unclear_scale) {
      text = "$2 {first} {second} de pesos"
      expect found(text) == "{text} = COP unreadable"
    }
  }
}

test "no Spanish scale loses its half" {
  word = each("m", "b") + each("illón", "illon", "illones")
  expect found("$2 {word} y medio") == "$2 {word} y medio = COP unreadable"
}
