import spotter { Config }

import ./helpers { found_with }

fn found(text: Str) -> Text { found_with(text, Config {}) }

test "part of a number doesn't pass for an amount" {
  expect found("$45 500 COP") == "$45 500 COP = COP unreadable"
  expect found("$45\u{2009}500") == "$45\u{2009}500 = COP unreadable"
  expect found("$1`500.000") == "$1`500.000 = COP 1500000.00"
  expect found("Factura: 1\u{a0}234,56 €") == "234,56 € = EUR unreadable"
  expect found_with("Factura: 1 234 567,89 €", Config { conventions: [:french] })
    == "234 567,89 € = EUR unreadable"
}
