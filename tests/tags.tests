import spotter { Config }

import ./helpers { found_with }

fn found(text: Str) -> Text { found_with(text, Config {}) }

test "a sign in brackets keeps dollars from shrinking the pesos" {
  expect found("Total (USD): 1,212.50\n$9.99 (USD)\nVentas $45.000")
    == [
      "(USD): 1,212.50 = USD 1212.50",
      "$9.99 (USD) = USD 9.99",
      "$45.000 = COP 45000.00 or 45.00 (no_evidence)",
    ].join("; ")
}

test "it makes no money of a year, and no evidence of a date" {
  text = "Blue pen 4.500\nRON 45.000\nVentas 2027 (COP)\nVentas (COP)    2026\nCorte 15.03 (COP)"
  expect spotter.scan(text).verdict == :no_evidence
  expect found(text)
    == [
      "4.500 = [COP] 4500.00 or 4.50 (no_evidence)",
      "45.000 = [COP] 45000.00 or 45.00 (no_evidence)",
      "15.03 (COP) = COP 15.03",
    ].join("; ")
}
