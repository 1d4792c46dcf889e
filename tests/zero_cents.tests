import spotter { Config }

import ./helpers { found_with }

fn found(text: Str) -> Text { found_with(text, Config {}) }

test "oo for zero cents hides no bracket, currency or evidence" {
  text = "Ventas $12.500\nComisión ($45.000,oo)\n$1,500.oo USD\n45000,OO pesos\n($6.500.oo)"
  expect found(text)
    == [
      "$12.500 = COP 12500.00 (evidence at 25..37)",
      "($45.000,oo) = COP -45000.00",
      "$1,500.oo USD = USD 1500.00",
      "45000,OO pesos = COP 45000.00",
      "($6.500.oo) = COP -6500.00 (evidence at 25..37)",
    ].join("; ")
}
