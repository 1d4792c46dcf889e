import spotter { Config, Span }

import ./helpers { found_with }

fn found(text: Str) -> Text { found_with(text, Config {}) }

test "a bank's rows are found when CR or DB touches them" {
  text = "Abono 45.000,00CR\nCargo $12.000db\nLote 1.234,56CRX\n"
  expect found(text) == "45.000,00 = [COP] 45000.00; $12.000 = COP 12000.00 (evidence at 6..15)"
  expect spotter.scan(text).amounts.map(amount => amount.span)
    == [Span { start: 6, end: 15 }, Span { start: 24, end: 31 }]
}

test found {
  "$45.000,00CR"  => "$45.000,00 = COP 45000.00"
  "45.000,00DR"   => "45.000,00 = [COP] 45000.00"
  "-45.000,00Cr." => "-45.000,00 = [COP] -45000.00"
}
