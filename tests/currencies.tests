import spotter { Config, Evidence, Span, Style }

fn read(text: Str, config: Config = Config {}) -> List<Text> {
  spotter.scan(text, config).amounts.map(amount => "{amount}")
}

fn evidence(style: Style, start: Int, end: Int) -> Evidence {
  Evidence { style, span: Span { start, end } }
}

const sales = "Ventas $45.000\nLicencia US$12.50\nDomicilio $6.500\n"

test "a dollar price doesn't settle pesos" {
  expect read(sales)
    == ["COP 45000.00 or 45.00 (no_evidence)", "USD 12.50", "COP 6500.00 or 6.50 (no_evidence)"]

  expect spotter.scan(sales).verdict == :agreed(evidence(:decimal_dot, 24, 32))
}

test "pesos wait past a dollar price for their own evidence" {
  text = "{sales}Comisión ($8.190,00)\n"
  expect read(text) == [
    "COP 45000.00 (evidence at 60..71)",
    "USD 12.50",
    "COP 6500.00 (evidence at 60..71)",
    "COP -8190.00",
  ]

  expect spotter.scan(text).verdict == :agreed(evidence(:decimal_comma, 60, 71))
}

test "a conflict leaves other currencies alone" {
  text = "US$1.50\nUS$2,50\nUS$3,000\n$2,50\n$45.000\n"
  expect read(text) == [
    "USD 1.50",
    "USD 2.50",
    "USD 3.00 or 3000.00 (conflict)",
    "COP 2.50",
    "COP 45000.00 (evidence at 25..30)",
  ]

  expect spotter.scan(text).verdict
    == :conflict(evidence(:decimal_dot, 0, 7), evidence(:decimal_comma, 8, 15))
}

test "amounts keep their order across currencies" {
  text = "US$1,250\n$45.000\n$2,50\nUS$9.99\n"
  (queue_capacity, first) =
    each((1024, "USD 1250.00 (evidence at 23..30)"), (2, "USD 1.25 or 1250.00 (queue_full)"))

  config = Config { queue_capacity }
  expect read(text, config) == [first, "COP 45000.00 (evidence at 17..22)", "COP 2.50", "USD 9.99"]
  expect spotter.scan(text, config).verdict == :agreed(evidence(:decimal_comma, 17, 22))
}
