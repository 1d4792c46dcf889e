import random
import spotter { Both, Config, Currency, Evidence, Outcome, Scanner, Span, Style, Verdict }

import ./helpers { scan_in_chunks }

fn read(text: Str, config: Config = Config {}) -> List<Text> {
  spotter.scan(text, config).amounts.map(amount => "{amount}")
}

fn evidence(style: Style, start: Int, end: Int) -> Evidence {
  Evidence { style, span: Span { start, end } }
}

const sales = "Ventas $45.000\nLicencia US$12.50\nDomicilio $6.500\n"

test "a dollar price doesn't settle pesos" {
  expect read(sales)
    == ["COP 45000.00 or 45.00 (no_evidence)", "USD 12.50", "COP 6500.00 or 6.50 (no_evidence)"]

  expect spotter.scan(sales).verdict == :agreed(evidence(:decimal_dot, 24, 32))
}

test "pesos wait past a dollar price for their own evidence" {
  text = "{sales}Comisión ($8.190,00)\n"
  expect read(text) == [
    "COP 45000.00 (evidence at 60..71)",
    "USD 12.50",
    "COP 6500.00 (evidence at 60..71)",
    "COP -8190.00",
  ]

  expect spotter.scan(text).verdict == :agreed(evidence(:decimal_comma, 60, 71))
}

test "a conflict leaves other currencies alone" {
  text = "US$1.50\nUS$2,50\nUS$3,000\n$2,50\n$45.000\n"
  expect read(text) == [
    "USD 1.50",
    "USD 2.50",
    "USD 3.00 or 3000.00 (conflict)",
    "COP 2.50",
    "COP 45000.00 (evidence at 25..30)",
  ]

  expect spotter.scan(text).verdict
    == :conflict(evidence(:decimal_dot, 0, 7), evidence(:decimal_comma, 8, 15))
}

test "amounts keep their order across currencies" {
  text = "US$1,250\n$45.000\n$2,50\nUS$9.99\n"
  (queue_capacity, first) =
    each((1024, "USD 1250.00 (evidence at 23..30)"), (2, "USD 1.25 or 1250.00 (queue_full)"))

  config = Config { queue_capacity }
  expect read(text, config) == [first, "COP 45000.00 (evidence at 17..22)", "COP 2.50", "USD 9.99"]
  expect spotter.scan(text, config).verdict == :agreed(evidence(:decimal_comma, 17, 22))
}

test "an amount that came before its currency's conflict is settled, however long it waited" {
  expect read("US$1,250\n$45.000\n$2,50\n$2.50\n$6.500\n") == [
    "USD 1.25 or 1250.00 (no_evidence)",
    "COP 45000.00 (evidence at 17..22)",
    "COP 2.50",
    "COP 2.50",
    "COP 6500.00 or 6.50 (conflict)",
  ]
}

test "a currency is known by its code, however it's written or counted" {
  expect read("1.500\n2,50 pesos")[0] == "[COP] 1500.00 (evidence at 6..16)"
  expect read("$1.500\nCOP 2,50", Config { home: Currency.new("COP", 0) })[0]
    == "COP 1500 (evidence at 7..15)"

  expect read("$1.500\nCOP 2,50\n$2.50", Config { home: Currency.new("PEN", 2) })[0]
    == "PEN 1.50 (evidence at 16..21)"
}

table Money | sign: Str {
  pesos     | "COP$"
  dollars   | "US$"
  euros     | "€"
}

table Form  | digits: Str | shows: Style? {
  plain     | "7"         | none
  ambiguous | "1.500"     | none
  comma     | "7,00"      | :decimal_comma
  dot       | "7.00"      | :decimal_dot
}

type Line { money: Money, form: Form, span: Span }

fn shown_by(line: Line) -> Evidence? { Evidence { style: try line.form.shows, span: line.span } }

fn evidence_in(lines: [Line], money: Money) -> List<Evidence> {
  lines.filter(line => line.money == money).filter_map(shown_by)
}

// The plain version has no queue. It looks at the whole document from each amount.
fn plain_outcome(lines: [Line], i: Size, capacity: Size) -> Outcome {
  if lines[i].form != :ambiguous { return :certain(:exact(700)) }
  both = Both { decimal_comma: :exact(150_000), decimal_dot: :exact(150) }
  earlier = evidence_in(lines[..i], lines[i].money)
  if earlier.any(other => other.style != earlier[0].style) { return :unsettled(both, :conflict) }

  first = evidence_in(lines.first_items(i + capacity + 1), lines[i].money).first()
    else return :unsettled(both, if lines.size > i + capacity { :queue_full } else { :no_evidence })

  :settled(:exact(if first.style is :decimal_comma { 150_000 } else { 150 }), first)
}

fn plain_verdict(lines: [Line], home: Money) -> Verdict {
  for i, line in lines {
    later = shown_by(line) else continue
    first = evidence_in(lines[..i], line.money).first() else continue
    if first.style != later.style { return :conflict(first, later) }
  }

  in_order = evidence_in(lines, home) + lines.filter_map(shown_by)
  :agreed(in_order.first() else return :no_evidence)
}

// One scanner reads them all, so anything that it kept from the last document would show.
test "documents in several currencies match the plain version" (seed: u64) {
  queue_capacity = each(1, 2, 4, 1024)
  (home, home_money) = each((spotter.cop, Money.pesos), (spotter.eur, Money.euros))
  var rng = random.new(seed), scanner = Scanner.new(Config { queue_capacity, home })
  for _ in 0..20 {
    var text = "", lines = List<Line>()
    for _ in 0..rng.below(12) {
      (money, form) = (Money.all[rng.below(3)], Form.all[rng.below(4)])
      start = text.size
      text.add(if money == home_money and rng.below(2) == 0 { "$" } else { money.sign })
      text.add("{form.digits}\n")
      lines.push(Line { money, form, span: Span { start, end: text.size - 1 } })
    }

    document = scan_in_chunks(edit scanner, text, 5)
    expect document.amounts.map(amount => amount.span) == lines.map(line => line.span)
    expect document.amounts.map(amount => amount.outcome)
      == List.filled_by(lines.size, i => plain_outcome(lines, i, queue_capacity))

    expect document.verdict == plain_verdict(lines, home_money)
  }
}

test "another country's pesos or dollars aren't taken for the usual ones" {
  expect read("50.25 pesos argentinos\n$45.000")
    == ["ARS 50.25", "COP 45000.00 or 45.00 (no_evidence)"]
  expect read("500 pesos chilenos, 50 dólares canadienses") == ["CLP 500", "CAD 50.00"]
  expect read("$50.25 US dollars") == ["USD 50.25"]
}

test "each default currency that shares its name with another has a full name" {
  words = Config {}.words
  for word in words {
    :sign(currency) = word.meaning else continue

    // No default name means pounds, reais, francs, yuan, colones, yen or soles, so they can't be
    // mistaken.
    if currency.code() is "GBP" | "BRL" | "CHF" | "CNY" | "CRC" | "JPY" | "PEN" { continue }
    expect words.any(other => other.meaning == :name(currency))
  }
}

test "foreign money doesn't shrink the pesos" {
  expect read("$50.25 AUD\nCHF 1,234.50\nS/. 1,234.50\nJPY 5000\nUS $50.25\nVentas $45.000") == [
    "AUD 50.25",
    "CHF 1234.50",
    "PEN 1234.50",
    "JPY 5000",
    "USD 50.25",
    "COP 45000.00 or 45.00 (no_evidence)",
  ]
}

test "each foreign sign that partners use keeps its amount from the pesos, wherever it stands" {
  (spellings, code, units) = each(
    ("AUD|aud", "AUD", 100),
    ("CHF|chf", "CHF", 100),
    ("CNY|cny", "CNY", 100),
    ("CRC|crc", "CRC", 100),
    ("UYU|uyu", "UYU", 100),
    ("JPY|jpy", "JPY", 1),
    ("PEN|S/|S/.", "PEN", 100),
    ("US$|US $|us$|U.S. $|U.S.$|US\u{a0}$|U.S.\u{202f}$", "USD", 100),
  )

  var scanner = Scanner.new()
  for sign in spellings.split('|') {
    for form in ["@#", "@ #", "@: #", "@ $#", "#@", "# @", "$# @", "2 @#", "2  @ #"] {
      for (digits, value) in [("50", 50), ("50.00", 50), ("1,234.00", 1234), ("1.234,00", 1234)] {
        text = form.replace("#", digits).replace("@", sign) + "\n$45.000"
        expect scan_in_chunks(edit scanner, text, 5).amounts is [foreign, pesos]
          and foreign.currency.code() == code
          and foreign.outcome == :certain(:exact(value * units))
          and pesos.outcome is :unsettled(_, :no_evidence)
      }
    }
  }
}
