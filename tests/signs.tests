import spotter { Config, Currency, Word }

import ./helpers { found, spellings_where }

test found {
  ""                   => ""
  "$500"               => "$500 = COP 500.00"
  "Total $ 1.234,56."  => "$ 1.234,56 = COP 1234.56"
  "Total$500, gracias" => "$500 = COP 500.00"
  "$1´234.567"         => "$1´234.567 = COP 1234567.00"
  "$1’234,567.89"      => "$1’234,567.89 = COP 1234567.89"
  "US$1,234.56"        => "US$1,234.56 = USD 1234.56"
  "Total USD: 12.50"   => "USD: 12.50 = USD 12.50"
  "usd $12.50"         => "usd $12.50 = USD 12.50"
  "$12.50 USD"         => "$12.50 USD = USD 12.50"
  "$.50"               => "$.50 = COP 0.50"
  "Total....50 pesos"  => "50 pesos = COP 50.00"
  "12,50\u{a0}€"       => "12,50\u{a0}€ = EUR 12.50"
  "€\u{202f}\t 7"      => "€\u{202f}\t 7 = EUR 7.00"
  "20 DÓLARES"         => "20 DÓLARES = USD 20.00"
  "20 pesos mexicanos" => "20 pesos mexicanos = MXN 20.00"
  "US$20 pesos"        => "US$20 = USD 20.00"
  "$50 CAD, CLP$500"   => "$50 CAD = CAD 50.00; CLP$500 = CLP 500"
  "500$"               => "500$ = COP 500.00"
  "$\n500\nCOP"        => ""
  "peso 20, 20 copas"  => ""
  "A7 EUR, A7EUR12"    => ""
  "$1.23.456"          => "$1.23.456 = COP unreadable"
  "$5x HK$5"           => "$5 = COP unreadable; $5 = COP unreadable"
  "$1\u{a0}234"        => "$1\u{a0}234 = COP unreadable"
  "$92233720368547758" => "$92233720368547758 = COP 92233720368547758.00"
  "$92233720368547759" => "$92233720368547759 = COP too large"
  "$1.234"             => "$1.234 = COP 1234.00 or 1.23... (no_evidence)"
  "$1.500 $2,50"       => "$1.500 = COP 1500.00 (evidence at 7..12); $2,50 = COP 2.50"
  "$2.50 $1.500"       => "$2.50 = COP 2.50; $1.500 = COP 1.50 (evidence at 0..5)"
}

test "a plain space only makes groups if that convention is configured" {
  config = Config { conventions: [:french, :english] }
  expect found("$1 234") == "$1 234 = COP unreadable"
  expect found("45 000 COP") == "000 COP = COP unreadable"
  expect found("1 234 567,89 €") == "567,89 € = EUR unreadable"
  expect found("$5 120.000,50") == "$5 = COP 5.00; 120.000,50 = [COP] 120000.50"
  expect found("2 120.000,50 COP") == "120.000,50 COP = COP 120000.50"
  expect found("{each("07/01/27", "x2", "#12", "2027")} 450 COP") == "450 COP = COP 450.00"
  expect found("1 234 567,89 €", config) == "1 234 567,89 € = EUR 1234567.89"
  expect found("$1 2345 $1234 567", config) == "$1 = COP 1.00; $1234 = COP 1234.00"
  expect found("$1,50 234", config) == "$1,50 = COP 1.50"
}

test "a caller can choose the home currency, and add or redefine words" {
  var config = Config { home: Currency.new("CLP", 0), conventions: [:colombian] }
  config.words.push(Word { text: "pesos", meaning: :name(config.home) })
  config.words.push(Word { text: "S/", meaning: :sign(Currency.new("PEN", 2)) })
  expect found("$1.500, 9 pesos, S/ 4", config)
    == "$1.500 = CLP 1500; 9 pesos = CLP 9; S/ 4 = PEN 4.00"
}

test "a number is only unreadable beside a space if it could be grouped by it" {
  expect found("5 000 COP") == "000 COP = COP unreadable"
  expect found("$45 000,5") == "$45 000,5 = COP unreadable"
  expect found("$5 120,000.50") == "$5 = COP 5.00; 120,000.50 = [COP] 120000.50"
  expect found("2 12,50 COP") == "12,50 COP = COP 12.50"
  expect found("4,5 450 COP") == "450 COP = COP 450.00"
  expect found("$07 450", Config { conventions: [:french] }) == "$07 450 = COP unreadable"
}

// The proofs take the words' meanings as given, so this repeats them.
test "each default sign and name has its currency, and that currency's smallest unit" {
  (spellings, code, units) = each(
    ("$|COP|COP$|COL$|peso|pesos|pesos colombianos|m/cte|m.cte|m/l|m.l", "COP", 700),
    ("USD|US$|U$|U$S|USD$|dólar|dólares|dolar|dolares|dollar|dollars", "USD", 700),
    ("US dollar|US dollars|dólares americanos|dolares americanos", "USD", 700),
    ("dólares estadounidenses|dolares estadounidenses", "USD", 700),
    ("EUR|€|euro|euros", "EUR", 700),
    ("GBP|£", "GBP", 700),
    ("BRL|R$", "BRL", 700),
    ("CAD|CA$|dólares canadienses|dolares canadienses|Canadian dollars", "CAD", 700),
    ("ARS|AR$|ARS$|pesos argentinos", "ARS", 700),
    ("MXN|MX$|pesos mexicanos", "MXN", 700),
    ("AUD|dólares australianos|dolares australianos|Australian dollars", "AUD", 700),
    ("UYU|pesos uruguayos", "UYU", 700),
    ("CLP|CLP$|pesos chilenos", "CLP", 7),
  )

  for word in spellings.split('|') {
    expect spotter.scan("7 {word}").amounts is [amount]
      and amount.currency.code() == code
      and amount.outcome == :certain(:exact(units))
  }
}

test "a plus doesn't cut an amount off from its sign" {
  expect found("$+500") == "$+500 = COP 500.00"
  expect found("USD +1,212.50\n$45.000")
    == "USD +1,212.50 = USD 1212.50; $45.000 = COP 45000.00 or 45.00 (no_evidence)"
}

test "a credit with a plus is read like a debit with a minus, after any sign" {
  (gap, digits) = (each("", " ", "\t", ": ", "\u{a0}"), each("5", "12.50", ".50", "1.500", "5 mil"))
  signs = spellings_where(meaning => meaning is :sign(_) | :home_sign)
  debits = signs.map(sign => "{sign}{gap}-{digits}\n").join("")
  expect found(debits.replace("-", "+")).replace("+", "") == found(debits).replace("-", "")
}

test "ordinary words aren't taken for soles" {
  word = each("pen", "Pen", "PEn", "s/", "s/.", "OPEN", "S/N", "S/IVA", "RON")
  expect found("{word} 4.500") == "4.500 = [COP] 4500.00 or 4.50 (no_evidence)"
  expect found("$45 {word}") == "$45 = COP 45.00"
  expect found("{word} 45 {word}") == ""
}

test "a caller who gives a word again decides whether it needs capitals" {
  var config = Config {}
  config.words.push(Word { text: "PEN", meaning: :sign(Currency.new("PEN", 2)) })
  config.words.push(Word { text: "COP", meaning: :sign(spotter.cop), needs_capitals: true })
  expect found("pen 4\n5 Pen\ncop 6\n7 Cop\nCOP 8", config)
    == "pen 4 = PEN 4.00; 5 Pen = PEN 5.00; COP 8 = COP 8.00"
}

test "US needs capitals if a space parts it from its $" {
  space = each(" ", "\u{a0}", "\u{2007}", "\u{2009}", "\u{202f}")
  for word in ["US", "U.S."] {
    expect found("{word}{space}$5") == "{word}{space}$5 = USD 5.00"
  }

  for word in ["us", "Us", "u.s."] {
    expect found("pay {word}{space}$5") == "$5 = COP 5.00"
    expect found("pay {word}$5") == "{word}$5 = USD 5.00"
  }
}
