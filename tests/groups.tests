import spotter { Config }

import ./helpers { found }

test "part of a number doesn't pass for an amount" {
  expect found("$45 500 COP") == "$45 500 COP = COP unreadable"
  expect found("$45\u{2009}500") == "$45\u{2009}500 = COP unreadable"
  expect found("$1`500.000") == "$1`500.000 = COP 1500000.00"
  expect found("Factura: 1\u{a0}234,56 €") == "234,56 € = EUR unreadable"
  expect found("Factura: 1 234 567,89 €", Config { conventions: [:french] })
    == "234 567,89 € = EUR unreadable"
}

test "a signed number in groups is read whole or is unreadable, whatever marks them" {
  config = Config { conventions: each([:colombian, :english], [:french]) }
  space = each(" ", "\u{a0}", "\u{202f}", "\u{2009}", "\u{2007}")
  numbers = [
    ("45_500", 4_550_000),
    ("45_500,25", 4_550_025),
    ("1_234_567,89", 123_456_789),
    ("045_500", 4_550_000),
  ]
  for form in ["$N", "$N COP", "N €", "Factura: N pesos", "7 de enero N €", "US$ N USD"] {
    for (digits, cents) in numbers {
      text = form.replace("N", digits.replace("_", space))
      expect spotter.scan(text, config).amounts is [amount]
        and (amount.outcome is :unreadable or amount.outcome == :certain(:exact(cents)))
    }
  }
}

test "anything that's typed for an apostrophe marks millions" {
  text = "$1{each("'", "´", "`", "’", "‘", "′")}500.000"
  expect found(text) == "{text} = COP 1500000.00"
}

test "a zero before an amount doesn't settle it" {
  expect found("$045.000") == "$045.000 = COP 45000.00 or 45.00 (no_evidence)"
}

test "zeros that pad an amount change none of its values" {
  digits = each("5", "45", "450", "1500")
    + each("", ".000", ",000", ",50", ".234.567", ",234.56", "'234.567")
  outcomes =
    ["", "0", "00", "0000"].map(zeros => spotter.scan("${zeros}{digits}").amounts[0].outcome)
  expect outcomes == List.filled(4, outcomes[0])
}

test "a lone zero has no groups, and a padded account number isn't money" {
  expect found("$0.500") == "$0.500 = COP 0.50"
  expect found("001.234.567") == ""
}

test "most of an unsigned amount doesn't vanish" {
  text = "Total 1 234 567,89\nTotal 45 000,00\n2 450,00\n2  450,00\n07/01/2027 450,00"
  whole = "450,00 = [COP] 450.00; 450,00 = [COP] 450.00"
  expect found(text)
    == "567,89 = [COP] unreadable; 000,00 = [COP] unreadable; 450,00 = [COP] unreadable; {whole}"

  expect found(text, Config { conventions: [:colombian, :english, :french] })
    == "1 234 567,89 = [COP] 1234567.89; 45 000,00 = [COP] 45000.00; 2 450,00 = [COP] 2450.00; "
      + whole
}

test "a number with spaces and two decimals is read the same with no sign as with COP" {
  config = Config {
    conventions: each([:colombian, :english], [:colombian, :english, :french], [:french, :swiss]),
  }

  space = each(" ", "\u{a0}", "\u{202f}", "\u{2009}", "\u{2007}")
  wholes = ["2_450", "45_000", "045_050", "1_234_567", "1 234_567", "1_234 567"]
  var rows = ""
  for form in ["N@", "Total N@", "-N@", "(N@)", "Factura: N@", "7 de enero N@", "N mil@"] {
    for digits in wholes {
      for cents in [",00", ",89", ".89"] {
        rows.add(form.replace("N", digits.replace("_", space) + cents) + "\n")
      }
    }
  }

  (signed, unsigned) = (rows.replace("@", " COP"), rows.replace("@", ""))
  amounts = spotter.scan(unsigned, config).amounts
  expect amounts.size == rows.count("\n") and amounts.all(amount => not amount.has_sign)
  expect amounts.map(amount => amount.outcome)
    == spotter.scan(signed, config).amounts.map(amount => amount.outcome)

  expect found(unsigned, Config { ..config, finds_unsigned: false }) == ""
}

test "spaces make no money of a phone number, a rate or a measure" {
  other = each("300_123_456", "45_000", "1_234,5", "1_234,56 %", "1_234,56 kg", "1_234,56 m")
  expect found(other.replace("_", each(" ", "\u{a0}"))) == ""
}
