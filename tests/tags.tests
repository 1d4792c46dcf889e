import spotter { Config, Scanner }

import ./helpers { found, scan_in_chunks }

test "a sign in brackets keeps dollars from shrinking the pesos" {
  expect found("Total (USD): 1,212.50\n$9.99 (USD)\nVentas $45.000")
    == [
      "(USD): 1,212.50 = USD 1212.50",
      "$9.99 (USD) = USD 9.99",
      "$45.000 = COP 45000.00 or 45.00 (no_evidence)",
    ].join("; ")
}

test "it makes no money of a year, and no evidence of a date" {
  text = "Blue pen 4.500\nRON 45.000\nVentas 2027 (COP)\nVentas (COP)    2026\nCorte 15.03 (COP)"
  expect spotter.scan(text).verdict == :no_evidence
  expect found(text)
    == [
      "4.500 = [COP] 4500.00 or 4.50 (no_evidence)",
      "45.000 = [COP] 45000.00 or 45.00 (no_evidence)",
      "15.03 (COP) = COP 15.03",
    ].join("; ")
}

test "any sign names an amount in brackets as it does without them" {
  (open, close) = each(("(", ")"), ("( ", " )"))
  forms = [
    "@#", "@ #", "Total @:\t#", "@ -#", "-@ #", "@ +#", "@ [#]", "[@ #]", "@ $#", "US$ @ #", "#@",
    "# @", "$# @", "# @-", "[#] @", "[$# @]", "[# @ CR]", "# mil @", "# pesos @", "EUR # @",
    "@ # EUR", "# @ # @", "@ # @ #", "# EUR # @", "# @    #", "#    @ #", "# @\t#", "# EUR @ #",
    "@ 1 234,56",
  ]

  for word in Config {}.words.filter(word => word.meaning is :sign(_) | :name(_)) {
    text = forms.join("\n").replace("#", "1,212.50").replace("[", "(").replace("]", ")")
    tag = "{open}{word.text}{close}"

    // A name only follows a number, and can't touch the one after it.
    rows = if word.meaning is :name(_) { text.replace("@1", "@ 1") } else { text }
    expect found(rows.replace("@", tag)).replace(tag, word.text)
      == found(rows.replace("@", word.text))
  }
}

const numbers: List<Text> = [
  "2027", "15.03", "4,5", "07.01", "88.213", "900.123.456", "1.234,56", "1.23.456", "07/01/2027",
  "19,00 %", "2,50 kg", "3 mil", "45 000", "45 000,00", "5,oo", "$2,50", "500 EUR", "2,50 EUR",
]

test "a sign in brackets makes no amount and no evidence of any number" {
  var scanner = Scanner.new(Config { finds_unsigned: each(true, false) })
  tag = each(" (USD)", " (COP)", " ($)", " (pesos)")
  forms = [
    "x@ #", "x@: #", "x@ (#)", "x@ -#", "#@", "(#)@", "Pedido #@", "Pedido@ #", "Pedido:@: #",
    "NIT:    @    #", "por hora #@", "por hora@ #", "7 de enero@: #", "Total pedido@: #",
  ]

  for form in forms {
    // A name is only a sign after a number.
    if tag == " (pesos)" and not form.ends_with("@") { continue }
    for number in numbers {
      text = form.replace("#", number)
      tagged = scan_in_chunks(edit scanner, text.replace("@", tag), 3)
      plain = scan_in_chunks(edit scanner, text.replace("@", ""), 64)
      expect (text, tagged.amounts.size, tagged.verdict is :no_evidence)
        == (text, plain.amounts.size, plain.verdict is :no_evidence)
    }
  }
}

test "a sign in brackets before a label's colon cancels the label" {
  var scanner = Scanner.new(Config { finds_unsigned: each(true, false) })
  label = each("Invoice", "NIT", "Factura No.", "Número de pedido", "Fee per order", "por pedido")
  for tag in [" (USD): ", "(COP):", " ($)   :    ", " ( € ):\t"] {
    for number in numbers {
      // Both texts are the same size, so even the positions have to match.
      expect scan_in_chunks(edit scanner, "{label}{tag}{number}", 3)
        == scan_in_chunks(edit scanner, "{"x".repeat(label.size)}{tag}{number}", 64)
    }
  }
}

test found {
  "Invoice (USD): 250.00"         => "(USD): 250.00 = USD 250.00"
  "Fee per order (USD): 3.50"     => "(USD): 3.50 = USD 3.50"
  "Invoice (USD): 4471"           => ""
  "Pedido (COP) 88.213"           => ""
  "Total ($): 1.234,56"           => "($): 1.234,56 = COP 1234.56"
  "Total USD ($): 500"            => "USD ($): 500 = USD 500.00"
  "50 USD ($) 12.50"              => "50 USD = USD 50.00; ($) 12.50 = COP 12.50"
  "Total (USD)  : 1,212.50"       => "(USD)  : 1,212.50 = USD 1212.50"
  "(USD) (12.50 EUR)"             => "(12.50 EUR) = EUR -12.50"
  "(USD) 45 000,oo"               => "(USD) 45 000,oo = USD unreadable"
  "(2027 ($))PEN"                 => "(2027 ($))PEN = PEN -2027.00"
  "TC($) 12.50"                   => "($) 12.50 = COP 12.50"
  "Total(USD)12.50"               => "(USD)12.50 = USD 12.50"
  "(USD)07/01/2027 (USD)19%"      => ""
  "Ventas 2027 (USD)    1,212.50" => "(USD)    1,212.50 = USD 1212.50"
  "100 (USD) 4.000,00 (COP)"      => "4.000,00 (COP) = COP 4000.00"
  "$5 (pen), $6 (RON)"            => "$5 = COP 5.00; $6 = COP 6.00"
  "$5 (en USD), $6 (USD hoy)"     => "$5 = COP 5.00; $6 = COP 6.00"
  "(en USD) 12.50"                => "12.50 = [COP] 12.50"
  "$5 (USD 2)"                    => "$5 = COP 5.00; (USD 2) = USD -2.00"
}
