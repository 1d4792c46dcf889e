// A description in the column before an amount may end in a sign.
import random
import spotter { Scanner }

import ./helpers { column_breaks, found, one_of, pick, scan_in_chunks, spellings_where, text_of }

test "a description doesn't overrule an amount's own currency" {
  text = """
    Compra de USD    $4.850.000,00 COP    $12.000.000,00 COP
    Traslado desde cuenta COP    1,212.50 USD
    Ventas $45.000
    """

  expect spotter.scan(text).verdict is :agreed(_)
  expect found(text)
    == [
      "$4.850.000,00 COP = COP 4850000.00",
      "$12.000.000,00 COP = COP 12000000.00",
      "1,212.50 USD = USD 1212.50",
      "$45.000 = COP 45000.00 (evidence at 17..34)",
    ].join("; ")
}

// Each amount's text, and its currency.
fn currencies_in(text: Str) -> Text {
  spotter.scan(text).amounts
    .map(amount => "{text_of(amount, text)} = {amount.currency.code()}")
    .join("; ")
}

// These signs are the amount's, though a column break follows them.
test currencies_in {
  "USD    1,212.50 COP    45.000,00" => "USD    1,212.50 = USD; COP    45.000,00 = COP"
  "MXN    1,500.50 pesos"            => "MXN    1,500.50 = MXN"
  "Total USD    $30.25"              => "USD    $30.25 = USD"
  "TRM 1 USD = 4.100,50 COP"         => "1 USD = USD; 4.100,50 COP = COP"
  "Compra de USD    $4.850.000,00"   => "USD    $4.850.000,00 = USD"
  "USD    5 $"                       => "USD    5 = USD"
  "USD    5 (COP)"                   => "USD    5 = USD"
  "USD    5  COP"                    => "USD    5 = USD"
  "USD    5 mil de COP"              => "USD    5 mil = USD"
  "USD    : 5 COP"                   => "USD    : 5 = USD"
  "USD ....    5 COP"                => "USD ....    5 = USD"
  "USD    5 COP6 COP"                => "USD    5 = USD; COP6 COP = COP"
  "USD    5 MXN    6 pesos"          => "USD    5 = USD; MXN    6 = MXN"
  "USD    5 COP    6    EUR 7"       => "USD    5 = USD; COP    6 = COP; EUR 7 = EUR"
}

test "a sign inside a minus or brackets is no description, so a debit stays one" {
  text = each("-$    45,00 COP", "($    45,00 COP)", "(COP\t45,00 COP)", "-COP    45,00 COP")
  expect found(text) == "{text} = COP -45.00"
  expect found("Compra de USD    {text}").ends_with(" = COP -45.00")
}

const signs = spellings_where(meaning => meaning is :sign(_) | :home_sign) + ["(USD)", "HK$"]

test "a row of amounts that end in their signs reads the same after any description" (seed: u64) {
  forms = "# @|$# @|$ # @|#@|-# @|-$# @|+# @|#- @|# @-|(#) @|(# @)|($# @)|(#= @)|# mil @"
  var rng = random.new(seed), scanner = Scanner.new()
  for _ in 0..200 {
    var row = ""
    for _ in 0..=rng.below(4) {
      form = pick(edit rng, forms)
      number = pick(edit rng, "4471|45.000|1,212.50|4.850.000,00")
      row.add(pick(edit rng, column_breaks))
      row.add(form.replace("#", number).replace("@", pick(edit rng, "COP|COP|USD|€|US$")))
    }

    row.add(pick(edit rng, "|    Bogotá|    07/01/2027") + "\nVentas $45.000")
    sign = one_of(edit rng, signs)
    text = "Compra de {sign}{row}"
    expect (text, scan_in_chunks(edit scanner, text, 7))
      == (text, scan_in_chunks(edit scanner, "Compra de {"x".repeat(sign.size)}{row}", 64))
  }
}

test "a row of padded amounts that start with their signs keeps them, however long" (seed: u64) {
  var rng = random.new(seed), codes = ["USD", "COP", "EUR"]
  rng.shuffle(edit codes)
  kinds = 1 + rng.below(3)
  amounts = List.filled_by(1 + rng.below(40), i => {
    gap = pick(edit rng, "  |    |            ")
    (codes[i % kinds], codes[i % kinds] + gap + pick(edit rng, "50|45.000|1,212.50|(7,25)"))
  })

  expect currencies_in(amounts.map(amount => amount.1).join(" "))
    == amounts.map(((code, text)) => "{text} = {code}").join("; ")
}

test "eight of the same sign stand for the end of a row that's out of reach" {
  text = "Compra de USD" + "    $4.850.000,00 COP".repeat(each(1..30)) + each("", " ".repeat(300))
  expect spotter.scan(text).amounts.all(amount => amount.currency == spotter.cop)
}
