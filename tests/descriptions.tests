// A description in the column before an amount may end in a sign.
import spotter { Config }

import ./helpers { found_with }

fn found(text: Str) -> Text { found_with(text, Config {}) }

test "a description doesn't overrule an amount's own currency" {
  text = """
    Compra de USD    $4.850.000,00 COP    $12.000.000,00 COP
    Traslado desde cuenta COP    1,212.50 USD
    Ventas $45.000
    """

  expect spotter.scan(text).verdict is :agreed(_)
  expect found(text)
    == [
      "$4.850.000,00 COP = COP 4850000.00",
      "$12.000.000,00 COP = COP 12000000.00",
      "1,212.50 USD = USD 1212.50",
      "$45.000 = COP 45000.00 (evidence at 17..34)",
    ].join("; ")
}

// Each amount's text, and its currency.
fn taken(text: Str) -> Text {
  spotter.scan(text).amounts
    .map(amount => "{text[amount.span.start..amount.span.end]} = {amount.currency.code()}")
    .join("; ")
}

// These signs are the amount's, though a column break follows them.
test taken {
  "USD    1,212.50 COP    45.000,00" => "USD    1,212.50 = USD; COP    45.000,00 = COP"
  "MXN    1,500.50 pesos"            => "MXN    1,500.50 = MXN"
  "Total USD    $30.25"              => "USD    $30.25 = USD"
  "TRM 1 USD = 4.100,50 COP"         => "1 USD = USD; 4.100,50 COP = COP"
  "Compra de USD    $4.850.000,00"   => "USD    $4.850.000,00 = USD"
  "USD    5 $"                       => "USD    5 = USD"
  "USD    5 (COP)"                   => "USD    5 = USD"
  "USD    5  COP"                    => "USD    5 = USD"
  "USD    5 mil de COP"              => "USD    5 mil = USD"
  "USD    : 5 COP"                   => "USD    : 5 = USD"
  "USD ....    5 COP"                => "USD ....    5 = USD"
  "USD    5 COP6 COP"                => "USD    5 = USD; COP6 COP = COP"
  "USD    5 MXN    6 pesos"          => "USD    5 = USD; MXN    6 = MXN"
  "USD    5 COP    6    EUR 7"       => "USD    5 = USD; COP    6 = COP; EUR 7 = EUR"
}

test "a sign inside a minus or brackets is no description, so a debit stays one" {
  text = each("-$    45,00 COP", "($    45,00 COP)", "(COP\t45,00 COP)", "-COP    45,00 COP")
  expect found(text) == "{text} = COP -45.00"
  expect found("Compra de USD    {text}").ends_with(" = COP -45.00")
}
