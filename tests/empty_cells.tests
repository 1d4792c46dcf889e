// A spreadsheet writes a zero as "$ -", whose dash is no minus.
import spotter { Config }

import ./helpers { found_with }

fn found(text: Str) -> Text { found_with(text, Config {}) }

test "an empty cell doesn't make a debit of the next amount" {
  text = """
    Propinas $ - $ 45.000,00 $ - $ - $ 12.000,00 $ - $ (3.000,00) $ - ($4.000,00) $ -
    Reverso $ - 5.000,00
    Reverso $ -$ 6.000,00
    """

  expect found(text)
    == [
      "$ 45.000,00 = COP 45000.00",
      "$ 12.000,00 = COP 12000.00",
      "$ (3.000,00) = COP -3000.00",
      "($4.000,00) = COP -4000.00",
      "$ - 5.000,00 = COP -5000.00",
      "-$ 6.000,00 = COP -6000.00",
    ].join("; ")
}

test found {
  "US$ - US$ 12.50"    => "US$ 12.50 = USD 12.50"
  "$ - (USD) 12.50"    => "(USD) 12.50 = USD 12.50"
  "$ - (12,50 €)"      => "(12,50 €) = EUR -12.50"
  "US$ - (12,50) EUR"  => "(12,50) EUR = EUR -12.50"
  "$ - (12,50)"        => "$ - (12,50) = COP -12.50"
  "$ - (12,50) $ -"    => "$ - (12,50) = COP -12.50"
  "$ - 12,50 USD"      => "$ - 12,50 USD = USD -12.50"
  "Local 12 $ - $ 500" => "$ 500 = COP 500.00"
  "12 $ - $ - ($500)"  => "($500) = COP -500.00"
  "12$ - $ 500"        => "12$ = COP 12.00; $ 500 = COP 500.00"
  "12 $ - 500 $"       => "$ - 500 = COP -500.00"
}
