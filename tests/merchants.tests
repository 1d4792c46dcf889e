// A merchant's name in the next column may start with a currency's.
import spotter { Config }

import ./helpers { found_with }

fn found(text: Str) -> Text { found_with(text, Config {}) }

test "a merchant doesn't change the currency, or make money of an order number" {
  rows = """
    Compra    $45.000,00    DOLLAR CITY CALI
    Pedido 12.345    Dollar-City    $8.190,00
    Compra    12.000,00    EURO SUPERMERCADOS
    """

  expect found(rows.replace("    ", each("    ", "\t")))
    == "$45.000,00 = COP 45000.00; $8.190,00 = COP 8190.00; 12.000,00 = [COP] 12000.00"
}

test found {
  "Giro    1,212.50    dólares    Miami" => "1,212.50    dólares = USD 1212.50"
  "Giro    30.25    USD wire fee"        => "30.25    USD = USD 30.25"
  "Giro    99.50    dólares americanos"  => "99.50    dólares americanos = USD 99.50"
  "Giro    7.25    dólares CR"           => "7.25    dólares = USD 7.25"
  "$45.000,00 DOLLAR CITY"               => "$45.000,00 DOLLAR = USD 45000.00"
}
