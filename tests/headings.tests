import spotter { Config }

import ./helpers { found_with }

fn found(text: Str) -> Text { found_with(text, Config {}) }

test "a lined-up header isn't money" {
  header = """
    NIT:         900.123.456
    C.C.:        1.020.304.050
    Número de pedido:      88.213
    Fecha:       15.03    Hora:       10.30
    Total:       $1.250.000,00
    """

  expect found(header) == "$1.250.000,00 = COP 1250000.00"
}

test "lined-up money is still money" {
  rows = """
    Comisión por pedido:      4.500
    Total pedido:      45.000
    Pedido:      $12.500
    Factura:      1.234,56
    """

  expect spotter.scan(rows).amounts.map(amount => "{amount}") == [
    "[COP] 4500.00 (evidence at 94..102)",
    "[COP] 45000.00 (evidence at 94..102)",
    "COP 12500.00 (evidence at 94..102)",
    "[COP] 1234.56",
  ]
}
