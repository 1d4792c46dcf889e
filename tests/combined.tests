// Documents in which several rules meet, under each of the settings.
import spotter { Config, Convention }

import ./helpers { found, read_tables, tables }

test "a description, a merchant, a loss and a sign in brackets share a document" {
  text = """
    Compra de USD    $4.850.000,00 COP    DOLLAR CITY
    Compra de EUR    (1.2) million USD    EURO SUPERMERCADOS
    Invoice (USD) ........ 250.00
    Invoice (USD) ........ 4471
    """

  expect found(text)
    == [
      "$4.850.000,00 COP = COP 4850000.00",
      "(1.2) million USD = USD -1200000.00",
      "(USD) ........ 250.00 = USD 250.00",
    ].join("; ")
}

test "the conventions decide only the values after a leader, a padded colon and an empty cell" {
  text = "Total CHF ........ (1'234.50) million\nTotal EUR : 1 234,56\nPropinas $ - $ 45 000,00"
  (swiss, french, pesos) = ("CHF ........ (1'234.50) million", "EUR : 1 234,56", "$ 45 000,00")
  expect found(text, Config { conventions: copy Convention.all })
    == "{swiss} = CHF -1234500000.00; {french} = EUR 1234.56; {pesos} = COP 45000.00"

  expect found(text)
    == "{swiss} = CHF unreadable; {french} = EUR unreadable; {pesos} = COP unreadable"
}

test "with unsigned amounts off, a merchant or a scale is no sign" {
  text = """
    Compra    12.000,00    DOLLAR CITY
    Total USD ........ 30.25
    Reverso (45.000,00) Mil Sabores
    Compra de USD    4.850.000,00 COP
    """

  expect found(text, Config { finds_unsigned: false })
    == "USD ........ 30.25 = USD 30.25; 4.850.000,00 COP = COP 4850000.00"
}

test "a cell may have a padded colon, a merchant or an empty cell in it" {
  text = """
    Nota;Valor;Moneda
    Total EUR : 12,50;900;USD
    $7.25    EURO MARKET;$ -;USD
    x;$ - $ 500;USD
    """

  expect read_tables(text) == [
    "1: EUR : 12,50 = EUR 12.50",
    "2: 900 = USD 900.00",
    "1: $7.25 = USD 7.25",
    "2: $ - $ 500 = USD unreadable",
  ]
}

test "a table's amounts keep their order and their columns when the queue is full" {
  text = "Ventas;Propina\n45.000;6.500\n2,50;1.200"
  expect read_tables(text, Config { ..tables, queue_capacity: 1 }) == [
    "1: 45.000 = [COP] 45000.00 or 45.00 (queue_full)",
    "2: 6.500 = [COP] 6500.00 (evidence at 28..32)",
    "1: 2,50 = [COP] 2.50",
    "2: 1.200 = [COP] 1200.00 (evidence at 28..32)",
  ]
}
