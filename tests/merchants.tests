// A merchant's name in the next column may start with a currency's.
import random
import spotter { Scanner }

import ./helpers { column_breaks, found, one_of, pick, scan_in_chunks, spellings_where }

test "a merchant doesn't change the currency, or make money of an order number" {
  rows = """
    Compra    $45.000,00    DOLLAR CITY CALI
    Pedido 12.345    Dollar-City    $8.190,00
    Compra    12.000,00    EURO SUPERMERCADOS
    """

  expect found(rows.replace("    ", each("    ", "\t")))
    == "$45.000,00 = COP 45000.00; $8.190,00 = COP 8190.00; 12.000,00 = [COP] 12000.00"
}

test found {
  "Giro    1,212.50    dólares    Miami" => "1,212.50    dólares = USD 1212.50"
  "Giro    30.25    USD wire fee"        => "30.25    USD = USD 30.25"
  "Giro    99.50    dólares americanos"  => "99.50    dólares americanos = USD 99.50"
  "Giro    7.25    dólares CR"           => "7.25    dólares = USD 7.25"
  "$45.000,00 DOLLAR CITY"               => "$45.000,00 DOLLAR = USD 45000.00"
}

const names = spellings_where(meaning => meaning is :name(_))
const signs = spellings_where(meaning => meaning is :sign(_))

test "a column of words reads like any other, whichever currency's name starts it" (seed: u64) {
  numbers = "$45.000,00|$45.000|12.50|4471|Pedido 12.345|($500)|500,00-|$2 millones|2 mil de|"
    + "USD 5|(USD) 12.50|100 USD 400 de"

  var rng = random.new(seed), scanner = Scanner.new()
  for _ in 0..200 {
    name = one_of(edit rng, names)
    before = pick(edit rng, numbers) + pick(edit rng, column_breaks)
    after = pick(edit rng, " |\u{a0}|\u{202f}|-")
      + pick(edit rng, "City|CRISTAL|Ñapa|de la 80|pen|Eurocentro|mil")
      + pick(edit rng, "|    $8.190,00|\t45.000|\nUS$12.50")

    text = before + name + after
    expect (text, scan_in_chunks(edit scanner, text, 7))
      == (text, scan_in_chunks(edit scanner, before + "x".repeat(name.size) + after, 64))
  }
}

test "a column still names the currency if it has a code, a symbol, or a name that stands alone" {
  var scanner = Scanner.new()
  ends = ["", ".", "  Miami", "\tMiami", " CR", "-db", " USD", " pesos", " $", " 45", " - Miami"]
  columns = names.flat_map(name => ends.map(end => name + end)) + signs.map(sign => "{sign} fee")
  for gap in column_breaks.split('|') {
    for column in columns {
      far = scan_in_chunks(edit scanner, "4471{gap}{column}", 7).amounts
      near = scan_in_chunks(edit scanner, "4471 {column}", 7).amounts
      expect (column, far.size, far[0].currency) == (column, near.size, near[0].currency)
    }
  }
}
