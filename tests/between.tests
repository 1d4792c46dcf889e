import random
import spotter { Scanner }

import ./helpers { one_of, scan_in_chunks, spellings_where, taken }

test taken {
  "2 $5.000"                   => "$5.000"
  "2 $        500"             => "$        500"
  "2 $ 5.000  $   -"           => "$ 5.000"
  "2 COP 500"                  => "COP 500"
  "2 USD $200"                 => "USD $200"
  "2 USD (12.50)"              => "USD (12.50)"
  "Pedido 1.234 COP 45.000"    => "COP 45.000"
  "USD 50 USD 120"             => "USD 50|USD 120"
  "2 USD 50 USD 120"           => "USD 50|USD 120"
  "50 USD 120 USD"             => "50 USD|120 USD"
  "50 USD (120) USD 3 mil USD" => "50 USD|(120) USD|3 mil USD"
  "$100 USD $200 USD"          => "$100 USD|$200 USD"
  "$45.000 USD 12,50"          => "$45.000|USD 12,50"
  "12,50 USD 3 items"          => "12,50 USD"
  "12,50 USD  3.900,50"        => "12,50 USD|3.900,50"
  "15.03 COP 45.000"           => "15.03|COP 45.000"
  "2,50    USD 12,50"          => "2,50|USD 12,50"
  "50 USD    4471"             => "50 USD"
  "50€ 2 veces"                => "50€"
  "500 pesos 2 veces"          => "500 pesos"
  "50 USD 07/01/2027"          => "50 USD"
  "50 USD 7 de enero"          => "50 USD"
}

test "a long row keeps its signs on one side" {
  for amount in ["50 USD", "USD 50"] {
    expect taken("{amount} ".repeat(100)) == List.filled(100, amount).join("|")
  }
}

test "a date can't settle an amount by taking its sign" {
  text = each("15.03 COP 45.000", "15.03 COP     45.000", "15.03 COP 500 $1.500", "Fecha 15.03 COP")
  expect spotter.scan(text).verdict == :no_evidence
}

test "a $ or a scale makes a number look like money to the sign beside it" {
  expect taken("$50 USD 3 items") == "$50 USD"
  expect taken("2  USD   50 mil") == "USD   50 mil"
  expect taken("2 USD   50 mil") == "2 USD|50 mil"
}

test "a sign isn't left for a number that won't take it, or taken from one that would" {
  expect taken("45000 COP 19%") == "45000 COP"
  expect taken("500 USD (3 pedidos)") == "500 USD"
  expect taken("1,250.00 USD 19.00%") == "1,250.00 USD"
  expect taken("2 $−5.000") == "$−5.000"
  expect taken("4471\tUSD\t( 12.50 )") == "USD\t( 12.50 )"
}

const pieces: List<Text> =
  "3|2,50|1.500| | | |\t|(|)|-|−|+|.|:|/|$|%|mil|kg|enero|x".split('|').map(piece => "{piece}")

test "a sign after a number is part of some amount, whatever follows it" (seed: u64) {
  var rng = random.new(seed), scanner = Scanner.new()
  for _ in 0..500 {
    text = "50 USD " + List.filled_by(rng.below(7), _ => one_of(edit rng, pieces)).join("")
    amounts = scan_in_chunks(edit scanner, text, 64).amounts
    expect (text, amounts.any(amount => amount.span.start <= 3 < amount.span.end)) == (text, true)
  }
}

test "a count before a price takes nothing from it" {
  form = each("A", "-A", "−A", "–A", "− A", "+A", "(A)", "( A )", "(−A)", "(A-)", "-(A)", "(A mil)")
  price = each("$", "USD") + each(" ", "\t", ": ") + form.replace("A", each("5.000", "0.50", ".50"))
  expect taken("2{each("  ", "\t")}{price}") == price
}

test "a row's signs don't all slip along by one" {
  expect taken("100 USD 400.000 COP") == "100 USD|400.000 COP"
  expect taken("$12.50 USD ($45.000 COP)") == "$12.50 USD|($45.000 COP)"
  expect taken("2027 " + "COP 1.000 ".repeat(12)) == List.filled(12, "COP 1.000").join("|")
}

test "a row whose signs are all on one side keeps them there, in any currencies" (seed: u64) {
  var rng = random.new(seed)
  amounts = List.filled_by(1 + rng.below(12), _ => {
    (["50", "4000", "12.50", "45.000", "3 mil"][rng.below(5)], ["USD", "COP", "€"][rng.below(3)])
  })

  gap = each(" ", "   ", "\t")
  leading = amounts.map(((digits, sign)) => "{sign} {digits}")
  trailing = amounts.map(((digits, sign)) => "{digits} {sign}")
  expect taken("2027{gap}{leading.join(gap)}") == leading.join("|")
  expect taken(trailing.join(gap)) == trailing.join("|")
}

test "a number that names another currency doesn't take the sign before it" {
  expect taken("100 USD 400.000 pesos") == "100 USD|400.000 pesos"
  expect taken("US$100 USD 2 millones de pesos") == "US$100 USD|2 millones de pesos"
  expect taken("2 COP 45.000 pesos") == "COP 45.000 pesos"
  expect taken("4471\tCOP\t45.000\tEuro Supermercado") == "COP\t45.000"
}

test "the next field or a count doesn't take an amount's sign" {
  expect taken("$45.000\tUSD 12") == "$45.000|USD 12"
  expect taken("500 USD\t4471") == "500 USD"
  expect taken("500 USD 3 pedidos") == "500 USD"
}

test "a field with its own sign is read as it would be alone, whatever the fields beside it" {
  signed = ["USD 12", "USD (12.50)", "$ 500", "500 USD", "12,50 €", "$45.000 COP", "US$5 USD"]
  others = ["4471", "45.000", "$45.000", "(1.234,56)", "3 mil", "19 %", "07/01/2027"]
  for field in signed {
    for other in signed[..] + others[..] {
      expect taken("{field}\t{other}") == taken("{field}\n{other}")
      expect taken("{other}\t{field}") == taken("{other}\n{field}")
    }
  }
}

test "a count of any unit leaves a sign to the amount before it" {
  for unit in spellings_where(meaning => meaning is :unit) {
    expect taken("500 USD 3 {unit}") == "500 USD"
  }
}

test "a sign that starts a column stays in it" {
  expect taken("$45.000    USD 12") == "$45.000|USD 12"
  expect taken("4471\tUSD $ 12.50") == "USD $ 12.50"
  expect taken("2   COP 45000   USD $ 12") == "COP 45000|USD $ 12"
  expect taken("500 USD USD $ 12") == "500 USD|USD $ 12"
}

test "columns whose signs lead are read as they would be alone" (seed: u64) {
  fields = [
    "4471", "45.000", "3 mil", "$45.000", "$ 500", "USD 12", "€ (1,50)", "USD $12", "COP $ 500",
  ]
  var rng = random.new(seed)
  row = List.filled_by(2 + rng.below(10), _ => one_of(edit rng, fields))
  expect taken(row.join(each("  ", "      ", "\t"))) == taken(row.join("\n"))
}

test "a sign doesn't jump to the next column" {
  text = "500 USD    45.000\nPedido 4471 USD    45.00\n2  USD    12.50\n2 $    500"
  expect spotter.scan(text).amounts.map(amount => "{amount}") == [
    "USD 500.00",
    "[COP] 45000.00 or 45.00 (no_evidence)",
    "USD 45.00",
    "USD 12.50",
    "COP 500.00",
  ]
}

test "a column that ends in its sign is read as it would be alone, whatever column follows" {
  gap = each("  ", "      ", " \u{a0}")
  var rows = ""
  for amount in ["500", "$500", "4,5", "07,50", "1500.000", "12.50", "(500)", "500-", "3 mil"] {
    for sign in ["USD", "€", "US$", "US $", "S/."] {
      for next in ["4471", "45.000", "$45.000", "(1.234,56)", "-0,50", "3 mil", "9,oo", "COP 5"] {
        rows.add("{amount} {sign}_{next}\n")
      }
    }
  }

  expect taken(rows.replace("_", gap)) == taken(rows.replace("_", "\n"))
}

test "a date, an order number or an amount that has its currency leaves a sign to the next column" {
  code = each("Pedido 4471", "Pedido 1.234", "Fecha 15.03", "ORD-12.34", "07/01/2027", "07.01")
  expect taken("{code} USD    45.000") == "USD    45.000"
  expect taken("US$5 USD    45.000") == "US$5|USD    45.000"
}
