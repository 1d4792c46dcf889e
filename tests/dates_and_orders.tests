import spotter { Config }

import ./helpers { found, spellings_where, taken }

test "a date or a time isn't money, even beside a currency" {
  date = each(
    "07/01/2027",
    "7/1/27",
    "2027-01-07",
    "07.01.2027",
    "7.1.27",
    "2027.01.07",
    "10:30",
    "2027-01-07T10:30:15.250",
    "7 de enero de 2027",
    "7 ene 2027",
    "07-ENE-2027",
    "07/ENE/27",
    "01/2027",
  )

  text = each(
    "{date}",
    "USD {date}",
    "$ {date}",
    "{date} USD",
    "{date}  pesos",
    "{date} Mil Sabores",
    "{date} K",
  )
  expect found(text) == ""
}

test "an order number isn't money, even before a currency" {
  order = each("#4471", "Pedido 4471", "ORDEN No.: 4471", "N° 4471", "ORD-4471", "A4471", "12_4471")
  expect found("{order} USD") == ""
}

test found {
  "07/01/2027 $5"             => "$5 = COP 5.00"
  "IVA en USD 19%"            => ""
  "Pedido $4471"              => "$4471 = COP 4471.00"
  "Pedido 45,50 USD"          => "45,50 USD = USD 45.50"
  "Pedido: 450 pesos"         => "450 pesos = COP 450.00"
  "Pedido 45 mil pesos"       => "45 mil pesos = COP 45000.00"
  "Pedido     450 USD"        => "450 USD = USD 450.00"
  "Valor del pedido: 450 USD" => "450 USD = USD 450.00"
  "enero 2000 USD"            => "2000 USD = USD 2000.00"
  "7 de enero 450 USD"        => "450 USD = USD 450.00"
  "$500/mes, $10/2"           => "$500 = COP 500.00; $10 = COP 10.00"
  "$5-9 USD"                  => "$5 = COP 5.00; 9 USD = USD 9.00"
}

test "a year doesn't become the thousands of the next amount" {
  expect found("07/01/27 450,00 €", Config { conventions: [:french] }) == "450,00 € = EUR 450.00"
}

test "the end of a code settles nothing, even before a currency" {
  expect spotter.scan("$1.500 {each("ORD-", "07/", "12_")}12.34 COP").verdict == :no_evidence
}

test "a sign and a colon don't make money of a date or a code" {
  expect found("USD:{each("07/01/2027", "12_4471")}") == ""
}

test "money that's only a little like a date or a time is still found" {
  expect found("Local 5:1.234,56") == "1.234,56 = [COP] 1234.56"
  expect found("USD 1,23,45") == "USD 1,23,45 = USD unreadable"
}

test "a rate after a currency's code doesn't settle the pesos" {
  expect found("Comisión en COP 2.5 %\n$45.000") == "$45.000 = COP 45000.00 or 45.00 (no_evidence)"
}

test "no rate is money, however it's written" {
  rate = each("19", "2.5", "19,00", "1.500", "1.234,56") + each("", " ", "\u{a0}", "\u{202f}") + "%"
  expect found(each("", "COP ", "USD: ", "$ ", "€\t", "COP -") + rate + each("", " USD")) == ""
}

test "a date's last part isn't money, and money after a day isn't a year" {
  expect found("07/01/2027 Mil Sabores $500") == "$500 = COP 500.00"
  expect found("Enero 7 de 2027 COP    45000") == "COP    45000 = COP 45000.00"
  expect found("7 de enero 4500 pesos") == "4500 pesos = COP 4500.00"
}

test "a year, and no other number, is passed over after a day and a month" {
  day = each("7 de enero", "07 ENE", "Enero 7 de", "January 7,", "Ene. 17,")
  text = List.filled_by(9000, i => "{day} {1000 + i} COP\n").join("")
  kept = taken(text).split('|').list()
  expect kept.size == 8800 and kept[899] == "1899 COP" and kept[900] == "2100 COP"
}

test "the end of a range isn't the end of a date" {
  expect found("5-10 millones") == "10 millones = [COP] 10000000.00"
}

test "a fee for each hour or order doesn't vanish" {
  text = """
    Tarifa por hora 25000 COP
    Fee per order 3 USD
    Reembolso por pedido 88.213
    Reembolso por pedido 4471 COP 45.000
    Pedido 4471 USD
    """

  expect found(text)
    == "25000 COP = COP 25000.00; 3 USD = USD 3.00; COP 45.000 = COP 45000.00 or 45.00 (no_evidence)"
}

// A line for each default label, or for an ordinary word of its size.
fn with_each_label(form: Str, is_hidden: Bool = false) -> Text {
  spellings_where(meaning => meaning is :label)
    .map(label => form.replace("@", if is_hidden { "x".repeat(label.size) } else { label }))
    .join("\n")
}

test "after por or per, a label is an ordinary word to a number that has its own sign" {
  config = Config { conventions: each([:colombian, :english], [:french, :english]) }
  start = each("por @ ", "Fee PER @: ", "x Por\u{a0}@ ")
  fees = [
    "25000 COP",
    "3€",
    "3 $",
    "12.50 USD",
    "25,000 COP 3 turnos",
    "25 000 COP",
    "3 USD    45.000",
  ]
  for fee in fees {
    expect found(with_each_label(start + fee), config)
      == found(with_each_label(start + fee, is_hidden: true), config)
  }
}

test "por or per changes nothing for any other number" {
  config = Config { conventions: each([:colombian, :english], [:french, :english]) }
  rest = each(
    "4471",
    "88.213",
    "15.03",
    "1,234.56",
    "123 450,00",
    "4471\u{a0}450.000",
    "88.213 COP 45.000",
  )
  expect found(with_each_label("por @ {rest}"), config)
    == found(with_each_label("con @ {rest}"), config)
}

test "a label that isn't one space after por or per still covers a signed number" {
  start = each("por  @", "por\t@", "vapor @", "super @", "por el @", "por pedido @", "por\n@")
  expect found(with_each_label("{start} 4471 USD")) == ""
}
