import spotter { Config, Scanner, Span }

import ./helpers { read_tables, scan_in_chunks, tables }

const orders =
  "fecha,order_id,valor,cantidad\n2027-01-07,4471,45000.50,2\n2027-01-07,4472,-8190,1\n"
    + "2027-01-08,4473,\"12,500\",10\n2027-01-08,4474,,3"

test "an export's money column is read, and its dates and order numbers aren't" {
  (mark, line_end, is_ended) = (each("", "\u{feff}"), each("\n", "\r\n"), each(true, false))
  text = "{mark}{orders}{if is_ended { "\n" } else { "" }}".replace("\n", line_end)
  (first, last) = (46 + mark.size + (line_end.size - 1), 98 + mark.size + 3 * (line_end.size - 1))
  expect read_tables(text) == [
    "3: 45000.50 = [COP] 45000.50",
    "3: -8190 = [COP] -8190.00",
    "3: 12,500 = [COP] 12500.00 (evidence at {first}..{first + 8})",
  ]

  expect spotter.scan(text, tables).amounts[2].span == Span { start: last, end: last + 6 }
}

test "a column of dollars doesn't settle the pesos" {
  text = "Fecha valor;Pedido;Total pedido;Tarifa por hora (USD);Comisión %\n"
    + "15.03;12.345;45.000;1,212.50;18,00\n16.03;12.346;(6.500);$1,250;18,00\n"

  expect read_tables(text) == [
    "3: 45.000 = [COP] 45000.00 or 45.00 (no_evidence)",
    "4: 1,212.50 = USD 1212.50",
    "3: (6.500) = [COP] -6500.00 or -6.50 (no_evidence)",
    "4: $1,250 = USD 1250.00 (evidence at 86..94)",
  ]
}

test "a currency is the amount's own, else its title's, else its row's" {
  text = "Amount,Fee COP,Currency\n12.50,4.500,USD\n1.250,900,usd\n€7,0,NZD\n50.25,N/A,NZD\n300,,\n"
  expect read_tables(text) == [
    "1: 12.50 = USD 12.50",
    "2: 4.500 = COP 4500.00 or 4.50 (no_evidence)",
    "1: 1.250 = USD 1.25 (evidence at 24..29)",
    "2: 900 = COP 900.00",
    "1: €7 = EUR 7.00",
    "2: 0 = COP 0.00",
    "1: 50.25 = [COP] unreadable",
    "1: 300 = [COP] 300.00",
  ]
}

test "a broken row is one unreadable amount, and the table goes on" {
  text = "Pedido,Valor,Nota\n4471,$45,000.50,ok\n"
    + `4472,45.000,"dijo ""gracias"", propina $2 mil"`
    + "\n4473,45000 aprox,\n4474,900,\"sin cerrar\n4475,800\n4476,700,\n"

  expect read_tables(text) == [
    "4471,$45,000.50,ok = [COP] unreadable",
    "2: 45.000 = [COP] 45000.00 or 45.00 (no_evidence)",
    "3: $2 mil = COP 2000.00",
    "2: 45000 aprox = [COP] unreadable",
    "4474,900,\"sin cerrar = [COP] unreadable",
    "4475,800 = [COP] unreadable",
    "2: 700 = [COP] 700.00",
  ]

  document = spotter.scan(text, tables)
  expect document.amounts[0].span == Span { start: 18, end: 36 }
  expect document.verdict == :no_evidence
}

test "a table goes on past a note, and ends at a blank line or with its document" {
  text = "Arepas La 80, NIT 900.123.456-7\nPedido | Propina\n12.345 | 2000\nBono $5 mil\n"
    + "12.346 | 3000\n\n4471 | 4000\nFactura;Precio EUR\n$500;20\n"

  expect read_tables(text) == [
    "2: 2000 = [COP] 2000.00",
    "$5 mil = COP 5000.00",
    "2: 3000 = [COP] 3000.00",
    "1: $500 = COP 500.00",
    "2: 20 = EUR 20.00",
  ]

  var scanner = Scanner.new(tables)
  _ = scan_in_chunks(edit scanner, each(text[..], text.trim()), 7)
  expect scan_in_chunks(edit scanner, "4472;30", 7).amounts.is_empty()
}

test "a line with a bare number, an amount or no money title starts no table" {
  expect read_tables("Total;45000\nNombre;Ciudad\nValor;$5 mil\nCentro;12000\n")
    == ["$5 mil = COP 5000.00"]
}

test "a money cell is read with unsigned amounts off" {
  text =
    "Cantidad\tValor\tDetalle\n2\t450,00\tUSD\n1\t92233720368547758,08\t1.234,56\n3\t12.000CR\t\n"
  expect read_tables(text, Config { ..tables, finds_unsigned: false }) == [
    "2: 450,00 = [COP] 450.00",
    "2: 92233720368547758,08 = [COP] too large",
    "2: 12.000 = [COP] 12000.00 (evidence at 25..31)",
  ]
}

test "tables are off by default" {
  text = "pedido,valor\n4471,45000\nYou owe us $12.500\nUS $5\nus$6\nInvoice (USD): 250.00\n"
    + "Pedido (COP) 88.213\n"

  expect read_tables(text, Config {}) == [
    "$12.500 = COP 12500.00 or 12.50 (no_evidence)",
    "US $5 = USD 5.00",
    "us$6 = USD 6.00",
    "(USD): 250.00 = USD 250.00",
  ]
}

fn between_currencies(row: Str) -> Text {
  read_tables("Moneda;Valor;Nota;Divisa\n{row}").join("; ")
}

test between_currencies {
  "USD;5;;dólares"   => "2: 5 = USD 5.00"
  "$;5;$6 y 7 €;JPY" => "2: 5 = JPY 5; 3: $6 = JPY 6; 3: 7 € = EUR 7.00"
  "$;5;;"            => "2: 5 = [COP] 5.00"
  "USD;5;$6;EUR"     => "2: 5 = [COP] unreadable; 3: $6 = COP unreadable"
  "USD;5;;US$9"      => "2: 5 = [COP] unreadable"
}

test "a report's name starts no table, though it's padded with separators" {
  name = each("Liquidación de ventas enero 2027;;", ";Liquidación de ventas;")
  text = "{name}\nNIT 900.123.456-7;;\nPedido;Cliente;Valor\n4471;Ana;45000\n4472;Luis;12000\n"
  expect read_tables(text.replace(";", each(";", ",", "\t")))
    == ["3: 45000 = [COP] 45000.00", "3: 12000 = [COP] 12000.00"]
}

test "a line of tabs is an empty row, and a line with nothing on it ends the table" {
  expect read_tables("Pedido\tValor\n4471\t45000\n\t\n4472\t12000\n\n4473\t8000\n")
    == ["2: 45000 = [COP] 45000.00", "2: 12000 = [COP] 12000.00"]
}

test "titles after an empty row give the rows below their own currency" {
  text = "Pedido;Valor COP\n4471;45.000\n;\nPedido;Valor USD\n4472;12.50\n"
  expect read_tables(text.replace(";", each(";", "\t")))
    == ["2: 45.000 = COP 45000.00 or 45.00 (no_evidence)", "2: 12.50 = USD 12.50"]
}

test "titles after any gap replace the old ones" {
  gap = "{each("", ";\n")}{each(";", `"";""`, "Devoluciones;", "Devoluciones")}"
  expect read_tables("Pedido;Valor COP\n4471;45.000\n{gap}\nValor USD;Pedido\n12.50;4472\n")
    == ["2: 45.000 = COP 45000.00 or 45.00 (no_evidence)", "1: 12.50 = USD 12.50"]
}

test "a row with a figure in a money cell stays a row after a gap" {
  text = "Concepto;Valor USD\nVentas;900\n;\nDescuento;$ -\nComisión;N/A\nDeducciones;\n"
    + "Propina;45 aprox\n;\nTotal;855\n"

  expect read_tables(text)
    == ["2: 900 = USD 900.00", "2: 45 aprox = USD unreadable", "2: 855 = USD 855.00"]
}

test "new titles bring their own separator, and the document's evidence is kept" {
  expect read_tables(
    "Pedido;Valor\n4471;45.000\nPropinas del mes\norder,city,tip\n4472,Cali,\"3,50\"\n"
  ) == ["2: 45.000 = [COP] 45000.00 (evidence at 68..72)", "3: 3,50 = [COP] 3.50"]
}

test "a gap is read by the old titles" {
  (gap, amount) = each(
    (";900;", "2: 900 = USD 900.00"),
    (";Ventas 2027;", "2: Ventas 2027 = USD unreadable"),
    ("Bono $5", "$5 = COP 5.00"),
  )

  expect read_tables("Pedido;Valor USD;Nota\n{gap}\nValor EUR;Pedido\n7;4472\n")
    == [amount, "1: 7 = EUR 7.00"]
}

test "a currency column's title may say that it's a code or a type" {
  title = each("currency_code", "Tipo de moneda", "CÓDIGO DIVISA")
  expect read_tables("order_id,amount,{title}\n1,12.50,USD\n2,45.000,COP\n")
    == ["2: 12.50 = USD 12.50", "2: 45.000 = COP 45000.00 or 45.00 (no_evidence)"]
}

test "other titles that speak of a currency make no currency column" {
  expect read_tables("Valor moneda local;Currency rate;Tipo\n900;4150;USD\n\n,valor\n0,700\n")
    == ["1: 900 = [COP] 900.00", "2: 700 = [COP] 700.00"]
}
