import ./config { Word, cop, usd }

const tables = Config { reads_tables: true }

test "the first rule that applies to a title decides" {
  grammar = Grammar.new(tables)
  (kind, titles) = each(
    (Kind.currency, "moneda|DIVISA|Currency|Moneda:|_currency"),
    (Kind.codes, "Comisión %|IVA 19%|Peso (kg)|Total pedidos|Cantidad USD|total_quantity"),
    (Kind.codes, "Fecha valor|balance date|amount_id|Pedido|N°|#|Factura IVA|order_fee"),
    (Kind.money, "$|USD|dólares|Valor M/L|Total pedido|Factura (COP)|Valor moneda|Moneda €"),
    (Kind.money, "Precio|tarifa|COMISIÓN|comision|propina|descuento|ventas|iva|neto|Débito|debito"),
    (Kind.money, "crédito|CREDITO|unit_price|fee|tip|tax|gross|net|debit|credit"),
    (Kind.money, "Tarifa por hora|fee_per_order|Precio POR  kg|Ventas por fecha|Por pagar total"),
    (Kind.text, "|Nota|tipo|internet|valores|valor2|añonet|currency_code|Tipo moneda|por valor"),
  )

  for text in titles.split('|') { expect (text, grammar.title(text).kind) == (text, kind) }
}

fn title_names(text: Str) -> Naming { Grammar.new(tables).title(text).naming }

test title_names {
  "Valor"                 => :missing
  "Valor ($)"             => :home
  "$ fee_usd"             => :named(usd)
  "US $ (dólares)"        => :named(usd)
  "valor_pesos_mexicanos" => :named(Currency.new("MXN", 2))
  "valor_pen"             => :missing
  "COP por USD"           => :named(cop)
  "USD/COP USD"           => :unclear
}

fn cell_names(text: Str) -> Naming { Grammar.new(tables).currency_cell(text) }

test cell_names {
  ""           => :missing
  "$"          => :home
  "usd"        => :named(usd)
  "US dollars" => :named(usd)
  "NZD"        => :unclear
  "pen"        => :unclear
  "mil"        => :unclear
  "USD 5"      => :unclear
}

test "a caller's title words take their rule's place in the order" {
  var config = copy tables
  config.money_titles.extend(["flete", "to_pay", "pedido", "lote"])
  config.code_titles.push("lote")
  config.words.push(Word { text: "suma", meaning: :total })
  grammar = Grammar.new(config)
  for text in ["FLETE", "to_pay", "Suma pedido"] { expect grammar.title(text).kind == :money }
  for text in ["Pedido", "Lote", "Total lote"] { expect grammar.title(text).kind == :codes }
}
