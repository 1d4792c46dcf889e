import random

import ./config { Word, cop, usd }

const tables = Config { reads_tables: true }

test "the first rule that applies to a title decides" {
  grammar = Grammar.new(tables)
  (kind, titles) = each(
    (Kind.currency, "moneda|DIVISA|Currency|Moneda:|_currency|currency_code|Tipo moneda"),
    (Kind.codes, "Comisión %|IVA 19%|Peso (kg)|Total pedidos|Cantidad USD|total_quantity"),
    (Kind.codes, "Fecha valor|balance date|amount_id|Pedido|N°|#|Factura IVA|order_fee"),
    (Kind.money, "$|USD|dólares|Valor M/L|Total pedido|Factura (COP)|Valor moneda|Moneda €"),
    (Kind.money, "Precio|tarifa|COMISIÓN|comision|propina|descuento|ventas|iva|neto|Débito|debito"),
    (Kind.money, "crédito|CREDITO|unit_price|fee|tip|tax|gross|net|debit|credit"),
    (Kind.money, "Tarifa por hora|fee_per_order|Precio POR  kg|Ventas por fecha|Por pagar total"),
    (Kind.text, "|Nota|tipo|internet|valores|valor2|añonet|por valor"),
  )

  for text in titles.split('|') { expect (text, grammar.title(text).kind) == (text, kind) }
}

test "words for a currency and its code make a currency column, until any other joins them" (
  seed: u64,
) {
  grammar = Grammar.new(tables)
  nouns = "moneda Moneda divisa DIVISA currency Currency".words().list()
  qualifiers = "tipo Tipo de DE código CÓDIGO CóDIGO codigo code Code ISO iso".words().list()
  others = "local rate tipos del monedas isoñ 4217 por valor fee pedido ID % # $ € USD"
  var rng = random.new(seed)
  between = [" ", "_", " - ", "/", "\u{a0}", ": "][rng.below(6)]
  var words = List.filled_by(rng.below(4), _ => qualifiers[rng.below(qualifiers.size)])
  expect grammar.title(words.join(between)) == Title { kind: :text }

  for _ in 0..=rng.below(2) { words.push(nouns[rng.below(nouns.size)]) }
  rng.shuffle(edit words)
  expect grammar.title(words.join(between)) == Title { kind: :currency }

  for other in others.words() {
    var longer = copy words
    longer.insert(rng.below(words.size + 1), other)
    expect grammar.title(longer.join(between)) == grammar.title(other)
  }
}

fn title_names(text: Str) -> Naming { Grammar.new(tables).title(text).naming }

test title_names {
  "Valor"                 => :missing
  "Valor ($)"             => :home
  "$ fee_usd"             => :named(usd)
  "US $ (dólares)"        => :named(usd)
  "valor_pesos_mexicanos" => :named(Currency.new("MXN", 2))
  "valor_pen"             => :missing
  "COP por USD"           => :named(cop)
  "USD/COP USD"           => :unclear
}

test "a caller's title words take their rule's place in the order" {
  var config = copy tables
  config.money_titles.extend(["flete", "to_pay", "pedido", "lote"])
  config.code_titles.push("lote")
  config.words.push(Word { text: "suma", meaning: :total })
  grammar = Grammar.new(config)
  for text in ["FLETE", "to_pay", "Suma pedido"] { expect grammar.title(text).kind == :money }
  for text in ["Pedido", "Lote", "Total lote"] { expect grammar.title(text).kind == :codes }
}
