// Makes up spreadsheet exports whose amounts are known, for the tests and the benchmark.
import random { Rng }
import spotter { Currency, Span }

import ./statements { digits, random_cents }

// `cell` is where the cell's text is. With no currency, nothing names one.
pub data Written { cell: Span, column: Int, currency: Currency?, cents: Int }
pub data Export { text: Text = "", amounts: List<Written> = [] }

table Field | title: Str {
  date      | "Fecha valor"
  order     | "order_id"
  rate      | "Comisión %"
  note      | "Nota; otros, etc."
  currency  | "Moneda"
  total     | "Total pedido"
  fee       | "Tarifa por hora (USD)"
}

pub const export_width = Field.all.size

// What goes before and after the digits, what that multiplies them by, and what it names.
const forms: List<(Text, Text, Int, Currency?)> = [
  ("", "", 1, none),
  ("", "", 1, none),
  ("-", "", -1, none),
  ("(", ")", -1, none),
  ("$ ", "", 1, none),
  ("", " mil", 1000, none),
  ("", " €", 1, spotter.eur),
]

const row_currencies: List<(Text, Currency?)> = [
  ("", none),
  ("$", none),
  ("pesos", spotter.cop),
  ("usd", spotter.usd),
]

// Its columns are in any order. Dollars are written with a decimal dot, and the rest with a comma.
pub fn spreadsheet(seed: u64, separator: Str, rows: Size) -> Export {
  var rng = random.new(seed), made = Export {}, fields = copy Field.all
  rng.shuffle(edit fields)
  for i, field in fields {
    if i > 0 { made.text.add(separator) }
    _ = made.add_cell(field.title, separator)
  }

  for _ in 0..rows {
    made.text.add("\r\n")
    made.add_row(edit rng, fields, separator)
  }

  made.text.add("\r\n")
  made
}

fn Export.add_row(edit self, edit rng: Rng, fields: [Field], separator: Str) {
  (row_sign, row_currency) = row_currencies[rng.below(row_currencies.size)]
  for i, field in fields {
    if i > 0 { @text.add(separator) }
    match field {
      :date => _ = @add_cell(["2027-01-07", "15.03"][rng.below(2)], separator)
      :order => _ = @add_cell(digits(100 * rng.below(1_000_000), :decimal_comma), separator)
      :rate => _ = @add_cell("18,00", separator)
      :note => _ = @add_cell(["", "mesa 12", `dijo "sí", y 2 | 3`][rng.below(3)], separator)
      :currency => _ = @add_cell(row_sign, separator)
      :total => @add_amount(edit rng, i + 1, row_currency, separator)
      :fee => @add_amount(edit rng, i + 1, spotter.usd, separator)
    }
  }
}

fn Export.add_amount(edit self, edit rng: Rng, column: Int, given: Currency?, separator: Str) {
  (before, after, factor, own) = forms[rng.below(forms.size)]
  (currency, cents) = (own else given, random_cents(edit rng))
  number = digits(cents, if currency == spotter.usd { :decimal_dot } else { :decimal_comma })
  cell = @add_cell("{before}{number}{after}", separator)
  @amounts.push(Written { cell, column, currency, cents: cents * factor })
}

fn Export.add_cell(edit self, text: Str, separator: Str) -> Span {
  quote = if text.contains(separator) or text.has(';') or text.has('"') { "\"" } else { "" }
  start = @text.size + quote.size
  @text.add("{quote}{text.replace("\"", "\"\"")}{quote}")
  Span { start, end: @text.size - quote.size }
}
