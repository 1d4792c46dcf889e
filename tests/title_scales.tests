// Compares tables whose titles have scales with the same tables written without them.
import random { Rng }
import spotter { Amount, Config, Scanner }

import ./helpers { one_of, without_positions }

const tables = Config { reads_tables: true }

// A title's words, and what a cell would say to mean the same. A cell with "MM" is unreadable.
const scales: List<(Text, Text)> = [
  ("", ""),
  ("mil", ""),
  ("por millones", ""),
  ("(miles)", " mil"),
  ("in_thousands", " mil"),
  ("MILLONES", " millones"),
  ("millions", " millones"),
  ("en miles de millones", " mil millones"),
  ("mil_millones", " mil millones"),
  ("billions", " mil millones"),
  ("billones", " billones"),
  ("mm", " MM"),
  ("miles o millones", " MM"),
]

const money_titles: List<Text> = ["Valor", "Fee USD", "JPY"]
const other_titles: List<Text> = ["Nota", "Pedido", "Cantidad USD"]
const forms: List<Text> = ["#", "#", "-#", "(#)", "$#", "EUR #", "# pesos", "# CR", "# aprox", ""]
const own_scales: List<Text> = ["", "", "", "", " mil", " millones", " mil millones", " billones"]

const numbers: List<Text> = [
  "0", "45", "1.500", "1,500", "2,5", "0,123456", "1.23.4", "92233720369",
]

// Titles and cells are padded to this, so that they start at the same byte in each version.
const width = 40

// One column's lines: with the scale in its title, in each of its cells, and left out.
data Versions { in_title: List<Text>, in_cells: List<Text>, unscaled: List<Text> }

fn column_under(edit rng: Rng, title: Str) -> Versions {
  (words, meant) = one_of(edit rng, scales)
  is_scaled = money_titles.has(title) and meant != ""
  var column = Versions { in_title: ["{title} {words}"], in_cells: [title], unscaled: [title] }
  for _ in 0..8 {
    (form, number) = (one_of(edit rng, forms), one_of(edit rng, numbers))
    own = one_of(edit rng, own_scales)
    spelled_out = if not is_scaled {
      own
    } else if own == "" or own == meant {
      meant
    } else {
      " MM"
    }

    column.in_title.push(form.replace("#", number + own))
    column.in_cells.push(form.replace("#", number + spelled_out))
    column.unscaled.push(form.replace("#", number + own))
  }

  column
}

fn random_columns(seed: u64) -> List<Versions> {
  var rng = random.new(seed), titles = money_titles + other_titles
  rng.shuffle(edit titles)
  titles.map(title => column_under(edit rng, title))
}

fn table_of(columns: [List<Text>]) -> Text {
  List
    .filled_by(columns[0].size, i => columns.map(cells => cells[i].pad_end(width)).join(";"))
    .join("\n")
}

fn amounts_in(text: Str) -> List<Amount> { spotter.scan(text, tables).amounts }

test "a scale in a money title reads as it would in each cell of that column alone" (seed: u64) {
  columns = random_columns(seed)
  in_title = table_of(columns.map(column => column.in_title))
  in_cells = table_of(columns.map(column => column.in_cells))
  var scanner = Scanner.new(tables)
  expect without_positions(edit scanner, in_title) == without_positions(edit scanner, in_cells)

  // A scale in a cell only moves its amount's end.
  expect amounts_in(in_title).map(amount => amount.span.start)
    == amounts_in(in_cells).map(amount => amount.span.start)
}

test "a scale in a title changes nothing about an amount but its outcome" (seed: u64) {
  columns = random_columns(seed)
  scaled = amounts_in(table_of(columns.map(column => column.in_title)))
  unscaled = amounts_in(table_of(columns.map(column => column.unscaled)))
  expect scaled.size == unscaled.size
  for i, amount in scaled {
    expect amount == Amount { ..unscaled[i], outcome: amount.outcome }
  }
}

test "thousands of millions may be written with a hyphen or a wide space" {
  titles = "Ciudad;Ventas (mil{each("  ", "\u{a0}")}millones);Valor (miles-de-millones);Neto USD (millones)"
  amounts = spotter.scan("{titles}\nCali;45;2;(1.2) million", Config { reads_tables: true }).amounts
  expect amounts.map(amount => (amount.currency.code(), amount.outcome, amount.column else 0)) == [
    ("COP", :certain(:exact(4_500_000_000_000)), 2),
    ("COP", :certain(:exact(200_000_000_000)), 3),
    ("USD", :certain(:exact(-120_000_000)), 4),
  ]
}
