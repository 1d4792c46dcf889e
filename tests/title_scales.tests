// A money title may scale its column, as "Ventas (millones)" does.
import random { Rng }
import spotter { Amount, Scanner }

import ../src/phrase { Grammar, Scaling, Title }
import ./helpers { one_of, read_tables, tables, without_positions }

test "a money title's whole words give its scale" {
  grammar = Grammar.new(tables)
  (scaling, titles) = each(
    (Scaling.zeros(3), "Comisión en miles|net_usd_thousands|MILES DE PESOS|US$miles|Fee (miles)"),
    (Scaling.zeros(3), "Ventas (miles / thousands)|Ventas por hora miles|Valor miles por millones"),
    (Scaling.zeros(6), "Ventas (millones)|Net, Millions|$millones|Ventas Mil Sabores (millones)"),
    (Scaling.zeros(9), "valor_miles_de_millones|Valor (Mil Millones)|Net billions"),
    (Scaling.zeros(9), "Valor en miles de millones (mil millones, billions)"),
    (Scaling.zeros(12), "Billones de pesos"),
    (Scaling.unclear, "Ventas USD MM|ventas_mm|MM$|US$MM|Valor MM millones|Valor millones MM"),
    (
      Scaling.unclear,
      "Valor (miles o millones)|Valor billones billions|Valor miles millones miles",
    ),
    (Scaling.unclear, "Net thousands of millions|Valor miles de millones (millones)"),
    (Scaling.missing, "Valor mil|Valor million|Valor millón|Valor k|Valor M|Net thousand billion"),
    (Scaling.missing, "Valor similes|Valor milestone|Valor miles2|Valor MMM|Valor comm"),
    (
      Scaling.missing,
      "Valor por miles|fee_per_MM|Valor por mil millones|IVA por miles de millones",
    ),
    (Scaling.missing, "Millones|Nota (miles)|Pedido MM|Total pedidos (miles)|Moneda (miles)"),
  )

  for text in titles.split('|') {
    expect (text, grammar.title(text).scaling) == (text, scaling)
  }
}

test "a scale's phrase is the same with one hyphen, or any spaces, between its words" {
  grammar = Grammar.new(tables)
  joints = ["-", " ", "_", "     ", "\u{a0}", " \u{202f}\u{2009}", "\u{2007} "]
  titles = "Valor (mil@millones)|US$MIL@MILLONES|Valor en Miles@de#millones de pesos|"
    + "IVA por miles@de#millones|Valor mil@millones (miles)|Valor mil@millonesx|Nota mil@millones"

  for title in titles.split('|') {
    plain = grammar.title(title.replace("@", " ").replace("#", " "))
    for first in joints {
      for second in joints {
        text = title.replace("@", first).replace("#", second)
        expect (text, grammar.title(text)) == (text, plain)
      }
    }
  }
}

test "nothing else joins a scale's phrase" {
  joint = each("--", " - ", "- ", "/", ", ", "\t")
  expect Grammar.new(tables).title("Valor mil{joint}millones").scaling == :zeros(6)
}

test "a scale's phrase hides none of a caller's title words" {
  var config = copy tables
  config.money_titles.push("millones")
  expect Grammar.new(config).title("Mil millones") == Title { kind: :money, scaling: :zeros(9) }
}

test "a title's scale multiplies its own column" {
  expect read_tables("Ciudad;Ventas (millones);Comisión en miles;Propina\nCali;45;8100;3000\n")
    == ["2: 45 = [COP] 45000000.00", "3: 8100 = [COP] 8100000.00", "4: 3000 = [COP] 3000.00"]
}

test "a title's scale multiplies any currency" {
  expect read_tables("city,net_usd_thousands\nMiami,12.5\nTampa,(3)\nMadrid,EUR 2\n")
    == ["2: 12.5 = USD 12500.00", "2: (3) = USD -3000.00", "2: EUR 2 = EUR 2000.00"]
}

test "a title's phrase is one scale" {
  title =
    each("Valor en MILES DE MILLONES de pesos", "Valor (mil millones)", "valor_miles_de_millones")
  expect read_tables("Rubro;{title}\nVentas;$1,5\n") == ["2: $1,5 = COP 1500000000.00"]
}

test "a cell's own scale has to be its title's, and counts once" {
  expect read_tables("Ciudad;Ventas (miles)\nCali;45 mil\nPasto;45k\nNeiva;2 millones\nTunja;N/A\n")
    == ["2: 45 mil = [COP] 45000.00", "2: 45k = [COP] 45000.00", "2: 2 millones = [COP] unreadable"]
}

test "a title with MM or two scales makes its cells unreadable" {
  expect read_tables("Ciudad;Ventas USD MM;Valor (miles o millones)\nCali;45;7\n")
    == ["2: 45 = USD unreadable", "3: 7 = [COP] unreadable"]
}

test "no other word scales a column, and nor does a scale outside a money title" {
  text = "Nota (miles);Ventas Mil Sabores;Valor GMF (4 x mil);Valor M/CTE;Millones\n"
    + "bono $5;900;36;864;7\n"

  expect read_tables(text)
    == ["1: $5 = COP 5.00", "2: 900 = [COP] 900.00", "3: 36 = [COP] 36.00", "4: 864 = COP 864.00"]
}

test "a caption scales nothing" {
  caption = each("Cifras en miles", "Cifras en miles de pesos;")
  expect read_tables("{caption}\nCiudad;Ventas\nCali;45\n") == ["2: 45 = [COP] 45.00"]
}

test "a title's scale reaches no note, later section or later text" {
  text = "Ciudad;Ventas (miles)\nBono $5\nCali;6\n;\nCiudad;Ventas\nCali;7\n;\n"
    + "Ciudad;Ventas (millones)\nCali;8\n\nCali;$9\n"

  expect read_tables(text) == [
    "$5 = COP 5.00",
    "2: 6 = [COP] 6000.00",
    "2: 7 = [COP] 7.00",
    "2: 8 = [COP] 8000000.00",
    "$9 = COP 9.00",
  ]
}

fn scaled(scale: Str, cell: Str) -> Text {
  read_tables("Ciudad;Ventas ({scale})\nCali;{cell}").join("; ").trim_prefix("2: ")
}

test scaled {
  "miles", "1.234"                 => "1.234 = [COP] 1234000.00 or 1234.00 (no_evidence)"
  "miles", "0,12345"               => "0,12345 = [COP] 123.45"
  "miles", "-0,123456"             => "-0,123456 = [COP] -123.45..."
  "miles", "JPY 1.5"               => "JPY 1.5 = JPY 1500"
  "miles", "45CR"                  => "45 = [COP] 45000.00"
  "miles", "45 miles"              => "45 miles = [COP] unreadable"
  "miles", "2 mil millones"        => "2 mil millones = [COP] unreadable"
  "billions", "2 mil millones"     => "2 mil millones = [COP] 2000000000.00"
  "billions", "2 billones"         => "2 billones = [COP] unreadable"
  "millones", "2 millones y medio" => "2 millones y medio = [COP] unreadable"
  "billones", "0"                  => "0 = [COP] 0.00"
  "billones", "92233"              => "92233 = [COP] 92233000000000000.00"
  "billones", "-92234"             => "-92234 = [COP] too large"
  "MM", "€2 millones CR"           => "€2 millones = EUR unreadable"
  "MM", "N/A"                      => ""
}

test "a scaled amount is evidence, unless its scale makes it unreadable" {
  expect read_tables("Ventas (miles);Valor MM;Propina\n2.5 millones;2.5;3.000\n1,5;;\n") == [
    "1: 2.5 millones = [COP] unreadable",
    "2: 2.5 = [COP] unreadable",
    "3: 3.000 = [COP] 3000.00 (evidence at 55..58)",
    "1: 1,5 = [COP] 1500.00",
  ]
}

test "thousands of millions may be written with a hyphen or a wide space" {
  titles = "Ciudad;Ventas (mil{each("  ", "\u{a0}")}millones);Valor (miles-de-millones);Neto USD (millones)"
  amounts = spotter.scan("{titles}\nCali;45;2;(1.2) million", tables).amounts
  expect amounts.map(amount => (amount.currency.code(), amount.outcome, amount.column else 0)) == [
    ("COP", :certain(:exact(4_500_000_000_000)), 2),
    ("COP", :certain(:exact(200_000_000_000)), 3),
    ("USD", :certain(:exact(-120_000_000)), 4),
  ]
}

// The rest compare tables whose titles have scales with the same tables written without them.

// A title's words, and what a cell would say to mean the same. A cell with "MM" is unreadable.
const scales: List<(Text, Text)> = [
  ("", ""),
  ("mil", ""),
  ("por millones", ""),
  ("(miles)", " mil"),
  ("in_thousands", " mil"),
  ("MILLONES", " millones"),
  ("millions", " millones"),
  ("en miles de millones", " mil millones"),
  ("mil_millones", " mil millones"),
  ("billions", " mil millones"),
  ("billones", " billones"),
  ("mm", " MM"),
  ("miles o millones", " MM"),
]

const money_titles: List<Text> = ["Valor", "Fee USD", "JPY"]
const other_titles: List<Text> = ["Nota", "Pedido", "Cantidad USD"]
const forms: List<Text> = ["#", "#", "-#", "(#)", "$#", "EUR #", "# pesos", "# CR", "# aprox", ""]
const own_scales: List<Text> = ["", "", "", "", " mil", " millones", " mil millones", " billones"]

const numbers: List<Text> = [
  "0", "45", "1.500", "1,500", "2,5", "0,123456", "1.23.4", "92233720369",
]

// Titles and cells are padded to this, so that they start at the same byte in each version.
const width = 40

// One column's lines: with the scale in its title, in each of its cells, and left out.
data Versions { in_title: List<Text>, in_cells: List<Text>, unscaled: List<Text> }

fn column_under(edit rng: Rng, title: Str) -> Versions {
  (words, meant) = one_of(edit rng, scales)
  is_scaled = money_titles.has(title) and meant != ""
  var column = Versions { in_title: ["{title} {words}"], in_cells: [title], unscaled: [title] }
  for _ in 0..8 {
    (form, number) = (one_of(edit rng, forms), one_of(edit rng, numbers))
    own = one_of(edit rng, own_scales)
    spelled_out = if not is_scaled {
      own
    } else if own == "" or own == meant {
      meant
    } else {
      " MM"
    }

    column.in_title.push(form.replace("#", number + own))
    column.in_cells.push(form.replace("#", number + spelled_out))
    column.unscaled.push(form.replace("#", number + own))
  }

  column
}

fn random_columns(seed: u64) -> List<Versions> {
  var rng = random.new(seed), titles = money_titles + other_titles
  rng.shuffle(edit titles)
  titles.map(title => column_under(edit rng, title))
}

fn table_of(columns: [List<Text>]) -> Text {
  List
    .filled_by(columns[0].size, i => columns.map(cells => cells[i].pad_end(width)).join(";"))
    .join("\n")
}

fn amounts_in(text: Str) -> List<Amount> { spotter.scan(text, tables).amounts }

test "a scale in a money title reads as it would in each cell of that column alone" (seed: u64) {
  columns = random_columns(seed)
  in_title = table_of(columns.map(column => column.in_title))
  in_cells = table_of(columns.map(column => column.in_cells))
  var scanner = Scanner.new(tables)
  expect without_positions(edit scanner, in_title) == without_positions(edit scanner, in_cells)

  // A scale in a cell only moves its amount's end.
  expect amounts_in(in_title).map(amount => amount.span.start)
    == amounts_in(in_cells).map(amount => amount.span.start)
}

test "a scale in a title changes nothing about an amount but its outcome" (seed: u64) {
  columns = random_columns(seed)
  scaled = amounts_in(table_of(columns.map(column => column.in_title)))
  unscaled = amounts_in(table_of(columns.map(column => column.unscaled)))
  expect scaled.size == unscaled.size
  for i, amount in scaled {
    expect amount == Amount { ..unscaled[i], outcome: amount.outcome }
  }
}
