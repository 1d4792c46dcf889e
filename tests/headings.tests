import random { Rng }
import spotter { Config, Scanner }

import ./helpers {
  found, one_of, run_of, scan_in_chunks, spellings_where, text_of, without_positions,
}

test "a lined-up header isn't money" {
  header = """
    NIT:         900.123.456
    C.C.:        1.020.304.050
    Número de pedido:      88.213
    Fecha:       15.03    Hora:       10.30
    Total:       $1.250.000,00
    """

  expect found(header) == "$1.250.000,00 = COP 1250000.00"
}

test "lined-up money is still money" {
  rows = """
    Comisión por pedido:      4.500
    Total pedido:      45.000
    Pedido:      $12.500
    Factura:      1.234,56
    """

  expect spotter.scan(rows).amounts.map(amount => "{amount}") == [
    "[COP] 4500.00 (evidence at 94..102)",
    "[COP] 45000.00 (evidence at 94..102)",
    "COP 12500.00 (evidence at 94..102)",
    "[COP] 1234.56",
  ]
}

test "a heading counts if it's within 256 bytes of the digits" {
  start = each("", "x\n", "x  ", "x\u{202f}\u{202f}")
  for size in 7..300 {
    text = start + "Pedido:".pad_end(size) + "88.213"
    expect spotter.scan(text).amounts.size == if size <= 256 { 0 } else { 1 }
  }
}

test "the edge of those 256 bytes doesn't start a line, or hide a total" {
  start = each("Comisión por ", "Sub", "Total  ", "Valor del\t")
  for size in 11..300 {
    expect spotter.scan(start + "pedido:".pad_end(size) + "4.500").amounts.size == 1
  }
}

test "a padded heading is read the same at every position around the window's edge" {
  (start, count) = each(("\n", 0), (" por ", 1), (" total  ", 1))
  row = start + "pedido:".pad_end(256) + "4.500" + " x".repeat(200)
  var scanner = Scanner.new()
  for size in 15_600..16_400 {
    text = "x".repeat(size) + row
    expect scan_in_chunks(edit scanner, text, text.size).amounts.size == count
  }
}

test "what follows a heading needn't be a plain number" {
  gap = each(" ", "\t", "    ")
  expect found("Hora:{gap}5:30,25 USD") == ""
  expect found("Pedido:{gap}:88.213") == ""
  expect found("Fecha:{gap}Hora:    10.30") == ""
  expect found("Pedido:{gap}450 pesos") == "450 pesos = COP 450.00"
  expect found("Pedido:{gap}(4.500,00)") == "(4.500,00) = [COP] -4500.00"
}

const labels = spellings_where(meaning => meaning is :label)
const links = spellings_where(meaning => meaning is :link)

// What may line up a heading, after its colon and before it.
const blanks = " | |\t|\u{a0}"
const dots_and_blanks = " | |.|.|\t|\u{a0}"

// One to three labels, without the colon.
fn some_labels(edit rng: Rng) -> Text {
  var text = one_of(edit rng, labels)
  for _ in 0..rng.below(3) {
    link = one_of(edit rng, links)
    text.add(one_of(edit rng, [" ", ".", ". ", " {link} "]))
    text.add(one_of(edit rng, labels))
  }

  if rng.below(2) == 0 { text.upper_ascii() } else { text }
}

// What a heading can follow.
const starts: List<Text> = ["", " ", "\u{feff}", "x\n", "x\r", "x\n\u{c}", "x\t", "x  ", "x\t "]

test "no heading's number is money, however it's lined up" (seed: u64) {
  var rng = random.new(seed), scanner = Scanner.new()
  for _ in 0..50 {
    heading = one_of(edit rng, starts)
      + some_labels(edit rng)
      + one_of(edit rng, [":", ".:", " :", "  :", "\t:", ".....:"])
    number = one_of(edit rng, ["88.213", "15.03", "900.123.456", "1,020,304", "4471 USD"])
    text = heading + run_of(edit rng, blanks, 1, 20) + number
    expect scan_in_chunks(edit scanner, text, 7).amounts.is_empty()
  }
}

// The texts differ only in padding, which is outside every amount.
fn expect_alike(edit scanner: Scanner, padded: Str, plain: Str) {
  expect without_positions(edit scanner, padded) == without_positions(edit scanner, plain)
  texts = [padded, plain].map(text => {
    scan_in_chunks(edit scanner, text, 7).amounts.map(amount => text_of(amount, text))
  })

  expect texts[0] == texts[1]
}

const pieces: List<Text> = (
  "5|5:|30|450|2027|88.213|15.03|1.234,56|.50|.|:| | |$|US$|USD|pesos|mil|(|)|-|/|#|%|de|enero|"
    + "total|No.|Hora:    10.30"
).split('|').map(piece => "{piece}")

test "padding after a heading changes nothing but byte positions" (seed: u64) {
  config = Config { conventions: each([:colombian, :english], [:french, :english]) }
  var rng = random.new(seed), scanner = Scanner.new(config)
  for _ in 0..200 {
    heading = one_of(edit rng, starts + ["Total  ", "7 de enero\t", "$5  "])
      + some_labels(edit rng)
      + one_of(edit rng, [":", ".:", " :", ". :", "....:", " de:"])

    parts = List.filled_by(1 + rng.below(4), _ => one_of(edit rng, pieces)).join("")
    rest = parts.trim_start()
    padded = heading + run_of(edit rng, blanks, 1, 20) + rest
    expect_alike(edit scanner, padded, "{heading} {rest}")
  }
}

test "labels that aren't a heading leave the next column alone" (seed: u64) {
  var rng = random.new(seed), scanner = Scanner.new()
  for _ in 0..50 {
    words = some_labels(edit rng)
    other = one_of(edit rng, [
      "Comisión por {words}:",
      "Total {words}:",
      "de {words}:",
      "x-{words}:",
      ".{words}:",
      "{words} especial:",
      "Comisión por {words}  :",
      "{words} especial\t:",
      "{words}::",
      "{words}.",
      "de:",
      ":",
    ])

    text = one_of(edit rng, starts) + other + "    " + run_of(edit rng, blanks, 1, 20) + "4.500"
    expect scan_in_chunks(edit scanner, text, 7).amounts.size == 1
  }
}

test "a heading doesn't reach over a wide gap, or a colon with no space" {
  expect spotter.scan("{each("Factura  de ", "Factura:")}pedido:     4.500").amounts.size == 1
}

test "lined-up colons don't make money of a header" {
  header = """
    NIT      : 900.123.456
    C.C.........:     1.020.304.050
    Factura No. : 88.213
    Fecha    :  15.03
    Factura  : $12.500
    Total....: 45.000
    """

  expect found(header)
    == "$12.500 = COP 12500.00 or 12.50 (no_evidence); "
      + "45.000 = [COP] 45000.00 or 45.00 (no_evidence)"
}

test "padding before a heading's colon changes nothing but byte positions" (seed: u64) {
  config = Config { conventions: each([:colombian, :english], [:french, :english]) }
  var rng = random.new(seed), scanner = Scanner.new(config)
  for _ in 0..200 {
    var plain = one_of(edit rng, starts + ["Total  ", "7 de enero\t", "$5  "]), padded = copy plain
    for i in 0..1 + rng.below(2) {
      words = " ".repeat(i) + some_labels(edit rng)
      plain.add("{words}:")
      padded.add("{words}{run_of(edit rng, dots_and_blanks, 0, 19)}:")
    }

    gap = one_of(edit rng, ["", " ", "\t", "      "])
    rest = gap + List.filled_by(1 + rng.below(4), _ => one_of(edit rng, pieces)).join("")
    expect_alike(edit scanner, padded + rest, plain + rest)
  }
}

test "a heading counts within 256 bytes of the digits, wherever its colon is" {
  (start, is_heading) = each(("", true), ("x  ", true), ("por ", false), ("Total  ", false))
  (fill, end) = (each(" ", ".", "\t"), each(":", ": ", ":        "))
  var scanner = Scanner.new()
  for size in 20..300 {
    text = "{start}Pedido{fill.repeat(size - 6 - end.size)}{end}88.213"
    expect scan_in_chunks(edit scanner, text, 64).amounts.is_empty() == (is_heading and size <= 256)
  }
}
