// A loss may have its scale after its closing bracket.
import random { Rng }
import spotter { Config, Scanner }

import ./helpers {
  found, one_of, pick, scan_in_chunks, spellings_where, tables, text_of, without_positions,
}

test found {
  "Net loss US$(1.2) million"            => "US$(1.2) million = USD -1200000.00"
  "Pérdida ($1.250,5) millones"          => "($1.250,5) millones = COP -1250500000.00"
  "Reverso ($45.000,00) Mil Sabores"     => "($45.000,00) Mil = COP unreadable"
  "Reverso (45.000,00) Mil Sabores"      => "(45.000,00) Mil = [COP] unreadable"
  "Reverso ($45.000,00)  Mil Sabores"    => "($45.000,00) = COP -45000.00"
  "Ventas (2027) millones"               => ""
  "Pérdida (45) millones de pesos"       => ""
  "($5) M/CTE"                           => "($5) M/CTE = COP -5.00"
  "$5 (USD) millones"                    => "$5 (USD) = USD 5.00"
  "($1.2 USD) million"                   => "($1.2 USD) million = USD -1200000.00"
  "($5 mil) millones"                    => "($5 mil) millones = COP -5000000000.00"
  "($5 millones) millones"               => "($5 millones) millones = COP unreadable"
  "($5 mil) mil millones"                => "($5 mil) mil millones = COP unreadable"
  "($5 mil millones) billones"           => "($5 mil millones) billones = COP unreadable"
  "($5 M) millones"                      => "($5 M) millones = COP unreadable"
  "$ - (1,2) millones de euros"          => "(1,2) millones de euros = EUR -1200000.00"
  "Compra de COP    (1.2) million USD"   => "(1.2) million USD = USD -1200000.00"
  "USD    $5 COP    ($1,2) millones COP" => "$5 COP = COP 5.00; ($1,2) millones COP = COP -1200000.00"
}

fn in_cell(title: Str, cell: Str) -> Text { found("Ciudad;{title}\nCali;{cell}", tables) }

test in_cell {
  "Neto USD", "(1.2) million"                    => "(1.2) million = USD -1200000.00"
  "Neto USD (millones)", "(1.2) million"         => "(1.2) million = USD -1200000.00"
  "Neto USD (miles)", "(1.2) million"            => "(1.2) million = USD unreadable"
  "Neto (miles)", "(45) mil"                     => "(45) mil = [COP] unreadable"
  "Neto", "(45) millones de pesos"               => "(45) millones de pesos = COP -45000000.00"
  "Nota;Neto", "(45) millones de pesos;"         => ""
  "Pedido;Neto", "(1.250,50) millones de pesos;" => ""
}

const large_scales = spellings_where(meaning => meaning is :scale(6..=18)) + ["mil millones"]

const other_scales =
  spellings_where(meaning => meaning is :scale(0..=5) | :unclear_scale) + ["millones MM"]

// A line with @ for a closing bracket and a scale, and a number that's an amount without that
// scale.
fn some_loss(edit rng: Rng) -> Text {
  (start, numbers) = if rng.below(3) == 0 {
    ("(|( |(USD) (", "1.250,5|12.50|45.000")
  } else {
    ("($|US$(|$ ( |(-€|USD: (|USD    ($|$ - ($", "45|1.2|1.250,5|45.000|9,oo|1.23.4|92233720369")
  }

  end = "||.| de pesos| dollars| EUR| (USD)|    DOLLAR CITY|    $8.190,00| USD    45.000"
  ["Pérdida ", start, numbers, "@", end].map(choices => pick(edit rng, choices)).join("")
}

test "a scale of a million or more reads the same on either side of the bracket" (seed: u64) {
  var rng = random.new(seed), scanner = Scanner.new(tables)
  for _ in 0..200 {
    scale = pick(edit rng, "| |\u{a0}") + one_of(edit rng, large_scales)
    text = some_loss(edit rng) + "\nVentas $45.000 y US$1.500\nNeto;Neto (millones)\n(45@;$(1,5@"
    outside = text.replace("@", "){scale}")

    // ",oo" only stands for cents if no letter touches it.
    if text.contains(",oo@") and scale[0].is_letter() {
      expect without_positions(edit scanner, outside)
        == without_positions(edit scanner, text.replace("@", " {scale})"))
      continue
    }

    expect (outside, scan_in_chunks(edit scanner, outside, 7))
      == (outside, scan_in_chunks(edit scanner, text.replace("@", "{scale})"), 64))
  }
}

test "any other scale after the bracket is part of an unreadable amount" (seed: u64) {
  var rng = random.new(seed), scanner = Scanner.new()
  for _ in 0..200 {
    scale = pick(edit rng, "| |\u{a0}") + one_of(edit rng, other_scales)
    text = some_loss(edit rng).replace("@", "){scale}")
    loss = scan_in_chunks(edit scanner, text, 7).amounts[0]
    expect (text, loss.outcome) == (text, :unreadable)
    expect text_of(loss, text).contains("){scale}")
  }
}

test "no scale after the bracket makes an amount, or unmakes one" {
  var scanner = Scanner.new(Config { finds_unsigned: each(true, false) })
  for number in "2027|45|1.2|12.50|1.250,5|1.23.4|45 000,00|$45|5 mil|5 M".split('|') {
    for before in ["", "(USD) ", "(USD)    "] {
      count = scan_in_chunks(edit scanner, "{before}({number})", 64).amounts.size
      for scale in ["millones", "mil", "M", "millones de pesos", "million USD", "k €"] {
        text = "{before}({number}) {scale}"
        expect (text, scan_in_chunks(edit scanner, text, 7).amounts.size) == (text, count)
      }
    }
  }
}

test "a loss with two values keeps its scale in each, and waits for evidence" {
  loss = "Pérdida ($1.250) millones"
  expect found(loss) == "($1.250) millones = COP -1250000000.00 or -1250000.00 (no_evidence)"
  expect found("{loss}\nTotal COP ........ 8.190,00")
    == "($1.250) millones = COP -1250000000.00 (evidence at 33..54); "
      + "COP ........ 8.190,00 = COP 8190.00"
}

test "a loss is exact in its currency's smallest unit, until it's too large" {
  text = "($92.233.720.368) millones\n($92.233.720.369) millones\nCLP (1,5) millones"
  expect spotter.scan(text).amounts.map(amount => (amount.currency.code(), amount.outcome)) == [
    ("COP", :certain(:exact(-9_223_372_036_800_000_000))),
    ("COP", :certain(:too_large)),
    ("CLP", :certain(:exact(-1_500_000))),
  ]
}
