// Dots and blanks may line up a sign's colon, or a leader of dots may stand for it.
import random { Rng }
import spotter { Config, Document, Scanner, Word }

import ./helpers { found, pick, run_of, scan_in_chunks, without_positions }

test "lined-up dollars are dollars, and settle no pesos" {
  text = """
    Total USD      : 1,212.50
    Total USD ........ 30.25
    Total USD.....: (7.25)
    Total COP : 45000
    Ventas $45.000
    """

  expect found(text)
    == [
      "USD      : 1,212.50 = USD 1212.50",
      "USD ........ 30.25 = USD 30.25",
      "USD.....: (7.25) = USD -7.25",
      "COP : 45000 = COP 45000.00",
      "$45.000 = COP 45000.00 or 45.00 (no_evidence)",
    ].join("; ")
}

test "no other marks stand for a sign's colon" {
  marks = each(" = ", " - ", "*****", ". ", "... ", " . . . . ", ": .... ", " :: ")
  expect found("Total USD{marks}1,212.50") == "1,212.50 = [COP] 1212.50"
}

// A line with @ where a sign's colon goes, and amounts that it could settle.
fn some_document(edit rng: Rng) -> Text {
  start = "|Total |Invoice |Pedido: |por hora |7 de enero |-|(|HK|USD |$ - |2027 |100 USD |"
    + "12.50|12.50 |12.50    |12.50\t|$500 |US$5 |500 pesos |Pedido 4471 "

  sign = "USD|COP|US$|US $|€|$|S/|S/.|Bs.|(USD)|( € )|($)"
  lead = "| | | |\t|    | +| -| − | $| $ | (| ($| USD "
  number = "45000|450|1,212.50|12.50|45.000|0.50|2027|19%|07/01/2027|3 mil|3 pedidos"
  end = "||)| COP| USD| pesos|    45.000| COP 500| EUR@ 7"
  [start, sign, "@", lead, number, end].map(choices => pick(edit rng, choices)).join("")
    + "\nVentas $45.000 y US$1.500"
}

fn scanner_with_bolivars() -> Scanner {
  var config = Config {}
  config.words.push(Word { text: "Bs.", meaning: :sign(spotter.Currency.new("VES", 2)) })
  Scanner.new(config)
}

test "padding between a sign and its colon changes nothing but byte positions" (seed: u64) {
  var rng = random.new(seed), scanner = scanner_with_bolivars()
  for _ in 0..300 {
    text = some_document(edit rng)
    padded = text.replace("@", run_of(edit rng, " | |.|.|\t|\u{a0}", 0, 40) + ":")
    expect (padded, without_positions(edit scanner, padded))
      == (padded, without_positions(edit scanner, text.replace("@", ":")))
  }
}

test "a leader of four or more dots reads as a colon" (seed: u64) {
  var rng = random.new(seed), scanner = scanner_with_bolivars()
  for _ in 0..300 {
    text = some_document(edit rng)
    leader = run_of(edit rng, " |\t|\u{a0}", 0, 3) + "...." + run_of(edit rng, ".", 0, 40)
    padded = text.replace("@", leader)
    expect (padded, without_positions(edit scanner, padded))
      == (padded, without_positions(edit scanner, text.replace("@", ":")))
  }
}

test "a sign counts within 253 bytes of the digits, however it's padded" {
  (fill, end) = each((" ", ":"), ("\t", ": "), (".", ": "), (".", ""), (".", "  "))
  var scanner = Scanner.new()
  for size in 10..300 {
    text = "Total USD{fill.repeat(size - 3 - end.size)}{end}45000"
    expected: List<Text> = if size <= 253 { ["USD 45000.00"] } else { [] }
    Document { amounts, verdict } = scan_in_chunks(edit scanner, text, 7)
    expect amounts.map(amount => "{amount}") == expected and verdict == :no_evidence
  }
}
