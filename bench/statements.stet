// Makes up statements whose amounts are known, for the tests and the benchmark.
import random { Rng }
import spotter { Span, Style }

pub data Written { span: Span, cents: Int }
pub data Statement { text: Text = "", amounts: List<Written> = [] }

const dates: List<Text> = ["07/01/2027", "2027-01-07 10:30", "07.01.2027", "7 de enero de 2027"]
const labels: List<Text> = ["Pedido ", "Orden No. ", "#", "ORD-"]
const items: List<Text> = ["Domicilio", "Comisión 18,00 %", "Bandeja paisa x2", "Arroz 2,50 kg"]

// What goes before and after the digits, and what that multiplies them by.
const forms: List<(Text, Text, Int)> = [
  ("$", "", 1),
  ("$ ", "", 1),
  ("COP ", "", 1),
  ("", " pesos", 1),
  ("($", ")", -1),
  ("-$ ", "", -1),
  ("(", ") COP", -1),
  ("$", " mil", 1000),
]

// Each line has a date, an order number, an item and an amount.
pub fn statement(seed: u64, style: Style, lines: Size) -> Statement {
  var rng = random.new(seed), made = Statement {}
  for _ in 0..lines {
    order = rng.below(1_000_000)
    made.text.add("{dates[rng.below(dates.size)]}  {labels[rng.below(labels.size)]}")
    made.text.add(if rng.below(2) == 0 { "{order}" } else { digits(order * 100, style) })
    made.text.add("  {items[rng.below(items.size)].pad_end(24)}")

    cents = random_cents(edit rng)
    (before, after, factor) = forms[rng.below(forms.size)]
    start = made.text.size
    made.text.add("{before}{digits(cents, style)}{after}")
    made.amounts.push(Written { span: Span { start, end: made.text.size }, cents: cents * factor })
    made.text.add("\n")
  }

  made
}

// Most are a few thousand whole pesos, which makes them ambiguous.
pub fn random_cents(edit rng: Rng) -> Int {
  match rng.below(16) {
    0 => rng.below(1_000_000_000_000)
    1 | 2 => 100 * rng.below(1000)
    else => 100 * rng.below(1_000_000)
  }
}

pub fn digits(cents: Int, style: Style) -> Text {
  whole = (cents / 100).with_commas()
  fraction = (cents % 100).zero_pad(2)
  match style {
    :decimal_dot => if cents % 100 == 0 { whole } else { "{whole}.{fraction}" }
    :decimal_comma => whole.replace(",", ".") + if cents % 100 == 0 { "" } else { ",{fraction}" }
  }
}
