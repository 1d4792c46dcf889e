import random
import spotter { Amount, Config, Convention, Evidence, Scanner, Span }

import ./helpers { found, one_of, scan_in_chunks }

test "oo for zero cents hides no bracket, currency or evidence" {
  text = "Ventas $12.500\nComisión ($45.000,oo)\n$1,500.oo USD\n45000,OO pesos\n($6.500.oo)"
  expect found(text)
    == [
      "$12.500 = COP 12500.00 (evidence at 25..37)",
      "($45.000,oo) = COP -45000.00",
      "$1,500.oo USD = USD 1500.00",
      "45000,OO pesos = COP 45000.00",
      "($6.500.oo) = COP -6500.00 (evidence at 25..37)",
    ].join("; ")
}

const numbers: List<Text> = ["5", "450", "45000", "45.000", "1,500", "1'234.567", "12,50"]
const before: List<Text> = ["", "$", "US$ ", "(", "($", "-$", "Pedido ", "2 USD ", "2 USD ("]

const after: List<Text> = [
  "", ")", "=)", " CR)", "-", ".", " USD", " pesos", " mil", " %", " kg", ") USD", " USD 12.50",
]

test "oo is read as 00 where a convention reads that, and otherwise isn't there" (seed: u64) {
  var rng = random.new(seed)
  choice = 1 + rng.below(15)
  config = Config { conventions: Convention.all.filter(one => (choice >> Int(one)) & 1 == 1) }
  var scanner = Scanner.new(config)
  for _ in 0..200 {
    (start, end) = (one_of(edit rng, before), one_of(edit rng, after))
    (digits, mark) = (one_of(edit rng, numbers), [",", "."][rng.below(2)])
    text = "{start}{digits}{mark}{["oo", "OO", "Oo", "oO"][rng.below(4)]}{end}"
    document = scan_in_chunks(edit scanner, text, 2)

    alone = scan_in_chunks(edit scanner, "${digits}{mark}00", 64).amounts[0]
    is_read = alone.outcome is not :unreadable
    zeros = if is_read { "{mark}00" } else { "" }
    plain = scan_in_chunks(edit scanner, "{start}{digits}{zeros}{end}", 64)
    expected = plain.amounts.map(amount => moved(amount, start.size, 3 - zeros.size))
    expect (text, document.amounts) == (text, expected)
    expect (document.verdict is :no_evidence) == (plain.verdict is :no_evidence)
  }
}

// The amount once some bytes have been put in after a position.
fn moved(amount: Amount, at: Int, size: Int) -> Amount {
  var later = Amount { ..amount, span: moved_span(amount.span, at, size) }
  if amount.outcome is :settled(value, Evidence { style, span }) {
    later.outcome = :settled(value, Evidence { style, span: moved_span(span, at, size) })
  }

  later
}

fn moved_span(span: Span, at: Int, size: Int) -> Span {
  Span {
    start: span.start + size * Int(span.start > at),
    end: span.end + size * Int(span.end > at),
  }
}

test found {
  "$5,ooo"       => "$5 = COP 5.00"
  "$5.oops"      => "$5 = COP 5.00"
  "$5,o"         => "$5 = COP 5.00"
  "$5,oo,500"    => "$5 = COP 5.00"
  "$45 000,oo"   => "$45 000,oo = COP unreadable"
  "$1.23.456,oo" => "$1.23.456,oo = COP unreadable"
}

test "no part of a word is a sign, at any distance after oo" {
  text = List.filled_by(300, size => "7,oo {" ".repeat(size)}Copacabana\n").join("")
  expect spotter.scan(text).amounts.count(amount => not amount.has_sign) == 300
}
