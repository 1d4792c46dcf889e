import random
import spotter { Amount, Config, Scanner, Span }

import ./helpers { jumble, one_of, scan_in_chunks }

test "where the chunks are cut changes nothing, and nor does an earlier document" (seed: u64) {
  config = Config { conventions: [:colombian, :english, :french], queue_capacity: 2 }
  text = jumble(seed, 20_000)
  whole = spotter.scan(text, config)
  var scanner = Scanner.new(config)
  for size in [1, 7, 300] { expect scan_in_chunks(edit scanner, text, size) == whole }

  var end = 0
  for amount in whole.amounts {
    expect end <= amount.span.start < amount.span.end <= text.size
    end = amount.span.end
  }
}

test "any bytes can be scanned" (bytes: List<u8>) {
  var scanner = Scanner.new()
  expect scan_in_chunks(edit scanner, bytes, 1) == spotter.scan(bytes)
}

test "an amount is read the same at every position around the window's edge" {
  phrase = "US$" + " ".repeat(200) + "1,234.56" + " ".repeat(200) + "USD"
  var scanner = Scanner.new()
  for start in 15_600..16_400 {
    text = "x".repeat(start - 1) + " " + phrase + " x".repeat(200)
    expect scan_in_chunks(edit scanner, text, text.size).amounts is [amount]
      and amount.span == Span { start, end: start + phrase.size }
      and amount.outcome == :certain(:exact(123_456))
  }
}

test "a number can be longer than the window" {
  zeros = "0".repeat(40_000)
  amounts = spotter.scan("${zeros}7 $7{zeros} $7,{zeros} $7,{zeros}1").amounts
  expect amounts.map(amount => "{amount}")
    == ["COP 7.00", "COP too large", "COP 7.00", "COP 7.00..."]
}

test "an amount comes out when its line ends, unless it's waiting for evidence" {
  var scanner = Scanner.new(), amounts = List<Amount>(), counts = List<Int>()
  for chunk in ["$5", "00\n", "$1.500\n$7\n", "$2,50\n"] {
    scanner.push(chunk, amount => amounts.push(amount))
    counts.push(amounts.size)
  }

  expect counts == [0, 1, 1, 4]
}

test "evidence, digits and signs don't carry into the next document" {
  var scanner = Scanner.new()
  _ = scan_in_chunks(edit scanner, each("$2,50", "$2,50 US$", "$2,50 $9"), 3)
  next = scan_in_chunks(edit scanner, "1.500 pesos", 3)
  expect next.amounts.map(amount => "{amount}") == ["COP 1500.00 or 1.50 (no_evidence)"]
  expect next.amounts[0].span == Span { start: 0, end: 11 } and next.verdict == :no_evidence
}

// These bytes make whole, cut and mixed-up no-break spaces, dashes, apostrophes and letters.
test "broken UTF-8 beside numbers is scanned the same in any chunks" (seed: u64) {
  bytes = concat(["0159.,' $(-)k\n\u{a0}\u{202f}−–´’ó€", [u8(0), 0xff]])
  var rng = random.new(seed), scanner = Scanner.new()
  text = List.filled_by(5000, _ => one_of(edit rng, bytes))
  expect scan_in_chunks(edit scanner, text, 3) == spotter.scan(text)
}

test "the start of a word at the edge of the reach isn't a sign" {
  expect spotter.scan("4471" + " ".repeat(253) + "Copacabana").amounts.is_empty()
}

test "no part of a word is a sign, at any distance on either side" {
  var scanner = Scanner.new()
  for size in 1..300 {
    gap = " ".repeat(size)
    text = "7{gap}Copacabana\n7{gap}Europa\nBancop{gap}7\nchauffeur{gap}.5"
    expect scan_in_chunks(edit scanner, text, text.size).amounts.size == 0
  }
}
