import random
import spotter { Config, Scanner, Span }

import ./helpers { found, one_of, scan_in_chunks }

test "a bank's rows are found when CR or DB touches them" {
  text = "Abono 45.000,00CR\nCargo $12.000db\nLote 1.234,56CRX\n"
  expect found(text) == "45.000,00 = [COP] 45000.00; $12.000 = COP 12000.00 (evidence at 6..15)"
  expect spotter.scan(text).amounts.map(amount => amount.span)
    == [Span { start: 6, end: 15 }, Span { start: 24, end: 31 }]
}

test found {
  "$45.000,00CR"  => "$45.000,00 = COP 45000.00"
  "45.000,00DR"   => "45.000,00 = [COP] 45000.00"
  "-45.000,00Cr." => "-45.000,00 = [COP] -45000.00"
}

const pieces: List<Text> = ("1|50|234|1.500|2,50|8.190,00|07/01|.|,| | | |\t|\n|$|US$|COP|pesos|mil|(|)|-|:|#|%|Pedido|x").split(
  '|'
).map(piece => "{piece}")

// The two texts are the same size, so even the positions and the evidence have to match.
test "a number that a mark touches is read as if a space came between" (seed: u64) {
  config = Config { conventions: each([:colombian, :english], [:french, :swiss]) }
  var rng = random.new(seed), scanner = Scanner.new(config), touching = "", spaced = ""
  for _ in 0..2000 {
    piece = one_of(edit rng, pieces)
    touching.add(piece)
    spaced.add(piece)
    if piece[piece.size - 1].is_digit() and rng.below(2) == 0 {
      mark = ["CR", "DB", "DR", "cr", "db", "dr", "Cr", "dB"][rng.below(8)]
      ending = ["", "\r\n", ";", ")", ".", "-", "\t"][rng.below(7)]

      // Both gaps are wider than one space, so that a heading may follow in either text.
      // A bracket may end an amount, so it has to be at the same position in both.
      touching.add(if ending == ")" { "{mark} )  " } else { "{mark}{ending}   " })
      spaced.add(" {mark}{ending}  ")
    }
  }

  expect scan_in_chunks(edit scanner, touching, 3) == spotter.scan(spaced, config)
}

test "other letters that touch a number may change its value" {
  letters = each("C", "D", "CB", "RC", "CRX", "CRédito", "DB2", "DRCR", "xCR")
  expect found("1.234,56{letters}") == ""
  expect found("$1.234,56{letters}") == "$1.234,56 = COP unreadable"
}
