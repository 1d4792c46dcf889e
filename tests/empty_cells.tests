// A spreadsheet writes a zero as "$ -", whose dash is no minus.
import random
import spotter { Scanner }

import ./helpers { found, pick, without_positions }

test "an empty cell doesn't make a debit of the next amount" {
  text = """
    Propinas $ - $ 45.000,00 $ - $ - $ 12.000,00 $ - $ (3.000,00) $ - ($4.000,00) $ -
    Reverso $ - 5.000,00
    Reverso $ -$ 6.000,00
    """

  expect found(text)
    == [
      "$ 45.000,00 = COP 45000.00",
      "$ 12.000,00 = COP 12000.00",
      "$ (3.000,00) = COP -3000.00",
      "($4.000,00) = COP -4000.00",
      "$ - 5.000,00 = COP -5000.00",
      "-$ 6.000,00 = COP -6000.00",
    ].join("; ")
}

test found {
  "US$ - US$ 12.50"    => "US$ 12.50 = USD 12.50"
  "$ - (USD) 12.50"    => "(USD) 12.50 = USD 12.50"
  "$ - (12,50 €)"      => "(12,50 €) = EUR -12.50"
  "US$ - (12,50) EUR"  => "(12,50) EUR = EUR -12.50"
  "$ - (12,50)"        => "$ - (12,50) = COP -12.50"
  "$ - (12,50) $ -"    => "$ - (12,50) = COP -12.50"
  "$ - 12,50 USD"      => "$ - 12,50 USD = USD -12.50"
  "Local 12 $ - $ 500" => "$ 500 = COP 500.00"
  "12 $ - $ - ($500)"  => "($500) = COP -500.00"
  "12$ - $ 500"        => "12$ = COP 12.00; $ 500 = COP 500.00"
  "12 $ - 500 $"       => "$ - 500 = COP -500.00"
}

test "there are two exceptions to the rule that empty cells change nothing" {
  expect found("$45.000,00 USD 12") == "$45.000,00 USD = USD 45000.00"
  expect found("$45.000,00 $ - USD 12") == "$45.000,00 = COP 45000.00; USD 12 = USD 12.00"
  expect found("(USD) 12") == ""
  expect found("(USD) 12 $ -") == "(USD) 12 = USD 12.00"
}

test "empty cells in a row of amounts that start with signs change nothing but positions" (
  seed: u64,
) {
  credits = "$ #|$#|$    #|USD #|US$#|€ #|S/ #|$ +#|$: #|$# pesos|$ # CR|$ # mil"
  debits = "$ (#)|($#)|( US$ # )|(USD #)|-$ #|− $#|$ -#|$ - #|$ -$ #|$#-"
  var rng = random.new(seed), scanner = Scanner.new()
  for _ in 0..200 {
    var plain = "Propinas", filled = copy plain, are_debits = List<Bool>()
    for _ in 0..=rng.below(6) {
      for _ in 0..rng.below(3) {
        filled.add(" $" + pick(edit rng, "| | |\u{a0}|     ") + pick(edit rng, "-|-|−|–"))
      }

      is_debit = rng.below(2) == 0
      amount = pick(edit rng, " | |\u{a0}|   |\t")
        + pick(edit rng, if is_debit { debits } else { credits })
          .replace("#", pick(edit rng, "45.000,00|12.50|45.000|1,212.50"))

      plain.add(amount)
      filled.add(amount)
      are_debits.push(is_debit)
    }

    filled.add(" $ -".repeat(rng.below(3)))
    document = without_positions(edit scanner, filled)
    expect (filled, document) == (filled, without_positions(edit scanner, plain))
    expect (filled, document.amounts.map(amount => "{amount}".has('-'))) == (filled, are_debits)
  }
}
