// Streams one document of over 4 GiB, so that its positions don't fit in 32 bits.
import spotter { Scanner }

import ../bench/statements { statement }

fn main() -> u8 {
  prose = "Gracias por trabajar con nosotros, y hasta pronto. ".repeat(20_000)
  made = statement(7, :decimal_comma, 200_000)
  rounds = (1 << 32) / prose.size + 1
  offset = rounds * prose.size

  var scanner = Scanner.new(), seen = 0, wrong = 0
  for _ in 0..rounds {
    scanner.push(prose, _ => { wrong += 1 })
  }

  scanner.push(made.text, amount => {
    written = made.amounts[seen]
    is_right = amount.span.start == offset + written.span.start
      and amount.outcome is :certain(:exact(cents)) | :settled(:exact(cents), _)
      and cents == written.cents

    if not is_right { wrong += 1 }
    seen += 1
  })

  _ = scanner.finish(_ => { wrong += 1 })
  Console.print("{seen} of {made.amounts.size} amounts were found, and {wrong} were wrong")
  if seen == made.amounts.size and wrong == 0 { 0 } else { 1 }
}
