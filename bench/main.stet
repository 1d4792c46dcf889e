// Times the scanner on a typical statement, and on the kinds of text that are hardest for it.
import spotter { Config, Scanner }

import ./exports { spreadsheet }
import ./statements { statement }

const total_bytes = 256 * 1024 * 1024

fn time(name: Str, text: Str, config: Config = Config {}) {
  var scanner = Scanner.new(config), amounts = 0
  rounds = total_bytes / text.size
  start = Clock.monotonic()
  for _ in 0..rounds {
    for chunk in text.bytes.chunks(64 * 1024) {
      scanner.push(chunk, _ => { amounts += 1 })
    }
  }

  _ = scanner.finish(_ => { amounts += 1 })
  speed = rounds * text.size / max((Clock.monotonic() - start).micros(), 1)
  Console.print("{name.pad_end(20)} {"{speed}".pad_start(6)} MB/s  {amounts} amounts")
}

fn main() {
  time("statement", statement(1, :decimal_comma, 50_000).text)
  time("prose", "Gracias por trabajar con nosotros, y hasta pronto. ".repeat(20_000))
  time("only amounts", "$1.500 ".repeat(150_000))
  time("contested signs", "5 USD ".repeat(150_000))
  time("single digits", "1 ".repeat(500_000))
  time("one endless number", "1.1".repeat(300_000))

  tables = Config { reads_tables: true }
  time("export", spreadsheet(1, ",", 50_000).text, tables)
  time("statement, tables on", statement(1, :decimal_comma, 50_000).text, tables)
}
