import random
import unicode

import ./config { Word }
import ./scanner { Scanner }
import ./settler { Amount, Settler }

// The plain version has the whole document at once, with no window, and takes no shortcuts.
fn plain_scan(config: Config, text: [u8]) -> List<Amount> {
  grammar = Grammar.new(config)
  var settler = Settler.new(config.queue_capacity, config.currencies()), amounts = List<Amount>()
  var at = 0, last_end = -1
  while at < text.size {
    if not text[at].is_digit() {
      at += 1
      continue
    }

    (history, rest) = (text[..at].last_items(lookbehind), text[at..].first_items(reach))
    var open = open_number(grammar, history, rest, at, last_end)
    at = open.number.read(text, at, text.size)
    span = Span { start: open.start, end: at }
    if grammar.amount(open.prefix, open.number, span, text[at..].first_items(reach))
        is some(found) {
      (at, last_end) = (found.span.end, found.span.end)
      settler.add(found)
      while settler.next(false) is some(amount) { amounts.push(amount) }
    }
  }

  while settler.next(true) is some(amount) { amounts.push(amount) }
  amounts
}

fn scan(config: Config, text: [u8]) -> List<Amount> {
  var scanner = Scanner.new(config), amounts = List<Amount>()
  scanner.push(text, amount => amounts.push(amount))
  _ = scanner.finish(amount => amounts.push(amount))
  amounts
}

// Every word that the scanner knows, among plenty of numbers and punctuation.
test "the scanner matches the plain version" (seed: u64) {
  config = Config { conventions: each([:colombian, :english], [:colombian, :french, :swiss]) }
  pieces = "1|50|234|2027|1.500|2,50|.|,|'|´| | | | |\u{a0}|\t|\n|$|(|)|-|−|/|:|_|x|ñ|"
    + ",oo|=|CR|(USD)|($)|por hora "

  parts = pieces.split('|').list()
  var rng = random.new(seed), text = ""
  while text.size < 40_000 {
    if rng.below(8) == 0 {
      text.add(config.words[rng.below(config.words.size)].text)
    } else {
      text.add(parts[rng.below(parts.size)])
    }
  }

  expect scan(config, text) == plain_scan(config, text)
}

// No claim says that skimming loses nothing. In capitals, this word is as long as any can be.
test "skimming loses no amount, however long its number, its gap and its sign" {
  var config = Config {}
  config.words.push(Word { text: "ΐ".repeat(32), meaning: :sign(config.home) })
  sign = each("USD", unicode.upper("ΐ".repeat(32)))
  digits = "0".repeat(each(0, 31, 32, 33, 64, 250, 300)) + "7"
  var text = ""
  for size in 0..260 {
    gap = " ".repeat(size)
    text.add("{digits}{gap}{sign}\n{sign}{gap}{digits}\n")
  }

  amounts = scan(config, text)
  expect amounts.size > 100 and amounts == plain_scan(config, text)
}
