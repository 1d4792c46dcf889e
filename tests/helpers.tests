import spotter { Amount, Config, Document, Scanner }

// Each amount as it was written, and as it was read.
pub fn found_with(text: Str, config: Config) -> Text {
  amounts = spotter.scan(text, config).amounts
  amounts.map(amount => "{text[amount.span.start..amount.span.end]} = {amount}").join("; ")
}

pub fn scan_in_chunks(edit scanner: Scanner, text: [u8], size: Size) -> Document {
  var amounts = List<Amount>()
  for chunk in text.chunks(size) { scanner.push(chunk, amount => amounts.push(amount)) }
  verdict = scanner.finish(amount => amounts.push(amount))
  Document { amounts, verdict }
}
