// Finds money amounts in streaming statement text, and settles whether dots and commas mark
// thousands or decimals from evidence in the same document.
//
// Give a Scanner each chunk with `push`, and end each document with `finish`. For a document that's
// already in memory, call `scan`.

pub module

must only panic explicitly
must terminate

import ./src/config
import ./src/currency
import ./src/number
import ./src/scanner
import ./src/settler
import ./src/value

pub type Scanner = scanner.Scanner

// What to look for.
pub type Config = config.Config
pub type Convention = number.Convention
pub type Conventions = config.Conventions
pub type Mark = number.Mark
pub type Capacity = settler.Capacity
pub type Currency = currency.Currency
pub type Code = currency.Code
pub type Decimals = currency.Decimals
pub type Word = config.Word
pub type Spelling = config.Spelling
pub type Meaning = config.Meaning
pub type Zeros = config.Zeros

pub const cop: Currency = config.cop
pub const usd: Currency = config.usd
pub const eur: Currency = config.eur

// What's found.
pub type Amount = settler.Amount
pub type Span = settler.Span
pub type Column = settler.Column
pub type Outcome = settler.Outcome
pub type Value = value.Value
pub type Both = number.Both
pub type Reason = settler.Reason
pub type Evidence = settler.Evidence
pub type Style = number.Style
pub type Verdict = settler.Verdict

pub data Document { amounts: List<Amount>, verdict: Verdict }

// Scans one whole document. For many, it's faster to keep a Scanner.
pub fn scan(text: [u8], options: Config = Config {}) -> Document {
  var reader = Scanner.new(options), amounts = List<Amount>()
  reader.push(text, amount => amounts.push(amount))
  verdict = reader.finish(amount => amounts.push(amount))
  Document { amounts, verdict }
}
