import spotter { Config }

import ../bench/exports { spreadsheet }

test "each money cell of an export gives one amount, as its writer meant it" (seed: u64) {
  made = spreadsheet(seed, each("\t", ";", "|", ","), 40)
  found = spotter.scan(made.text, Config { reads_tables: true }).amounts
  expect found.map(amount => amount.span) == made.amounts.map(written => written.cell)
  for i, amount in found {
    meant = made.amounts[i]
    expect amount.column is some(column) and column == meant.column
    expect amount.currency == (meant.currency else spotter.cop)
    expect amount.has_sign == (meant.currency is not none or made.text[meant.cell.start] == '$')
    match amount.outcome {
      :certain(value) => expect value == :exact(meant.cents)
      :settled(value, evidence) => {
        expect value == :exact(meant.cents)
        expect found.any(other => other.span == evidence.span and other.currency == amount.currency)
      }
      :unsettled(both, reason) => {
        value = if amount.currency == spotter.usd { both.decimal_dot } else { both.decimal_comma }
        expect value == :exact(meant.cents) and reason == :no_evidence
      }
      :unreadable => panic("{amount.span} is unreadable")
    }
  }
}
