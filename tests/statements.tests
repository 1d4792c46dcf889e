import spotter { Config, Style }

import ../bench/statements { statement }

test "every amount in a statement is found, with the value that its writer meant" (
  seed: u64,
  style: Style,
) {
  made = statement(seed, style, 40)
  found = spotter.scan(made.text, Config { queue_capacity: each(3, 1024) }).amounts
  expect found.map(amount => amount.span) == made.amounts.map(written => written.span)
  for i, amount in found {
    meant = made.amounts[i].cents
    match amount.outcome {
      :certain(value) => expect value == :exact(meant)
      :settled(value, evidence) => {
        expect value == :exact(meant) and evidence.style == style
        expect found.any(other => other.span == evidence.span and other.outcome is :certain(_))
      }
      :unsettled(both, reason) =>
        expect both.in_style(style) == :exact(meant) and reason != :conflict
      :unreadable => panic("{amount.span} is unreadable")
    }
  }
}
