# Notes

## Open questions about the spec
- **What is the second value of `$1.234`?** As a decimal it's 123.4 centavos, which isn't a whole
  number of the smallest unit. Prices such as `US$3.459` a gallon are real, so it still counts as
  ambiguous, and that reading is reported as lying between 123 and 124 centavos. It's never rounded.
- **What if a document's evidence disagrees with itself?** From then on, ambiguous amounts get both
  values. Those that came out earlier can't be called back, so the end of the document reports the
  conflict, and the caller can review them.
- **What if the queue fills up?** The oldest amount comes out with both values, and says why.
- **Does evidence carry from one currency to another?** It does, as the spec speaks only of the
  document. A partner who writes `US$12.50` and `$45.000`, and no decisive peso amount, is read as
  45 pesos. The evidence's position is given so that this can be seen.

## Rules that must always hold
1. An amount with two possible values is never guessed. It's settled by a decisive amount in the
   same document, which is named, or else both values are reported.
2. Nothing from one document affects the next.
3. Every amount comes out once, in the order it was written, even when the queue is full.
4. A value is exact. One that's too large is flagged and never wraps around, and a fraction of the
   smallest unit is never rounded away.
5. Where the chunks are cut changes nothing, and no input crashes the scanner or makes it grow.
6. Dates and order numbers aren't reported as money, and never settle an amount.

## Other rules
- A number with no sign is an amount only if it has groups, two decimals or a word such as "mil". A
  bare `4471` never is. `15.03` is, unless a label such as "Fecha" comes before it.
- An amount with no sign is only evidence if it has both groups and decimals, since `10.30` may be a
  time and `900.123.456` a tax number. The same goes for one that follows a label, or whose sign
  might be the next number's.
- A lone mark with three decimals, as in `$0.500`, is never evidence.
- An amount with one possible value keeps it, even if it goes against the document's evidence.
- The first group may be long, so `$1500.000` is ambiguous. An apostrophe may mark millions, but
  `$1'500` is unreadable unless the Swiss convention is on.
- With the French convention on, one space before three digits joins them to the number. With it off,
  `$45 000` is unreadable.
- A label such as "Pedido" covers a number up to three characters away. That number is still money if
  it has a sign before it, a scale, a name such as "pesos", both groups and decimals, or marks and a
  sign after it. "Total" or "Valor" before the label cancels it, as in "Total pedido 45.000".
- A sign between two numbers goes with the one that it touches. Otherwise `$` goes with the later
  one. Another sign goes with the earlier one if the row ends in that sign, and else with the number
  that looks like money, or the nearer, or the later.
- Brackets only make a negative if they hold nothing but the amount. A hyphen with a space after it
  is punctuation, unless it follows a `$`. So is one that's joined to a word, or that makes a range.
- A scale has to be at most one space from its number. A "billón" is 10^12, and a "billion" 10^9.
  `M`, `MM` and "miles" make an amount unreadable, as writers don't agree on them.
- Numbers that are spelled out aren't found, and "2 millones 500 mil" is two amounts.
- A currency that isn't in `words` isn't noticed, so `$50 AUD` is in the home currency. `HK$50` is
  unreadable.
- An amount never spans lines, and its signs and words are within 256 bytes of its digits. It's
  scanned once its line has ended or 256 more bytes have arrived.
