# Notes

## Open questions about the spec
- **What is the second value of `$1.234`?** As a decimal it's 123.4 centavos, which isn't a whole
  number of the smallest unit. Prices such as `US$3.459` a gallon are real, so it still counts as
  ambiguous, and that reading is reported as lying between 123 and 124 centavos. It's never rounded.
- **What if a document's evidence disagrees with itself?** From then on, ambiguous amounts get both
  values. Those that came out earlier can't be called back, so the end of the document reports the
  conflict, and the caller can review them.
- **What if the queue fills up?** The oldest amount comes out with both values, and says why.
- **Does evidence carry from one currency to another?** It does, as the spec speaks only of the
  document. A partner who writes `US$12.50` and `$45.000`, and no decisive peso amount, is read as
  45 pesos. The evidence's position is given so that this can be seen.

## Rules that must always hold
1. An amount with two possible values is never guessed. It's settled by a decisive amount in the
   same document, which is named, or else both values are reported.
2. Nothing from one document affects the next.
3. Every amount comes out once, in the order it was written, even when the queue is full.
4. A value is exact. One that's too large is flagged and never wraps around, and a fraction of the
   smallest unit is never rounded away.
5. Where the chunks are cut changes nothing, and no input crashes the scanner or makes it grow.
6. Dates and order numbers aren't reported as money, and never settle an amount.
