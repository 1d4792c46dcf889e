# Notes

## Open questions about the spec
- **What about an amount that's still waiting when its currency's evidence conflicts?** It can be
  held up behind an amount in another currency. It's settled by its currency's first evidence, as it
  would have been alone, since only amounts written after a conflict get both values.
- **Should every heading cover its number?** Padding counts as one space, and a label reaches three
  characters. So `Factura No. : 88.213` and `NIT.....: 900.123.456` are still money, padded or not.
- **Is `Hora:` a heading in `Fecha: Hora:     10.30`?** It follows only one space, but it would be one
  if `Fecha:` were padded. Padding must change nothing, so it counts as one.
- **Should `$45 500 COP` be one unreadable amount?** With the French convention off, `$45` is
  unreadable, but `500 COP` comes out after it as a certain 500 pesos.

## Rules that must always hold
1. An amount with two possible values is never guessed. It's settled by a decisive amount of the
   same currency in the same document, which is named, or else both values are reported.
2. Nothing from one document affects the next.
3. Every amount comes out once, in the order it was written across all currencies, even when the
   queue is full.
4. A value is exact. One that's too large is flagged and never wraps around, and a fraction of the
   smallest unit is never rounded away.
5. Where the chunks are cut changes nothing, and no input crashes the scanner, hangs it or makes it
   grow. README.md gives the limit on a document's size.
6. Dates and order numbers aren't reported as money, and never settle an amount. README.md gives
   the limit.
7. Padding after a heading changes nothing but byte positions.

## Other rules
- Currencies with the same code share their evidence, even if they're given different decimals.
- `$1.234` is ambiguous, though as a decimal it isn't whole centavos, since prices such as
  `US$3.459` a gallon are real.
- A number with no sign is an amount only if it has groups, two decimals or a word such as "mil". A
  bare `4471` never is. `15.03` is, unless a label such as "Fecha" comes before it.
- An amount with no sign is only evidence if it has both groups and decimals, since `10.30` may be a
  time and `900.123.456` a tax number. The same goes for one that follows a label, or whose sign
  might be the next number's.
- A lone mark with three decimals, as in `$0.500`, is never evidence.
- An amount with one possible value keeps it, even if it goes against its currency's evidence.
- The first group may be long, so `$1500.000` is ambiguous. An apostrophe may mark millions, but
  `$1'500` is unreadable unless the Swiss convention is on.
- With the French convention on, one space before three digits joins them to the number. With it off,
  `$45 000` is unreadable.
- A label such as "Pedido" covers a number up to three characters away, and a heading's padding
  counts as one. That number is still money if it has a sign before it, a scale, a name such as
  "pesos", both groups and decimals, or marks and a sign after it. "Total" or "Valor" before the
  label cancels it, as in "Total pedido 45.000".
- A heading starts with a label, within 256 bytes of the digits. An indent, a form feed or a byte
  order mark may come before it on its line. A no-break space counts as a space, and a tab with a
  space after it is as good as a tab.
- A sign between two numbers goes with the one that it touches. Otherwise `$` goes with the later
  one. Another sign goes with the earlier one if the row ends in that sign, and else with the number
  that looks like money, or the nearer, or the later.
- Brackets only make a negative if they hold nothing but the amount. A hyphen with a space after it
  is punctuation, unless it follows a `$`. So is one that's joined to a word, or that makes a range.
- A scale has to be at most one space from its number. A "billón" is 10^12, and a "billion" 10^9.
  `M`, `MM` and "miles" make an amount unreadable, as writers don't agree on them.
- Numbers that are spelled out aren't found, and "2 millones 500 mil" is two amounts.
- A currency that isn't in `words` isn't noticed, so `$50 AUD` is in the home currency, and
  `$50.25 AUD` is evidence for it. `HK$50` is unreadable.
- An amount never spans lines, and its signs and words are within 256 bytes of its digits. It's
  scanned once its line has ended or 256 more bytes have arrived.
