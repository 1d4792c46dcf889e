# Notes

## Open questions about the spec
- **Which other currencies do partners use?** One that isn't in `words`, or isn't right beside its
  number, isn't noticed. So `$50.25 AUD`, `CHF 1,234.50`, `US $50.25` and `Total (USD): 1,212.50` are
  pesos, and each settles `$45.000` as 45. The defaults could have every ISO code, but many are words
  too, like PEN, RON and TOP.
- **Should an amount with no sign be evidence at all?** It is if it has groups and decimals, so a
  column of dollars under a `USD` title settles pesos. Otherwise plain tables would never be settled.
- **Whose is the sign in `500 USD    45.000` or `12.50 USD $45.000`?** It goes with the later number,
  as accountants' columns and `USD $200` need, so the earlier one is lost or becomes pesos. Both could
  be unreadable instead. With tabs between the fields there's no doubt.
- **Is `1 234 567,89` with no sign an amount, with the French convention off?** It gives a certain
  567.89, just as a count and a price do in `2 450,00`. Both could be unreadable instead.
- **Are `($45.000,oo)`, `($45.000=)` and `($45.000,00CR)` negative?** They're positive, since the
  brackets hold more than the amount.
- **Should a label in a sentence cover its number?** It does, so `Tarifa por hora 25000 COP` gives
  nothing. The reverse happens too: `Saldo cuenta 123.456.789`, `Pedido (12.345)` and
  `Pedido 4471 Mil Sabores` are money.
- **Is `2 millones 500 mil` one amount?** It's two, and `$2 mil quinientos` is a certain 2,000.
- **What about an amount that's still waiting when its currency's evidence conflicts?** It can be
  held up behind an amount in another currency. It's settled by its currency's first evidence, as it
  would have been alone, since only amounts written after a conflict get both values.
- **Should every heading cover its number?** Padding counts as one space, and a label reaches three
  characters. So `Factura No. : 88.213` and `NIT.....: 900.123.456` are still money, padded or not.
- **Is `Hora:` a heading in `Fecha: Hora:     10.30`?** It follows only one space, but it would be one
  if `Fecha:` were padded. Padding must change nothing, so it counts as one.

## Rules that must always hold
1. An amount with two possible values is never guessed. It's settled by a decisive amount of the
   same currency in the same document, which is named, or else both values are reported.
2. Nothing from one document affects the next.
3. Every amount comes out once, in the order it was written across all currencies, even when the
   queue is full.
4. A value is exact. One that's too large is flagged and never wraps around, and a fraction of the
   smallest unit is never rounded away.
5. Where the chunks are cut changes nothing, and no input crashes the scanner, hangs it or makes it
   grow. README.md gives the limit on a document's size.
6. Dates and order numbers aren't reported as money, and never settle an amount. README.md gives
   the limit.
7. Padding after a heading changes nothing but byte positions.

## Other rules
- Currencies with the same code share their evidence, even if they're given different decimals.
- `$1.234` is ambiguous, though as a decimal it isn't whole centavos, since prices such as
  `US$3.459` a gallon are real.
- A number with no sign is an amount only if it has groups, two decimals or a word such as "mil". A
  bare `4471` never is. `15.03` is, unless a label such as "Fecha" comes before it.
- An amount with no sign is only evidence if it has both groups and decimals, since `10.30` may be a
  time and `900.123.456` a tax number. The same goes for one that follows a label, or whose sign
  might be the next number's.
- A lone mark with three decimals, as in `$0.500`, is never evidence.
- An amount with one possible value keeps it, even if it goes against its currency's evidence.
- The first group may be long, or padded with zeros, so `$1500.000` and `$045.000` are ambiguous.
- An apostrophe, or an accent or a quote that's typed for one, may mark millions. `$1'500` is
  unreadable unless the Swiss convention is on.
- With the French convention on, one space before three digits joins them to the number. With it off,
  `$45 000` is one unreadable amount. Either way, so is the end of `Pedido 123 450,00 €`. No-break,
  thin and figure spaces count as spaces.
- A number from 1900 to 2099 is a year after `7 de enero`, `enero 7 de` or `January 7,`, even with a
  sign after it. No scale makes money of the end of a date, a time or a fraction, as in `1/2 millón`.
- A label such as "Pedido" covers a number up to three characters away, and a heading's padding
  counts as one. That number is still money if it has a sign before it, a scale, a name such as
  "pesos", both groups and decimals, or marks and a sign after it. "Total" or "Valor" before the
  label cancels it, as in "Total pedido 45.000".
- A heading starts with a label, within 256 bytes of the digits. An indent, a form feed or a byte
  order mark may come before it on its line. A no-break space counts as a space, and a tab with a
  space after it is as good as a tab.
- A sign between two numbers goes with the earlier one if the later is a date or a rate. Otherwise
  the first of these that applies decides.
  1. It goes with the one that it touches. Failing that, `$` goes with the later one.
  2. After a tab or two spaces, it goes with a number that's one space on.
  3. It goes with the earlier one if the later has a `$` and a space, or names another currency, or
     if the row ends in a sign. Where that end is over 256 bytes away, eight of the same sign will do.
  4. One space after a number, it stays there if a tab, a colon, a plus or a count such as
     "3 pedidos" follows.
  5. It goes with the number that looks like money, or the nearer, or the later.
- Brackets only make a negative if they hold nothing but the amount. A hyphen with a space after it
  is punctuation, unless it follows a `$`. So is one that's joined to a word, or that makes a range.
  A dash that touches an amount's end is a minus if a space, a bracket or punctuation follows.
- A scale has to be at most one space from its number. A "billón" is 10^12, and a "billion" 10^9.
  `M`, `MM` and "miles" make an amount unreadable, as writers don't agree on them.
- Numbers that are spelled out aren't found.
- An unknown sign of one or two capitals and a `$`, as in `HK$50`, makes an amount unreadable.
- An amount never spans lines, and its signs are within 253 bytes of its digits. It's scanned once
  its line has ended or 256 more bytes have arrived.
