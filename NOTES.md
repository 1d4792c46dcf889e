# Notes

## Open questions about the spec
- **Should a label reach over a sign in brackets?** It does, since such a sign must never make an
  amount. So `Invoice (USD): 250.00` and `Fee per order (USD): 3.50` give nothing, just as they do
  without the `(USD)`. Otherwise `Pedido (COP) 88.213` would be money.
- **Should `US $` need capitals?** Like `US$` it doesn't, so `pay us $45.000` is dollars.
- **Whose is the sign in `por pedido 4471 COP    45.000`?** It's the 4471's, as in
  `por hora 25000 COP    45.000`, so an order number that's written that way is money.
- **Should a sign that ends a column make evidence?** The dollars in `12.50 USD    45.000` settle
  nothing, since the date in `15.03 COP    45.000` mustn't.
- **Is `($45.000,ooCR)` negative?** Its `oo` doesn't end a word, so it's a positive `$45.000`.

## Rules that must always hold
1. An amount with two possible values is never guessed. It's settled by a decisive amount of the
   same currency in the same document, which is named, or else both values are reported.
2. Nothing from one document affects the next.
3. Every amount comes out once, in the order it was written across all currencies, even when the
   queue is full.
4. A value is exact. One that's too large is flagged and never wraps around, and a fraction of the
   smallest unit is never rounded away.
5. Where the chunks are cut changes nothing, and no input crashes the scanner, hangs it or makes it
   grow. README.md gives the limit on a document's size.
6. Dates and order numbers aren't reported as money, and never settle an amount. README.md gives
   the limit.
7. Padding on either side of a heading's colon changes nothing but byte positions.

## Other rules
- Currencies with the same code share their evidence, even if they're given different decimals.
- `$1.234` is ambiguous, though as a decimal it isn't whole centavos, since prices such as
  `US$3.459` a gallon are real.
- A number with no sign is an amount only if it has groups, two decimals or a word such as "mil". A
  bare `4471` never is. `15.03` is, unless a label such as "Fecha" comes before it.
- An amount with no sign is only evidence if it has both groups and decimals, since `10.30` may be a
  time and `900.123.456` a tax number. The same goes for one that a label covers, or whose only
  sign is in brackets or might be the next number's.
- A lone mark with three decimals, as in `$0.500`, is never evidence.
- An amount with one possible value keeps it, even if it goes against its currency's evidence.
- The first group may be long, or padded with zeros, so `$1500.000` and `$045.000` are ambiguous.
- An apostrophe, or an accent or a quote that's typed for one, may mark millions. `$1'500` is
  unreadable unless the Swiss convention is on.
- With the French convention on, one space before three digits joins them to the number. With it off,
  `$45 000` is one unreadable amount. Either way, so is the end of `Pedido 123 450,00 €`. No-break,
  thin and figure spaces count as spaces.
- If plain spaces make an amount unreadable and it has no sign before it, its bytes start at its
  last group. With no sign at all, a unit or an unclear scale after it makes it no amount.
- `,oo` and `.oo` don't end a number if a dot or a comma and more digits follow.
- A number from 1900 to 2099 is a year after `7 de enero`, `enero 7 de` or `January 7,`, even with a
  sign after it. No scale makes money of the end of a date, a time or a fraction, as in `1/2 millón`.
- A label such as "Pedido" covers a number up to three characters away, and a heading's padding
  counts as one after its colon and none before it. That number is still money if it has a sign
  before it, a scale, a name such as "pesos", both groups and decimals, or marks and a sign after
  it. "Total" or "Valor" before the label cancels it, as in "Total pedido 45.000". "Por" only acts
  on the label beside it, so `por pedido No. 4471 COP` gives nothing.
- A heading starts with a label, within 256 bytes of the digits. An indent, a form feed or a byte
  order mark may come before it on its line. A no-break space counts as a space, and a tab with a
  space after it is as good as a tab.
- A sign between two numbers goes with the earlier one if the later is a date or a rate. Otherwise
  the first of these that applies decides.
  1. It goes with the one that it touches. Failing that, `$` goes with the later one.
  2. After a tab or two spaces, it goes with a number that's one space on.
  3. It goes with the earlier one if the later has a `$` and a space, or names another currency, or
     if the row ends in a sign. Where that end is over 256 bytes away, eight of the same sign will do.
  4. One space after a number, it stays there if a tab, a colon, a plus or a count such as
     "3 pedidos" follows. So it does before two spaces, unless that number would be passed over as
     a date or an order number with no sign, like `07.01` and `Pedido 1.234`.
  5. It goes with the number that looks like money, or the nearer, or the later.
- Brackets only make a negative if they hold nothing but the amount and the marks that README.md
  gives. A sign may follow a closing mark, as in `($5.000= M/CTE)`, but not a bank's mark.
- A hyphen with a space after it is punctuation, unless it follows a `$`. So is one that's joined to
  a word, or that makes a range. A dash that touches an amount's end is a minus if a space, a
  bracket or punctuation follows.
- `($)` is a sign in brackets too, and so is a name such as `(dólares)` after a number. Blanks may
  be inside the brackets, or between them and a colon. Such a sign gives way to another after the
  amount if it follows a number that's no amount, as in `100 (USD) 400.000 (COP)`, or if a negative
  would be lost, as in `(USD) (5 EUR)`.
- `S/` isn't a sign before a letter, as in `S/N` and `S/IVA`. `S/.50` is fifty soles.
- A scale has to be at most one space from its number. A "billón" is 10^12, and a "billion" 10^9.
  `M`, `MM` and "miles" make an amount unreadable, as writers don't agree on them.
- Numbers that are spelled out aren't found.
- An unknown sign of one or two capitals and a `$`, as in `HK$50`, makes an amount unreadable.
- An amount never spans lines, and its signs are within 253 bytes of its digits. It's scanned once
  its line has ended or 256 more bytes have arrived.
