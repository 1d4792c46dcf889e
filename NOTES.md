# Notes
README.md says what a sign, a label, a mark and the other terms are.

## Rules that must always hold
1. An amount with two possible values is never guessed. It's settled by a decisive amount of the
   same currency in the same document, which is named, or else both values are reported.
2. Nothing from one document affects the next.
3. Every amount comes out once, in the order it was written across all currencies, even when the
   queue is full.
4. A value is exact. One that's too large is flagged and never wraps around, and a fraction of the
   smallest unit is never rounded away.
5. Where the chunks are cut changes nothing, and no input crashes the scanner, hangs it or makes it
   grow. README.md gives the limit on a document's size.
6. Dates and order numbers aren't reported as money, and never settle an amount. README.md gives
   the limits.
7. Padding on either side of a heading's colon, or between a sign and its colon, changes nothing but
   byte positions, while the heading or the sign is within reach.
8. Each money cell with a digit gives exactly one amount, within that cell, unless its whole row is
   reported unreadable.
9. Titles that have been replaced say nothing about any later cell.
10. A title's scale multiplies no amount outside its own column, and none in it twice.
11. Adding empty `$ -` cells to a row of amounts that each start with a sign changes nothing but
    byte positions. There are two exceptions.
    - `$45.000,00 USD 12` is USD 45,000 alone, but with a `$ -` before "USD" it's pesos and dollars.
    - `(USD) 12` is no amount, but `(USD) 12 $ -` is one, since a last `$ -` is no empty cell.

## Other rules

### Numbers and evidence
- Outside a money cell, a number with no sign is an amount only if it has groups, two decimals or a
  scale. A bare `4471` isn't. `15.03` is, unless a label such as "Fecha" comes before it. Such an
  amount is only evidence if it has both groups and decimals, since `10.30` may be a time and
  `900.123.456` a tax number. The same goes for one whose only sign might be the next number's, as
  in `12.50 USD    45.000`.
- `$1.234` is ambiguous, though as a decimal it isn't whole centavos, since prices such as
  `US$3.459` a gallon are real. The first group may be long, or padded with zeros, so `$1500.000`
  and `$045.000` are ambiguous too.
- A lone dot or comma with three decimals, as in `$0.500`, is never evidence.
- An amount with one possible value keeps it, even if it goes against its currency's evidence.
- Currencies with the same code share their evidence, even if they're given different decimals.
- An apostrophe, or an accent or a quote that's typed for one, may mark millions. `$1'500` is
  unreadable unless the Swiss convention is on.
- With the French convention on, one space before three digits joins them to the number, but not to
  one that a label covers. With it off, `$45 000` is one unreadable amount. Either way, so is the end
  of `Pedido 123 450,00 €`. If plain spaces make an amount unreadable and it has no sign before it,
  its bytes start at its last group. With no sign at all, a unit or an unclear scale after it makes
  it no amount.
- `,oo` and `.oo` don't end a number if a dot or a comma and more digits follow, or a letter does, so
  `($45.000,ooCR)` is a positive `$45.000`.

### Signs
- An unknown sign of one or two capitals and a `$`, as in `HK$50`, makes an amount unreadable.
- `S/` isn't a sign before a letter, as in `S/N` and `S/IVA`. `S/.50` is fifty soles.
- A leader may be padded like the colon that it stands for, so `USD. .... 5` is dollars. The dot of
  `S/.` counts as one of its four.
- A sign in brackets may be `($)`, or after a number a name such as `(dólares)`, with any blanks
  inside. It only cancels a label whose colon follows it, so `Pedido (COP) 88.213` and
  `Pedido: (COP) 88.213` give nothing. It gives way to another sign after the amount if it follows a
  number that's no amount, as in `100 (USD) 400.000 (COP)`, or if a negative would be lost, as in
  `(USD) (5 EUR)`. It can end a description like any other sign.
- The sign that ends a description may be a `$`, so the positions of `$    500 COP` leave it out.
  It's never one that's inside the amount's minus or brackets, as in `-$    500 COP` and
  `($    500 COP)`. For this rule, a row that ends in a name or a bare `$` doesn't end in a sign.
  Where its end is out of reach, eight of the same sign will do, if the earlier one is another.
- The word that makes a currency's name ordinary text starts with a letter, and the hyphen is a
  plain one, so `12.50    dólares 4471` is dollars.
- A sign between two numbers goes with the earlier one if the later is a date or a rate. Otherwise
  the first of these that applies decides.
  1. It goes with the one that it touches. Failing that, `$` goes with the later one.
  2. After a column break, it goes with a number that's one space on.
  3. It goes with the earlier one if the later has a `$` and a space, or names another currency, or
     if the row ends in a sign. Where that end is out of reach, eight of the same sign will do.
  4. One space after a number, it stays there if a tab, a colon, a leader, a plus or a count such as
     "3 pedidos" follows. So it does before two spaces, unless that number would be passed over as
     a date or an order number with no sign, like `07.01` and `Pedido 1.234`. The 4471 in
     `por pedido 4471 COP    45.000` keeps its sign, and is money.
  5. It goes with the number that looks like money, or the nearer, or the later.

### Negatives and empty cells
- Brackets only make a negative if they hold nothing but the amount and its marks. Inside them a
  sign may follow a closing mark, as in `($5.000= M/CTE)`, but not a bank's mark.
- A hyphen with a space after it is punctuation, unless it follows a `$`. So is one that's joined to
  a word, or that makes a range. A dash that touches an amount's end is a minus before a blank,
  a line's end, `)`, `;`, `|` or `"`, or a dot or a comma with no digit after it.
- An empty cell may have any blanks between its `$` and its dash, and its `$` may end a longer sign,
  as in `US$ - US$ 5`. A bare one makes no amount of the number before it unless they touch, so
  `Local 12 $ - $ 500` is only 500. A money cell that holds an empty one too is unreadable.

### Scales
- A scale has to be at most one space from its number. A "billón" is 10^12, and a "billion" 10^9.
- `M`, `MM` and "miles" make an amount unreadable, as writers don't agree on them. "Miles" is only a
  scale in a title, so `45 miles` is unreadable even under `Ventas (miles)`.
- Scales on both sides of a closing bracket make the amount unreadable, unless each is one word and
  the later is larger, as in `($5 mil) millones`.
- A title's scale multiplies both values of an ambiguous amount, before either is flagged as too
  large or as having a fraction. One that a title repeats counts once, and all of
  `por miles de millones` is ignored.

### Dates and labels
- A number from 1900 to 2099 is a year after `7 de enero`, `enero 7 de` or `January 7,`, even with a
  sign after it, but not after `7 de ene. de` or `January 7th,`. No scale makes money of the end of
  a date, a time or a fraction, as in `1/2 millón`.
- A label covers a number across up to three spaces, dots or colons, and a heading's padding counts
  as one after its colon and none before it. That number is still money if it has a sign before it,
  a scale, a name such as "pesos", both groups and decimals, or a dot or a comma and a sign after
  it. "Total" or "Valor" before the label cancels it, as in `Total pedido 45.000`. "Por" only acts
  on the label beside it, so `por pedido No. 4471 COP` gives nothing.
- A heading starts with a label. An indent, a form feed or a byte order mark may come before it on
  its line.

### Spaces and reach
- No-break, thin and figure spaces count as spaces, and a tab with a space after it is as good as a
  tab.
- An amount never spans lines. The reach is 256 bytes on either side of its digits, and its signs
  have to be within 253.
- An amount is scanned once its line has ended or 256 more bytes have arrived. With tables on, a
  line also waits until it has ended or is too long to be titles, or inside a table until it passes
  65,536 bytes.

### Tables
- A quote only opens at the start of a cell, and blanks just inside the quotes are dropped too. If
  more follows the closing quote, as in `"45"000`, the quotes are part of the cell. A cell with only
  blanks, quoted or not, is empty.
- A separator doesn't split titles from inside another's quoted cell, so `id,"valor; neto"` has
  commas. But in a table, one inside quotes is still in its line, so `"Bono, $5"` in a table of
  commas is a broken row, and no gap.
- A line without the separator is a gap even if it's long enough to be broken. A line of titles is
  never a gap, even `,valor`.
- A row's 4,096 bytes, and a broken row's positions, leave out its line end and a byte order mark.
  A broken row has no sign.
- A `$` makes a money title. Punctuation is no word, so `Moneda (ISO):` and `Moneda / Currency` are
  currency columns, but `Moneda ($)` is money.
- A title's or a row's currency reaches text and code cells, so `propina $2` is dollars in a row that
  says USD.
- A money cell may have `,oo`, a plus before the amount, and marks after it. `.50` reads as `$.50`.
  A dash or a bracket that makes no negative, as in `- 500` and `(500`, makes the cell unreadable.
- An unreadable money cell still has a currency, and any sign or name in it counts as its own.
