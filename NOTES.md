# Notes
README.md says what a sign, a label, a mark and the other terms are.

## Rules that must always hold
1. An amount with two possible values is never guessed. It's settled by a decisive amount of the
   same currency in the same document, which is named, or else both values are reported.
2. Nothing from one document affects the next.
3. Every amount comes out once, in the order it was written across all currencies, even when the
   queue is full.
4. A value is exact. One that's too large is flagged and never wraps around, and a fraction of the
   smallest unit is never rounded away.
5. Where the chunks are cut changes nothing, and no input crashes the scanner, hangs it or makes it
   grow. README.md gives the limit on a document's size.
6. Dates and order numbers aren't reported as money, and never settle an amount. README.md gives
   the limits.
7. Padding on either side of a heading's colon, or between a sign and its colon, changes nothing but
   byte positions, while the heading or the sign is within reach.
8. Each money cell with a digit gives exactly one amount, within that cell, unless its whole row is
   reported unreadable.
9. Titles that have been replaced say nothing about any later cell.
10. A title's scale multiplies no amount outside its own column, and none in it twice.
11. Adding empty `$ -` cells to a row of amounts that each start with a sign changes nothing but
    byte positions. There are two exceptions.
    - `$45.000,00 USD 12` is USD 45,000 alone, but with a `$ -` before "USD" it's pesos and dollars.
    - `(USD) 12` is no amount, but `(USD) 12 $ -` is one, since a last `$ -` is no empty cell.

## Other rules

### Numbers and evidence
- Outside a money cell, a number with no sign is an amount only if it has groups, two decimals or a
  scale. A bare `4471` isn't. `15.03` is, unless a label such as "Fecha" comes before it. Such an
  amount is only evidence if it has both groups and decimals, since `10.30` may be a time and
  `900.123.456` a tax number. The same goes for one whose only sign might be the next number's, as
  in `12.50 USD    45.000`.
- `$1.234` is ambiguous, though as a decimal it isn't whole centavos, since prices such as
  `US$3.459` a gallon are real. The first group may be long, or padded with zeros, so `$1500.000`
  and `$045.000` are ambiguous too.
- A lone dot or comma with three decimals, as in `$0.500`, is never evidence.
- An amount with one possible value keeps it, even if it goes against its currency's evidence.
- Currencies with the same code share their evidence, even if they're given different decimals.
- An apostrophe, or an accent or a quote that's typed for one, may mark millions. `$1'500` is
  unreadable unless the Swiss convention is on.
- A number with no sign is reported as unreadable if it has two decimals and spaces that no
  configured convention reads, like `1 234 567,89`.
- With the French convention on, one space before three digits joins them to the number, but not to
  one that a label covers. With it off, `$45 000` is one unreadable amount. Either way, so is the
  end of `Pedido 123 450,00 €`. If plain spaces make an amount unreadable and it has no sign before
  it, its bytes start at its last group. With no sign at all, a unit or an unclear scale after it
  makes it no amount.
- `,oo` and `.oo` are read as `,00` and `.00`. If no configured convention reads that, as with
  `$45.000.oo`, the number is read without them, though its positions include them. They don't end a
  number if a dot or a comma and more digits follow, or a letter does, so `($45.000,ooCR)` is a
  positive `$45.000`.

### Signs
- An unknown sign of one or two capitals and a `$`, as in `HK$50`, makes an amount unreadable.
- `S/` isn't a sign before a letter, as in `S/N` and `S/IVA`. `S/.50` is fifty soles.
- Dots, spaces or tabs may pad a sign's colon. With no colon, a leader of four or more dots in a row
  stands for it, and may be padded too, so `USD. .... 5` is dollars. The dot of `S/.` counts as one
  of the four.
- A sign in brackets gives the amount beside it `has_sign`. It may be `($)`, or after a number a
  name such as `(dólares)`, with any blanks inside. Between a label and its colon it cancels the
  label, so `Invoice (USD): 250.00` is money, while `Pedido (COP) 88.213` and `Pedido: (COP) 88.213`
  give nothing. It gives way to another sign after the amount if it follows a number that's no
  amount, as in `100 (USD) 400.000 (COP)`, or if a negative would be lost, as in `(USD) (5 EUR)`.
- A sign only ends a description if it has a column break after it, and no colon or leader, and the
  amount has its own code or symbol at most one space after it.
  - The description's sign may be in brackets or a `$`, so the positions of `$    500 COP` leave out
    the `$`. It's never inside the amount's minus or brackets, as in `-$    500 COP`.
  - A bare `$`, a sign in brackets or a name after the amount won't do, so `MXN    1,500.50 pesos`
    is Mexican. Nor will a sign that the next amount takes, as in
    `USD    1,212.50 COP    45.000,00`, unless the row ends in a sign that isn't a bare `$`. Where
    its end is out of reach, eight of the same sign will do, if the description's is another.
- After a column break, a name is ordinary text if one space or a plain hyphen joins it to a word
  that starts with a letter, and is neither a currency nor a bank's mark. So `7.25    dólares CR`,
  `12.50    dólares 4471` and `30.25    USD wire fee` are dollars.
- A sign between two numbers goes with the earlier one if the later is a date or a rate. Otherwise
  the first of these that applies decides.
  1. It goes with the one that it touches. Failing that, `$` goes with the later one.
  2. After a column break, it goes with a number that's one space on.
  3. It goes with the earlier one if the later has a `$` and a space, or names another currency, or
     if the row ends in a sign. Where that end is out of reach, eight of the same sign will do.
  4. One space after a number, it stays there if a tab, a colon, a leader, a plus or a count such as
     "3 pedidos" follows. So it does before two spaces, unless that number would be passed over as
     a date or an order number with no sign, like `07.01` and `Pedido 1.234`. The 4471 in
     `por pedido 4471 COP    45.000` keeps its sign, and is money.
  5. It goes with the number that looks like money, or the nearer, or the later.

### Negatives and empty cells
- A number that a bank's mark touches, in any case, is read as it would be with a space between.
- Brackets only make a negative if they hold nothing but the amount, a closing mark that touches its
  digits, and a bank's mark at most one space on. Only then do its positions include those marks.
  Inside them a sign may follow a closing mark, as in `($5.000= M/CTE)`, but not a bank's mark.
- A hyphen with a space after it is punctuation, unless it follows a `$`. So is one that's joined to
  a word, or that makes a range. A dash that touches an amount's end is a minus before a blank,
  a line's end, `)`, `;`, `|` or `"`, or a dot or a comma with no digit after it.
- A `$` and a dash are an empty cell if a space follows, and then another sign or a bracketed amount
  with its own sign. So `$ - 45.000,00` and `$ -$ 45.000,00` are negative. It may have any blanks
  between its `$` and its dash, and its `$` may end a longer sign, as in `US$ - US$ 5`. A bare one
  makes no amount of the number before it unless they touch, so `Local 12 $ - $ 500` is only 500. A
  money cell that holds an empty one too is unreadable.

### Scales
- A scale has to be at most one space from its number. A "billón" is 10^12, and a "billion" 10^9.
- `M`, `MM` and "miles" make an amount unreadable, as writers don't agree on them. "Miles" is only a
  scale in a title, so `45 miles` is unreadable even under `Ventas (miles)`.
- A scale of a million or more, at most one space after a negative's closing bracket, reads as it
  would inside. Any other there makes the amount unreadable, and its positions include the scale
  either way. Outside a money cell it makes no amount of a number, as in `Ventas (2027) millones`.
  Scales on both sides of the bracket make the amount unreadable, unless each is one word and the
  later is larger, as in `($5 mil) millones`.
- A title's scale multiplies any currency, and both values of an ambiguous amount before either is
  flagged as too large or as having a fraction. It counts once if the title or a cell repeats it.
  One hyphen or any spaces may part the words of its phrase, and all of `por miles de millones` is
  ignored. A title's scales don't decide what its column holds, and `Config` doesn't change them.

### Dates and labels
- A number from 1900 to 2099 is a year after `7 de enero`, `enero 7 de` or `January 7,`, even with a
  sign after it, but not after `7 de ene. de` or `January 7th,`. No scale makes money of the end of
  a date, a time or a fraction, as in `1/2 millón`.
- A label covers a number across up to three spaces, dots or colons, and a heading's padding counts
  as one after its colon and none before it. That number is still money if it has a sign before it,
  a scale, a name such as "pesos", both groups and decimals, or a dot or a comma and a sign after
  it. "Total" or "Valor" before the label cancels it, as in `Total pedido 45.000`. A label one space
  after "por" or "per" doesn't cover a number with its own sign after it, so
  `Tarifa por hora 25000 COP` is money, though `por pedido No. 4471 COP` gives nothing.
- A heading is one or more labels and a colon, with only linking words, dots and single spaces among
  them, like `Número de pedido:`. It starts with a label, first on its line or after a column break.
  An indent, a form feed or a byte order mark may come before it. Dots, spaces or tabs may pad it
  before its colon, and spaces or tabs after.

### Spaces and reach
- No-break, thin and figure spaces count as spaces, and a tab with a space after it is as good as a
  tab.
- An amount never spans lines. The reach is 256 bytes on either side of its digits, and its signs
  have to be within 253.
- An amount is scanned once its line has ended or 256 more bytes have arrived. With tables on, a
  line also waits until it has ended or is too long to be titles, or inside a table until it passes
  65,536 bytes.

### Tables
- A quote only opens at the start of a cell, and blanks just inside the quotes are dropped too. If
  more follows the closing quote, as in `"45"000`, the quotes are part of the cell. A cell with only
  blanks, quoted or not, is empty.
- A separator doesn't split titles from inside another's quoted cell, so `id,"valor; neto"` has
  commas. But in a table, one inside quotes is still in its line, so `"Bono, $5"` in a table of
  commas is a broken row, and no gap.
- Titles need a letter in each cell that has a digit. A line isn't titles if its last cell is empty
  and only one cell has text, like the report's name in `Liquidación de ventas;;`.
- Where tabs are the separator, a blank line that has one is an empty row, and ends no table.
- A line without the separator is a gap even if it's long enough to be broken. A line of titles is
  never a gap, even `,valor`.
- Titles after a gap replace the old titles and separator, and the document's evidence is kept. But
  the line stays a row if, by the old titles, it's unbroken and has a money cell with a digit, or
  with text but no letter, like `$ -`.
- A row's 4,096 bytes, and a broken row's positions, leave out its line end and a byte order mark.
  A broken row has no sign.
- A title's whole words match in any case, unless they need capitals, and `_` parts words. The word
  after "por" or "per" is ignored.
- A `$` makes a money title. Punctuation is no word, so `Moneda (ISO):` and `Moneda / Currency` are
  currency columns, but `Moneda ($)` is money.
- A bare `$` or an empty cell names no currency. One that a title or a row names gives `has_sign`,
  and reaches text and code cells without making an amount or evidence there. So `propina $2` is
  dollars in a row that says USD. If the source that decides names two currencies, or is a currency
  cell with anything but a configured sign or name, the amount is unreadable, in the home currency.
- A money cell may have `,oo`, a plus before the amount, and marks after it. `.50` reads as `$.50`.
  A dash or a bracket that makes no negative, as in `- 500` and `(500`, makes the cell unreadable.
- An unreadable money cell still has a currency, and any sign or name in it counts as its own.
