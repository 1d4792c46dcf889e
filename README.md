# spotter
Finds money amounts in streaming statement text. `$45.500` is 45,500 pesos to one partner and 45.50
to another, so it waits for a decisive amount of the same currency in the same document, such as
`$8.190,00`. If there's none, you get both values. Amounts come out in order, in the currency's
smallest unit, with their byte positions and the evidence that was used.

## Using it
Add it with `stet add PATH/TO/THIS/FOLDER finance/spotter`.

```stet
import finance/spotter { Amount, Scanner }

fn show(amount: Amount) {
  at = amount.span.start
  match amount.outcome {
    :certain(:exact(units)) => Console.print("{at}: {units} centavos")
    :settled(:exact(units), evidence) => {
      Console.print("{at}: {units} centavos, as byte {evidence.span.start} shows")
    }
    else => Console.print("{at}: please check {amount}")
  }
}

fn main() {
  var scanner = Scanner.new()
  for chunk in ["07.01.2027 Pedido 12.345 $45.5", "00\nComisión ($8.190,00)\nBono $5M\n"] {
    scanner.push(chunk, show)
  }

  // This ends the document. The next push starts another, with no evidence.
  if scanner.finish(show) is :conflict(_, _) { Console.print("check the settled amounts too") }
}
```
```text
25: 4550000 centavos, as byte 43 shows
43: -819000 centavos
60: please check COP unreadable
```

Chunks are UTF-8, and can be cut anywhere. For text that's already in memory, `spotter.scan(text)`
returns a list. To try it on files, build the demo:

    stet build demo/main.stet -o tmp/demo
    tmp/demo demo/bogota.txt demo/miami.txt

## What comes out
An `Amount` has a `span` of bytes, a `currency`, an `outcome` and `has_sign`. That's false for a
number that's only written like money, such as `1.234,56` in a column. Its currency is assumed, and
is printed in square brackets. An amount from a table's cell also has a `column`, counted from 1.

| Outcome | Meaning |
|-|-|
| `:certain(value)` | It can only be read one way. |
| `:settled(value, evidence)` | It had two values. The evidence has the decisive amount's span and style. |
| `:unsettled(both, reason)` | It has `both.decimal_comma` and `both.decimal_dot`. The reason is `:no_evidence`, `:queue_full` or `:conflict`. |
| `:unreadable` | It has a currency sign, but no sure reading, like `$1.23.456`, `$45 500` or `$5M`. Or it has no sign, but two decimals and spaces that no configured convention reads, like `1 234 567,89` or `2 450,00`. Or it has a small or unclear scale after its bracket, like `(45.000,00) Mil`. A table has more reasons, given below. |

| Value | Meaning |
|-|-|
| `:exact(n)` | n of the smallest unit. |
| `:between(n)` | More than n and less than n + 1. Read as a decimal, `$1.234` is `:between(123)`. |
| `:too_large` | More than 2^63 - 1 units from zero. |

Each currency has its own evidence, so `US$12.50` says nothing about `$45.000`, and a reason speaks
of the amount's own currency. Once a currency's evidence disagrees, its later ambiguous amounts get
both values, and earlier ones aren't recalled. All currencies share one queue, and when it's full
the oldest amount comes out with both values.

`finish` returns the document's verdict.

| Verdict | Meaning |
|-|-|
| `:conflict(first, second)` | The first conflict to arise in any currency. There may be more in others. |
| `:agreed(evidence)` | There's no conflict. It has the home currency's first evidence, or failing that the document's first. |
| `:no_evidence` | No currency has any. |

Check for a conflict, as amounts may have been settled before it showed.

## What it reads
| | Examples |
|-|-|
| Signs | `$500`, `US$12.50`, `COP 500`, `12,50 €`, `500 pesos`, `$500 pesos M/CTE`, `USD +12.50`, `US $5`, `S/. 50` |
| Signs in brackets | `Total (USD): 1,212.50`, `$9.99 (USD)` |
| Negatives | `($500)`, `$ (500)`, `(500) COP`, `-$500`, `$-500`, `500,00-`, `($500=)`, `($500.-)`, `($500 DB)` |
| Zero cents | `$45.000,oo`, `$1,500.oo USD` |
| Bank marks | `45.000,00CR`, `$12.000db`, `500,00 DR` |
| Thousands and more | `$50 mil`, `$50k`, `1,5 millones de pesos`, `$2 mil millones`, `$1'234.567` |
| Passed over | `07.01.2027`, `2027-01-07`, `10:30`, `Pedido No. 12.345`, `#4471`, `NIT 900.123.456-7`, `19,00 %`, `2,50 kg` |

The default currencies are COP, USD, EUR, ARS, AUD, BRL, CAD, CHF, CLP, CNY, CRC, GBP, JPY, MXN, PEN
and UYU. `PEN`, `S/`, `S/.`, `US $` and `U.S. $` count only in capitals. A sign that's alone in
brackets names the amount beside it, which then `has_sign`. Between a label and its colon it cancels
the label, as in `Invoice (USD): 250.00`. Otherwise it never makes an amount, or evidence, of a
number that wouldn't be one without it, so `Ventas 2027 (COP)` gives nothing. A sign other than `$`
that ends a column stays in it, as in `500 USD    45.000`.

A column break is a tab, or two or more spaces. After one, a currency's name is ordinary text if one
space or a hyphen joins it to a word that's neither a currency nor a bank mark. So
`$45.000,00    DOLLAR CITY` is pesos, while `7.25    dólares CR` and `30.25    USD wire fee` are
dollars. "Dólares americanos" and "dólares estadounidenses" are names of USD.

A sign with a column break after it, and no colon or leader, is ordinary text if the amount has its
own code or symbol at most one space after it. So `Compra de USD    $4.850.000,00 COP` is pesos. A
bare `$`, a sign in brackets or a name after the amount won't do, so `MXN    1,500.50 pesos` is
Mexican. Nor will a sign that the next amount takes, as in `USD    1,212.50 COP    45.000,00`,
unless the row ends in a sign.

Dots, spaces or tabs between a sign and its colon change nothing but byte positions, as in
`Total USD   : 1,212.50`. With no colon, a leader of four or more dots in a row stands for it, as in
`Total USD ........ 30.25`.

A `$` and a dash are an empty cell if a space follows, and then another sign or a bracketed amount
with its own sign. It gives no amount and is no part of the next, so `$ - $ 45.000,00` is positive.
`$ - 45.000,00` and `$ -$ 45.000,00` are negative.

A scale of a million or more, at most one space after a negative's closing bracket, reads as it
would inside, so `US$(1.2) million` is USD -1,200,000. Any other scale there makes the amount
unreadable, as in `($45.000,00) Mil Sabores`. The amount's positions include the scale. Outside a
money cell it makes no amount of a number that wouldn't be one without it, so
`Ventas (2027) millones` gives nothing.

`,oo` and `.oo` are read as `,00` and `.00`. If no configured convention reads that, as with
`$45.000.oo`, the number is read without them. Its byte positions include them either way.

When the whole word CR, DB or DR, in any case, touches a number's last digit, the number is read as
it would be with a space there. The letters never change its sign, since that depends on whose
account it is. Brackets still make a negative if such a word is at most one space after the amount,
or if `=`, `.-` or `,-` touches its digits. Only then do its byte positions include those marks.

A heading is one or more labels and a colon, with only linking words, dots and single spaces among
them, like `NIT:`, `Factura No.:` or `Número de pedido:`. It's first on its line, or follows a tab
or two spaces. Within 256 bytes, any dots, spaces or tabs may come before its colon, and however
many spaces or tabs follow it, the number is read as if there were one space. A label one space
after "por" or "per" doesn't cover a number that has its own sign after it, so
`Tarifa por hora 25000 COP` is money. NOTES.md has the finer rules.

`Scanner.new` and `scan` take a `Config`, as in `Config { home: spotter.usd, queue_capacity: 64 }`.

| Field | Default | |
|-|-|-|
| `conventions` | `[:colombian, :english]` | 1.234,56 and 1,234.56. There are also `:french` (1 234,56) and `:swiss` (1'234.56). |
| `queue_capacity` | 1024 | How many amounts can wait. |
| `home` | `spotter.cop` | The currency of `$`, and of an amount with no sign. |
| `finds_unsigned` | true | Whether to report amounts with no sign. |
| `words` | Spanish and English, in src/config.stet | Signs, scales, labels and units. Add or redefine one with `config.words.push(Word { text: "M", meaning: :scale(6) })`. A word matches in any case, unless it has `needs_capitals: true`. |
| `reads_tables` | false | Whether to read spreadsheet exports by their column titles. |
| `code_titles`, `money_titles` | The words of rules 2 and 5 below | Add one with `config.money_titles.push("flete")`. |

## Tables
With `Config { reads_tables: true }`, or the demo's `--tables`, an export is read by its titles.

    $ cat demo/pedidos.csv
    fecha,order_id,valor,fee_usd
    2027-01-07,4471,45000.00,1.50
    2027-01-08,4472,"12,500",
    $ tmp/demo --tables demo/pedidos.csv
    demo/pedidos.csv
      45..53  [COP] 45000.00  column 3
      54..58  USD 1.50  column 4
      76..82  [COP] 12500.00 (evidence at 45..53)  column 3
      It's written with a decimal_dot.

A line's separator is the first of tab, `;`, `|` and comma that splits it. It starts a table if it
has 2 to 64 cells, a money title, no amount as plain text, and a letter in each cell that has a
digit. It doesn't if its last cell is empty and only one cell has text, like the report's name in
`Liquidación de ventas;;`.

Cells may be quoted as in CSV. A blank line ends the table, but where tabs are the separator, one
that has a tab is an empty row. A line without the separator is plain text. A row with the wrong
number of cells, an unclosed quote or over 4,096 bytes is broken. If it has a digit, it's one
unreadable amount with no column, and the table goes on.

A line in a table is a gap if it lacks the separator, or is an unbroken row with text in at most one
cell, like `;` or `Devoluciones;`. If the line just after a gap would start a table, it does. Its
separator and titles replace the old ones, and the document's evidence is kept. But that line stays
a row if, by the old titles, it's unbroken and has a money cell with a digit, or with text but no
letter, like `$ -`.

A title's whole words match in any case, unless they need capitals, and `_` parts words. The word
after "por" or "per" is ignored. The first rule that applies decides.

| | The title has | Its cells hold |
|-|-|-|
| 1 | "Moneda", "divisa" or "currency", and no other words but tipo, de, código, codigo, code and ISO | A currency |
| 2 | A unit such as `%`, or cantidad, quantity, fecha, date or ID | Codes |
| 3 | A currency's sign or name, or a word like "total" or "valor" | Money |
| 4 | A label, like "pedido" | Codes |
| 5 | Precio, tarifa, comisión, propina, descuento, ventas, IVA, neto, débito, crédito, price, fee, tip, tax, gross, net, debit or credit, accents optional | Money |
| 6 | Anything else | Text |

A money cell that holds one number, with nothing but its signs, scale, brackets and marks, is an
amount, even with `finds_unsigned` off. With no sign it's read as if it had a `$`, so it can be
evidence. Any other money cell with a digit is one unreadable amount. A text cell reads as a line by
itself would, and so does a code cell, but without unsigned amounts. A currency cell gives no amount.

An amount's currency is its own, else its title's, else that of its row's currency cells, else the
home currency. A bare `$` or an empty cell names none. One that a title or a row names `has_sign`. If
the source that decides names two currencies, or is a currency cell with anything but a configured
sign or name, the amount is unreadable, in the home currency.

A money title with one of these words has a scale, so `45` under `Ventas (millones)` is 45 million.
A phrase counts as one word, and one hyphen or any number of spaces of any kind may part its words.
They don't change a column's kind, and `Config` doesn't change them.

| Words | Scale |
|-|-|
| miles, thousands | 1,000 |
| millones, millions | 1,000,000 |
| miles de millones, mil millones, billions | 1,000,000,000 |
| billones | 1,000,000,000,000 |

Each amount in that column is multiplied, whatever its currency. A cell's own scale counts once if
it's the title's, like `45 mil` under `Ventas (miles)`, and any other makes the cell unreadable. If
a money title has two different scales, or "MM", each of its cells with a digit is unreadable.

## Limits
- An unknown or distant currency counts as the home currency, and can settle it. `$50.25 NZD`, or
  `1,212.50` under a title of USD that isn't a table's, settles `$45.000` as 45.
- `12.50 USD $45.000` gives USD to the later number.
- A merchant one space after an amount still names its currency, so `$45.000,00 DOLLAR CITY` is
  dollars. And a real name is lost if it starts a column of words, as in `99.50    dólares netos`.
- A description still names the currency of an amount with no code or symbol of its own, so
  `Compra de USD    $4.850.000,00` is dollars. So it is if "pesos" follows, or if a later number
  takes the code, as in `Compra de USD    $4.850.000,00 COP    4471`.
- A sign is lost before `=`, a hyphen with spaces, asterisks, a few dots, or dots after its colon.
  So `Total USD = 1,212.50`, `US$*****1,212.50` and `Total USD: ........ 1,212.50` are pesos.
- `Pérdida (45) millones de pesos` gives nothing, since `(45)` alone is no amount.
- A label in a sentence can hide an unsigned amount, as in `Comisión por pedido 4.500`, or miss an
  account number, as in `Saldo cuenta 123.456.789`.
- A date or an order number that no label covers, as in a column of plain text, can still be taken
  for money. So can one in a text cell, or under a money title.
- `2 millones 500 mil` is two amounts.
- Outside a table, the comma in `4471,45000.50` is read as part of a number.
- Columns that are lined up with spaces aren't tables.
- Cells can't span lines.
- Rows after a blank line that ends a table need new titles.
- Titles with no gap before them are a row, or plain text if they lack the separator. A broken row
  that has the separator is no gap, even `;` under three titles.
- A row such as `Descuento;N/A` just after a gap is taken for titles. So is prose that looks like
  titles, and the old table's rows after it are then plain text if they lack its separator.
- Titles after a gap are taken for a row if one like `Ventas 2027` or `€` falls in an old money
  column, and the number of columns is the same. The rows below keep the old currency and scale.
- A title's words can mislead. `Peso` is money, and `Total pedidos` is codes. So can prose that looks
  like titles: `Hola, este es el total` starts a table, and the lines with a comma that follow it are
  then rows.
- Only the words above scale a column: not "mil" alone, "million", "k" or "M", and not a caption
  such as `Cifras en miles` above the titles. A phrase can't have both a hyphen and spaces between
  two words, so `mil - millones` is taken for millions.
- The English "miles" is taken for thousands, as in `Fee for extra miles`.
- A title like `Ventas 2027 millones` is an amount as plain text, so its line starts no table.
  `Ventas 2027 (millones)` does.
- A report's name can still start a table if it's in the last cell, or if a second cell has text, as
  in `Ventas;enero;`. So can `Ventas | enero,,`, whose separator is `|`.
- In a table, a line of over 65,536 bytes is a broken row even without the separator.

These are known bugs, and none comes with a warning.
- A sign after a mark or a `$` is lost. `Abono 1,212.50 CR USD` and `12.50 $ USD` are pesos, and can
  settle them. `Total 500,- €` gives nothing.
- Part of a date can take the next amount's sign, even after a label.
  `Fecha: 7 de ene. de 2027 USD    1,245.50` is USD 2,027 and COP 1,245.50.
- An abbreviation's last dot cancels a negative, so `($45.000,00 M/CTE.)` is positive.
- The last dot of a spaced leader is a decimal point, and evidence. `Total . . . . .45000 COP` is
  0.45.
- A whole amount vanishes before a month, a slash or a range if a space follows its sign, as in
  `Hosting US$ 20 enero`.
- "Saldo" or "total" in the column before cancels a heading, so
  `Certificado de saldo        Cuenta: 123.456.789` is money.
- A label doesn't reach across a dash, a bracket or `=`, so `Cuenta - 123.456.789` and
  `Factura (12.345)` are money.
- With the French convention on, the end of a labeled number is money. `NIT: 900 123 456` is
  123,456.
- A trailing minus is lost before most brackets and punctuation, so `45.000,00-*` is positive.
- An unsigned amount vanishes before a merchant whose first letter is a unit, as in
  `45.000,00 H&M BOGOTA`.

## What's proved
These hold of the real `push` and `finish`, for any bytes and any `Config`, with tables on or off
(src/proved.stet).
- Where the chunks are cut changes no amount and no verdict, and nor does an earlier document.
- Every amount that's found comes out once, in the order of its bytes, whatever the queue's size.
  No two overlap.
- An ambiguous amount comes out with both values, or with the one that a decisive amount of the same
  currency in the same document shows. It's only left unsettled for the reason that it gives, and
  nothing that's written after its currency's evidence has disagreed is settled. Two currencies are
  the same exactly when their codes are.
- The verdict is the one in the table above. It's a conflict exactly when two decisive amounts of
  one currency disagree.
- They never allocate, hang or crash, though your closure may. The one exception is a panic when a
  document passes 2^56 bytes (72 petabytes).

These hold of reading a number that's found to be an amount (src/written.stet and `Grammar.amount`).
They start from the signs, labels, brackets, scales and `oo` that were found beside it. Finding
those is only tested, so an amount can still be missed, or have the wrong currency, sign or size.
- Unless it's reported as unreadable, it has two values exactly when two configured conventions put
  its decimal point in different places, and it has the value of each convention that accepts it.
  An `oo` counts as two zeros exactly when a configured convention reads that.
- It's only evidence for a style if the other style can't read it.
- Unless it has both groups and decimals, evidence needs `has_sign` or a money cell, and can't be
  covered by a label. A label after "por" or "per" is the exception, so `por hora 12.50 COP` can be
  evidence.
- If its dots and commas show a style, it's evidence or unreadable whenever it has both groups and
  decimals, or a sign before it that isn't alone in brackets. `0.500` shows no style.
- It's scaled once, by its title's scale or else its own, and is given in its currency's smallest
  unit. It's unreadable if those scales differ, or if the title's is unclear. Its own includes one
  after a negative's closing bracket, and it's unreadable if that's unclear or less than a million.
- However many digits it has, its value is exact, or is flagged as too large or as having a fraction
  exactly when it is.
- A minus before it, as in `-$500`, makes it negative. It's never negative without such a minus, an
  opening bracket or a dash later on its line. That `($500)` and `500,00-` are negative is only tested.
- In plain text, a number is always reported if a sign was found touching its first digit, as in
  `$500`. That doesn't cover `$ 500`, `500 COP` or a sign that's alone in brackets.

These hold of the separate steps that read a table (src/proofs/table.stet and src/scaling.stet).
Joining the steps is only tested: that `push` reads every cell of every row, gives each its own
title's scale and plain text none, and passes on each amount as it was read. So is finding the
cells, the broken rows, the gaps and the titles, with their scales.
- In an unbroken row, a money cell gives exactly one amount if it has a digit, and otherwise none.
  The amount is within that cell, and has its column's number.
- An unbroken row with a digit in a money cell is never taken for titles, even after a gap.
- New titles replace all of the old ones and the separator, and depend only on their own line.
- Only a money title has a scale. It changes nothing in the row's other cells, and in its own it
  leaves the amount's positions, currency and `has_sign` alone.

`stet add` lists three calls of `panic`. One is that limit on a document, one is in `Scanner.new`
for gigabytes of `words`, and one is for an unknown currency, which is proved not to happen.

## What's only tested
The proofs stop at recognizing the text around a number. A scanner that saw no sign, and took no
number for money, would pass them all. So these are only tested:
- Which numbers are amounts, and how much of the text beside them their positions cover. That
  includes passing over dates and order numbers, headings and their padding, labels after "por",
  bank marks, finding `oo`, and the shortcut that skips whole numbers with no sign nearby.
- That padding a sign's colon, or adding empty cells, changes only byte positions. Also when a
  merchant's name or a description's sign is ordinary text, and that a scale after a bracket makes
  no new amount.
- When a sign in brackets cancels a label, and that it otherwise makes no amount and no evidence.
- Which lines are titles, gaps or broken rows, how they're split, and what a title means. That
  includes when titles are replaced. Also which money cells are readable, that a broken row with a
  digit is reported, and that a title's or a row's currency makes no amount and no evidence in a
  text or a code cell.
- Finding a word, what each default word means, which currency an amount is in, and which dashes
  and brackets make it negative.
- Whether the text beside a number makes it unreadable, and whether a sign after it makes it
  evidence.
- How soon an amount comes out, printing one, and the short wrapper `spotter.scan`.

The tests use examples, plain versions, made-up statements and exports with known amounts, random
text, two documents of over 4 GiB, and a new program that adds the package and runs the first example.
That last one takes over a minute, so run it by hand from this folder, as `slow/importer.sh`.

## Speed
On one core, bench/main.stet scans a dense statement at about 100 MB/s, or 1.5 million lines a
second, and prose at over 10 GB/s. The slowest text that it tries, `5 USD 5 USD …` with no line
breaks, goes at 4 MB/s. Cut into lines of some 40 amounts, that text goes at 2 MB/s, and a line of
`USD  5 COP  5 …` at 1.5 MB/s.

With tables on, an export goes at about 50 MB/s. Each line outside a table or after a gap is tried as
titles, so the dense statement, or prose with a comma on each line, goes at about 75 MB/s.
