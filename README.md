# spotter
Spotter is a package that finds the money amounts in statements, for programs that get them from
partners who write numbers in different ways.

`$45.500` is 45,500 pesos to one partner and 45.50 to another, and spotter doesn't guess. It waits
for an amount of the same currency in the same document that can only be read one way, such as
`$8.190,00`, and uses that as evidence. If there's none, you get both values. Amounts come out in
order, as whole numbers of the currency's smallest unit, with their byte positions and their
evidence.

## Using it
Add it to your program with `stet add PATH/TO/THIS/FOLDER finance/spotter`. Give a `Scanner` each
chunk of a document with `push`, and end the document with `finish`.

```stet
import finance/spotter { Amount, Scanner }

fn show(amount: Amount) {
  at = amount.span.start
  match amount.outcome {
    :certain(:exact(units)) => Console.print("{at}: {units} centavos")
    :settled(:exact(units), evidence) => {
      Console.print("{at}: {units} centavos, as byte {evidence.span.start} shows")
    }
    else => Console.print("{at}: please check {amount}")
  }
}

fn main() {
  var scanner = Scanner.new()
  for chunk in ["07.01.2027 Pedido 12.345 $45.5", "00\nComisión ($8.190,00)\nBono $5M\n"] {
    scanner.push(chunk, show)
  }

  // This ends the document. The next push starts another, with no evidence.
  if scanner.finish(show) is :conflict(_, _) { Console.print("check the settled amounts too") }
}
```
It passes over the date and the order number, and prints this.
```text
25: 4550000 centavos, as byte 43 shows
43: -819000 centavos
60: please check COP unreadable
```

Chunks are UTF-8, and can be cut anywhere. For text that's already in memory, `spotter.scan(text)`
returns the amounts as a list. To try it on files, build the demo in this folder.

    stet build demo/main.stet -o tmp/demo
    tmp/demo demo/bogota.txt demo/miami.txt

Read [the limits](#limits) before you rely on it, since some text gives a wrong answer with no
warning.

## Terms
| Term | Meaning |
|-|-|
| Sign | A currency's symbol or code, such as `$`, `US$` or `COP`. It's never a plus or a minus. |
| Name | A currency in words, such as "pesos". It does a sign's job, but only after a number. |
| Home currency | The currency of a bare `$`, and of an amount with no sign. It's COP unless you change it. |
| Scale | A word that multiplies a number, such as "mil" or "millones". |
| Label | A word that says that the next number isn't money, such as "Pedido", "NIT" or "Fecha". |
| Mark | What's written just after an amount: a bank's CR, DB or DR, or a closing `=`, `.-` or `,-`. |
| Convention | A way to write numbers, such as 1.234,56. Its style is a decimal comma or a decimal dot. |
| Decisive | An amount is decisive if it shows its writer's style, and so can be evidence. |
| Column break | A tab, or two or more spaces. |

## What comes out
An `Amount` has a `span` of bytes, a `currency` and an `outcome`. Its `has_sign` is false if it's
only written like money, as `1.234,56` is. The currency is then assumed, and is printed in square
brackets. An amount from a table's cell also has a `column`, counted from 1.

| Outcome | Meaning |
|-|-|
| `:certain(value)` | It can only be read one way. |
| `:settled(value, evidence)` | It had two values. The evidence has the decisive amount's span and style. |
| `:unsettled(both, reason)` | It has `both.decimal_comma` and `both.decimal_dot`. The reason is `:no_evidence`, `:queue_full` or `:conflict`. |
| `:unreadable` | It seems to be money, but has no sure reading, like `$1.23.456`, `$45 500`, `$5M`, `2 450,00` or `(45.000,00) Mil`. |

| Value | Meaning |
|-|-|
| `:exact(n)` | It's n of the smallest unit. |
| `:between(n)` | It's more than n and less than n + 1. Read as a decimal, `$1.234` is `:between(123)`. |
| `:too_large` | It's more than 2^63 - 1 units from zero. |

Each currency has its own evidence, so `US$12.50` says nothing about `$45.000`. Once a currency's
evidence disagrees, its later ambiguous amounts get both values. All currencies wait in one queue,
and when that's full the oldest amount comes out with both values.

`finish` returns the document's verdict. Check it for a conflict, since amounts that were settled
before that showed aren't recalled.

| Verdict | Meaning |
|-|-|
| `:conflict(first, second)` | These are the first two amounts to disagree in any one currency. |
| `:agreed(evidence)` | There's no conflict. This is the home currency's first evidence, or else the document's first. |
| `:no_evidence` | No currency has any evidence. |

## What's proved
These hold of the real `push` and `finish`, for any bytes and any settings (src/proved.stet).
- Where the chunks are cut changes no amount and no verdict, and nor does an earlier document.
- Every amount that's found comes out once, in the order of its bytes, whatever the queue's size.
  No two overlap.
- An ambiguous amount comes out with both values, or with the one that a decisive amount of the same
  currency in the same document shows. It's only left unsettled for the reason that it gives, and
  nothing that's written after its currency's evidence has disagreed is settled. Two currencies are
  the same exactly when their codes are.
- The verdict is the one in the table above. It's a conflict exactly when two decisive amounts of
  one currency disagree.
- They never allocate, hang or crash, though your closure may. The one exception is a panic when a
  document passes 2^56 bytes (72 petabytes).

These hold of reading a number that's found to be an amount (src/amount.stet and src/written.stet).
They start from the signs, minuses, labels, brackets, scales and `,oo` that were found beside it.
- Unless it's unreadable, it has two values exactly when two configured conventions put its decimal
  point in different places, and it has the value of each convention that accepts it. A `,oo` counts
  as two zeros exactly when a configured convention reads that.
- However many digits it has, its value is exact, or is flagged as too large or as having a fraction
  exactly when it is.
- It's only evidence for a style if the other style can't read it. Unless it has both groups and
  decimals, it also needs `has_sign` or a money cell, and no label but one after "por" or "per".
- If its dots and commas show a style, it's evidence or unreadable whenever it has both groups and
  decimals, or a sign before it that isn't alone in brackets. `0.500` shows no style.
- It's scaled once, by its column's title or else its own scale, into its currency's smallest unit.
  It's unreadable if those scales differ or the title's is unclear, or if a scale after its closing
  bracket is unclear or less than a million.
- A minus before it makes it negative. It's never negative without such a minus, an opening bracket
  or a dash later on its line.
- In plain text, it's always reported if a sign was found touching its first digit, as in `$500`.
  That doesn't cover a sign that's alone in brackets.

These hold of the separate steps that read a table (src/proofs/table.stet and src/scaling.stet).
- In an unbroken row, a money cell gives exactly one amount if it has a digit, and otherwise none.
  The amount is within that cell, and has its column's number.
- An unbroken row with a digit in a money cell is never taken for titles, even after a gap.
- New titles replace all of the old ones and the separator, and depend only on their own line.
- Only a money title has a scale. It changes nothing in the row's other cells, and in its own it
  leaves the amount's positions, currency and `has_sign` alone.

`stet add` lists three calls of `panic`. One is that limit on a document, one is in `Scanner.new`
for gigabytes of `words`, and one is for an unknown currency, which is proved not to happen.

## What's only tested
The proofs stop at recognizing the text around a number. A scanner that saw no sign, and took no
number for money, would pass them all. So an amount can still be missed, or have the wrong currency
or size, or be a credit for a debit. These are only tested:
- Which numbers are amounts, and which text their positions cover. That includes passing over dates
  and order numbers, and the shortcut that skips whole numbers with no sign nearby.
- Finding the words and marks beside a number, what each default word means, which currency an
  amount is in, and that `($500)` and `500,00-` are negative.
- Whether the text beside a number makes it unreadable, and whether a sign after it makes it
  evidence. Also what a sign in brackets does, and that a scale after a bracket makes no amount.
- That padding a colon, or adding empty cells, changes only byte positions.
- Which lines are titles, gaps or broken rows, how they're split, what a title means, and which
  money cells are readable.
- Joining a table's steps: that `push` reads every cell of every row, reports a broken one, gives
  each cell its own title's scale and plain text none, and passes on each amount as it was read.
- How soon an amount comes out, printing one, and the short wrapper `spotter.scan`.

`stet test --scripts` runs the tests. They use examples, plain versions of the code, made-up
statements and exports, random text, two documents of over 4 GiB and the example above.
`slow/importer.sh` adds the package to a new program and proves that. It takes over a minute, so run
it by hand from this folder.

## Settings
`Scanner.new` and `scan` take a `Config`, as in `Config { home: spotter.usd, queue_capacity: 64 }`.

| Field | Default | Meaning |
|-|-|-|
| `conventions` | `[:colombian, :english]` | These are 1.234,56 and 1,234.56. There are also `:french` (1 234,56) and `:swiss` (1'234.56). |
| `queue_capacity` | 1024 | How many amounts can wait. |
| `home` | `spotter.cop` | The home currency. |
| `finds_unsigned` | true | Whether to report amounts with no sign. A table's money cells are reported either way. |
| `words` | Spanish and English, in src/config.stet | The signs, names, scales, labels and units. Add or redefine one with `config.words.push(Word { text: "M", meaning: :scale(6) })`. A word matches in any case, unless it has `needs_capitals: true`. |
| `reads_tables` | false | Whether to read spreadsheet exports by their column titles. |
| `code_titles`, `money_titles` | The words of rules 2 and 5 under [Tables](#tables) | Add one with `config.money_titles.push("flete")`. |

## What it reads
| | Examples |
|-|-|
| Signs and names | `$500`, `US$12.50`, `COP 500`, `12,50 €`, `500 pesos`, `$500 pesos M/CTE`, `USD +12.50`, `US $5`, `S/. 50` |
| Lined-up signs | `Total USD   : 1,212.50`, `Total USD ........ 30.25` |
| Signs in brackets | `Total (USD): 1,212.50`, `$9.99 (USD)` |
| Negatives | `($500)`, `$ (500)`, `(500) COP`, `-$500`, `$-500`, `500,00-`, `($500=)`, `($500 DB)` |
| Zero cents | `$45.000,oo`, `$1,500.oo USD` |
| Banks' marks | `45.000,00CR`, `$12.000db`, `500,00 DR` |
| Thousands and more | `$50 mil`, `$50k`, `1,5 millones de pesos`, `$2 mil millones`, `US$(1.2) million`, `$1'234.567` |
| Passed over | `07.01.2027`, `2027-01-07`, `10:30`, `Pedido No. 12.345`, `#4471`, `NIT:     900.123.456`, `19,00 %`, `2,50 kg` |

The default currencies are COP, USD, EUR, ARS, AUD, BRL, CAD, CHF, CLP, CNY, CRC, GBP, JPY, MXN, PEN
and UYU. `PEN`, `S/`, `S/.`, `US $` and `U.S. $` count only in capitals.

- A sign that's alone in brackets names an amount's currency, and cancels a label whose colon
  follows it. Otherwise it makes no amount or evidence, so `Ventas 2027 (COP)` gives nothing.
- A sign or a name in another column may be only part of a description or a merchant's name. So
  `Compra de USD    $4.850.000,00 COP` and `$45.000,00    DOLLAR CITY` are both pesos.
- A spreadsheet's `$ -` is an empty cell if another sign follows, so `$ - $ 45.000,00` is positive.
- A bank's mark never makes an amount negative, since that depends on whose account it is.

NOTES.md has the finer rules.

## Tables
With `Config { reads_tables: true }`, or the demo's `--tables`, an export is read by its titles.

    $ cat demo/pedidos.csv
    fecha,order_id,valor,fee_usd
    2027-01-07,4471,45000.00,1.50
    2027-01-08,4472,"12,500",
    $ tmp/demo --tables demo/pedidos.csv
    demo/pedidos.csv
      45..53  [COP] 45000.00  column 3
      54..58  USD 1.50  column 4
      76..82  [COP] 12500.00 (evidence at 45..53)  column 3
      It's written with a decimal_dot.

A line's separator is the first of tab, `;`, `|` and comma that splits it, and cells may be quoted
as in CSV. A line starts a table if it has 2 to 64 cells, a money title and no amount. A blank line
ends the table, and a line without the separator is plain text. That line, or a row with text in at
most one cell, is a gap, and new titles may follow it.

A row is broken if it has the wrong number of cells, an unclosed quote or over 4,096 bytes. If it
has a digit, it's one unreadable amount with no column, and the table goes on.

The first of these rules that applies to a title decides what its column holds.

| | The title has | Its cells hold |
|-|-|-|
| 1 | "Moneda", "divisa" or "currency", and no other words but tipo, de, código, codigo, code and ISO | A currency |
| 2 | A unit such as `%`, or cantidad, quantity, fecha, date or ID | Codes |
| 3 | A currency's sign or name, or a word like "total" or "valor" | Money |
| 4 | A label, like "pedido" | Codes |
| 5 | Precio, tarifa, comisión, propina, descuento, ventas, IVA, neto, débito, crédito, price, fee, tip, tax, gross, net, debit or credit, accents optional | Money |
| 6 | Anything else | Text |

A money cell is an amount if it holds one number, with nothing but its signs, scale, brackets and
marks. It needs no sign, even to be evidence. Any other money cell with a digit is one unreadable
amount. A text cell reads as a line by itself would, and so does a code cell, but without unsigned
amounts. A currency cell gives no amount. An amount's currency is its own, else its title's, else
that of its row's currency cells, else the home currency.

A money title with one of these words scales its column, so `45` under `Ventas (millones)` is 45
million. A cell with a different scale of its own is unreadable, and so is each cell with a digit
under a title that has two scales or "MM".

| Words | Scale |
|-|-|
| miles, thousands | 1,000 |
| millones, millions | 1,000,000 |
| miles de millones, mil millones, billions | 1,000,000,000 |
| billones | 1,000,000,000,000 |

## Limits
Those that begin with "Bug" are known bugs, and none of them comes with a warning. The others follow
from the rules.

### A wrong currency
An amount in the wrong currency can also settle that currency's other amounts wrongly.
- An unknown or distant currency counts as the home currency. So `$50.25 NZD`, or `1,212.50` under a
  title of USD that isn't a table's, settles `$45.000` as 45.
- A name doesn't count before a number, so `Total en dólares: 1,212.50` is pesos.
- A sign is lost before `=`, a hyphen with spaces, asterisks, a few dots, or dots after its colon.
  So `Total USD = 1,212.50`, `US$*****1,212.50` and `Total USD: ........ 1,212.50` are pesos.
- A sign between two amounts can go to the wrong one. `12.50 USD $45.000` gives USD to the later
  number, and `1,212.50 USD ($4.850.000,00)` swaps the currencies.
- In a row whose end is out of reach, over 256 bytes away, such as `USD    1,212.50` and then twenty
  times ` COP      45.000,00`, each code goes to the amount before it.
- A merchant one space after an amount names its currency, so `$45.000,00 DOLLAR CITY` is dollars.
  And a real name is lost if it starts a column of words, as in `99.50    dólares netos`.
- A description names the currency of an amount with no code or symbol of its own, so
  `Compra de USD    $4.850.000,00` is dollars. So it is if "pesos" follows, or if a later number
  takes the code, as in `Compra de USD    $4.850.000,00 COP    4471`.
- Bug: a sign after a mark or a `$` is lost. `Abono 1,212.50 CR USD` and `12.50 $ USD` are pesos,
  and `Total 500,- €` gives nothing.
- Bug: part of a date can take the next amount's sign, even after a label.
  `Fecha: 7 de ene. de 2027 USD    1,245.50` is USD 2,027 and COP 1,245.50.

### A wrong value
- Brackets that only repeat an amount make it negative, as in `CUARENTA MIL PESOS ($40.000,00)`.
- A merchant's name can be taken for a scale, so `Pago $45.000,00 Mil Sabores` is 45 million.
- `2 millones 500 mil` is two amounts.
- Outside a table, the comma in `4471,45000.50` is read as part of a number.
- Bug: an abbreviation's last dot cancels a negative, so `($45.000,00 M/CTE.)` is positive.
- Bug: a trailing minus is lost before most brackets and punctuation, so `45.000,00-*` is positive.
- Bug: the last of a row of spaced dots is a decimal point, and evidence. `Total . . . . .45000 COP`
  is 0.45.

### A wrong value or currency in a table
- Only the words above scale a column. "Mil" alone, "million", "k" and "M" don't, and nor does a
  caption such as `Cifras en miles` above the titles. `Ingresos (millones)` scales nothing, since
  it's no money title.
- The English "miles" is taken for thousands, as in `Fee for extra miles`. And `mil - millones` is
  taken for millions, since it has both a hyphen and spaces.
- Titles with no gap before them are a row, or plain text if they lack the separator. A broken row
  that has the separator is no gap, even `;` under three titles.
- Titles after a gap are taken for a row if one like `Ventas 2027` or `€` falls in an old money
  column, and the number of columns is the same. The rows below keep the old currency and scale.

### Other numbers taken for money
- A date or an order number that no label covers, as in a column of plain text, can be taken for
  money. So can one in a text cell, or under a money title.
- A label can be missed, so `N.I.T. 900.123.456` and `Saldo cuenta 123.456.789` are money.
- Bug: "saldo" or "total" in the column before cancels a label, so
  `Certificado de saldo        Cuenta: 123.456.789` is money.
- Bug: a label doesn't reach across a dash, a bracket or `=`, so `Cuenta - 123.456.789` and
  `Factura (12.345)` are money.
- Bug: with the French convention on, the end of a labeled number is money. `NIT: 900 123 456` is
  123,456.

### Amounts that are missed
- Numbers that are spelled out aren't found.
- `Pérdida (45) millones de pesos` gives nothing, since `(45)` alone is no amount.
- A label in a sentence can hide an unsigned amount, as in `Comisión por pedido 4.500`.
- Bug: a whole amount vanishes before a month, a slash or a range if a space follows its sign, as in
  `Hosting US$ 20 enero`.
- Bug: an unsigned amount vanishes before a merchant whose first letter is a unit, as in
  `45.000,00 H&M BOGOTA`.

### Where tables start and end
- Columns that are lined up with spaces aren't tables, and cells can't span lines.
- Rows after a blank line that ends a table need new titles.
- A title like `Valor ($000)` or `Ventas 2027 millones` is an amount as plain text, so its line
  starts no table. `Ventas 2027 (millones)` does.
- A title's words can mislead. `Peso` is money, and `Total pedidos` is codes.
- Prose can look like titles. `Hola, este es el total` starts a table, and the lines with a comma
  that follow it are then rows. Just after a gap, such prose or a row such as `Descuento;N/A`
  replaces the titles, and the old table's rows are then plain text if they lack the new separator.
- A report's name can start a table if it's in the last cell, or if a second cell has text, as in
  `Ventas;enero;`. So can `Ventas | enero,,`, whose separator is `|`.
- In a table, a line of over 65,536 bytes is a broken row even without the separator.

## Speed
On one core, bench/main.stet scans a dense statement at about 100 MB/s, or 1.5 million lines a
second, and prose at over 10 GB/s. The slowest text that it tries, `5 USD 5 USD …` with no line
breaks, goes at 4 MB/s. Cut into lines of some 40 amounts, that text goes at 2 MB/s, and a line of
`USD  5 COP  5 …` at 1.5 MB/s.

With tables on, an export goes at about 50 MB/s. Each line outside a table or after a gap is tried
as titles, so the dense statement, or prose with a comma on each line, goes at about 75 MB/s.
