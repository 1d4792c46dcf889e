# Reviews

## 2027-01-08, at 3bf2166
I gave the demo some 500 short statements and exports: signs, dashes, dates and merchants' names
beside amounts, titles with scales, gaps, and the limits that README.md names. These found nothing,
through the demo or a caller of my own:
- 1,500 documents built from 178,960 known amounts, half of them scaled tables of up to 64 columns,
  with various conventions, queues and chunks, each scanned twice by one scanner.
- Random text and bytes, whole and a byte at a time, and the values on either side of 2^63 - 1.
- Eleven kinds of awkward text of 20 MB (at most 3.2 s each), and a million amounts in the queue.

Below, each text in backticks is one line. Settings are the defaults, and tables are off, unless
it says otherwise. No wrong answer came with a warning.

### Bugs, worst first
1. **A merchant's name in the next column changes the currency.**
   - Input: `Compra    $45.000,00    DOLLAR CITY CALI`.
   - Right: COP 45,000. The name is another column's text, and README.md says that a distant
     currency counts as the home currency.
   - Got: a certain USD 45,000. A tab and `EURO SUPERMERCADOS` give EUR 45,000. With `$45.000` as the
     amount, a line `Licencia US$12.50` settles it as USD 45. `Pedido 12.345    Dollar City    $45.000`
     reports the labeled order number as dollars.
2. **A configured sign beside an amount is lost after a mark or a `$`, so dollars settle pesos.**
   - Input: `Abono 1,212.50 CR USD`, `Ventas $45.000`.
   - Right: USD 1,212.50, and both values of `$45.000`, by rule 1 of NOTES.md. That's what
     `1,212.50 USD CR` gives, and in a money cell `1,212.50CR USD` is dollars too.
   - Got: a certain COP 1,212.50, which settles `$45.000` as 45 pesos. `$12.50CR USD`, `$12.50= USD`,
     `12.50$ USD` and `12.50 $ USD` are pesos that settle it too. `Total 500,- €`, `500.- CHF` and
     `45000= pesos` give nothing at all, though `(500,- €)` is EUR -500.
3. **A date's year takes the next amount's sign, even after "Fecha".**
   - Input: `Fecha: 7 de ene. de 2027 USD    1,245.50`, `Ventas $45.000`.
   - Right: USD 1,245.50, and both values of `$45.000`, as with `7 de enero de 2027`. SPEC.md has
     dates passed over, and README.md's limit is only for those with no label.
   - Got: a certain USD 2,027, a certain COP 1,245.50, and `$45.000` settled as 45. So it goes with
     `Fecha: 1° de enero de 2027`, `Date: January 7th, 2027` and `Fecha: 7 ene 27` (USD 27).
     `Fecha: 7 de enero de 2.027` reports its year with no sign near it.
4. **An empty accounting cell makes the next amount negative.**
   - Input: `Propinas $ - $ 45.000,00 $ - $ 12.000,00`, as a spreadsheet's row is when copied from a PDF.
   - Right: COP 45,000 and 12,000. Each `$ -` is a zero, and each amount has its own `$`. With two
     spaces after the dash, the amount is positive.
   - Got: a certain -45,000 and -12,000.
5. **An abbreviation's last dot turns a debit into a credit.**
   - Input: `($45.000,00 M/CTE.)`, or `($45.000,00 M.L.)`.
   - Right: COP -45,000, as `($45.000,00 M/CTE)` is. The brackets hold only the amount and its
     currency's name.
   - Got: a certain +45,000.
6. **The last dot of a leader is read as a decimal point, and is evidence.**
   - Input: `Total . . . . .45000 COP`, `Domicilio $6.500`. Or `Total………….45000 COP`, as a word
     processor rewrites typed dots.
   - Right: COP 45,000, and both values of `$6.500`, as with `Total.........45000 COP`.
   - Got: a certain COP 0.45, which settles `$6.500` as 6.50. `Total . . . . .45.000,00` gives nothing.
7. **A whole amount vanishes before a month, a slash or a range, if a space follows its sign.**
   - Input: `Hosting US$ 20 enero`, `Tarifa $ 8000/2 horas` or `Domicilio $ 5000-7000`.
   - Right: USD 20, COP 8,000 and COP 5,000, as each gives without that space. README.md lists
     `COP 500` as a signed amount.
   - Got: nothing.

### For the owner to decide
Each of these follows a written rule or limit, but can cost you money.

Plain text:
- Should a sign between two padded columns go to the nearer number? `$45.000,00  US$    12.50` is a
  certain USD 45,000 and COP 12.50. `$45.000,00 USD 12` is USD 45,000 alone. `12.50 USD $45.000` swaps
  the currencies too.
- Should brackets that repeat an amount make a negative? `CUARENTA MIL PESOS ($40.000,00)` is -40,000,
  and `$45.000 (US$12)` has USD -12.
- Should a name be taken for a scale? `Pago $45.000,00 Mil Sabores` is a certain 45 million, and
  `Pedido 4471 Mil Sabores $45.000` gains 4,471,000 pesos. `TV 4K` and `Cra 80K # 45-12` are money.
- Should foreign money settle pesos? `$50.25 NZD`, `₡1,250.50`, and `1,212.50` below `Valores en USD`
  each settle `$45.000` as 45. So does `$1,500.50 pesos MXN`, since "pesos" is always COP.
- Should a label reach further? `Pedido N.º 12.345`, `N.I.T.: 900.123.456`, `Factura de venta 12.345`,
  `Cuenta: 123.456.789      COP` and `Saldo cuenta 123.456.789` are money, while
  `Comisión por pedido 4.500` gives nothing.
- Should an unknown scale or dash be flagged? `USD 5 mn` and `$5 millardos` are a certain 5. A
  no-break hyphen (U+2011) before `$45.000,00` leaves it positive.
- Should one currency have two units? With COP at home and no decimals, `$45000` is 45000 units and
  `COP 45000` is 4500000.

With tables on:
- Should a row with an empty money cell replace the titles after a gap? Under
  `Ciudad;Concepto;Valor`, the lines `;;`, `Pasto;Propina;`, `Pasto;Venta;52000` lose the 52000.
- Should new titles need a gap? Straight after a row under `Ciudad;Ventas (millones)`, the lines
  `Ciudad;Propina`, `Cali;3000` give a certain 3,000 million.
- Should a scale that isn't applied make its cells unreadable? `1.250,50` under `Ingresos (millones)`,
  a text column, is a certain 1,250.50. `45` is a certain 45 under `Ventas (000)`, `Ventas (mill.)`,
  `Ventas MMCOP`, a caption `Cifras en miles`, or a second row of titles with `(millones)`.
- Should any title with a scale's word be scaled by it? `45` is 45,000 under
  `Valor (sin separador de miles)` and `Fee for extra miles`. Under `mil millones` with two spaces or
  a no-break space, it's a thousand times too small.
- Should a rate or a weight be evidence? `0.19` under `Tarifa IVA`, `0.10` under `Descuento` and `2.5`
  under `Peso` each settle `45.000` under `Valor` as 45.
- Should `moneda de pago` and `transaction_currency` be currency columns? They're text, so `12.50` in
  a row that says USD is pesos, and settles `45.000` as 45.
- Should these titles be over money? `Ventas 2027 USD` and `Ventas ($000)` start no table, and are
  amounts themselves. Whole numbers vanish under them, and under `IVA 19%` and `Saldo a la fecha`.
- Should a lone CR end a line? An export with such line ends starts no table, and its amounts vanish.

## 2027-01-08, second review, at a273488
The code is as the review above saw it, so its bugs stand, and aren't repeated here. I tried some
750 short documents: what comes before a sign or a label, scales outside brackets, wrapped, wide and
joined exports, and, through a caller of my own, other conventions, home currencies and `words`.
I also put 18 forms of a known amount beside 73 kinds of dates, references and descriptions, in
3,942 lines. These found nothing:
- Those lines with tables on and off, which give the same answers.
- Rows of 4,096 and 4,097 bytes, and titles of 64 and 65 columns, which do as README.md says.
- Ten kinds of awkward text of 5 MB, with tables and every convention on, in large chunks and a byte
  at a time. The answers are the same, and each run took at most 1.1 s.

As above, each text in backticks is one line. Settings are the defaults, and tables are off, unless
it says otherwise. No wrong answer came with a warning, except where it says unreadable.

### Bugs, worst first
1. **A currency at the end of a description overrules the amount's own.**
   - Input: `Compra de USD    $4.850.000,00 COP`.
   - Right: COP 4,850,000, as `Compra de USD    COP 4.850.000,00` gives. The amount names its own
     currency, and USD is another column's text.
   - Got: a certain USD 4,850,000. So it goes with a tab and `4.850.000,00 pesos`. The other way
     round, `Traslado desde cuenta COP    1,212.50 USD` is pesos, and settles a line `Ventas $45.000`
     as 45. This is the side before the amount, and bug 1 above is the side after it.
2. **A scale after a negative's closing bracket is dropped.**
   - Input: `Net loss US$(1.2) million`, or `Pérdida ($1.250,5) millones`.
   - Right: USD -1,200,000 and COP -1,250,500,000, as with the scale inside the brackets, or at least
     unreadable, as `$(1.2) million` is in a money cell. It's a usual way to report a loss.
   - Got: a certain USD -1.20 and COP -1,250.50. `Pérdida (45) millones de pesos` gives nothing.
3. **A space before a sign's colon loses the sign, so dollars settle pesos.**
   - Input: `Total USD : 1,212.50`, `Ventas $45.000`.
   - Right: USD 1,212.50, and both values of `$45.000`, by rule 1 of NOTES.md. That's what
     `Total USD: 1,212.50` and `Total (USD)    : 1,212.50` give.
   - Got: a certain COP 1,212.50, which settles `$45.000` as 45. So it goes with a lined-up colon,
     `Total USD - 1,212.50`, `Total USD = 1,212.50`, `USD. 1,212.50` and a check's `US$*****1,212.50`.
     `Total COP : 45000` and `$*****45000` give nothing.
4. **"Saldo" or "total" in the column before makes money of an account or a tax number.**
   - Input: `Certificado de saldo        Cuenta: 123.456.789`.
   - Right: nothing, as after `Certificado de retenciones`. By README.md, `Cuenta:` after two spaces
     is a heading of its own, and rule 6 of NOTES.md says that such numbers aren't money.
   - Got: a certain COP 123,456,789. A tab and `NIT: 900.123.456` give 900,123,456.
5. **A label doesn't cover its number across a dash or a bracket.**
   - Input: `Cuenta - 123.456.789`. Or `Factura (12.345)`, `Total $8.190,00`.
   - Right: only the total. NOTES.md says that a label covers a number up to three characters away,
     and these are three and two.
   - Got: a certain COP 123,456,789, and an invoice number settled as COP -12,345. `Pedido - 12.345`,
     `NIT = 900.123.456` and `Fecha - 15.03` are money too.
6. **With the French convention on, the end of a labeled number is money.**
   - Input: `NIT: 900 123 456`, or `Cuenta 123 456 789 012`, with
     `conventions: [:colombian, :english, :french]`.
   - Right: nothing, as for `NIT 900.123.456`, by rule 6 of NOTES.md.
   - Got: a certain COP 123,456 and COP 456,789,012. So it goes with `Pedido 1 234 567` and
     `Tel 310 123 456`.
7. **A trailing minus is lost before most brackets and punctuation.**
   - Input: `Reverso 45.000,00-*`, `Reverso $45.000,00-(ver nota)`, `Reverso [$45.000,00-]` or
     `Reverso $45.000,00-: ver nota`.
   - Right: COP -45,000, as with `-;`. NOTES.md says that the dash is a minus if a space, a bracket
     or punctuation follows.
   - Got: a certain +45,000.
8. **An amount vanishes before a merchant whose first letter is a unit.**
   - Input: `07/01/2027 45.000,00 H&M BOGOTA`, or `07/01/2027 -45.000,00 L'OCCITANE`.
   - Right: COP 45,000 and -45,000, as before `ZARA BOGOTA`. They aren't hours or liters.
   - Got: nothing.

When bug 3 of the review above is mended, also try `Date: Jan 7 USD    1,245.50`, whose day is USD 7,
and `Fecha: 07–01–2027 USD    1,245.50`, with en dashes, whose year is USD 2,027.

### For the owner to decide
Each of these follows a written rule, a limit or a test, but can cost you money.

Plain text:
- Should a sign stay with the amount that it's one space after? `1,212.50 USD ($4.850.000,00)`, a
  payment and its value in pesos, is a certain COP 1,212.50 and USD -4,850,000.
  `Pago 45000 COP 3 cuotas` is 3 pesos and nothing else.
- Should an amount that's read only in part be unreadable? `$45.ooo` is a certain 45, and
  `$1 234.567,00` is 1 and 234,567. `$1½ millones` and `$1 millón doscientos mil pesos` are a certain
  1 and 1,000,000, and `$2 a $3 millones` starts with 2 pesos.
- Should a label or a unit hide what's plainly money? `Pago factura 45000 COP`,
  `Saldo a la fecha: 450000 COP`, `Total (USD): 1212` and `Recaudo 1.250.000,00 de pedidos` give
  nothing. So does `Total (USD): 1,212.50` with `finds_unsigned` off.
- Should a currency's name count before a number? `Total en dólares: 1,212.50` and
  `Total (dólares): 1,212.50` are pesos, and settle `$45.000` as 45.
- With the French convention on, should a day join the amount after it? `Jan 17 450,00 €` is a
  certain EUR 17,450, though `17 Jan 450,00 €` is 450.

With tables on:
- Should an export that starts no table be flagged? With 65 columns, the cells `4471,450.50` are a
  certain 4,471,450.50, which is evidence, and `4472,45000` gives nothing. Whole numbers also vanish
  under `Ciudad;2026;2027;Total`, and under a quoted title that wraps onto a second line.
- Should a blank line inside a quoted note end the table? That row is unreadable, but the whole
  numbers of every later row vanish with no warning.
- Should prose with a comma start a table? After `Pago en USD, gracias`, the line `Total 1,212.50` is
  an unreadable `Total 1` and a certain COP 212.50.
- Should these titles be read as they are? `3000` vanishes under `Comisión pedido`, `Order fee` and
  `totalAmount`. A card's number under `Tarjeta de crédito` is a certain amount, `1250` under
  `amount_cents` is 1,250 pesos, and `45000` under `VALOR S/ IVA` is in soles.
- Should text that isn't UTF-8 be flagged? In an export saved as Windows-1252, `12.50` under
  `Valor (dólares)` is pesos, and settles `$45.000` as 45. `3000` under `Comisión` vanishes.
