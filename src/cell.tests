import ./config { cop, usd }
import ./number { Convention }

const tables = Config { reads_tables: true }

fn cell_names(text: Str) -> Naming { Grammar.new(tables).currency_cell(text) }

test cell_names {
  ""           => :missing
  "$"          => :home
  "usd"        => :named(usd)
  "US dollars" => :named(usd)
  "NZD"        => :unclear
  "pen"        => :unclear
  "mil"        => :unclear
  "USD 5"      => :unclear
}

fn shown(cell: Str, found: Candidate) -> Text {
  code = if found.has_sign { found.currency.code() } else { "[{found.currency.code()}]" }
  value = match found.reading {
    :one(only) => found.currency.format(only)
    :decisive(only, _) => "{found.currency.format(only)} decisive"
    :two(_) => "ambiguous"
    :unreadable => "unreadable"
  }

  "{cell[found.span.start..found.span.end]} = {code} {value}"
}

fn money_under(title: Str, cell: Str) -> Text? {
  grammar = Grammar.new(tables)
  shown(cell, try grammar.money_cell(cell, grammar.title(title).naming, scaling: :missing))
}

test money_under {
  "Valor", "N/A"       => none
  "Valor", "2027"      => "2027 = [COP] 2027.00"
  "Valor", "07.01"     => "07.01 = [COP] 7.01 decisive"
  "Valor", "-.5"       => "-.5 = [COP] -0.50 decisive"
  "Valor", "500 $"     => "500 $ = COP 500.00"
  "Valor", "(USD) 4,5" => "(USD) 4,5 = USD 4.50 decisive"
  "Valor", "500 (USD)" => "500 (USD) = USD 500.00"
  "Valor", "500CR USD" => "500 = USD 500.00"
  "JPY", "$500"        => "$500 = JPY 500"
  "USD", "$500= M/CTE" => "$500 = COP 500.00"
  "USD", "$COP 500"    => "COP 500 = COP 500.00"
  "USD", "500 aprox"   => "500 aprox = USD unreadable"
  "USD", "5€ aprox"    => "5€ aprox = EUR unreadable"
  "USD", "USD5EUR"     => "USD5EUR = COP unreadable"
  "USD/EUR", "12.50"   => "12.50 = [COP] unreadable"
  "USD/EUR", "$12.50"  => "$12.50 = COP unreadable"
  "USD/EUR", "€12.50"  => "€12.50 = EUR 12.50 decisive"
}

test "a money cell that holds anything else is unreadable from end to end" {
  grammar = Grammar.new(tables)
  cells = "5 6|5-9|45 000|5%|5 kg|5M|5x|1.2E+05|(5|5)|- 5|5 -|--5|,5|5.|#5|Pedido 5|5 NZD|CR 5|"
    + "2027-01-07|07.01.2027|7 de enero|10:30|5 de|5 mil 500"

  for cell in cells.split('|') {
    expect grammar.money_cell(cell, :missing, scaling: :missing).map(found => shown(cell, found))
      == "{cell} = [COP] unreadable"
  }
}

test "a money cell is read as plain text is when a $ touches its first digit" {
  conventions: List<Convention> = each([:colombian, :english], [:french, :swiss])
  grammar = Grammar.new(Config { ..tables, conventions, finds_unsigned: false })
  numbers = "0|4471|2027|4,5|15.03|07.01|45.000|0.500|1.234,56|900.123.456|1'234.567|1.23.456|"
    + "45 000|1 234 567,89|45\u{a0}000|92233720368547758,08"

  forms = "#|-#|+#|− #|#-|(#)|( # )|(-#)|#=|#.-|(#=)|#CR|# db|(# DR)|#,oo|# mil|#k|# mil millones|"
    + "#M|USD #|USD -#|USD (#)|# €|(#) EUR|# pesos|# (USD)|(USD) #|# millones de pesos"

  for form in forms.split('|') {
    for digits in numbers.split('|') {
      cell = form.replace("#", digits)
      signed = grammar.next_amount(form.replace("#", "${digits}"), -1, Context {})
        else panic("a number that a sign touches is an amount")

      // Plain text leaves out the brackets of an unreadable "($45 000=)".
      is_whole = signed.reading is :unreadable and form.starts_with("(")
      (start, end) = if is_whole {
        (0, Int(cell.size))
      } else {
        (signed.span.start, signed.span.end - 1)
      }

      span = Span { start, end }
      found = grammar.money_cell(cell, :named(cop), scaling: :missing)
      expect (cell, found) == (cell, some(Candidate { ..signed, span }))
    }
  }
}

fn first_in(kind: Kind, naming: Naming, cell: Str) -> Text? {
  shown(cell, try Grammar.new(tables).next_amount(cell, -1, Context { kind, naming }))
}

test first_in {
  :text, :missing, "4471 y 12.345"    => "12.345 = [COP] ambiguous"
  :text, :named(usd), "4471"          => none
  :text, :named(usd), "15.03"         => "15.03 = USD 15.03"
  :text, :unclear, "1.234,56"         => "1.234,56 = [COP] unreadable"
  :text, :unclear, "5 EUR"            => "5 EUR = EUR 5.00"
  :codes, :named(usd), "1.234,56"     => none
  :codes, :named(usd), "12.345 $2.50" => "$2.50 = USD 2.50 decisive"
}
