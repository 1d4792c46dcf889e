// What becomes of each line: "text" if it's left to the finder, and otherwise its amounts' bytes.
fn follow(document: Str) -> Text {
  grammar = Grammar.new(Config { reads_tables: true })
  var tables = Tables.new(true), at = 0, lines = List<Text>()
  for line in document.split('\n') {
    (start, end) = (at, at + line.size)
    var parts = List<Text>()
    while at <= end {
      if tables.is_in_text() {
        if at == start { parts.push("text") }
        at = end
      }

      (size, found) =
        tables.step(grammar, document.bytes[at..end].first_items(tables.lookahead()), at)
      if found is some(amount) { parts.push(document[amount.span.start..amount.span.end]) }
      at += size
    }

    lines.push(parts.join(" & "))
  }

  lines.join(" / ")
}

test follow {
  "id,valor,nota\n1,2,$3 y $4"        => "text / 2 & $3 & $4"
  "id,valor\n1;2\n1,2"                => "text / text / 2"
  "id,valor\n,\n1,2"                  => "text /  / 2"
  "id,valor\n \t\r\n1,2"              => "text / text / text"
  "id\tvalor\n\t\n1\t2"               => "text / text / 2"
  "id\tvalor\n \n1\t2"                => "text / text / text"
  "id,valor\nvalor,id\n1,2"           => "text /  / 2"
  "id,valor\n 1,2,3 \r\na,b,c\n1,2"   => "text /  1,2,3  /  / 2"
  "id,valor\n\"1,2\"\n\"1,2\n\"1"     => `text / "1,2" / "1,2 / text`
  "\u{feff}\"valor\",id\n\u{feff}1,2" => "text / 1"
}

// Whether titles would replace those of a table with three columns, just after this line.
fn is_gap(separator: Str, line: Str) -> Bool {
  follow("id{separator}nota{separator}valor\n{line}\nvalor|id\n7|8").ends_with(" / text / 7")
}

test is_gap {
  ",", "Bono $5"       => true
  ",", `"", ,`         => true
  ",", ",,900"         => true
  ",", "Total,,900"    => false
  ",", ","             => false
  ",", "Bono,,,"       => false
  ",", `"Bono, enero"` => false
  "\t", "\t\t"         => true
  "\t", " \t"          => true
}

// What becomes of a line that follows a gap, and of a row after that.
fn after_gap(line: Str) -> Text { follow("id,valor\n,\n{line}\n7,8").trim_prefix("text /  / ") }

test after_gap {
  "Descuento,N/A"    => "text / 7"
  "Ventas 2027,id"   => "text / 7"
  "$,id"             => "text / 7"
  ",valor\nvalor,id" => "text /  / 8"
  "valor,local 2,id" => "text / 7,8"
  "valor,local 2"    => "local 2 / 8"
  "Descuento,$ -"    => " / 8"
  "Nombre,Ciudad"    => " / 8"
}

fn starts_table(line: Str) -> Bool {
  layout_of(Grammar.new(Config { reads_tables: true }), line) is not none
}

test starts_table {
  ",valor"                 => true
  "valor,nota,"            => true
  "valor,"                 => false
  `,valor," "`             => false
  "Local 2,Ventas 2027,ñ1" => true
  "valor"                  => false
  "id,nota,moneda"         => false
  "valor,2027"             => false
  "valor,bono $5"          => false
  "valor;bono 5.000"       => false
  "valor,\"nota"           => false
}

test "titles have at most 64 cells and 4,096 bytes" {
  expect starts_table(",".repeat(63) + "valor") and not starts_table(",".repeat(64) + "valor")
  expect starts_table(",valor".pad_end(4096)) and not starts_table(",valor".pad_end(4097))
}
