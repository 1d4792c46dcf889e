import random

fn split(line: Str, separator: u8) -> List<Text>? {
  var cells = List<Text>(), from = 0
  while from <= line.size {
    cell = try cell_at(line, from, separator)
    cells.push(line[cell.start..cell.end])
    from = cell.stop + 1
  }

  cells
}

fn cells(line: Str) -> Text? { (try split(line, ',')).join("/") }

test cells {
  "a,,b,"               => "a//b/"
  " a b\t,\u{a0}c"      => "a b/c"
  `1, "12,500" ," 7 "`  => "1/12,500/7"
  `"dijo ""sí"", y",""` => `dijo ""sí"", y/`
  `pizza 12",5`         => `pizza 12"/5`
  `"4,5"000,5`          => `"4,5"000/5`
  `1,"sin cerrar`       => none
  `1,"a""`              => none
}

fn separator(line: Str) -> u8? { separator_of(line) }

test separator {
  "a,b|c;d\te" => '\t'
  "a,b|c;d"    => ';'
  "a,b|c"      => '|'
  "a,"         => ','
  "a b"        => none
  `"a;b",c`    => ','
  `a, "b;c"`   => ','
  `a,"b;c`     => ';'
  `12";14",c`  => ';'
  `"a,b"`      => none
}

test "cells read back as they were written" (seed: u64) {
  between = each("\t", ";", "|", ",")
  pieces = ["a", "ñ", "7", " ", "\t", ";", "|", ",", "\""]
  var rng = random.new(seed), meant = List<Text>(), written = List<Text>()
  for _ in 0..=rng.below(6) {
    text = List.filled_by(rng.below(5), _ => pieces[rng.below(pieces.size)]).join("")
    escaped = text.replace("\"", "\"\"")
    quote = if text.contains(between) or text.has('"') or rng.below(2) == 0 { "\"" } else { "" }
    written.push("{" ".repeat(rng.below(3))}{quote}{escaped}{quote}{" ".repeat(rng.below(3))}")
    meant.push(escaped.trim())
  }

  expect split(written.join(between), between[0]) == meant
}
