// Reads forward from a number. In each function, `text` starts just after the last digit.

part of phrase

// The words that multiply a number, and how many bytes they take.
type Scale { size: Size = 0, zeros: u8 = 0, is_unclear: Bool = false }

// There may be two words, as in "mil millones". Each is at most one space away, since a wider gap
// starts another column.
fn Grammar.scale(self, text: [u8]) -> Scale {
  first = @after.starting_at(text, space_at(text, 0)) else return Scale {}
  if first.meaning is :unclear_scale { return Scale { size: first.edge, is_unclear: true } }
  :scale(zeros) = first.meaning else return Scale {}

  second = @after.starting_at(text, first.edge + space_at(text, first.edge))
  if second is some(Found { meaning: :scale(more), edge }) and more > zeros {
    return Scale { size: edge, zeros: zeros + more }
  }

  Scale { size: first.edge, zeros }
}

// Banks write 500,00- at the end of a column. A dash that leads on to something is a range.
fn is_trailing_minus(text: [u8], at: Size) -> Bool {
  byte_at(text, at) == '-'
    and (byte_at(text, at + 1) is '\n' | '\r' | '\t' | ';' | '|' | '"'
      or space_at(text, at + 1) > 0)
}

// Returns where a bracket closes, if there's at most a currency sign before it.
fn Grammar.closing_bracket(self, sign: Sign, text: [u8], from: Size) -> Size? {
  at = skip_blanks(text, if @sign_after(sign, text, from) is some((_, edge)) { edge } else { from })
  if byte_at(text, at) == ')' { at } else { none }
}

// Returns a sign or a name that follows the number and agrees with `sign`, and where it ends.
fn Grammar.sign_after(self, sign: Sign, text: [u8], from: Size) -> (Sign, Size)? {
  start = skip_blanks(text, from)

  // `from` is past 0 when there's a scale, as in "2 millones de pesos".
  word = try if from > 0 { @word_after(text, start) } else { @after.starting_at(text, start) }
  if word.meaning.goes_before() and byte_at(text, word.edge).is_digit() { return none }
  match word.meaning {
    :sign(currency) | :name(currency) => {
      if sign is :named(earlier) and earlier != currency { return none }
      (:named(currency), word.edge)
    }
    :home_sign if sign is :missing and start <= from + space_at(text, from) => (:home, word.edge)
    else => none
  }
}

// Returns the word that starts here, or the next one if that's a word such as "de".
fn Grammar.word_after(self, text: [u8], at: Size) -> Found<Meaning>? {
  word = try @after.starting_at(text, at)
  if word.meaning is :link { @after.starting_at(text, skip_blanks(text, word.edge)) } else { word }
}
