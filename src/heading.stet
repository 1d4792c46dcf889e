// Recognizes a heading, such as "Factura No.:", whose padding counts as one space. Its leader, the
// dots and blanks before its colon, counts as nothing.
//
// A heading has to start at `first` or later. The text before that shows what the heading follows.

part of phrase

// Returns the size of the blanks that end here if they follow a heading, and otherwise 0.
inline fn Grammar.padding_before(self, text: [u8], first: Size, end: Size) -> Size {
  start = skip_blanks_back(text, end)
  has_colon = start < end and byte_at(text, start - 1) == ':'
  if has_colon and @is_heading(text, first, start - 1) { end - start } else { 0 }
}

// Returns the size of the leader before this colon if it's a heading's, and otherwise 0.
fn Grammar.leader_before(self, text: [u8], first: Size, colon: Size) -> Size {
  require colon <= text.size
  claim result <= colon

  start = @skip_leader_back(text, first, colon)
  if start < colon and @is_heading(text, first, colon) { colon - start } else { 0 }
}

// Reads backward from a colon over its leader, and then over labels, linking words, dots and single
// spaces, until a label starts a line or a column.
fn Grammar.is_heading(self, text: [u8], first: Size, colon: Size) -> Bool {
  require colon <= text.size

  var at = @skip_leader_back(text, first, colon)
  while at > first {
    decreases at

    word = @before.ending_at(text, first, at)
    if word is some(Found { meaning: :label, edge }) {
      if starts_column(text, edge) { return true }

      // One space after another heading has to do as well as two would, as in "Fecha: Hora:".
      gap = edge - space_before(text, edge)
      follows_colon = gap < edge and byte_at(text, gap - 1) == ':'
      at = if follows_colon { @skip_leader_back(text, first, gap - 1) } else { edge }
    } else if word is some(Found { meaning: :link, edge }) {
      at = edge
    } else if text[at - 1] == '.' {
      at -= 1
    } else {
      start = at - space_before(text, at)
      if start == at or space_before(text, start) > 0 { return false }
      at = start
    }
  }

  false
}

// Whether this is the first thing on its line, or follows a gap that's more than one space. A form
// feed starts a page, and a byte order mark a file.
fn starts_column(text: [u8], at: Size) -> Bool {
  require at <= text.size

  start = skip_blanks_back(text, at)
  follows_column_break(text, at)
    or byte_at(text, start - 1) is '\n' | '\r' | 0x0c
    or text[..start].ends_with("\u{feff}")
}
