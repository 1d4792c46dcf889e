// Finds the amounts in a table's cell. Positions count from the start of the cell.

part of phrase

// What a table says of a cell. The default is as for plain text.
pub data Context { kind: Kind = :text, naming: Naming = :missing, scaling: Scaling = :missing }

// Reads a short text as a line by itself, and returns its first amount after the one that ended at
// `last_end`, which is -1 if there was none.
pub fn Grammar.next_amount(self, text: [u8], last_end: Int, context: Context) -> Candidate? {
  require -1 <= last_end <= text.size <= longest_row
  claim if result is some(found) { max(last_end, 0) < found.span.end <= text.size }
  claim if result is some(found) { max(last_end, 0) <= found.span.start < found.span.end }
  claim if result is some(found) and context.naming.is_in(@config) {
    @config.has_currency(found.currency)
  }

  claim never panics
  claim terminates

  var at = next_digit(text, max(last_end, 0))
  while at < text.size {
    decreases text.size - at

    (found, end) = @read_number(text, at, last_end, context)
    if found is not none { return found }
    at = next_digit(text, end)
  }

  none
}

// Returns any amount that the number at this digit is part of, and where the number ends.
fn Grammar.read_number(
  self,
  text: [u8],
  at: Size,
  last_end: Int,
  context: Context,
) -> (Candidate?, Size) {
  require -1 <= last_end <= at < text.size <= longest_row and text[at].is_digit()
  claim at < result.1 <= text.size
  claim if result.0 is some(found) { at < found.span.end <= text.size }
  claim if result.0 is some(found) { max(last_end, 0) <= found.span.start < found.span.end }
  claim if result.0 is some(found) and context.naming.is_in(@config) {
    @config.has_currency(found.currency)
  }

  // This is too long for a proof to look inside, so it says which call of `amount` it makes.
  spec read = @number_at(text, at, last_end)
  spec after = text[read.1..].first_items(reach)
  spec span = Span { start: read.0.start, end: read.1 }
  claim result == (@amount(read.0.prefix, read.0.number, span, after, context), read.1)

  (open, end) = @number_at(text, at, last_end)
  digits = Span { start: open.start, end }
  (@amount(open.prefix, open.number, digits, text[end..].first_items(reach), context), end)
}

// Reads the number at this digit, and returns it with where it ends.
inline fn Grammar.number_at(self, text: [u8], at: Size, last_end: Int) -> (Open, Size) {
  require -1 <= last_end <= at < text.size <= longest_row

  (history, rest) = (text[..at].last_items(lookbehind), text[at..].first_items(reach))
  var open = open_number(self, history, rest, at, last_end)
  end = open.number.read(text, at, text.size)
  (open, end)
}

// Returns a money cell's one amount. `given` is what its title or its row names.
pub fn Grammar.money_cell(self, cell: [u8], given: Naming, scaling: Scaling) -> Candidate? {
  require cell.size <= longest_row
  claim (result is not none) == any byte in cell { byte.is_digit() }
  claim if result is some(found) { 0 < found.span.end <= cell.size }
  claim if result is some(found) { 0 <= found.span.start < found.span.end }
  claim if result is some(found) and given.is_in(@config) { @config.has_currency(found.currency) }
  claim never panics
  claim terminates

  first_digit = next_digit(cell, 0)
  if first_digit == cell.size { return none }

  own = @named_in(cell)
  naming = own.or_else(given)
  has_sign = own is not :missing or naming is :named(_)
  (found, _) = @read_number(cell, first_digit, -1, Context { kind: :money, naming, scaling })
  if found is some(amount)
      and own is not :unclear
      and @may_come_before(cell[..amount.span.start])
      and @may_come_after(cell[amount.span.end..]) {
    return Candidate { ..amount, has_sign: amount.has_sign or has_sign }
  }

  span = Span { start: 0, end: cell.size }
  Candidate { span, currency: @currency_of(naming), has_sign, reading: :unreadable }
}

// What all of a cell's signs and names come to. They may touch its digits.
fn Grammar.named_in(self, cell: [u8]) -> Naming {
  claim result.is_in(@config)

  var naming = Naming.missing, at: Size = 0, digit: Size = 0
  while at < cell.size {
    decreases cell.size - at

    if cell[at].is_digit() {
      at += 1
      continue
    }

    if digit <= at { digit = next_digit(cell, at) }
    word = @after.starting_at(cell[..digit], at)
    if word is some(known) { naming = naming.together_with(naming_of(known.meaning)) }
    at = word?.edge else max(skip_word(cell[..digit], at), at + 1)
  }

  naming
}

// Whether it's only the signs and the plus that an amount's positions can leave out, as in $COP 5.
fn Grammar.may_come_before(self, text: [u8]) -> Bool {
  var at = skip_blanks_back(text, text.size)
  if byte_at(text, at - 1) == '+' { at = skip_blanks_back(text, at - 1) }
  while at > 0 {
    decreases at

    word = @tag_before(text, 0, at) else @before.ending_at(text, 0, at) else return false
    if naming_of(word.meaning) is :missing { return false }
    at = skip_blanks_back(text, word.edge)
  }

  true
}

// Whether it's only the marks and signs that they can leave out, as in "5.000= M/CTE CR".
fn Grammar.may_come_after(self, text: [u8]) -> Bool {
  var at = skip_blanks(text, skip_closing_mark(text, 0))
  while at < text.size {
    decreases text.size - at

    if is_bank_mark_at(text, at) {
      at = skip_blanks(text, at + 2)
      continue
    }

    word = @tag_at(text, at) else @after.starting_at(text, at) else return false
    if naming_of(word.meaning) is :missing { return false }
    at = skip_blanks(text, word.edge)
  }

  true
}
