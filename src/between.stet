// Decides whose a sign is when it stands between two numbers, as in "2 USD 5" and "2 USD 5 USD".

part of phrase

// A number that could take the sign before it. `start` includes a bracket, a minus or a $, and a
// colon or a leader with its padding.
type Rival {
  start: Size,
  end: Size,
  has_colon: Bool,
  is_money: Bool,

  // It isn't written like money and has a unit, as in "3 pedidos".
  is_count: Bool,

  // It has a $ and then a space, as the second number does in "100 USD $ 400.000".
  has_spaced_home_sign: Bool,
}

type Owner = earlier | probably_earlier | later

// Which number the sign at `start` goes with. `phrase` is the earlier one.
fn Grammar.owner(self, sign: Found<Meaning>, phrase: Phrase, text: [u8], start: Size) -> Owner {
  require sign.edge <= text.size

  if byte_at(text, sign.edge).is_digit() { return :later }
  if start == phrase.after { return :earlier }
  rival = @rival(text, sign.edge) else return :earlier

  // A $ nearly always leads.
  :sign(currency) = sign.meaning else return :later
  if leads_column(text, phrase.after, start, sign.edge, rival) { return :later }
  if rival.has_spaced_home_sign { return :earlier }

  row_end = @row_end(currency, text, rival)
  if row_end is :mixed_signs { return :earlier }

  is_beside = is_adjacent(text, phrase.after, start)
  ends_field = is_beside and text[sign.edge..rival.start].has('\t')

  // A number that has named its currency doesn't need another sign.
  if phrase.sign is :named(_) and not ends_field { return :later }
  if row_end is :same_sign { return :earlier }

  // A colon or a plus ends the amount in "100 USD: 400.000" and "100 USD +12.50".
  if is_beside and (rival.has_colon or byte_at(text, rival.start) == '+') { return :earlier }
  if ends_field or (is_beside and rival.is_count) { return :probably_earlier }

  // A wide gap ends the column in "500 USD    45.000".
  if is_beside and phrase.look is not :code and not is_adjacent(text, sign.edge, rival.start) {
    return :probably_earlier
  }

  is_money = phrase.look is :money or phrase.sign is :home
  is_nearer = start - phrase.after < rival.start - sign.edge
  wins = if is_money == rival.is_money { is_nearer } else { is_money }
  if wins { :probably_earlier } else { :later }
}

// Whether the sign at start..end is beside the next number, with a wider gap back to `from`.
fn leads_column(text: [u8], from: Size, start: Size, end: Size, next: Rival) -> Bool {
  not is_adjacent(text, from, start) and is_adjacent(text, end, next.start)
}

// Whether at most one space lies between two positions that have only blanks between them.
fn is_adjacent(text: [u8], from: Size, to: Size) -> Bool { to <= from + space_at(text, from) }

// Whether blanks follow the sign that ends here, or its bracket, and aren't a colon's padding.
fn is_gap_after_sign(text: [u8], end: Size) -> Bool {
  at = if byte_at(text, end) == ')' { end + 1 } else { end }
  skip_blanks(text, at) > at and not has_colon_after_sign(text, at)
}

// The next number takes the sign that ends here, so a dot that isn't its own is padding or a
// leader.
fn has_colon_after_sign(text: [u8], end: Size) -> Bool {
  at = skip_blanks(text, end)
  byte_at(text, at) == ':' or (byte_at(text, at) == '.' and not byte_at(text, at + 1).is_digit())
}

// Returns the next number, if it would take the sign that ends at `from`.
fn Grammar.rival(self, text: [u8], from: Size) -> Rival? {
  require from <= text.size
  claim if result is some(rival) { rival.end <= text.size }

  start = skip_blanks(text, from)
  first_digit = next_digit(text, start)
  if first_digit == text.size { return none }

  var bare = @empty_number
  rest = text[bare.read(text, first_digit, text.size)..]
  (number, after) = (bare.with_zero_cents(rest), rest[zero_cents_size(rest)..])
  if @is_dated(number, after) or is_rate(after) { return none }
  scale = @scale(after)
  var size = scale.size + trailing_minus_at(after, scale.size)

  if first_digit > start {
    before = text[..first_digit - Int(@ends_with_leading_dot(text[..first_digit]))]
    prefix = @prefix(before, 0, -1)
    var lead = prefix.lead
    if prefix.bracketed is some(longer)
        and closing_bracket(after, max(size, skip_closing_mark(after, 0))) is some(end) {
      (lead, size) = (longer, end)
    }

    if before.size - lead.size >= from { return none }
  }

  home_sign = text[start..first_digit].find('$')
  has_spaced_home_sign = home_sign is some(at) and is_gap_after_sign(text, start + at + 1)
  is_money = number.looks_like_money() or scale.size > 0 or home_sign is not none
  is_count = not is_money and @has_unit(scale.size, after)
  has_colon = has_colon_after_sign(text, from)
  end = text.size - after.size + size
  Rival {
    start: if has_colon { from } else { start },
    end,
    has_colon,
    is_money,
    is_count,
    has_spaced_home_sign,
  }
}
