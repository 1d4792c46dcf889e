// Decides whose a sign is when it stands between two numbers, as in "2 USD 5" and "2 USD 5 USD".

part of phrase

// How many more numbers are looked at to see whether a row of them ends with a sign.
const row_lookahead = 8

// A number that could take the sign before it. `start` includes a bracket, a minus or a $.
type Rival { start: Size, end: Size, is_money: Bool }

type Owner = earlier | probably_earlier | later

// Which number the sign at `start` goes with. `phrase` is the earlier one.
fn Grammar.owner(self, sign: Found<Meaning>, phrase: Phrase, text: [u8], start: Size) -> Owner {
  require sign.edge <= text.size

  if byte_at(text, sign.edge).is_digit() { return :later }
  if start == phrase.after { return :earlier }
  rival = @rival(text, sign.edge) else return :earlier

  // A $ nearly always leads, and a number that has named its currency doesn't need another sign.
  if sign.meaning is :home_sign or phrase.sign is :named(_) { return :later }
  if @row_ends_with(sign.meaning, text, rival) { return :earlier }

  // A colon or a plus ends the amount in "100 USD: 400.000" and "100 USD +12.50".
  is_adjacent = start == phrase.after + space_at(text, phrase.after)
  if is_adjacent and byte_at(text, rival.start) is ':' | '+' { return :earlier }

  is_money = phrase.is_money or phrase.sign is :home
  is_nearer = start - phrase.after < rival.start - sign.edge
  wins = if is_money == rival.is_money { is_nearer } else { is_money }
  if wins { :probably_earlier } else { :later }
}

// Whether each number from `first` on is followed by this sign.
fn Grammar.row_ends_with(self, sign: Meaning, text: [u8], first: Rival) -> Bool {
  var rival = first
  for _ in 0..row_lookahead {
    word = @after.starting_at(text, skip_blanks(text, rival.end)) else return false
    if word.meaning != sign { return false }
    rival = @rival(text, word.edge) else break
  }

  true
}

// Returns the next number, if it would take the sign that ends at `from`.
fn Grammar.rival(self, text: [u8], from: Size) -> Rival? {
  require from <= text.size

  start = skip_blanks(text, from)
  first_digit = next_digit(text, start)
  if first_digit == text.size { return none }

  var number = @empty_number
  after = text[number.read(text, first_digit, text.size)..]
  if @is_dated(number, after) or is_rate(after) { return none }
  scale = @scale(after)
  var size = scale.size + trailing_minus_at(after, scale.size)

  // In "100 USD $ 400.000" each number has a sign of its own.
  home_sign = text[start..first_digit].find('$')
  if home_sign is some(at) and skip_blanks(text, start + at + 1) > start + at + 1 { return none }

  if first_digit > start {
    before = text[..first_digit - Int(ends_with_leading_dot(text[..first_digit]))]
    prefix = @prefix(before, 0, -1)
    var lead = prefix.lead
    if prefix.bracketed is some(longer) and byte_at(after, skip_blanks(after, size)) == ')' {
      (lead, size) = (longer, skip_blanks(after, size) + 1)
    }

    if before.size - lead.size >= from { return none }
  }

  Rival {
    start,
    end: text.size - after.size + size,
    is_money: number.looks_like_money() or scale.size > 0 or home_sign is not none,
  }
}
