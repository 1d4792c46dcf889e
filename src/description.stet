// Recognizes a sign that only ends a description, as USD does in "Compra de USD    $4.850 COP". It
// has a column break after it, and the amount has a code or a symbol of its own.

part of phrase

// Most padded amounts, like "$    500", have no word after them, and needn't be read again. A sign
// that `whole` refuses can keep it from its closing bracket.
inline fn Grammar.may_overrule_description(
  self,
  prefix: Prefix,
  whole: Phrase,
  text: [u8],
) -> Bool {
  whole.before_sign is not none
    or (prefix.bracketed is not none and whole.bracket_end is none)
    or @after.starting_at(text, whole.after + space_at(text, whole.after)) is not none
}

// Whether a phrase has its own code or symbol at most one space on, once it's read without the
// signs before its column break. `whole` is the phrase that has those signs.
fn Grammar.overrules_description(self, whole: Phrase, short: Phrase, text: [u8]) -> Bool {
  claim if result { short.support.has_own_sign }

  if not short.support.has_own_sign { return false }
  from = short.before_sign else return false
  word = @after.starting_at(text, from + space_at(text, from)) else return false
  :sign(currency) = word.meaning else return false
  if whole.after >= word.edge { return true }

  // The next number keeps a sign that `whole` leaves to it, as in "USD    5 COP    6", unless the
  // row ends in a sign.
  rival = @rival(text, word.edge) else return true

  // Where the row's end is out of reach, a run of the earlier sign would look just the same.
  is_long_run = text.size >= reach
    and whole.sign != :named(currency)
    and @row_end(currency, text, rival) is :same_sign

  is_long_run or @is_seen_to_end_in_sign(currency, text, rival)
}
