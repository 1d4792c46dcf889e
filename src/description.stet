// Recognizes a sign that only ends a description, as USD does in "Compra de USD    $4.850 COP". It
// has a column break after it, and the amount has a code or a symbol of its own.

part of phrase

fn Lead.after_break(self) -> Lead {
  if @size_after_break is some(size) { Lead { size, has_minus: @has_minus } } else { self }
}

// Most padded amounts, like "$    500", have no word after them, and needn't be read again. A sign
// that `wide` refuses can keep it from its closing bracket.
inline fn Grammar.may_follow_description(self, prefix: Prefix, wide: Phrase, text: [u8]) -> Bool {
  (prefix.lead.size_after_break is not none or prefix.bracketed?.size_after_break is not none)
    and (wide.before_sign is not none
      or (prefix.bracketed is not none and wide.bracket_end is none)
      or @after.starting_at(text, wide.after + space_at(text, wide.after)) is not none)
}

// Reads a phrase without the signs before its column break, if it then has its own code or symbol
// at most one space on. `wide` is the phrase that has those signs.
fn Grammar.read_after_description(
  self,
  prefix: Prefix,
  wide: Phrase,
  tail_size: Size,
  look: Look,
  text: [u8],
) -> Phrase? {
  require zero_cents_size(text) + tail_size <= text.size
  proved require wide.is_true_to(prefix, text, @config)
  claim if result is some(phrase) { phrase.is_true_to(prefix, text, @config) }

  near = Prefix {
    ..prefix,
    lead: prefix.lead.after_break(),
    bracketed: prefix.bracketed.map(lead => lead.after_break()),
    size_after_empty_cell: none,
    is_garbled: false,
  }

  phrase = @read_suffix(near, tail_size, look, text)
  if not phrase.support.has_own_sign { return none }
  from = try phrase.before_sign
  word = try @after.starting_at(text, from + space_at(text, from))
  :sign(currency) = word.meaning else return none

  // The next number keeps a sign that `wide` leaves to it, as in "USD    5 COP    6".
  if wide.after < word.edge and @rival(text, word.edge) is some(rival) {
    // Where the row's end is out of reach, a run of the earlier sign would look just the same.
    is_long_run = text.size >= reach
      and wide.sign != :named(currency)
      and @row_end(currency, text, rival) is :same_sign

    if not is_long_run and not @is_seen_to_end_in_sign(currency, text, rival) { return none }
  }

  Phrase { ..phrase, support: phrase.support.after_description(wide.support) }
}
