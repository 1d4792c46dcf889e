// Recognizes the "$ -" that a spreadsheet writes for zero. Before an amount with its own sign, it's
// an empty cell, and no part of the number on either side.

part of phrase

// Whether a $, a dash and a space end here.
fn ends_like_empty_cell(text: [u8], at: Size) -> Bool {
  require at <= text.size

  end = at - space_before(text, at)
  dash = end - dash_before(text, end)
  dash < end < at and byte_at(text, skip_blanks_back(text, dash) - 1) == '$'
}

// Whether the sign that ends here is a $ with a dash, a space and another sign after it. That may
// be in brackets.
fn Grammar.starts_empty_cell(self, text: [u8], sign_end: Size) -> Bool {
  require sign_end <= text.size

  dash = skip_blanks(text, sign_end)
  end = dash + dash_at(text, dash)
  next = end + space_at(text, end)
  sign = if byte_at(text, next) == '(' { skip_blanks(text, next + 1) } else { next }
  ends_like_empty_cell(text, next)
    and @after.starting_at(text, sign)?.meaning is some(:sign(_) | :home_sign)
}

// Whether the brackets that follow a "$ -" have their own sign once they're read without it, as in
// "$ - (12,50 €)". A $ beyond them may start another empty cell, so it doesn't count.
inline fn can_follow_empty_cell(short: Phrase) -> Bool {
  end = short.bracket_end else return false
  short.support.has_own_sign and (short.sign is :named(_) or short.after == end)
}
