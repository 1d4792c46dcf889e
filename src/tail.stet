// Reads what a number goes on with, before any sign or bracket. That's its scale, unless spaces
// have split it where no configured convention reads them.

part of phrase

type Tail =
  | scale(Scale)
  // The other groups, with their decimals and scale. They're part of the same unreadable amount.
  | groups(size: Size, has_two_decimals: Bool)

inline fn Tail.size(self) -> Size {
  match self {
    :scale(scale) => scale.size
    :groups(size, _) => size
  }
}

// Groups are only taken after a sign, or in a money cell.
inline fn Grammar.tail(self, prefix: Prefix, number: Number, rest: [u8], kind: Kind) -> Tail {
  has_sign_before = (prefix.bracketed else prefix.lead).sign is not :missing or kind is :money
  is_split = has_sign_before and could_be_first_group(number, rest)
  if is_split { @later_groups(rest) } else { :scale(@scale(rest)) }
}

fn Grammar.later_groups(self, text: [u8]) -> Tail {
  claim result is :groups(size, _) and size <= text.size

  var end: Size = 0, last_group = @empty_number
  while is_spaced_group_at(text, end) { end += 4 }
  end = last_group.read(text, max(end - 3, 0), text.size)
  has_two_decimals = last_group.with_zero_cents(text[end..]).has_two_decimals()
  end += zero_cents_size(text[end..])
  :groups(end + @scale(text[end..]).size, has_two_decimals)
}

// Where a space isn't read as a mark, "$45 000" still mustn't pass for 45 pesos, or "45 000 COP"
// for none.
inline fn may_be_cut_at_a_space(prefix: Prefix, number: Number, text: [u8]) -> Bool {
  (prefix.follows_group and number.could_be_last_groups()) or could_be_first_group(number, text)
}

// Whether it's all or the end of a number like 45 000,00, which looks like money with no sign.
inline fn is_money_with_spaces(prefix: Prefix, number: Number) -> Bool {
  number.has_two_decimals()
    and (number.has_space or (prefix.follows_group and number.could_be_last_groups()))
}

inline fn could_be_first_group(number: Number, text: [u8]) -> Bool {
  number.plain_size() is some(1..=3) and is_spaced_group_at(text, 0)
}

// In "$45 120.000" the second number plainly stands alone.
fn is_spaced_group_at(text: [u8], at: Size) -> Bool {
  claim if result { at + 4 <= text.size }

  byte_at(text, at) == ' '
    and is_group_at(text, at + 1)
    and not (byte_at(text, at + 4) is '.' | ',' and is_group_at(text, at + 5))
}
