// Reads backward from a number, over its signs and an opening bracket.

part of phrase

// The signs before a number, and how many bytes they take.
type Lead {
  size: Size = 0,
  sign: Naming = :missing,
  has_minus: Bool = false,
  cuts: Cuts = [none; Stray.all.size],
} where sign is not :unclear and longest_cut(cuts) <= size

// What comes before a number.
pub type Prefix {
  lead: Lead,

  // The longer lead that counts if an opening bracket turns out to be closed.
  bracketed: Lead?,

  // The lead starts with the $ of some currency that isn't known, as in HK$.
  is_garbled: Bool,

  // There's a currency sign with nothing between it and the digits.
  has_touching_sign: Bool,

  // It comes one space after a short number, as the 500 does in 45 500.
  follows_group: Bool,

  // Its only sign is a tag, which comes after a number that's no amount.
  tag_follows_number: Bool,
  role: Role,
}
  where lead.sign is :missing
    or (lead.cut(:empty_cell) is none and bracketed?.cut(:empty_cell) is none)

// The most bytes that an amount can take of it.
pub spec fn Prefix.size(self) -> Int { max(@lead.size, @bracketed?.size else 0) }

// Whether its signs are all of configured currencies.
pub spec fn Prefix.is_in(self, config: Config) -> Bool {
  @lead.sign.is_in(config) and (@bracketed else @lead).sign.is_in(config)
}

spec fn Prefix.has_sure_sign(self) -> Bool {
  @role is :free and @lead.has_own_sign() and (@bracketed else @lead).has_own_sign()
}

// Whether a lead is within the text, and leaves alone the amount that ends at `floor`.
fn Lead.fits(self, text: [u8], floor: Int) -> Bool {
  @size == 0 or @size <= text.size - max(floor, 0)
}

// `history` ends where the number starts, and is within its reach from `first` on. The last amount
// ended at `last_end`, which may be before either.
pub fn Grammar.prefix(self, history: [u8], first: Size, last_end: Int) -> Prefix {
  require first == 0 or first + widest_label_gap <= history.size
  require -(1 << 57) <= last_end <= history.size
  claim never panics
  claim terminates
  claim result.size() == 0 or result.size() <= history.size - max(first, last_end)
  claim result.is_in(@config)
  claim if result.lead.has_own_sign() { result.has_sure_sign() }

  text = history[first..]
  floor = last_end - first
  lead = @extend_lead(Lead {}, text, floor)
  gap = skip_blanks_back(text, text.size - lead.size)
  var bracketed: Lead? = none
  if byte_at(text, gap - 1) == '(' and gap > floor {
    // A sign inside the bracket ends no description.
    var inner = Lead { ..lead, size: text.size - gap + 1 }
    inner.forbid_cut(:description)
    if lead.sign is :missing and inner.size <= sign_reach and ends_like_empty_cell(text, gap - 1) {
      inner.allow_cut(:empty_cell)
    }

    bracketed = @extend_lead(inner, text, floor)
  }

  longest = bracketed else lead
  role: Role = if longest.size == 0 {
    @role(history, first, last_end)
  } else if lead.cut(:tag) == 0 and not lead.has_minus and bracketed is none {
    @role_without_tag(history, history.size - lead.size)
  } else {
    :free
  }

  Prefix {
    lead,
    bracketed,
    is_garbled: longest.sign is :home
      and longest.has_own_sign()
      and is_country_before(text, text.size - longest.size),
    has_touching_sign: lead.has_own_sign()
      and @tag_before(text, 0, text.size) is none
      and byte_at(text, text.size - 1) != '-'
      and @gap_before(text, text.size).start == text.size,
    follows_group: ends_with_group(text, floor),
    tag_follows_number: longest.cut(:tag) is not none
      and follows_number(text, floor, text.size - longest.size),
    role,
  }
}

// Reads backward over a minus and currency signs, in either order.
inline fn Grammar.extend_lead(self, inner: Lead, text: [u8], floor: Int) -> Lead {
  require inner.fits(text, floor) and floor <= text.size
  claim result.fits(text, floor)
  claim result == inner or result.size > inner.size
  claim if inner.has_own_sign() { result.has_own_sign() }
  claim result.sign == inner.sign or (result.sign is not :missing and result.sign.is_in(@config))

  var lead = inner
  loop {
    decreases text.size - lead.size

    start = text.size - lead.size
    if not lead.has_minus and @minus_before(text, floor, start) is some(at) {
      if lead.sign is not :missing and ends_like_empty_cell(text, start) { return lead }
      lead = Lead { ..lead, size: text.size - at, has_minus: true }

      // Leaving out a sign inside the minus would turn a debit into a credit.
      lead.forbid_cut(:description)
      continue
    }

    if lead.sign is :named(_) { return lead }
    gap = @gap_before(text, start)
    tag = @tag_before(text, max(floor, 0), gap.start)
    word = tag else @before.ending_at(text, max(floor, 0), gap.start) else return lead
    if text.size - word.edge > sign_reach { return lead }
    sign = naming_of(word.meaning)
    if sign is :missing or sign == lead.sign { return lead }

    if tag is none or lead.has_own_sign() { lead.forbid_cut(:tag) } else { lead.allow_cut(:tag) }
    if gap.is_column_break { lead.allow_cut(:description) }
    lead = Lead { ..lead, size: text.size - word.edge, sign }
  }
}

// Returns where a minus starts. A dash isn't one in a range such as $5-$9, in a row of dashes, or
// joined to an ordinary word.
fn Grammar.minus_before(self, text: [u8], floor: Int, from: Size) -> Size? {
  require from <= text.size
  claim if result is some(at) { floor < at < from }

  end = from - space_before(text, from)
  start = end - dash_before(text, end)
  if start == end or start <= floor or dash_before(text, start) > 0 { return none }

  // With a space after it, as in "Domicilio - 5.000", a hyphen is punctuation unless it
  // follows a $.
  if end < from and not text[..end].ends_with("−") {
    return if byte_at(text, start - space_before(text, start) - 1) == '$' { start } else { none }
  }

  is_minus = not is_word_before(text, start)
    or @before.ending_at(text, max(floor, 0), start)?.meaning is some(:sign(_))

  if is_minus { start } else { none }
}

fn ends_with_group(text: [u8], floor: Int) -> Bool {
  end = text.size - space_before(text, text.size)
  if end == text.size { return false }
  var start = end
  while byte_at(text, start - 1).is_digit() { start -= 1 }
  1 <= end - start <= 3
    and start > floor
    and not is_word_before(text, start)
    and byte_at(text, start - 1) is not '.' | ',' | '#'
    and not is_joined_before(text[..start], floor)
}

// Whether only blanks lie between here and an earlier digit that's in no amount.
fn follows_number(text: [u8], floor: Int, at: Size) -> Bool {
  require at <= text.size

  end = skip_blanks_back(text, at)
  end > floor and byte_at(text, end - 1).is_digit()
}

// What may lie between a sign and the rest of its amount. A leader's last dot stands for a colon.
type Gap { start: Size, colon: Size? = none, is_column_break: Bool = false }

const shortest_leader = "...."

// A colon or a plus may follow a sign, as in "Total USD: +12.50". Dots and blanks may line up the
// colon.
inline fn Grammar.gap_before(self, text: [u8], from: Size) -> Gap {
  require from <= text.size
  claim result.start <= from and (result.colon else 0) <= from

  end = from - Int(from == text.size and byte_at(text, from - 1) == '+')
  at = skip_blanks_back(text, end)
  if byte_at(text, at - 1) != ':' and not text[..at].ends_with(shortest_leader) {
    return Gap { start: at, is_column_break: follows_column_break(text, end) }
  }

  Gap { start: @skip_leader_back(text, 0, at - 1), colon: at - 1 }
}

// Goes back over the dots and blanks that line up a sign's or a heading's colon, but not over a dot
// that ends a word.
fn Grammar.skip_leader_back(self, text: [u8], first: Size, colon: Size) -> Size {
  require colon <= text.size
  claim result <= colon

  var at = skip_blanks_back(text, colon)
  while byte_at(text, at - 1) == '.' and @before.ending_at(text, first, at) is none {
    at = skip_blanks_back(text, at - 1)
  }

  at
}

// Whether a word of one or two capitals ends here.
fn is_country_before(text: [u8], at: Size) -> Bool {
  if byte_at(text, at - 1) is not 'A'..='Z' { return false }
  not is_word_before(text, if byte_at(text, at - 2) is 'A'..='Z' { at - 2 } else { at - 1 })
}

// The dot in $.50 is part of the number, and those in "No.50", "Total....50" and "S/.50" aren't.
pub inline fn Grammar.ends_with_leading_dot(self, text: [u8]) -> Bool {
  dot = text.size - 1
  byte_at(text, dot) == '.'
    and byte_at(text, dot - 1) != '.'
    and not is_word_before(text, dot)
    and @before.ending_at(text, 0, text.size)?.meaning is not some(:sign(_))
}
