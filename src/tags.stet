// Recognizes a tag, which is a sign that's alone in brackets, as in "Total (USD): 12.50".
//
// A tag names an amount's currency, but doesn't make an amount or evidence (see support.stet). One
// before a label's colon cancels the label.

part of phrase

inline fn Grammar.tag_at(self, text: [u8], at: Size) -> Found<Meaning>? {
  if byte_at(text, at) != '(' { return none }
  word = try @after.starting_at(text, skip_blanks(text, at + 1))
  end = skip_blanks(text, word.edge)
  is_tag = byte_at(text, end) == ')' and word.meaning is :sign(_) | :home_sign | :name(_)
  if is_tag { Found { meaning: word.meaning, edge: end + 1 } } else { none }
}

// The tag starts at `floor` or later.
inline fn Grammar.tag_before(self, text: [u8], floor: Size, end: Size) -> Found<Meaning>? {
  require end <= text.size

  if byte_at(text, end - 1) != ')' { return none }
  word = try @before.ending_at(text, floor, skip_blanks_back(text, end - 1))
  start = skip_blanks_back(text, word.edge)
  is_tag = start > floor and text[start - 1] == '(' and word.meaning is :sign(_) | :home_sign
  if is_tag { Found { meaning: word.meaning, edge: start - 1 } } else { none }
}

// A lead can only be cut after a tag if it has no other sign.
fn Lead.has_own_sign(self) -> Bool { @sign is not :missing and @cut(:tag) is none }

// Whether a number that has no sign before it but a tag is better read without that.
inline fn overrules_tag(prefix: Prefix, tagged: Phrase, short: Phrase) -> Bool {
  // The first tag in "100 (USD) 400.000 (COP)" is the 100's, though that's no amount.
  if prefix.tag_follows_number and short.sign is :named(_) and short.sign != tagged.sign {
    return true
  }

  // The one in "(USD) (5 EUR)" would cut the amount off from its closing bracket.
  tagged.sign is :missing or (short.is_negative and not tagged.is_negative)
}

// A label covers a number as it would without the tag at `start`, its padding, and a space before
// that, unless the label's colon comes after the tag.
fn Grammar.role_without_tag(self, history: [u8], start: Size) -> Role {
  require start <= history.size
  claim never panics
  claim terminates

  // `role` reads backward through one piece of text, so the two sides of the tag are joined in a
  // copy. That's an array, since a scanner never allocates.
  var text = [u8(0); 2 * reach]
  gap = @gap_before(history, history.size)
  after = history[(gap.colon else gap.start)..].last_items(reach)
  cut = if after.is_empty() { start } else { start - space_before(history, start) }
  before = history[..cut].last_items(text.size - after.size)
  size = before.size + after.size
  text[..before.size].copy_from(before)
  text[before.size..size].copy_from(after)

  role = @role(text[..size], max(size - reach, 0), -1)
  is_before_colon = (history[start..].has(':') or history[start..].contains(shortest_leader))
    and byte_at(history, skip_blanks_back(history, start) - 1) != ':'

  match role {
    :labeled | :fee_or_labeled if not is_before_colon => role
    :after_month => role
    else => :free
  }
}
