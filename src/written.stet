// Says how a number is read by looking at all of it at once, with no recognizers. Claims use this.

part of number

// A mark, and how many of the number's digits come before it.
pub spec data Placed { mark: Mark, at: Int }

// A number as it was written, and the conventions that it's read by.
pub spec data Written {
  conventions: List<Convention>,
  may_have_spaces: Bool = true,
  digits: List<u8> = [],
  marks: List<Placed> = [],
}

pub spec fn Written.size(self) -> Int { @digits.size + @marks.size }

// How many digits come after its first `count` marks, and before the next.
spec fn Written.run_size(self, count: Int) -> Int {
  if count < 0 { return 0 }
  (@marks.get(count)?.at else @digits.size) - (@marks.get(count - 1)?.at else 0)
}

// The number with the digit or the mark that the text starts with, and the bytes that this takes.
// It's none where the number ends.
pub spec fn Written.step(self, text: [u8]) -> (Written, Int)? {
  claim if result is some((_, size)) { 1 <= size <= min(3, text.size) }

  first = try text.first()
  if first.is_digit() { return (Written { ..self, digits: @digits + [first] }, 1) }

  (mark, size) = try first_mark(text)
  if not is_digit_at(text, size) { return none }
  if mark is :space {
    is_group = is_digit_at(text, size + 1)
      and is_digit_at(text, size + 2)
      and not is_digit_at(text, size + 3)
    if not @may_have_spaces or not is_group { return none }
    if first == ' ' and not @takes_plain_space() { return none }
  }

  (Written { ..self, marks: @marks + [Placed { mark, at: @digits.size }] }, size)
}

spec fn first_mark(text: [u8]) -> (Mark, Int)? {
  match text {
    ['.', ..] => (:dot, 1)
    [',', ..] => (:comma, 1)
    ['\'' | '`', ..] => (:apostrophe, 1)
    [0xc2, 0xb4, ..] => (:apostrophe, 2)
    [0xe2, 0x80, 0x98 | 0x99 | 0xb2, ..] => (:apostrophe, 3)
    [' ', ..] => (:space, 1)
    [0xc2, 0xa0, ..] => (:space, 2)
    [0xe2, 0x80, 0x87 | 0x89 | 0xaf, ..] => (:space, 3)
    else => none
  }
}

spec fn is_digit_at(text: [u8], at: Int) -> Bool { 0 <= at < text.size and text[at].is_digit() }

// Whether it's a whole French number that could take another group, like 45 or 45 000.
spec fn Written.takes_plain_space(self) -> Bool {
  if @marks.size > 0 {
    return @stage(:french) is :after_thousands and @run_size(@marks.size) == 3
  }

  @conventions.has(:french) and 1 <= @digits.size <= 3 and @digits[0] != '0'
}

// The number once it has taken each step that starts before `limit`, and where it stops.
pub spec fn Written.after(self, text: [u8], at: Int, limit: Int) -> (Written, Int) {
  require 0 <= at <= text.size
  decreases text.size - at

  if at >= limit { return (self, at) }
  (longer, size) = @step(text[at..]) else return (self, at)
  longer.after(text, at + size, limit)
}

// The number with a mark and two zeros, unless that leaves it unreadable.
pub spec fn Written.with_zeros_after(self, mark: Mark) -> Written {
  marks = @marks + [Placed { mark, at: @digits.size }]
  longer = Written { ..self, digits: @digits + ['0', '0'], marks }
  if longer.is_readable() { longer } else { self }
}

// How many decimals it has in a convention, if that's configured and accepts it.
pub spec fn Written.places(self, convention: Convention) -> Int? {
  if not @conventions.has(convention) { return none }
  last = @marks.last() else return 0
  if not @has_groups_before_last_mark(convention) { return none }
  if last.mark == marks_of(convention).decimal { return @digits.size - last.at }

  is_whole = last.mark == marks_of(convention).thousands
    and @may_have_groups()
    and @digits.size - last.at == 3

  if is_whole { 0 } else { none }
}

// Whether each mark but the last starts a group of three digits. The group before the decimals
// can't be marked as millions.
spec fn Written.has_groups_before_last_mark(self, convention: Convention) -> Bool {
  count = @marks.size
  if count <= 1 { return true }
  Marks { decimal, thousands, millions } = marks_of(convention)
  @may_have_groups()
    and (@marks[count - 1].mark != decimal or @marks[count - 2].mark == thousands)
    and every i in 1..count {
      mark = @marks[i - 1].mark
      (mark == thousands or mark == millions) and @marks[i].at - @marks[i - 1].at == 3
    }
}

// .500 and 0.500 have none.
spec fn Written.may_have_groups(self) -> Bool {
  @marks.size > 0
    and @marks[0].at > 0
    and @digits.size > 0
    and (@marks[0].at > 1 or @digits[0] != '0')
}

spec data Marks { decimal: Mark, thousands: Mark, millions: Mark }

// This repeats the table of conventions on purpose, so that a slip there breaks a proof.
spec fn marks_of(convention: Convention) -> Marks {
  match convention {
    :colombian => Marks { decimal: :comma, thousands: :dot, millions: :apostrophe }
    :english => Marks { decimal: :dot, thousands: :comma, millions: :apostrophe }
    :french => Marks { decimal: :comma, thousands: :space, millions: :space }
    :swiss => Marks { decimal: :dot, thousands: :apostrophe, millions: :apostrophe }
  }
}

pub spec fn style_of(convention: Convention) -> Style {
  if marks_of(convention).decimal is :comma { :decimal_comma } else { :decimal_dot }
}

pub spec fn Written.is_readable(self) -> Bool {
  @is_readable_in(:decimal_comma) or @is_readable_in(:decimal_dot)
}

spec fn Written.is_readable_in(self, style: Style) -> Bool {
  any convention: Convention {
    style_of(convention) == style and @places(convention) is not none
  }
}

// Whether two conventions put its decimal point in different places.
pub spec fn Written.is_ambiguous(self) -> Bool {
  any one: Convention {
    any other: Convention {
      @places(one) is some(a) and @places(other) is some(b) and a != b
    }
  }
}

// Whether only this style can read it, and its last dot or comma shows that. A lone mark before
// three decimals doesn't count.
pub spec fn Written.shows(self, style: Style) -> Bool {
  decimal: Mark = if style is :decimal_comma { :comma } else { :dot }
  @is_readable_in(style)
    and not (@is_readable_in(:decimal_comma) and @is_readable_in(:decimal_dot))
    and @marks.last() is some(last)
    and last.mark is :dot | :comma
    and not (@marks.size == 1 and last.mark == decimal and @digits.size - last.at == 3)
}

// Whether it's like 1.234,56.
pub spec fn Written.has_groups_and_decimals(self) -> Bool {
  @marks.size >= 2 and any convention: Convention {
    @places(convention) is not none and @marks[@marks.size - 1].mark == marks_of(convention).decimal
  }
}

// The stage that a convention's recognizer has to be in.
spec fn Written.stage(self, convention: Convention) -> Stage {
  if not @conventions.has(convention) { return :rejected }
  last = @marks.last() else return :first_digits
  if not @has_groups_before_last_mark(convention) { return :rejected }
  if last.mark == marks_of(convention).decimal { return :decimals }
  if not @may_have_groups() { return :rejected }
  if last.mark == marks_of(convention).thousands { return :after_thousands }
  if last.mark == marks_of(convention).millions { :after_millions } else { :rejected }
}

// The number once it has read one more digit or mark. Only claims use this.
pub fn Number.with_first_of(self, text: [u8]) -> Number {
  require text.size > 0 and @largest_count() < 1 << 56
  claim result.written == @written.after(text, 0, 1).0
  claim never panics
  claim terminates

  var longer = copy self
  _ = longer.read(text, 0, 1)
  longer
}

// A number holds nothing that depends on how many calls it took to read it.
pub proof fn is_what_was_written(one: Number, other: Number) {
  require one.written == other.written
  claim one == other
}

proof fn reads_digits(written: Written, text: [u8], from: Int, to: Int, limit: Int) {
  require 0 <= from <= to <= limit <= text.size, every i in from..to { text[i].is_digit() }
  decreases to - from
  claim written.after(text, from, limit)
    == Written { ..written, digits: written.digits + text[from..to] }.after(text, to, limit)

  if from < to { reads_digits(written, text, from, to - 1, limit) }
}
