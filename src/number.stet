// Reads one number, by running a small recognizer for each convention side by side.

part written

import ./chars { byte_at, is_word_at, space_at }
import ./value { Digits, Value }

must only panic explicitly

pub type Mark = dot | comma | apostrophe | space

// Whether a comma marks decimals and a dot thousands, or the other way around.
pub type Style = decimal_comma | decimal_dot

// A way to write numbers. Any group mark but the last may be `millions`, as in 1'234.567.
pub table Convention | style: Style   | thousands: Mark | millions: Mark {
  colombian          | :decimal_comma | :dot            | :apostrophe  // 1.234.567,89
  english            | :decimal_dot   | :comma          | :apostrophe  // 1,234,567.89
  french             | :decimal_comma | :space          | :space       // 1 234 567,89
  swiss              | :decimal_dot   | :apostrophe     | :apostrophe  // 1'234'567.89
}

const convention_count = Convention.all.size

// An ambiguous amount's value in each style.
pub data Both { decimal_comma: Value, decimal_dot: Value }

pub fn Both.in_style(self, style: Style) -> Value {
  match style {
    :decimal_comma => @decimal_comma
    :decimal_dot => @decimal_dot
  }
}

// What the conventions make of a number.
pub type Reading =
  | one(Value)
  // It has one value, and shows which style its writer uses.
  | decisive(Value, Style)
  | two(Both)
  | unreadable

// A recognizer's state, which is the part of the number that it's in.
type Stage = first_digits | after_thousands | after_millions | decimals | rejected

type Role = thousands | millions | decimal | foreign

// The digits between two marks. No group follows a `zero`, which is a first run of 0 or nothing.
// The first run may have more than three digits, since people write 1500.000 for 1.500.000.
type Run = first | zero | three | other

fn role(convention: Convention, mark: Mark) -> Role {
  if mark == convention.thousands { return :thousands }
  if mark == convention.millions { return :millions }
  if mark == decimal_mark(convention.style) { :decimal } else { :foreign }
}

table decimal_mark(style: Style) -> Mark {
  :decimal_comma => :comma
  :decimal_dot   => :dot
}

// The recognizer. It takes a run of digits, and the mark that follows it.
table next_stage(stage: Stage, run: Run, next: Role) -> Stage {
  :first_digits                       | _      | :decimal   => :decimals
  :first_digits                       | :first | :thousands => :after_thousands
  :first_digits                       | :first | :millions  => :after_millions
  :after_thousands                    | :three | :decimal   => :decimals
  :after_thousands or :after_millions | :three | :thousands => :after_thousands
  :after_thousands or :after_millions | :three | :millions  => :after_millions
  _                                   | _      | _          => :rejected
}

// Each recognizer's next stage, by mark, run, convention and stage, so that a step has no branches.
type Transitions = [[[[Stage; 5]; convention_count]; 4]; 4]

const transitions: Transitions = tabulate()

fn tabulate() -> Transitions {
  var steps = [[[[Stage.rejected; 5]; convention_count]; 4]; 4]
  for mark in Mark.all {
    for run in Run.all {
      for i, convention in Convention.all {
        for stage in Stage.all {
          steps[Int(mark)][Int(run)][i][Int(stage)] = next_stage(stage, run, role(convention, mark))
        }
      }
    }
  }

  steps
}

// The part of a number that has been read so far. A mark is always followed by a digit.
pub type Number {
  stages: [Stage; convention_count],
  digits: Digits = Digits.new(),
  marks: Size = 0,
  last_mark: Mark? = none,
  starts_with_zero: Bool = false,
  may_have_spaces: Bool = true,
  pub readonly has_space: Bool = false,

  // How many digits there are in the first run, the one before the last mark, and the current one.
  first_size: Size = 0,
  previous_size: Size = 0,
  run_size: Size = 0,

  // All that has been read, which the other fields sum up.
  pub readonly written: ProofOnly<Written>,
}
  claim every convention: Convention { @stages[Int(convention)] == @written.stage(convention) }
  claim @marks == @written.marks.size and @last_mark == @written.marks.last()?.mark
  claim @digits == Digits.new().after(@written.digits)
  claim @first_size == if @marks == 0 { 0 } else { @written.run_size(0) }
  claim @previous_size == @written.run_size(@marks - 1)
  claim @run_size == @written.run_size(@marks) and @run_size <= @written.digits.size
  claim @first_size <= @written.digits.size
  claim @starts_with_zero == (@written.run_size(0) > 0 and @written.digits.first() == '0')
  claim @may_have_spaces == @written.may_have_spaces
  claim @has_space == any placed in @written.marks { placed.mark is :space }

pub fn Number.new(conventions: [Convention]) -> Number {
  claim result.written == Written { conventions }
  claim result.largest_count() == 0

  var stages = [Stage.rejected; convention_count]
  for convention in conventions { stages[Int(convention)] = :first_digits }

  Number { stages, written: proof_only(Written { conventions }) }
}

// No count grows by more than one for each byte that's read.
pub fn Number.largest_count(self) -> Size { max(@marks, max(@run_size, @digits.dropped)) }

// Keeps the end of a date apart from what follows it, as in "07/01/27 450,00".
pub fn Number.end_at_a_space(edit self) {
  @may_have_spaces = false
  @written = proof_only(Written { ..@written, may_have_spaces: false })
}

// Reads digits and marks from `from`, and returns where it stopped. If that's before `limit`, the
// number has ended. Otherwise it may go on in text that hasn't arrived.
pub fn Number.read(edit self, text: [u8], from: Size, limit: Size) -> Size {
  require from <= limit <= text.size
  require @largest_count() + (limit - from) <= 1 << 56
  claim from <= result <= text.size and @largest_count() <= old @largest_count() + (result - from)
  claim if from < limit and text[from].is_digit() { result > from }
  claim @written.size() <= (old @written).size() + (result - from)
  claim (@written, Int(result)) == (old @written).after(text, from, limit)

  var at = from
  while at < limit {
    invariant at <= text.size and @largest_count() <= old @largest_count() + (at - from)
    invariant @written.size() <= (old @written).size() + (at - from)
    invariant @written.after(text, at, limit) == (old @written).after(text, from, limit)

    if @marks == 0 and @run_size == 0 { @starts_with_zero = text[at] == '0' }
    size = @digits.read(text[at..limit])
    @run_size += size
    proof reads_digits(@written, text, at, at + size, limit)
    proof value.reads_in_parts(Digits.new(), @written.digits, text[at..at + size])
    @written = proof_only(Written { ..@written, digits: @written.digits + text[at..at + size] })
    at += size
    if at == limit { break }

    (mark, mark_size) = mark_at(text, at) else break
    if not byte_at(text, at + mark_size).is_digit() { break }
    if mark is :space and not @may_have_spaces { break }
    if text[at] == ' ' and not @groups_with_space() { break }
    @push_mark(mark)
    at += mark_size
  }

  at
}

// Colombians write ",oo" or ".oo" for zero cents. Returns the size of that ending, or 0.
pub inline fn zero_cents_size(after: [u8]) -> Size {
  claim result <= after.size

  is_ending = after is ['.' | ',', 'o' | 'O', 'o' | 'O', ..]
    and not is_word_at(after, 3)
    and not (byte_at(after, 3) is '.' | ',' and byte_at(after, 4).is_digit())

  if is_ending { 3 } else { 0 }
}

// The finished number with any such ending read as two zeros, if a convention accepts that.
pub inline fn Number.with_zero_cents(self, after: [u8]) -> Number {
  require @largest_count() + after.size <= 1 << 56
  claim result.written
    == if zero_cents_size(after) > 0 {
      @written.with_zeros_after(if after[0] == '.' { :dot } else { :comma })
    } else {
      @written
    }

  if zero_cents_size(after) == 0 { return self }
  var longer = copy self
  longer.push_mark(if after[0] == '.' { :dot } else { :comma })
  _ = longer.read("00", 0, 2)
  if longer.is_readable() { longer } else { self }
}

// Returns the mark that starts here, and its size. People type `, ´, ‘, ’ and ′ for an apostrophe.
inline fn mark_at(text: [u8], at: Size) -> (Mark, Size)? {
  match byte_at(text, at) {
    '.' => (:dot, 1)
    ',' => (:comma, 1)
    '\'' | '`' => (:apostrophe, 1)
    0xc2 if byte_at(text, at + 1) == 0xb4 => (:apostrophe, 2)
    0xe2 if byte_at(text, at + 1) == 0x80 and byte_at(text, at + 2) is 0x98 | 0x99 | 0xb2 =>
      (:apostrophe, 3)
    else => {
      size = space_at(text, at)
      if size > 0 and is_group_at(text, at + size) { (:space, size) } else { none }
    }
  }
}

pub fn is_group_at(text: [u8], at: Size) -> Bool {
  byte_at(text, at).is_digit()
    and byte_at(text, at + 1).is_digit()
    and byte_at(text, at + 2).is_digit()
    and not byte_at(text, at + 3).is_digit()
}

// A plain space usually separates two numbers, so it's only a mark where a recognizer expects one.
// It isn't one after a padded number, which may be a day.
fn Number.groups_with_space(self) -> Bool {
  if @marks == 0 and @starts_with_zero { return false }
  @run_size <= 3 and next_stage(@stages[Int(Convention.french)], @run(), :thousands) != :rejected
}

pub fn Number.push_mark(edit self, mark: Mark) {
  require @marks < 1 << 56
  claim @marks == old @marks + 1 and @run_size == 0

  run = @run()
  for i in 0..convention_count {
    @stages[i] = transitions[Int(mark)][Int(run)][i][Int(@stages[i])]
  }

  if @marks == 0 { @first_size = @run_size }
  @previous_size = @run_size
  @marks += 1
  @last_mark = mark
  if mark is :space { @has_space = true }
  @run_size = 0
  @written = proof_only(
    Written { ..@written, marks: @written.marks + [Placed { mark, at: @written.digits.size }] }
  )
}

fn Number.run(self) -> Run {
  if @marks > 0 {
    return if @run_size == 3 { :three } else { :other }
  }

  if @run_size == 0 or (@run_size == 1 and @starts_with_zero) { :zero } else { :first }
}

// How many digits it has, if it has no marks.
pub fn Number.plain_size(self) -> Size? {
  if @marks == 0 { @run_size } else { none }
}

pub fn Number.could_be_year(self) -> Bool {
  @plain_size() == 4 and @digits.value(0, is_negative: false) is :exact(1900..=2099)
}

// Whether it's like 7.1.27, 07.01.2027 or 2027.01.07, which no convention accepts.
pub fn Number.is_dotted_date(self) -> Bool {
  @marks == 2
    and @last_mark == :dot
    and @previous_size <= 2
    and (@first_size, @run_size) is (1..=2, 2 | 4) | (4, 1..=2)
}

// Whether it's like 07.01, a day and a month in either order.
pub fn Number.is_padded_date(self) -> Bool {
  @starts_with_zero
    and (@marks, @first_size, @run_size) is (1, 2, 2)
    and @last_mark == :dot
    and @digits.value(0, is_negative: false) is :exact(digits)
    and 1 <= digits % 100 <= 31
}

// Whether it has groups or two decimals. Money isn't padded like the 07.01 of a date.
pub fn Number.looks_like_money(self) -> Bool {
  match @marks {
    0 => false
    1 if @run_size == 2 => @first_size == 1 or (@first_size > 1 and not @starts_with_zero)
    1 => @run_size == 3 and 1 <= @first_size <= 3 and not @starts_with_zero
    else => not @starts_with_zero or @has_groups_and_decimals()
  }
}

// Whether it's like 1.234,56, which no time, version or identity number is.
pub fn Number.has_groups_and_decimals(self) -> Bool {
  claim result == @written.has_groups_and_decimals()

  @marks >= 2 and @stages.has(:decimals)
}

// Whether it ends like 0,50 or 0.50, whether or not a convention accepts it.
pub fn Number.has_two_decimals(self) -> Bool {
  @last_mark is some(:dot | :comma) and @run_size == 2
}

// Whether it could be the end of a number that's grouped by spaces, like 500, 500,25 or 234 567.
pub fn Number.could_be_last_groups(self) -> Bool {
  if @marks == 0 { return @run_size == 3 }
  is_french = @stages[Int(Convention.french)] != :rejected
  @first_size == 3 and (is_french or (@marks == 1 and @run_size != 3))
}

// Whether a configured convention accepts the finished number.
pub inline fn Number.is_readable(self) -> Bool {
  claim result == @written.is_readable()

  @places(:decimal_comma) is not none or @places(:decimal_dot) is not none
}

// Reads the finished number. `zeros` is the power of ten that turns 1 into the smallest unit.
pub fn Number.reading(self, zeros: u8, is_negative: Bool) -> Reading {
  claim (result is :unreadable) == not @written.is_readable()
  claim (result is :two(_)) == @written.is_ambiguous()
  claim every style: Style {
    (result is :decisive(_, shown) and shown == style) == @written.shows(style)
  }

  claim result is :unreadable or @has_every_value(result, zeros, is_negative)

  comma_places = @places(:decimal_comma)
  dot_places = @places(:decimal_dot)
  if comma_places is some(comma) and dot_places is some(dot) and comma != dot {
    return :two(Both {
      decimal_comma: @digits.value(zeros - comma, is_negative),
      decimal_dot: @digits.value(zeros - dot, is_negative),
    })
  }

  places = comma_places else dot_places else return :unreadable
  only = @digits.value(zeros - places, is_negative)

  // Three decimals, as in 0.500, look too much like a group to be trusted with other amounts.
  if @last_mark is none | some(:apostrophe | :space) or (@marks == 1 and places == 3) {
    return :one(only)
  }

  :decisive(only, if comma_places is none { :decimal_dot } else { :decimal_comma })
}

// Whether the reading has the value that the number's writer meant, whichever convention that was.
pub spec fn Number.has_every_value(self, reading: Reading, zeros: u8, is_negative: Bool) -> Bool {
  every convention: Convention {
    if @written.places(convention) is some(places) {
      meant = @digits.value(zeros - places, is_negative)
      match reading {
        :one(only) | :decisive(only, _) => only == meant
        :two(both) if style_of(convention) is :decimal_comma => both.decimal_comma == meant
        :two(both) => both.decimal_dot == meant
        :unreadable => false
      }
    }
  }
}

// Returns how many decimals the number has in a style, if a convention of that style accepts it.
fn Number.places(self, style: Style) -> Size? {
  for i, convention in Convention.all {
    if convention.style != style { continue }
    match @stages[i] {
      :first_digits => return 0
      :after_thousands if @run_size == 3 => return 0
      :decimals => return @run_size
      else => {}
    }
  }

  none
}
