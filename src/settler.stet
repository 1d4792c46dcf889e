// Holds ambiguous amounts in a fixed queue until the document shows what its marks mean.

import ./currency { Currency }
import ./number { Both, Reading, Style }
import ./value { Value }

must only panic explicitly

// Byte positions from the start of the document. `end` is just past the last byte.
pub data Span { start: Int, end: Int }

// A decisive amount, and the style that it shows.
pub data Evidence { style: Style, span: Span }

// What a document has shown so far. A conflict has the first evidence for each style.
pub type Verdict = no_evidence | agreed(Evidence) | conflict(Evidence, Evidence)

// Why an amount wasn't settled. With `no_evidence`, the whole document has none.
pub type Reason = no_evidence | queue_full | conflict

pub type Outcome =
  | certain(Value)  // It has only one value, so it needs no evidence.
  | settled(Value, Evidence)
  | unsettled(Both, Reason)
  // It has a currency sign, but no configured convention can read it.
  | unreadable

// `span` covers its signs, brackets and words. If it has no currency sign, it's only written like
// money, and is taken to be in the home currency.
pub data Amount { span: Span, currency: Currency, has_sign: Bool, outcome: Outcome }

// A currency that's assumed is shown in square brackets.
pub Amount is Shown {
  fn text(self) -> Text {
    code = if @has_sign { @currency.code() } else { "[{@currency.code()}]" }
    match @outcome {
      :certain(value) => "{code} {@currency.format(value)}"
      :settled(value, Evidence { span, .. }) =>
        "{code} {@currency.format(value)} (evidence at {span.start}..{span.end})"
      :unsettled(both, reason) => {
        (first, second) = (@currency.format(both.decimal_comma), @currency.format(both.decimal_dot))
        "{code} {first} or {second} ({reason.name})"
      }
      :unreadable => "{code} unreadable"
    }
  }
}

// An amount that has been found, before any evidence is applied to it.
pub data Candidate { span: Span, currency: Currency, has_sign: Bool, reading: Reading }

pub type Capacity = Size where it >= 1

// The queue is a ring. It's only in use while the document has no evidence, and the amounts that
// follow an ambiguous one wait there too, so that they don't overtake it.
pub type Settler {
  slots: List<Candidate>,
  head: Size = 0,
  size: Size = 0,
  verdict: Verdict = :no_evidence,
} where head < slots.size and size <= slots.size

pub fn Settler.new(capacity: Capacity) -> Settler {
  unused = Candidate {
    span: Span { start: 0, end: 0 },
    currency: Currency.new("XXX", 0),
    has_sign: false,
    reading: :unreadable,
  }

  Settler { slots: List.filled(capacity, unused) }
}

// Takes the document's next amount, and emits those that no longer have to wait.
pub fn Settler.add(edit self, candidate: Candidate, emit: fn(Amount)) {
  if candidate.reading is :decisive(_, style) {
    @verdict = weigh(@verdict, Evidence { style, span: candidate.span })
  }

  if @verdict is not :no_evidence {
    while @size > 0 { emit(settle(@pop(), @verdict, :no_evidence)) }
  } else if @size == @slots.size {
    emit(settle(@pop(), @verdict, :queue_full))
    while @size > 0 and @slots[@head].reading is not :two(_) {
      emit(settle(@pop(), @verdict, :queue_full))
    }
  }

  if @size > 0 or (candidate.reading is :two(_) and @verdict is :no_evidence) {
    @push(candidate)
  } else {
    emit(settle(candidate, @verdict, :no_evidence))
  }
}

// Ends the document. It emits all that's waiting, and forgets the evidence.
pub fn Settler.finish(edit self, emit: fn(Amount)) -> Verdict {
  while @size > 0 { emit(settle(@pop(), @verdict, :no_evidence)) }
  replace(edit @verdict, :no_evidence)
}

fn Settler.push(edit self, candidate: Candidate) {
  require @size < @slots.size

  at = @head + @size
  @slots[if at < @slots.size { at } else { at - @slots.size }] = candidate
  @size += 1
}

fn Settler.pop(edit self) -> Candidate {
  require @size > 0

  oldest = @slots[@head]
  @head = if @head + 1 < @slots.size { @head + 1 } else { 0 }
  @size -= 1
  oldest
}

fn weigh(verdict: Verdict, evidence: Evidence) -> Verdict {
  match verdict {
    :no_evidence => :agreed(evidence)
    :agreed(first) if first.style != evidence.style => :conflict(first, evidence)
    :agreed(_) | :conflict(_, _) => verdict
  }
}

// `impatience` is the reason to give if the amount is ambiguous and there's no evidence yet.
fn settle(candidate: Candidate, verdict: Verdict, impatience: Reason) -> Amount {
  outcome: Outcome = match candidate.reading {
    :one(value) | :decisive(value, _) => :certain(value)
    :unreadable => :unreadable
    :two(both) => match verdict {
      :agreed(evidence) => :settled(both.in_style(evidence.style), evidence)
      :conflict(_, _) => :unsettled(both, :conflict)
      :no_evidence => :unsettled(both, impatience)
    }
  }

  Amount {
    span: candidate.span,
    currency: candidate.currency,
    has_sign: candidate.has_sign,
    outcome,
  }
}
