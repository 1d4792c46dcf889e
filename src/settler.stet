// Holds ambiguous amounts in a fixed queue until the document shows what its marks mean.

import ./currency { Currency }
import ./number { Both, Reading, Style }
import ./value { Value }

must only panic explicitly

// Byte positions from the start of the document. `end` is just past the last byte.
pub data Span { start: Int, end: Int }

// A decisive amount, and the style that it shows.
pub data Evidence { style: Style, span: Span }

// What a document has shown so far. A conflict has the first evidence for each style.
pub type Verdict = no_evidence | agreed(Evidence) | conflict(Evidence, Evidence)

// Why an amount wasn't settled. With `no_evidence`, the whole document has none.
pub type Reason = no_evidence | queue_full | conflict

pub type Outcome =
  | certain(Value)  // It has only one value, so it needs no evidence.
  | settled(Value, Evidence)
  | unsettled(Both, Reason)
  // It has a currency sign, but no configured convention can read it.
  | unreadable

// `span` covers its signs, brackets and words. If it has no currency sign, it's only written like
// money, and is taken to be in the home currency.
pub data Amount { span: Span, currency: Currency, has_sign: Bool, outcome: Outcome }

// A currency that's assumed is shown in square brackets.
pub Amount is Shown {
  fn text(self) -> Text {
    code = if @has_sign { @currency.code() } else { "[{@currency.code()}]" }
    match @outcome {
      :certain(value) => "{code} {@currency.format(value)}"
      :settled(value, Evidence { span, .. }) =>
        "{code} {@currency.format(value)} (evidence at {span.start}..{span.end})"
      :unsettled(both, reason) => {
        (first, second) = (@currency.format(both.decimal_comma), @currency.format(both.decimal_dot))
        "{code} {first} or {second} ({reason.name})"
      }
      :unreadable => "{code} unreadable"
    }
  }
}

// An amount that has been found, before any evidence is applied to it.
pub data Candidate { span: Span, currency: Currency, has_sign: Bool, reading: Reading }

// No list can be longer than this.
pub type Capacity = Int where 1 <= it < 1 << 48

// The queue is a ring, with one slot more than its capacity for the amount that's arriving. Those
// that follow an ambiguous amount wait there too, so that they don't overtake it.
pub type Settler {
  slots: List<Candidate>,
  head: Size = 0,
  pub readonly size: Size = 0,
  pub readonly verdict: Verdict = :no_evidence,
} where head < slots.size and size <= slots.size

pub fn Settler.new(capacity: Capacity) -> Settler {
  unused = Candidate {
    span: Span { start: 0, end: 0 },
    currency: Currency.new("XXX", 0),
    has_sign: false,
    reading: :unreadable,
  }

  Settler { slots: List.filled(capacity + 1, unused) }
}

pub fn Settler.has_room(self) -> Bool { @size < @slots.size }

// Takes the document's next amount. Call `next` until it returns none before adding another.
pub fn Settler.add(edit self, candidate: Candidate) {
  require @has_room()

  // A decisive amount is always heard, and one that disagrees always makes a lasting conflict.
  claim if candidate.reading is :decisive(_, style) {
    @verdict is :conflict(_, _) or (@verdict is :agreed(evidence) and evidence.style == style)
  } else {
    @verdict == old @verdict
  }

  claim match old @verdict {
    :no_evidence => @verdict is not :conflict(_, _)
    :agreed(first) => @verdict == old @verdict
      or (@verdict is :conflict(earlier, later) and earlier == first and later.style != first.style)
    :conflict(_, _) => @verdict == old @verdict
  }

  if candidate.reading is :decisive(_, style) {
    @verdict = weigh(@verdict, Evidence { style, span: candidate.span })
  }

  // Starting over keeps the same few slots in the cache while nothing has to wait.
  if @size == 0 { @head = 0 }
  @slots[@slot(@size)] = candidate
  @size += 1
}

// Returns the oldest amount, unless it can still wait for evidence.
pub fn Settler.next(edit self, has_ended: Bool) -> Amount? {
  // Only an ambiguous amount is held back, and only while the document has shown nothing.
  claim if result is none and @size > 0 {
    not has_ended and @waiting(0).reading is :two(_) and @verdict is :no_evidence
  }

  // An amount is left unsettled only for the reason that's given.
  claim if result is some(amount) and amount.outcome is :unsettled(_, reason) {
    match reason {
      :no_evidence => has_ended and @verdict is :no_evidence
      :queue_full => old @size == @slots.size and @verdict is :no_evidence
      :conflict => @verdict is :conflict(_, _)
    }
  }

  // Once the evidence disagrees, nothing more is settled.
  claim if result is some(amount) and amount.outcome is :settled(_, evidence) {
    @verdict == :agreed(evidence)
  }

  if @size == 0 { return none }
  oldest = @slots[@head]
  needs_evidence = oldest.reading is :two(_) and @verdict is :no_evidence
  if needs_evidence and @has_room() and not has_ended { return none }

  @head = @slot(1)
  @size -= 1
  settle(oldest, @verdict, if has_ended { :no_evidence } else { :queue_full })
}

// Forgets the evidence, once the document's last amount has come out.
pub fn Settler.end_document(edit self) -> Verdict {
  require @size == 0

  replace(edit @verdict, :no_evidence)
}

// The amount with this place in the queue, where 0 is the oldest.
pub spec fn Settler.waiting(self, place: Int) -> Candidate {
  require 0 <= place < @size

  at = @head + place
  @slots[if at < @slots.size { at } else { at - @slots.size }]
}

// Where the amount with this place in the queue is kept.
fn Settler.slot(self, place: Size) -> Size {
  require place <= @slots.size

  if @head + place < @slots.size { @head + place } else { @head + place - @slots.size }
}

fn weigh(verdict: Verdict, evidence: Evidence) -> Verdict {
  match verdict {
    :no_evidence => :agreed(evidence)
    :agreed(first) if first.style != evidence.style => :conflict(first, evidence)
    :agreed(_) | :conflict(_, _) => verdict
  }
}

// `without_evidence` is the reason to give if the amount is ambiguous and there's no evidence yet.
fn settle(candidate: Candidate, verdict: Verdict, without_evidence: Reason) -> Amount {
  outcome: Outcome = match candidate.reading {
    :one(value) | :decisive(value, _) => :certain(value)
    :unreadable => :unreadable
    :two(both) => match verdict {
      :agreed(evidence) => :settled(both.in_style(evidence.style), evidence)
      :conflict(_, _) => :unsettled(both, :conflict)
      :no_evidence => :unsettled(both, without_evidence)
    }
  }

  Amount {
    span: candidate.span,
    currency: candidate.currency,
    has_sign: candidate.has_sign,
    outcome,
  }
}
