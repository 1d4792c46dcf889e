// Holds ambiguous amounts in a fixed queue until their currency shows what its marks mean.

part evidence, proofs/settler

import ./currency { Currency, are_distinct, is_listed }
import ./number { Both, Reading, Style }
import ./value { Value }

must only panic explicitly

// Byte positions from the start of the document. `end` is just past the last byte.
pub data Span { start: Int, end: Int }

// A decisive amount, and the style that it shows.
pub data Evidence { style: Style, span: Span }

// What a document has shown so far. A conflict has one currency's first evidence for each style.
pub type Verdict = no_evidence | agreed(Evidence) | conflict(Evidence, Evidence)

// Why an amount wasn't settled. With `no_evidence`, the whole document has none in its currency.
pub type Reason = no_evidence | queue_full | conflict

pub type Outcome =
  | certain(Value)  // It has only one value, so it needs no evidence.
  | settled(Value, Evidence)
  | unsettled(Both, Reason)
  // It has a currency sign, or spaces and two decimals, but no sure reading. Or it has a small or
  // unclear scale after its closing bracket. Or it's a broken row, or a cell whose value or
  // currency isn't clear.
  | unreadable

pub const most_columns = 64

// A table's columns are counted from 1.
pub type Column = u8 where 1 <= it <= most_columns

// `span` covers its signs, brackets and words. If it has no currency sign, and no title or row
// names one, it's taken to be in the home currency. It has a `column` if it's from a table's cell.
pub data Amount {
  span: Span,
  currency: Currency,
  has_sign: Bool,
  column: Column? = none,
  outcome: Outcome,
}

// A currency that's assumed is shown in square brackets.
pub Amount is Shown {
  fn text(self) -> Text {
    code = if @has_sign { @currency.code() } else { "[{@currency.code()}]" }
    match @outcome {
      :certain(value) => "{code} {@currency.format(value)}"
      :settled(value, Evidence { span, .. }) =>
        "{code} {@currency.format(value)} (evidence at {span.start}..{span.end})"
      :unsettled(both, reason) => {
        (first, second) = (@currency.format(both.decimal_comma), @currency.format(both.decimal_dot))
        "{code} {first} or {second} ({reason.name})"
      }
      :unreadable => "{code} unreadable"
    }
  }
}

// An amount that has been found, before any evidence is applied to it.
pub data Candidate {
  span: Span,
  currency: Currency,
  has_sign: Bool,
  column: Column? = none,
  reading: Reading,
}

// No list can be longer than this.
pub type Capacity = Int where 1 <= it < 1 << 48

// The queue is a ring, with one slot more than its capacity for the amount that's arriving. Those
// that follow an ambiguous amount wait there too, in any currency, so that they don't overtake it.
pub type Settler {
  slots: List<Candidate>,
  head: Size = 0,
  pub readonly size: Size = 0,

  // Each currency that an amount can have, and what the document has shown of it.
  pub readonly currencies: List<Currency>,
  pub readonly verdicts: List<Verdict>,

  // The whole document's verdict, which settles nothing.
  pub readonly overall: Verdict = :no_evidence,

  // Every amount that the document has had so far.
  pub readonly found: ProofOnly<List<Candidate>> = proof_only([]),
} where head < slots.size and size <= slots.size and verdicts.size == currencies.size
  claim @currencies.size > 0 and are_distinct(@currencies)
  claim every each in @found { is_listed(each.currency, @currencies) }
  // The queue has the last of them, and the verdicts sum up all of them.
  claim @size <= @found.size
  claim every place in 0..@size {
    at = @head + place
    @slots[if at < @slots.size { at } else { at - @slots.size }]
      == @found[@found.size - @size + place]
  }
  claim every i, verdict in @verdicts { verdict == currency_verdict(@found, @currencies[i]) }
  claim @overall == document_verdict(@found, @currencies[0])

// The home currency is the first of `currencies`.
internal fn Settler.new(capacity: Capacity, take currencies: List<Currency>) -> Settler {
  proved require currencies.size > 0 and are_distinct(currencies)
  claim result.is_fresh() and result.found.is_empty()
  claim result.capacity() == capacity and result.currencies == currencies

  unused = Candidate {
    span: Span { start: 0, end: 0 },
    currency: Currency.new("XXX", 0),
    has_sign: false,
    reading: :unreadable,
  }

  verdicts = List.filled(currencies.size, Verdict.no_evidence)
  Settler { slots: List.filled(capacity + 1, unused), currencies, verdicts }
}

pub spec fn Settler.capacity(self) -> Int { @slots.size - 1 }

// The amounts that have left the queue.
pub spec fn Settler.released(self) -> [Amount] {
  first_amounts(@found, @found.size - @size, @capacity())
}

pub fn Settler.has_room(self) -> Bool { @size < @slots.size }

// Takes the document's next amount. Call `next` until it returns none before adding another.
internal fn Settler.add(edit self, candidate: Candidate) {
  require @has_room()
  proved require is_listed(candidate.currency, @currencies)
  claim @found == old @found + [candidate] and @size == old @size + 1

  prove every known in @currencies {
    before = currency_verdict(@found, known)
    currency_verdict(@found + [candidate], known)
      == if candidate.evidence_on(known) is some(evidence) {
        weigh(before, evidence)
      } else {
        before
      }
  } by {
    weighs_as_described(@found, candidate, known)
  }

  proof ranks_as_described(@found, candidate, @currencies[0])

  // Starting over keeps the same few slots in the cache while nothing has to wait.
  if @size == 0 { @head = 0 }
  free = @slot(@size)

  if candidate.reading is :decisive(_, style) {
    index = @index_of(candidate.currency)
    proof only_the_code_matters(@found + [candidate], @currencies[index], candidate.currency)
    verdict = weigh(@verdicts[index], Evidence { style, span: candidate.span })
    @verdicts[index] = verdict
    if outranks(verdict, @overall, is_home: index == 0) { @overall = verdict }
  }

  @slots[free] = candidate
  @size += 1
  @found = proof_only(@found + [candidate])
}

// Returns the oldest amount, unless it can still wait for evidence.
internal fn Settler.next(edit self, has_ended: Bool) -> Amount? {
  proved require is_in_order(@found) and (@has_room() or not has_ended)

  // The amounts come out one after another, each as the whole document so far says that it should.
  spec i = old (@found.size - @size)
  claim @size == old @size - Int(result is not none) and @has_room()
  claim if has_ended and result is none { @size == 0 }
  claim if result is some(amount) {
    amount == amount_at(@found, i, @capacity())
      and @released() == old @released() + [amount]
      and (has_ended or is_final(@found, i, @capacity()))
  }

  // Only an ambiguous amount is held back, and only while its currency has shown nothing.
  claim if result is none and @size > 0 {
    not has_ended
      and @waiting(0).reading is :two(_)
      and @verdict_on(@waiting(0).currency) is :no_evidence
  }

  if @size == 0 { return none }
  oldest = @slots[@head]
  verdict = @verdict_on(oldest.currency)
  needs_evidence = oldest.reading is :two(_) and verdict is :no_evidence
  if needs_evidence and @has_room() and not has_ended { return none }

  reason: Reason = if has_ended { :no_evidence } else { :queue_full }
  proof settles_as_described(@found, @found.size - @size, @capacity(), reason)
  @head = @slot(1)
  @size -= 1
  settle(oldest, verdict, reason)
}

// Forgets the evidence, once the document's last amount has come out.
pub fn Settler.end_document(edit self) -> Verdict {
  require @size == 0
  claim result == document_verdict(old @found, @currencies[0])
  claim @is_fresh() and @found.is_empty()

  @found = proof_only([])
  @verdicts.fill(:no_evidence)
  replace(edit @overall, :no_evidence)
}

fn Settler.verdict_on(self, currency: Currency) -> Verdict {
  proved require is_listed(currency, @currencies)
  claim result == currency_verdict(@found, currency)

  index = @index_of(currency)
  proof only_the_code_matters(@found, @currencies[index], currency)
  @verdicts[index]
}

fn Settler.index_of(self, currency: Currency) -> Size {
  proved require is_listed(currency, @currencies)
  claim result < @currencies.size and @currencies[result].has_code_of(currency)

  @currencies.find_where(known => known.has_code_of(currency))
    else panic("every amount is in one of the configured currencies")
}

// Whether it holds no amount and no evidence.
pub spec fn Settler.is_fresh(self) -> Bool {
  @size == 0 and @overall is :no_evidence and @verdicts.all(verdict => verdict is :no_evidence)
}

// The amount with this place in the queue, where 0 is the oldest.
pub spec fn Settler.waiting(self, place: Int) -> Candidate {
  require 0 <= place < @size

  at = @head + place
  @slots[if at < @slots.size { at } else { at - @slots.size }]
}

// Where the amount with this place in the queue is kept.
fn Settler.slot(self, place: Size) -> Size {
  require place <= @slots.size

  if @head + place < @slots.size { @head + place } else { @head + place - @slots.size }
}

fn weigh(verdict: Verdict, evidence: Evidence) -> Verdict {
  match verdict {
    :no_evidence => :agreed(evidence)
    :agreed(first) if first.style != evidence.style => :conflict(first, evidence)
    :agreed(_) | :conflict(_, _) => verdict
  }
}

// Whether a currency's verdict becomes the document's. The first conflict comes before all else,
// then the home currency's evidence, and then whichever came first.
table outranks(verdict: Verdict, overall: Verdict, is_home: Bool) -> Bool {
  _               | :conflict(_, _) | _ => false
  :conflict(_, _) | _               | _ => true
  _               | :no_evidence    | _ => true
  _               | :agreed(_)      | _ => is_home
}

// `without_evidence` is the reason to give if the amount is ambiguous and there's no evidence yet.
fn settle(candidate: Candidate, verdict: Verdict, without_evidence: Reason) -> Amount {
  outcome: Outcome = match candidate.reading {
    :one(value) | :decisive(value, _) => :certain(value)
    :unreadable => :unreadable
    :two(both) => match verdict {
      :agreed(evidence) => :settled(both.in_style(evidence.style), evidence)
      // It came before the conflict, and was only waiting behind an amount in another currency.
      :conflict(first, second) if candidate.span.start < second.span.start =>
        :settled(both.in_style(first.style), first)
      :conflict(_, _) => :unsettled(both, :conflict)
      :no_evidence => :unsettled(both, without_evidence)
    }
  }

  Amount {
    span: candidate.span,
    currency: candidate.currency,
    has_sign: candidate.has_sign,
    column: candidate.column,
    outcome,
  }
}
