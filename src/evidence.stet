// Says what becomes of a document's amounts by looking at all of them, with no queue. Claims use
// this.

part of settler

// What comes out for the amount at `i`. It can wait for `capacity` more amounts.
pub spec fn amount_at(found: [Candidate], i: Int, capacity: Int) -> Amount {
  require 0 <= i < found.size, capacity >= 0

  Candidate { span, currency, has_sign, column, reading } = found[i]
  outcome: Outcome = match reading {
    :one(value) | :decisive(value, _) => :certain(value)
    :unreadable => :unreadable
    :two(both) if first_conflict(found[..i], currency) is not none => :unsettled(both, :conflict)
    :two(both) => match first_evidence(found[..min(i + capacity + 1, found.size)], currency) {
      some(evidence) => :settled(both.in_style(evidence.style), evidence)
      none => :unsettled(both, if found.size > i + capacity { :queue_full } else { :no_evidence })
    }
  }

  Amount { span, currency, has_sign, column, outcome }
}

pub spec fn first_amounts(found: [Candidate], count: Int, capacity: Int) -> [Amount] {
  require 0 <= count <= found.size, capacity >= 0
  claim result.size == count and every i in 0..count { result[i] == amount_at(found, i, capacity) }

  if count == 0 { return [] }
  first_amounts(found, count - 1, capacity) + [amount_at(found, count - 1, capacity)]
}

// The first conflict, or else the home currency's first evidence, or else the document's.
pub spec fn document_verdict(found: [Candidate], home: Currency) -> Verdict {
  if first_conflict(found, none) is some((first, later)) { return :conflict(first, later) }
  evidence = (first_evidence(found, home) else first_evidence(found, none)) else return :no_evidence
  :agreed(evidence)
}

spec fn currency_verdict(found: [Candidate], currency: Currency) -> Verdict {
  if first_conflict(found, currency) is some((first, later)) { return :conflict(first, later) }
  evidence = first_evidence(found, currency) else return :no_evidence
  :agreed(evidence)
}

// Here and below, a currency of none stands for any.
spec fn Candidate.evidence_on(self, currency: Currency?) -> Evidence? {
  :decisive(_, style) = @reading else return none
  if @currency.has_code_of(currency else @currency) {
    Evidence { style, span: @span }
  } else {
    none
  }
}

spec fn first_evidence(found: [Candidate], currency: Currency?) -> Evidence? {
  claim (result is none) == every each in found { each.evidence_on(currency) is none }
  claim result is none or any each in found { each.evidence_on(currency) == result }

  last = try found.last()
  first_evidence(found[..found.size - 1], currency) else last.evidence_on(currency)
}

// The first evidence that goes against its own currency's first, paired with that.
spec fn first_conflict(found: [Candidate], currency: Currency?) -> (Evidence, Evidence)? {
  last = try found.last()
  earlier = found[..found.size - 1]
  if first_conflict(earlier, currency) is some(pair) { return pair }

  later = try last.evidence_on(currency)
  first = try first_evidence(earlier, last.currency)
  if first.style != later.style { (first, later) } else { none }
}

// Each one has some bytes, and ends before any later one starts.
pub spec fn is_in_order(found: [Candidate]) -> Bool {
  (every each in found { 0 <= each.span.start < each.span.end }) and every j in 0..found.size {
    every i in 0..j { found[i].span.end <= found[j].span.start }
  }
}

// Whether nothing that's found later can change what comes out for the amount at `i`.
pub spec fn is_final(found: [Candidate], i: Int, capacity: Int) -> Bool {
  require 0 <= i < found.size

  found[i].reading is not :two(_)
    or found.size > i + capacity
    or first_evidence(found, found[i].currency) is not none
}

// A document has a conflict exactly when two amounts in one currency show different styles.
pub proof fn every_conflict_is_reported(found: [Candidate], home: Currency) {
  spec verdict = document_verdict(found, home)
  claim every one in found {
    every other in found {
      if disagree(one, other) { verdict is :conflict(_, _) }
    }
  }

  claim if verdict is :conflict(first, later) {
    any one in found {
      any other in found {
        disagree(one, other) and one.evidence_on(none) == first and other.evidence_on(none) == later
      }
    }
  }

  claim (verdict is :no_evidence) == every each in found { each.reading is not :decisive(_, _) }
  claim if verdict is :agreed(evidence) {
    any each in found { each.evidence_on(none) == evidence }
  }

  prove every one in found {
    every other in found {
      if disagree(one, other) { first_conflict(found, none) is not none }
    }
  }
}

spec fn disagree(one: Candidate, other: Candidate) -> Bool {
  one.currency.has_code_of(other.currency)
    and one.reading is :decisive(_, style)
    and other.reading is :decisive(_, other_style)
    and style != other_style
}
