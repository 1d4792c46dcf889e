part of settler

proof fn only_the_code_matters(found: [Candidate], one: Currency, other: Currency) {
  require one.has_code_of(other)
  claim first_evidence(found, one) == first_evidence(found, other)
  claim first_conflict(found, one) == first_conflict(found, other)

  if found.size > 0 { only_the_code_matters(found[..found.size - 1], one, other) }
}

proof fn describes_a_conflict(found: [Candidate], currency: Currency) {
  claim if first_conflict(found, currency) is some((first, later)) {
    first_evidence(found, currency) == first
      and first_conflict(found, none) is not none
      and any each in found { each.span == later.span }
  }

  if found.last() is some(last) {
    describes_a_conflict(found[..found.size - 1], currency)
    if last.currency.has_code_of(currency) {
      only_the_code_matters(found[..found.size - 1], last.currency, currency)
    }
  }
}

// The queue goes by byte positions to tell whether a conflict came before an amount.
proof fn positions_date_a_conflict(found: [Candidate], i: Int, currency: Currency) {
  require 0 <= i < found.size, is_in_order(found), found[i].reading is :two(_)
  claim (first_conflict(found[..i], currency) is not none)
    == (first_conflict(found, currency) is some((_, later))
      and later.span.start <= found[i].span.start)

  describes_a_conflict(found[..i], currency)
  if i < found.size - 1 {
    positions_date_a_conflict(found[..found.size - 1], i, currency)
  }
}

proof fn settles_as_described(found: [Candidate], i: Int, capacity: Int, reason: Reason) {
  require 0 <= i < found.size <= i + capacity + 1, is_in_order(found)

  spec verdict = currency_verdict(found, found[i].currency)

  require found[i].reading is not :two(_)
    or verdict is not :no_evidence
    or reason == if found.size > i + capacity { :queue_full } else { :no_evidence }

  claim settle(found[i], verdict, reason) == amount_at(found, i, capacity)

  describes_a_conflict(found, found[i].currency)
  if found[i].reading is :two(_) { positions_date_a_conflict(found, i, found[i].currency) }
}

proof fn weighs_as_described(found: [Candidate], next: Candidate, currency: Currency) {
  spec before = currency_verdict(found, currency)
  claim currency_verdict(found + [next], currency)
    == if next.evidence_on(currency) is some(evidence) { weigh(before, evidence) } else { before }

  if next.currency.has_code_of(currency) { only_the_code_matters(found, next.currency, currency) }
}

proof fn ranks_as_described(found: [Candidate], next: Candidate, home: Currency) {
  spec before = document_verdict(found, home)
  spec own = currency_verdict(found + [next], next.currency)
  spec wins =
    next.reading is :decisive(_, _) and outranks(own, before, next.currency.has_code_of(home))
  claim document_verdict(found + [next], home) == if wins { own } else { before }

  prove (found + [next])[..found.size] == found
  describes_a_conflict(found, next.currency)
  weighs_as_described(found, next, next.currency)
  if next.currency.has_code_of(home) { only_the_code_matters(found, next.currency, home) }
}

proof fn first_evidence_lasts(found: [Candidate], size: Int, currency: Currency?) {
  require 0 <= size <= found.size

  spec early = first_evidence(found[..size], currency)
  claim early is none or early == first_evidence(found, currency)

  if size < found.size {
    first_evidence_lasts(found[..found.size - 1], size, currency)
  }
}

pub proof fn final_amounts_stay(found: [Candidate], next: Candidate, count: Int, capacity: Int) {
  require 0 <= count <= found.size,
    capacity >= 0,
    every i in 0..count { is_final(found, i, capacity) }
  claim every i in 0..count { is_final(found + [next], i, capacity) }
  claim first_amounts(found + [next], count, capacity) == first_amounts(found, count, capacity)

  if count > 0 {
    final_amounts_stay(found, next, count - 1, capacity)
    first_evidence_lasts(found + [next], found.size, found[count - 1].currency)
  }
}
