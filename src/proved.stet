// This file is only here for its proofs.

import ./currency { Currency }
import ./finder { document_is_too_long }
import ./scanner { Scanner }
import ./settler { Amount, Candidate, Evidence, Settler }

// A scanner never allocates, crashes or hangs, though the closure that it's given may.
pub fn scan_without_heap(edit scanner: Scanner, chunk: [u8]) {
  claim never allocates
  claim never panics except [document_is_too_long]
  claim terminates

  scanner.push(chunk, _ => {})
  _ = scanner.finish(_ => {})
}

// Drives a settler through a whole document, with the same calls as the scanner makes.
pub fn settle_document(edit settler: Settler, found: [Candidate]) -> List<Amount> {
  require settler.is_fresh()
  require found.all(
    candidate => settler.currencies.any(known => known.has_code_of(candidate.currency))
  )

  // Every amount comes out once, in its order, and none is guessed.
  claim result.size == found.size
  claim every i, amount in result { is_honest(amount, found[i], found) }

  // The settler is left as it was required to be, so nothing carries into the next document.
  claim settler.is_fresh()
  claim never panics

  var amounts = List<Amount>()
  for done, candidate in found {
    invariant settler.has_room() and is_midway(settler, amounts, found, done)

    settler.add(candidate)
    loop {
      invariant is_midway(settler, amounts, found, done + 1)

      amounts.push(settler.next(has_ended: false) else break)
    }
  }

  loop {
    invariant is_midway(settler, amounts, found, found.size)

    amounts.push(settler.next(has_ended: true) else break)
  }

  _ = settler.end_document()
  amounts
}

// An amount with two values has either both, or the one that a decisive amount of its currency in
// `document` shows.
spec fn is_honest(amount: Amount, source: Candidate, document: [Candidate]) -> Bool {
  amount.span == source.span
    and amount.currency == source.currency
    and amount.has_sign == source.has_sign
    and match amount.outcome {
      :certain(value) => source.reading is :one(only) | :decisive(only, _) and only == value
      :settled(value, evidence) => source.reading is :two(both)
        and is_in(evidence, source.currency, document)
        and value
          == if evidence.style is :decimal_comma { both.decimal_comma } else { both.decimal_dot }
      :unsettled(reported, _) => source.reading is :two(both) and reported == both
      :unreadable => source.reading is :unreadable
    }
}

spec fn is_in(evidence: Evidence, currency: Currency, document: [Candidate]) -> Bool {
  any candidate in document {
    candidate.span == evidence.span
      and candidate.currency.has_code_of(currency)
      and candidate.reading is :decisive(_, style)
      and style == evidence.style
  }
}

// Of the first `done` amounts, some have come out and the rest are waiting.
spec fn is_midway(settler: Settler, amounts: [Amount], found: [Candidate], done: Int) -> Bool {
  amounts.size + settler.size == done
    and done <= found.size
    and (every i, amount in amounts { is_honest(amount, found[i], found) })
    and (every place in 0..settler.size { settler.waiting(place) == found[amounts.size + place] })
    and every i, verdict in settler.verdicts {
      if verdict is :agreed(first) | :conflict(first, _) {
        is_in(first, settler.currencies[i], found)
      }
    }
}
