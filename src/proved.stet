// This file is only here for its proofs.

import ./config { Config }
import ./currency { Currency }
import ./finder { candidates_in, document_is_too_long }
import ./scanner { Scanner }
import ./settler {
  Amount, Candidate, Evidence, Verdict, document_verdict, first_amounts, is_in_order,
}

// A scanner never allocates, crashes or hangs, though the closure that it's given may.
pub fn scan_without_heap(edit scanner: Scanner, chunk: [u8]) {
  claim never allocates
  claim never panics except [document_is_too_long]
  claim terminates

  scanner.push(chunk, _ => {})
  _ = scanner.finish(_ => {})
}

// Runs the real scanner over a document in any chunks, and keeps what it emits.
pub fn scan_document(edit scanner: Scanner, chunks: [List<u8>]) -> (List<Amount>, Verdict) {
  proved require scanner.is_fresh()

  spec config = old scanner.grammar().config
  spec found = candidates_in(old scanner.grammar(), joined(chunks) + ['\n'])

  // What comes out depends only on the text and the configuration.
  claim result.0 == first_amounts(found, found.size, config.queue_capacity)
  claim result.1 == document_verdict(found, config.home)

  // Every amount comes out once, in the order of its bytes, and none is guessed.
  claim result.0.size == found.size
  claim every i in 1..result.0.size {
    result.0[i - 1].span.start < result.0[i - 1].span.end <= result.0[i].span.start
  }

  claim every i, amount in result.0 { is_honest(amount, found[i], found) }

  // The scanner is left as it was required to be, so nothing carries into the next document.
  claim scanner.is_fresh() and identical(scanner.grammar(), old scanner.grammar())

  var amounts = List<Amount>()
  for done, chunk in chunks {
    invariant amounts == scanner.emitted() and scanner.pushed() == joined(chunks[..done])

    push_into(edit amounts, edit scanner, chunk)
  }

  verdict = finish_into(edit amounts, edit scanner)
  (amounts, verdict)
}

fn push_into(edit amounts: List<Amount>, edit scanner: Scanner, chunk: [u8]) {
  proved require amounts == scanner.emitted()
  claim amounts == scanner.emitted() and scanner.pushed() == old scanner.pushed() + chunk

  scanner.push(chunk, amount => amounts.push(amount))
}

fn finish_into(edit amounts: List<Amount>, edit scanner: Scanner) -> Verdict {
  proved require amounts == scanner.emitted()

  spec found = old candidates_in(scanner.grammar(), scanner.pushed() + ['\n'])
  claim amounts == first_amounts(found, found.size, scanner.grammar().config.queue_capacity)
  claim result == document_verdict(found, scanner.grammar().config.home)
  claim is_in_order(found) and scanner.is_fresh()

  scanner.finish(amount => {
    amounts.push(amount)
    prove amounts == scanner.emitted()
  })
}

// A text in any chunks, after any other document, gives what it does whole in a new scanner.
pub fn cuts_change_nothing(
  config: Config,
  earlier: [List<u8>],
  chunks: [List<u8>],
  take whole: List<u8>,
) -> Bool {
  claim if joined(chunks) == whole { result }

  var unused = Scanner.new(config), used = copy unused
  _ = scan_document(edit used, earlier)
  scan_document(edit used, chunks) == scan_document(edit unused, [whole])
}

spec fn joined(chunks: [List<u8>]) -> [u8] { chunks.flat_map(chunk => chunk) }

// An amount with two values has either both, or the one that a decisive amount of its currency in
// `document` shows.
spec fn is_honest(amount: Amount, source: Candidate, document: [Candidate]) -> Bool {
  amount.span == source.span
    and amount.currency == source.currency
    and amount.has_sign == source.has_sign
    and amount.column == source.column
    and match amount.outcome {
      :certain(value) => source.reading is :one(only) | :decisive(only, _) and only == value
      :settled(value, evidence) => source.reading is :two(both)
        and is_in(evidence, source.currency, document)
        and value
          == if evidence.style is :decimal_comma { both.decimal_comma } else { both.decimal_dot }
      :unsettled(reported, _) => source.reading is :two(both) and reported == both
      :unreadable => source.reading is :unreadable
    }
}

spec fn is_in(evidence: Evidence, currency: Currency, document: [Candidate]) -> Bool {
  any candidate in document {
    candidate.span == evidence.span
      and candidate.currency.has_code_of(currency)
      and candidate.reading is :decisive(_, style)
      and style == evidence.style
  }
}
