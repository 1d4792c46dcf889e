type Kind = plain | ambiguous | comma_evidence | dot_evidence | unreadable

const cop = Currency.new("COP", 2)
const both = Both { decimal_comma: :exact(150_000), decimal_dot: :exact(150) }

fn span_at(i: Int) -> Span { Span { start: i, end: i + 1 } }

fn candidate(kind: Kind, i: Int) -> Candidate {
  reading: Reading = match kind {
    :plain => :one(:exact(i))
    :ambiguous => :two(both)
    :comma_evidence => :decisive(:exact(i), :decimal_comma)
    :dot_evidence => :decisive(:exact(i), :decimal_dot)
    :unreadable => :unreadable
  }

  Candidate { span: span_at(i), currency: cop, has_sign: true, reading }
}

fn Settler.feed(edit self, found: Candidate, emit: fn(Amount)) {
  @add(found)
  while @next(has_ended: false) is some(amount) { emit(amount) }
}

fn Settler.finish(edit self, emit: fn(Amount)) -> Verdict {
  while @next(has_ended: true) is some(amount) { emit(amount) }
  @end_document()
}

fn outcomes(edit settler: Settler, kinds: [Kind]) -> List<Outcome> {
  var amounts = List<Amount>()
  for i, kind in kinds {
    settler.feed(candidate(kind, i), amount => amounts.push(amount))
  }

  _ = settler.finish(amount => amounts.push(amount))
  expect amounts.map(amount => amount.span) == List.filled_by(kinds.size, span_at)
  amounts.map(amount => amount.outcome)
}

// The plain version has no queue. It looks at the whole document from each amount.
fn plain_outcome(kinds: [Kind], i: Size, capacity: Size) -> Outcome {
  if kinds[i] == :unreadable { return :unreadable }
  if kinds[i] != :ambiguous { return :certain(:exact(i)) }
  if kinds[..i].has(:comma_evidence) and kinds[..i].has(:dot_evidence) {
    return :unsettled(both, :conflict)
  }

  in_reach = kinds.first_items(i + capacity + 1)
  at = in_reach.find_where(kind => kind is :comma_evidence | :dot_evidence)
    else return :unsettled(both, if kinds.size > i + capacity { :queue_full } else { :no_evidence })

  if kinds[at] == :comma_evidence {
    :settled(:exact(150_000), Evidence { style: :decimal_comma, span: span_at(at) })
  } else {
    :settled(:exact(150), Evidence { style: :decimal_dot, span: span_at(at) })
  }
}

// One settler reads them all, so anything that it kept from the last document would show.
test "every document of six amounts matches the plain version" {
  capacity = each(1, 2, 3, 6)
  var settler = Settler.new(capacity, [cop])
  for code in 0..5.pow(6) {
    kinds = List.filled_by(6, i => Kind.all[code / 5.pow(i) % 5])
    expect outcomes(edit settler, kinds)
      == List.filled_by(6, i => plain_outcome(kinds, i, capacity))
  }
}

test "an amount waits only behind an ambiguous one" {
  var settler = Settler.new(2, [cop]), emitted = 0, counts = List<Int>()
  for i, kind in [Kind.plain, :ambiguous, :plain, :plain, :ambiguous, :dot_evidence, :ambiguous] {
    settler.feed(candidate(kind, i), _ => { emitted += 1 })
    counts.push(emitted)
  }

  expect counts == [1, 1, 1, 4, 4, 6, 7]
}

test "the verdict has the first evidence for each style" {
  var settler = Settler.new(1, [cop])
  for i, kind in [Kind.dot_evidence, :dot_evidence, :comma_evidence, :comma_evidence] {
    settler.feed(candidate(kind, i), _ => {})
  }

  expect settler.finish(_ => {}) == :conflict(
    Evidence { style: :decimal_dot, span: span_at(0) },
    Evidence { style: :decimal_comma, span: span_at(2) },
  )

  expect settler.finish(_ => {}) == :no_evidence
}
