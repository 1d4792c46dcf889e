// Passes each amount that the finder finds to the settler, and emits those that are ready.

import ./config { Config }
import ./currency { Currency, is_listed }
import ./finder { Finder, candidates_in, piece_size }
import ./phrase { Grammar }
import ./settler { Amount, Settler, Verdict, document_verdict, is_final, is_in_order }

// Scans one document after another. It allocates all of its memory when it's made.
pub type Scanner { finder: Finder, settler: Settler }
  claim are_in_step(@finder, @settler) and has_no_regrets(@settler)
  claim @settler.capacity() == @finder.grammar.config.queue_capacity
  claim @settler.currencies[0] == @finder.grammar.config.home

// No amount has come out that a later one could have changed.
spec fn has_no_regrets(settler: Settler) -> Bool {
  every i in 0..settler.found.size - settler.size { is_final(settler.found, i, settler.capacity()) }
}

// The settler knows each currency that the finder can find, and has had its amounts in order.
spec fn are_in_step(finder: Finder, settler: Settler) -> Bool {
  settler.found == finder.found
    and is_in_order(settler.found)
    and (every each in settler.found { each.span.end <= finder.last_end() })
    and every currency: Currency {
      if finder.grammar.config.has_currency(currency) { is_listed(currency, settler.currencies) }
    }
}

internal spec fn Scanner.grammar(self) -> Grammar { @finder.grammar }

// What has been pushed of this document, and what has been emitted.
internal spec fn Scanner.pushed(self) -> [u8] { @finder.document }
internal spec fn Scanner.emitted(self) -> [Amount] { @settler.released() }

internal spec fn Scanner.is_fresh(self) -> Bool {
  @finder.document.is_empty() and @settler.found.is_empty()
}

pub fn Scanner.new(config: Config = Config {}) -> Scanner {
  claim result.is_fresh() and result.grammar().config == config

  Scanner {
    finder: Finder.new(config),
    settler: Settler.new(config.queue_capacity, config.currencies()),
  }
}

// Takes the document's next bytes, which may be cut anywhere, and emits the amounts that are ready.
pub fn Scanner.push(edit self, chunk: [u8], emit: fn(Amount)) {
  claim @pushed() == old @pushed() + chunk and @finder.is_idle() and @settler.has_room()

  var done: Size = 0
  while @next(chunk, edit done) is some(amount) {
    invariant done <= chunk.size and @pushed() == old @pushed() + chunk[..done]
    decreases @work_left(chunk, done)

    emit(amount)
  }
}

// Ends the document, and emits its remaining amounts. The next push starts a new one.
pub fn Scanner.finish(edit self, emit: fn(Amount)) -> Verdict {
  spec found = old candidates_in(@grammar(), @pushed() + ['\n'])
  claim result == document_verdict(found, @grammar().config.home) and is_in_order(found)
  claim @is_fresh()

  @push("\n", emit)
  proof finder.finds_them_all(@finder)
  while @settler.next(has_ended: true) is some(amount) {
    decreases @settler.size

    emit(amount)
  }

  @finder.end_document()
  @settler.end_document()
}

// Reads on from `done` bytes into the chunk, until an amount is ready or the chunk is used up.
fn Scanner.next(edit self, chunk: [u8], edit done: Size) -> Amount? {
  proved require done <= chunk.size
  claim old done <= done <= chunk.size and @pushed() == old @pushed() + chunk[old done..done]
  claim @emitted()
    == if result is some(amount) { old @emitted() + [amount] } else { old @emitted() }
  claim if result is none {
    done == chunk.size and @finder.is_idle() and @settler.has_room()
  }

  claim result is none or 0 <= @work_left(chunk, done) < old @work_left(chunk, done)

  loop {
    // Reading on changes nothing that has been emitted.
    invariant are_in_step(@finder, @settler) and has_no_regrets(@settler)
    invariant old done <= done <= chunk.size and @pushed() == old @pushed() + chunk[old done..done]
    invariant @emitted() == old @emitted()
    invariant @work_left(chunk, done) <= old @work_left(chunk, done)
    decreases @work_left(chunk, done)

    if @settler.next(has_ended: false) is some(amount) { return amount }
    if @finder.next() is some(candidate) {
      proof settler.final_amounts_stay(
        @settler.found,
        candidate,
        @settler.found.size - @settler.size,
        @settler.capacity(),
      )
      @settler.add(candidate)
    } else if done < chunk.size {
      piece = chunk[done..min(done + piece_size, chunk.size)]
      done += piece.size
      @finder.add(piece)
    } else {
      return none
    }
  }
}

// This falls as bytes move into the finder, and as amounts move into the settler and out of it.
// It's ordinary code so that the loops are proved to end without the claims (see slow/importer.sh).
fn Scanner.work_left(self, chunk: [u8], done: Size) -> Int {
  5 * max(chunk.size - done, 0) + 2 * @finder.work_left() + @settler.size
}
