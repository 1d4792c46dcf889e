// Passes each amount that the finder finds to the settler, and emits those that are ready.

import ./config { Config }
import ./currency { Currency, is_listed }
import ./finder { Finder, piece_size }
import ./settler { Amount, Settler, Verdict, is_in_order }

// Scans one document after another. It allocates all of its memory when it's made.
pub type Scanner { finder: Finder, settler: Settler }
  claim are_in_step(@finder, @settler)

// The settler knows each currency that the finder can find, and has had its amounts in order.
spec fn are_in_step(finder: Finder, settler: Settler) -> Bool {
  is_in_order(settler.found)
    and (every each in settler.found { each.span.end <= finder.last_end() })
    and every currency: Currency {
      if finder.grammar.config.has_currency(currency) { is_listed(currency, settler.currencies) }
    }
}

pub fn Scanner.new(config: Config = Config {}) -> Scanner {
  Scanner {
    finder: Finder.new(config),
    settler: Settler.new(config.queue_capacity, config.currencies()),
  }
}

// Takes the document's next bytes, which may be cut anywhere, and emits the amounts that are ready.
pub fn Scanner.push(edit self, chunk: [u8], emit: fn(Amount)) {
  var done: Size = 0
  while @next(chunk, edit done) is some(amount) {
    decreases @work_left(chunk, done)

    emit(amount)
  }
}

// Ends the document, and emits its remaining amounts. The next push starts a new one.
pub fn Scanner.finish(edit self, emit: fn(Amount)) -> Verdict {
  @push("\n", emit)
  while @settler.next(has_ended: true) is some(amount) {
    decreases @settler.size

    emit(amount)
  }

  @finder.end_document()
  @settler.end_document()
}

// Reads on from `done` bytes into the chunk, until an amount is ready or the chunk is used up.
fn Scanner.next(edit self, chunk: [u8], edit done: Size) -> Amount? {
  claim result is none or 0 <= @work_left(chunk, done) < old @work_left(chunk, done)

  loop {
    invariant are_in_step(@finder, @settler)
    invariant @work_left(chunk, done) <= old @work_left(chunk, done)
    decreases @work_left(chunk, done)

    if @settler.next(has_ended: false) is some(amount) { return amount }
    if @finder.next() is some(candidate) {
      @settler.add(candidate)
    } else if done < chunk.size {
      piece = chunk[done..min(done + piece_size, chunk.size)]
      done += piece.size
      @finder.add(piece)
    } else {
      return none
    }
  }
}

// This falls as bytes move into the finder, and as amounts move into the settler and out of it.
spec fn Scanner.work_left(self, chunk: [u8], done: Size) -> Int {
  5 * max(chunk.size - done, 0) + 2 * @finder.work_left() + @settler.size
}
