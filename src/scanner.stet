// Passes each amount that the finder finds to the settler, and emits those that are ready.

import ./config { Config }
import ./finder { Finder, piece_size }
import ./settler { Amount, Settler, Verdict }

// Scans one document after another. It allocates all of its memory when it's made.
pub type Scanner { finder: Finder, settler: Settler }

pub fn Scanner.new(config: Config = Config {}) -> Scanner {
  Scanner {
    finder: Finder.new(config),
    settler: Settler.new(config.queue_capacity, config.currencies()),
  }
}

// Takes the document's next bytes, which may be cut anywhere, and emits the amounts that are ready.
pub fn Scanner.push(edit self, chunk: [u8], emit: fn(Amount)) {
  var done: Size = 0
  while done < chunk.size {
    piece = chunk[done..min(done + piece_size, chunk.size)]
    done += piece.size
    @finder.add(piece)
    while @finder.next() is some(candidate) {
      @settler.add(candidate)
      while @settler.next(has_ended: false) is some(amount) { emit(amount) }
    }
  }
}

// Ends the document, and emits its remaining amounts. The next push starts a new one.
pub fn Scanner.finish(edit self, emit: fn(Amount)) -> Verdict {
  @push("\n", emit)
  while @settler.next(has_ended: true) is some(amount) { emit(amount) }
  @finder.end_document()
  @settler.end_document()
}
