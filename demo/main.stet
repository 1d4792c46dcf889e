// Prints the amounts in each file that it's given. Each file is one document.
import io
import spotter { Amount, Scanner }

fn print(amount: Amount) {
  Console.print("  {amount.span.start}..{amount.span.end}  {amount}")
}

fn main() -> u8 {
  files = Env.args()
  if files.is_empty() { return io.report(2, "usage: demo FILE...") }

  var scanner = Scanner.new()
  for file in files {
    Console.print(file)
    var input = io.reader("{file}")
    while input.next() is some(chunk) { scanner.push(chunk, print) }
    match scanner.finish(print) {
      :no_evidence => Console.print("  Nothing shows what its dots and commas mean.")
      :agreed(evidence) => Console.print("  It's written with a {evidence.style.name}.")
      :conflict(first, second) => {
        Console.print("  The amounts at {first.span.start} and {second.span.start} disagree.")
        Console.print("  Check those above that were settled by the first.")
      }
    }
  }

  0
}
