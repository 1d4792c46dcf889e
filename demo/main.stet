// Prints the amounts in each file that it's given. Each file is one document.
import io
import spotter { Amount, Config, Scanner }

fn print(amount: Amount) {
  column = if amount.column is some(number) { "  column {number}" } else { "" }
  Console.print("  {amount.span.start}..{amount.span.end}  {amount}{column}")
}

fn main() -> u8 {
  args = Env.args()
  files = args.filter(arg => "{arg}" != "--tables")
  if files.is_empty() { return io.report(2, "usage: demo [--tables] FILE...") }

  var scanner = Scanner.new(Config { reads_tables: files.size < args.size })
  for file in files {
    Console.print(file)
    var input = io.reader("{file}")
    while input.next() is some(chunk) { scanner.push(chunk, print) }
    match scanner.finish(print) {
      :no_evidence => Console.print("  Nothing shows what its dots and commas mean.")
      :agreed(evidence) => Console.print("  It's written with a {evidence.style.name}.")
      :conflict(first, second) => {
        Console.print("  The amounts at {first.span.start} and {second.span.start} disagree.")
        Console.print("  Check those above that were settled by the first.")
      }
    }
  }

  0
}
