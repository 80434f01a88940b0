// steam [--town N]
//
// Plays one game on standard input and output, a whole line at a time.
import cli
import io
import ./session { Session }

// Rival Steam Companies: a pipe-laying contest in a frozen town.
data Options {
  town: Int?,  // play the town with this number, and not a random one
}

Options is cli.Cli { town as "--town N" }

// The end of the input counts as quitting.
fn play(town_number: Int) {
  var session = Session.new(town_number), input = io.stdin()
  Console.print("RIVAL STEAM COMPANIES, town {town_number}\n\n{session.opening()}")
  while not session.is_over() {
    Console.print("\n{session.prompt()}")
    line = input.read_line() else return
    Console.print(session.respond(line.utf8_lossy()))
  }
}

fn main() -> u8 {
  options = cli.read<Options>("steam") catch e { return cli.report(e) }
  play(options.town else (1 + Random.below(9999))) catch e { return io.report(1, "steam: {e}") }

  0
}
