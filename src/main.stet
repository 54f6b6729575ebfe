// Reads the player's lines, and prints the session's answers.
import cli
import io
import ./bowl
import ./session { Session }

// A text-map dungeon inside a bowl of mayonnaise.
data Options {
  seed: u64?,  // which bowl to play; without it, one is picked for you
}

Options is cli.Cli { seed as "SEED" }

// Picked seeds are short, so that they're easy to pass on.
const picked_seeds = 100_000

fn print(lines: [Text]) {
  for line in lines { Console.print(line) }
}

fn main() -> u8 {
  options = cli.read<Options>("thickening") catch e { return cli.report(e) }
  seed = options.seed else u64(Random.below(picked_seeds))
  var session = Session.new(bowl.deal(seed))
  print(session.greeting())

  var input = io.stdin()
  while not session.has_quit {
    line = input.read_line() catch e { return io.report(1, "thickening: {e}") }
    print(session.respond((line else break).utf8_lossy()))
  }

  0
}
