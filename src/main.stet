// Reads the player's lines, prints the session's answers, and keeps the game in a file if asked to.
import cli
import error
import io
import ./bowl
import ./jug { Sauce, usual_sauce }
import ./saved_game { SavedGame }
import ./session { Session }

// A text-map dungeon inside a bowl of mayonnaise.
// A sauce above 60 may be refused, and one above 100 usually is.
data Options {
  seed: u64?,       // which bowl to play; without it, one is picked for you
  save: cli.File?,  // keep the game in FILE, and resume it if FILE exists
  sauce: Sauce?,    // how much oil in walls sets the sauce; without it, 60
}

Options is cli.Cli { seed as "SEED", save as "--save FILE", sauce as "--sauce N" }

// Picked seeds are short, so that they're easy to pass on.
const picked_seeds = 100_000

// A picked bowl may not take a large sauce. Finding that out takes seconds, so only a few are
// tried.
const picks = 3

fn print(lines: [Text]) {
  for line in lines { Console.print(line) }
}

// The session knows its sauce and its moves, but not always its seed. A seed with no good draft is
// dealt the house bowl, whose jug has another, and FILE has to name the one that was dealt from.
data Sitting { seed: u64, session: Session }

fn Sitting.saved_game(self) -> SavedGame {
  SavedGame { seed: @seed, sauce: @session.game.jug.sauce, moves: @session.moves }
}

data RefusedSauce { given_seed: u64?, sauce: Sauce }

RefusedSauce is Shown {
  fn text(self) -> LogLine {
    bowls: LogLine = if @given_seed is some(seed) { "bowl {seed}" } else { "any of {picks} bowls" }
    "no way was found to win {bowls} at {@sauce}. Try another sauce or bowl. Up to {usual_sauce} always works."
  }
}

// Returns none if there's no such file, and fails if the file is refused.
fn resume(file: cli.File, given_seed: u64?, given_sauce: Sauce?) -> Sitting? {
  stat = try io.stat(file.path())
  if stat.kind is :folder { fail io.error(file.path(), :is_folder) }

  // Reading a pipe or a device might never end.
  if stat.kind is not :file { fail io.error(file.path(), :not_file) }

  contents = io.read(file.path())
  saved = saved_game.parse(contents) else fail error.other("{file}: it isn't a saved game")
  if given_seed is some(seed) and seed != saved.seed {
    fail error.other("{file}: it holds bowl {saved.seed}, not bowl {seed}")
  }

  if given_sauce is some(sauce) and sauce != saved.sauce {
    fail error.other("{file}: it holds sauce {saved.sauce}, not sauce {sauce}")
  }

  dealt = bowl.deal(saved.seed).with_sauce(saved.sauce)
    else fail error.other("{file}: no way was found to win its bowl with sauce {saved.sauce}")
  session = Session.resume(dealt, saved.moves)
    else fail error.other("{file}: it has a move that the rules refuse")
  Sitting { seed: saved.seed, session }
}

fn start(options: Options) -> Sitting {
  if options.save is some(file) and resume(file, options.seed, options.sauce) is some(sitting) {
    return sitting
  }

  sauce = options.sauce else usual_sauce
  tries = if options.seed is none { picks } else { 1 }
  for _ in 0..tries {
    seed = options.seed else u64(Random.below(picked_seeds))
    if bowl.deal(seed).with_sauce(sauce) is some(dealt) {
      return Sitting { seed, session: Session.new(dealt) }
    }
  }

  fail RefusedSauce { given_seed: options.seed, sauce }
}

fn Sitting.save(self, file: cli.File) { io.save(file.path(), @saved_game().contents()) }

fn play(options: Options) {
  // Without --save, no file is touched.
  claim if options.save is none {
    io.stat never called and io.read never called and io.save never called
  }

  // A refused file is never changed.
  claim before io.save(_, _, _) { start returned _ and resume never failed }

  // Nothing more is shown once a save has failed.
  claim before print(_) { io.save never failed }

  var sitting = start(options)
  if options.save is some(file) { sitting.save(file) }
  print(sitting.session.greeting())

  var input = io.stdin()
  while not sitting.session.has_quit {
    line = input.read_line() else break
    moves_before = copy sitting.session.moves
    answer = sitting.session.respond(line.utf8_lossy())
    if options.save is some(file) and sitting.session.moves != moves_before { sitting.save(file) }
    print(answer)
  }
}

// A file is only ever read whole, or replaced whole.
claim never uses files except [io.stat, io.read, io.save, io.stdin, io.Reader.read_line]

fn main() -> u8 {
  options = cli.read<Options>("thickening") catch e { return cli.report(e) }
  play(options) catch e {
    if e is RefusedSauce(why) { return io.report(2, "thickening: --sauce: {why}") }
    return io.report(1, "thickening: {e}")
  }

  0
}
