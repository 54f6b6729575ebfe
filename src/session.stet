// One player's conversation with the game: a line comes in, and some lines go out.
import ./bowl { Bowl }
import ./game { Event, Game, Move }
import ./prose
import ./search
import ./species { Species }
import ./view

table Key | letter: Char | move: Move {
  up      | 'w'          | :go(:up)
  left    | 'a'          | :go(:left)
  down    | 's'          | :go(:down)
  right   | 'd'          | :go(:right)
  wait    | '.'          | :wait
  squeeze | 'l'          | :squeeze
}

fn key_for(move: Move) -> Key {
  Key.all.first_where(key => key.move == move) else panic("every move has a key")
}

type Command = moves(List<Move>) | look | hint | notes | help | again | quit

// Returns none unless the whole line makes sense, so that a slip plays no part of it.
fn parse(line: Str) -> Command? {
  text = line.trim().lower_ascii()
  match text {
    "" | "look" => :look
    "lemon" => :moves([:squeeze])
    "wait" => :moves([:wait])
    "hint" => :hint
    "notes" => :notes
    "help" | "?" => :help
    "again" => :again
    "quit" | "q" => :quit
    else => :moves(try parse_moves(text))
  }
}

fn parse_moves(text: Str) -> List<Move>? {
  var moves = List<Move>()
  for letter in text.chars {
    if letter != ' ' {
      moves.push((try Key.all.first_where(key => key.letter == letter)).move)
    }
  }

  moves
}

const commands: List<Text> = [
  "  w a s d  go up, left, down or right    .  wait    l  squeeze lemon",
  "  Several on a line, as in ddw, stop early when something needs your eye.",
  "  hint    notes  reread the notebook    again  restart this bowl    help    quit",
]

pub type Session {
  game: Game,
  solution: List<Move>,
  // Moves that are known to win from here. It's empty once the player has gone another way.
  plan: List<Move>,
  // The species whose notes have been shown. A restart doesn't clear it.
  met: List<Species> = [],
  pub readonly has_quit: Bool = false,
}

pub fn Session.new(bowl: Bowl) -> Session {
  Session { game: Game.new(bowl.jug), solution: bowl.solution, plan: bowl.solution }
}

pub fn Session.greeting(edit self) -> List<Text> {
  title: List<Text> = ["THE THICKENING", ""]
  title + prose.wrapped(prose.opening) + [""] + prose.rules() + commands + @screen([])
}

pub fn Session.respond(edit self, line: Str) -> List<Text> {
  command =
    parse(line) else return ["The bowl doesn't know that word. Try w, a, s, d, ., l or help."]
  match command {
    :moves(moves) => @play(moves)
    :look => @screen([])
    :hint => [@hint(), @prompt()]
    :notes => @met.flat_map(species => prose.field_note(species)) + [@prompt()]
    :help => prose.rules() + commands
    :again => {
      @game = Game.new(@game.jug)
      @plan = @solution
      @screen([])
    }
    :quit => {
      @has_quit = true
      ["The bowl is quiet again."]
    }
  }
}

fn Session.play(edit self, moves: [Move]) -> List<Text> {
  var story = List<Text>()
  for index, move in moves {
    if index > 0 and needs_a_look(@game, move) {
      story.push("You pause, after {index} of {moves.size} moves.")
      break
    }

    events = @game.play(move) catch reason {
      if index == 0 { return [prose.refusal(reason), @prompt()] }
      story.push(prose.refusal(reason))
      break
    }

    if @plan.first() == move { _ = @plan.remove(0) } else { @plan.clear() }
    story.append(events.map(event => prose.event(event)))
    if @game.ending is not none { break }
  }

  @screen(story)
}

// A move that was typed ahead is held back if a pour hasn't been shown yet, or if it would strike a
// creature, cost yolk or lemon, or lose the game.
fn needs_a_look(game: Game, move: Move) -> Bool {
  action = game.action_for(move) catch _ { return false }
  next = game.after(move) else return false
  game.announced is not none
    or action is :coat(_) | :cut(_, _) | :squeeze
    or next.yolk < game.yolk
    or next.ending is some(ending) and ending != :escaped
}

// A hint can afford a wider search than dealing does, since it needs only one.
const hint_beam_width = 100

fn Session.hint(edit self) -> Text {
  if @game.ending is not none { return prose.refusal(:game_over) }
  if @plan.is_empty() { @plan = search.winning_moves(@game, hint_beam_width) else [] }
  move = @plan.first() else return prose.no_hint
  prose.hint(key_for(move).letter, @plan.size)
}

fn Session.screen(edit self, story: [Text]) -> List<Text> {
  var lines: List<Text> = [""]
  lines.append(view.bowl(@game))
  if not story.is_empty() { lines.append(prose.wrapped(story.join(" "))) }
  if @game.ending is some(ending) {
    lines.append(prose.wrapped(prose.ending(ending, @game)))
  } else if @game.announced is some(pour) {
    lines.push(prose.announcement(pour))
    if not @met.has(pour.drop.species) {
      @met.push(pour.drop.species)
      lines.append(prose.field_note(pour.drop.species))
    }
  }

  if @game.ending is none and not @game.has_yolk_to_set() { lines.push(prose.too_little_yolk) }
  lines + [@prompt()]
}

// Lists the moves that can be made, and warns of any that would lose at once.
fn Session.prompt(self) -> Text {
  if @game.ending is not none { return "[again] [quit]" }
  var choices = List<Text>()
  for key in Key.all {
    action = @game.action_for(key.move) catch _ { continue }
    warning = prose.warning(@game.after(key.move)?.ending)
    choices.push("[{key.letter}] {prose.action(action, @game)}{warning}")
  }

  choices.join("  ")
}
