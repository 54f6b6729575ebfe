// One player's conversation with the game: a line comes in, and some lines go out.
import ./bowl { Bowl }
import ./command { parse, spells }
import ./game { Event, Game, Move }
import ./hints { Guide }
import ./jug { Jug }
import ./prose
import ./screen { announces }
import ./species { Species }

// The game that the moves give from the first turn, or none if the rules refuse one of them.
spec fn game_after(jug: Jug, moves: [Move]) -> Game? {
  last = moves.last() else return Game.new(jug)
  (try game_after(jug, moves[..moves.size - 1])).after(last)
}

pub type Session {
  pub readonly game: Game,
  // The moves that have been played and not given up, one for each turn.
  pub readonly moves: List<Move> = [],
  pub readonly guide: Guide,
  // The species whose notes have been shown. A restart doesn't clear it.
  pub readonly met: List<Species> = [],
  pub readonly has_quit: Bool = false,
}
  // However you came to it, the game is the one that its moves give from the first turn.
  claim game_after(@game.jug, @moves) == @game and @game.turn == @moves.size

pub fn Session.new(bowl: Bowl) -> Session {
  // You play the very bowl that was checked, from its first turn.
  claim result.game == Game.new(bowl.jug)

  Session { game: Game.new(bowl.jug), guide: Guide.new(bowl.solution) }
}

// Returns none if the rules refuse one of the moves.
pub fn Session.resume(bowl: Bowl, moves: [Move]) -> Session? {
  claim if result is some(session) { session.game.jug == bowl.jug and session.moves == moves }

  var session = Session.new(bowl)
  for move in moves {
    if session.game.announced is some(pour) { _ = session.met.push_unique(pour.drop.species) }
    _ = session.play_turn(move) catch _ { return none }
  }

  session
}

// No oil has come into the bowl since `shown`, other than the pour that was announced then. That
// one lands on the very next turn, so no other of its size can pass for it.
spec fn has_only_pour_of(shown: Game, game: Game) -> Bool {
  added = game.mixture.poured - shown.mixture.poured
  added == 0 or (shown.announced is some(pour) and added == pour.drop.size)
}

spec fn begins_with(moves: [Move], first: [Move]) -> Bool {
  moves.size >= first.size and moves[..first.size] == first
}

pub fn Session.greeting(edit self) -> List<Text> {
  claim @game == old @game and announces(result, @game)
  claim result.last() == @prompt()

  story: List<Text> = if @game.turn > 0 { [prose.back_at(@game.turn)] } else { [] }
  prose.opening() + prose.help(@game.jug.sauce) + @show(story)
}

pub fn Session.respond(edit self, line: Str) -> List<Text> {
  // Every answer that changes the game announces the next pour.
  claim @game == old @game or announces(result, @game)

  // However many moves are on the line, only the pour that was announced before it can land.
  claim parse(line) is some(:again | :undo(_)) or has_only_pour_of(old @game, @game)
  claim if parse(line) is some(:again) { @game.mixture.poured == 0 }

  // No line swaps the bowl for another, and `again` goes back to its first turn.
  claim @game.jug == old @game.jug
  claim if spells(line, "again") { @game == Game.new(old @game.jug) }

  // If a line's first move is allowed, the line pours and costs just what that move would, and
  // loses only if that move would. That the moves are played as they were typed is only tested.
  claim if parse(line) is some(:moves([move, ..])) and (old @game).after(move) is some(first) {
    is_at_no_cost(first, @game)
  }

  // If it's refused, the line leaves the game as it was.
  claim if parse(line) is some(:moves([move, ..])) and (old @game).after(move) is none {
    @game == old @game
  }

  // `undo` takes back just the last moves that it names, or none if there aren't that many.
  claim if parse(line) is some(:undo(count)) {
    if count <= old @game.turn {
      @moves == (old @moves)[..old @game.turn - count]
    } else {
      self == old self
    }
  }

  // No other line but `again` gives up a move.
  claim parse(line) is some(:again | :undo(_)) or begins_with(@moves, old @moves)

  // A slip, or any word but a move, `undo` or `again`, costs nothing.
  claim if parse(line) is not some(:moves(_) | :undo(_) | :again) { @game == old @game }

  // Unless you quit, every answer ends with what you can do next.
  claim spells(line, "quit") or result.last() == @prompt()

  // Only the word itself quits.
  claim @has_quit == (old @has_quit or spells(line, "quit"))

  command = parse(line) else return [prose.unknown_word, @prompt()]
  match command {
    :moves(moves) => @play(moves)
    :undo(count) if count > @game.turn => [prose.too_few_moves, @prompt()]
    :undo(count) => {
      @go_back_to(@game.turn - count)
      @show([prose.taken_back(count)])
    }
    :look => @show([])
    :hint => [@guide.hint(@game, @moves), @prompt()]
    :notes => @met.flat_map(species => prose.field_note(species)) + [@prompt()]
    :help => prose.help(@game.jug.sauce) + [@prompt()]
    :again => {
      @go_back_to(0)
      @show([])
    }
    :quit => {
      @has_quit = true
      [prose.farewell]
    }
  }
}

// Plays one move and returns what happened, or fails with the reason that it can't be played.
fn Session.play_turn(edit self, move: Move) -> List<Event> {
  events = @game.play(move)
  @moves.push(move)
  @guide.follow(move)
  events
}

// Plays the game again from its first turn, so that only the notebook outlasts a move that's taken
// back.
fn Session.go_back_to(edit self, turn: Size) {
  require turn <= @moves.size
  claim @moves == (old @moves)[..turn] and @game.jug == old @game.jug

  kept = copy @moves[..turn]
  @game = Game.new(@game.jug)
  @moves = []
  @guide.restart()
  for move in kept {
    _ = @play_turn(move) catch _ { panic("a move that was played once is refused") }
  }
}

// Between the two games, nothing was poured, no yolk or lemon went, and the game wasn't lost.
spec fn is_at_no_cost(first: Game, last: Game) -> Bool {
  last.turn >= first.turn
    and last.mixture.poured == first.mixture.poured
    and last.yolk == first.yolk
    and last.lemon == first.lemon
    and (last.ending == first.ending or last.ending is some(:escaped))
}

fn Session.play(edit self, moves: [Move]) -> List<Text> {
  claim @game == old @game or announces(result, @game)
  claim result.last() == @prompt()
  claim has_only_pour_of(old @game, @game) and @game.jug == old @game.jug
  claim begins_with(@moves, old @moves)
  claim if moves.first() is some(move) and (old @game).after(move) is some(first) {
    is_at_no_cost(first, @game)
  }

  claim if moves.first() is some(move) and (old @game).after(move) is none { @game == old @game }

  var story = List<Text>()
  for index, move in moves {
    invariant if index == 0 {
      @game == old @game
    } else {
      @game.turn > old @game.turn and @game.ending is none
    }

    invariant if index > 0 {
      (old @game).after(moves[0]) is some(first) and is_at_no_cost(first, @game)
    }

    if index > 0 and needs_a_look(@game, move) {
      story.push(prose.pause(played: index, typed: moves.size))
      break
    }

    events = @play_turn(move) catch reason {
      if index == 0 { return [prose.refusal(reason), @prompt()] }
      story.push(prose.refusal(reason))
      break
    }

    story.append(events.map(event => prose.event(event)))
    if @game.ending is not none { break }
  }

  @show(story)
}

// A move that was typed ahead is held back if a pour hasn't been shown yet, or if it would strike a
// creature, cost yolk or lemon, or lose the game.
fn needs_a_look(game: Game, move: Move) -> Bool {
  action = game.action_for(move) catch _ { return false }
  next = game.after(move) else return false
  game.announced is not none
    or action is :coat(_) | :cut(_, _) | :squeeze
    or next.yolk < game.yolk
    or next.ending is some(ending) and ending != :escaped
}

fn Session.show(edit self, story: [Text]) -> List<Text> { screen.lay_out(@game, story, edit @met) }

fn Session.prompt(self) -> Text { screen.prompt(@game) }
