// What the naturalist whispers: a move that leads to a win, or else how far to undo.
import ./game { Game, Move }
import ./jug { Jug }
import ./notation { Key, key_for }
import ./prose
import ./search { WayOut }

// This is wider than dealing's beam, since a hint should miss as few wins as it can. But one hint
// may search seven times from here, and then once for each move to undo, so the wait grows with it.
const beam_width = 100

// Remembers a way out from one hint to the next. That's why following the hints wins, though the
// search can find a win at one turn and miss it at the next.
pub type Guide {
  // The way out from the bowl's first turn.
  pub readonly solution: WayOut?,
  // The way out from this turn. It's none once the player has gone another way.
  pub readonly plan: WayOut?,
}

pub fn Guide.new(solution: [Move]) -> Guide {
  way_out = WayOut.of(copy solution)
  Guide { solution: way_out, plan: way_out }
}

// Goes back to the first turn, and forgets any way out that was found since.
pub fn Guide.restart(edit self) { @plan = @solution }

// Has to be told of every move that's played.
pub fn Guide.follow(edit self, move: Move) {
  @plan = if @plan is some(plan) and plan[0] == move { WayOut.of(copy plan[1..]) } else { none }
}

// You can make the move, and a hint's search then finds a way out.
spec fn leads_to_way_out(game: Game, move: Move) -> Bool {
  game.after(move) is some(next) and search.winning_moves(next, beam_width) is not none
}

// `moves` are the ones that led to `game` from its first turn.
pub fn Guide.hint(edit self, game: Game, moves: [Move]) -> Text {
  // A hint never gives up when any move, even lemon, leads to a way out.
  claim if any move: Move { leads_to_way_out(game, move) } {
    @plan is some(plan) and result == prose.hint(key_for(plan[0]).letter, plan.size)
  }

  if game.ending is some(:escaped) { return prose.refusal(:game_over) }
  @plan = @way_out(game) else way_out_after_a_move(game)
  plan = @plan else return prose.hint_to_undo(@moves_to_undo(game.jug, moves))
  prose.hint(key_for(plan[0]).letter, plan.size)
}

fn Guide.way_out(self, game: Game) -> WayOut? { @plan else search.winning_moves(game, beam_width) }

// Returns the first listed move after which the search finds a way out, and then that way.
fn way_out_after_a_move(game: Game) -> WayOut? {
  claim if any move: Move { leads_to_way_out(game, move) } { result is not none }

  for key in Key.all {
    next = game.after(key.move) else continue
    if search.winning_moves(next, beam_width) is some(rest) { return [key.move] + rest }
  }

  none
}

// Every turn has to be tried in order, since a miss at one says nothing of the turn before. Looking
// a move ahead from each might save some undoing, but would take up to seven searches a turn, and
// the wait is long already.
fn Guide.moves_to_undo(self, jug: Jug, moves: [Move]) -> Int {
  var game = Game.new(jug), guide = copy self, turns = List<(Game, Guide)>()
  guide.restart()
  for move in moves {
    turns.push((game, guide))
    game = game.after(move) else panic("a move that was played once is refused")
    guide.follow(move)
  }

  turn = turns.find_last_where(((earlier, its_guide)) => its_guide.way_out(earlier) is not none)
    else panic("every bowl has a way out from its first turn")
  moves.size - turn
}
