// Looks for a way to win, by playing many games a turn at a time and keeping the most promising.
// It can miss one, so finding none doesn't show that the game is lost.
import ./game { Game, Move }
import ./grid
import ./sliding

// Lemon is left out. A bowl has to be winnable without it, so that it's the player's to spare.
const tried_moves: List<Move> = [:wait, :go(:up), :go(:left), :go(:down), :go(:right)]

// A winning game of the usual sauce takes about a third as long as this.
const longest_search = 300

data Line { game: Game, moves: List<Move>, promise: Int }

// Returns the cuts and coats that it takes to turn a creature of this size into walls.
table blows_needed(size: Int) -> Int {
  1..=3 => 1
  4..=6 => 3
  7     => 5
  else  => 7
}

// Guesses how well a game is going. The weights were found by trial.
fn promise(game: Game) -> Int {
  var score = 15 * game.yolk + 10 * min(game.mixture.set_oil(), game.jug.sauce)
  steps = sliding.steps_to(game.you, game.mixture)
  for cell in game.mixture.drop_cells() {
    score -= 20 * blows_needed(game.mixture.tiles[cell].oil()) + 2 * min(steps[cell], 15)
  }

  if game.is_set() { score += 600 - 60 * game.steps_to_spoon()[game.you] }
  elbow_room = grid.cells.count(cell => steps[cell] <= 3)
  score + elbow_room
}

// Keeps the best lines, but only a few for each cell that you could be in. Otherwise near copies of
// one line would crowd out the rest, and all meet the same end.
fn most_promising(take lines: List<Line>, beam_width: Size) -> List<Line> {
  lines.sort_by_int(line => -line.promise)
  var kept = List<Line>()
  for line in take lines {
    if kept.size == beam_width { break }
    is_crowded = kept.count(other => other.game.you == line.game.you) >= 4
    if not is_crowded and not kept.any(other => other.game == line.game) { kept.push(line) }
  }

  kept
}

// `beam_width` is how many games are kept after each turn.
pub fn winning_moves(start: Game, beam_width: Size) -> List<Move>? {
  // A hint may ask about a hundred such turns in a row. Only the start is tested, since dropping
  // such lines from the beam would change which others it keeps, and so which bowls are dealt.
  if not start.has_yolk_to_set() { return none }

  var beam: List<Line> = [Line { game: start, moves: [], promise: 0 }]
  for _ in 0..longest_search {
    var next = List<Line>()
    for line in beam {
      for move in tried_moves {
        game = line.game.after(move) else continue
        match game.ending {
          none => next.push(Line { promise: promise(game), game, moves: line.moves + [move] })
          some(:escaped) => return line.moves + [move]
          some(:broke | :spent | :sealed) => {}
        }
      }
    }

    beam = most_promising(next, beam_width)
  }

  none
}
