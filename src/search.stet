// Looks for a way to win, by playing many games a turn at a time and keeping the most promising.
// It can miss one, so finding none doesn't show that the game is lost.
//
// Players rely on just which wins it finds and misses. A seed's bowl is the first draft that it
// wins, and a saved game resumes only in that bowl, at a sauce that it wins. So changing a weight,
// a limit or the order of the moves here can change bowls, hints and which saved games resume.
import parallel
import ./game { Game, Move }
import ./grid
import ./jug { usual_sauce }
import ./mixture { largest_small }
import ./sliding

// Lemon is left out. A bowl has to be winnable without it, so that it's the player's to spare.
const tried_moves: List<Move> = [:wait, :go(:up), :go(:left), :go(:down), :go(:right)]

// A winning game of the usual sauce takes about a third as long as this.
const longest_search = 300

// Moves that win from some turn.
pub type WayOut = List<Move> where it.size > 0

data Line { game: Game, moves: List<Move>, promise: Int }

// Returns the cuts and coats that it takes to turn a creature of this size into walls.
table blows_needed(size: Int) -> Int {
  1..=3 => 1
  4..=6 => 3
  7     => 5
  else  => 7
}

// A large sauce is mostly lost for want of yolk, so it pays to coat creatures of the largest size
// that can be, and to leave ones that can be cut into those. These weights decide which large
// sauces are served, and so which of their saved games resume.
fn thrift(game: Game) -> Int {
  waste = game.mixture.drop_cells().sum(cell => (-game.drop_in(cell).size).floor_mod(largest_small))
  30 * game.yolk + 5 * min(game.mixture.set_oil(), game.jug.sauce) - 15 * waste
}

// Guesses how well a game is going. The weights were found by trial. Leave them and
// `blows_needed` as they are: they decide every seed's bowl, and so which saved games resume.
fn promise(game: Game) -> Int {
  var score = 15 * game.yolk + 10 * min(game.mixture.set_oil(), game.jug.sauce)
  steps = sliding.steps_to(game.you, game.mixture)
  for cell in game.mixture.drop_cells() {
    score -= 20 * blows_needed(game.mixture.tiles[cell].oil()) + 2 * min(steps[cell], 15)
  }

  if game.is_set() { score += 600 - 60 * game.steps_to_spoon()[game.you] }

  // Bowls are dealt at the usual sauce, so thrift there would change them. A smaller sauce has no
  // need of it, since it takes less yolk, and the bowl's own way out wins it if the search misses.
  if game.jug.sauce > usual_sauce { score += thrift(game) }

  elbow_room = grid.cells.count(cell => steps[cell] <= 3)
  score + elbow_room
}

// Bowls are dealt, and hints are found, with 4 lines to a cell. But the bowl has only 89 cells, so
// that could never fill the widest beams. Those get enough to be filled from 50 cells.
fn most_lines_in_a_cell(beam_width: Size) -> Size { max(4, beam_width / 50) }

// Keeps the best lines, but only a few for each cell that you could be in. Otherwise near copies of
// one line would crowd out the rest, and all meet the same end.
fn most_promising(take lines: List<Line>, beam_width: Size) -> List<Line> {
  lines.sort_by_int(line => -line.promise)
  most_in_a_cell = most_lines_in_a_cell(beam_width)
  var kept = List<Line>(), kept_by_cell = List.filled(grid.cell_count, List<Size>())
  for line in take lines {
    if kept.size == beam_width { break }
    edit rivals = kept_by_cell[line.game.you]
    if rivals.size < most_in_a_cell and not rivals.any(at => kept[at].game == line.game) {
      rivals.push(kept.size)
      kept.push(line)
    }
  }

  kept
}

// Returns the lines that are one move longer, and aren't lost.
fn Line.continuations(self) -> List<Line> {
  tried_moves.filter_map(move => {
    game = try @game.after(move)
    if game.ending is some(:broke | :spent | :sealed) { return none }
    Line { promise: promise(game), game, moves: @moves + [move] }
  })
}

// A beam no wider than this isn't worth sharing among the cores. This number changes only the
// speed, since the lines come back in the same order either way. It needn't equal the width of a
// hint's beam, though a hint would start to use every core if this were less.
const narrow_beam = 100

fn continuations_of(beam: [Line]) -> List<Line> {
  if beam.size <= narrow_beam { return beam.flat_map(line => line.continuations()) }
  var next = List<Line>()
  for lines in take parallel.map(beam, line => line.continuations()) { next.append(lines) }
  next
}

// `beam_width` is how many games are kept after each turn.
pub fn winning_moves(start: Game, beam_width: Size) -> WayOut? {
  // A hint may ask about a hundred such turns in a row. Only the start is tested, since dropping
  // such lines from the beam would change which others it keeps, and so which bowls are dealt.
  if not start.has_yolk_to_set() { return none }

  var beam: List<Line> = [Line { game: start, moves: [], promise: 0 }]
  for _ in 0..longest_search {
    next = continuations_of(beam)
    if next.first_where(line => line.game.ending == :escaped) is some(won) { return won.moves }
    beam = most_promising(next, beam_width)
  }

  none
}
