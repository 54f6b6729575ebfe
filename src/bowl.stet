// Deals the bowl for a seed. A bowl is only served once a way to win it has been played through.
import ./game { Game, Move }
import ./jug { Jug }
import ./search

// Plays the moves by the real rules, and says whether they set the sauce and reach the spoon.
fn is_won_by(jug: Jug, moves: [Move]) -> Bool {
  var game = Game.new(jug)
  for move in moves {
    _ = game.play(move) catch _ { return false }
  }

  game.ending == :escaped and game.is_set()
}

pub type Bowl { pub readonly jug: Jug, pub readonly solution: List<Move> }
  // Every bowl can be set and escaped.
  claim is_won_by(@jug, @solution)

// A narrow search is quick, and passes only the bowls that don't take deep planning.
const beam_width = 24

// About half of all drafts pass, so it's most unlikely that a seed runs out of them.
const draft_count: u8 = 40

// A seed that does is served this bowl, which a test shows will pass. That's what lets the promise
// hold for every seed, though they can't all be tried.
const house_jug = Jug { seed: 2 }

fn taste(jug: Jug) -> Bowl? {
  solution = try search.winning_moves(Game.new(jug), beam_width)
  if not is_won_by(jug, solution) { panic("the search's moves don't win") }
  Bowl { jug, solution }
}

// It can't reach a clock, a file or the machine's random numbers, so only the seed decides the
// bowl.
pub fn deal(seed: u64, drafts: u8 = draft_count) -> Bowl uses nothing {
  for draft in 0..drafts {
    if taste(Jug { seed, draft }) is some(bowl) { return bowl }
  }

  taste(house_jug) else panic("the house bowl can't be won")
}
