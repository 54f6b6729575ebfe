// Deals the bowl for a seed. A bowl is only served once a way to win it has been played through.
import ./game { Game, Move }
import ./jug { Jug, Sauce }
import ./search

// Plays the moves by the real rules, and says whether they set the sauce and reach the spoon.
fn is_won_by(jug: Jug, moves: [Move]) -> Bool {
  var game = Game.new(jug)
  for move in moves {
    _ = game.play(move) catch _ { return false }
  }

  game.ending == :escaped and game.is_set()
}

pub type Bowl { pub readonly jug: Jug, pub readonly solution: List<Move> }
  // Every bowl can be set and escaped.
  claim is_won_by(@jug, @solution)

// A narrow search is quick, and passes only the bowls that don't take deep planning. Like the
// search's weights, this width decides every seed's bowl.
const beam_width = 24

// About half of all drafts pass, so it's most unlikely that a seed runs out of them.
const draft_count: u8 = 40

// A seed that does is served this bowl, which a test shows will pass. That's what lets the promise
// hold for every seed, though they can't all be tried.
const house_jug = Jug { seed: 2 }

fn taste(jug: Jug, width: Size = beam_width) -> Bowl? {
  claim if result is some(bowl) { bowl.jug == jug }

  solution = try search.winning_moves(Game.new(jug), width)
  if not is_won_by(jug, solution) { panic("the search's moves don't win") }
  Bowl { jug, solution }
}

// It can't reach a clock, a file or the machine's random numbers, so only the seed decides the
// bowl.
pub fn deal(seed: u64, drafts: u8 = draft_count) -> Bowl uses nothing {
  for draft in 0..drafts {
    if taste(Jug { seed, draft }) is some(bowl) { return bowl }
  }

  taste(house_jug) else panic("the house bowl can't be won")
}

// A seed keeps its draft whatever the sauce, so a search that fails is widened instead.
const sauce_beam_widths: List<Size> = [beam_width, 100, 400, 1600]

// Returns the same bowl for another amount of sauce, or none if no way to win that is found.
pub fn Bowl.with_sauce(self, sauce: Sauce, widths: [Size] = sauce_beam_widths) -> Bowl?
    uses nothing {
  claim if result is some(bowl) { bowl.jug == Jug { ..@jug, sauce } }
  claim if sauce == @jug.sauce { result == self }

  if sauce == @jug.sauce { return self }
  jug = Jug { ..@jug, sauce }
  for width in widths {
    if taste(jug, width) is some(bowl) { return bowl }
  }

  // The moves that win one sauce also win any smaller one, if by a long way round.
  if is_won_by(jug, @solution) { Bowl { jug, solution: @solution } } else { none }
}
