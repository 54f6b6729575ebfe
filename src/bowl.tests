test "a seed with no good draft gets the house bowl, which can be won" {
  expect deal(99, drafts: 0).jug == house_jug
}

test "a seed gets a bowl of its own, and the same one each time" {
  seed = each(u64(0), 1, 2, 3, u64.max_value())
  bowl = deal(seed)
  expect bowl.jug.seed == seed and bowl == deal(seed)
}

// The search picks the draft, so a change to its weights or its width deals other bowls. Players
// pass seeds on, so don't make one that fails this.
test "a seed is served the draft that it has always had" {
  (seed, draft) = each((0, 1), (1, 0), (7, 2), (10, 3), (47, 5), (142, 11))
  expect deal(u64(seed)).jug == Jug { seed: u64(seed), draft: u8(draft) }
}

test "the check refuses moves that stop short, go on too long or suit another bowl" {
  bowl = deal(1)
  moves = bowl.solution
  expect is_won_by(bowl.jug, moves)
  expect not is_won_by(bowl.jug, []) and not is_won_by(bowl.jug, moves[..moves.size - 1])
  expect not is_won_by(bowl.jug, moves + [:wait])
  expect not is_won_by(Jug { seed: 2 }, moves)
}

const well_trodden = deal(1)

// Random play from the start dies early, so this leaves the solution partway, among many walls.
test "straying from the solution never crashes the game, or puts you in oil" (
  followed: u8,
  strays: List<Move>,
) {
  var game = Game.new(well_trodden.jug)
  for move in well_trodden.solution.first_items(followed) + strays + List.filled(400, Move.wait) {
    _ = game.play(move) catch _ { continue }
    expect game.mixture.tiles[game.you] is :wet | :sour | :spoon
  }

  expect game.ending is not none
}
