import ./jug { Jug }

test "most bowls have a way out that the search finds, and what it finds really wins" {
  set_time_limit(120s)
  var found = 0
  for seed in 0..10 {
    var game = Game.new(Jug { seed: u64(seed) })
    moves = winning_moves(game, beam_width: 24) else continue
    for move in moves { _ = game.play(move) }
    expect game.ending == :escaped and game.lemon == Game.new(game.jug).lemon
    found += 1
  }

  expect found > 5
}

test "it finds nothing once the game is lost" {
  var game = Game.new(Jug { seed: 1 })
  while game.ending is none { _ = game.play(:wait) }
  expect winning_moves(game, beam_width: 24) is none
}

test "it finds nothing once there's too little yolk to set the sauce" {
  var game = Game.new(Jug { seed: 0 })
  while game.has_yolk_to_set() { _ = game.play(:wait) }
  expect game.ending is none and winning_moves(game, beam_width: 100) is none
}
