import ./game { Move }
import ./jug { Jug }

test "a new bowl shows you, the spoon, the thread, the first pour and the size limit" {
  expect bowl(Game.new(Jug { seed: 1 })) == [
    `          ___________________________`,
    `    _____/ .  .  .  .  .  .  .  .  . \_____       bowl     1`,
    ` __/ .  .  .  .  .  .  .  .  .  .  .  .  . \__    turn     0`,
    `/(_) ~  ~  ~  ~  ~  ~  ~  .  .  .  .  .  .  . \   yolk     40`,
    `| .  .  .  .  .  .  .  @  .  .  .  .  .  .  . |   lemon    2`,
    `\ .  .  .  .  .  .  .  .  .  .  .  .  .  .  . /   sauce    -------------- 0/60`,
    ` \__ .  .  .  .  . !3! .  .  .  .  .  .  . __/    largest  0, breaks past 9`,
    `    \_____ .  .  .  .  .  .  .  .  . _____/       spoon    8 steps away`,
    `          \_________________________/`,
  ]
}

test "walls watch you" {
  expect [51, 37, 53].map(you => wall_glyph(52, you)) == ["o##", "#o#", "##o"]
}

test "the picture fits a terminal, and shows every creature and pour" (
  jug: Jug,
  moves: List<Move>,
) {
  var game = Game.new(jug)
  for move in moves + List.filled(30, Move.wait) {
    _ = game.play(move) catch _ { continue }
    lines = bowl(game)
    expect lines.all(line => line.size <= 80)
    for cell in grid.cells {
      drawn = lines[grid.row(cell) + 1][3 * grid.column(cell) + 1..][..3]
      expect drawn.has('@') == (cell == game.you)
      expect drawn.has('!') == (game.announced?.cell == cell)
      if game.mixture.drop_at(cell) is some(drop) { expect drawn.ends_with("{drop.size}") }
    }
  }
}

fn waited_out(seed: Int) -> Game {
  var game = Game.new(Jug { seed: u64(seed) })
  while game.ending is none { _ = game.play(:wait) }
  game
}

test "the creature that breaks the sauce doesn't push its row out of line" {
  games = List.filled_by(20, seed => waited_out(seed))
  game = games.first_where(other => other.ending == :broke) else panic("none broke")
  largest = game.mixture.drop_cells().max_by(cell => game.drop_in(cell).size) else panic("no oil")
  expect game.drop_in(largest).size >= 10 and glyph(game, largest, false).size == 3
}
