import ./pictures
import ./prose

// Nothing is poured into a staged game.
fn staged(picture: Str) -> Game {
  spoon = pictures.far_spoon
  var game = Game {
    mixture: Mixture.new(spoon),
    you: grid.center,
    spoon,
    jug: Jug { seed: 0 },
    next_announcement: Int.max_value(),
  }

  game.you = pictures.paint(edit game.mixture, picture)
  game
}

fn played(picture: Str, moves: [Move]) -> Game {
  var game = staged(picture)
  for move in moves { _ = game.play(move) }
  game
}

fn after(picture: Str, moves: [Move]) -> Text {
  game = played(picture, moves)
  pictures.redraw(picture, game.mixture, game.you)
}

const right: Move = :go(:right)
const left: Move = :go(:left)

test "the map begins empty, with the first pour announced" (jug: Jug) {
  game = Game.new(jug)
  expect game.announced is not none
  expect game.mixture.tiles.all(tile => tile is :wet | :spoon)
}

test "oil takes a step for each of yours" {
  expect after("@ . . . . 2", [right]) == ". @ . . 2 ."
  expect after("@ . . . . 2", [:wait]) == "@ . . . 2 ."
}

test "coating a small creature makes a wall, for one yolk" {
  expect after("@ 3", [right]) == "@ #"
  expect played("@ 3", [right]).yolk == starting_yolk - 1
}

test "cutting a large creature is free, and there's time to coat the near half" {
  expect after("@ 4 .", [right]) == "@ 2 2"
  expect played("@ 4 .", [right]).yolk == starting_yolk
  expect after(". . . / @ 7 .", [right, right]) == ". . 4 / @ # ."
}

test "both halves of a cut rest for one turn, and other oil doesn't" {
  picture = "@ 7 . . . 1"
  expect after(picture, [right]) == "@ 3 4 . 1 ."
  expect played(picture, [right]).yolk == starting_yolk
  expect after(picture, [right, :wait]) == "@ 7 . 1 . ."
  expect played(picture, [right, :wait]).yolk == starting_yolk - 1
}

test "the far half spills to a side if it must, and with no room there's no cut" {
  expect after(". . . / @ 5 # / . . .", [right]) == ". 3 . / @ 2 # / . . ."
  expect after(". # . / @ 5 # / . . .", [right]) == ". # . / @ 2 # / . 3 ."
  expect after(". # . / @ 5 1 / . # .", [right]) fails :no_room_to_cut
}

test "you can't walk into a wall or over the rim, or move once it's over" {
  expect played("@ #", [right]) fails :wall
  expect played("@", [:go(:up), :go(:up)]) fails :rim
  expect played("@ 5 5", [:wait, :wait]) fails :game_over
}

test "a creature of the limit's size is safe, and one more breaks the sauce" {
  expect played("@ 5 4", [:wait]).ending is none
  expect played("@ 5 5", [:wait]).ending == :broke
}

test "creatures beside you drink until nothing is left" {
  var game = staged("1 @ 1")
  game.yolk = 3
  expect game.play(:wait) == [:drunk(2)] and game.yolk == 1 and game.ending is none
  _ = game.play(:wait)
  expect game.yolk == 0 and game.ending == :spent
}

test "a wall that cuts the last thread loses, but a creature in the gap doesn't" {
  dead_end = ". # . / # @ 1 / . # ."
  expect played(dead_end, [:wait]).ending is none
  expect played(dead_end, [right]).ending == :sealed
}

// You're this many steps along a walled passage from the spoon, with a b1 in its mouth.
fn in_passage(steps: Int) -> Game {
  var game = staged("@")
  game.you = game.spoon + steps
  for cell in game.spoon + 1..=game.you {
    for wall in [cell - grid.width, cell + grid.width] {
      game.mixture.pour(wall, Drop { size: 1 })
      game.mixture.coat(wall)
    }
  }

  game.mixture.pour(game.you + 1, Drop { size: 1 })
  game
}

test "a coat that would shut you in, but loses at once, is warned of only as losing" {
  var game = in_passage(1)
  expect prose.warning(game, right) == " (SHUTS you in)"

  game.yolk = 1
  expect prose.warning(game, right) == " (SPENDS you)"

  game.announced = Pour { drop: Drop { size: 10 }, cell: grid.center }
  expect prose.warning(game, right) == " (BREAKS the sauce)"
}

test "a larger pocket isn't warned of, even beside the spoon" {
  var game = in_passage(2)
  expect prose.warning(game, right) == ""
  for move in [right, left] { _ = game.play(move) }
  expect game.steps_to_spoon()[game.you] == 1 and not game.is_shut_in()
}

test "the spoon takes you only once the sauce is set" {
  var game = staged(". / . / @")
  for _ in 0..2 { _ = game.play(left) }
  expect game.play(left) fails :not_set

  for cell in grid.cells.filter(cell => grid.column(cell) > 2).first_items(game.jug.sauce - 1) {
    game.mixture.pour(cell, Drop { size: 1 })
    game.mixture.coat(cell)
  }

  expect game.play(left) fails :not_set

  game.mixture.pour(game.you - grid.width, Drop { size: 1 })
  expect game.play(:go(:up)).has(:set)
  _ = game.play(left)
  expect game.ending == :escaped
}

test "a coat that sets the sauce is reported so, unless it loses in any of the three ways" {
  (picture, yolk, ending) = each(
    ("@ 1", 2, none),
    ("@ 1", 1, some(Ending.spent)),
    ("@ 1 / 5 / 5", 9, some(Ending.broke)),
    (". # . / # @ 1 / . # .", 9, some(Ending.sealed)),
  )
  var game = staged(picture)
  game.yolk = yolk
  for cell in grid.cells.filter(cell => grid.column(cell) > 8) {
    lacking = game.jug.sauce - 1 - game.mixture.set_oil()
    if lacking == 0 { break }
    game.mixture.pour(cell, Drop { size: min(lacking, 3) })
    game.mixture.coat(cell)
  }

  events = game.play(right)
  expect game.is_set() and game.ending == ending
  expect events.has(:set) == (ending is none)
}

test "a pour lands after your next move, and merges with a creature that has slid there" {
  picture = "@ . . . . 2"
  var game = staged(picture)
  game.announced = Pour { drop: Drop { size: 3 }, cell: pictures.at(4, 0) }
  expect game.play(:wait) == [:landed(Drop { size: 3 }), :merged(Drop { size: 5 })]
  expect pictures.redraw(picture, game.mixture, game.you) == "@ . . . 5 ."
  expect game.announced is none
}

test "a pour is moved off you, off other oil, and out of a closed pocket" {
  aim = pictures.at(4, 1)
  expect staged("@").landing_cell(aim) == aim
  expect grid.steps_apart(staged(". / . . . . @").landing_cell(aim), aim) == 3
  expect grid.steps_apart(staged("@ / . . . . 1").landing_cell(aim), aim) == 3
  expect grid.steps_apart(staged("@ . . . # / . . . # . # / . . . . #").landing_cell(aim), aim) == 2
}

test "however you play, you never share a cell with oil, and the game ends" (
  jug: Jug,
  moves: List<Move>,
) {
  var game = Game.new(jug)
  for turn in 0..1000 {
    if game.ending is not none { break }
    move = if moves.is_empty() { Move.wait } else { moves[turn % moves.size] }
    _ = game.play(move) catch _ { game.play(:wait) }
    expect game.mixture.tiles[game.you] is not :drop(_) | :wall(_)
  }

  expect game.ending is not none
}

test "lemon holds every creature for your next three moves, and none drinks" {
  picture = "1 @ . . 2"
  held: List<Move> = [:squeeze, :wait, :wait, :wait]
  expect after(picture, held) == picture and played(picture, held).yolk == starting_yolk
  expect after(picture, held + [:wait]) == "1 @ . 2 ."
  expect played(picture, held + [:wait]).yolk == starting_yolk - 1
}

test "cutting a creature doesn't wake it from the lemon" {
  expect after("@ 4 .", [:squeeze, right, :wait, :wait]) == "@ 2 2"
}

test "halves that were cut during a hold wake with the rest" {
  var moves: List<Move> = [:squeeze, :wait, :wait, :wait, :wait]
  moves[each(1..=3)] = right
  expect after("@ 4 . . 1", moves[..4]) == "@ 2 2 . 1"
  expect after("@ 4 . . 1", moves) == "@ 4 . 1 ."
}

test "a pour on any turn of a hold stays where it lands, and wakes on your fourth move" {
  (picture, held, awake) = each(
    ("@ . . . .", "@ . . . 2", "@ . . 2 ."),
    ("@ . . 1 .", "@ . . 1 2", "@ . 1 2 ."),
    ("@ . . . 1", "@ . . . 3", "@ . . 3 ."),
  )
  first_wedge: List<Move> = [:squeeze, :wait, :wait, :wait]
  moves = first_wedge.first_items(each(0..=4)) + [:squeeze, :wait, :wait, :wait]
  landing_turn = each(0..moves.size)
  var game = staged(picture)
  for turn, move in moves {
    if turn == landing_turn {
      game.announced = Pour { drop: Drop { size: 2 }, cell: pictures.at(4, 0) }
    }

    _ = game.play(move)
    expected = if turn < landing_turn { picture } else { held }
    expect pictures.redraw(picture, game.mixture, game.you) == expected
  }

  _ = game.play(:wait)
  expect pictures.redraw(picture, game.mixture, game.you) == awake
}

test "lemon doesn't stop a pour from breaking the sauce" {
  var game = staged("@ . . . 6")
  game.announced = Pour { drop: Drop { size: 4 }, cell: pictures.at(4, 0) }
  _ = game.play(:squeeze)
  expect game.ending == :broke
}

test "a refused move doesn't use up the hold" {
  var game = played("# @ . . 2", [:squeeze, :wait, :wait])
  expect game.play(left) fails :wall
  _ = game.play(:wait)
  expect game.mixture.drop_cells() == [pictures.at(4, 0)]
}

test "a sour cell is a door that you can use and oil can't" {
  pen = ". . # # # . / . . @ . 2 # / . . # # # ."
  out: List<Move> = [:squeeze, left, left, :wait, :wait, :wait]
  expect after(pen, out) == ". . # # # . / @ . * . 2 # / . . # # # ."
  expect after(pen, out + [right, right]) == ". . # # # . / . . @ 2 . # / . . # # # ."
}

test "the lemon runs out" {
  expect played("@", List.filled(starting_lemon, Move.squeeze)).lemon == 0
  expect played("@", List.filled(starting_lemon + 1, Move.squeeze)) fails :no_lemon
}

test "if you've shut the oil out, the cook pours on it" {
  game = staged(". # . . . 5 / # @ # / . #")
  expect game.landing_cell(grid.center) == pictures.at(5, 0)
}

test "there's yolk to set the sauce only if one would be left" {
  var game = staged("@")
  game.yolk = 21
  expect game.has_yolk_to_set()

  game.yolk = 20
  expect not game.has_yolk_to_set()
}
