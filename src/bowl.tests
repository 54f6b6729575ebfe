import ./grid
import ./recordings { Recording }
import ./session { played }
import ./view

test "a seed with no good draft gets the house bowl, which can be won" {
  expect deal(99, drafts: 0).jug == house_jug
}

test "a seed gets a bowl of its own, and the same one each time" {
  seed = each(u64(0), 1, 2, 3, u64.max_value())
  bowl = deal(seed)
  expect bowl.jug.seed == seed and bowl == deal(seed)
}

// The search picks the draft, so a change to its weights or its width deals other bowls. Players
// pass seeds on, so don't make one that fails this.
test "a seed is served the draft that it has always had" {
  (seed, draft) = each((0, 1), (1, 0), (7, 2), (10, 3), (47, 5), (142, 11))
  expect deal(u64(seed)).jug == Jug { seed: u64(seed), draft: u8(draft) }
}

// Lists each pour that's announced as the keys are played: its turn, creature, column and row.
fn pours_met(seed: u64, keys: Str) -> Text {
  var session = played(Recording(seed)), pours = List<Text>()
  for key in keys.chars {
    if session.game.announced is some(pour) {
      (x, y) = (grid.column(pour.cell), grid.row(pour.cell))
      pours.push("{session.game.turn} {view.label(pour.drop)} ({x}, {y})")
    }

    _ = session.respond("{key}")
  }

  expect session.game.ending == :escaped
  pours.join(", ")
}

// These keys were written down, and aren't the search's, which is free to find another way to win.
test "a seed's pours are the ones that it has always had, to the end of a game" {
  keys = "s.sdw.awwa.adddddsddsddadaaawwaaaada.ssdwaa.wasaas.ads......awd...wwddddaasssdsddsaadwwdddwwaasdssaadsds.dwwwwd"
  expect pours_met(11, keys)
    == [
      "0 b2 (9, 6), 4 b3 (6, 3), 9 b3 (4, 2), 14 g3 (12, 2), 19 G5 (14, 3), 21 b2 (5, 4)",
      "28 T5 (3, 6), 30 G5 (6, 3), 40 g3 (1, 2), 49 u3 (5, 3), 58 g2 (4, 1), 66 U6 (9, 1)",
      "78 M6 (11, 3), 80 u3 (11, 0), 82 u3 (2, 3), 91 H4 (3, 6), 101 u3 (5, 5), 110 B5 (0, 3)",
    ].join(", ")
}

test "the check refuses moves that stop short, go on too long or suit another bowl" {
  bowl = deal(1)
  moves = bowl.solution
  expect is_won_by(bowl.jug, moves)
  expect not is_won_by(bowl.jug, []) and not is_won_by(bowl.jug, moves[..moves.size - 1])
  expect not is_won_by(bowl.jug, moves + [:wait])
  expect not is_won_by(Jug { seed: 2 }, moves)
}

table move_for(key: Char) -> Move {
  'w'  => :go(:up)
  'a'  => :go(:left)
  's'  => :go(:down)
  'd'  => :go(:right)
  else => :wait
}

// Bowl 1 and a way to win it. They're written out, since dealing is too slow to do in a constant.
const well_trodden = Jug { seed: 1 }
const well_trodden_keys = "s.dadd.dwdawwa.ad.d.aaswaaaasass.wwdddaasawass.sdssdw.aa.swwaas.dw..ddwwddwssdssdd.waasadsaawwwa.wwass.dssaasaaawadasaaaawwaw"
const well_trodden_moves = well_trodden_keys.char_list().map(key => move_for(key))

test "moves that once won a bowl still do" { expect is_won_by(well_trodden, well_trodden_moves) }

// Random play from the start dies early, so this leaves the solution partway, among many walls.
test "straying from the solution never crashes the game, or puts you in oil" (
  followed: u8,
  strays: List<Move>,
) {
  var game = Game.new(well_trodden)
  for move in well_trodden_moves.first_items(followed) + strays + List.filled(400, Move.wait) {
    _ = game.play(move) catch _ { continue }
    expect game.mixture.tiles[game.you] is :wet | :sour | :spoon
  }

  expect game.ending is not none
}

test "a sauce that 40 yolk could never set isn't served" {
  expect deal(1).with_sauce(each(118, 120)) is none
}

test "a smaller sauce is served even if every search misses" {
  bowl = deal(each(u64(0), 7, 142))
  for sauce in 10..60 {
    expect bowl.with_sauce(sauce, widths: [])?.jug == Jug { ..bowl.jug, sauce }
  }
}

test "a smaller sauce has a shorter way out" {
  bowl = deal(7)
  expect bowl.with_sauce(10) is some(small) and small.solution.size < bowl.solution.size / 2
}

// A saved game resumes only if its sauce is served, so a change to the search mustn't lose these.
test "a large sauce is served in the seed's own bowl, though it takes a wide search" {
  set_time_limit(120s)
  (seed, sauce) = each((0, 85), (17, 105))
  bowl = deal(u64(seed))
  expect bowl.with_sauce(sauce)?.jug == Jug { ..bowl.jug, sauce }
}
