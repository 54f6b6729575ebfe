import fnv
import ./game

test "the first serving can be coated, and none breaks the sauce by itself" (jug: Jug, index: u16) {
  expect jug.serving(0).drop.is_small()
  expect jug.serving(index).drop.size <= game.size_limit
}

test "the spoon and every aim are inside the bowl" (jug: Jug, index: u16) {
  expect grid.cells.has(jug.spoon()) and grid.cells.has(jug.serving(index).aim)
}

test "seeds and drafts differ" {
  jugs = [Jug { seed: 1 }, Jug { seed: 2 }, Jug { seed: 1, draft: 1 }]
  aims = jugs.map(jug => [0, 1, 2, 3].map(index => jug.serving(index).aim))
  expect Set.of(aims).size == 3
}

test "beads come first, and every species has come by the sixteenth serving" (jug: Jug) {
  met = List.filled_by(16, index => jug.serving(index).drop.species)
  expect met[..3] == [:bead, :bead, :bead] and Set.of(met).size == Species.all.size
}

test "some servings are hurried, but each has a turn in which to be announced" (jug: Jug) {
  pauses = List.filled_by(100, index => jug.serving(index).pause)
  expect pauses.has(hurried_pause) and pauses.any(pause => pause > hurried_pause)
  expect pauses.all(pause => pause >= 1)
}

// Sums up a jug's spoon, and more of its servings than any game reaches.
fn checksum(jug: Jug) -> u32 {
  servings = List.filled_by(100, index => jug.serving(index))
  words = servings.map(one => "{one.drop.species.letter}{one.drop.size} {one.aim} {one.pause}")
  fnv.hash_32("{jug.spoon()}: {words.join(", ")}")
}

test "seeds that are a multiple of 2^56 apart share a bowl" (jug: Jug, times: u8) {
  twin = Jug { ..jug, seed: jug.seed +% (u64(times) << 56) }
  expect checksum(twin) == checksum(jug)
}

// Players pass seeds on. If this fails, mend the code, and leave the numbers alone.
test checksum {
  Jug { seed: 0 }                          => 370616369
  Jug { seed: 0, draft: 39 }               => 2110495027
  Jug { seed: 7 }                          => 4292376688
  Jug { seed: 7, draft: 39 }               => 1379283877
  Jug { seed: u64.max_value() }            => 3793749098
  Jug { seed: u64.max_value(), draft: 39 } => 4271277521
}

test "the sauce changes neither the spoon nor the servings" (jug: Jug, sauce: Sauce) {
  expect checksum(Jug { ..jug, sauce }) == checksum(jug)
}
