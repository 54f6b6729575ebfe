fn with_drops(drops: [(Cell, Oil)]) -> Mixture {
  var mixture = Mixture.new(spoon: 45)
  for (cell, size) in drops { mixture.pour(cell, Drop { size }) }
  mixture
}

fn Mixture.sizes(self) -> List<(Cell, Int)> {
  @drop_cells().map(cell => (cell, @tiles[cell].oil()))
}

test "creatures that meet merge, by sliding or by being poured" {
  var mixture = with_drops([(50, 2), (51, 3)])
  mixture.slide(50, 51)
  expect mixture.sizes() == [(51, 5)]

  mixture.pour(51, Drop { size: 4 })
  expect mixture.sizes() == [(51, 9)] and mixture.poured == 9
}

test "a cut leaves the smaller half in place" {
  var mixture = with_drops([(50, 7)])
  mixture.cut(50, 51)
  expect mixture.drop_at(50) == Drop { size: 3 }
  expect mixture.drop_at(51) == Drop { size: 4 }
}

test "a coated creature's oil is in its wall" {
  var mixture = with_drops([(50, 3), (60, 5)])
  mixture.coat(50)
  expect mixture.tiles[50] == :wall(3) and mixture.sizes() == [(60, 5)]
  expect mixture.set_oil() == 3 and mixture.poured == 8
}

test "a merged creature is of the larger one's species, or in a tie the one that was there" {
  (size, expected) = each((1, Species.bead), (2, Species.bead), (3, Species.glint))
  var mixture = with_drops([(50, 2)])
  mixture.pour(50, Drop { size, species: :glint })
  expect mixture.drop_at(50)?.species == expected
}
