// How the sums in the claims on `advance` change as each creature moves.
part of sliding

fn each_cell_itself() -> Destinations {
  var went: Destinations = [0; cell_count]
  for cell in 0..cell_count { went[cell] = cell }
  went
}

// No oil has moved yet.
const in_place: Destinations = each_cell_itself()

proof fn none_sent_at_first(cell: Cell, before: Mixture) {
  claim oil_sent_to(cell, in_place, before) == oil_in(before.tiles[cell])

  sum_differs_at(
    range_list(0, cell_count),
    cell,
    from => if in_place[from] == cell { oil_in(before.tiles[from]) } else { 0 },
    _ => 0,
  )
}

proof fn one_more_sent(
  cell: Cell,
  went: Destinations,
  next: Destinations,
  from: Cell,
  before: Mixture,
) {
  require went[from] == from, every other: Cell { other == from or next[other] == went[other] }
  claim oil_sent_to(cell, next, before)
    == oil_sent_to(cell, went, before)
      + (if next[from] == cell { oil_in(before.tiles[from]) } else { 0 })
      - (if from == cell { oil_in(before.tiles[from]) } else { 0 })
}
