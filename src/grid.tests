fn at(x: Int, y: Int) -> Cell { cell_at(x, y) else panic("outside the bowl") }

expect cells.size == 89
expect cell_at(0, 0) is none and cell_at(3, 0) == 3 and cell_at(-1, 3) is none

test "a step off the end of a row doesn't come back on the next" {
  expect neighbor(at(14, 3), :right) is none
  expect neighbor(at(0, 3), :left) is none
  expect neighbor(at(0, 3), :up) == at(0, 2)
}

test "in an empty bowl, every walk is as short as it looks" {
  start = cells[each(0..cells.size)]
  steps = distances(start, _ => true)
  expect cells.all(cell => steps[cell] == steps_apart(start, cell))
}

test "a walk goes round walls, and not through them" {
  with_gap = distances(at(6, 3), cell => column(cell) != 7 or row(cell) == 0)
  expect with_gap[at(8, 3)] == 8

  without_gap = distances(at(6, 3), cell => column(cell) != 7)
  expect without_gap[at(8, 3)] == unreachable
}

test "each open cell is one step farther than its nearest neighbor" (walls: [Bool; cell_count]) {
  start = at(7, 3)
  steps = distances(start, cell => not walls[cell])
  for cell in cells {
    around = Direction.all.filter_map(direction => neighbor(cell, direction))
    nearest = around.map(other => steps[other]).min() else panic("a cell has neighbors")
    expected = if cell == start { 0 } else if walls[cell] { unreachable } else { nearest + 1 }
    expect steps[cell] == min(expected, unreachable)
  }
}
