// The shape of the bowl: its cells, which of them touch, and how far apart they are.

pub const width = 15
pub const height = 7
pub const cell_count = width * height

// Cells are numbered row by row, across the rectangle that the bowl fits in.
pub type Cell = Int where 0 <= it < cell_count

pub table Direction | dx: Int | dy: Int {
  up                | 0       | -1
  left              | -1      | 0
  down              | 0       | 1
  right             | 1       | 0
}

pub fn Direction.turned_left(self) -> Direction { Direction.all[(Int(self) + 1) % 4] }
pub fn Direction.turned_right(self) -> Direction { Direction.all[(Int(self) + 3) % 4] }

pub const center: Cell = cell_count / 2

const insets = [3, 1, 0, 0, 0, 1, 3]

// Returns how many cells the bowl's curve takes off each end of a row.
pub fn inset(row: Int) -> Int { insets[row] }

// The claims know the bowl's shape by these three, and not by the code that they check.
pub spec fn is_inside(cell: Cell) -> Bool {
  x = cell % 15
  match cell / 15 {
    0 | 6 => 3 <= x < 12
    1 | 5 => 1 <= x < 14
    else => true
  }
}

pub spec fn is_beside(a: Cell, b: Cell) -> Bool {
  b == a - 15 or b == a + 15 or (b == a - 1 and a % 15 != 0) or (b == a + 1 and b % 15 != 0)
}

pub spec fn is_slantwise(a: Cell, b: Cell) -> Bool {
  (a % 15 - b % 15).abs() == 1 and (a / 15 - b / 15).abs() == 1
}

pub fn column(cell: Cell) -> Int { cell % width }
pub fn row(cell: Cell) -> Int { cell / width }

// Returns none outside the bowl.
pub fn cell_at(x: Int, y: Int) -> Cell? {
  if 0 <= y < height and inset(y) <= x < width - inset(y) { y * width + x } else { none }
}

fn list_cells() -> List<Cell> {
  var found = List<Cell>()
  for y in 0..height {
    for x in 0..width {
      if cell_at(x, y) is some(cell) { found.push(cell) }
    }
  }

  found
}

// The cells that are inside the bowl, in reading order.
pub const cells: List<Cell> = list_cells()

pub proof fn cells_fill_the_bowl() {
  claim every cell: Cell { cells.has(cell) == is_inside(cell) }
  claim cells.all_distinct(cell => cell)
}

pub fn shifted(cell: Cell, dx: Int, dy: Int) -> Cell? { cell_at(column(cell) + dx, row(cell) + dy) }

pub fn neighbor(cell: Cell, direction: Direction) -> Cell? {
  claim every to: Cell {
    (result == to)
      == (is_inside(to) and is_beside(cell, to) and to == cell + direction.dx + 15 * direction.dy)
  }

  shifted(cell, direction.dx, direction.dy)
}

pub fn is_on_rim(cell: Cell) -> Bool {
  Direction.all.any(direction => neighbor(cell, direction) is none)
}

// Returns the cells that share a side with this one: up, left, down and right, in that order.
pub fn sides(cell: Cell) -> List<Cell> {
  claim every other: Cell {
    result.has(other) == (is_inside(other) and is_beside(cell, other))
  }

  Direction.all.filter_map(direction => neighbor(cell, direction))
}

// Returns the cells that share only a corner with this one.
pub fn corners(cell: Cell) -> List<Cell> {
  claim every other: Cell {
    result.has(other) == (is_inside(other) and is_slantwise(cell, other))
  }

  [(-1, -1), (-1, 1), (1, 1), (1, -1)].filter_map(((dx, dy)) => shifted(cell, dx, dy))
}

// Returns the steps between two cells of an empty bowl.
pub fn steps_apart(a: Cell, b: Cell) -> Int {
  claim result == (a % 15 - b % 15).abs() + (a / 15 - b / 15).abs()
  claim (result == 1) == is_beside(a, b)

  (column(a) - column(b)).abs() + (row(a) - row(b)).abs()
}

// Longer than any real walk, so that a cell that can't be reached sorts last.
pub const unreachable = cell_count

pub type Distances = [Int; cell_count]

// No count is too low: each cell that's reached is open, and beside one that's a step nearer.
spec fn lead_back(steps: Distances, start: Cell, is_open: fn(Cell) -> Bool) -> Bool {
  steps[start] == 0
    and every cell in 0..cell_count { 0 <= steps[cell] <= unreachable }
    and every cell in 0..cell_count {
      if cell != start and steps[cell] < unreachable {
        is_open(cell)
          and is_inside(cell)
          and any from in 0..cell_count { is_beside(from, cell) and steps[from] == steps[cell] - 1 }
      }
    }
}

// No count beside `from` is too high: each open cell there is reached in one more step at most.
spec fn lead_on(steps: Distances, from: Cell, is_open: fn(Cell) -> Bool) -> Bool {
  every to in 0..cell_count {
    if is_beside(from, to) and is_inside(to) and is_open(to) {
      steps[to] < unreachable and steps[to] <= steps[from] + 1
    }
  }
}

// Only the lengths of the shortest walks meet both, with `unreachable` just where there's no walk.
pub spec fn are_fewest_steps(steps: Distances, start: Cell, is_open: fn(Cell) -> Bool) -> Bool {
  lead_back(steps, start, is_open) and every from in 0..cell_count {
    if steps[from] < unreachable { lead_on(steps, from, is_open) }
  }
}

// The queue has every cell that's been reached, nearest first.
spec fn is_queued(steps: Distances, queue: [Cell; cell_count], tail: Int) -> Bool {
  0 <= tail <= cell_count
    and every at in 0..tail { steps[queue[at]] <= at }
    and every a in 0..tail {
      every b in a..tail { steps[queue[a]] <= steps[queue[b]] }
    }
    and every cell in 0..cell_count {
      if steps[cell] < unreachable {
        any at in 0..tail { queue[at] == cell }
      }
    }
}

// Returns the fewest steps from `start` to each cell, going only through open cells.
pub fn distances(start: Cell, is_open: fn(Cell) -> Bool) -> Distances {
  claim are_fewest_steps(result, start, is_open)

  var steps = [unreachable; cell_count]
  var queue: [Cell; cell_count] = [start; cell_count], head = 0, tail = 1
  steps[start] = 0

  // The inner loop's invariants serve for this one too. Repeating them here removes a guard, and
  // then the compiler inlines this in more places, and dealing takes 15% longer.
  while head < tail {
    from = queue[head]
    head += 1
    for done, direction in Direction.all {
      invariant head <= tail and is_queued(steps, queue, tail) and lead_back(steps, start, is_open)
      invariant every at in 0..head - 1 { lead_on(steps, queue[at], is_open) }
      invariant queue[head - 1] == from and steps[queue[tail - 1]] <= steps[from] + 1
      invariant every way in Direction.all[..done] {
        if neighbor(from, way) is some(to) and is_open(to) { steps[to] < unreachable }
      }

      if neighbor(from, direction) is some(to) and steps[to] == unreachable and is_open(to) {
        steps[to] = steps[from] + 1
        queue[tail] = to
        tail += 1
      }
    }
  }

  steps
}
