// The shape of the bowl: its cells, which of them touch, and how far apart they are.

pub const width = 15
pub const height = 7
pub const cell_count = width * height

// Cells are numbered row by row, across the rectangle that the bowl fits in.
pub type Cell = Int where 0 <= it < cell_count

pub table Direction | dx: Int | dy: Int {
  up                | 0       | -1
  left              | -1      | 0
  down              | 0       | 1
  right             | 1       | 0
}

pub fn Direction.turned_left(self) -> Direction { Direction.all[(Int(self) + 1) % 4] }
pub fn Direction.turned_right(self) -> Direction { Direction.all[(Int(self) + 3) % 4] }

pub const center: Cell = cell_count / 2

const insets = [3, 1, 0, 0, 0, 1, 3]

// Returns how many cells the bowl's curve takes off each end of a row.
pub fn inset(row: Int) -> Int { insets[row] }

pub fn column(cell: Cell) -> Int { cell % width }
pub fn row(cell: Cell) -> Int { cell / width }

// Returns none outside the bowl.
pub fn cell_at(x: Int, y: Int) -> Cell? {
  if 0 <= y < height and inset(y) <= x < width - inset(y) { y * width + x } else { none }
}

fn list_cells() -> List<Cell> {
  var found = List<Cell>()
  for y in 0..height {
    for x in 0..width {
      if cell_at(x, y) is some(cell) { found.push(cell) }
    }
  }

  found
}

// The cells that are inside the bowl, in reading order.
pub const cells: List<Cell> = list_cells()

pub fn shifted(cell: Cell, dx: Int, dy: Int) -> Cell? { cell_at(column(cell) + dx, row(cell) + dy) }

pub fn neighbor(cell: Cell, direction: Direction) -> Cell? {
  shifted(cell, direction.dx, direction.dy)
}

pub fn is_on_rim(cell: Cell) -> Bool {
  Direction.all.any(direction => neighbor(cell, direction) is none)
}

// Returns the cells that share a side with this one: up, left, down and right, in that order.
pub fn sides(cell: Cell) -> List<Cell> {
  Direction.all.filter_map(direction => neighbor(cell, direction))
}

// Returns the cells that share only a corner with this one.
pub fn corners(cell: Cell) -> List<Cell> {
  [(-1, -1), (-1, 1), (1, 1), (1, -1)].filter_map(((dx, dy)) => shifted(cell, dx, dy))
}

// Returns the steps between two cells of an empty bowl.
pub fn steps_apart(a: Cell, b: Cell) -> Int {
  (column(a) - column(b)).abs() + (row(a) - row(b)).abs()
}

// Longer than any real walk, so that a cell that can't be reached sorts last.
pub const unreachable = cell_count

pub type Distances = [Int; cell_count]

// Returns the fewest steps from `start` to each cell, going only through open cells.
pub fn distances(start: Cell, is_open: fn(Cell) -> Bool) -> Distances {
  var steps = [unreachable; cell_count]
  var queue: [Cell; cell_count] = [start; cell_count], head = 0, tail = 1
  steps[start] = 0
  while head < tail {
    from = queue[head]
    head += 1
    for direction in Direction.all {
      if neighbor(from, direction) is some(to) and steps[to] == unreachable and is_open(to) {
        steps[to] = steps[from] + 1
        queue[tail] = to
        tail += 1
      }
    }
  }

  steps
}
