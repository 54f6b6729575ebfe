// The oil's half of a turn: each creature takes one step toward you, or drinks if it's there.
import ./grid { Cell, Direction, Distances }
import ./mixture { Mixture, same_walls }

// `drunk` is the yolk that creatures took, and `merges` has the cells where some of them merged.
pub data Advance { drunk: Size = 0, merges: List<Cell> = [] }

// Returns how many steps oil has to take from each cell to reach you.
pub fn steps_to(you: Cell, mixture: Mixture) -> Distances {
  grid.distances(you, cell => mixture.tiles[cell].admits_oil())
}

fn straight_line_squared(a: Cell, b: Cell) -> Int {
  dx = grid.column(a) - grid.column(b)
  dy = grid.row(a) - grid.row(b)
  dx * dx + dy * dy
}

// Returns where the creature in `from` goes, or none if it can't get any nearer.
fn next_step(mixture: Mixture, from: Cell, you: Cell, steps: Distances) -> Cell? {
  claim if result is some(to) { to != you and steps[to] < steps[from] }
  claim if result is some(to) { grid.steps_apart(from, to) == 1 }

  Direction.all
    .filter_map(direction => grid.neighbor(from, direction))
    .filter(to => to != you and steps[to] < steps[from] and mixture.tiles[to].admits_oil())
    .min_by(to => straight_line_squared(to, you))
}

pub fn advance(edit mixture: Mixture, you: Cell) -> Advance {
  claim mixture.poured == old mixture.poured and same_walls(mixture, old mixture)

  steps = steps_to(you, mixture)
  var advance = Advance {}

  // The nearest go first, and every step is to a nearer cell. So no creature moves twice, and one
  // that follows another only catches it if the leader has stopped.
  for from in mixture.drop_cells().sorted_by(cell => steps[cell]) {
    drop = mixture.drop_at(from) else panic("a creature stays put until its own turn")
    if drop.rest > 0 {
      mixture.recover(from)
    } else if steps[from] == 1 {
      advance.drunk += 1
    } else if next_step(mixture, from, you, steps) is some(to) {
      if mixture.tiles[to] is :drop(_) { advance.merges.push_unique(to) }
      mixture.slide(from, to)
    }
  }

  advance
}
