// The oil's half of a turn: each creature takes one step toward you, or drinks if it's there.
import ./grid { Cell, Distances }
import ./mixture { Mixture, same_walls }
import ./species { Species }

// `drunk` is the yolk that creatures took, and `merges` has the cells where some of them merged.
pub data Advance { drunk: Size = 0, merges: List<Cell> = [] }

// Returns how many steps oil has to take from each cell to reach you.
pub fn steps_to(you: Cell, mixture: Mixture) -> Distances {
  grid.distances(you, cell => mixture.tiles[cell].admits_oil())
}

fn straight_line_squared(a: Cell, b: Cell) -> Int {
  dx = grid.column(a) - grid.column(b)
  dy = grid.row(a) - grid.row(b)
  dx * dx + dy * dy
}

fn steps_to_other_oil(mixture: Mixture, from: Cell, to: Cell) -> Int {
  others = mixture.drop_cells().filter(other => other != from)
  others.map(other => grid.steps_apart(to, other)).min() else grid.unreachable
}

// Returns where the creature in `from` goes, or none if it won't or can't get any nearer.
fn next_step(
  mixture: Mixture,
  species: Species,
  from: Cell,
  you: Cell,
  spoon: Cell,
  steps: Distances,
) -> Cell? {
  // It's one step, toward you, and only a glint's can be slantwise.
  claim if result is some(to) { to != you and steps[to] < steps[from] }
  claim if result is some(to) {
    (grid.column(to) - grid.column(from)).abs() <= 1 and (grid.row(to) - grid.row(from)).abs() <= 1
  }

  claim if result is some(to) and species != :glint { grid.steps_apart(from, to) == 1 }

  around = if species == :glint { grid.sides(from) + grid.corners(from) } else { grid.sides(from) }
  nearer =
    around.filter(to => to != you and steps[to] < steps[from] and mixture.tiles[to].admits_oil())
  match species {
    :bead | :tippler => nearer.min_by(to => straight_line_squared(to, you))
    :glint => nearer.min_by(to => (steps[to], straight_line_squared(to, you)))
    :mope => nearer
      .filter(to => grid.steps_apart(to, you) < grid.steps_apart(from, you))
      .min_by(to => straight_line_squared(to, you))
    :huddler =>
      nearer.min_by(to => (steps_to_other_oil(mixture, from, to), straight_line_squared(to, you)))
    :usher =>
      nearer.min_by(to => (straight_line_squared(to, spoon), straight_line_squared(to, you)))
  }
}

// The creatures in the `resting` cells neither step nor drink.
pub fn advance(edit mixture: Mixture, you: Cell, spoon: Cell, resting: [Cell] = []) -> Advance {
  claim mixture.poured == old mixture.poured and same_walls(mixture, old mixture)

  steps = steps_to(you, mixture)
  var advance = Advance {}

  // The nearest go first, and every step is to a nearer cell. So no creature moves twice, and one
  // that follows another only catches it if the leader has stopped.
  for from in mixture.drop_cells().sorted_by(cell => steps[cell]) {
    if resting.has(from) { continue }
    drop = mixture.drop_at(from) else panic("a creature stays put until its own turn")
    if steps[from] == 1 {
      advance.drunk += drop.species.thirst
    } else if next_step(mixture, drop.species, from, you, spoon, steps) is some(to) {
      if mixture.tiles[to] is :drop(_) { advance.merges.push_unique(to) }
      mixture.slide(from, to)
    }
  }

  advance
}
