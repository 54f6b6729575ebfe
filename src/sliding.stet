// The oil's half of a turn: each creature takes one step toward you, or drinks if it's there.
part proofs/sliding

import ./grid { Cell, Direction, Distances, cell_count, is_beside, is_inside, is_slantwise }
import ./mixture { Mixture, is_open, oil_in, same_obstacles }
import ./species { Species }

// `drunk` is the yolk that creatures took, and `merges` has the cells where some of them merged.
pub data Advance { drunk: Size = 0, merges: List<Cell> = [] }

// `steps` has the shortest walk that oil could take from each cell to you.
spec fn are_steps_to(you: Cell, mixture: Mixture, steps: Distances) -> Bool {
  grid.are_fewest_steps(steps, you, cell => is_open(mixture.tiles[cell]))
}

// Returns how many steps oil has to take from each cell to reach you.
pub fn steps_to(you: Cell, mixture: Mixture) -> Distances {
  claim are_steps_to(you, mixture, result)

  grid.distances(you, cell => mixture.tiles[cell].admits_oil())
}

fn straight_line_squared(a: Cell, b: Cell) -> Int {
  dx = grid.column(a) - grid.column(b)
  dy = grid.row(a) - grid.row(b)
  dx * dx + dy * dy
}

fn steps_to_other_oil(mixture: Mixture, from: Cell, to: Cell) -> Int {
  others = mixture.drop_cells().filter(other => other != from)
  others.map(other => grid.steps_apart(to, other)).min() else grid.unreachable
}

// It's one step, to an open cell that's nearer to you but isn't yours. Only a glint's can be
// slantwise, and a mope's has to be nearer as the crow flies too.
spec fn may_step(
  mixture: Mixture,
  species: Species,
  from: Cell,
  to: Cell,
  you: Cell,
  steps: Distances,
) -> Bool {
  (is_beside(from, to) or (species is :glint and is_slantwise(from, to)))
    and is_inside(to)
    and is_open(mixture.tiles[to])
    and to != you
    and steps[to] < steps[from]
    and if species is :mope { grid.steps_apart(to, you) < grid.steps_apart(from, you) }
}

// Returns where the creature in `from` goes, or none if it won't or can't get any nearer.
fn next_step(
  mixture: Mixture,
  species: Species,
  from: Cell,
  you: Cell,
  spoon: Cell,
  steps: Distances,
) -> Cell? {
  // It takes a step whenever it has one, and only one that `may_step` allows.
  claim if result is some(to) {
    may_step(mixture, species, from, to, you, steps)
  } else {
    every to: Cell { not may_step(mixture, species, from, to, you, steps) }
  }

  around = if species == :glint { grid.sides(from) + grid.corners(from) } else { grid.sides(from) }
  nearer =
    around.filter(to => to != you and steps[to] < steps[from] and mixture.tiles[to].admits_oil())
  match species {
    :bead | :tippler => nearer.min_by(to => straight_line_squared(to, you))
    :glint => nearer.min_by(to => (steps[to], straight_line_squared(to, you)))
    :mope => nearer
      .filter(to => grid.steps_apart(to, you) < grid.steps_apart(from, you))
      .min_by(to => straight_line_squared(to, you))
    :huddler =>
      nearer.min_by(to => (steps_to_other_oil(mixture, from, to), straight_line_squared(to, you)))
    :usher =>
      nearer.min_by(to => (straight_line_squared(to, spoon), straight_line_squared(to, you)))
  }
}

// `to` is where the oil in `from` ends the turn. A creature that's awake and has a step takes it,
// and all other oil stays where it is.
spec fn is_due_at(
  to: Cell,
  from: Cell,
  mixture: Mixture,
  you: Cell,
  resting: [Cell],
  steps: Distances,
) -> Bool {
  if mixture.tiles[from] is :drop(drop) and is_inside(from) and not resting.has(from) {
    may_step(mixture, drop.species, from, to, you, steps)
      or (to == from
        and every other: Cell { not may_step(mixture, drop.species, from, other, you, steps) })
  } else {
    to == from
  }
}

// For each cell, where its oil has gone.
type Destinations = [Cell; cell_count]

spec fn oil_sent_to(cell: Cell, went: Destinations, before: Mixture) -> Int {
  range_list(0, cell_count)
    .sum(from => if went[from] == cell { oil_in(before.tiles[from]) } else { 0 })
}

// Each creature has taken one step if it could, and never two: every cell has just the oil that was
// due there.
pub spec fn has_stepped(before: Mixture, after: Mixture, you: Cell, resting: [Cell]) -> Bool {
  opaque
  any steps: Distances {
    any went: Destinations {
      are_steps_to(you, before, steps)
        and every from: Cell { is_due_at(went[from], from, before, you, resting, steps) }
        and every cell: Cell { oil_in(after.tiles[cell]) == oil_sent_to(cell, went, before) }
    }
  }
}

// So that `has_stepped` can't hold by there being no steps to take: only a mope balks at a way to
// you.
pub proof fn a_way_gives_a_step(mixture: Mixture, species: Species, from: Cell, you: Cell) {
  require species is not :mope
  claim every steps: Distances {
    if are_steps_to(you, mixture, steps) and 1 < steps[from] < grid.unreachable {
      any to: Cell { may_step(mixture, species, from, to, you, steps) }
    }
  }
}

// The yolk that's drunk by the creatures beside you, other than those in the `spared` cells.
pub spec fn thirst_beside(you: Cell, mixture: Mixture, spared: [Cell]) -> Int {
  Direction.all.sum(direction => thirst_toward(direction, you, mixture, spared))
}

spec fn thirst_toward(direction: Direction, you: Cell, mixture: Mixture, spared: [Cell]) -> Int {
  cell = grid.neighbor(you, direction) else return 0
  :drop(drop) = mixture.tiles[cell] else return 0
  if spared.has(cell) { 0 } else if drop.species is :tippler { 2 } else { 1 }
}

// The creatures in the `resting` cells neither step nor drink.
pub fn advance(edit mixture: Mixture, you: Cell, spoon: Cell, resting: [Cell] = []) -> Advance {
  claim mixture.poured == old mixture.poured and same_obstacles(mixture, old mixture)
  claim has_stepped(old mixture, mixture, you, resting)
  claim if (old mixture).tiles[you] is not :drop(_) {
    mixture.tiles[you] == (old mixture).tiles[you]
  }

  claim result.drunk == thirst_beside(you, old mixture, resting)

  steps = steps_to(you, mixture)
  var advance = Advance {}
  spec var went = in_place

  // The nearest go first, and every step is to a nearer cell. So no creature moves twice, and one
  // that follows another only catches it if the leader has stopped.
  order = mixture.drop_cells().sorted_by(cell => steps[cell])
  prove every a in 0..order.size {
    every b in 0..a { order[a] != order[b] and steps[order[b]] <= steps[order[a]] }
  }

  prove every cell: Cell {
    order.has(cell) == (is_inside(cell) and mixture.tiles[cell] is :drop(_))
  }

  prove every cell: Cell {
    oil_sent_to(cell, went, mixture) == oil_in(mixture.tiles[cell])
  } by {
    none_sent_at_first(cell, mixture)
  }

  for done, from in order {
    invariant mixture.poured == old mixture.poured and same_obstacles(mixture, old mixture)
    invariant if (old mixture).tiles[you] is not :drop(_) {
      mixture.tiles[you] == (old mixture).tiles[you]
    }

    invariant advance.drunk == thirst_beside(you, old mixture, resting + order[done..])
    invariant every at in done..order.size {
      mixture.tiles[order[at]] == (old mixture).tiles[order[at]]
    }

    invariant every cell: Cell {
      if order[..done].has(cell) {
        is_due_at(went[cell], cell, old mixture, you, resting, steps)
      } else {
        went[cell] == cell
      }
    }

    invariant every cell: Cell {
      oil_in(mixture.tiles[cell]) == oil_sent_to(cell, went, old mixture)
    }

    prove (steps[from] == 1) == is_beside(you, from)
    if resting.has(from) { continue }
    drop = mixture.drop_at(from) else panic("a creature stays put until its own turn")
    if steps[from] == 1 {
      advance.drunk += drop.species.thirst
    } else if next_step(mixture, drop.species, from, you, spoon, steps) is some(to) {
      if mixture.tiles[to] is :drop(_) { advance.merges.push_unique(to) }
      mixture.slide(from, to)
      spec earlier = went
      spec went[from] = to
      prove earlier[from] == from
      prove every cell: Cell {
        oil_in(mixture.tiles[cell]) == oil_sent_to(cell, went, old mixture)
      } by {
        one_more_sent(cell, earlier, went, from, old mixture)
      }
    }
  }

  advance
}
