// What each cell of the bowl holds. Only this module can move oil, so it's where oil is kept from
// being lost, and walls from changing.
import ./grid { Cell, cell_count }
import ./species { Species }

pub type Oil = Int where it >= 1

// A creature of this size or less can be coated, and a larger one can be cut.
pub const largest_small = 3

// One oil creature.
pub data Drop { size: Oil, species: Species = :bead }

pub fn Drop.is_small(self) -> Bool { @size <= largest_small }

// A sour tile has had lemon on it. You can cross it, and oil can't.
pub type Tile = wet | sour | spoon | drop(Drop) | wall(Oil)

// The claims count oil with this, so that a slip in `Tile.oil` can't hide a loss.
pub spec fn oil_in(tile: Tile) -> Int {
  if tile is :drop(drop) { drop.size } else if tile is :wall(oil) { oil } else { 0 }
}

pub fn Tile.oil(self) -> Int {
  claim result == oil_in(self)

  match self {
    :wet | :sour | :spoon => 0
    :drop(drop) => drop.size
    :wall(oil) => oil
  }
}

// Oil can't enter a wall, a sour cell or the spoon.
pub spec fn is_open(tile: Tile) -> Bool { tile is not :wall(_) | :sour | :spoon }

pub fn Tile.admits_oil(self) -> Bool {
  claim result == is_open(self)

  self is :wet | :drop(_)
}

pub type Mixture {
  pub readonly tiles: [Tile; cell_count] = [:wet; cell_count],
  pub readonly poured: Int = 0,
}
  // Oil is never lost.
  claim @tiles.sum(tile => oil_in(tile)) == @poured

pub fn Mixture.new(spoon: Cell) -> Mixture {
  claim result.poured == 0

  var mixture = Mixture {}
  mixture.tiles[spoon] = :spoon
  mixture
}

// The two have just the same walls, each with the same oil in it.
pub spec fn same_walls(a: Mixture, b: Mixture) -> Bool {
  every cell in 0..cell_count {
    if a.tiles[cell] is :wall(_) or b.tiles[cell] is :wall(_) { a.tiles[cell] == b.tiles[cell] }
  }
}

// The two have just the same walls, sour cells and spoon.
pub spec fn same_obstacles(a: Mixture, b: Mixture) -> Bool {
  every cell in 0..cell_count {
    if not is_open(a.tiles[cell]) or not is_open(b.tiles[cell]) { a.tiles[cell] == b.tiles[cell] }
  }
}

// `after` is what the tile `before` holds once a creature has arrived, and merged with any there.
pub spec fn has_arrived(arriving: Drop, before: Tile, after: Tile) -> Bool {
  is_open(before)
    and after is :drop(drop)
    and drop.size == oil_in(before) + arriving.size
    and if before is :drop(resident) and resident.size >= arriving.size {
      drop.species == resident.species
    } else {
      drop.species == arriving.species
    }
}

// The two differ in no cell but these.
pub spec fn same_except(a: Mixture, b: Mixture, one: Cell, other: Cell) -> Bool {
  every cell in 0..cell_count {
    if cell != one and cell != other { a.tiles[cell] == b.tiles[cell] }
  }
}

// `near` and `far` are the halves of `whole`, and of its species. `far` has any odd unit.
pub spec fn are_halves(whole: Tile, near: Tile, far: Tile) -> Bool {
  whole is :drop(parent)
    and near is :drop(smaller)
    and far is :drop(larger)
    and smaller.size + larger.size == parent.size
    and 0 <= larger.size - smaller.size <= 1
    and smaller.species == parent.species
    and larger.species == parent.species
}

pub fn Mixture.drop_at(self, cell: Cell) -> Drop? {
  if @tiles[cell] is :drop(drop) { drop } else { none }
}

pub fn Mixture.drop_cells(self) -> List<Cell> {
  claim every cell: Cell {
    result.has(cell) == (grid.is_inside(cell) and @tiles[cell] is :drop(_))
  }

  claim result.all_distinct(cell => cell)

  proof grid.cells_fill_the_bowl()
  grid.cells.filter(cell => @tiles[cell] is :drop(_))
}

// Returns 0 if there are no creatures.
pub fn Mixture.largest_size(self) -> Int {
  @drop_cells().map(cell => @tiles[cell].oil()).max() else 0
}

pub fn Mixture.set_oil(self) -> Int {
  @tiles.sum(tile => if tile is :wall(oil) { oil } else { 0 })
}

// Returns what a tile holds once a creature has arrived on it. Creatures that meet always merge.
fn joined(tile: Tile, arriving: Drop) -> Tile {
  require tile.admits_oil()
  claim result is :drop(drop) and drop.size == tile.oil() + arriving.size

  :drop(resident) = tile else return :drop(arriving)
  species = if arriving.size > resident.size { arriving.species } else { resident.species }
  :drop(Drop { size: resident.size + arriving.size, species })
}

pub fn Mixture.pour(edit self, cell: Cell, drop: Drop) {
  require @tiles[cell].admits_oil()
  claim @poured == old @poured + drop.size and same_walls(self, old self)
  claim has_arrived(drop, (old @tiles)[cell], @tiles[cell])
    and same_except(self, old self, cell, cell)

  @tiles[cell] = joined(@tiles[cell], drop)
  @poured += drop.size
}

pub fn Mixture.slide(edit self, from: Cell, to: Cell) {
  require from != to and @tiles[to].admits_oil()
  claim @poured == old @poured and same_walls(self, old self)
  claim (old @tiles)[from] is :drop(drop) and has_arrived(drop, (old @tiles)[to], @tiles[to])
  claim @tiles[from] is :wet and same_except(self, old self, from, to)

  drop = @drop_at(from) else panic("only a creature can slide")
  @tiles[from] = :wet
  @tiles[to] = joined(@tiles[to], drop)
}

// Leaves the smaller half of a large creature where it was, and puts the other on a wet cell.
pub fn Mixture.cut(edit self, cell: Cell, spill: Cell) {
  require @tiles[cell] is :drop(large) and not large.is_small() and @tiles[spill] is :wet
  claim @poured == old @poured and same_walls(self, old self)
  claim are_halves((old @tiles)[cell], @tiles[cell], @tiles[spill])
  claim same_except(self, old self, cell, spill)

  drop = @drop_at(cell) else panic("only a creature can be cut")
  half = drop.size / 2
  @tiles[cell] = :drop(Drop { ..drop, size: half })
  @tiles[spill] = :drop(Drop { ..drop, size: drop.size - half })
}

pub fn Mixture.coat(edit self, cell: Cell) {
  require @tiles[cell] is :drop(small) and small.is_small()
  claim @poured == old @poured
  claim @tiles[cell] is :wall(oil) and oil == (old @tiles)[cell].oil()
  claim same_except(self, old self, cell, cell)

  @tiles[cell] = :wall(@tiles[cell].oil())
}

// Sours a cell for good.
pub fn Mixture.squeeze_lemon(edit self, cell: Cell) {
  require @tiles[cell] is :wet | :sour
  claim @poured == old @poured and same_walls(self, old self)

  @tiles[cell] = :sour
}
