// What a seed decides: where the spoon rests, and what's poured, where and when. None of it depends
// on how you play.
import random
import ./grid { Cell }
import ./mixture { Drop }
import ./species { Species }

// How much oil has to be in walls for the sauce to set.
pub type Sauce = Int where 10 <= it <= 120
pub const usual_sauce: Sauce = 60

// Each draft of a seed is a different bowl. `sauce` changes neither its spoon nor its servings.
pub data Jug { seed: u64, draft: u8 = 0, sauce: Sauce = usual_sauce }

// `aim` is where the cook would like it to land. The next one comes `pause` turns later.
pub data Serving { drop: Drop, aim: Cell, pause: Int }

// The pouring grows heavier as it goes on. Each stage lasts for `servings_per_stage` servings, and
// the last lasts forever. After a serving, the cook waits a turn for each unit of oil, and `slack`
// turns more.
table Stage | smallest: Int | largest: Int | slack: Int {
  drip      | 1             | 3            | 2
  trickle   | 2             | 5            | 5
  thread    | 2             | 6            | 6
  stream    | 3             | 6            | 6
}

const servings_per_stage = 4

// After one serving in three, the cook hardly waits, so that there are several creatures to keep
// apart.
const hurried_pause = 2

fn stage_of(index: Size) -> Stage {
  Stage.all[min(index / servings_per_stage, Stage.all.size - 1)]
}

// The generator keeps only the low 64 bits, so a seed's top byte makes no difference (README.md).
fn Jug.generator(self, stream: Size) -> random.Rng {
  random.stream(i128(@seed) * 256 + @draft, stream)
}

pub fn Jug.spoon(self) -> Cell {
  claim grid.is_inside(result) and result != grid.center

  var rng = @generator(0)
  rng.choice(grid.cells.filter(cell => is_spoon_rest(cell))) else panic("the bowl has a rim")
}

// The spoon rests against the rim, well away from where you begin.
fn is_spoon_rest(cell: Cell) -> Bool {
  grid.is_on_rim(cell) and grid.steps_apart(cell, grid.center) >= 7
}

// Beads come first, and the seed decides the order of the rest.
fn Jug.species_in_order(self) -> List<Species> {
  var rng = @generator(1)
  var order = copy Species.all[..]
  rng.shuffle(edit order[1..])
  order
}

// Every third serving brings a new species, until all have been met.
const servings_per_species = 3

fn Jug.species_of(self, index: Size, edit rng: random.Rng) -> Species {
  order = @species_in_order()
  newest = index / servings_per_species
  if index % servings_per_species == 0 and newest < order.size { return order[newest] }
  order[rng.below(min(newest + 1, order.size))]
}

pub fn Jug.serving(self, index: Size) -> Serving {
  var rng = @generator(index + 2)
  stage = stage_of(index)
  size = rng.between(stage.smallest, stage.largest)
  aim = rng.choice(grid.cells) else panic("the bowl has cells")
  species = @species_of(index, edit rng)
  pause = if rng.below(3) == 0 { hurried_pause } else { size + stage.slack }
  Serving { drop: Drop { size, species }, aim, pause }
}
