// The rules of a turn: your move, then the oil's, then the pour, and whether the game has ended.
part rules

import ./grid { Cell, Direction, Distances, cell_count, is_beside, is_inside }
import ./jug { Jug }
import ./mixture {
  Drop, Mixture, are_halves, has_arrived, is_open, largest_small, oil_in, same_except,
  same_obstacles,
}
import ./sliding

// The sauce breaks when a creature is larger than this.
pub const size_limit = 9

pub const starting_yolk = 40
pub const starting_lemon = 2

// Lemon holds the oil still for this many of your moves, after the squeeze itself.
pub const lemon_moves = 3

pub type Move = go(Direction) | wait | squeeze

// What a move comes to, given what's in its way.
pub type Action = step(Cell) | coat(Cell) | cut(cell: Cell, spill: Cell) | escape | wait | squeeze

pub type Refusal = game_over | rim | wall | no_room_to_cut | not_set | no_lemon
pub type Ending = escaped | broke | spent | sealed

pub type Event =
  | coated(Drop)
  | cut(Drop)
  | squeezed
  | set  // The sauce has set, and the game goes on.
  | merged(Drop)
  | drunk(Size)
  | landed(Drop)

pub data Pour { drop: Drop, cell: Cell }

pub type Game {
  pub readonly mixture: Mixture,
  pub readonly you: Cell,
  pub readonly spoon: Cell,
  pub readonly yolk: Size = starting_yolk,
  pub readonly lemon: Size = starting_lemon,
  // Lemon holds all the oil still for this many more of your moves.
  pub readonly hold: Size = 0,
  pub readonly turn: Size = 0,
  pub readonly ending: Ending? = none,
  // This lands at the end of the next turn.
  pub readonly announced: Pour? = none,
  pub readonly jug: Jug,
  served: Size = 0,
  next_announcement: Int = 0,  // a turn
}
  // The spoon's cell holds the spoon, and so never any oil, and no other cell does.
  claim every cell: Cell { (@mixture.tiles[cell] is :spoon) == (cell == @spoon) }

pub fn Game.new(jug: Jug) -> Game {
  claim result.jug == jug and result.mixture.poured == 0 and result.hold == 0
  claim result.lemon == 2 and result.yolk == 40
  claim result.ending is none and is_playable(result)
  claim every cell: Cell { result.mixture.tiles[cell] is :wet | :spoon }

  spoon = jug.spoon()
  var game = Game { mixture: Mixture.new(spoon), you: grid.center, spoon, jug }
  game.announce()
  game
}

pub fn Game.is_set(self) -> Bool {
  claim result == has_set(@mixture, @jug)

  @mixture.set_oil() >= @jug.sauce
}

// Each coat takes one yolk, and you need one left over to be anything at all.
pub fn Game.has_yolk_to_set(self) -> Bool {
  @mixture.set_oil() + largest_small * (@yolk - 1) >= @jug.sauce
}

// This is no ending, though all that's left is to wait for one.
pub fn Game.is_shut_in(self) -> Bool {
  claim result == has_only_spoon(self)

  // It never tells you to give up while you have a way to go.
  claim if result {
    every direction: Direction { is_refused(self, :go(direction)) }
  }

  sides = grid.sides(@you)
  @ending is none
    and not @is_set()
    and sides.has(@spoon)
    and sides.all(cell => @mixture.tiles[cell] is :wall(_) | :spoon)
}

// Returns the length of the wet thread from each cell to the spoon. Creatures don't block it, since
// they may yet move.
pub fn Game.steps_to_spoon(self) -> Distances {
  claim are_steps_to_spoon(@spoon, @mixture, result)

  grid.distances(@spoon, cell => @mixture.tiles[cell] is not :wall(_))
}

// Returns where the far half of a cut creature goes: straight back if it can, or else to a side.
fn Game.spill_cell(self, cell: Cell, direction: Direction) -> Cell? {
  for way in [direction, direction.turned_left(), direction.turned_right()] {
    if grid.neighbor(cell, way) is some(spill) and @mixture.tiles[spill] is :wet { return spill }
  }

  none
}

pub fn Game.action_for(self, move: Move) -> Action {
  claim if succeeds { comes_to(self, move, result) } else { is_refused(self, move) }

  if @ending is not none { fail Refusal.game_over }
  match move {
    :go(direction) => @action_toward(direction)
    :wait => :wait
    :squeeze => if @lemon > 0 { :squeeze } else { fail Refusal.no_lemon }
  }
}

fn Game.action_toward(self, direction: Direction) -> Action {
  cell = grid.neighbor(@you, direction) else fail Refusal.rim
  match @mixture.tiles[cell] {
    :wet | :sour => :step(cell)
    :wall(_) => fail Refusal.wall
    :spoon => if @is_set() { :escape } else { fail Refusal.not_set }
    :drop(drop) if drop.is_small() => :coat(cell)
    :drop(_) => :cut(cell, @spill_cell(cell, direction) else fail Refusal.no_room_to_cut)
  }
}

pub fn Game.drop_in(self, cell: Cell) -> Drop {
  @mixture.drop_at(cell) else panic("no creature there")
}

// Returns how much was lost, since you can lose only the yolk that you have.
fn Game.lose_yolk(edit self, amount: Size) -> Size {
  lost = min(amount, @yolk)
  @yolk -= lost
  lost
}

fn Game.act(edit self, action: Action, edit events: List<Event>) {
  claim has_acted(old self, action, @mixture)
  claim @you
    == if action is :step(cell) { cell } else if action is :escape { @spoon } else { old @you }
  claim @lemon == if action is :squeeze { old @lemon - 1 } else { old @lemon }
  claim @hold == if action is :squeeze { 3 } else { old @hold }
  claim @yolk == if action is :coat(_) { max(old @yolk - 1, 0) } else { old @yolk }
  claim if old @yolk > 0 {
    @yolk + yolk_reported(events) == old @yolk + yolk_reported(old events)
  }

  claim events.has(:set)
    == ((old events).has(:set) or (not has_set(old @mixture, @jug) and has_set(@mixture, @jug)))

  match action {
    :step(cell) => @you = cell
    :escape => @you = @spoon
    :wait => {}
    :squeeze => {
      events.push(:squeezed)
      @mixture.squeeze_lemon(@you)
      @lemon -= 1
      @hold = lemon_moves
    }
    :cut(cell, spill) => {
      events.push(:cut(@drop_in(cell)))
      @mixture.cut(cell, spill)
    }
    :coat(cell) => {
      was_set = @is_set()
      events.push(:coated(@drop_in(cell)))
      @mixture.coat(cell)
      _ = @lose_yolk(1)
      if @is_set() and not was_set { events.push(:set) }
    }
  }
}

fn Game.move_oil(edit self, action: Action, edit events: List<Event>) {
  claim same_obstacles(@mixture, old @mixture)
  claim if (old @mixture).tiles[@you] is not :drop(_) {
    @mixture.tiles[@you] == (old @mixture).tiles[@you]
  }

  claim @hold == if action is :squeeze { old @hold } else { max(old @hold - 1, 0) }
  claim if action is :squeeze or old @hold > 0 { identical(@mixture, old @mixture) }
  claim if action is not :escape {
    has_oil_moved(old self, action, @you, old @mixture, @mixture)
  }

  claim if action is not :escape {
    @yolk
      == if is_oil_awake(old self, action) {
        max(old @yolk - sliding.thirst_beside(@you, old @mixture, halves(action)), 0)
      } else {
        old @yolk
      }
  }

  claim @yolk + yolk_reported(events) == old @yolk + yolk_reported(old events)
  claim events.has(:set) == (old events).has(:set)

  // The squeeze's own turn is still too, but isn't one of the hold's moves.
  if action is :squeeze { return }
  if @hold > 0 {
    @hold -= 1
    return
  }

  // The halves of a cut rest for the turn, or the far one would slide straight back into the near.
  resting: List<Cell> = if action is :cut(cell, spill) { [cell, spill] } else { [] }
  advance = sliding.advance(edit @mixture, @you, @spoon, resting)
  for cell in advance.merges { events.push(:merged(@drop_in(cell))) }
  drunk = @lose_yolk(advance.drunk)
  if drunk > 0 { events.push(:drunk(drunk)) }
}

// A pour is aimed at least this many steps from you. That's out of reach of your one move, so you
// can't be under it, or have walled or soured its cell, when it lands.
const pour_clearance = 3

// The cook pours on the best kind of cell there is, which has the lowest rank. That's one that no
// creature can step into first, since a merge that you could do nothing about would be unfair. But
// if you've shut the oil out, it's poured on other oil, so that hiding ends soon.
table landing_rank(reaches_you: Bool, is_near_oil: Bool, has_oil: Bool) -> Int {
  true  | false | _     => 0
  true  | true  | _     => 1
  false | _     | true  => 2
  false | _     | false => 3
}

// Of the best cells that are clear of you, returns the nearest to `aim`.
fn Game.landing_cell(self, aim: Cell) -> Cell {
  claim is_clear_to_pour(self, result)

  proof grid.cells_fill_the_bowl()
  steps = sliding.steps_to(@you, @mixture)
  drops = @mixture.drop_cells()
  clear = grid.cells.filter(
    cell => @mixture.tiles[cell].admits_oil() and grid.steps_apart(cell, @you) >= pour_clearance
  )
  best = clear.min_by(cell => {
    is_near_oil = drops.any(other => grid.steps_apart(cell, other) <= 2)
    rank = landing_rank(steps[cell] < grid.unreachable, is_near_oil, drops.has(cell))
    (rank, grid.steps_apart(cell, aim))
  })

  best else panic("there's too little yolk to wall the whole bowl")
}

fn Game.announce(edit self) {
  claim @announced is some(pour) and is_clear_to_pour(self, pour.cell)

  serving = @jug.serving(@served)
  @announced = Pour { drop: serving.drop, cell: @landing_cell(serving.aim) }
  @served += 1
  @next_announcement = @turn + serving.pause
}

fn Game.land_pour(edit self, edit events: List<Event>) {
  claim @announced is none
  claim has_landed(old @announced, old @mixture, @mixture)
    and same_obstacles(@mixture, old @mixture)
  claim yolk_reported(events) == yolk_reported(old events)
  claim events.has(:set) == (old events).has(:set)

  pour = @announced.take() else return
  is_merge = @mixture.tiles[pour.cell] is :drop(_)
  @mixture.pour(pour.cell, pour.drop)
  events.push(:landed(pour.drop))
  if is_merge { events.push(:merged(@drop_in(pour.cell))) }
}

fn Game.judge(self) -> Ending? {
  claim is_ending_of(@mixture, @you, @spoon, @yolk, result)

  if @mixture.tiles.any(tile => tile is :drop(drop) and drop.size > size_limit) { return :broke }
  if @yolk == 0 { return :spent }
  if @you == @spoon { return :escaped }
  if @steps_to_spoon()[@you] == grid.unreachable { return :sealed }
  none
}

// Plays one turn and returns what happened in it, or fails with the reason that it can't be played.
pub fn Game.play(edit self, move: Move) -> List<Event> {
  // A move is refused only if the rules don't allow it.
  claim fails == is_refused(old self, move)

  // A turn is your move, one step for the oil and the pour, and nothing else changes the bowl.
  claim if succeeds { is_turn(old self, (old self).action_for(move), self) }

  // A refused move costs nothing.
  claim if fails { self == old self }

  // The pours keep coming from the same jug, for the same amount of sauce.
  claim @jug == old @jug

  // Yolk only dwindles.
  claim @yolk <= old @yolk

  // It falls by just what a coat and the creatures beside you take.
  claim if succeeds {
    @yolk == max(old @yolk - yolk_taken(old self, (old self).action_for(move), @you), 0)
  }

  // A turn reports just the yolk that it took.
  claim if succeeds and old @yolk > 0 { yolk_reported(result) == old @yolk - @yolk }

  // A turn sends you to the spoon just when it sets the sauce and you can still go.
  claim if succeeds {
    result.has(:set)
      == (not has_set(old @mixture, @jug) and has_set(@mixture, @jug) and @ending is none)
  }

  // A wall is forever.
  claim every cell in 0..cell_count {
    if (old @mixture).tiles[cell] is :wall(_) { @mixture.tiles[cell] == (old @mixture).tiles[cell] }
  }

  // A new wall was a small creature beside you, and it cost you yolk.
  claim every cell in 0..cell_count {
    if @mixture.tiles[cell] is :wall(_) and (old @mixture).tiles[cell] is not :wall(_) {
      (old @mixture).tiles[cell] is :drop(drop)
        and drop.size <= 3
        and grid.steps_apart(cell, old @you) == 1
        and (@yolk < old @yolk or @yolk == 0)
    }
  }

  // Only a coat adds to the oil in walls, and by three at most.
  claim if succeeds {
    oil_in_walls(@mixture)
      <= oil_in_walls(old @mixture) + (if (old self).action_for(move) is :coat(_) { 3 } else { 0 })
  }

  // The only new oil is the pour that was announced, which lands where it said, unless you left.
  claim if succeeds {
    if old @announced is some(pour) and (old self).action_for(move) is not :escape {
      @mixture.poured == old @mixture.poured + pour.drop.size
        and @mixture.tiles[pour.cell] is :drop(landed)
        and landed.size >= pour.drop.size
    } else {
      @mixture.poured == old @mixture.poured
    }
  }

  // However the game ends, no pour is left announced, since it could never land.
  claim if succeeds and @ending is not none { @announced is none }

  // The sauce breaks exactly when a creature is past the limit.
  claim if succeeds {
    (@ending is some(:broke)) == any cell in 0..cell_count {
      @mixture.tiles[cell] is :drop(drop) and drop.size > size_limit
    }
  }

  // The game ends just when it should, and in the right way.
  claim if succeeds { is_ending_of(@mixture, @you, @spoon, @yolk, @ending) }

  // A new game is playable, and stays so until it ends. The two claims after this rely on that.
  claim if is_playable(old self) { is_playable(self) }

  // You escape exactly when you step onto the spoon, and the sauce is then set.
  claim if succeeds and is_playable(old self) {
    (@ending is some(:escaped)) == aims_at(old self, move, @spoon)
      and if @ending is some(:escaped) { has_set(@mixture, @jug) }
  }

  // Oil never slides, spills or lands on you.
  claim if succeeds and is_playable(old self) { @mixture.tiles[@you] is not :drop(_) | :wall(_) }

  // Each squeeze uses up a wedge, and nothing gives one back.
  claim if succeeds {
    @lemon == old @lemon - (if move is :squeeze { 1 } else { 0 })
  }

  // A cell that you squeeze in is sour for good, and so never has oil in it. No other cell is sour.
  claim every cell: Cell {
    (@mixture.tiles[cell] is :sour)
      == ((old @mixture).tiles[cell] is :sour or (succeeds and move is :squeeze and cell == @you))
  }

  // A squeeze starts a hold of three moves, and each move that keeps you in the bowl uses up one.
  claim if succeeds and @you != @spoon {
    @hold == if move is :squeeze { 3 } else { max(old @hold - 1, 0) }
  }

  // On a squeeze and during its hold, no oil slides or drinks.
  claim if succeeds and (move is :squeeze or old @hold > 0) {
    is_still(old self, (old self).action_for(move), self)
  }

  action = @action_for(move)
  var events = List<Event>()
  prove (old self).action_for(move) == action
  prove (move is :squeeze) == (action is :squeeze)
  @act(action, edit events)

  // A held turn is still because your own move shifts oil only by a cut, and the oil's is skipped.
  prove every cell in 0..cell_count {
    if action is :cut(near, far) and (cell == near or cell == far) {
      @mixture.tiles[cell] is :drop(_)
    } else {
      oil_in(@mixture.tiles[cell]) == oil_in((old @mixture).tiles[cell])
    }
  }

  spec acted = @mixture
  prove oil_in_walls(acted) <= oil_in_walls(old @mixture) + (if action is :coat(_) { 3 } else { 0 })
  if action is :escape {
    @announced = none
  } else {
    @move_oil(action, edit events)
    prove if move is :squeeze or old @hold > 0 { identical(@mixture, acted) }
    spec slid = @mixture
    prove has_oil_moved(old self, action, @you, acted, slid)
    @land_pour(edit events)
    prove has_landed(old @announced, slid, @mixture)
  }

  prove same_obstacles(@mixture, acted)
  prove oil_in_walls(@mixture) == oil_in_walls(acted)

  prove if move is :squeeze or old @hold > 0 { is_still(old self, action, self) }

  @turn += 1
  @ending = @judge()
  if @ending is not none { events.retain(event => event is not :set) }
  if @ending is none and @turn >= @next_announcement { @announce() }
  events
}

// Returns the game as it would be after a move, or none if the move would be refused.
pub fn Game.after(self, move: Move) -> Game? {
  claim (result is none) == is_refused(self, move)

  var next = self
  _ = next.play(move) catch _ { return none }
  next
}

// No step or cut can shut you in, and nor can anything that the oil does.
pub proof fn only_a_coat_shuts_you_in(game: Game, move: Move) {
  require is_playable(game) and not has_only_spoon(game)
  claim if game.after(move) is some(next) and has_only_spoon(next) {
    game.action_for(move) is :coat(_)
  }
}

// Once there's too little yolk there always will be, and you can't escape, so a search may give up.
pub proof fn too_little_yolk_never_wins(game: Game, move: Move) {
  require is_playable(game) and not game.has_yolk_to_set()
  claim if game.after(move) is some(next) {
    not next.has_yolk_to_set() and next.ending is not some(:escaped)
  }
}
