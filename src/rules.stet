// The rules of a turn, as the claims in game.stet state them. None of this runs. Numbers are
// written out, so that a slip in one of the code's constants can't change the rule too.
part of game

spec fn oil_in_walls(mixture: Mixture) -> Int {
  mixture.tiles.sum(tile => if tile is :wall(oil) { oil } else { 0 })
}

spec fn has_set(mixture: Mixture, jug: Jug) -> Bool { oil_in_walls(mixture) >= jug.sauce }

spec fn aims_at(game: Game, move: Move, cell: Cell) -> Bool {
  move is :go(direction) and grid.neighbor(game.you, direction) == cell
}

// The rules allow the move, and this is what it does.
spec fn comes_to(game: Game, move: Move, action: Action) -> Bool {
  tiles = game.mixture.tiles
  game.ending is none and match action {
    :wait => move is :wait
    :squeeze => move is :squeeze and game.lemon > 0
    :step(cell) => aims_at(game, move, cell) and tiles[cell] is :wet | :sour
    :escape => has_set(game.mixture, game.jug)
      and any cell: Cell { aims_at(game, move, cell) and tiles[cell] is :spoon }
    :coat(cell) => aims_at(game, move, cell) and tiles[cell] is :drop(drop) and drop.size <= 3
    :cut(near, far) => aims_at(game, move, near)
      and tiles[near] is :drop(drop)
      and drop.size > 3
      and is_beside(near, far)
      and is_inside(far)
      and far != game.you
      and tiles[far] is :wet
  }
}

spec fn is_refused(game: Game, move: Move) -> Bool {
  every action: Action { not comes_to(game, move, action) }
}

// `acted` is the bowl once your own move is made.
spec fn has_acted(before: Game, action: Action, acted: Mixture) -> Bool {
  mixture = before.mixture
  match action {
    :step(_) | :escape | :wait => acted.tiles == mixture.tiles
    :squeeze =>
      acted.tiles[before.you] is :sour and same_except(acted, mixture, before.you, before.you)
    :coat(cell) => acted.tiles[cell] is :wall(oil)
      and oil == oil_in(mixture.tiles[cell])
      and same_except(acted, mixture, cell, cell)
    :cut(near, far) => are_halves(mixture.tiles[near], acted.tiles[near], acted.tiles[far])
      and same_except(acted, mixture, near, far)
  }
}

spec fn is_oil_awake(before: Game, action: Action) -> Bool {
  action is not :squeeze | :escape and before.hold == 0
}

spec fn halves(action: Action) -> [Cell] {
  if action is :cut(near, far) { [near, far] } else { [] }
}

// `slid` is the bowl once the oil has had its move.
spec fn has_oil_moved(
  before: Game,
  action: Action,
  you: Cell,
  acted: Mixture,
  slid: Mixture,
) -> Bool {
  if is_oil_awake(before, action) {
    sliding.has_stepped(acted, slid, you, halves(action)) and same_obstacles(acted, slid)
  } else {
    slid.tiles == acted.tiles
  }
}

spec fn has_landed(announced: Pour?, slid: Mixture, after: Mixture) -> Bool {
  if announced is some(pour) {
    has_arrived(pour.drop, slid.tiles[pour.cell], after.tiles[pour.cell])
      and same_except(after, slid, pour.cell, pour.cell)
  } else {
    after.tiles == slid.tiles
  }
}

spec fn is_turn(before: Game, action: Action, after: Game) -> Bool {
  after.turn == before.turn + 1
    and after.spoon == before.spoon
    and if action is :escape {
      after.you == before.spoon and after.mixture.tiles == before.mixture.tiles
    } else {
      after.you == (if action is :step(cell) { cell } else { before.you }) and any acted: Mixture {
        any slid: Mixture {
          has_acted(before, action, acted)
            and has_oil_moved(before, action, after.you, acted, slid)
            and has_landed(before.announced, slid, after.mixture)
        }
      }
    }
}

// A coat takes one yolk. Then, unless lemon holds them, the creatures that were beside the cell
// that you end in drink, apart from any that you've just struck.
spec fn yolk_taken(before: Game, action: Action, you: Cell) -> Int {
  struck = if action is :coat(cell) { [cell][..] } else { halves(action) }
  (if action is :coat(_) { 1 } else { 0 })
    + if is_oil_awake(before, action) {
      sliding.thirst_beside(you, before.mixture, struck)
    } else {
      0
    }
}

// The yolk that the events tell you that you've lost.
spec fn yolk_reported(events: [Event]) -> Int {
  events.sum(event => if event is :drunk(yolk) {
    yolk
  } else if event is :coated(_) {
    1
  } else {
    0
  })
}

spec fn is_overgrown(mixture: Mixture) -> Bool {
  any cell: Cell { mixture.tiles[cell] is :drop(drop) and drop.size > 9 }
}

// Only walls cut a thread to the spoon.
spec fn are_steps_to_spoon(spoon: Cell, mixture: Mixture, steps: Distances) -> Bool {
  opaque
  grid.are_fewest_steps(steps, spoon, cell => mixture.tiles[cell] is not :wall(_))
}

// If several endings come at once, the first of these counts.
spec fn is_ending_of(mixture: Mixture, you: Cell, spoon: Cell, yolk: Int, ending: Ending?) -> Bool {
  if is_overgrown(mixture) { return ending is some(:broke) }
  if yolk == 0 { return ending is some(:spent) }
  if you == spoon { return ending is some(:escaped) }
  any steps: Distances {
    are_steps_to_spoon(spoon, mixture, steps)
      and if steps[you] == grid.unreachable { ending is some(:sealed) } else { ending is none }
  }
}

// The game is still going and the sauce isn't set. The spoon is beside you, and each of your other
// sides has a wall or the bowl's side.
pub spec fn has_only_spoon(game: Game) -> Bool {
  game.ending is none
    and not has_set(game.mixture, game.jug)
    and is_inside(game.spoon)
    and is_beside(game.you, game.spoon)
    and every cell: Cell {
      if is_beside(game.you, cell) and is_inside(cell) and cell != game.spoon {
        game.mixture.tiles[cell] is :wall(_)
      }
    }
}

spec fn is_clear_to_pour(game: Game, cell: Cell) -> Bool {
  is_inside(cell) and is_open(game.mixture.tiles[cell]) and grid.steps_apart(cell, game.you) >= 3
}

// What's true between the turns of a game that hasn't ended. It isn't a claim on Game, since it's
// false partway through a turn.
spec fn is_playable(game: Game) -> Bool {
  if game.ending is none {
    game.yolk > 0
      and is_inside(game.you)
      and not is_overgrown(game.mixture)
      and game.mixture.tiles[game.you] is :wet | :sour
      and if game.announced is some(pour) { is_clear_to_pour(game, pour.cell) }
  }
}

// The oil did nothing of its own in a turn. Only a coat took yolk, a cut's halves stayed apart, and
// every other cell has just the oil that it had, and any that was poured on it.
spec fn is_still(before: Game, action: Action, after: Game) -> Bool {
  after.yolk >= before.yolk - (if action is :coat(_) { 1 } else { 0 })
    and every cell in 0..cell_count {
      if action is :cut(near, far) and (cell == near or cell == far) {
        after.mixture.tiles[cell] is :drop(_)
      } else if action is not :escape and before.announced is some(pour) and pour.cell == cell {
        oil_in(after.mixture.tiles[cell]) == oil_in(before.mixture.tiles[cell]) + pour.drop.size
      } else {
        oil_in(after.mixture.tiles[cell]) == oil_in(before.mixture.tiles[cell])
      }
    }
}
