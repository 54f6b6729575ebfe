// The sentences that tell you what has happened, and what you can do.
import unicode/wrapping
import ./game {
  Action, Ending, Event, Game, Move, Pour, Refusal, has_only_spoon, lemon_moves, size_limit,
}
import ./jug { Sauce }
import ./mixture { Drop, largest_small }
import ./species { Species }
import ./view { label }

pub fn wrapped(text: Str, indent: Str = "") -> List<Text> {
  rows = wrapping.at_spaces(text, F64(78 - indent.size), word => F64(word.size))
  rows.map(row => indent + row)
}

pub fn opening() -> List<Text> {
  title: List<Text> = ["THE THICKENING", ""]
  scene = """
    You are a speck of yolk, @, in a wide and quiet bowl. Something is being poured in from above.
    """
  title + wrapped(scene) + [""]
}

pub fn rules(sauce: Sauce) -> List<Text> {
  [
    "Oil slides one step toward you for each of yours, and merges when it meets. If one creature grows past {size_limit}, the sauce breaks. One that is left beside you drinks your yolk.",
    "Walk into a large creature, such as B5, to cut it in two. Walk into one of size {largest_small} or less, such as b2, to coat it. That costs 1 yolk, and leaves a wall, #o#, forever.",
    "With {sauce} oil in walls the sauce is set, and you can leave by the spoon, (_). Keep a wet thread, ~, open to it. A mark like !4! is where the next pour lands. If you wall all the oil out, it is aimed at other oil.",
    "Lemon holds all the oil still for your next {lemon_moves} moves, and leaves your cell sour, *, for good. You can cross a sour cell, and oil can't.",
  ].flat_map(rule => wrapped(rule) + [""])
}

pub const commands: List<Text> = [
  "  w a s d  go up, left, down or right    .  wait    l  squeeze lemon",
  "  Several on a line, as in ddw, stop early when something needs your eye.",
  "  hint    notes  reread the notebook    again  restart this bowl    help    quit",
  "  undo  take back a move    undo 5  take back five",
]

pub fn help(sauce: Sauce) -> List<Text> { rules(sauce) + commands }

pub fn event(event: Event) -> Text {
  match event {
    :coated(drop) => "You coat {label(drop)}. It pales, and goes on watching."
    :cut(drop) => "You cut {label(drop)} in two. The halves shiver."
    :squeezed => "Lemon. The whole bowl winces."
    :set => "The whole bowl goes thick and still: the sauce is SET. Now the spoon."
    :merged(drop) => "Oil meets oil, and is {label(drop)}."
    :drunk(yolk) => "The oil drinks {yolk} of your yolk."
    :landed(drop) => "{label(drop)} lands without a sound."
  }
}

pub fn announcement(pour: Pour) -> Text {
  "A shadow overhead: {label(pour.drop)} will land on the ! after your next move."
}

pub fn field_note(species: Species) -> List<Text> {
  heading = "From the naturalist's notebook: {species.title()} ({species.letter})"
  var lines: List<Text> = ["", "  {heading}"]
  lines + wrapped(species.note().replace("\n", " "), indent: "  | ") + [""]
}

pub fn hint(key: Char, turns: Int) -> Text {
  "The naturalist whispers: try [{key}]. I know a way out in {turns.with_noun("turn", "turns")}."
}

pub fn hint_to_undo(count: Int) -> Text {
  "The naturalist can see no way out from here, but can if you undo {count}."
}

pub fn pause(played: Int, typed: Int) -> Text { "You pause, after {played} of {typed} moves." }

pub fn taken_back(count: Int) -> Text { "You take back {count.with_noun("move", "moves")}." }

pub fn back_at(turn: Int) -> Text { "You are back at turn {turn}." }

pub const too_few_moves = "There aren't that many moves to take back."

pub const too_little_yolk =
  "There is too little of you left to set this sauce. You could start again."

pub const shut_in = "The walls leave you only the spoon, too soon. You could start again."

pub const unknown_word = "The bowl doesn't know that word. Try w, a, s, d, ., l or help."

pub const farewell = "The bowl is quiet again."

pub table refusal(reason: Refusal) -> Str {
  :game_over      => "This bowl is finished."
  :rim            => "The side of the bowl is too steep."
  :wall           => "The wall looks at you, and stays where it is."
  :no_room_to_cut => "There is no wet cell beside it for the other half."
  :not_set        => "You slide off the spoon. The sauce has to set first."
  :no_lemon       => "There is only rind left."
}

pub fn ending(ending: Ending, game: Game) -> Text {
  match ending {
    :escaped => "The spoon lifts, and you with it. Below, every wall turns to watch you go. You ESCAPED in {game.turn} turns, with {game.yolk} yolk left."
    :broke => "One creature has grown to {game.mixture.largest_size()}. A shine spreads across the bowl, and nothing holds. The sauce has BROKEN."
    :spent => "There is none of you left to be anywhere in particular. You are SPENT."
    :sealed => "The last wet thread to the spoon closes. You beat every one of these walls, and they will keep you company. You are SEALED IN."
  }
}

// Says in a word or two what a move would do.
pub fn action(action: Action, game: Game) -> Text {
  match action {
    :step(_) => "step"
    :coat(cell) => "coat {label(game.drop_in(cell))}"
    :cut(cell, _) => "cut {label(game.drop_in(cell))}"
    :escape => "ESCAPE"
    :wait => "wait"
    :squeeze => "lemon"
  }
}

// Returns what goes after a move in the list, which is nothing unless it would lose or shut you in.
pub fn warning(game: Game, move: Move) -> Str {
  claim (result == " (SHUTS you in)")
    == (not has_only_spoon(game) and game.after(move) is some(next) and has_only_spoon(next))

  next = game.after(move) else return ""
  match next.ending {
    some(:broke) => " (BREAKS the sauce)"
    some(:spent) => " (SPENDS you)"
    some(:sealed) => " (SEALS you in)"
    none if next.is_shut_in() and not game.is_shut_in() => " (SHUTS you in)"
    some(:escaped) | none => ""
  }
}
