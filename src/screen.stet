// Lays out a showing of the bowl: the map, what has happened, what's coming and the list of moves.
import ./game { Game, has_only_spoon }
import ./notation { Key }
import ./prose
import ./species { Species }
import ./view

// The lines announce the pour that's coming, if there is one.
pub spec fn announces(lines: [Text], game: Game) -> Bool {
  if game.ending is none and game.announced is some(pour) { lines.has(prose.announcement(pour)) }
}

// `story` tells what has just happened. `met` has the species whose notes have been shown, and
// gains any whose note is shown now.
pub fn lay_out(game: Game, story: [Text], edit met: List<Species>) -> List<Text> {
  claim announces(result, game)
  claim result.last() == prompt(game)

  // While you're shut in, the line above the list of moves says so.
  claim if has_only_spoon(game) {
    result.size >= 2 and result[result.size - 2] == prose.shut_in
  }

  var lines: List<Text> = [""]
  lines.append(view.bowl(game))
  if not story.is_empty() { lines.append(prose.wrapped(story.join(" "))) }
  if game.ending is some(ending) {
    lines.append(prose.wrapped(prose.ending(ending, game)))
  } else if game.announced is some(pour) {
    lines.push(prose.announcement(pour))
    if not met.has(pour.drop.species) {
      met.push(pour.drop.species)
      lines.append(prose.field_note(pour.drop.species))
    }
  }

  if game.ending is none and not game.has_yolk_to_set() { lines.push(prose.too_little_yolk) }
  if game.is_shut_in() { lines.push(prose.shut_in) }
  lines + [prompt(game)]
}

// Lists the moves that can be made, and warns of any that would lose at once or shut you in.
pub fn prompt(game: Game) -> Text {
  if game.ending is not none { return "[undo] [again] [quit]" }
  var choices = List<Text>()
  for key in Key.all {
    action = game.action_for(key.move) catch _ { continue }
    warning = prose.warning(game, key.move)
    choices.push("[{key.letter}] {prose.action(action, game)}{warning}")
  }

  choices.join("  ")
}
