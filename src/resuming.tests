// Coming back to a game from its moves. main.tests has the file that they're kept in.
import ./bowl
import ./hints { move_hint }
import ./notation { parse_moves }
import ./recordings { Recording, sealed_in_a_corner, shut_in_early, spent_by_waiting, won_by_hints }
import ./session { Session, played, resumed }

test "a resumed game is the one that was typed, with the same notebook and hints" {
  recording = each(
    Recording(7, "alwd..."),
    won_by_hints.until(11),
    shut_in_early.until(9),
    sealed_in_a_corner,
  )
  var session = resumed(recording)
  expect session.greeting().has("You are back at turn {recording.keys.size}.")
  expect session == played(recording)
}

test "a game that's resumed at turn 0 is greeted as a new one is" {
  var session = resumed(Recording(7))
  greeting = session.greeting().join(" ")
  expect not greeting.contains("You are back") and greeting.contains("the Common Bead")
}

test "a resumed game shows a note only for a species that's first announced on that turn" {
  (turn, notes) = each((3, 0), (9, 1), (10, 0), (13, 0))
  var session = resumed(shut_in_early.until(turn))
  expect session.greeting().count(line => line.contains("Gutta")) == notes
  expect not session.respond("undo {turn}").join(" ").contains("Gutta")
  expect session.game.turn == 0
}

test "a game that was won resumes, and can be gone back into" {
  var session = resumed(won_by_hints)
  expect session.greeting().last_items(4) == [
    "You are back at turn 141.",
    "The spoon lifts, and you with it. Below, every wall turns to watch you go. You",
    "ESCAPED in 141 turns, with 15 yolk left.",
    "[undo] [again] [quit]",
  ]
  expect session.respond("hint")[0] == "This bowl is finished."
  expect session.met == [:bead, :usher, :tippler, :huddler, :glint, :mope]

  _ = session.respond("undo 100")
  expect session.respond("hint")[0] == move_hint('.', 100)
}

test "a game doesn't resume with a move that the rules refuse, even after its ending" {
  keys = each("wwww", "wwwws", "lll", spent_by_waiting.then(".").keys[..])
  expect parse_moves(keys) is some(moves) and Session.resume(bowl.deal(7), moves) is none
}
