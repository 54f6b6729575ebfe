// What the greeting and `help` say.
import ./hints { undo_hint }
import ./notation { Key }
import ./recordings { Recording }
import ./screen { prompt }
import ./session { first_draft, resumed }

test "the commands end with undo, in the greeting and in help" {
  var session = first_draft(1)
  line = "  undo  take back a move    undo 5  take back five"
  expect session.greeting().has(line)
  expect session.respond("help").last_items(2) == [line, prompt(session.game)]
}

test "the greeting and help both tell of the spoon and the pours in full, at any sauce" (
  sauce: Sauce,
) {
  var session = first_draft(0, sauce)
  paragraph = """


    With {sauce} oil in walls the sauce is set, and you can leave by the spoon, (_).
    Keep a wet thread, ~, open to it. A mark like !4! is where the next pour
    lands. If you wall all the oil out, it is aimed at other oil.


    """
  expect session.greeting().join("\n").contains(paragraph)
  expect session.respond("help").join("\n").contains(paragraph)
}

test "help warns of walling the oil out, which can leave no move that saves the sauce" {
  keys = "ws.wsa..wawdsd.aswdddaaddswaaas.d..ada..dsssw..sw.ads"
  var session = resumed(Recording(12240455195060969675, keys, sauce: 10))
  pour = session.game.announced else panic("no pour")
  expect view.label(pour.drop) == "M4" and view.label(session.game.drop_in(pour.cell)) == "T6"
  for key in Key.all {
    if session.game.after(key.move) is some(next) { expect next.ending == :broke }
  }

  expect session.respond("hint")[0] == undo_hint(3)
  expect session.respond("help")
    .has("lands. If you wall all the oil out, it is aimed at other oil.")
}
