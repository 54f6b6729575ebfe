// What you see of oil that lands while lemon holds the bowl. game.tests has the hold's own rules.
import ./grid
import ./recordings { Recording }
import ./session { Session, played }
import ./view

// Lists the creatures that the map shows, each with its mark, column and row.
fn creatures_shown(session: Session) -> Text {
  lines = view.bowl(session.game)
  var shown = List<Text>()
  for cell in session.game.mixture.drop_cells() {
    (x, y) = (grid.column(cell), grid.row(cell))
    shown.push("{lines[y + 1][3 * x + 1..][..3].trim()} ({x}, {y})")
  }

  shown.join(", ")
}

// Returns the creatures that are shown after each key.
fn Session.watch(edit self, keys: Str) -> List<Text> {
  var sights = List<Text>()
  for key in keys.chars {
    _ = @respond("{key}")
    sights.push(creatures_shown(self))
  }

  sights
}

test "oil that lands on the squeeze stays where it landed, and doesn't come to drink" {
  var session = played(Recording(33, "aa"))
  expect session.watch("l....") == [
    "*b3 (3, 2), *b2 (5, 6)",
    "*b3 (3, 2), *b2 (5, 6)",
    "*b3 (7, 1), *b3 (3, 2), *b2 (5, 6)",
    "b3 (7, 1), b3 (3, 2), b2 (5, 6)",
    "b3 (6, 1), b3 (4, 2), b2 (5, 5)",
  ]
  expect session.game.yolk == 40
}

test "oil that lands on the squeeze doesn't run into held oil and break the sauce" {
  var session = played(Recording(53, "aadawaw.addd.dwddaa.aassdaa"))
  expect session.watch("l..") == [
    "*G4 (3, 2), *U6 (5, 4), *M4 (9, 4)",
    "*G4 (3, 2), *U6 (5, 4), *M4 (9, 4)",
    "*M5 (10, 1), *G4 (3, 2), *U6 (5, 4), *M4 (9, 4)",
  ]
  expect session.game.ending is none and session.game.yolk == 34
}

test "lemon in an empty bowl holds what lands" {
  var session = played(Recording(7))
  expect session.watch("l....")
    == ["*b2 (0, 3)", "*b2 (0, 3)", "*b2 (0, 3)", "b2 (0, 3)", "b2 (1, 3), b1 (4, 4)"]
}

test "oil that lands partway through a hold wakes with the rest" {
  var session = played(Recording(7, ".."))
  expect session.watch("l....") == [
    "*b2 (1, 3)",
    "*b2 (1, 3)",
    "*b2 (1, 3), *b1 (4, 4)",
    "b2 (1, 3), b1 (4, 4)",
    "b2 (2, 3), b1 (5, 4), b2 (11, 5)",
  ]
}

test "oil that lands on a hold's last move is free on the next" {
  var session = played(Recording(7, "."))
  expect session.watch("l....")
    == ["*b2 (0, 3)", "*b2 (0, 3)", "*b2 (0, 3)", "b2 (0, 3), b1 (4, 4)", "b2 (1, 3), b1 (5, 4)"]
}

test "a second wedge starts the count again at three" {
  var session = played(Recording(7))
  expect session.watch("l.l....") == [
    "*b2 (0, 3)",
    "*b2 (0, 3)",
    "*b2 (0, 3)",
    "*b2 (0, 3)",
    "*b2 (0, 3), *b1 (4, 4)",
    "b2 (0, 3), b1 (4, 4)",
    "b2 (1, 3), b1 (5, 4), b2 (11, 5)",
  ]
}

test "starting again ends the hold" {
  var session = played(Recording(7))
  expect session.watch("l") == ["*b2 (0, 3)"]
  _ = session.respond("again")
  expect session.watch("..") == ["b2 (0, 3)", "b2 (1, 3)"]
}
