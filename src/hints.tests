import ./recordings {
  Recording, broken_by_a_merge, sealed_in_a_corner, shut_in_early, spent_by_waiting, won_by_hints,
}
import ./session { Session, after_keys, first_draft, played, resumed }

fn Session.hinted(edit self) -> Text { @respond("hint")[0] }

pub fn move_hint(key: Char, turns: Int) -> Text {
  "The naturalist whispers: try [{key}]. I know a way out in {turns} turns."
}

pub fn undo_hint(count: Int) -> Text {
  "The naturalist can see no way out from here, but can if you undo {count}."
}

// Types the key that a hint names, and returns the answer.
fn Session.follow_hint(edit self) -> List<Text> {
  hint = @hinted()
  key = hint.cut('[').1 else panic("no key in: {hint}")
  @respond(key.first_bytes(1))
}

fn Session.follow_hints(edit self) {
  while @game.ending is none { _ = @follow_hint() }
}

test "following the hints wins: from the start, after a restart, and after going your own way" {
  var session = played(Recording(2))
  session.follow_hints()
  expect session.game.ending == :escaped and session.hinted() == "This bowl is finished."

  _ = session.respond("again")
  expect session.guide.plan == session.guide.solution

  _ = session.respond("lemon")
  expect session.guide.plan is none
  session.follow_hints()
  expect session.game.ending == :escaped
}

test "the sauce sets at the number shown, which undo and again keep, and the hints win" {
  set_time_limit(120s)
  sauce = each(10, 21, 65)
  var session = played(Recording(30, sauce: sauce))
  expect session.greeting().join(" ").contains("With {sauce} oil in walls")
  for line in ["l", "again", ".", "undo"] { _ = session.respond(line) }
  expect session.respond("help").join(" ").contains("With {sauce} oil in walls")
  while session.game.ending is none {
    screen = session.follow_hint()
    oil = session.game.mixture.set_oil()
    expect screen[6].contains(if oil < sauce { " {oil}/{sauce}" } else { "SET" })
    expect not screen.has(prose.too_little_yolk)
  }

  expect session.game.ending == :escaped
}

test "going back onto the first turn's way out gets its hints again" {
  var session = played(won_by_hints.until(11))
  before = session
  for line in ["l", "hint", ".", "undo 2"] { _ = session.respond(line) }
  expect session.guide.plan == before.guide.plan
  expect session.hinted() == move_hint('s', 130)
}

test "a way out that was found for a move isn't offered once that move is taken back" {
  var session = played(Recording(7, "..w")), typed = played(Recording(7, ".."))
  for line in ["hint", "undo"] { _ = session.respond(line) }
  expect session.hinted() == typed.hinted() and session == typed
}

test "a hint names a move when the way out is one move away, and then leads on to it" {
  var session = played(Recording(3, "d"))
  expect session.hinted() == move_hint('w', 108)
  expect session.hinted() == move_hint('w', 108)

  _ = session.respond("w")
  expect session.hinted() == move_hint('s', 107)
}

test "a hint names a move when you resume a game in which you were following hints" {
  var session = resumed(Recording(23, "sw.dwwawssd."))
  expect session.hinted() == move_hint('w', 91)

  _ = session.respond("w")
  expect session.hinted() == move_hint('w', 90)

  _ = session.respond("undo")
  expect session.hinted() == move_hint('w', 91)
}

test "a hint names the first move that has a way out, though a later one's is shorter" {
  keys = "wss.dasa.d.asd.aaa.daawasw..wwadaawadw.w"
  var session = resumed(Recording(2460, keys, sauce: 10))
  expect session.hinted() == move_hint('a', 17)

  expect after_keys(session, "aadsdwwsawssaawwa").game.ending == :escaped
}

test "a hint may name lemon, though the number to undo goes back past that turn" {
  set_time_limit(120s)
  var session = played(Recording(3, "d....................."))
  expect session.hinted() == undo_hint(10)

  _ = session.respond("undo 9")
  expect session.hinted() == move_hint('l', 92)

  _ = session.respond("l")
  expect session.hinted() == move_hint('w', 91)
}

test "a hint admits it when it finds nothing" {
  set_time_limit(120s)
  var session = first_draft(1)
  while session.game.yolk > 5 and session.game.after(:wait)?.ending is none {
    _ = session.respond(".")
  }

  expect session.hinted() == undo_hint(8)
}

test "a hint says how far to go back when you're shut in" {
  var session = played(shut_in_early)
  expect session.respond("hint") == [undo_hint(2), "[.] wait  [l] lemon"]

  _ = session.respond("undo")
  expect session.hinted() == undo_hint(1)

  _ = session.respond("undo 12")
  expect session.hinted() == move_hint('s', 163)
}

test "a hint says how far to go back when you've lost" {
  set_time_limit(120s)
  var session = played(spent_by_waiting)
  expect session.respond("hint") == [undo_hint(10), "[undo] [again] [quit]"]

  _ = session.respond("undo")
  expect session.hinted() == undo_hint(9)

  _ = session.respond("undo 9")
  expect session.hinted() == move_hint('a', 147)
}

test "a hint says how far to go back when no move has a way out" {
  var session = played(Recording(3, "assasaada.dda.w"))
  expect session.hinted() == undo_hint(4)

  _ = session.respond("undo 4")
  expect session.hinted() == move_hint('a', 99)
}

// In other games, looking a move ahead can get one named after fewer.
test "in these games a hint's undo is the fewest that gets a move named, and the hints then win" {
  set_time_limit(120s)
  recording = each(sealed_in_a_corner, broken_by_a_merge, shut_in_early.then("l"))
  var session = played(recording)
  before = session
  hint = session.hinted()
  expect session == before

  while not session.hinted().contains("try [") { _ = session.respond("undo") }
  expect hint == undo_hint(recording.keys.size - session.game.turn)

  session.follow_hints()
  expect session.game.ending == :escaped
}
