// The ways in which tests start a game, and then the tests of slips, lines of moves and refusals.
import ./grid
import ./jug { Sauce }
import ./notation { Key, key_for, parse_moves }
import ./recordings { Recording, broken_by_a_merge, no_room_to_cut, sealed_in_a_corner }
import ./view

fn bowl_of(recording: Recording) -> Bowl {
  bowl.deal(recording.seed).with_sauce(recording.sauce) else panic("the sauce is refused")
}

// Deals the bowl, greets you, and types the keys, one to a line.
pub fn played(recording: Recording) -> Session {
  var session = Session.new(bowl_of(recording))
  _ = session.greeting()
  after_keys(session, recording.keys)
}

// The same game as it comes back from a file, before its greeting.
pub fn resumed(recording: Recording) -> Session {
  moves = parse_moves(recording.keys) else panic("a key isn't a move")
  Session.resume(bowl_of(recording), moves) else panic("a move is refused")
}

// Skips dealing, which is too slow for a test of many seeds. So this may not be the seed's real
// bowl, and its hints start with no way out.
pub fn first_draft(seed: u64, sauce: Sauce = 60) -> Session {
  Session { game: Game.new(Jug { seed, sauce }), guide: Guide.new([]) }
}

pub fn after(take session: Session, lines: [Str]) -> Session {
  for line in lines { _ = session.respond(line) }
  session
}

pub fn after_keys(take session: Session, keys: Str) -> Session {
  for key in keys.chars { _ = session.respond("{key}") }
  session
}

test "a slip, a look or a call for help costs nothing" {
  start = first_draft(1)
  line = each("wx", "ddé", "north", "lemno", "", "look", "hint", "help", "\t")
  expect after(start, [".", line]).game == after(start, ["."]).game
}

test "q, which is next to w and a, doesn't throw the game away" {
  expect not after(first_draft(1), [".", "q"]).has_quit
}

const unknown_word = "The bowl doesn't know that word. Try w, a, s, d, ., l or help."

test "help and an unknown word end with the list of moves, and its warnings" {
  (recording, moves) = each(
    (Recording(7), "[w] step  [a] step  [s] step  [d] step  [.] wait  [l] lemon"),
    (sealed_in_a_corner.before_last_move(), "[a] coat b3 (SEALS you in)  [.] wait  [l] lemon"),
    (sealed_in_a_corner, "[undo] [again] [quit]"),
  )
  var session = played(recording)
  expect session.respond("help") == prose.rules(60) + prose.commands + [moves]
  for slip in ["q", "wx", "xyz"] { expect session.respond(slip) == [unknown_word, moves] }
}

test "a line of moves plays them in order" {
  start = first_draft(1)
  expect after(start, ["wa"]).game == after(start, ["w", "a"]).game
}

test "a line of moves never runs past an announcement, or costs anything unseen" (
  seed: u8,
  lines: List<List<Key>>,
) {
  var session = first_draft(seed)
  for keys in lines {
    var first = session.game
    if keys.first() is some(key) { first = first.after(key.move) else first }
    _ = session.respond(keys.map(key => "{key.letter}").join(""))
    expect session.game.mixture.poured == first.mixture.poured
    expect session.game.yolk == first.yolk and session.game.lemon == first.lemon
  }
}

test "a whole win that's typed ahead is played as typed, and stops before every cut and coat" {
  dealt = bowl.deal(1)
  var session = Session.new(dealt), replay = copy session.game
  while session.game.ending is none {
    rest = dealt.solution[replay.turn..]
    _ = session.respond(rest.map(move => "{key_for(move).letter}").join(""))
    expect session.game.turn > replay.turn
    for index, move in rest[..session.game.turn - replay.turn] {
      expect index == 0 or replay.action_for(move) is :step(_) | :wait | :escape
      _ = replay.play(move)
    }

    expect session.game == replay
  }

  expect session.game.ending == :escaped
}

// The claims stop at the announcement's sentence. This reads the sentence, and the map's mark.
test "whatever a line pours was shown, in words and on the map, before it was typed" (
  seed: u8,
  lines: List<List<Key>>,
) {
  var session = first_draft(seed)
  var screen = session.respond("look")
  for keys in lines + List.filled(10, List.filled(8, Key.wait)) {
    before = session.game
    reply = session.respond(keys.map(key => "{key.letter}").join(""))
    added = session.game.mixture.poured - before.mixture.poured
    if added > 0 {
      pour = before.announced else panic("oil came unannounced")
      words = "overhead: {pour.drop.species.letter}{added} will land"
      expect screen.any(line => line.lower_ascii().contains(words))

      mark = screen[grid.row(pour.cell) + 2][3 * grid.column(pour.cell) + 1..][..3]
      expect mark
        == if before.mixture.drop_at(pour.cell) is some(drop) {
          "!{view.label(drop)}"
        } else {
          "!{added}!"
        }
    }

    if session.game != before { screen = reply }
  }
}

test "a line that's cut short says so" {
  var session = first_draft(1)
  expect session.respond("........").join(" ").contains("You pause, after 3 of 8 moves.")
}

test "a line of moves stops short of breaking the sauce, which a move of its own can do" {
  var session = played(broken_by_a_merge.until(21))
  expect session.respond("d.").has("You pause, after 1 of 2 moves.")
  expect session.game.ending is none and session.game.announced is none
  expect session.respond(".").join(" ").contains("grown to 11")
}

test "a refused move says why, and takes no turn" {
  var session = after_keys(first_draft(1), "www")
  expect session.respond("w").join(" ").contains("too steep") and session.game.turn == 3
}

test "the spoon before the sauce is set, and a cut with no room, say why they're refused" {
  (recording, key, why) = each(
    (Recording(2, "wwaawa"), "a", "The sauce has to set first"),
    (no_room_to_cut, "w", "no wet cell beside it"),
  )
  var session = played(recording)
  before = session.game
  expect session.respond(key)[0].contains(why) and session.game == before
}
