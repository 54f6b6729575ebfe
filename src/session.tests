import ./grid
import ./hints { undo_hint }
import ./jug { Sauce }
import ./notation { Key, key_for, parse_moves }
import ./recordings {
  Recording, broken_by_a_merge, escaped_under_a_pour, no_room_to_cut, sealed_in_a_corner,
  shut_in_after_a_glint, shut_in_early,
}
import ./view

fn bowl_of(recording: Recording) -> Bowl {
  bowl.deal(recording.seed).with_sauce(recording.sauce) else panic("the sauce is refused")
}

// Deals the bowl, greets you, and types the keys, one to a line.
pub fn played(recording: Recording) -> Session {
  var session = Session.new(bowl_of(recording))
  _ = session.greeting()
  after_keys(session, recording.keys)
}

// The same game as it comes back from a file, before its greeting.
pub fn resumed(recording: Recording) -> Session {
  moves = parse_moves(recording.keys) else panic("a key isn't a move")
  Session.resume(bowl_of(recording), moves) else panic("a move is refused")
}

// Skips dealing, which is too slow for a test of many seeds. So this may not be the seed's real
// bowl, and its hints start with no way out.
pub fn first_draft(seed: u64, sauce: Sauce = 60) -> Session {
  Session { game: Game.new(Jug { seed, sauce }), guide: Guide.new([]) }
}

pub fn after(take session: Session, lines: [Str]) -> Session {
  for line in lines { _ = session.respond(line) }
  session
}

pub fn after_keys(take session: Session, keys: Str) -> Session {
  for key in keys.chars { _ = session.respond("{key}") }
  session
}

test "a slip, a look or a call for help costs nothing" {
  start = first_draft(1)
  line = each("wx", "ddé", "north", "lemno", "", "look", "hint", "help", "\t")
  expect after(start, [".", line]).game == after(start, ["."]).game
}

test "q, which is next to w and a, doesn't throw the game away" {
  expect not after(first_draft(1), [".", "q"]).has_quit
}

const unknown_word = "The bowl doesn't know that word. Try w, a, s, d, ., l or help."

test "help and an unknown word end with the list of moves, and its warnings" {
  (recording, moves) = each(
    (Recording(7), "[w] step  [a] step  [s] step  [d] step  [.] wait  [l] lemon"),
    (sealed_in_a_corner.before_last_move(), "[a] coat b3 (SEALS you in)  [.] wait  [l] lemon"),
    (sealed_in_a_corner, "[undo] [again] [quit]"),
  )
  var session = played(recording)
  expect session.respond("help") == prose.rules(60) + prose.commands + [moves]
  for slip in ["q", "wx", "xyz"] { expect session.respond(slip) == [unknown_word, moves] }
}

test "a line of moves plays them in order" {
  start = first_draft(1)
  expect after(start, ["wa"]).game == after(start, ["w", "a"]).game
}

test "a line of moves never runs past an announcement, or costs anything unseen" (
  seed: u8,
  lines: List<List<Key>>,
) {
  var session = first_draft(seed)
  for keys in lines {
    var first = session.game
    if keys.first() is some(key) { first = first.after(key.move) else first }
    _ = session.respond(keys.map(key => "{key.letter}").join(""))
    expect session.game.mixture.poured == first.mixture.poured
    expect session.game.yolk == first.yolk and session.game.lemon == first.lemon
  }
}

test "a whole win that's typed ahead is played as typed, and stops before every cut and coat" {
  dealt = bowl.deal(1)
  var session = Session.new(dealt), replay = copy session.game
  while session.game.ending is none {
    rest = dealt.solution[replay.turn..]
    _ = session.respond(rest.map(move => "{key_for(move).letter}").join(""))
    expect session.game.turn > replay.turn
    for index, move in rest[..session.game.turn - replay.turn] {
      expect index == 0 or replay.action_for(move) is :step(_) | :wait | :escape
      _ = replay.play(move)
    }

    expect session.game == replay
  }

  expect session.game.ending == :escaped
}

// The claims stop at the announcement's sentence. This reads the sentence, and the map's mark.
test "whatever a line pours was shown, in words and on the map, before it was typed" (
  seed: u8,
  lines: List<List<Key>>,
) {
  var session = first_draft(seed)
  var screen = session.respond("look")
  for keys in lines + List.filled(10, List.filled(8, Key.wait)) {
    before = session.game
    reply = session.respond(keys.map(key => "{key.letter}").join(""))
    added = session.game.mixture.poured - before.mixture.poured
    if added > 0 {
      pour = before.announced else panic("oil came unannounced")
      words = "overhead: {pour.drop.species.letter}{added} will land"
      expect screen.any(line => line.lower_ascii().contains(words))

      mark = screen[grid.row(pour.cell) + 2][3 * grid.column(pour.cell) + 1..][..3]
      expect mark
        == if before.mixture.drop_at(pour.cell) is some(drop) {
          "!{view.label(drop)}"
        } else {
          "!{added}!"
        }
    }

    if session.game != before { screen = reply }
  }
}

test "a line of moves stops short of breaking the sauce, which a move of its own can do" {
  var session = played(broken_by_a_merge.until(21))
  expect session.respond("d.").has("You pause, after 1 of 2 moves.")
  expect session.game.ending is none and session.game.announced is none
  expect session.respond(".").join(" ").contains("grown to 11")
}

test "a coat that seals you in is warned of, and then told" {
  var session = played(sealed_in_a_corner.before_last_move())
  expect session.prompt() == "[a] coat b3 (SEALS you in)  [.] wait  [l] lemon"

  screen = session.respond("a").join(" ")
  expect screen.contains("spoon    cut off") and screen.contains("You are SEALED IN.")
}

const shut_in_line = "The walls leave you only the spoon, too soon. You could start again."

test "a coat that shuts you in is warned of, and every showing of the bowl then says so" {
  (recording, coat, key) =
    each((shut_in_early, "[d] coat b1", "d"), (shut_in_after_a_glint, "[s] coat u3", "s"))
  var session = played(recording.before_last_move())
  expect session.prompt() == "{coat} (SHUTS you in)  [.] wait  [l] lemon"

  for line in [key, ".", "look", "l"] {
    expect session.respond(line).last_items(2) == [shut_in_line, "[.] wait  [l] lemon"]
  }

  expect not session.respond("again").has(shut_in_line)
}

test "a coat that leaves you only the spoon doesn't shut you in if it sets the sauce" {
  keys = "dd.wdd.daaaaaa.as.adddddawwdwddswda.aaawaaaad.wddwawwaaawwasdsssdssaswwd.ddwdwd.daasdad.ssaawdddddd...aa.."
  var session = played(Recording(26, keys))
  expect session.prompt() == "[s] coat u2  [.] wait  [l] lemon"

  screen = session.respond("s")
  expect screen.last_items(2)
    == ["still: the sauce is SET. Now the spoon.", "[d] ESCAPE  [.] wait  [l] lemon"]
  expect screen[6].ends_with("sauce    SET: reach the spoon")
  expect session.respond("d")[6].ends_with("sauce    SET")
}

test "a coat that sets the sauce and seals you in doesn't send you to the spoon" {
  keys = "dddddaaa.wadssdddd.a.adsaawawa....daaaawawwasdd.ddswdawaaswwaasadsdwaaddddaadwwwsswadd."
  var session = played(Recording(14, keys))
  screen = session.respond("w")
  expect screen[10..] == [
    "You coat g3. It pales, and goes on watching.",
    "The last wet thread to the spoon closes. You beat every one of these walls,",
    "and they will keep you company. You are SEALED IN.",
    "[undo] [again] [quit]",
  ]
  expect screen[6].ends_with("sauce    SET")
}

test "a coat that sets the sauce and spends you doesn't send you to the spoon" {
  keys = "s.sdaww.wdawaaaadawdw.ddaa.asadass.aassaddww.dwddssdaasdwdw.w..ss...aaawswdada...d.ddwa...ss..d"
  var session = played(Recording(3, keys))
  screen = session.respond("w")
  expect screen[10..] == [
    "You coat t3. It pales, and goes on watching. H5 lands without a sound.",
    "There is none of you left to be anywhere in particular. You are SPENT.",
    "[undo] [again] [quit]",
  ]
  expect screen[6].ends_with("sauce    SET")
}

// The game goes on, but every way is barred by something that can't move or change.
fn is_stranded(game: Game) -> Bool {
  grid.Direction.all.all(direction => {
    _ = game.action_for(:go(direction)) catch reason { return reason is :rim | :wall | :not_set }
    false
  })
}

// Heads for the spoon, stays beside it, and strikes whatever comes.
fn lurking_move(game: Game) -> Move {
  steps = game.steps_to_spoon()
  var chosen = Move.wait
  for direction in grid.Direction.all {
    match game.action_for(:go(direction)) catch _ { continue } {
      :coat(_) | :cut(_, _) => return :go(direction)
      :step(cell) if steps[cell] < steps[game.you] => chosen = :go(direction)
      else => {}
    }
  }

  chosen
}

// Plays the keys and then lurks to the end, checking every screen. Says whether you were stranded.
fn check_lurking(seed: u8, keys: [Key]) -> Bool {
  var session = first_draft(seed), was_stranded = false
  while session.game.ending is none {
    game = session.game
    choices = session.prompt().split_text("  ").list()
    for key in Key.all {
      next = game.after(key.move) else continue
      choice = choices.first_where(one => one.starts_with("[{key.letter}]")) else panic("unlisted")
      expect choice.contains("SHUTS") == (is_stranded(next) and not is_stranded(game))
    }

    typed = keys.get(game.turn)?.move
    move = if typed is some(first) and game.after(first) is not none {
      first
    } else {
      lurking_move(game)
    }

    screen = session.respond("{key_for(move).letter}")
    expect screen.has(shut_in_line) == is_stranded(session.game)
    was_stranded = was_stranded or is_stranded(session.game)
  }

  was_stranded
}

test "you're warned just before, and told just while, you can never move again" (
  seed: u8,
  keys: List<Key>,
) {
  _ = check_lurking(seed, keys)
}

test "lurking by the spoon does strand you" { expect check_lurking(u8(each(0..20)), []) }

test "being shut in is told below having too little yolk" {
  var session = after_keys(first_draft(50), "dddddds....a..w........................d")
  expect session.respond("look").last_items(3)
    == [prose.too_little_yolk, shut_in_line, "[.] wait  [l] lemon"]
}

test "a pour that you escape from isn't marked on the last map" {
  var session = played(escaped_under_a_pour.before_last_move())
  expect session.respond("look").join(" ").contains("!5!")

  screen = session.respond("s").join(" ")
  expect screen.contains("ESCAPED") and not screen.has('!')
}

test "the oil isn't said to drink more yolk than you had" {
  var session = played(Recording(11, "s.sdswwwawsl.sla.daasw.dw.s.aad..ss.d.dssd"))
  expect session.game.yolk == 1

  screen = session.respond(".").join(" ")
  expect screen.contains("The oil drinks 1 of your yolk.") and screen.contains("SPENT")
}

test "the spoon before the sauce is set, and a cut with no room, say why they're refused" {
  (recording, key, why) = each(
    (Recording(2, "wwaawa"), "a", "The sauce has to set first"),
    (no_room_to_cut, "w", "no wet cell beside it"),
  )
  var session = played(recording)
  before = session.game
  expect session.respond(key)[0].contains(why) and session.game == before
}

test "a line that's cut short says so" {
  var session = first_draft(1)
  expect session.respond("........").join(" ").contains("You pause, after 3 of 8 moves.")
}

test "a refused move says why, and takes no turn" {
  var session = after_keys(first_draft(1), "www")
  expect session.respond("w").join(" ").contains("too steep") and session.game.turn == 3
}

test "a move that loses is warned of, and the bowl can then be played again" {
  var session = first_draft(1), prompt = ""
  while session.game.ending is none {
    prompt = session.prompt()
    _ = session.respond(".")
  }

  expect prompt.contains("[.] wait (")
  expect session.respond("w")[0] == "This bowl is finished."
  _ = session.respond("again")
  expect session.game == first_draft(1).game
}

test "typing a bowl's solution sets the sauce and escapes" {
  dealt = bowl.deal(each(u64(1), 2, 3))
  var session = Session.new(dealt), seen = ""
  for move in dealt.solution { seen += session.respond("{key_for(move).letter}").join(" ") }

  expect seen.count("the sauce is SET") == 1 and seen.count("You ESCAPED") == 1
}

test "you're told once there's too little yolk to set the sauce, whatever its size" {
  (sauce, least_yolk) = each((10, 5), (60, 21), (90, 31))
  var session = first_draft(0, sauce), was_told = false
  while session.game.after(:wait)?.ending is none {
    was_told = session.respond(".").has(prose.too_little_yolk)
    expect was_told == (session.game.yolk < least_yolk)
  }

  expect was_told
}

// Lists each pour that's announced as the keys are played: its turn, creature, column and row.
fn pours_met(seed: u64, keys: Str) -> Text {
  var session = played(Recording(seed)), pours = List<Text>()
  for key in keys.chars {
    if session.game.announced is some(pour) {
      (x, y) = (grid.column(pour.cell), grid.row(pour.cell))
      pours.push("{session.game.turn} {view.label(pour.drop)} ({x}, {y})")
    }

    _ = session.respond("{key}")
  }

  expect session.game.ending == :escaped
  pours.join(", ")
}

// These keys were written down, and aren't the search's, which is free to find another way to win.
test "a seed's pours are the ones that it has always had, to the end of a game" {
  keys = "s.sdw.awwa.adddddsddsddadaaawwaaaada.ssdwaa.wasaas.ads......awd...wwddddaasssdsddsaadwwdddwwaasdssaadsds.dwwwwd"
  expect pours_met(11, keys)
    == [
      "0 b2 (9, 6), 4 b3 (6, 3), 9 b3 (4, 2), 14 g3 (12, 2), 19 G5 (14, 3), 21 b2 (5, 4)",
      "28 T5 (3, 6), 30 G5 (6, 3), 40 g3 (1, 2), 49 u3 (5, 3), 58 g2 (4, 1), 66 U6 (9, 1)",
      "78 M6 (11, 3), 80 u3 (11, 0), 82 u3 (2, 3), 91 H4 (3, 6), 101 u3 (5, 5), 110 B5 (0, 3)",
    ].join(", ")
}

test "the commands end with undo, in the greeting and in help" {
  var session = first_draft(1)
  line = "  undo  take back a move    undo 5  take back five"
  expect session.greeting().has(line)
  expect session.respond("help").last_items(2) == [line, session.prompt()]
}

test "help warns of walling the oil out, which can leave no move that saves the sauce" {
  keys = "ws.wsa..wawdsd.aswdddaaddswaaas.d..ada..dsssw..sw.ads"
  var session = resumed(Recording(12240455195060969675, keys, sauce: 10))
  pour = session.game.announced else panic("no pour")
  expect view.label(pour.drop) == "M4" and view.label(session.game.drop_in(pour.cell)) == "T6"
  for key in Key.all {
    if session.game.after(key.move) is some(next) { expect next.ending == :broke }
  }

  expect session.respond("hint")[0] == undo_hint(3)
  expect session.respond("help")
    .has("lands. If you wall all the oil out, it is aimed at other oil.")
}

test "the greeting and help both tell of the spoon and the pours in full, at any sauce" (
  sauce: Sauce,
) {
  var session = first_draft(0, sauce)
  paragraph = """


    With {sauce} oil in walls the sauce is set, and you can leave by the spoon, (_).
    Keep a wet thread, ~, open to it. A mark like !4! is where the next pour
    lands. If you wall all the oil out, it is aimed at other oil.


    """
  expect session.greeting().join("\n").contains(paragraph)
  expect session.respond("help").join("\n").contains(paragraph)
}
