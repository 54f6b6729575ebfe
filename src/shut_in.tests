// Being left with only the spoon, too soon: the warning before it, and the line that tells of it.
import ./game { Game, Move }
import ./grid
import ./notation { Key, key_for }
import ./prose
import ./recordings { Recording, shut_in_after_a_glint, shut_in_early }
import ./screen { prompt }
import ./session { after_keys, first_draft, played }

const shut_in_line = "The walls leave you only the spoon, too soon. You could start again."

test "a coat that shuts you in is warned of, and every showing of the bowl then says so" {
  (recording, coat, key) =
    each((shut_in_early, "[d] coat b1", "d"), (shut_in_after_a_glint, "[s] coat u3", "s"))
  var session = played(recording.before_last_move())
  expect prompt(session.game) == "{coat} (SHUTS you in)  [.] wait  [l] lemon"

  for line in [key, ".", "look", "l"] {
    expect session.respond(line).last_items(2) == [shut_in_line, "[.] wait  [l] lemon"]
  }

  expect not session.respond("again").has(shut_in_line)
}

test "a coat that leaves you only the spoon doesn't shut you in if it sets the sauce" {
  keys = "dd.wdd.daaaaaa.as.adddddawwdwddswda.aaawaaaad.wddwawwaaawwasdsssdssaswwd.ddwdwd.daasdad.ssaawdddddd...aa.."
  var session = played(Recording(26, keys))
  expect prompt(session.game) == "[s] coat u2  [.] wait  [l] lemon"

  screen = session.respond("s")
  expect screen.last_items(2)
    == ["still: the sauce is SET. Now the spoon.", "[d] ESCAPE  [.] wait  [l] lemon"]
  expect screen[6].ends_with("sauce    SET: reach the spoon")
  expect session.respond("d")[6].ends_with("sauce    SET")
}

test "being shut in is told below having too little yolk" {
  var session = after_keys(first_draft(50), "dddddds....a..w........................d")
  expect session.respond("look").last_items(3)
    == [prose.too_little_yolk, shut_in_line, "[.] wait  [l] lemon"]
}

// The game goes on, but every way is barred by something that can't move or change.
fn is_stranded(game: Game) -> Bool {
  grid.Direction.all.all(direction => {
    _ = game.action_for(:go(direction)) catch reason { return reason is :rim | :wall | :not_set }
    false
  })
}

// Heads for the spoon, stays beside it, and strikes whatever comes.
fn lurking_move(game: Game) -> Move {
  steps = game.steps_to_spoon()
  var chosen = Move.wait
  for direction in grid.Direction.all {
    match game.action_for(:go(direction)) catch _ { continue } {
      :coat(_) | :cut(_, _) => return :go(direction)
      :step(cell) if steps[cell] < steps[game.you] => chosen = :go(direction)
      else => {}
    }
  }

  chosen
}

// Plays the keys and then lurks to the end, checking every screen. Says whether you were stranded.
fn check_lurking(seed: u8, keys: [Key]) -> Bool {
  var session = first_draft(seed), was_stranded = false
  while session.game.ending is none {
    game = session.game
    choices = prompt(session.game).split_text("  ").list()
    for key in Key.all {
      next = game.after(key.move) else continue
      choice = choices.first_where(one => one.starts_with("[{key.letter}]")) else panic("unlisted")
      expect choice.contains("SHUTS") == (is_stranded(next) and not is_stranded(game))
    }

    typed = keys.get(game.turn)?.move
    move = if typed is some(first) and game.after(first) is not none {
      first
    } else {
      lurking_move(game)
    }

    screen = session.respond("{key_for(move).letter}")
    expect screen.has(shut_in_line) == is_stranded(session.game)
    was_stranded = was_stranded or is_stranded(session.game)
  }

  was_stranded
}

test "you're warned just before, and told just while, you can never move again" (
  seed: u8,
  keys: List<Key>,
) {
  _ = check_lurking(seed, keys)
}

test "lurking by the spoon does strand you" { expect check_lurking(u8(each(0..20)), []) }
