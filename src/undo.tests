// Taking moves back. hints.tests and notebook.tests have what that does to hints and notes.
import ./game { Ending, Game }
import ./notation { Key }
import ./recordings {
  Recording, broken_by_a_merge, escaped_under_a_pour, sealed_in_a_corner, spent_by_waiting,
}
import ./screen { prompt }
import ./session { after, first_draft, played }
import ./view

test "undo shows the bowl as it was, with its pour, and says how many moves it took back" {
  var session = played(Recording(7, "l.."))
  expect session.respond("undo")[10..] == ["You take back 1 move.", prompt(session.game)]
  expect session.game == played(Recording(7, "l.")).game

  screen = session.respond("undo 2")
  expect screen[1..10] == view.bowl(played(Recording(7)).game)
  expect screen[10..] == [
    "You take back 2 moves.",
    "A shadow overhead: b2 will land on the ! after your next move.",
    "[w] step  [a] step  [s] step  [d] step  [.] wait  [l] lemon",
  ]
}

test "a move is one turn, however it was typed, and one that wasn't played isn't a move" {
  start = first_draft(1)
  expect after(start, ["wa", "undo"]).game == after(start, ["w"]).game
  expect after(start, ["lemon", "wait", "look", "xyz", "undo"]).game == after(start, ["l"]).game
  expect after(start, ["........", "undo"]).game == after(start, [".."]).game
  expect after(start, ["w", "w", "w", "w", "undo"]).game == after(start, ["w", "w"]).game
}

const too_few_moves = "There aren't that many moves to take back."

test "undoing more moves than there are changes nothing, and those before again are gone" {
  var session = after(first_draft(1), ["l", "w", "again", "."])
  before = session
  line = each("undo 2", "undo 9223372036854775808", "undo 99999999999999999999999")
  expect session.respond(line) == [too_few_moves, prompt(before.game)] and session == before

  _ = session.respond(each("undo", "again"))
  expect session.respond("undo")[0] == too_few_moves
}

test "undo works after every ending" {
  (recording, ending) = each(
    (sealed_in_a_corner, Ending.sealed),
    (broken_by_a_merge, Ending.broke),
    (spent_by_waiting, Ending.spent),
    (escaped_under_a_pour, Ending.escaped),
  )
  var session = played(recording)
  expect session.game.ending == ending and prompt(session.game) == "[undo] [again] [quit]"

  _ = session.respond("undo")
  expect session == played(recording.before_last_move())
}

type Step = press(Key) | run(Key, Key, Key) | undo(u8)

test "undo matches a model that keeps a copy of each turn's game" (seed: u8, steps: List<Step>) {
  var session = first_draft(seed)
  var games: List<Game> = [session.game]
  for step in steps {
    keys: List<Key> = match step {
      :press(key) => [key]
      :run(first, second, third) => [first, second, third]
      :undo(number) => {
        count = Int(number) % 4 + 1
        _ = session.respond("undo {count}")
        if count < games.size { games.truncate(games.size - count) }
        []
      }
    }

    turn = session.game.turn
    _ = session.respond(keys.map(key => "{key.letter}").join(""))
    for key in keys[..session.game.turn - turn] {
      games.push(games[games.size - 1].after(key.move) else panic("a refused move was played"))
    }

    expect games.last() == session.game
  }
}
