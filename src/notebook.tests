// When each species' note is shown, and what `notes` has.
import ./notation { Key }
import ./recordings { shut_in_after_a_glint, shut_in_early }
import ./session { first_draft, played }

test "each species has its note once, before it lands" (seed: u8, keys: List<Key>) {
  var session = first_draft(seed)
  var seen = session.greeting().join("\n")
  for key in keys + List.filled(40, Key.wait) {
    earlier = seen
    seen += session.respond("{key.letter}").join("\n")
    for cell in session.game.mixture.drop_cells() {
      expect earlier.count(session.game.drop_in(cell).species.title()) == 1
    }
  }
}

test "the notebook has only the species that you've met" {
  var session = first_draft(1)
  _ = session.greeting()
  expect session.respond("notes").count(line => line.contains("Gutta")) == 1
}

test "the notebook keeps its notes through an undo, and they aren't shown again" {
  var session = played(shut_in_early.before_last_move())
  notes = session.respond("notes").filter(line => line.contains("Gutta"))
  expect not session.respond(each("undo 3", "undo 12")).join(" ").contains("Gutta")
  expect notes.size == 2
    and session.respond("notes").filter(line => line.contains("Gutta")) == notes
}

test "the Glint's note doesn't say that it will get out of a pen" {
  var session = played(shut_in_after_a_glint.until(20))
  expect session.respond("notes").join("\n").contains("""
      From the naturalist's notebook: the Glint, Gutta obliqua (g)
      | There, did you see? It can step slantwise, even between the corners of two
      | walls, though it never goes looking for such a gap. It must still be
      | squarely beside you to drink. Early collectors kept them in pens, with
      | mixed results.

    """)
}
