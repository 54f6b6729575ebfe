// The two lines that keep a game between runs.
import ./game { Move }
import ./notation { key_for, parse_moves }

// `seed` is the one that the bowl was dealt from, which the house bowl's jug doesn't have.
pub data SavedGame { seed: u64, moves: List<Move> = [] }

pub fn SavedGame.contents(self) -> List<u8> {
  letters = @moves.map(move => "{key_for(move).letter}").join("")
  "bowl {@seed}\n{letters}\n".into_bytes()
}

// Returns none unless it's in exactly the form that's written. The rules may yet refuse its moves.
pub fn parse(contents: [u8]) -> SavedGame? {
  claim if result is some(saved) { saved.contents() == contents }

  [heading, letters] = (try contents.utf8()).lines() else return none
  seed = try (try heading.strip_prefix("bowl ")).to_u64()
  saved = SavedGame { seed, moves: try parse_moves(letters) }
  if saved.contents() == contents { saved } else { none }
}
