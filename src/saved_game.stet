// The two lines that keep a game between runs.
import ./game { Move }
import ./jug { Sauce, usual_sauce }
import ./notation { key_for, parse_moves }

// `seed` is the one that the bowl was dealt from, which the house bowl's jug doesn't have.
pub data SavedGame { seed: u64, sauce: Sauce = usual_sauce, moves: List<Move> = [] }

pub fn SavedGame.contents(self) -> List<u8> {
  letters = @moves.map(move => "{key_for(move).letter}").join("")
  amount = if @sauce == usual_sauce { "" } else { " sauce {@sauce}" }
  "bowl {@seed}{amount}\n{letters}\n".into_bytes()
}

// Returns none unless it's in exactly the form that's written. The rules may yet refuse its moves.
pub fn parse(contents: [u8]) -> SavedGame? {
  claim if result is some(saved) { saved.contents() == contents }

  [heading, letters] = (try contents.utf8()).lines() else return none
  (number, amount) = (try heading.strip_prefix("bowl ")).cut_text(" sauce ")
  seed = try number.to_u64()
  sauce = if amount is some(digits) { try Sauce.of(try digits.to_int()) } else { usual_sauce }
  saved = SavedGame { seed, sauce, moves: try parse_moves(letters) }
  if saved.contents() == contents { saved } else { none }
}
