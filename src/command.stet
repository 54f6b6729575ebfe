// Works out what a typed line asks for.
import ./game { Move }
import ./notation { parse_moves }

type MoveCount = Int where it >= 1
pub type Command = moves(List<Move>) | undo(MoveCount) | look | hint | notes | help | again | quit

// The line is this whole word, give or take capitals and the spaces around it.
pub spec fn spells(line: Str, word: Str) -> Bool { line.trim().lower_ascii() == word }

// Returns none unless the whole line makes sense, so that a slip plays no part of it.
pub fn parse(line: Str) -> Command? {
  // A command that gives up the game has to be typed in full.
  claim (result is some(:quit)) == spells(line, "quit")
  claim (result is some(:again)) == spells(line, "again")

  text = line.trim().lower_ascii()
  if text.strip_prefix("undo ") is some(count) { return :undo(try parse_count(count)) }
  match text {
    "" | "look" => :look
    "lemon" => :moves([:squeeze])
    "wait" => :moves([:wait])
    "undo" => :undo(1)
    "hint" => :hint
    "notes" => :notes
    "help" | "?" => :help
    "again" => :again
    "quit" => :quit
    else => :moves(try parse_moves(text))
  }
}

// A count that's too large to hold is still a count, and more than any game's moves.
fn parse_count(text: Str) -> MoveCount? {
  MoveCount.of(try text.trim_chars(" ").bytes.parse_size_clamped(10))
}
