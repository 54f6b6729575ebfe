// The letter for each move, as it is typed and as it is saved.
import ./game { Move }

pub table Key | letter: Char | move: Move {
  up          | 'w'          | :go(:up)
  left        | 'a'          | :go(:left)
  down        | 's'          | :go(:down)
  right       | 'd'          | :go(:right)
  wait        | '.'          | :wait
  squeeze     | 'l'          | :squeeze
}

pub fn key_for(move: Move) -> Key {
  Key.all.first_where(key => key.move == move) else panic("every move has a key")
}

pub fn parse_moves(text: Str) -> List<Move>? {
  var moves = List<Move>()
  for letter in text.chars {
    if letter != ' ' {
      moves.push((try Key.all.first_where(key => key.letter == letter)).move)
    }
  }

  moves
}
