// Lets tests draw a part of the bowl, with a word for each cell: `.` is wet, `#` a wall, `@` you,
// and a number a bead of that size. Another species has its letter first, as in `g2`. Rows are
// separated by ` / `.
import ./grid { Cell }
import ./mixture { Drop, Mixture }
import ./species { Species }

// A picture's top left cell is (3, 1), so one of up to 9 by 6 cells fits in the bowl.
pub fn at(x: Int, y: Int) -> Cell { grid.cell_at(x + 3, y + 1) else panic("outside the bowl") }

// This is at the left rim, outside every picture.
pub const far_spoon: Cell = 45

fn words_by_cell(picture: Str) -> List<List<(Cell, Text)>> {
  var rows = List<List<(Cell, Text)>>()
  for y, line in picture.split('/').list() {
    rows.push([])
    for x, word in line.words().list() { rows[y].push((at(x, y), word)) }
  }

  rows
}

fn drop_for(word: Str) -> Drop {
  species = Species.all.first_where(kind => word.starts_with(kind.letter)) else :bead
  Drop { size: word.trim_prefix(species.letter).to_int() else panic("not a creature"), species }
}

// Adds the picture's walls and creatures to the mixture, and returns where you are.
pub fn paint(edit mixture: Mixture, picture: Str) -> Cell {
  var you: Cell? = none
  for row in words_by_cell(picture) {
    for (cell, word) in row {
      match word {
        "." => {}
        "@" => you = cell
        "#" => {
          mixture.pour(cell, Drop { size: 1 })
          mixture.coat(cell)
        }
        else => mixture.pour(cell, drop_for(word))
      }
    }
  }

  you else panic("the picture has no @")
}

// Draws the same cells that `picture` covers.
pub fn redraw(picture: Str, mixture: Mixture, you: Cell) -> Text {
  words_by_cell(picture)
    .map(row => row.map(((cell, _)) => word_for(mixture, cell, you)).join(" "))
    .join(" / ")
}

fn word_for(mixture: Mixture, cell: Cell, you: Cell) -> Text {
  match mixture.tiles[cell] {
    :wet => if cell == you { "@" } else { "." }
    :sour => if cell == you { "@" } else { "*" }
    :spoon => "S"
    :wall(_) => "#"
    :drop(drop) if drop.species == :bead => "{drop.size}"
    :drop(drop) => "{drop.species.letter}{drop.size}"
  }
}
