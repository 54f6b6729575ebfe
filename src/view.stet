// Draws the bowl as lines of plain text, with the gauges beside it.
import ./game { Game, size_limit }
import ./grid { Cell }
import ./mixture { Drop }

// A large creature has a capital letter.
pub fn label(drop: Drop) -> Text {
  text = "{drop.species.letter}{drop.size}"
  if drop.is_small() { text } else { text.upper_ascii() }
}

// Returns the cells of one shortest way from you to the spoon, or none of them if there's no way.
fn thread(game: Game) -> List<Cell> {
  steps = game.steps_to_spoon()
  var cells = List<Cell>(), here = game.you
  while 0 < steps[here] < grid.unreachable {
    here = grid.sides(here).min_by(cell => steps[cell]) else panic("a cell has neighbors")
    cells.push(here)
  }

  cells
}

// A wall's eye is on the side that's nearest to you.
fn wall_glyph(wall: Cell, you: Cell) -> Str {
  match (grid.column(you) - grid.column(wall)).sign() {
    -1 => "o##"
    0 => "#o#"
    else => "##o"
  }
}

// Every glyph is three characters wide.
fn glyph(game: Game, cell: Cell, is_on_thread: Bool) -> Text {
  if cell == game.you {
    return if cell == game.spoon { "(@)" } else { " @ " }
  }

  incoming = if game.announced is some(pour) and pour.cell == cell { pour.drop } else { none }
  match game.mixture.tiles[cell] {
    :spoon => "(_)"
    :wall(_) => wall_glyph(cell, game.you)
    :drop(drop) => {
      mark = if incoming is not none { "!" } else if game.hold > 0 { "*" } else { " " }
      "{mark}{label(drop)}".last_bytes(3)  // A size that breaks the sauce has two digits.
    }
    :sour => " * "
    :wet if incoming is some(drop) => "!{drop.size}!"
    :wet => if is_on_thread { " ~ " } else { " . " }
  }
}

table rim(row: Int) -> (Str, Str) {
  0    => ("    _____/", `\_____`)
  1    => (" __/", `\__`)
  2    => ("/", `\`)
  3    => ("|", "|")
  4    => (`\`, "/")
  5    => (` \__`, "__/")
  else => (`    \_____`, "_____/")
}

fn map_lines(game: Game) -> List<Text> {
  on_thread = thread(game)
  indent = " ".repeat(3 * grid.inset(0))
  edge = "_".repeat(3 * (grid.width - 2 * grid.inset(0)))
  var lines: List<Text> = ["{indent} {edge}"]
  for row in 0..grid.height {
    (left, right) = rim(row)
    cells = grid.cells.filter(cell => grid.row(cell) == row)
    glyphs = cells.map(cell => glyph(game, cell, on_thread.has(cell)))
    lines.push("{left}{glyphs.join("")}{right}")
  }

  lines.push("{indent} \\{edge[2..]}/")
  lines
}

const bar_width = 14

fn gauges(game: Game) -> List<Text> {
  set_oil = game.mixture.set_oil()
  bar = "#".repeat(min(set_oil * bar_width / game.jug.sauce, bar_width)).pad_end(bar_width, '-')
  steps = game.steps_to_spoon()[game.you]
  [
    "bowl     {game.jug.seed}",
    "turn     {game.turn}",
    "yolk     {game.yolk}",
    "lemon    {game.lemon}",
    if not game.is_set() {
      "sauce    {bar} {set_oil}/{game.jug.sauce}"
    } else if game.ending is none {
      "sauce    SET: reach the spoon"
    } else {
      "sauce    SET"
    },
    "largest  {game.mixture.largest_size()}, breaks past {size_limit}",
    if steps == grid.unreachable {
      "spoon    cut off"
    } else {
      "spoon    {steps.with_noun("step", "steps")} away"
    },
  ]
}

const gauge_column = 50

pub fn bowl(game: Game) -> List<Text> {
  var lines = map_lines(game)
  for index, gauge in gauges(game) {
    lines[index + 1] = lines[index + 1].pad_end(gauge_column) + gauge
  }

  lines
}
