import ./pictures

fn after(turns: Int, picture: Str) -> Text {
  var mixture = Mixture.new(pictures.far_spoon)
  you = pictures.paint(edit mixture, picture)
  for _ in 0..turns { _ = advance(edit mixture, you, pictures.far_spoon) }
  pictures.redraw(picture, mixture, you)
}

fn first_advance(picture: Str) -> Advance {
  var mixture = Mixture.new(pictures.far_spoon)
  you = pictures.paint(edit mixture, picture)
  advance(edit mixture, you, pictures.far_spoon)
}

test "a creature takes one step a turn, and stops beside you" {
  expect after(1, "@ . . 2") == "@ . 2 ."
  expect after(5, "@ . . 2") == "@ 2 . ."
}

test "it closes the longer gap first" {
  expect after(1, "@ . . / . . 2") == "@ . . / . 2 ."
  expect after(1, "@ . / . . / . 2") == "@ . / . 2 / . ."
}

test "it goes round walls, and stays put if it's shut in" {
  expect after(3, ". # . / @ # 2 / . . .") == ". # . / @ # . / 2 . ."
  expect after(3, ". . # . / @ # 2 # / . . # .") == ". . # . / @ # 2 # / . . # ."
}

test "a follower merges with its leader only once the leader stops" {
  expect after(1, "@ . 2 3") == "@ 2 3 ."
  expect after(2, "@ . 2 3") == "@ 5 . ."
  expect first_advance("@ 2 3").merges == [pictures.at(1, 0)]
}

test "two creatures that step into one cell merge" {
  expect after(1, ". # 1 . / @ . . 2") == ". # . . / @ . 3 ."
}

test "only creatures that were already beside you drink" {
  expect first_advance("2 @ . 1").drunk == 1
  expect first_advance("2 @ 1").drunk == 2
  expect first_advance("@ . / . 1").drunk == 0
}

test "a mope won't go round a wall" {
  expect after(3, ". # . / @ # m2 / . . .") == ". # . / @ # m2 / . . ."
  expect after(1, "@ . . m2") == "@ . m2 ."
}

test "a huddler takes the way that's nearer other oil" {
  expect after(1, "@ . . / . . . / # . 2 / m1 # .") == "@ . . / . . 2 / # . . / m1 # ."
  expect after(1, "@ . . / . . . / # . h2 / m1 # .") == "@ . . / . . . / # h2 . / m1 # ."
}

test "a glint steps slantwise, even between walls, but never onto you" {
  expect after(1, "@ . . / . . # / . # g2") == "@ . . / . g2 # / . # ."
  expect after(1, "@ . / . g2") == "@ g2 / . ."
}

test "a penned glint slips out only from the cell that touches the gap" {
  expect after(1, "@ . . . . / . . # # . / . # g2 . # / . . # # .")
    == "@ . . . . / . g2 # # . / . # . . # / . . # # ."

  far_from_gap = "@ . # # # / . . # # # / . # . g2 # / . . # # #"
  expect after(3, far_from_gap) == far_from_gap
}

test "an usher takes the way that's nearer the spoon, which is to the left" {
  expect after(1, "@ . / . . / . 2") == "@ . / . 2 / . ."
  expect after(1, "@ . / . . / . u2") == "@ . / . . / u2 ."
}

test "a tippler drinks double" { expect first_advance("@ t1").drunk == 2 }

// The species' note has these words, and they're borne out by what it does in some turns.
fn check_note(species: Species, words: Str, turns: Int, picture: Str, later: Str) {
  expect species.note().replace("\n", " ").contains(words)
  expect after(turns, picture) == later
}

test "every species moves as its note says" {
  species = each(Species.all)
  match species {
    :bead => check_note(species, "round any wall", 3, ". # / @ # 2 / .", ". # / @ # . / 2")
    :tippler => check_note(species, "shortest way", 3, ". # / @ # t2 / .", ". # / @ # . / t2")
    :mope => check_note(species, "stand behind a wall for hours", 60, "@ # m2", "@ # m2")
    :usher => check_note(species, "nearer the spoon", 1, "@ . / . . / . u2", "@ . / . . / u2 .")
    :huddler => {
      (picture, later) = ("@ / . / # . h2 / m1 #", "@ / . / # h2 . / m1 #")
      check_note(species, "the one nearer other oil", 1, picture, later)
    }
    :glint => {
      (at_gap, through_gap) = ("@ / . . # / . # g2", "@ / . g2 # / . # .")
      check_note(species, "corners of two walls", 1, at_gap, through_gap)

      pen = "@ . # # # / . # . g2 # / . . # # #"
      check_note(species, "never goes looking for such a gap", 60, pen, pen)
    }
  }
}
