expect SavedGame { seed: 7 }.contents() == "bowl 7\n\n".bytes

expect parse("bowl 0\nalwds.\n")
  == SavedGame { seed: 0, moves: [:go(:left), :squeeze, :go(:up), :go(:right), :go(:down), :wait] }

expect parse("bowl 18446744073709551615\n\n") == SavedGame { seed: u64.max_value() }

test "what's written reads back" (saved: SavedGame) { expect parse(saved.contents()) == saved }

test "any other form is refused" {
  contents = each(
    "",
    "\n\n",
    "bowl 7\n",
    "bowl 7\nal",
    "bowl 7\nal\n\n",
    "bowl 7\na\nl\n",
    "bowl 7\r\nal\r\n",
    "Bowl 7\nal\n",
    "bowl 7\nAL\n",
    "bowl 7\na l\n",
    "bowl 7\nax\n",
    "bowl 7\nwait\n",
    "bowl  7\n\n",
    "bowl 7 \n\n",
    "bowl 7 sauce 60\n\n",
    "bowl 7 sauce 9\n\n",
    "bowl 7 sauce 121\n\n",
    "bowl 7 sauce 020\n\n",
    "bowl 7 sauce +20\n\n",
    "bowl 7 sauce \n\n",
    "bowl 07\n\n",
    "bowl +7\n\n",
    "bowl -7\n\n",
    "bowl \n\n",
    "bowl 18446744073709551616\n\n",
    "\u{feff}bowl 7\n\n",
  )
  expect parse(contents) is none
}

expect parse(concat(["bowl 7\n", [u8(0xff)], "\n"])) is none

test "a file that's cut short never passes for a shorter game" (saved: SavedGame) {
  contents = saved.contents()
  for size in 0..contents.size { expect parse(contents[..size]) is none }
}
