expect parse(" W a.") == :moves([:go(:up), :go(:left), :wait])
expect parse("QUIT") == :quit and parse("") == :look

test "undo's count is digits after spaces, and at least 1" {
  expect parse("undo") == :undo(1) and parse("undo ") == :undo(1)
  expect parse(" UNDO  2 ") == :undo(2) and parse("undo {"0".repeat(30)}12") == :undo(12)

  slip = each(
    "undo 0",
    "undo 00",
    "undo x",
    "undo2",
    "undo -1",
    "undo +1",
    "undo 1 2",
    "undo 1.",
    "undo\t1",
    "undo \t1",
    "undo ٢",
    "undo 99999999999999999999999x",
    "und",
    "u",
    "undo undo",
  )
  expect parse(slip) is none
}
