// What you're warned of, and then told, as a game nears each of its endings.
import ./bowl
import ./notation { key_for }
import ./recordings { Recording, escaped_under_a_pour, sealed_in_a_corner }
import ./session { Session, first_draft, played }

test "a move that loses is warned of, and the bowl can then be played again" {
  var session = first_draft(1), last_prompt = ""
  while session.game.ending is none {
    last_prompt = prompt(session.game)
    _ = session.respond(".")
  }

  expect last_prompt.contains("[.] wait (")
  expect session.respond("w")[0] == "This bowl is finished."
  _ = session.respond("again")
  expect session.game == first_draft(1).game
}

test "a coat that seals you in is warned of, and then told" {
  var session = played(sealed_in_a_corner.before_last_move())
  expect prompt(session.game) == "[a] coat b3 (SEALS you in)  [.] wait  [l] lemon"

  screen = session.respond("a").join(" ")
  expect screen.contains("spoon    cut off") and screen.contains("You are SEALED IN.")
}

test "a coat that sets the sauce and seals you in doesn't send you to the spoon" {
  keys = "dddddaaa.wadssdddd.a.adsaawawa....daaaawawwasdd.ddswdawaaswwaasadsdwaaddddaadwwwsswadd."
  var session = played(Recording(14, keys))
  screen = session.respond("w")
  expect screen[10..] == [
    "You coat g3. It pales, and goes on watching.",
    "The last wet thread to the spoon closes. You beat every one of these walls,",
    "and they will keep you company. You are SEALED IN.",
    "[undo] [again] [quit]",
  ]
  expect screen[6].ends_with("sauce    SET")
}

test "a coat that sets the sauce and spends you doesn't send you to the spoon" {
  keys = "s.sdaww.wdawaaaadawdw.ddaa.asadass.aassaddww.dwddssdaasdwdw.w..ss...aaawswdada...d.ddwa...ss..d"
  var session = played(Recording(3, keys))
  screen = session.respond("w")
  expect screen[10..] == [
    "You coat t3. It pales, and goes on watching. H5 lands without a sound.",
    "There is none of you left to be anywhere in particular. You are SPENT.",
    "[undo] [again] [quit]",
  ]
  expect screen[6].ends_with("sauce    SET")
}

test "the oil isn't said to drink more yolk than you had" {
  var session = played(Recording(11, "s.sdswwwawsl.sla.daasw.dw.s.aad..ss.d.dssd"))
  expect session.game.yolk == 1

  screen = session.respond(".").join(" ")
  expect screen.contains("The oil drinks 1 of your yolk.") and screen.contains("SPENT")
}

test "you're told once there's too little yolk to set the sauce, whatever its size" {
  (sauce, least_yolk) = each((10, 5), (60, 21), (90, 31))
  var session = first_draft(0, sauce), was_told = false
  while session.game.after(:wait)?.ending is none {
    was_told = session.respond(".").has(prose.too_little_yolk)
    expect was_told == (session.game.yolk < least_yolk)
  }

  expect was_told
}

test "typing a bowl's solution sets the sauce and escapes" {
  dealt = bowl.deal(each(u64(1), 2, 3))
  var session = Session.new(dealt), seen = ""
  for move in dealt.solution { seen += session.respond("{key_for(move).letter}").join(" ") }

  expect seen.count("the sauce is SET") == 1 and seen.count("You ESCAPED") == 1
}

test "a pour that you escape from isn't marked on the last map" {
  var session = played(escaped_under_a_pour.before_last_move())
  expect session.respond("look").join(" ").contains("!5!")

  screen = session.respond("s").join(" ")
  expect screen.contains("ESCAPED") and not screen.has('!')
}
