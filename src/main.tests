// These tests run the real main on a simulated machine.
import server/scenarios {
  CommandResult, HostProcess, becomes_true, read_file, run_command, set_disk_fault, start_command,
  write_file,
}
import ./recordings {
  Recording, broken_by_a_merge, no_room_to_cut, sealed_in_a_corner, won_by_hints,
}

fn with_game(scene: fn()) { scenarios.run(main, autostart: false, scene) }

test "a seed gives the same game each time, which ends with the input" with scenarios {
  with_game(() => {
    first = run_command("7", input: "w\r\na\n.")
    expect first.exit_code == 0 and first.stderr == "" and first.stdout.contains("turn     3")
    expect run_command("7", input: "w\na\n.\n") == first
  })
}

test "nothing is read after quit" with scenarios {
  with_game(() => {
    expect run_command("", input: "quit\nw\n").stdout.ends_with("The bowl is quiet again.\n")
  })
}

test "a seed has to be a whole number" with scenarios {
  with_game(() => {
    expect run_command(each("egg", "-1", "18446744073709551616", "1 2")).exit_code == 2
  })
}

// Returns what's printed after the greeting, with just its turn in place of each map. Indented
// lines, such as the notebook's, are left out.
fn replies(arguments: Str, typed: [Str]) -> List<Text> {
  run = run_command(arguments, input: typed.join("\n"))
  expect run.exit_code == 0 and run.stderr == ""

  lines = run.stdout.lines()
  first_prompt = lines.find_where(line => line.starts_with("[")) else panic("no greeting")
  var kept = List<Text>()
  for line in lines[first_prompt + 1..] {
    if line.cut_text("turn     ").1 is some(turn) {
      kept.push("turn {turn}")
    } else if line.get(0) is some(first) and (first.is_letter() or first == '[') {
      kept.push(line)
    }
  }

  kept
}

fn file_of(recording: Recording) -> Text {
  require recording.sauce == 60

  "bowl {recording.seed}\n{recording.keys}\n"
}

const every_move = "[w] step  [a] step  [s] step  [d] step  [.] wait  [l] lemon"
const after_an_ending = "[undo] [again] [quit]"

test "a word stands for a key, in any capitals and with spaces around it" with scenarios {
  with_game(() => {
    expect run_command("7", input: "?\n\nWAIT\n Lemon \nL\nlemon\nW a\nnotes\n QUIT \n")
      == run_command("7", input: "help\nlook\n.\nl\nl\nl\nwa\nnotes\nquit\n")
  })
}

test "lemon leaves the list of moves with the last wedge, and is then refused" with scenarios {
  all_but_lemon = "[w] step  [a] step  [s] step  [d] step  [.] wait"
  with_game(() => {
    expect replies("7", [".", "l", "l", "l", "wa", "quit"]) == [
      "turn 1",
      "b2 lands without a sound.",
      every_move,
      "turn 2",
      "Lemon. The whole bowl winces.",
      every_move,
      "turn 3",
      "Lemon. The whole bowl winces.",
      all_but_lemon,
      "There is only rind left.",
      all_but_lemon,
      "turn 4",
      "You pause, after 1 of 2 moves.",
      "A shadow overhead: b1 will land on the ! after your next move.",
      all_but_lemon,
      "The bowl is quiet again.",
    ]
  })
}

test "a line keeps the moves before one that's refused, and shows the bowl for them"
    with scenarios {
  all_but_up = "[a] step  [s] step  [d] step  [.] wait  [l] lemon"
  with_game(() => {
    expect replies("1", ["w", "w", "ww", "w", "s", "ww"]) == [
      "turn 1",
      "b3 lands without a sound.",
      every_move,
      "turn 2",
      every_move,
      "turn 3",
      "The side of the bowl is too steep.",
      all_but_up,
      "The side of the bowl is too steep.",
      all_but_up,
      "turn 4",
      every_move,
      "turn 5",
      "The side of the bowl is too steep.",
      "A shadow overhead: b1 will land on the ! after your next move.",
      all_but_up,
    ]
  })
}

test "a cut with no room isn't listed, and takes no turn" with scenarios {
  moves = "[a] step  [d] step  [.] wait  [l] lemon"
  with_game(() => {
    write_file("game.txt", file_of(no_room_to_cut))
    expect replies("--save game.txt", ["w", "look"])
      == ["There is no wet cell beside it for the other half.", moves, "turn 18", moves]
  })
}

test "each refusal repeats the warning, and a sealed bowl can be started again" with scenarios {
  moves = "[a] coat b3 (SEALS you in)  [.] wait  [l] lemon"
  with_game(() => {
    write_file("game.txt", file_of(sealed_in_a_corner.before_last_move()))
    expect replies("--save game.txt", ["w", "s", "d", "a", "a", "again"]) == [
      "The side of the bowl is too steep.",
      moves,
      "The wall looks at you, and stays where it is.",
      moves,
      "The side of the bowl is too steep.",
      moves,
      "turn 11",
      "You coat b3. It pales, and goes on watching.",
      "The last wet thread to the spoon closes. You beat every one of these walls,",
      "and they will keep you company. You are SEALED IN.",
      after_an_ending,
      "This bowl is finished.",
      after_an_ending,
      "turn 0",
      "A shadow overhead: b3 will land on the ! after your next move.",
      every_move,
    ]
  })
}

test "once the sauce has broken, a move is refused but a hint is given" with scenarios {
  with_game(() => {
    write_file("game.txt", file_of(broken_by_a_merge.until(21)))
    expect replies("--save game.txt", ["d.", ".", "w", "hint"]) == [
      "turn 22",
      "You pause, after 1 of 2 moves.",
      "[w] step  [a] step  [s] step  [d] step  [.] wait (BREAKS the sauce)  [l] lemon",
      "turn 23",
      "Oil meets oil, and is B11.",
      "One creature has grown to 11. A shine spreads across the bowl, and nothing",
      "holds. The sauce has BROKEN.",
      after_an_ending,
      "This bowl is finished.",
      after_an_ending,
      "The naturalist can see no way out from here, but can if you undo 1.",
      after_an_ending,
    ]
  })
}

test "the last hint counts 1 turn, and the rest of a line is dropped at the spoon" with scenarios {
  with_game(() => {
    write_file("game.txt", file_of(won_by_hints.before_last_move()))
    expect replies("--save game.txt", ["hint", "a.", "hint"]) == [
      "The naturalist whispers: try [a]. I know a way out in 1 turn.",
      "[w] step  [a] ESCAPE  [s] step  [d] step  [.] wait  [l] lemon",
      "turn 141",
      "The spoon lifts, and you with it. Below, every wall turns to watch you go. You",
      "ESCAPED in 141 turns, with 15 yolk left.",
      after_an_ending,
      "This bowl is finished.",
      after_an_ending,
    ]
  })
}

test "the largest seed is shown in full, and undo reaches its first turn" with scenarios {
  seed = "18446744073709551615"
  with_game(() => {
    expect run_command(seed).stdout.contains("bowl     {seed}\n")
    expect replies(seed, ["a", ".", "undo 02"]).last_items(4) == [
      "turn 0",
      "You take back 2 moves.",
      "A shadow overhead: b1 will land on the ! after your next move.",
      every_move,
    ]
  })
}

fn is_refusal(run: CommandResult, file: Str) -> Bool {
  run.exit_code == 1 and run.stdout == "" and run.stderr.contains(file)
}

// Types a line, and waits for its answer.
fn say(player: HostProcess, line: Str) {
  shown = player.stdout().size
  player.type_text("{line}\n")
  expect becomes_true(1s, () => player.stdout().size > shown)
}

fn greeted(arguments: Str) -> HostProcess {
  player = start_command(arguments)
  expect becomes_true(1s, () => player.stdout().contains("[.] wait"))
  player
}

test "a saved game resumes without its seed, and undo reaches its first turn" with scenarios {
  with_game(() => {
    input = "a\nl\nwwww\nundo\nd\n.\n.\n.\n"
    expect run_command("--save game.txt 7", input) == run_command("7", input)
    expect read_file("game.txt") == "bowl 7\nalwd...\n"

    later = run_command("--save game.txt", input: "notes\nundo 6\nhint\nundo\nundo\nquit\n")
    expect later.exit_code == 0 and later.stdout.count("Gutta") == 1
    for line in [
      "You are back at turn 7.",
      "You take back 6 moves.",
      "The naturalist whispers: try [a]. I know a way out in 140 turns.",
      "You take back 1 move.",
      "There aren't that many moves to take back.",
    ] {
      expect later.stdout.lines().has(line)
    }

    expect read_file("game.txt") == "bowl 7\n\n"
  })
}

test "a bowl that was picked for you is the one that you come back to" with scenarios {
  with_game(() => {
    first = run_command("--save game.txt")
    expect first.exit_code == 0 and run_command("--save game.txt") == first
  })
}

test "the file has the remaining moves by the time of each answer" with scenarios {
  with_game(() => {
    player = greeted("1 --save game.txt")
    expect read_file("game.txt") == "bowl 1\n\n"

    keys = sealed_in_a_corner.keys[..]
    for turn in 1..=keys.size {
      say(player, keys[turn - 1..turn])
      expect read_file("game.txt") == "bowl 1\n{keys[..turn]}\n"
    }

    expect player.stdout().contains("SEALED IN")
    for (line, left) in [
      ("w", keys),
      ("undo 8", "wdd"),
      ("again", ""),
      ("LEMON", "l"),
      ("quit", "l"),
    ] {
      say(player, line)
      expect read_file("game.txt") == "bowl 1\n{left}\n"
    }

    expect player.wait_for_exit(1s) == 0
  })
}

test "a refused file is named, and left as it was" with scenarios {
  (seed, contents) = each(
    ("", ""),
    ("7", "bowl 7\nal"),
    ("", "bowl 7\nwwww\n"),
    ("", file_of(sealed_in_a_corner.then("."))),
    ("--sauce 60", "bowl 7 sauce 20\n\n"),
    ("--sauce 20", "bowl 7\n\n"),
    ("", "bowl 1 sauce 120\n\n"),
    ("8", "bowl 7\nalwd...\n"),
    ("72057594037927943", "bowl 7\n\n"),  // These two seeds share a bowl.
  )
  with_game(() => {
    write_file("bad.txt", contents)
    expect is_refusal(run_command("--save bad.txt {seed}", input: "s\n"), "bad.txt")
    expect read_file("bad.txt") == contents
  })
}

test "a file that spells out the usual sauce isn't a saved game" with scenarios {
  contents = "bowl 7 sauce 60\naaa\n"
  with_game(() => {
    write_file("game.txt", contents)
    run = run_command("--save game.txt", input: "a\n")
    expect is_refusal(run, "game.txt") and run.stderr.contains("it isn't a saved game")
    expect read_file("game.txt") == contents
  })
}

test "a file that can't be read or made is an error" with scenarios {
  file = each("games", "games/one/two", "nowhere/one")
  with_game(() => {
    write_file("games/one", "")
    expect is_refusal(run_command("--save {file} 1", input: "s\n"), file)
  })
}

test "a folder is called a folder, and nothing is written" with scenarios {
  with_game(() => {
    write_file("games/keep.txt", "mine\n")
    expect run_command("--save games 7", input: "a\n")
      == CommandResult { exit_code: 1, stderr: "thickening: \"games\": it's a folder\n" }
    expect read_file("games/keep.txt") == "mine\n"
  })
}

test "a bowl that can't be saved isn't shown" with scenarios {
  line = each("d", "undo", "again")
  with_game(() => {
    player = greeted("--save game.txt 1")
    say(player, "w")
    set_disk_fault(:full)
    for harmless in ["look", "xyz", "undo 2"] { say(player, harmless) }

    shown = player.stdout()
    player.type_text("{line}\n")
    expect player.wait_for_exit(1s) == 1
    expect player.stdout() == shown and player.stderr().contains("game.txt")
    expect read_file("game.txt") == "bowl 1\nw\n"
  })
}

test "whatever fails, the file has a whole game that's no older than the last one shown"
    with scenarios {
  set_time_limit(120s)
  games = ["w", "wd", "wdd", "w", "wl", ""].map(keys => "bowl 1\n{keys}\n")
  with_game(() => {
    write_file("game.txt", games[0])
    run = simulate(() => run_command("--save game.txt", input: "d\nd\nundo 2\nl\nagain\n"))

    // The game after the last one shown may have been saved already.
    shown = run.stdout.count("turn     ")
    expect read_file("game.txt") is some(kept)
      and games.first_items(shown + 1)[max(shown - 1, 0)..].has(kept)
  })
}

test "two runs on one file leave the whole game of the one that wrote last" with scenarios {
  with_game(() => {
    first = greeted("--save game.txt 1")
    second = greeted("--save game.txt")
    first.type_text("w\nd\nquit\n")
    second.type_text("s\na\nquit\n")
    expect first.wait_for_exit(1s) == 0 and second.wait_for_exit(1s) == 0
    expect read_file("game.txt") is some("bowl 1\nwd\n" | "bowl 1\nsa\n")
  })
}

test "a sauce that can't be used is named, and no file is written" with scenarios {
  sauce = each("9", "121", "egg", "20.5", "118")
  seed = each("7", "")
  with_game(() => {
    run = run_command("--sauce {sauce} --save game.txt {seed}", input: "a\n")
    expect run.exit_code == 2 and run.stdout == "" and run.stderr.contains("--sauce")
    expect read_file("game.txt") is none
  })
}

test "a refused sauce says what to try, and doesn't blame your yolk" with scenarios {
  (seed, bowls) = each(("7", "bowl 7"), ("", "any of 3 bowls"))
  with_game(() => {
    expect run_command("--sauce 118 {seed}", input: "a\n") == CommandResult {
      exit_code: 2,
      stderr: "thickening: --sauce: no way was found to win {bowls} at 118. Try another sauce or bowl. Up to 60 always works.\n",
    }
  })
}

// Most sauces that are refused take too long to find out here.
test "any refusal of a sauce names it and the bowl, and says what to try" (why: RefusedSauce) {
  bowls = if why.given_seed is some(seed) { "bowl {seed}" } else { "any of 3 bowls" }
  advice = "Try another sauce or bowl. Up to 60 always works."
  expect "{why}" == "no way was found to win {bowls} at {why.sauce}. {advice}"
}

test "--help says which sauces may be refused" with scenarios {
  with_game(() => {
    help = run_command("--help").stdout.words().list().join(" ")
    expect help.contains("above 60 may be refused, and one above 100 usually is")
  })
}

test "a saved game keeps its sauce, which isn't written at 60" with scenarios {
  (sauce, heading, gauge) =
    each((20, "bowl 7 sauce 20", "##------------ 3/20"), (60, "bowl 7", "-------------- 3/60"))
  with_game(() => {
    _ = run_command("--sauce {sauce} --save game.txt 7", input: "a\na\na\n.\na\nd\nd\n")
    expect read_file("game.txt") == "{heading}\naaa.add\n"
    expect run_command("--save game.txt").stdout.contains(gauge)
  })
}

test "the spoon goes by the sauce" with scenarios {
  (sauce, answer) = each((10, "ESCAPED in 30 turns"), (20, "You slide off the spoon."))
  with_game(() => {
    write_file("game.txt", "bowl 8 sauce {sauce}\ns.swwwaasdddaaa.aawa.dsassas\n")
    expect run_command("--sauce {sauce} --save game.txt", input: "s\ns\n").stdout.contains(answer)
  })
}

test "if a picked bowl can't take the sauce, another is picked" with scenarios {
  set_time_limit(480s)
  for seed in [5, 16] { Random.below.answer_next(seed) }
  sitting = start(Options { seed: none, save: none, sauce: 85 })
  expect sitting.saved_game() == SavedGame { seed: 16, sauce: 85 }
}

test "a seed that's dealt the house bowl is saved as itself" {
  sitting = Sitting { seed: 99, session: Session.new(bowl.deal(99, drafts: 0)) }
  expect sitting.session.game.jug.seed != 99 and sitting.saved_game() == SavedGame { seed: 99 }
}

test "undo and again keep the sauce in the file" with scenarios {
  with_game(() => {
    write_file("game.txt", "bowl 7 sauce 20\naaa.add\n")
    shown = run_command("--save game.txt", input: "undo 2\nagain\n").stdout
    expect shown.contains("#------------- 2/20") and shown.contains("-------------- 0/20")
    expect read_file("game.txt") == "bowl 7 sauce 20\n\n"
  })
}

test "a game that was saved with no sauce resumes at 60" with scenarios {
  option = each("", "--sauce 60")
  with_game(() => {
    write_file("old.txt", "bowl 7\naaa.ad\n")
    expect run_command("{option} --save old.txt", input: "d\n").stdout.contains(" 3/60")
    expect read_file("old.txt") == "bowl 7\naaa.add\n"
  })
}

test "a larger sauce isn't set at 60, and can be won with the last yolk" with scenarios {
  played = "dd.dawd.aswasadawwsd.dw.awwaaaaaasssasawdddddaawdadsad.wwawaa.wwd.aws...wddddaaasa.wsaa.wdddsdds.addddaawwaa.dssds.daddwwwaa.aasad"
  input = "awwa.a.a.a.a.asdwaaaaaasadwsaaaaaaaa".char_list().map(key => "{key}\n").join("")
  with_game(() => {
    write_file("long.txt", "bowl 30 sauce 65\n{played}\n")
    shown = run_command("--sauce 65 --save long.txt", input).stdout
    expect shown.contains("#############- 62/65") and not shown.contains("too little")
    expect shown.contains("ESCAPED in 166 turns, with 1 yolk left.")
  })
}
