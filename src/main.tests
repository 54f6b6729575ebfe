// These tests run the real main on a simulated machine.
import server/scenarios { run_command }

fn with_game(scene: fn()) { scenarios.run(main, autostart: false, scene) }

test "a seed gives the same game each time, which ends with the input" with scenarios {
  with_game(() => {
    first = run_command("7", input: "w\r\na\n.")
    expect first.exit_code == 0 and first.stderr == "" and first.stdout.contains("turn     3")
    expect run_command("7", input: "w\na\n.\n") == first
  })
}

test "nothing is read after quit" with scenarios {
  with_game(() => {
    expect run_command("", input: "quit\nw\n").stdout.ends_with("The bowl is quiet again.\n")
  })
}

test "a seed has to be a whole number" with scenarios {
  with_game(() => {
    expect run_command(each("egg", "-1", "18446744073709551616", "1 2")).exit_code == 2
  })
}
