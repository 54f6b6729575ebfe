#!/usr/bin/env python3
"""Runs the built program on real files, for what the simulated machine can't show."""
import os
import pathlib
import random
import socket
import subprocess
import tempfile

from player import PROGRAM, Player, by_hint, sauce_option

# Bowl 5, spoiled early and dragged out for 178 turns.
LONG_LOSS = (
    "...............dwwassdaaaaaaaaaaasaaaaaaaaaaaaaalww.dlwwdwwdwwa.wswds.assaada.aaw.ws.aaaa"
    "swdddawsadwsd.waaawawdswdd.wsad.adadddaaadaa.wddw..saadaddwsadwddddsadadaa.d.dw..sadadaad"
)

# Bowl 24 at a sauce of 101, where a hint has to search back through nearly every turn.
LARGE_LOSS = (
    "a.adawwddd.wsaaasaaasadwwwaaaadddd.ssdsdsd..wwwawss.aaaasaddw..wwaaaawwsaa.sa.aasdddd.ssadds"
    "daw.dw.wwdssa..ddwaa.asasaa.addwaswdd.waasadaw...aad....dddwwaaa....ssw...dws.asaw........."
)


def saved_game(seed, sauce, moves):
    heading = f"bowl {seed}" if sauce == 60 else f"bowl {seed} sauce {sauce}"
    return f"{heading}\n{moves}\n"


def shown_bowl(player):
    """Returns the last answer's map, gauges, announcement and list of moves."""
    lines = player.answer[player.answer.index("____") :].splitlines()
    return lines[:9] + [line for line in lines if line.startswith(("A shadow", "["))]


def check_hints_win_after_undoing(player, count):
    player.say(f"undo {count}")
    while player.keys():
        player.say(by_hint(player))
    assert "ESCAPED" in player.answer, player.answer


def check_lost_game(file, seed, sauce=60):
    """Loses at random, with some undos, is killed, and comes back to win."""
    dice = random.Random(seed)
    with Player("--save", file, *sauce_option(sauce), str(seed)) as player:
        moves, bowls = "", [shown_bowl(player)]
        while player.keys():
            if moves and dice.random() < 0.15:
                count = dice.randint(1, min(len(moves), 4))
                moves, bowls = moves[:-count], bowls[:-count]
                player.say(f"undo {count}")
                assert shown_bowl(player) == bowls[-1], player.answer
            else:
                moves += dice.choice(player.keys())
                player.say(moves[-1])
                bowls.append(shown_bowl(player))
            assert file.read_text() == saved_game(seed, sauce, moves)
        player.kill()

    with Player("--save", file) as player:
        assert shown_bowl(player) == bowls[-1], player.answer
        check_hints_win_after_undoing(player, player.hinted_undo())


def check_recorded_loss(file, seed, sauce, moves, to_undo, times_asked=1):
    """Resumes a long game that was lost, and goes back as far as the hint says, to win."""
    file.write_text(saved_game(seed, sauce, moves))
    with Player("--save", file) as player:
        for _ in range(times_asked):
            assert player.hinted_undo() == to_undo, player.answer
        check_hints_win_after_undoing(player, to_undo)


def check_refused(file, reason):
    run = subprocess.run(
        [PROGRAM, "--save", file], input="w\n", capture_output=True, text=True, timeout=30
    )
    assert (run.returncode, run.stdout) == (1, "") and str(file) in run.stderr, run
    assert reason in run.stderr, run


def check_odd_files(folder):
    """Tries each kind of thing that FILE can name."""
    (folder / "games").mkdir()
    os.mkfifo(folder / "pipe")
    with socket.socket(socket.AF_UNIX) as listener:
        listener.bind(str(folder / "socket"))
    huge = "bowl 1\n" + "." * 10_000_000 + "\n"
    (folder / "huge").write_text(huge)
    for name in ["games", "pipe"]:
        (folder / f"{name} link").symlink_to(name)
    reasons = {
        "it's a folder": ["", ".", "games", "games/", "games/..", "games link"],
        "it's a pipe, a socket or a device": ["pipe", "pipe link", "socket", os.devnull],
        "it has a move that the rules refuse": ["huge"],
        "no such file or folder": ["nowhere/game"],
    }
    for reason, names in reasons.items():
        for name in names:
            check_refused(os.path.join(folder, name), reason)
    assert (folder / "huge").read_text() == huge and not any((folder / "games").iterdir())


def main(scratch):
    check_odd_files(scratch)
    check_recorded_loss(scratch / "long", 5, 60, LONG_LOSS, to_undo=165, times_asked=2)
    check_recorded_loss(scratch / "large", 24, 101, LARGE_LOSS, to_undo=181)
    for seed in [*range(10), 2**64 - 1]:
        check_lost_game(scratch / str(seed), seed)
    for seed, sauce in [(1, 10), (7, 20), (30, 65), (17, 105)]:
        check_lost_game(scratch / f"sauce {sauce}", seed, sauce)


with tempfile.TemporaryDirectory() as folder:
    main(pathlib.Path(folder))
