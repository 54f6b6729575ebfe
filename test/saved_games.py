#!/usr/bin/env python3
"""Runs the built program on real files, for what the simulated machine can't show."""
import os
import pathlib
import random
import re
import socket
import subprocess
import tempfile

PROGRAM = os.environ["PROGRAM"]


# Bowl 5, spoiled early and dragged out for 178 turns.
LONG_LOSS = (
    "...............dwwassdaaaaaaaaaaasaaaaaaaaaaaaaalww.dlwwdwwdwwa.wswds.assaada.aaw.ws.aaaa"
    "swdddawsadwsd.waaawawdswdd.wsad.adadddaaadaa.wddw..saadaddwsadwddddsadadaa.d.dw..sadadaad"
)

# Bowl 24 at a sauce of 101, where a hint has to search back through nearly every turn.
LARGE_LOSS = (
    "a.adawwddd.wsaaasaaasadwwwaaaadddd.ssdsdsd..wwwawss.aaaasaddw..wwaaaawwsaa.sa.aasdddd.ssadds"
    "daw.dw.wwdssa..ddwaa.asasaa.addwaswdd.waasadaw...aad....dddwwaaa....ssw...dws.asaw........."
)


class Player(subprocess.Popen):
    def __init__(self, *arguments):
        super().__init__(
            [PROGRAM, *arguments], stdin=subprocess.PIPE, stdout=subprocess.PIPE, text=True
        )
        self.read_answer()

    def read_answer(self):
        self.answer = ""
        while line := self.stdout.readline():
            self.answer += line
            if line.startswith("["):
                return self.answer
        raise AssertionError(f"{self.args} ended with no prompt")

    def say(self, line):
        print(line, file=self.stdin, flush=True)
        return self.read_answer()

    def keys(self):
        return re.findall(r"\[(.)\] ", self.answer.splitlines()[-1])

    def bowl(self):
        """Returns the last answer's map, gauges, announcement and list of moves."""
        lines = self.answer[self.answer.index("____") :].splitlines()
        return lines[:9] + [line for line in lines if line.startswith(("A shadow", "["))]


def check_hint_leads_to_win(player):
    """Returns how many moves the hint said to undo."""
    count = re.search(r"can if you undo (\d+)\.", player.say("hint"))[1]
    player.say(f"undo {count}")
    while player.keys():
        player.say(re.search(r"try \[(.)\]", player.say("hint"))[1])
    assert "ESCAPED" in player.answer, player.answer
    return int(count)


def check_lost_game(file, seed, sauce=60):
    """Loses at random, with some undos, is killed, and comes back to win."""
    dice = random.Random(seed)
    options = [] if sauce == 60 else ["--sauce", str(sauce)]
    heading = f"bowl {seed}" if sauce == 60 else f"bowl {seed} sauce {sauce}"
    with Player("--save", file, *options, str(seed)) as player:
        moves, bowls = "", [player.bowl()]
        while player.keys():
            if moves and dice.random() < 0.15:
                count = dice.randint(1, min(len(moves), 4))
                moves, bowls = moves[:-count], bowls[:-count]
                player.say(f"undo {count}")
                assert player.bowl() == bowls[-1], player.answer
            else:
                moves += dice.choice(player.keys())
                player.say(moves[-1])
                bowls.append(player.bowl())
            assert file.read_text() == f"{heading}\n{moves}\n"
        player.kill()

    with Player("--save", file) as player:
        assert player.bowl() == bowls[-1], player.answer
        check_hint_leads_to_win(player)


def check_long_loss(file):
    file.write_text(f"bowl 5\n{LONG_LOSS}\n")
    with Player("--save", file) as player:
        assert "undo 165." in player.say("hint")
        check_hint_leads_to_win(player)


def check_large_loss(file):
    file.write_text(f"bowl 24 sauce 101\n{LARGE_LOSS}\n")
    with Player("--save", file) as player:
        assert check_hint_leads_to_win(player) == 181


def check_refused(file, reason):
    run = subprocess.run(
        [PROGRAM, "--save", file], input="w\n", capture_output=True, text=True, timeout=30
    )
    assert (run.returncode, run.stdout) == (1, "") and str(file) in run.stderr, run
    assert reason in run.stderr, run


def check_odd_files(folder):
    """Tries each kind of thing that FILE can name."""
    (folder / "games").mkdir()
    os.mkfifo(folder / "pipe")
    with socket.socket(socket.AF_UNIX) as listener:
        listener.bind(str(folder / "socket"))
    huge = "bowl 1\n" + "." * 10_000_000 + "\n"
    (folder / "huge").write_text(huge)
    for name in ["games", "pipe"]:
        (folder / f"{name} link").symlink_to(name)
    reasons = {
        "it's a folder": ["", ".", "games", "games/", "games/..", "games link"],
        "it's a pipe, a socket or a device": ["pipe", "pipe link", "socket", os.devnull],
        "it has a move that the rules refuse": ["huge"],
        "no such file or folder": ["nowhere/game"],
    }
    for reason, names in reasons.items():
        for name in names:
            check_refused(os.path.join(folder, name), reason)
    assert (folder / "huge").read_text() == huge and not any((folder / "games").iterdir())


with tempfile.TemporaryDirectory() as scratch:
    check_odd_files(pathlib.Path(scratch))
    check_long_loss(pathlib.Path(scratch, "long"))
    check_large_loss(pathlib.Path(scratch, "large"))
    for number in [*range(10), 2**64 - 1]:
        check_lost_game(pathlib.Path(scratch, str(number)), number)
    for number, amount in [(1, 10), (7, 20), (30, 65), (17, 105)]:
        check_lost_game(pathlib.Path(scratch, f"sauce {amount}"), number, amount)
