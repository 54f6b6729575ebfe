"""Drives the built program through a pipe, for the scripts in this folder."""
import os
import re
import subprocess

PROGRAM = os.environ["PROGRAM"]


def sauce_option(sauce):
    return [] if sauce == 60 else ["--sauce", str(sauce)]


class Player(subprocess.Popen):
    """A running game. `answer` is what it printed last, down to the list of moves."""

    def __init__(self, *arguments):
        super().__init__(
            [PROGRAM, *arguments], stdin=subprocess.PIPE, stdout=subprocess.PIPE, text=True
        )
        self.read_answer()

    def read_answer(self):
        self.answer = ""
        while line := self.stdout.readline():
            self.answer += line
            if line.startswith("["):
                return self.answer
        raise AssertionError(f"{self.args} ended with no prompt")

    def say(self, line):
        print(line, file=self.stdin, flush=True)
        return self.read_answer()

    def keys(self):
        """Returns the keys in the list of moves, which has none once the game has ended."""
        return re.findall(r"\[(.)\] ", self.answer.splitlines()[-1])

    def hint(self, pattern):
        found = re.search(pattern, self.say("hint"))
        assert found, f"{self.args}: {self.answer}"
        return found

    def hinted_move(self):
        """Returns the key that a hint names, and how many turns it says the way out takes."""
        found = self.hint(r"try \[(.)\]\. I know a way out in (\d+)")
        return found[1], int(found[2])

    def hinted_undo(self):
        """Returns how many moves a hint says to undo."""
        return int(self.hint(r"can if you undo (\d+)\.")[1])


def by_hint(player):
    key, _turns = player.hinted_move()
    return key
