#!/usr/bin/env python3
"""Plays the built program through a pipe, and checks the rules from what it prints alone."""
import pathlib
import random
import re
import subprocess
import zlib
from concurrent.futures import ThreadPoolExecutor

from player import PROGRAM, Player, by_hint, sauce_option

INSETS = [3, 1, 0, 0, 0, 1, 3]
BOWL = {(x, y) for y, inset in enumerate(INSETS) for x in range(inset, 15 - inset)}
WARNINGS = {"BROKEN": "BREAKS", "SPENT": "SPENDS", "SEALED": "SEALS"}
TOO_LITTLE = "There is too little of you left to set this sauce."
SHUT_IN = "The walls leave you only the spoon, too soon. You could start again."


class Screen:
    def __init__(self, text):
        self.text = text
        lines = text.split("\n")
        top = next(i for i, line in enumerate(lines) if line.strip() == "_" * 27)
        cells = {
            (x, y): lines[top + 1 + y][3 * x + 1 : 3 * x + 4] for x in range(15) for y in range(7)
        }
        self.spoon = next(at for at, glyph in cells.items() if "(" in glyph)
        self.you = next(at for at, glyph in cells.items() if "@" in glyph)
        self.sour = {at for at, glyph in cells.items() if glyph == " * "}
        self.thread = {at for at, glyph in cells.items() if glyph == " ~ "}
        self.bare = {at for at, glyph in cells.items() if glyph == " . "}
        self.walls = {at for at, glyph in cells.items() if "#" in glyph}
        self.marks = [at for at, glyph in cells.items() if "!" in glyph]
        self.sizes = {
            at: int(found[1])
            for at, glyph in cells.items()
            if (found := re.search(r"[a-zA-Z](\d+)", glyph))
        }
        # A ! or a second digit takes the place of a creature's *.
        self.stars = [
            glyph[0] == "*" for glyph in cells.values() if re.fullmatch(r"[ *][a-zA-Z]\d", glyph)
        ]
        self.turn = int(re.search(r"turn     (\d+)", text)[1])
        self.yolk = int(re.search(r"yolk     (\d+)", text)[1])
        self.limit = int(re.search(r"breaks past (\d+)", text)[1])
        coated = re.search(r"You coat [a-z](\d)", text)
        self.coated = int(coated[1]) if coated else 0
        announced = re.search(r"overhead: ([a-zA-Z])(\d)", text)
        self.announced = int(announced[2]) if announced else 0
        self.announced_letter = announced[1] if announced else ""
        self.keys = re.findall(r"\[(.)\] ", lines[-2])
        self.says_shut_in = lines[-3] == SHUT_IN
        self.warnings = dict(re.findall(r"\[(.)\] [^[]*\(([A-Z]+)", lines[-2]))

    def gauge(self, name):
        return re.search(rf"   {name}  +(.*)", self.text)[1]


def steps_from(start, through):
    """Returns the fewest steps to each cell that can be reached by way of these cells."""
    steps, queue = {start: 0}, [start]
    for x, y in queue:
        for at in {(x - 1, y), (x + 1, y), (x, y - 1), (x, y + 1)} & through - steps.keys():
            steps[at] = steps[x, y] + 1
            queue.append(at)
    return steps


def has_true_thread(screen):
    """Says whether the gauge and the thread both give a shortest way to the spoon."""
    steps = steps_from(screen.you, BOWL - screen.walls).get(screen.spoon)
    if steps is None:
        return screen.gauge("spoon") == "cut off" and not screen.thread
    # Oil, a pour's mark or a sour cell can hide a part of the thread.
    along = steps_from(screen.you, BOWL - screen.walls - screen.bare)
    return (
        screen.gauge("spoon").startswith(f"{steps} step")
        and along.get(screen.spoon) == steps
        and len(screen.thread) <= steps
    )


def is_still(before, after):
    """Says whether the oil is just where it was, apart from the pour and your own blow."""
    expected = {at: size for at, size in before.sizes.items() if at not in after.walls}
    for at in before.marks:
        expected[at] = expected.get(at, 0) + before.announced
    changed = {at for at, _ in expected.items() ^ after.sizes.items()}
    return (
        len(changed) == (2 if "You cut" in after.text else 0)
        and expected.keys() <= after.sizes.keys()
        and after.yolk == before.yolk - (after.coated > 0)
    )


def play(seed, choose, sauce=60):
    """Plays to an ending, and returns the last screen's text."""
    with Player(*sauce_option(sauce), str(seed)) as player:
        screen = Screen(player.answer)
        assert not screen.walls and not screen.sizes
        assert f"With {sauce} oil in walls" in screen.text
        poured = in_walls = 0
        last_held_turn = 0
        squeezes = []
        while screen.keys:
            key = choose(player, screen)
            before, screen = screen, Screen(player.say(key))
            where = f"bowl {seed}:\n{before.text}{screen.text}"
            assert len(screen.marks) == (screen.announced > 0), where
            if "ESCAPED" not in screen.text:
                poured += before.announced
                assert len(before.marks) == (before.announced > 0), where
                assert all(screen.sizes[at] >= before.announced for at in before.marks), where
                if "Lemon." in screen.text:
                    last_held_turn = screen.turn + 3
                assert screen.turn > last_held_turn or is_still(before, screen), where
                assert all(star == (screen.turn < last_held_turn) for star in screen.stars), where
            in_walls += screen.coated
            assert sum(screen.sizes.values()) + in_walls == poured, where
            assert screen.yolk <= before.yolk, where
            assert before.walls <= screen.walls, where
            assert len(screen.walls - before.walls) == (screen.coated > 0), where
            is_overgrown = any(size > screen.limit for size in screen.sizes.values())
            assert is_overgrown == ("BROKEN" in screen.text), where

            if key == "l":
                squeezes.append(screen.you)
            assert screen.sour == set(squeezes) - {screen.you}, where
            assert screen.gauge("lemon") == str(2 - len(squeezes)), where
            largest = max(screen.sizes.values(), default=0)
            assert screen.gauge("largest") == f"{largest}, breaks past 9", where
            bar = ("#" * (14 * in_walls // sauce)).ljust(14, "-")
            gauge = f"{bar} {in_walls}/{sauce}" if in_walls < sauce else "SET"
            can_leave = in_walls >= sauce and bool(screen.keys)
            assert screen.gauge("sauce") == gauge + ": reach the spoon" * can_leave, where
            is_short = bool(screen.keys) and in_walls + 3 * (screen.yolk - 1) < sauce
            assert (TOO_LITTLE in screen.text) == is_short, where
            is_sent = "Now the spoon." in screen.text.replace("\n", " ")
            assert is_sent == (can_leave and in_walls - screen.coated < sauce), where
            assert has_true_thread(screen), where
            due = next((word for ending, word in WARNINGS.items() if ending in screen.text), None)
            open_cells = steps_from(screen.you, BOWL - screen.walls - {screen.spoon})
            is_shut_in = bool(screen.keys) and in_walls < sauce and len(open_cells) == 1
            assert screen.says_shut_in == (SHUT_IN in screen.text) == is_shut_in, where
            if is_shut_in and not before.says_shut_in:
                due = "SHUTS"
            assert before.warnings.get(key) == due, where
    assert player.returncode == 0
    return screen.text


def following_hints(player, _screen):
    return by_hint(player)


def side_by_side(job, seeds):
    """Runs a game for each seed, several at a time, since most of the time goes on dealing."""
    with ThreadPoolExecutor(4) as pool:
        return list(pool.map(job, seeds))


for last_screen in side_by_side(lambda seed: play(seed, following_hints), [*range(15), 2**64 - 1]):
    assert "ESCAPED" in last_screen, last_screen

dice = random.Random(1)
for seed in range(15):
    play(seed, lambda _player, screen: dice.choice(screen.keys))

keys = iter("sssasaa...w.dl")
assert "BROKEN" in play(8, lambda _player, _screen: next(keys, "."))  # This game shuts you in.


def squeezing_on(turn):
    """Follows the hints into a busy bowl, squeezes, and then plays at random."""

    def choose(player, screen):
        if screen.turn < turn:
            return by_hint(player)
        return "l" if screen.turn == turn else dice.choice(screen.keys)

    return choose


for seed in range(30):
    play(seed, squeezing_on(2 * seed))


def check_hints_after(opening):
    """Makes a first move, and then follows hints, which have to count down the turns to a win."""
    seed, first_key = opening
    last_turns = set()

    def choose(player, screen):
        if screen.turn == 0:
            return first_key
        key, turns = player.hinted_move()
        last_turns.add(screen.turn + turns)
        return key

    last_screen = Screen(play(seed, choose))
    assert "ESCAPED" in last_screen.text and last_turns == {last_screen.turn}, opening


# These are all the first moves in bowls 0 to 99 after which a hint has to look a move ahead.
MISSED_OPENINGS = {
    3: "d.", 5: "w", 13: "s", 17: "a.", 20: "l", 25: "ad", 26: ".", 34: "l", 35: "l", 40: "w",
    42: "wd.l", 51: "s", 58: "l", 59: "d", 60: "a", 62: "l", 68: "was", 70: "l", 72: "s",
    80: "was.", 81: ".l", 82: "wsl", 93: "was",
}
side_by_side(
    check_hints_after, [(seed, key) for seed in MISSED_OPENINGS for key in MISSED_OPENINGS[seed]]
)

for sauce in [10, 11, 20, 37, 59, 61, 75, 85]:
    for last_screen in side_by_side(lambda seed: play(seed, following_hints, sauce), [0, 7, 8, 16]):
        assert "ESCAPED" in last_screen, last_screen
    play(16, lambda _player, screen: dice.choice(screen.keys), sauce)


def fingerprint(seed):
    """Sums up every pour of a long game. It asks for no hints, since those are free to change."""
    pours = []

    def choose(_player, screen):
        if screen.announced:
            pours.append(
                (screen.turn, screen.spoon, screen.marks, screen.announced_letter, screen.announced)
            )
        # The recorded games take any blow that doesn't lose at once, even one that shuts you in.
        blows = re.findall(r"\[(.)\] (?:coat|cut) \w+(?:  |$| \(SHUTS)", screen.text)
        keys = blows or [key for key in screen.keys if key != "l" or screen.turn % 20 == 19]
        return keys[zlib.crc32(f"{seed} {screen.turn}".encode()) % len(keys)]

    play(seed, choose)
    return f"{seed} {len(pours)} {zlib.crc32(repr(pours).encode()):08x}"


# Players pass seeds on. If this fails, mend the program, and don't write the file again.
lines = pathlib.Path(__file__).with_name("known_bowls.txt").read_text().splitlines()
records = [line for line in lines if not line.startswith("#")]
seeds = [int(known.split()[0]) for known in records]
for known, found in zip(records, side_by_side(fingerprint, seeds)):
    assert found == known, f"a seed's bowl has changed: it was {known}, and is {found}"

odd_input = b"\xff\x00\x1b[2J\n" + b"." * 10_000_000 + b"\n" + b"x" * 10_000_000
output = subprocess.run([PROGRAM, "1"], input=odd_input, capture_output=True, check=True).stdout
assert output.count(b"doesn't know that word") == 2 and b"of 10000000 moves" in output
