#!/usr/bin/env python3
"""Plays the built program through a pipe, and checks the rules from what it prints alone."""
import pathlib
import random
import re
import subprocess
import zlib
from concurrent.futures import ThreadPoolExecutor

from player import PROGRAM, Player, by_hint, sauce_option
from referee import Referee, Screen


def play(seed, choose, sauce=60):
    """Plays to an ending, with every rule checked on every turn, and returns the last screen."""
    with Player(*sauce_option(sauce), str(seed)) as player:
        screen = Screen(player.answer)
        referee = Referee(screen, sauce)
        while screen.keys:
            key = choose(player, screen)
            screen = Screen(player.say(key))
            referee.check_turn(key, screen)
    assert player.returncode == 0
    return screen


def following_hints(player, _screen):
    return by_hint(player)


def side_by_side(job, seeds):
    """Runs a game for each seed, several at a time, since most of the time goes on dealing."""
    with ThreadPoolExecutor(4) as pool:
        return list(pool.map(job, seeds))


for last_screen in side_by_side(lambda seed: play(seed, following_hints), [*range(15), 2**64 - 1]):
    assert "ESCAPED" in last_screen.text, last_screen.text

dice = random.Random(1)
for seed in range(15):
    play(seed, lambda _player, screen: dice.choice(screen.keys))

keys = iter("sssasaa...w.dl")
assert "BROKEN" in play(8, lambda _player, _screen: next(keys, ".")).text  # This game shuts you in.


def squeezing_on(turn):
    """Follows the hints into a busy bowl, squeezes, and then plays at random."""

    def choose(player, screen):
        if screen.turn < turn:
            return by_hint(player)
        return "l" if screen.turn == turn else dice.choice(screen.keys)

    return choose


for seed in range(30):
    play(seed, squeezing_on(2 * seed))


def check_hints_after(opening):
    """Makes a first move, and then follows hints, which have to count down the turns to a win."""
    seed, first_key = opening
    last_turns = set()

    def choose(player, screen):
        if screen.turn == 0:
            return first_key
        key, turns = player.hinted_move()
        last_turns.add(screen.turn + turns)
        return key

    last_screen = play(seed, choose)
    assert "ESCAPED" in last_screen.text and last_turns == {last_screen.turn}, opening


# These are all the first moves in bowls 0 to 99 after which a hint has to look a move ahead.
MISSED_OPENINGS = {
    3: "d.", 5: "w", 13: "s", 17: "a.", 20: "l", 25: "ad", 26: ".", 34: "l", 35: "l", 40: "w",
    42: "wd.l", 51: "s", 58: "l", 59: "d", 60: "a", 62: "l", 68: "was", 70: "l", 72: "s",
    80: "was.", 81: ".l", 82: "wsl", 93: "was",
}
side_by_side(
    check_hints_after, [(seed, key) for seed in MISSED_OPENINGS for key in MISSED_OPENINGS[seed]]
)

for sauce in [10, 11, 20, 37, 59, 61, 75, 85]:
    for last_screen in side_by_side(lambda seed: play(seed, following_hints, sauce), [0, 7, 8, 16]):
        assert "ESCAPED" in last_screen.text, last_screen.text
    play(16, lambda _player, screen: dice.choice(screen.keys), sauce)


def fingerprint(seed):
    """Sums up every pour of a long game. It asks for no hints, since those are free to change."""
    pours = []

    def choose(_player, screen):
        if screen.announced:
            pours.append(
                (screen.turn, screen.spoon, screen.marks, screen.announced_letter, screen.announced)
            )
        # The recorded games take any blow that doesn't lose at once, even one that shuts you in.
        blows = re.findall(r"\[(.)\] (?:coat|cut) \w+(?:  |$| \(SHUTS)", screen.text)
        keys = blows or [key for key in screen.keys if key != "l" or screen.turn % 20 == 19]
        return keys[zlib.crc32(f"{seed} {screen.turn}".encode()) % len(keys)]

    play(seed, choose)
    return f"{seed} {len(pours)} {zlib.crc32(repr(pours).encode()):08x}"


# Players pass seeds on. If this fails, mend the program, and don't write the file again.
lines = pathlib.Path(__file__).with_name("known_bowls.txt").read_text().splitlines()
records = [line for line in lines if not line.startswith("#")]
seeds = [int(known.split()[0]) for known in records]
for known, found in zip(records, side_by_side(fingerprint, seeds)):
    assert found == known, f"a seed's bowl has changed: it was {known}, and is {found}"

odd_input = b"\xff\x00\x1b[2J\n" + b"." * 10_000_000 + b"\n" + b"x" * 10_000_000
output = subprocess.run([PROGRAM, "1"], input=odd_input, capture_output=True, check=True).stdout
assert output.count(b"doesn't know that word") == 2 and b"of 10000000 moves" in output
