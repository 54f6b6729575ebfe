#!/usr/bin/env python3
"""Plays whole games of the built program under a referee. `main` lists the runs."""
import pathlib
import random
import re
import subprocess
import zlib
from concurrent.futures import ThreadPoolExecutor

from player import PROGRAM, Player, by_hint, sauce_option
from referee import Referee, Screen

# These are all the first moves in bowls 0 to 99 after which a hint has to look a move ahead.
MISSED_OPENINGS = {
    3: "d.", 5: "w", 13: "s", 17: "a.", 20: "l", 25: "ad", 26: ".", 34: "l", 35: "l", 40: "w",
    42: "wd.l", 51: "s", 58: "l", 59: "d", 60: "a", 62: "l", 68: "was", 70: "l", 72: "s",
    80: "was.", 81: ".l", 82: "wsl", 93: "was",
}

# Random games seldom reach these. Each is a seed, a sauce, the first keys and the ending.
RECORDED_LOSSES = [
    # You're shut in.
    (8, 60, "sssasaa...w.dl", "BROKEN"),
    (648, 60, "swwdaadww.d.s.aada.dds", "BROKEN"),
    # You have too little yolk, and then none.
    (7, 60, "", "SPENT"),
    (7, 85, "", "SPENT"),
    (11, 60, "s.sdswwwawsl.sla.daasw.dw.s.aad..ss.d.dssd", "SPENT"),
]


def play(seed, choose, sauce=60):
    """Plays to an ending, with every rule checked on every turn, and returns the last screen."""
    with Player(*sauce_option(sauce), str(seed)) as player:
        screen = Screen(player.answer)
        referee = Referee(screen, sauce)
        while screen.keys:
            key = choose(player, screen)
            screen = Screen(player.say(key))
            referee.check_turn(key, screen)
    assert player.returncode == 0
    return screen


def side_by_side(job, cases):
    """Runs a game for each case, several at a time, since most of the time goes on dealing."""
    with ThreadPoolExecutor(4) as pool:
        return list(pool.map(job, cases))


def at_random(name):
    """Each game has dice of its own, seeded by its name, so that adding one changes no other."""
    dice = random.Random(name)
    return lambda _player, screen: dice.choice(screen.keys)


def check_hints_win(seed, sauce=60):
    last_screen = play(seed, lambda player, _screen: by_hint(player), sauce)
    assert "ESCAPED" in last_screen.text, last_screen.text


def check_hints_count_down_to_a_win(seed, first_key):
    last_turns = set()

    def choose(player, screen):
        if screen.turn == 0:
            return first_key
        key, turns = player.hinted_move()
        last_turns.add(screen.turn + turns)
        return key

    last_screen = play(seed, choose)
    assert "ESCAPED" in last_screen.text and last_turns == {last_screen.turn}, (seed, first_key)


def check_random_game(seed, sauce=60):
    play(seed, at_random(f"bowl {seed} sauce {sauce}"), sauce)


def check_squeeze(seed, turn):
    """Follows the hints into a busy bowl, squeezes on that turn, and then plays at random."""
    afterward = at_random(f"bowl {seed} squeeze {turn}")

    def choose(player, screen):
        if screen.turn < turn:
            return by_hint(player)
        return "l" if screen.turn == turn else afterward(player, screen)

    play(seed, choose)


def check_recorded_loss(seed, sauce, keys, ending):
    """Plays the keys, and then waits for the end."""
    remaining = iter(keys)
    last_screen = play(seed, lambda _player, _screen: next(remaining, "."), sauce)
    assert ending in last_screen.text, last_screen.text


def fingerprint(seed):
    """Sums up every pour of a long game. It asks for no hints, since those are free to change."""
    pours = []

    def choose(_player, screen):
        if screen.announced:
            pours.append(
                (screen.turn, screen.spoon, screen.marks, screen.announced_letter, screen.announced)
            )
        # The recorded games take any blow that doesn't lose at once, even one that shuts you in.
        blows = re.findall(r"\[(.)\] (?:coat|cut) \w+(?:  |$| \(SHUTS)", screen.text)
        keys = blows or [key for key in screen.keys if key != "l" or screen.turn % 20 == 19]
        return keys[zlib.crc32(f"{seed} {screen.turn}".encode()) % len(keys)]

    play(seed, choose)
    return f"{seed} {len(pours)} {zlib.crc32(repr(pours).encode()):08x}"


def check_known_bowls():
    """Players pass seeds on. If this fails, mend the program, and don't write the file again."""
    lines = pathlib.Path(__file__).with_name("known_bowls.txt").read_text().splitlines()
    records = [line for line in lines if not line.startswith("#")]
    seeds = [int(known.split()[0]) for known in records]
    for known, found in zip(records, side_by_side(fingerprint, seeds)):
        assert found == known, f"a seed's bowl has changed: it was {known}, and is {found}"


def check_odd_input():
    odd_input = b"\xff\x00\x1b[2J\n" + b"." * 10_000_000 + b"\n" + b"x" * 10_000_000
    output = subprocess.run([PROGRAM, "1"], input=odd_input, capture_output=True, check=True).stdout
    assert output.count(b"doesn't know that word") == 2 and b"of 10000000 moves" in output


def main():
    side_by_side(check_hints_win, [*range(15), 2**64 - 1])
    side_by_side(check_random_game, range(15))
    side_by_side(lambda seed: check_squeeze(seed, turn=2 * seed), range(30))
    openings = [(seed, key) for seed, keys in MISSED_OPENINGS.items() for key in keys]
    side_by_side(lambda opening: check_hints_count_down_to_a_win(*opening), openings)
    for sauce in [10, 11, 20, 37, 59, 61, 75, 85]:
        side_by_side(lambda seed: check_hints_win(seed, sauce), [0, 7, 8, 16])
        check_random_game(16, sauce)
    side_by_side(lambda loss: check_recorded_loss(*loss), RECORDED_LOSSES)
    check_known_bowls()
    check_odd_input()


main()
