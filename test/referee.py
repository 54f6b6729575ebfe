"""Checks the rules of a game from what the program prints alone."""
import re

INSETS = [3, 1, 0, 0, 0, 1, 3]
BOWL = {(x, y) for y, inset in enumerate(INSETS) for x in range(inset, 15 - inset)}
WARNINGS = {"BROKEN": "BREAKS", "SPENT": "SPENDS", "SEALED": "SEALS"}
TOO_LITTLE = "There is too little of you left to set this sauce."
SHUT_IN = "The walls leave you only the spoon, too soon. You could start again."


class Screen:
    def __init__(self, text):
        self.text = text
        lines = text.split("\n")
        top = next(i for i, line in enumerate(lines) if line.strip() == "_" * 27)
        cells = {
            (x, y): lines[top + 1 + y][3 * x + 1 : 3 * x + 4] for x in range(15) for y in range(7)
        }
        self.spoon = next(at for at, glyph in cells.items() if "(" in glyph)
        self.you = next(at for at, glyph in cells.items() if "@" in glyph)
        self.sour = {at for at, glyph in cells.items() if glyph == " * "}
        self.thread = {at for at, glyph in cells.items() if glyph == " ~ "}
        self.bare = {at for at, glyph in cells.items() if glyph == " . "}
        self.walls = {at for at, glyph in cells.items() if "#" in glyph}
        self.marks = [at for at, glyph in cells.items() if "!" in glyph]
        self.sizes = {
            at: int(found[1])
            for at, glyph in cells.items()
            if (found := re.search(r"[a-zA-Z](\d+)", glyph))
        }
        # A ! or a second digit takes the place of a creature's *.
        self.stars = [
            glyph[0] == "*" for glyph in cells.values() if re.fullmatch(r"[ *][a-zA-Z]\d", glyph)
        ]
        self.turn = int(re.search(r"turn     (\d+)", text)[1])
        self.yolk = int(re.search(r"yolk     (\d+)", text)[1])
        self.limit = int(re.search(r"breaks past (\d+)", text)[1])
        coated = re.search(r"You coat [a-z](\d)", text)
        self.coated = int(coated[1]) if coated else 0
        announced = re.search(r"overhead: ([a-zA-Z])(\d)", text)
        self.announced = int(announced[2]) if announced else 0
        self.announced_letter = announced[1] if announced else ""
        self.keys = re.findall(r"\[(.)\] ", lines[-2])
        self.says_shut_in = lines[-3] == SHUT_IN
        self.warnings = dict(re.findall(r"\[(.)\] [^[]*\(([A-Z]+)", lines[-2]))

    def gauge(self, name):
        return re.search(rf"   {name}  +(.*)", self.text)[1]


def steps_from(start, through):
    """Returns the fewest steps to each cell that can be reached by way of these cells."""
    steps, queue = {start: 0}, [start]
    for x, y in queue:
        for at in {(x - 1, y), (x + 1, y), (x, y - 1), (x, y + 1)} & through - steps.keys():
            steps[at] = steps[x, y] + 1
            queue.append(at)
    return steps


RULES = []


def rule(holds):
    """Marks a method of Referee that has to return true after every turn."""
    RULES.append(holds)
    return holds


class Referee:
    """Keeps its own count of a game. Each rule compares the screens before and after a turn."""

    def __init__(self, greeting, sauce):
        assert not greeting.walls and not greeting.sizes, greeting.text
        assert f"With {sauce} oil in walls" in greeting.text, greeting.text
        self.sauce = sauce
        self.before, self.key, self.after = None, None, greeting
        self.poured = self.in_walls = self.last_held_turn = 0
        self.squeezes = []

    def check_turn(self, key, screen):
        self.before, self.key, self.after = self.after, key, screen
        self.in_walls += screen.coated
        if not self.has_escaped():
            self.poured += self.before.announced
        if "Lemon." in screen.text:
            self.last_held_turn = screen.turn + 3
        if key == "l":
            self.squeezes.append(screen.you)
        for holds in RULES:
            assert holds(self), f"{holds.__name__} is broken:\n{self.before.text}{screen.text}"

    def has_escaped(self):
        return "ESCAPED" in self.after.text

    def goes_on(self):
        return bool(self.after.keys)

    def can_leave(self):
        return self.goes_on() and self.in_walls >= self.sauce

    def is_shut_in(self):
        room = steps_from(self.after.you, BOWL - self.after.walls - {self.after.spoon})
        return self.goes_on() and self.in_walls < self.sauce and len(room) == 1

    def is_oil_still(self):
        """Says whether the oil is just where it was, apart from the pour and your own blow."""
        before, after = self.before, self.after
        expected = {at: size for at, size in before.sizes.items() if at not in after.walls}
        for at in before.marks:
            expected[at] = expected.get(at, 0) + before.announced
        changed = {at for at, _ in expected.items() ^ after.sizes.items()}
        return (
            len(changed) == (2 if "You cut" in after.text else 0)
            and expected.keys() <= after.sizes.keys()
            and after.yolk == before.yolk - (after.coated > 0)
        )

    @rule
    def oil_is_never_lost(self):
        return sum(self.after.sizes.values()) + self.in_walls == self.poured

    @rule
    def yolk_only_dwindles(self):
        return self.after.yolk <= self.before.yolk

    @rule
    def a_wall_is_forever(self):
        return self.before.walls <= self.after.walls

    @rule
    def only_a_coat_makes_a_wall(self):
        return len(self.after.walls - self.before.walls) == (self.after.coated > 0)

    @rule
    def the_sauce_breaks_just_past_the_limit(self):
        is_overgrown = any(size > self.after.limit for size in self.after.sizes.values())
        return is_overgrown == ("BROKEN" in self.after.text)

    @rule
    def a_pour_is_marked_just_when_announced(self):
        screens = [self.before, self.after]
        return all(len(screen.marks) == (screen.announced > 0) for screen in screens)

    @rule
    def a_pour_lands_on_its_mark(self):
        return self.has_escaped() or all(
            self.after.sizes.get(at, 0) >= self.before.announced for at in self.before.marks
        )

    @rule
    def lemon_holds_the_oil_still(self):
        return self.has_escaped() or self.after.turn > self.last_held_turn or self.is_oil_still()

    @rule
    def oil_has_a_star_just_while_held(self):
        is_held = self.after.turn < self.last_held_turn
        return self.has_escaped() or all(star == is_held for star in self.after.stars)

    @rule
    def only_squeezed_cells_are_sour(self):
        return self.after.sour == set(self.squeezes) - {self.after.you}

    @rule
    def the_lemon_gauge_counts_down_from_two(self):
        return self.after.gauge("lemon") == str(2 - len(self.squeezes))

    @rule
    def the_largest_gauge_matches_the_map(self):
        largest = max(self.after.sizes.values(), default=0)
        return self.after.gauge("largest") == f"{largest}, breaks past 9"

    @rule
    def the_sauce_gauge_counts_the_oil_in_walls(self):
        bar = ("#" * (14 * self.in_walls // self.sauce)).ljust(14, "-")
        gauge = f"{bar} {self.in_walls}/{self.sauce}" if self.in_walls < self.sauce else "SET"
        return self.after.gauge("sauce") == gauge + ": reach the spoon" * self.can_leave()

    @rule
    def the_gauge_and_thread_give_a_shortest_way_to_the_spoon(self):
        screen = self.after
        steps = steps_from(screen.you, BOWL - screen.walls).get(screen.spoon)
        if steps is None:
            return screen.gauge("spoon") == "cut off" and not screen.thread
        # Oil, a pour's mark or a sour cell can hide a part of the thread.
        along = steps_from(screen.you, BOWL - screen.walls - screen.bare)
        return (
            screen.gauge("spoon").startswith(f"{steps} step")
            and along.get(screen.spoon) == steps
            and len(screen.thread) <= steps
        )

    @rule
    def you_are_sent_to_the_spoon_just_as_the_sauce_sets(self):
        is_sent = "Now the spoon." in self.after.text.replace("\n", " ")
        return is_sent == (self.can_leave() and self.in_walls - self.after.coated < self.sauce)

    @rule
    def you_are_told_just_while_yolk_is_short(self):
        is_short = self.goes_on() and self.in_walls + 3 * (self.after.yolk - 1) < self.sauce
        return (TOO_LITTLE in self.after.text) == is_short

    @rule
    def you_are_told_just_while_shut_in(self):
        return self.after.says_shut_in == (SHUT_IN in self.after.text) == self.is_shut_in()

    @rule
    def the_move_had_just_the_warning_that_was_due(self):
        due = next((word for ending, word in WARNINGS.items() if ending in self.after.text), None)
        if self.is_shut_in() and not self.before.says_shut_in:
            due = "SHUTS"
        return self.before.warnings.get(self.key) == due
