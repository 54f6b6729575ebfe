# The Thickening

The Thickening is a game for the terminal: a text-map dungeon inside a bowl of mayonnaise. You are a
speck of yolk, and creatures of oil are being poured in from above. Every creature that you subdue
becomes a wall, so winning slowly closes the way out.

## Starting a game
Build the program with `stet build`, and then start it in one of these ways.

    tmp/main                    # Play a bowl that's picked for you.
    tmp/main 7                  # Play bowl 7, which is the same every time.
    tmp/main --save game.txt 7  # Play bowl 7, and keep the game in game.txt.
    tmp/main --save game.txt    # Come back to that game.
    tmp/main --sauce 20 7       # Play a shorter game in bowl 7.

A bowl's number is called its seed. Seeds that are a multiple of 2^56 apart, such as 7 and
72057594037927943, share a bowl.

You type a line, and the game answers. This command types six moves in bowl 7, and prints the last
answer.

```
$ printf '%s\n' a a a . a d | tmp/main 7 | tail -n 11
          ___________________________
    _____/ .  .  .  .  .  .  .  .  . \_____       bowl     7
 __/ .  .  .  .  .  .  .  .  .  .  .  .  . \__    turn     6
/ .  .  .  .  .  .  .  .  .  .  .  .  .  .  . \   yolk     39
| .  .  . ##o ~  @  b1 .  .  .  .  .  .  .  . |   lemon    2
\(_) ~  ~  ~  ~  .  .  .  .  .  .  .  .  .  . /   sauce    -------------- 2/60
 \__ .  .  .  .  .  .  .  .  .  . !2! .  . __/    largest  1, breaks past 9
    \_____ .  .  .  .  .  .  .  .  . _____/       spoon    6 steps away
          \_________________________/
A shadow overhead: b2 will land on the ! after your next move.
[w] step  [a] step  [s] step  [d] coat b1  [.] wait  [l] lemon
```

You are the `@`. You went left three times, waited for a creature to come, coated it, which made the
wall on your left, and stepped right. The last line lists your moves: `d` would coat the next one.

## How to play
Get 60 oil into walls to set the sauce, and then reach the spoon. You start with 40 yolk. You lose
if one creature grows past 9, if your yolk runs out, or if walls cut your last way to the spoon.

A turn is your move, then the oil's, and then any pour. Oil takes a step toward you for each of
yours, and merges when it meets. A creature that's left beside you drinks 1 yolk a turn, or 2 if
it's a Tippler. There are six species, and a naturalist's note introduces each one's habits.

| On the map | What it is |
|-|-|
| `@` | This is you. |
| `b2` | This is a small creature, of size 1 to 3. Walk into it to coat it, for 1 yolk. The letter is its species. |
| `B5` | This is a large creature. Walk into it to cut it in two. |
| `#o#` | This wall was once a creature. Its eye follows you. |
| `!5!` | A pour of that size lands here after your next move. If a creature is in the cell, it's marked instead, as in `!b2`. |
| `(_)` and `~` | These are the spoon and the shortest wet thread to it. |
| `*` | This cell is sour, so you can cross it and oil can't. Before a creature, it means that lemon holds it still. |

| Type, and press Enter | What it does |
|-|-|
| `w`, `a`, `s` or `d` | You go up, left, down or right. A line such as `ddw` stops early when something needs your eye. |
| `.` | You wait for a turn. |
| `l` | You squeeze one of your two wedges of lemon. All oil holds still for three moves, even oil that lands in that time, and your cell turns sour for good. |
| `undo` or `undo 5` | You take back your last move, or your last five, even after an ending. A move is one turn, however it was typed. |
| `hint` | You ask for a move that leads to a win. |
| `notes`, `help`, `again`, `quit` | You reread the naturalist's notes, reread the rules, restart the bowl, or leave. |

Unless you quit, every answer ends with a list of your moves, which warns of any that would lose at
once. When the game has ended, the list is `[undo] [again] [quit]`.

The list also warns of a coat that would *shut you in*. That's when the sauce isn't set, and you're
beside the spoon with a wall or the bowl's side on each of your other three sides. It doesn't end
the game, but you can never move again, and the screen says so. A larger pocket can be hopeless too,
but isn't warned of.

Walling all the oil out is dangerous. A pour is aimed at least three steps from you, and if no such
cell has a way to you, it's aimed at other oil. That can break the sauce whatever you do.

### Hints
Once a hint has named a move, as it always does at the start, following every hint wins. If it sees
no way out from here or after any one move, or you've lost, it says how far to undo. It can still
miss a win, so you may not need to undo that far, or at all.

A hint that says how far to undo has searched from each turn on the way back. At 60 that usually
takes a second or less. At a large sauce it can take a tenth of a second for each move to undo, with
nothing printed meanwhile: after long games at `--sauce 101`, it has taken 14 to 25 seconds.

### More or less sauce
`--sauce N` sets the sauce at N oil, from 10 to 120, with the same spoon, pours and yolk. If no way
is found to win the bowl at N, the program says so and exits with 2. That never happens up to 60,
but a larger N may be refused even though it can be won. Nearly every bowl can take 85, about half
can take 100, few can take 105, and none can take more than 117, since the yolk runs out. Starting
or resuming a large sauce can take several seconds.

### Coming back
With `--save FILE`, your game is written to FILE before each new bowl is shown. FILE has two lines,
the bowl and the moves that remain:

    bowl 7
    alwd...

With a sauce other than 60, the first line is like `bowl 7 sauce 20`.

If FILE exists, that game resumes, even if it has ended, and `undo` reaches back to its first turn.
FILE is refused, and left as it is, if it can't be read, isn't in exactly that form, has a move that
the rules refuse, has a sauce that can't be used, or names another seed or sauce than one that you
gave. Then, or if FILE can't be written, the program stops with an error and exits with 1. Give each
running game its own FILE, since the last to write wins.

## What's proved
These hold for every turn and every line that the program finishes. After `undo` or `again`, they
hold of the moves that remain. The rules of a turn are written out in src/rules.stet.

- **Oil is never lost.** The creatures and walls add up to all that was poured. A cut makes halves.
- **Oil never takes two steps in a turn.** It takes one toward you if it has one, unless it was just
  cut, lemon holds it or you leave. Only a Glint steps slantwise, and only a Mope balks at a way to
  you. Oil is never in your cell, the spoon's or a sour one.
- **A wall never changes,** and each new one was a small creature beside you.
- **Your yolk only dwindles,** by just what a coat and the creatures beside you take.
- **You have two wedges of lemon.** No oil slides or drinks on a squeeze or for your next three
  moves.
- **The only new oil is the pour that was announced,** and it lands as announced unless you leave.
  However many moves are on a line, no other pour can land.
- **A move is refused exactly when the rules forbid it,** and then changes nothing. Only a line's
  first move can cost yolk or lemon, or lose.
- **Each ending comes exactly when it should.** The spoon takes you just when the sauce is set, and
  once you have too little yolk to set it, you can't escape.
- **A move's warning is `(SHUTS you in)` exactly when it would shut you in.** Each showing of the
  bowl then says that you're shut in.
- **Every answer but the one to `quit` ends with the list of moves.** Only the word `quit` quits and
  only `again` restarts. Any other line that isn't read as moves or an `undo` costs nothing.
- **Your game is the one that its remaining moves give** from the first turn, even after resuming. A
  line that's read as `undo N` takes back just your last N moves, or none if there aren't that many.
- **A hint names a move** whenever there's one, lemon included, after which its search finds a way
  out.
- **No file is touched without `--save`.** A file is only ever replaced whole, nothing is written
  once it has been refused, and no answer is printed once a save has failed.

Two more rules are checked on every run, and it's proved that neither check is skipped.

- **Your bowl can be set and escaped** at your N. Before it's served, a search finds winning moves,
  and they're replayed by the real rules.
- **FILE is accepted only in the very form that's written.**

## What's only tested
Everything else is only tested, and these are the main things.

- The program doesn't crash, and it reads and plays your lines as you typed them.
- The map, the gauges, the sentences, the notebook, the moves that are listed and their other
  warnings are right. You're told that you're shut in only when you are.
- Pours are timed and aimed as described, each species prefers the steps that its note says, and a
  cut's far half goes where it should.
- Typing `hint` prints the hint, with the right move, count of turns or number to undo, and
  following it wins.
- The sauce sets at the N that you gave, the spoon and pours don't depend on it, and no N up to 60
  is refused.
- A good FILE resumes with its own bowl and sauce, and another seed's or sauce's is refused. FILE
  has every move that you've been shown, despite kills, power cuts and a failing disk.
- Every seed gets a bowl. It's the first of the seed's 40 drafts that the search wins at 60, or else
  one fixed bowl. The search uses no lemon.
- A later version deals the same bowls. If test/known_bowls.txt or a recorded game stops matching,
  players' seeds have changed, and their saved games may not resume.

To check all of this, run `stet prove --thorough` and then `stet test --thorough --scripts`.
