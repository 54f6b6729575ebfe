# The Thickening

A text-map dungeon inside a bowl of mayonnaise. You are a speck of yolk, and oil is being poured in
from above. Every creature that you subdue becomes a wall, so winning slowly closes the way out.

    stet build
    tmp/main                    # a bowl picked for you
    tmp/main 7                  # bowl 7, which is the same every time
    tmp/main --save game.txt 7  # the same, kept in game.txt
    tmp/main --save game.txt    # come back to it
    tmp/main --sauce 20 7       # bowl 7, set at 20 oil in place of 60

Seeds that are a multiple of 2^56 apart, such as 7 and 72057594037927943, share a bowl.

```
          ___________________________
    _____/ .  .  .  .  .  .  .  .  . \_____       bowl     11
 __/ .  .  .  .  . ##o##o#o#o## .  .  .  . \__    turn     94
/ .  .  .  . ##o##o . ##o h2 h3 . o## .  .  . \   yolk     21
| .  .  .  .  . !5!##o##o @ o##o##o##o## .  . |   lemon    2
\ .  .  .  . ##o .  .  .  ~  .  .  .  .  .  . /   sauce    ###########--- 48/60
 \__ .  .  . ##o##o##o .  ~  .  .  .  .  . __/    largest  3, breaks past 9
    \_____ .  .  .  . ##o ~  ~  ~ (_)_____/       spoon    6 steps away
          \_________________________/
```

## How to play
Get 60 oil into walls to set the sauce, and then reach the spoon. You lose if one creature grows
past 9, if your yolk runs out, or if a wall cuts your last way to the spoon.

`--sauce N` sets it at N oil, from 10 to 120, with the same spoon, pours and yolk. If no way is found
to win the bowl at N, the program says so and exits with 2. That never happens up to 60. Nearly every
bowl can take 85, about half can take 100, few can take 105, and none can take more than 117, since
the yolk runs out. Starting or resuming a large sauce can take several seconds.

| On the map | |
|-|-|
| `@` | You. |
| `b2` | A small creature, of size 1 to 3. Walk into it to coat it, for 1 yolk. |
| `B5` | A large one. Walk into it to cut it in two. The letter is its species, of which there are six. |
| `#o#` | A wall that was once a creature. Its eye follows you. |
| `!5!` | Where a pour of that size lands after your next move. If a creature is in that cell, it's marked instead, as in `!b2`. |
| `(_)` and `~` | The spoon, and the shortest wet thread to it. |
| `*` | A sour cell, which you can cross and oil can't. Before a creature, it means that lemon holds it still. |

Oil takes a step toward you for each of yours, and merges when it meets. A creature that's left
beside you drinks your yolk.

Walling all the oil out is dangerous. A pour is aimed at least three steps from you, and if no such
cell has a way to you, it's aimed at other oil. That can break the sauce whatever you do.

| Type, and press Enter | To |
|-|-|
| `w`, `a`, `s` or `d` | Go up, left, down or right. A line such as `ddw` stops early when something needs your eye. |
| `.` | Wait. |
| `l` | Squeeze one of your two wedges of lemon. All oil holds still for three moves, even oil that lands in that time, and your cell turns sour. |
| `undo` or `undo 5` | Take back your last move, or your last five, even after an ending. A move is one turn, however it was typed. |
| `hint` | Ask for a move that leads to a win. Once it has named one, as it always does at the start, following every hint wins. If it sees no way out from here or after any one move, or you've lost, it says how far to undo. It can still miss a win, so you may not need to undo that far, or at all. |
| `notes`, `help`, `again`, `quit` | Reread the naturalist's notes or the rules, restart the bowl, or leave. |

A hint that says how far to undo has searched from each turn on the way back. At 60 that usually
takes a second or less. At a large sauce it can take a tenth of a second for each move to undo, with
nothing printed meanwhile: after long games at `--sauce 101`, it has taken 14 to 25 seconds.

Unless you quit, every answer ends with a list of your moves, which warns of any that would lose at
once. When the game has ended, the list is `[undo] [again] [quit]`.

The list also warns of a coat that would *shut you in*. That's when the sauce isn't set, and you're
beside the spoon with a wall or the bowl's side on each of your other three sides. It doesn't end the
game, but you can never move again, and the screen says so. A larger pocket can be hopeless too, but
isn't warned of.

## Coming back
With `--save FILE`, your game is written to FILE before each new bowl is shown. FILE has two lines,
the bowl and the moves that remain:

    bowl 7
    alwd...

With a sauce other than 60, the first line is like `bowl 7 sauce 20`.

If FILE exists, that game resumes, even if it has ended, and `undo` reaches back to its first turn.
FILE is refused, and left as it is, if it can't be read, isn't in exactly that form, has a move that
the rules refuse, has a sauce that can't be used, or names another seed or sauce than one that you
gave. Then, or if FILE can't be written, the program stops with an error and exits with 1. Give each
running game its own FILE, since the last to write wins.

## What's proved
These hold for every turn and every line that the program finishes. That it never crashes partway is
only tested. The rules of a turn are written out in src/rules.stet. After `undo` or `again`, they
hold of the moves that remain.

The proofs are mostly about the game, and not about how it's shown. Unless a rule below says what's
printed, the map, the gauges, the sentences and what's in the list of moves are only tested.

**Oil**
- Oil is never lost: the creatures and the walls always add up to all that was poured.
- A turn is your move, then the oil's, then the pour, and nothing else changes the bowl.
- Unless lemon holds it, each creature takes one step a turn if it has one, and never two. A cut's
  halves rest for that turn. A step is to a touching cell that's nearer to you by the shortest walk,
  and is never onto you. Only a Glint's is slantwise.
- A creature that has a walk to you and isn't yet beside you always has a step, unless it's a Mope.
  A walk is in straight steps, for a Glint too. Which of several steps a species prefers is only
  tested.
- A cut makes two halves of the same species, which differ by one at most. The smaller stays put.
  Which wet cell beside it the other takes is only tested.
- A wall never changes. A new one was a small creature beside you, and took yolk if you had any.

**You**
- A move is refused exactly when the rules don't allow it, and then changes nothing.
- You start with 40 yolk, and no move adds any. A turn takes 1 for a coat, and 1 for each creature
  that was already beside the cell you end in, or 2 for a Tippler. It takes no other. A creature
  doesn't drink if you've just struck it, or if lemon holds it, or on the turn that you leave.
- The coat and the drinking that a turn reports add up to the yolk that it took.
- You start with two wedges. Each squeeze uses one, and sours your cell for good. Oil is never in a
  sour cell, the spoon's or yours.
- On the turn of a squeeze and for your next three moves, no oil slides or drinks, whenever it was
  poured, and then it wakes. A pour still lands, and adds to any creature in its cell.

**Endings**
- A turn ends with the sauce broken exactly when a creature is larger than 9. Otherwise you're spent
  exactly when you have no yolk, and failing that, sealed in exactly when walls cut every way to the
  spoon.
- You escape exactly when you step onto the spoon, which you can do just when the sauce is set, with
  N oil or more in walls. No line changes N. That it's the N that you gave and are shown is only
  tested.
- Once you have too little yolk to set the sauce, you always will, and can't escape.
- No pour is left announced once the game has ended.
- A turn reports that the sauce has set exactly when it sets it and doesn't lose.

**Being shut in**
- Only a coat can shut you in, and a move's warning is `(SHUTS you in)` exactly when it would.
- While you're shut in, you can't go in any direction, and a showing of the bowl says so just above
  the list of moves. That it says so at no other time is only tested.

**Pours, and lines of moves**
- The only oil that a turn adds is the pour that was announced before it. Unless you reach the spoon
  on that turn, it does land, with the announced cell, size and species, and merges with any
  creature there.
- While the game goes on, the greeting and every answer that changes the game have the sentence that
  announces the coming pour. However many moves are on your next line, no other pour can land. That
  the sentence is right, and is printed before your line is read, is only tested.
- Only a line's first move can cost yolk or lemon, or lose, and if it's refused, the line changes
  nothing. It's only tested that each move, even the first, is played as you typed it, and that the
  later ones never cut.
- Only the word `quit` quits, and only the word `again` restarts. Any other line that isn't read as
  moves or as an `undo` leaves the game as it was. Reading those is only tested.
- The greeting, and the answer to every line but `quit`, end with the list of moves for the game as
  it then stands.

**Going back, and coming back**
- However you came to it, your game is exactly the one that its remaining moves give from the first
  turn, one move to a turn. The notebook and the hints aren't part of that, and are only tested.
- A line that's read as `undo N` takes back just your last N moves, or changes nothing if there
  aren't that many. No other line but `again` gives up a move.
- A game that resumes has just the moves that were read. That a file is accepted only in the very
  form that's written is checked on every read. That a good file is accepted, with its own bowl and
  sauce, and that another seed's or sauce's is refused, are only tested.
- Without `--save`, no file is read or written. Nothing is written once a file has been refused, and
  no answer is printed once a save has failed. A file is only written by replacing it whole.

**Hints**
- A hint names a move whenever there's one, lemon included, after which its search finds a way out.
  The rest is only tested: that typing `hint` prints it, which move it names, its count of turns,
  how far it says to undo, and that following it wins.

**Checked on every run:** that the bowl can be set and escaped, at your N. Before a bowl is served,
a search finds winning moves, and they're replayed by the real rules. It's proved that no bowl skips
that check, and that the checked bowl is the one that you play, also after `again`. The search uses
no lemon.

A seed has 40 candidate bowls, called drafts, and gets the first that passes at 60. About half do.
If none did, it would get one fixed bowl, which a test shows can be won. It's proved that `--sauce`
keeps that draft. That the spoon and pours are then the same, and that no N up to 60 is refused, are
only tested. A larger N may be refused even though it can be won.

**A seed's bowl:** the compiler checks that dealing uses nothing but the seed. That a later version
deals the same bowls is only tested, against recorded ones: the pours of 124 games in
test/known_bowls.txt, and whole games, drafts and servings in the .tests files. If one of those fails
after a change to the pours, the oil's steps or the search, players' seeds have changed. A change to
the search can also refuse a large sauce that was served before, and with it a saved game.

**Only tested:** everything else. That includes when and where pours are aimed, and the other
warnings. That FILE has every move that you've been shown is tested under kills, power cuts and a
failing disk.
