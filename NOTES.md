# Notes

## Rules that must always hold
The rules of play hold of the moves that remain after `undo` or `again`.

1. Oil is never lost. All that was poured is in a creature or in a wall, and a cut makes halves.
2. My yolk only dwindles, and only by a coat or by a creature beside me drinking.
3. A creature that I coat is a wall forever, and there are no other walls.
4. Every pour is announced a turn ahead, and lands just as it was announced. I'm shown that before I
   type the line on which it lands.
5. Oil takes at most one step for each of mine, toward me, and takes it if it's awake and has one.
   It never enters a sour cell or the spoon's.
6. I have two wedges of lemon. On the turn of a squeeze and for my next three moves, no oil slides
   or drinks, whenever it was poured.
7. The sauce sets exactly when the oil in walls reaches the number that I'm shown, and the spoon
   takes me only once it's set.
8. The sauce breaks when one creature grows past the size that I'm shown, and at no other time. I'm
   spent only with no yolk, and sealed in only when walls cut every way to the spoon.
9. I'm never shut in by a move that wasn't listed with the warning, and I'm told that I'm shut in
   only when I am.
10. A typing slip costs me nothing, and unless I quit, every answer ends with what I can do next.
11. Every seeded bowl can be set and escaped from its first turn, at any N that it's served with,
    though I can still spoil it. A seed always gives the same bowl, whatever N is.
12. A game that I go back to, or come back to, is exactly the one that its remaining moves give from
    the first turn, and plays on the same. Games saved by any earlier version still resume.
13. However the program is stopped, the FILE of `--save` holds a whole game, with every move that
    I've been shown and haven't given up. A refused FILE is never changed, and without `--save` no
    file is touched.
14. Once a hint has named a move, or after the `undo` that it names, following every hint wins. A
    hint never says "no way out" when one move would bring me to where its search finds one.

## Other rules that a player would notice
**Oil**
- The nearest creatures move first. Between equally good steps, oil takes the one most directly
  toward you, and then the first of up, left, down and right.
- Oil with no way to reach you stays still. A way is measured in straight steps, for a Glint too, so
  a penned Glint slips out between two corners only if it's already at that gap.
- A creature that's left beside you stays there and drinks, but only if it was already beside you
  when its move came. Diagonals aren't beside.
- Creatures merge only by entering the same cell, and not by being side by side. The merged creature
  has the larger one's species, or in a tie the species of the one that was there.
- A cut leaves the smaller half in place. The other goes straight back, or else to the left or right
  of the cut. With no wet cell for it, the cut is refused. Both halves keep the species, and neither
  moves nor drinks on that turn.

**Pours and lemon**
- A seed fixes each pour's time, size and species, and the pouring goes on after the sauce has set.
- Where possible, a pour's cell has a way to you, and is three steps from other oil too. Failing the
  second, it may be right on a creature. If no cell has a way to you, it lands on other oil only if
  some is at least three steps from you.
- Lemon doesn't delay a pour, which still merges with any creature in its cell, even if that breaks
  the sauce.
- Held oil all wakes together on your fourth move, even if the bowl was empty when you squeezed. A
  second wedge starts the count again at three, and `again` ends the hold.

**Endings**
- Oil doesn't move, drink or land on the turn that you leave. A pour that was announced is called
  off.
- Coating with your last yolk loses. You're told once too little is left to set the sauce.
- If several endings come at once, a broken sauce comes first, then no yolk, and then being sealed
  in.
- A turn that sets the sauce and loses doesn't tell of the setting. Once the game has ended, a set
  sauce's gauge reads just `SET`.
- A coat that would shut you in but loses at once has only the warning that it loses. While you're
  shut in, the line that says so is directly above the list of moves.

**What you type**
- In a line of several moves, only the first can cut, coat, squeeze, cost yolk or lose. The rest
  also stop at an announcement. A line with any unknown letter, or a refused first move, plays
  nothing.
- `quit`, `again` and `undo` have to be typed in full. Capitals don't matter in any line. An empty
  line or `look` shows the bowl again, and `wait`, `lemon` and `?` stand for `.`, `l` and `help`.
- The N of `undo N` is digits after one or more spaces, and at least 1. It may have leading zeros
  and be of any length. Any other form is an unknown word. An N that's more than the turn changes
  nothing.

**Hints and the notebook**
- A hint keeps to a way out that it has found for as long as you do. Otherwise it searches, without
  lemon. If that fails, it names the first move in your list, lemon included, after which the search
  succeeds, even if a later move's way out is shorter.
- A hint that knows no way out names the fewest moves to undo after which it would name a move
  without looking a move ahead.
- After `undo` or resuming, hints are what they'd be if you had typed the remaining moves and asked
  for none. So the way out from the first turn is kept while you're on it, but one that a later hint
  found is searched for afresh, and may be missed.
- A species' note is shown when it's first announced, once in a run of the program. `undo` and
  `again` leave the notebook alone. A resumed game's has the species announced before its turn.

**Starting and saving**
- Above 60, a bowl may refuse one N and take a larger. With no SEED, N is refused only once three
  picked bowls have all refused it.
- A `--sauce` outside 10 to 120 exits with 2 before FILE is looked at. If FILE exists, any other N
  that's wrong for it is a refusal of FILE, which exits with 1.
- FILE can have no capitals, extra spaces, carriage returns or leading zeros. Its number has to
  equal any SEED that's given, even if the two share a bowl.
- FILE is written before the greeting of a resumed game too, so one that can't be written stops the
  program at once. An answer that doesn't change the game writes nothing.
- A seed is a whole number from 0 to 2^64 - 1.
