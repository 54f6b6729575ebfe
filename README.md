# The Thickening

A text-map dungeon inside a bowl of mayonnaise. You are a speck of yolk, and oil is being poured in
from above. Every creature that you subdue becomes a wall, so winning slowly closes the way out.

    stet build
    tmp/main        # a bowl picked for you
    tmp/main 7      # bowl 7, which is the same every time

```
          ___________________________
    _____/ .  .  .  .  .  .  .  .  . \_____       bowl     11
 __/ .  .  .  .  . ##o##o#o#o## .  .  .  . \__    turn     94
/ .  .  .  . ##o##o . ##o h2 h3 . o## .  .  . \   yolk     21
| .  .  .  .  . !5!##o##o @ o##o##o##o## .  . |   lemon    2
\ .  .  .  . ##o .  .  .  ~  .  .  .  .  .  . /   sauce    ###########--- 48/60
 \__ .  .  . ##o##o##o .  ~  .  .  .  .  . __/    largest  3, breaks past 9
    \_____ .  .  .  . ##o ~  ~  ~ (_)_____/       spoon    6 steps away
          \_________________________/
```

## How to play
Get 60 oil into walls to set the sauce, and then reach the spoon. You lose if one creature grows
past 9, if your yolk runs out, or if a wall cuts your last way to the spoon.

| On the map | |
|-|-|
| `@` | You. |
| `b2` | A small creature, of size 1 to 3. Walk into it to coat it, for 1 yolk. |
| `B5` | A large one. Walk into it to cut it in two. The letter is its species, of which there are six. |
| `#o#` | A wall that was once a creature. Its eye follows you. |
| `!5!` | Where a pour of that size lands after your next move. |
| `(_)` and `~` | The spoon, and the shortest wet thread to it. |
| `*` | A sour cell, which you can cross and oil can't. Before a creature, it means that lemon holds it still. |

Oil takes a step toward you for each of yours, and merges when it meets. A creature that's left
beside you drinks your yolk.

| Type, and press Enter | To |
|-|-|
| `w`, `a`, `s` or `d` | Go up, left, down or right. A line such as `ddw` stops early when something needs your eye. |
| `.` | Wait. |
| `l` | Squeeze one of your two wedges of lemon. All oil holds still for three moves, even oil that lands in that time, and your cell turns sour. |
| `hint` | Ask for a move that leads to a win. Following every hint from the start always wins. |
| `notes`, `help`, `again`, `quit` | Reread the naturalist's notes or the rules, restart the bowl, or leave. |

The last line of each turn lists your moves, and warns of any that would lose at once.

## What's proved
- Oil is never lost: the creatures and the walls always add up to all that was poured.
- No move adds yolk, and a move that's refused changes nothing.
- A wall never changes. A new one was a small creature beside you, and took yolk if you had any.
- A cut makes two halves of the same species, which differ by one at most. The smaller stays put.
- A turn ends with the sauce broken exactly when a creature is larger than 9.
- The only oil that a turn adds is the pour that was announced before it. Unless you reach the spoon
  on that turn, it does land, in the announced cell.
- On the turn of a squeeze and for your next three moves, no oil slides or drinks, whenever it was
  poured. A pour still lands, and adds to any creature in its cell.
- The step that's chosen for a creature is to a touching cell, never yours, and only a Glint's is
  slantwise. It's nearer to you by the measured walk, and the measuring finds the shortest.

**Checked on every run:** that the bowl can be set and escaped. Before a bowl is served, a search
finds winning moves, which use no lemon, and they're replayed by the real rules. It's proved that no
bowl skips that check. A seed has 40 drafts, of which about half pass. If none did, it would get one
fixed bowl, which a test shows can be won.

**Only tested:** everything else. That includes which moves are allowed, how each species finds its
way, that a creature moves only once a turn, that oil wakes after lemon and keeps off sour cells,
the other endings, hints, and that the screen shows the game and its announcements truly.
