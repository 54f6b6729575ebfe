# Notes

## Open questions about the spec
- **When is the sauce "set"?** The spec doesn't say. Here it is set once a shown amount of oil is in
  walls. The pouring never stops, so the last walk to the spoon is still a chase.
- **What does a creature do when it reaches you?** The spec doesn't say. Here it stays beside you,
  and drinks yolk on each later turn.
- **Does "every seeded bowl can be set and escaped" hold after any move?** It's read as holding from
  the first turn. You can still wall yourself in, and that loses.

## Rules that must always hold
1. Oil is never lost. All that was poured is in a creature or in a wall.
2. My yolk only dwindles.
3. A creature that I coat is a wall forever, and there are no other walls.
4. The sauce breaks when one creature grows past the size that I'm shown, and at no other time.
5. Every pour is announced a turn ahead, and lands just as it was announced.
6. Every seeded bowl can be set and escaped, and a seed always gives the same bowl.
7. Oil takes at most one step for each of mine, toward me, and a typing slip costs me nothing.
