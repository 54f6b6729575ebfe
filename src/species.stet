// The kinds of droplet. `thirst` is the yolk that one drinks in a turn beside you. How each finds
// its way is in sliding.stet.

pub table Species | letter: Str | thirst: Size {
  bead            | "b"         | 1
  mope            | "m"         | 1
  huddler         | "h"         | 1
  glint           | "g"         | 1
  usher           | "u"         | 1
  tippler         | "t"         | 2
}

pub table Species.title(self) -> Str {
  :bead    => "the Common Bead, Gutta vulgaris"
  :mope    => "the Mope, Gutta tristis"
  :huddler => "the Huddler, Gutta gregaria"
  :glint   => "the Glint, Gutta obliqua"
  :usher   => "the Usher, Gutta officiosa"
  :tippler => "the Tippler, Gutta bibula"
}

// Each note has to tell the player how the species really behaves.
pub fn Species.note(self) -> Str {
  match self {
    :bead => """
      Keep very still. It has no eyes, yet it knows the shortest way to you, round any wall.
      We do not think it means harm. We do not think it means anything.
      """
    :mope => """
      It will only take a step that brings it nearer as the crow flies, and so it may stand behind a wall for hours.
      Others, passing, run into it. It does not seem to mind growing.
      """
    :huddler => """
      Softly, now: it startles. Given two ways toward you, it takes the one nearer other oil.
      No one has seen a Huddler alone for long, or seen two of them for long either.
      """
    :glint => """
      There, did you see? It can step slantwise, even between the corners of two walls, though it never goes looking for such a gap.
      It must still be squarely beside you to drink. Early collectors kept them in pens, with mixed results.
      """
    :usher => """
      A courteous animal. Given two ways toward you, it takes the one nearer the spoon, as if to show you out.
      Think where you are standing before you make it permanent.
      """
    :tippler => """
      It comes the shortest way, like the Bead, but drinks two yolk where the others take one.
      Note the faint gold at its center. That was my assistant.
      """
  }
}
