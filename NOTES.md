# Notes

## Open questions about the spec
- Should a notch be refused when it's drawn as part of one polygon, with a line of no width across
  its mouth? This C is spaced as a closed box, just as one with a hole along its side was:
  `[[[0,0],[66,0],[66,16],[16,16],[16,84],[66,84],[66,16],[66,100],[0,100]]]`. It has no hole, so it
  doesn't overlap, and rule 8 keeps it accepted.

## Rules that must always hold
1. No two letters on the sign come closer than the minimum, in any direction, even when they aren't
   next to each other in the word, or are on different lines.
2. Gap areas are exact, and count nothing that's more than the depth inside an open letter's mouth.
3. Every letter is on the board, inside all four margins, in the order of the wording.
4. Wording is refused only if it can't fit, and the width or height that I'm told it needs is the
   least that works. `--gap` and `--leading` never cause a refusal for size.
5. A line's gaps are even, less any word space or kern: none is left narrow while it could take room
   from a wider one.
6. The layout is full size, and shows the letters where the tables say they are.
7. No layout is saved with a letter whose strokes overlap, as README.md defines that. That includes
   a letter in which a hole runs along the edge of the solid polygon that it's in.
8. The check for overlaps changes no table, layout or refusal for wording whose letters don't
   overlap.
9. The lines match: no mean gap, less any word space or kern, is below the sign's gap, and a line is
   longer than that needs only if it couldn't take one more.
10. Lines never interlock: each one's lowest point is at least the minimum above the next one's
    highest.
11. A kern applies to just the pair that I named, wherever it comes on the sign.
12. The table's mean gaps and areas are the true ones, with any kern included.

## Other rules that a user would notice
- Each letter starts and ends at least a unit to the right of the one before, so a full stop never
  goes wholly under a T.
- A letter is only put where it could slide in from the right, so never inside or hooked into
  another.
- A word space is never squeezed, and counts toward the width that's needed. Spaces at either end of
  a line are ignored.
- Where letters that aren't neighbors hold each other apart, as in T.T, the kerns between them are
  added up. A total above zero is never squeezed. One below zero takes nothing from the minimum, or
  from a word space between them.
- A kern's number may have a plus sign or leading zeros. Only the ordinary space is refused in a
  pair, so one with a tab or a newline is just never used.
- Only a line feed starts a new line. A carriage return or a tab is refused as a letter that the
  font lacks.
- Letters that share no height have an area of 0, and are spaced by their bounding boxes.
- A spare unit goes to the narrowest gap, and to the leftmost of equals, so two like pairs may
  differ by a unit.
- A line of one letter has no gap, so it never limits the sign's gap.
- A baseline can be off the page, even at a negative distance, if a line's letters are all above or
  all below it.
- A letter's name is one Unicode character, and case matters. Wording with letters that the font
  lacks is refused, naming them all.
- A font is refused if a letter's name is a space or a control character, or is U+FFFE or U+FFFF,
  which an SVG can't hold.
- Only area decides whether a polygon is a hole, so a seam or a spike of no width may stick out, or
  lie along the edge of the polygon that the hole is in.
- An existing layout is replaced whole, or left alone if the wording is refused. `--out` can't be
  the font.
