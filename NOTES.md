# Notes

## Open questions about the spec
- **What should overlapping polygons in one letter mean?** The overlap is drawn as a hole, with no
  warning, but the letter is spaced as if it were solid. So an E made of four overlapping bars has
  three pieces missing from its stem, and a polygon that's given twice isn't filled at all. The
  alternatives are to refuse such a font, or to merge the polygons.

## Rules that must always hold
1. No two letters come closer than the minimum, in any direction, even when they aren't next to
   each other in the word.
2. Gap areas are exact, and count nothing that's more than the depth inside an open letter's mouth.
3. Every letter is on the board, inside the margins, in the order of the wording.
4. Wording is refused only if it can't fit, and the width that I'm told it needs is the least that
   works.
5. The gaps are even: none is left narrow while it could take room from a wider one.
6. The layout is full size, and shows the letters where the table says they are.

## Other rules that a user would notice
- Each letter starts and ends at least a unit to the right of the one before, so a full stop never
  goes wholly under a T.
- A letter is only put where it could slide in from the right, so never inside or hooked into
  another.
- A word space is never squeezed, and counts toward the width that's needed. Spaces at either end of
  the wording are ignored.
- Letters that share no height have an area of 0, and are spaced by their bounding boxes.
- A spare unit goes to the narrowest gap, and to the leftmost of equals, so two like pairs may
  differ by a unit.
- A single letter is centered, rounding to the left.
- The SVG's page is as wide as the board, and as high as the letters plus a margin above and below.
- A letter's name is one Unicode character, and case matters. Wording with letters that the font
  lacks is refused, naming them all.
- A font is refused if a letter's name is a space or a control character, or is U+FFFE or U+FFFF,
  which an SVG can't hold.
- An existing layout is replaced whole, or left alone if the wording is refused. `--out` can't be
  the font.
