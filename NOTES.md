# Notes

## Open questions about the spec
- **Do two loops of one polygon cancel out if they run opposite ways?** They're taken to, since
  that's what makes an O with a seam acceptable. So a + drawn as one polygon, with one bar clockwise
  and the other anticlockwise, is accepted, and has a hole in its middle. And an O with a seam whose
  two loops run the same way is refused, though it would be drawn properly, since it goes round its
  middle twice. The alternative is to split a polygon at its seams, and judge the loops as separate
  polygons.

## Rules that must always hold
1. No two letters come closer than the minimum, in any direction, even when they aren't next to
   each other in the word.
2. Gap areas are exact, and count nothing that's more than the depth inside an open letter's mouth.
3. Every letter is on the board, inside the margins, in the order of the wording.
4. Wording is refused only if it can't fit, and the width that I'm told it needs is the least that
   works.
5. The gaps are even: none is left narrow while it could take room from a wider one.
6. The layout is full size, and shows the letters where the table says they are.
7. No layout is saved with a letter whose strokes overlap, as README.md defines that.
8. The check for overlaps changes no table, layout or refusal for wording whose letters don't
   overlap.

## Other rules that a user would notice
- Each letter starts and ends at least a unit to the right of the one before, so a full stop never
  goes wholly under a T.
- A letter is only put where it could slide in from the right, so never inside or hooked into
  another.
- A word space is never squeezed, and counts toward the width that's needed. Spaces at either end of
  the wording are ignored.
- Letters that share no height have an area of 0, and are spaced by their bounding boxes.
- A spare unit goes to the narrowest gap, and to the leftmost of equals, so two like pairs may
  differ by a unit.
- A single letter is centered, rounding to the left.
- The SVG's page is as wide as the board, and as high as the letters plus a margin above and below.
- A letter's name is one Unicode character, and case matters. Wording with letters that the font
  lacks is refused, naming them all.
- A font is refused if a letter's name is a space or a control character, or is U+FFFE or U+FFFF,
  which an SVG can't hold.
- Only area decides whether a polygon is a hole, so a seam or a spike of no width may stick out.
- An existing layout is replaced whole, or left alone if the wording is refused. `--out` can't be
  the font.
