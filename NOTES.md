# Notes

## Rules that must always hold
1. No two letters on the sign come closer than the minimum, in any direction, even when they aren't
   next to each other in the word. Lines never interlock: each one's lowest point is at least the
   minimum above the next one's highest.
2. The table's areas and mean gaps are the true ones, with any kern included. They're worked out
   exactly, and count nothing that's more than the depth inside an open letter's mouth.
3. Every letter is on the board, inside all four margins, in the order of the wording.
4. Wording is refused for size only if it can't fit, and the width or height that the refusal names
   is the least that works. `--gap` and `--leading` never cause such a refusal.
5. Gaps are even, less any word space or kern. Within a line, none is left narrow while it could
   take room from a wider one. Across the lines, no mean gap is below the sign's gap, and a line is
   longer than that needs only if it couldn't take one more unit in each gap.
6. The layout is full size, and shows the letters where the tables say they are.
7. No layout is saved with a letter whose strokes overlap, as README.md defines that.
8. A kern applies to just the pair that it names, wherever that comes on the sign.

## Other rules that a user would notice
- Where letters that aren't neighbors hold each other apart, as in T.T, and the kerns between them
  add up to less than zero, that takes nothing from a word space between them.
- A kern's number may have a plus sign or leading zeros. Only the ordinary space is refused in a
  pair, so one with a tab or a newline is just never used.
- Only a line feed starts a new line. A carriage return or a tab is refused as a letter that the
  font lacks.
- Letters that share no height have an area of 0, and are spaced by their bounding boxes.
- A line of one letter has no gap, so it never limits the sign's gap.
- A baseline can be off the page, even at a negative distance, if a line's letters are all above or
  all below it.
- A letter's name is one Unicode character, and case matters. A font is refused if a name is a space
  or a control character, or is U+FFFE or U+FFFF, which an SVG can't hold.
- Only area decides whether a polygon is a hole, so a seam or a spike of no width may stick out, or
  lie along the edge of the polygon that the hole is in.
