# signspace

Spaces a line of sign letters by the exact area between their outlines, and fits it to a board
without letting any two come closer than a minimum. It saves a full-size SVG and prints a spacing
table.

## Running it

    $ stet build -o tmp/signspace
    $ tmp/signspace fonts/block.json HAVANA --width 580 --margin 20 --minimum 5 -o tmp/havana.svg
    Width 580, margin 20, minimum 5, depth 19. One unit is 1 mm.

    Letter  Left  Right  Space  Height  Mean gap     Area  Exact area
    H         20     88
    A        110    194      0     100     35.69  3569.12  60675/17
    V        195    279      0     100     35.00  3500.00  3500
    A        280    364      0     100     35.00  3500.00  3500
    N        385    455      0     100     34.69  3469.12  58975/17
    A        476    560      0     100     34.69  3469.12  58975/17

    $ tmp/signspace fonts/block.json HAVANA --width 400 --margin 20 --minimum 5 -o tmp/havana.svg
    signspace: the wording needs a width of 473, but the board's is 400

All lengths are whole numbers of the font's units.

| Option | Meaning | Default |
|-|-|-|
| `--width` | The board's width | required |
| `-o`, `--out` | Where to save the SVG | required |
| `--margin` | Room at each end. The line fills the rest, so raise this to set it tighter | 0 |
| `--minimum` | The least distance between any two letters, in any direction | 1 |
| `--depth` | How far to look into an open letter such as C, from the tip of its shorter arm. A gap also counts as at most this much wider than its narrowest | 1/6 of the font's tallest letter |
| `--space` | Extra room for each space in the wording | 1/3 of the font's tallest letter |

It exits with 1 if the wording can't fit, 2 for a bad option, font or wording, and 3 if a file
can't be read or written.

The depth doesn't limit tucking under or over one arm, so a full stop goes under a T, or a hyphen
over an L's foot, whatever the depth.

The wording can be any length, but the command is meant for up to about 2,000 letters, and slows
down sharply beyond that.

## The table

**Left** and **Right** are a letter's edges, measured from the board's left edge. The other columns
describe the gap before it. **Height** is how much height the two letters share, and **Area** is the
area between them over that height, as far as the depth. **Mean gap** is the area divided by the
height. That's what is evened out, after taking off any word **Space**. Mean gaps come within one
unit of each other, unless the minimum or the letters' order holds one open. **Exact area** is the
area before rounding. An area can be below zero, where a tight board pushes a letter past the depth
into an open one.

## Fonts

fonts/block.json has capitals that are 100 mm high. Your own font looks like this:

    {
      "mm_per_unit": 0.5,
      "letters": {
        "L": [[[0,0], [60,0], [60,20], [20,20], [20,100], [0,100]]],
        "O": [[[0,0], [70,0], [70,100], [0,100]], [[20,20], [50,20], [50,80], [20,80]]]
      }
    }

A letter is a list of polygons, and a polygon inside another is a hole. A corner is `[x, y]` in
whole units, with y running up from the baseline. `mm_per_unit` is 1 if it's left out, and has at
most six decimal places. For finer positions, draw in smaller units. Coordinates, and lengths other
than the board's, can be up to 100,000,000.

### Strokes can't overlap

An overlap would be cut as a hole, so wording that uses such a letter is refused, with exit code 2,
and any existing layout is left alone. Nothing is merged for you.

    signspace: strokes overlap in "X", "E": merge them into one outline

A letter's strokes overlap if either of these is so:
- Two of its polygons share some area, however little, and neither is a hole in the other. A hole
  lies wholly inside the other polygon, touching its outline or not, and is smaller. So two polygons
  that cover just the same area overlap.
- One polygon goes round some area more than once.

Touching isn't overlapping. Bars may meet along a side or at a corner, and a hole may hold an
island. A polygon can be drawn either way round. An O can be one polygon with a seam, if its inner
loop runs the opposite way to its outer one.

That leaves one limit: two loops of one polygon cancel out where they run opposite ways. So a +
that's drawn as one polygon, with one bar clockwise and the other anticlockwise, is accepted, and is
cut with a hole in its middle.

Letters that the font lacks are reported ahead of this, and this ahead of a board that's too narrow.
Letters that the wording doesn't use aren't checked.

## What's proved, and what's tested

The proofs run from the font's polygons and the typed wording to each letter's position. They hold
for every run that gives a layout or a refusal.

**Proved**
- A letter keeps the shape it was drawn in. The edges that are measured are the sides of the
  polygons that are drawn, and its width runs from its leftmost corner to its rightmost.
- The line has the font's letter for each one in the wording, in order, and all of its inner spaces.
  It's fitted by the width, margin, minimum and word space that were given.
- No point on or inside a letter is closer than the minimum to any point on or inside another,
  whether or not they're neighbors. Each letter could slide in from the right and keep that
  distance, so none is in another's hole or hooked into it.
- Every letter is inside the margins, and starts and ends to the right of those before it. The line
  runs from margin to margin, and a single letter is centered.
- No word space is squeezed: with the spaces taken out, the letters would still keep their distance
  and their order.
- The width that a refusal names is exact. That board and any wider one are accepted, and on a
  narrower one no whole-number positions keep the rules above about distance, order, margins and
  word spaces.
- The gaps are even, by their measured mean widths less any word space. Any other way to fit the
  letters that widens one gap cuts another down to that gap's width or less. Measuring the widths
  is only tested.
- Adding, subtracting, multiplying, dividing and comparing fractions rounds nothing.
- No letter in which an overlap is found is drawn, and only the wording's own letters can get it
  refused for one. They're checked once none is missing, and before the board's width is. Finding
  the overlaps is only tested.
- The layout is saved only after the wording has been found to fit and `--out` has been found not to
  be the font. No other file is changed.
- A run that succeeds has saved a layout and printed a table, and both are made from the same
  positions.

**Only tested**

Most of these are compared exactly with a slow model, in src/model.tests, on random jobs that run
through the whole command.
- Areas, heights and mean gaps are those of the right region, between the right two letters, and go
  no further into an open letter than the depth that was given. They're compared on small letters,
  and with lengths up to their limits.
- The table and a refusal print the numbers that were worked out, and the SVG shows every corner
  where the table says, at full size. All are read back from the command's output, at small sizes
  and at the limits.
- An overlap is found in just the letters that have one, and the refusal names each once, in order.
  That's compared with a model of its own, in src/stroke_model.tests, on letters whose polygons
  cross, touch and nest, at small sizes and near the limits.
- A spare unit goes to the leftmost of equal gaps.
- Reading the options and the font's JSON, and the default depth and word space.
- A failed save leaves the old layout or the new one.
- Every run comes to an end.

**Checked at run time**

If one of these failed, the command would stop with an error, and not give a wrong answer.
- Overflow and indexes, which are tested with every length at its limit.
- Reducing a fraction leaves no remainder.
- The gaps were sorted into the right order for their turns at the spare room.
