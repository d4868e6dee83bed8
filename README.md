# signspace

Spaces a line of sign letters by the exact area between their outlines, and fits it to a board
without letting any two come closer than a minimum. It saves a full-size SVG and prints a spacing
table.

## Running it

    $ stet build -o tmp/signspace
    $ tmp/signspace fonts/block.json HAVANA --width 580 --margin 20 --minimum 5 -o tmp/havana.svg
    Width 580, margin 20, minimum 5, depth 19. One unit is 1 mm.

    Letter  Left  Right  Space  Height  Mean gap     Area  Exact area
    H         20     88
    A        110    194      0     100     35.69  3569.12  60675/17
    V        195    279      0     100     35.00  3500.00  3500
    A        280    364      0     100     35.00  3500.00  3500
    N        385    455      0     100     34.69  3469.12  58975/17
    A        476    560      0     100     34.69  3469.12  58975/17

    $ tmp/signspace fonts/block.json HAVANA --width 400 --margin 20 --minimum 5 -o tmp/havana.svg
    signspace: the wording needs a width of 473, but the board's is 400

All lengths are whole numbers of the font's units.

| Option | Meaning | Default |
|-|-|-|
| `--width` | The board's width | required |
| `-o`, `--out` | Where to save the SVG | required |
| `--margin` | Room at each end. The line fills the rest, so raise this to set it tighter | 0 |
| `--minimum` | The least distance between any two letters, in any direction | 1 |
| `--depth` | How far to look into an open letter such as C. At any height, a gap counts as at most this much wider than its narrowest | 1/6 of the font's tallest letter |
| `--space` | Extra room for each space in the wording | 1/3 of the font's tallest letter |

It exits with 1 if the wording can't fit, 2 for a bad option, font or wording, and 3 if a file
can't be read or written.

## The table

**Left** and **Right** are a letter's edges, measured from the board's left edge. The other columns
describe the gap before it. **Height** is how much height the two letters share, and **Area** is the
area between them over that height. **Mean gap** is the area divided by the height. That's what is
evened out, after taking off any word **Space**. Mean gaps come within one unit of each other,
unless the minimum or the letters' order holds one open. **Exact area** is the area before rounding.

## Fonts

fonts/block.json has capitals that are 100 mm high. Your own font looks like this:

    {
      "mm_per_unit": 0.5,
      "letters": {
        "L": [[[0,0], [60,0], [60,20], [20,20], [20,100], [0,100]]],
        "O": [[[0,0], [70,0], [70,100], [0,100]], [[20,20], [50,20], [50,80], [20,80]]]
      }
    }

A letter is a list of polygons, and a polygon inside another is a hole. A corner is `[x, y]` in
whole units, with y running up from the baseline. `mm_per_unit` is 1 if it's left out. For finer
positions, draw in smaller units. Coordinates, and lengths other than the board's, can be up to
100,000,000.

## What's proved, and what's tested

Proved, for every run that gives a layout or a refusal:
- No point on a letter's outline is closer than the minimum to any point on another's, whether or
  not they're neighbors.
- Every letter is inside the margins, and starts and ends to the right of those before it.
- The width that a refusal names is exact: that board and any wider one are accepted, and any
  narrower one is refused.
- Given how near each two letters may stand, no arrangement is narrower than that width.
- Adding, subtracting, multiplying, dividing and comparing fractions rounds nothing. That reducing
  one leaves no remainder is checked on every call.
- The layout is saved only after the wording has been found to fit.

Only tested:
- Areas are those of the right region. They're compared exactly with a separate model's, on
  generated letters.
- Two letters can't stand a unit nearer than the program allows.
- The gaps are even: no unit could move from one gap to another that's more than a unit narrower.
- Reading a font into edges and widths, looking up the wording, and writing the table and the SVG.

Overflow and indexes are checked at run time, and tested with every length at its limit.
