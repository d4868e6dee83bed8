# signspace

Spaces sign letters by the exact area between their outlines, and fits one or more lines of them to
a board without letting any two come closer than a minimum. It saves a full-size SVG and prints a
spacing table for each line.

## Running it

    $ stet build -o tmp/signspace
    $ tmp/signspace fonts/block.json HAVANA --width 580 --margin 20 --minimum 5 -o tmp/havana.svg
    Width 580, margin 20, minimum 5, depth 19. One unit is 1 mm.

    Letter  Left  Right  Space  Height  Mean gap     Area  Exact area
    H         20     88
    A        110    194      0     100     35.69  3569.12  60675/17
    V        195    279      0     100     35.00  3500.00  3500
    A        280    364      0     100     35.00  3500.00  3500
    N        385    455      0     100     34.69  3469.12  58975/17
    A        476    560      0     100     34.69  3469.12  58975/17

    $ tmp/signspace fonts/block.json HAVANA --width 400 --margin 20 --minimum 5 -o tmp/havana.svg
    signspace: the wording needs a width of 473, but the board's is 400

All lengths are whole numbers of the font's units.

| Option | Meaning | Default |
|-|-|-|
| `--width` | The board's width | required |
| `--height` | The board's height | the lettering and two margins |
| `-o`, `--out` | Where to save the SVG | required |
| `--margin` | Room at each of the four edges | 0 |
| `--minimum` | The least distance between any two letters, in any direction | 1 |
| `--depth` | How far to look into an open letter such as C, from the tip of its shorter arm. A gap also counts as at most this much wider than its narrowest | 1/6 of the font's tallest letter |
| `--space` | Extra room for each space in the wording | 1/3 of the font's tallest letter |
| `--gap` | The mean gap that you want, from 0 up. It's tightened if a line wouldn't fit | as wide as the board allows |
| `--align` | Where a shorter line or a single letter goes: `left`, `center` or `right` | `center` |
| `--leading` | The distance that you want between baselines, from 1 up | 4/3 of the font's tallest letter |
| `--kern` | `PAIR=N` gives that pair's gap N more units. It can be given several times | none |

It exits with 1 if the wording can't fit, 2 for a bad option, font or wording, and 3 if a file
can't be read or written. If it's the table that can't be printed, the new layout has been saved
already.

Wording that starts with a hyphen goes after `--`, which comes after all the options:

    $ tmp/signspace fonts/block.json --width 300 -o tmp/a.svg -- -A-

The default depth, word space and leading change when a taller letter is added to the font, even if
the sign doesn't use it. So a repeat order should give `--depth`, `--space` and `--leading`.

The depth doesn't limit tucking under or over one arm, so a full stop goes under a T, or a hyphen
over an L's foot, whatever the depth.

The wording can be any length, but the command is meant for up to about 2,000 letters, and slows
down sharply beyond that. Each line's letters are measured afresh, so ten lines take about as long
as ten runs. Very fine outlines are slow with a very large minimum.

## Several lines

A newline in the wording starts a new line. Lines with no letters are dropped, and spaces at a
line's ends are ignored.

    $ tmp/signspace fonts/block.json 'HAVANA
    CAFE' --width 560 --margin 30 --minimum 5 --gap 35 -o tmp/cafe.svg
    Width 560, height 312, margin 30, minimum 5, depth 19. One unit is 1 mm.

    Line 1, baseline 130.
    Letter  Left  Right  Space  Height  Mean gap     Area  Exact area
    H         30     98
    A        112    196      0     100     27.69  2769.12  47075/17
    V        189    273      0     100     27.00  2700.00  2700
    A        266    350      0     100     27.00  2700.00  2700
    N        363    433      0     100     26.69  2669.12  45375/17
    A        446    530      0     100     26.69  2669.12  45375/17

    Line 2, baseline 282.
    Letter  Left  Right  Space  Height  Mean gap     Area  Exact area
    C        130    196
    A        206    290      0     100     26.40  2639.52  65988/25
    F        303    359      0     100     26.69  2669.12  45375/17
    E        372    430      0     100     26.88  2688.00  2688

**Across.** The sign's gap is the largest whole number, up to `--gap`, that every line can give all
of its mean gaps, less any word space or kern, and still fit between the margins. So a long line
tightens the others, even to below zero. Above, it's 26. Each line is as short as that gap allows,
and is spaced evenly within that length. But unless the sign's gap is `--gap`, a line that couldn't
take one more runs from margin to margin. Centering rounds to the left.

**Down.** There's one leading throughout. Each line's lowest point is at least the minimum above the
next line's highest, so a leading that's too small for that is raised. If the lettering and its
margins would be higher than `--height`, the leading is lowered just enough, but never below that
least one. The lettering is centered on the board by its highest and lowest points, with any odd
unit below.

**Refusals** come in this order: missing letters, overlapping strokes, the width, the height. A
letter is named once for the whole wording, and the width is the most that any line needs. A
refusal prints no table, and leaves any layout alone. `--gap` and `--leading` never cause one for
size.

    signspace: the wording needs a height of 261, but the board's is 260

## Kerning a pair by hand

    $ tmp/signspace fonts/block.json "MARY'S" --width 700 --margin 30 --minimum 5 --gap 35 \
        --kern "Y'=-15" --kern "'S=-18" -o tmp/marys.svg
    Width 700, margin 30, minimum 5, depth 19. One unit is 1 mm.

    Letter  Left  Right  Space  Height  Mean gap     Area  Exact area
    M        114    202
    A        224    308      0     100     35.69  3569.12  60675/17
    R        330    398      0     100     35.69  3569.12  60675/17
    Y        408    486      0     100     35.83  3582.89  1202270908/335559
    '        496    512    -15      32     20.02   640.69  373520/583
    S        524    586    -18      32     17.50   560.00  560

The value's first two characters are the pair, and either may be `=` or `-`. Then comes `=`, and a
whole number from -100,000,000 to 100,000,000. Wherever those two letters stand side by side on a
line, in that order and with no space between them, their gap gets that many more units. Like a word
space, a kern comes on top of an even gap, and counts toward the line's length.

**A negative kern stops at the minimum,** and never changes the letters' order. The table still
shows the kern that you gave, beside the true mean gap. The width that a refusal names already has
every letter as close as it may go, so positive kerns add to it, but negative ones never bring it
below that of the unkerned wording.

Closing up one pair can open the next. In T.T, if the two Ts are already at the minimum, a kern that
moves the full stop toward the first moves it away from the second.

A pair that the wording doesn't use is ignored, even if the font lacks its letters. A value of any
other form, a number out of range, a pair with a space and a pair that's given twice are bad
options.

## The table

**Left** and **Right** are a letter's edges, measured from the board's left edge. The other columns
describe the gap before it. **Height** is how much height the two letters share, and **Area** is the
area between them over that height, as far as the depth. **Mean gap** is the area divided by the
height. That's what is evened out, after taking off the **Space**, which is any word space or kern.
Less that, mean gaps come within one unit of each other, unless the minimum or the letters' order
holds one open. **Exact area** is the area before rounding. An area can be below zero, where a tight
board or a kern pushes a letter past the depth into an open one.

With several lines or with `--height`, the heading gives the page's height, and each line's table
has a title with its **baseline**, measured down from the page's top.

## Fonts

fonts/block.json has capitals that are 100 mm high. Your own font looks like this:

    {
      "mm_per_unit": 0.5,
      "letters": {
        "L": [[[0,0], [60,0], [60,20], [20,20], [20,100], [0,100]]],
        "O": [[[0,0], [70,0], [70,100], [0,100]], [[20,20], [50,20], [50,80], [20,80]]]
      }
    }

A letter is a list of polygons, and a polygon inside another is a hole. A corner is `[x, y]` in
whole units, with y running up from the baseline. `mm_per_unit` is 1 if it's left out, and has at
most six decimal places. For finer positions, draw in smaller units. Coordinates, and lengths other
than the board's, can be up to 100,000,000.

### Strokes can't overlap

An overlap would be cut as a hole, so wording that uses such a letter is refused, with exit code 2,
and any existing layout is left alone. Nothing is merged for you.

    signspace: strokes overlap in "X", "E": merge them into one outline

A letter's strokes overlap if any of these is so:
- Two of its polygons share some area, however little, and neither is a hole in the other. A hole
  lies wholly inside the other polygon, and is smaller. So two polygons that cover just the same
  area overlap.
- One polygon goes round some area more than once.
- A hole in a solid polygon runs along that polygon's edge for any length, however short. A polygon
  is *solid* if it lies inside none of the letter's others, or inside an even number of them, as an
  island does. Its edge is where its area ends, so a seam of no width isn't one. Such a hole could
  be a leftover bar or a notch, so delete the bar, or draw the notch as part of the outline.

Other touching isn't overlapping. Bars may meet along a side or at a corner. A hole may touch the
edge at points, or share a side with another hole. It may hold an island, which may run along the
hole's edge, as the bar of a Θ does. A polygon can be drawn either way round. An O can be one
polygon with a seam, if its inner loop runs the opposite way to its outer one.

That leaves two limits. Two loops of one polygon cancel out where they run opposite ways. So a +
that's drawn as one polygon, with one bar clockwise and the other anticlockwise, is accepted, and is
cut with a hole in its middle. And a line of no width is spaced as part of its letter. So a C that's
drawn as one polygon, with such a line across its mouth, is accepted, and is spaced as if closed.

Letters that the font lacks are reported ahead of this, and this ahead of a board that's too narrow.
Letters that the wording doesn't use aren't checked.

## What's proved, and what's tested

The proofs run from the font's polygons and the wording's lines to each letter's position. They hold
for every run that gives a layout or a refusal. Three jobs that these rules rely on are only tested:
reading the input, measuring each gap's area and mean, and writing the results into the SVG, the
tables and the refusals.

**Proved**
- A letter keeps the shape it was drawn in. The outline that's spaced is that shape, and its width
  runs from its leftmost corner to its rightmost.
- Each line has the font's letter for each one that was typed on it, in order, and all of its inner
  spaces. It's fitted by the width, height, margin, minimum, word space, gap and alignment that were
  given.
- Each gap is spaced with the kern that was given for its own two letters, in that order, on every
  line. A gap with a space in it, or whose pair wasn't named, has none. A negative kern may close
  its gap by less than was asked, or not at all, since the next two rules come first.
- No point on or inside a letter is closer than the minimum to any point on or inside another,
  whether or not they're neighbors, and whatever the kerns. Each letter could slide into its line
  from the right and keep that distance, so none is in another's hole or hooked into it. Every
  letter is wholly the minimum above all those on later lines.
- Every letter is inside all four margins, and starts and ends to the right of those before it on
  its line. Each line is aligned as was asked.
- Word spaces and positive kerns are never squeezed: they come on top of the room that the minimum
  and the letters' order need. Between letters that aren't neighbors, it's the total of the kerns
  that counts, if that's above zero.
- A line's gaps are even: within the line's length, no gap could be widened without cutting another
  down to the width that the first had, or less. Here and in the next rule, a gap's width is its
  mean gap less any word space or kern.
- The lines match: no gap is narrower than the sign's gap, which is the largest, up to `--gap`, that
  every line can take. Each line is as short as that allows. But unless the sign's gap is `--gap`, a
  line that couldn't take one more unit in each gap runs from margin to margin.
- A refusal for width names the least that works. That board and any wider one are wide enough. On a
  narrower one, no whole-number positions keep the rules above about distance, order, margins, word
  spaces and kerns.
- A refusal for height names the least that works, too. That board and any higher one are accepted.
  On a lower one, no single leading keeps the lines apart and inside the margins. The width is
  refused first, and `--gap` and `--leading` play no part in either refusal.
- The arithmetic that's used for areas rounds nothing.
- No letter in which an overlap is found is drawn. Only the wording's own letters are checked, after
  missing letters and before the board's size. Finding the overlaps is only tested.
- The layout is saved only if the wording fits and `--out` isn't the font. No other file is changed.
- The SVG and the tables are made from the same positions. A run that succeeds has written to
  `--out` and printed something. That these are the whole SVG and the tables is only tested.

**Only tested**

Most of these are compared exactly with a slow model, in src/model.tests and src/sign_model.tests,
on random jobs that run through the whole command. Half of the jobs have kerns.
- Areas, heights and mean gaps are those of the right region, between the right two letters, and go
  no further into an open letter than the depth that was given. They're compared on small letters,
  and with lengths up to their limits.
- The table and a refusal print the numbers that were worked out. The table's mean gaps and areas
  include any kern, and the SVG shows every corner where the table says, at full size. All are read
  back from the command's output, at small sizes and at the limits.
- An overlap is found in just the letters that have one, and the refusal names each once, in order.
  That's compared with a model of its own, in src/stroke_model.tests, on letters whose polygons
  cross, touch and nest, at small sizes and near the limits. That includes a hole that runs along a
  solid polygon's edge.
- What the SVG fills of a letter reaches as far as its polygons' area does, on all four sides.
- A spare unit goes to the leftmost of equal gaps.
- The leading is the one that was wanted, raised or lowered just enough, and the lettering is
  centered on the page.
- A missing letter is named once, in order, across all the lines.
- Reading the options and the font's JSON, refusing bad `--kern` values, and cutting the wording
  into lines.
- The default depth, word space and leading.
- A failed save leaves the old layout or the new one.
- Every run comes to an end.

**Checked at run time**

If one of these failed, the command would stop with an error, and not give a wrong answer.
- Overflow and indexes, which are tested with every length at its limit.
- Reducing a fraction leaves no remainder.
- The gaps were sorted into the right order for their turns at the spare room.
