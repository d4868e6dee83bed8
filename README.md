# signspace

signspace is a command for sign makers. You give it letters drawn as polygons, the wording and the
width of a board. It spaces the letters so that they look even, saves a full-size SVG for the
cutter, and prints a table of where each letter goes.

Letters that are set at equal distances look uneven, because a pair like A and V leaves more empty
space than H and N. So signspace measures the exact area between the outlines, and evens that out.

## Making a sign

Build the command in this folder. The sample font, fonts/block.json, has capitals that are 100 mm
high. This sets two lines of it on a board that's 560 mm wide, with 30 mm clear at each edge and at
least 5 mm between any two letters.

    $ stet build -o tmp/signspace
    $ tmp/signspace fonts/block.json 'HAVANA
    CAFE' --width 560 --margin 30 --minimum 5 -o tmp/cafe.svg
    Width 560, height 312, margin 30, minimum 5, depth 19. One unit is 1 mm.

    Line 1, baseline 130.
    Letter  Left  Right  Space  Height  Mean gap     Area  Exact area
    H         30     98
    A        112    196      0     100     27.69  2769.12  47075/17
    V        189    273      0     100     27.00  2700.00  2700
    A        266    350      0     100     27.00  2700.00  2700
    N        363    433      0     100     26.69  2669.12  45375/17
    A        446    530      0     100     26.69  2669.12  45375/17

    Line 2, baseline 282.
    Letter  Left  Right  Space  Height  Mean gap     Area  Exact area
    C        130    196
    A        206    290      0     100     26.40  2639.52  65988/25
    F        303    359      0     100     26.69  2669.12  45375/17
    E        372    430      0     100     26.88  2688.00  2688

The layout is now in tmp/cafe.svg. Its page is 560 by 312 mm, and holds nothing but the letters.
The V starts before the first A ends, so the gap between them has about the same area as the rest.

## Four words that you'll need

- The **mean gap** of two neighbors is the area between their facing outlines, divided by the height
  that they share. It's the average width of the gap, and it's what signspace evens out.
- The **depth** is how far signspace looks into an open letter, so that the whole inside of a C
  doesn't count as gap. It's measured from the tip of the letter's shorter arm. At any height, a gap
  also counts as at most the depth wider than it is at its narrowest.
- The **leading** is the distance from one line's baseline to the next. A baseline is the level that
  a line's letters stand on.
- A **kern** is room that you add to the gap between one pair of letters, or take from it, by hand.

## Reading the table

**Left** and **Right** are a letter's edges, measured from the board's left edge. The other columns
describe the gap before that letter. **Space** is the extra room that was asked for there, which is
a *word space* for each space in the wording, or else the kern as you gave it. **Height** is the
height that the two letters share, and **Area** is the area between them over that height, as far as
the depth. **Exact area** is the same before rounding. The area and the **Mean gap** are the true
ones, so they include any word space or kern. They can be below zero, where a tight board or a kern
pushes a letter past the depth into an open one.

With several lines or with `--height`, the heading gives the page's height, and each table has a
title that gives its line's baseline, measured down from the page's top.

## Options

The command takes the font, the wording and these options. All lengths are whole numbers of the
font's units.

| Option | Meaning | Default |
|-|-|-|
| `--width` | The board's width | required |
| `-o`, `--out` | Where to save the SVG | required |
| `--height` | The board's height | the lettering and two margins |
| `--margin` | The room to leave at each of the four edges | 0 |
| `--minimum` | The least distance between any two letters | 1 |
| `--gap` | The mean gap that you want | as wide as the board allows |
| `--align` | Where a shorter line or a single letter goes: `left`, `center` or `right` | `center` |
| `--depth` | The depth | 1/6 of the font's tallest letter |
| `--space` | The word space | 1/3 of the font's tallest letter |
| `--leading` | The leading that you want | 4/3 of the font's tallest letter |
| `--kern` | A kern, as `PAIR=N`. It can be given several times | none |

The defaults for `--depth`, `--space` and `--leading` change when a taller letter is added to the
font, even if the sign doesn't use it. So give those three for a repeat order.

A newline in the wording starts a new line. Lines with no letters are dropped, and spaces at a
line's ends are ignored. Wording that starts with a hyphen goes after `--`, which comes after all
the options:

    $ tmp/signspace fonts/block.json --width 300 -o tmp/a.svg -- -A-
    Width 300, margin 0, minimum 1, depth 19. One unit is 1 mm.

    Letter  Left  Right  Space  Height  Mean gap     Area  Exact area
    -          0     34
    A        108    192      0      16     88.96  1423.36  35584/25
    -        266    300      0      16     88.96  1423.36  35584/25

## How the letters are placed

**Letters keep apart.** No point on or inside a letter is closer than the minimum to any point on or
inside another, in any direction, whether or not they're neighbors. A letter only stands where it
could slide in from the right and keep that distance, so it's never in another's hole or hooked into
it.

**Letters keep their order and the margins.** Each letter starts and ends at least a unit to the
right of those before it on its line, so a full stop never goes wholly under a T. Every letter is
inside all four margins.

**Added room is never squeezed.** Word spaces and positive kerns come on top of the room that the
minimum and the order need. Between letters that aren't neighbors, it's the total of the kerns that
counts, if that's above zero.

**A line's gaps are even.** Here and in the next rule, a gap's width is its mean gap less any word
space or kern, so those come on top of an even gap and count toward the line's length. Within that
length, no gap could be widened without cutting another down to the width that the first had, or
less. So the widths come within one unit of each other, unless the minimum or the order holds a gap
open. A spare unit goes to the narrowest gap, and to the leftmost of equals, so two like pairs may
differ by a unit.

**The lines match.** The *sign's gap* is the largest whole width, up to `--gap`, that every line can
give all of its gaps and still fit between the margins. It's 26 in the sign above. So a long line
tightens the others, even to below zero. Each line is as short as the sign's gap allows. But unless
the sign's gap is `--gap`, a line that couldn't take one more unit in each gap runs from margin to
margin. Each line is then aligned as you asked, and centering rounds to the left.

**The lines keep apart.** Each line's lowest point is at least the minimum above the highest point
of every later line.

**There's one leading throughout.** If the one that you want is too small to keep the lines apart,
it's raised just enough. If the lettering and its margins would be higher than `--height`, it's
lowered just enough, but never below that least one. The lettering is centered on the board by its
highest and lowest points, with any odd unit below.

## Kerning a pair by hand

This closes up the gaps on both sides of an apostrophe.

    $ tmp/signspace fonts/block.json "MARY'S" --width 700 --margin 30 --minimum 5 --gap 35 \
        --kern "Y'=-15" --kern "'S=-18" -o tmp/marys.svg
    Width 700, margin 30, minimum 5, depth 19. One unit is 1 mm.

    Letter  Left  Right  Space  Height  Mean gap     Area  Exact area
    M        114    202
    A        224    308      0     100     35.69  3569.12  60675/17
    R        330    398      0     100     35.69  3569.12  60675/17
    Y        408    486      0     100     35.83  3582.89  1202270908/335559
    '        496    512    -15      32     20.02   640.69  373520/583
    S        524    586    -18      32     17.50   560.00  560

The value's first two characters are the pair, and either may be `=` or `-`. Then comes `=`, and a
whole number. A value of any other form, a pair with a space in it and a pair that's given twice are
bad options.

A kern applies wherever its two letters stand side by side on a line, in that order and with no
space between them. A pair that the wording doesn't use is ignored, even if the font lacks its
letters.

A negative kern stops where the minimum or the letters' order would be broken, so it may close its
gap by less than you asked, or not at all. Closing up one pair can also open the next. In T.T, if
the two Ts are already at the minimum, a kern that moves the full stop toward the first moves it
away from the second.

## Drawing your own font

A font is a JSON file like this:

    {
      "mm_per_unit": 0.5,
      "letters": {
        "L": [[[0,0], [60,0], [60,20], [20,20], [20,100], [0,100]]],
        "O": [[[0,0], [70,0], [70,100], [0,100]], [[20,20], [50,20], [50,80], [20,80]]]
      }
    }

A letter is a list of polygons, each of which can be drawn either way round. A polygon that lies
wholly inside another, and is smaller, is a hole in it. A corner is `[x, y]` in whole units, with y
running up from the baseline. `mm_per_unit` is the size of a unit, and is 1 if it's left out. For
finer positions, draw in smaller units.

### Strokes can't overlap

An overlap would be cut as a hole, and nothing is merged for you. So wording that uses a letter
whose strokes overlap is refused. Letters that the wording doesn't use aren't checked.

    signspace: strokes overlap in "X", "E": merge them into one outline

A letter's strokes overlap if any of these is so:
- Two of its polygons share some area, however little, and neither is a hole in the other. So two
  polygons that cover just the same area overlap.
- One polygon goes round some area more than once.
- A hole in a solid polygon runs along that polygon's edge for any length, however short. A polygon
  is *solid* if it lies inside none of the letter's others, or inside an even number of them, as an
  island in a hole does. Its edge is where its area ends, so a seam of no width isn't one. Such a
  hole could be a leftover bar or a notch, so delete the bar, or draw the notch as part of the
  outline.

Other touching isn't overlapping. Bars may meet along a side or at a corner. A hole may touch the
edge at points, or share a side with another hole. It may hold an island, which may run along the
hole's edge, as the bar of a Θ does. An O can be one polygon with a seam, if its inner loop runs the
opposite way to its outer one.

## When a sign is refused

A refusal prints no table, and leaves any earlier layout alone.

    $ tmp/signspace fonts/block.json HAVANA --width 400 --margin 20 --minimum 5 -o tmp/havana.svg
    signspace: the wording needs a width of 473, but the board's is 400

Wording is checked for these faults in this order, and the first that's found is reported.
1. The font lacks some of its letters.
2. Some of its letters have strokes that overlap.
3. The board is too narrow.
4. The board is too low.

The first two name each such letter once, in order, for the whole wording. The last two name the
least size that works for every line, and `--gap` and `--leading` play no part in them. That width
already has every letter as close as it may go, so positive kerns add to it, but negative ones never
bring it below that of the unkerned wording.

| Exit code | Meaning |
|-|-|
| 1 | The wording can't fit on the board. |
| 2 | An option, the font or the wording is bad, as with a missing letter or an overlap, or `--out` is the font itself. |
| 3 | A file can't be read or written. |

A layout is replaced whole, so a save that fails leaves the old one or the new one. If it's the
table that can't be printed, the exit code is 3, but the new layout has been saved already.

## Limits

- Coordinates and kerns run from -100,000,000 to 100,000,000. The board's width and height run from
  1 to 50,000,000,000,000. Other lengths run up to 100,000,000, from 1 for `--minimum` and
  `--leading`, and from 0 for the rest. A number outside its range is refused.
- `mm_per_unit` is above 0 and at most 1,000, with at most six decimal places.
- The wording can be any length, but the command is meant for up to about 2,000 letters, and slows
  down sharply beyond that. Each line's letters are measured afresh, so ten lines take about as long
  as ten runs.
- Very fine outlines are slow with a very large minimum.
- The depth doesn't limit tucking under or over one arm. So a full stop goes under a T, or a hyphen
  over an L's foot, whatever the depth.
- Two loops of one polygon cancel out where they run opposite ways. So a + that's drawn as one
  polygon, with one bar clockwise and the other anticlockwise, is accepted, and is cut with a hole
  in its middle.
- A line of no width is spaced as part of its letter. So a C that's drawn as one polygon, with such
  a line across its mouth, is accepted, and is spaced as if closed.

## What's proved, and what's only tested

`stet prove --thorough` checks the proofs, and `stet test --thorough --scripts` runs the tests.

The proofs run from the font's polygons and the wording's lines to each letter's position, and hold
for every run that gives a layout or a refusal. They rely on three jobs that are only tested:
reading the input, measuring each gap's area and mean, and writing out the results.

### Proved
- A letter keeps the shape it was drawn in. The outline that's spaced is that shape, and its width
  runs from its leftmost corner to its rightmost.
- Each line has the font's letter for each one that was typed on it, in order, and all of its inner
  spaces. It's fitted by the width, height, margin, minimum, word space, gap and alignment that were
  given.
- Each gap is spaced with the kern that was given for its own two letters, or with none if no kern
  applies.
- The first six rules in [How the letters are placed](#how-the-letters-are-placed) hold, whatever
  the kerns: letters keep apart, they keep their order and the margins, added room is never
  squeezed, a line's gaps are even, the lines match and the lines keep apart. For even gaps, what's
  proved is that none could be widened without such a cut in another.
- A refusal for width names the least that works. That board and any wider one are wide enough. On a
  narrower one, no whole-number positions keep the first three of those rules.
- A refusal for height names the least that works, too. That board and any higher one are accepted.
  On a lower one, no single leading keeps the lines apart and inside the margins.
- The faults in wording are checked in the order that's given above, and `--gap` and `--leading`
  change no refusal for size.
- The arithmetic that's used for areas rounds nothing.
- No letter in which an overlap is found is drawn, and only the wording's own letters are checked.
- The layout is saved only if the wording fits and `--out` isn't the font. No other file is changed.
- The SVG and the tables are made from the same positions. A run that succeeds has written to
  `--out` and printed something.

### Only tested

Most of these are compared exactly with a slow model, in src/model.tests and src/sign_model.tests,
on random jobs that src/end_to_end/random_signs.tests runs through the whole command. Half of the
jobs have kerns.
- Areas, heights and mean gaps are those of the right region, between the right two letters, and
  keep to the depth that was given. They're compared on small letters, and with lengths up to their
  limits.
- The whole SVG is saved, and the tables and refusals print the numbers that were worked out. The
  SVG shows every corner where the table says, at full size. All are read back from the command's
  output, at small sizes and at the limits.
- An overlap is found in just the letters that have one. That's compared with a model of its own, in
  src/stroke_model.tests, on letters whose polygons cross, touch and nest, at small sizes and near
  the limits.
- What the SVG fills of a letter reaches as far as its polygons' area does, on all four sides.
- Ties for a spare unit are settled as the rule about even gaps says.
- The leading is chosen, and the lettering is centered on the page, as the rule about leading says.
- A refusal names the right missing or overlapping letters, in the right order.
- The options and the font's JSON are read correctly, bad `--kern` values are refused, and the
  wording is cut into lines at its newlines.
- The depth, the word space and the leading have the right defaults.
- A layout is replaced whole, even if the save fails.
- Every run comes to an end.

### Checked at run time

If one of these checks failed, the command would stop with an error, and not give a wrong answer.
- No number overflows, and no index is out of range. That's tested with every length at its limit.
- Reducing a fraction leaves no remainder.
- The gaps were sorted into the right order for their turns at the spare room.
