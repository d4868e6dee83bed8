# Reviews

The owner has decided all the cases in the two reviews of 2027-01-09. The second review's first two
letters are now refused, and the other cases stay as the program has them.

## 2027-01-09, at 3396ea8

**No bug found.**

### What was tried
- About 35,000 random signs with kerns, in the sample font and three DejaVu faces turned into
  polygons. A separate checker read the table and the SVG, and checked the minimum, the margins,
  each gap's Space, the shared heights and, by sampling, the mean gaps. Each sign was refused on a
  board one unit narrower, or one unit lower, than its refusals named. The 24 given cases pass too.
- Kerns on pairs such as `--`, `-o`, `==` and `é😀`, 27 odd values, and kerns beside word spaces and
  tucked marks.
- Fonts that were cut short, doubled or piped in, or had a letter twice. `--out` as a link to the
  font, a link to a layout, a folder and standard output. Eight runs saving to one file at once.
- 2,000 letters with 961 kerns, on tight and wide boards, which took under 4 s.

### For the owner to decide
These follow the rules as they're written, but could surprise you. Each uses fonts/block.json unless
it says otherwise.

1. **A negative kern can do nothing at all, with no warning.**
   `"BILL'S" --width 700 --minimum 5 --gap 25 --kern "L'=-15"` shows -15 under Space, but the mean
   gap is 26.50 with or without it. The apostrophe has to end to the right of the L's foot. So it's
   the letters' order that stops it, and the smaller `--minimum` that NOTES.md suggests doesn't
   help. Should a kern that's cut short be reported, or be allowed to tuck a mark further in?
2. **A negative kern doesn't lower the width that's needed,** though the ticket says that a kern
   counts toward it. `HILL --margin 30 --minimum 5` needs 271, with or without `--kern HI=-20`, and
   291 with `--kern HI=20 --kern IL=-20`. Less would break the minimum. This is the open question in
   NOTES.md.
3. **A negative kern can widen the next gap.** In `T.T --width 700 --minimum 5 --gap 20`, the mean
   gaps are 23 and 22. With `--kern T.=-10` they're 18 and 27, since the two Ts are already at the
   minimum. So the named pair closes by 5, and a pair that wasn't named opens by 5.
4. **Opposite loops still reach the cutter.** A + that's drawn as the one polygon
   `[[0,40],[40,40],[40,100],[60,100],[60,0],[40,0],[40,40],[100,40],[100,60],[0,60]]` is accepted,
   and has a 20 by 20 hole in its middle. You've accepted this limit, and README.md gives it.
5. **Very large jobs take minutes.** `T.` repeated to 5,000 letters on its tightest board took
   159 s, which README.md warns of. It doesn't warn of fine outlines with a large minimum: 94
   different letters, with about 1,500 corners in an S, took 136 s at a minimum of two thirds of
   their height. A 35-letter line in that font, at a minimum of a tenth, took about 3 s.

## 2027-01-09, second review, at 95704c9

**No bug found.** The first review was mostly of kerns, so this one looked elsewhere.

### What was tried
- Overlaps: 120,000 random letters whose polygons cross, touch and nest, some at the largest
  coordinates. A separate exact checker refused just the same 64,582.
- About 7,700 random signs of up to four lines, in random fonts, with kerns and every option for
  spacing and size. Each exact area, shared height, baseline, height refusal and SVG corner matched
  a separate exact model. That model takes the depth to mean what the program does.
- About 40 ways to write a font's numbers and JSON, 25 odd names for letters, such as `&`, `"` and a
  combining accent, and odd option values. Each gave a well-formed SVG or a clear refusal.
- Saving: the font as `--out` by a hard link and by /dev/stdin, a write that fails part way, a
  dangling link, a named pipe and a name of 255 bytes. No font or earlier layout was damaged.
- Time: 2,000 letters of tucked marks or of prose on tight boards, 50 lines in a fine italic, and a
  letter of 400 round holes. None took over 5 s.

### For the owner to decide
These follow the rules as they're written, but could surprise you.

1. **A letter can be all holes, and is accepted.** This L has its merged outline, and also the two
   bars that it was merged from: `[[[0,0],[56,0],[56,16],[16,16],[16,100],[0,100]],
   [[0,0],[16,0],[16,100],[0,100]], [[16,0],[56,0],[56,16],[16,16]]]`. Each bar counts as a hole.
   `L --width 100` exits with 0 and a normal table, but the SVG fills nothing, like the doubled I
   that you asked to have refused. Should a letter with no area left be refused too?
2. **A hole that touches the outline is spaced as if it were closed.** Draw a C as a box with a hole
   along its right side: `[[[0,0],[66,0],[66,100],[0,100]], [[16,16],[66,16],[66,84],[16,84]]]`. It
   fills the same shape as a C of one polygon, but its mouth isn't measured. With the sample font's
   I and hyphen, `ICI --width 160` puts it at 47 rather than 52, and `C-` needs a width of 101
   rather than 67. The SVG also has a line of no width across the mouth, which a cutter may follow.
3. **Adding a tall letter to a font changes signs that don't use it,** since the default depth, word
   space and leading come from the font's tallest letter. Add a `|` that's 160 high to
   fonts/block.json, and set `TO LET` over `CALL` with `--width 600 --gap 35`. The page grows from
   252 to 313 high, and the word space from 38 to 53. So a repeat order may not match the first,
   unless you give those three options.
4. **A run that fails may still have replaced the layout.** If the table can't be printed, as with
   `> /dev/full`, it exits with 3 and says so, but the new SVG has been saved already.
