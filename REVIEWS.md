# Reviews

## 2027-01-09, at 3396ea8

**No bug found.**

### What was tried
- About 35,000 random signs with kerns, in the sample font and three DejaVu faces turned into
  polygons. A separate checker read the table and the SVG, and checked the minimum, the margins,
  each gap's Space, the shared heights and, by sampling, the mean gaps. Each sign was refused on a
  board one unit narrower, or one unit lower, than its refusals named. The 24 given cases pass too.
- Kerns on pairs such as `--`, `-o`, `==` and `é😀`, 27 odd values, and kerns beside word spaces and
  tucked marks.
- Fonts that were cut short, doubled or piped in, or had a letter twice. `--out` as a link to the
  font, a link to a layout, a folder and standard output. Eight runs saving to one file at once.
- 2,000 letters with 961 kerns, on tight and wide boards, which took under 4 s.

### For the owner to decide
These follow the rules as they're written, but could surprise you. Each uses fonts/block.json unless
it says otherwise.

1. **A negative kern can do nothing at all, with no warning.**
   `"BILL'S" --width 700 --minimum 5 --gap 25 --kern "L'=-15"` shows -15 under Space, but the mean
   gap is 26.50 with or without it. The apostrophe has to end to the right of the L's foot. So it's
   the letters' order that stops it, and the smaller `--minimum` that NOTES.md suggests doesn't
   help. Should a kern that's cut short be reported, or be allowed to tuck a mark further in?
2. **A negative kern doesn't lower the width that's needed,** though the ticket says that a kern
   counts toward it. `HILL --margin 30 --minimum 5` needs 271, with or without `--kern HI=-20`, and
   291 with `--kern HI=20 --kern IL=-20`. Less would break the minimum. This is the open question in
   NOTES.md.
3. **A negative kern can widen the next gap.** In `T.T --width 700 --minimum 5 --gap 20`, the mean
   gaps are 23 and 22. With `--kern T.=-10` they're 18 and 27, since the two Ts are already at the
   minimum. So the named pair closes by 5, and a pair that wasn't named opens by 5.
4. **Opposite loops still reach the cutter.** A + that's drawn as the one polygon
   `[[0,40],[40,40],[40,100],[60,100],[60,0],[40,0],[40,40],[100,40],[100,60],[0,60]]` is accepted,
   and has a 20 by 20 hole in its middle. You've accepted this limit, and README.md gives it.
5. **Very large jobs take minutes.** `T.` repeated to 5,000 letters on its tightest board took
   159 s, which README.md warns of. It doesn't warn of fine outlines with a large minimum: 94
   different letters, with about 1,500 corners in an S, took 136 s at a minimum of two thirds of
   their height. A 35-letter line in that font, at a minimum of a tenth, took about 3 s.
