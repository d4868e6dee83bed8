import random
import ./font
import ./jobs { Job, random_job }
import ./kerning
import ./model
import ./shapes { Scribble, are_too_close, font_of, small_font, spell }

const usual = Rules { margin: 0, minimum: 2, depth: 4, word_space: 5 }

fn positions(text: Str, board_width: Int, rules: Rules = usual) -> List<Int> {
  fit(spell(small_font(), text), rules, board_width).positions
}

test "A and V overlap, to leave the same area as upright letters" {
  layout = fit(spell(small_font(), "IIAVI"), Rules { ..usual, depth: 0 }, 33)
  expect layout.positions == [0, 5, 10, 18, 31]
  for i, measured in layout.gaps {
    expect "{measured.area(layout.positions[i + 1] - layout.positions[i])}" == "30"
  }
}

test "looking deeper into a C brings the next letter closer" {
  expect positions("CII", 34, Rules { ..usual, depth: 0 }) == [0, 20, 32]
  expect positions("CII", 34, Rules { ..usual, depth: 8 }) == [0, 18, 32]
}

test "two Ts keep their distance over a full stop" {
  expect positions("T.T", 22) == [0, 11, 12]
  expect positions("T.T", 21) fails TooWide { needed: 22 }
}

test "a word space is added to an even gap, and isn't squeezed" {
  expect positions("II I", 19) == [0, 6, 17]
  expect positions("II I", 14) fails TooWide { needed: 15 }
}

test "the margins count toward the width that's needed" {
  expect positions("II", 12, Rules { ..usual, margin: 3 }) == [3, 7]
  expect positions("II", 1, Rules { ..usual, margin: 3 }) fails TooWide { needed: 12 }
}

test "a single letter stays at the left margin until it's aligned" {
  expect positions("A", 21, Rules { ..usual, margin: 3 }) == [3]
  expect closed_up("A", 21, 0, :center) == [5]
  expect positions("A", 9) fails TooWide { needed: 10 }
}

test "letters that share no height keep their order, and are spaced by their boxes" {
  expect positions(".’", 1) fails TooWide { needed: 2 }
  expect positions("I.’", 12) == [0, 6, 11]
}

test "a letter isn't put in a hole or behind a hook, even where it would keep its distance" {
  ring = "0,0 10,0 10,10 0,10 / 1,1 9,1 9,9 1,9"
  hook = "0,0 10,0 10,6 9,6 9,1 1,1 1,10 0,10"
  outer = shapes.draw(each(ring, hook), 'O')

  // The bar passes over the other letter, so the order alone would let the speck stand at 4.
  inner = shapes.draw("0,4 1,4 1,5 0,5 / 0,20 9,20 9,21 0,21", 'i')
  expect not are_too_close(outer, inner, 4, usual.minimum)
  expect fit(spell(font_of([outer, inner]), "Oi"), usual, 20) fails TooWide { needed: 21 }
}

type Key = Int where 0 <= it <= 3

test "the width that's asked for is the least that works, and keeps all letters apart" (
  scribbles: [Scribble; 3],
  keys: [Key; 5],
  lengths: [Key; 4],
) {
  names = ['a', 'b', 'c', ' ']
  typeface = font_of(List.filled_by(3, i => scribbles[i].letter(names[i])))
  spelled = spell(typeface, "a" + keys.map(key => "{names[key]}").join(""))
  rules = Rules {
    margin: lengths[0],
    minimum: lengths[1] + 1,
    depth: lengths[2],
    word_space: lengths[3],
  }

  var needed = 0
  _ = fit(spelled, rules, 0) catch refusal { needed = refusal.needed }
  expect fit(spelled, rules, needed - 1) fails TooWide { .. }

  placed = fit(spelled, rules, needed + each(0, 7)).positions
  for j in 0..placed.size {
    for i in 0..j {
      step = placed[j] - placed[i]
      expect not are_too_close(spelled.letter(i), spelled.letter(j), step, rules.minimum)
    }
  }
}

test "a pair's gap is reused only for the same letters in the same order" {
  gaps = fit(spell(small_font(), "CICCI"), usual, 99).gaps
  expect gaps.map(measured => "{measured.area(12)}").join(" ") == "44 100 44 44"
}

test "the width that's asked for is the one found by sliding each letter in by hand" (seed: u64) {
  var rng = random.new(seed)
  for _ in 0..5 {
    job = random_job(edit rng, reach: 12)
    (spelled, line) = (job.spell(), model.line(job))
    least = line.least_width()
    expect fit(spelled, job.rules, least - 1) fails TooWide { needed } and needed == least
    expect line.is_clear(fit(spelled, job.rules, least).positions)
  }
}

test "drawn letters stand where handing out one unit at a time puts them" (seed: u64) {
  var rng = random.new(seed)
  job = random_job(edit rng, reach: 12)
  (spelled, line) = (job.spell(), model.line(job))
  for spare in [0, rng.between(1, 9), rng.between(10, 99)] {
    board_width = line.least_width() + spare
    var fitted = fit(spelled, job.rules, board_width)

    // The model centers a single letter, as the command does by default.
    if fitted.gaps.is_empty() { fitted.close_up(0, :center) }
    expect fitted.positions == line.even_positions(board_width, job.rules.depth)
  }
}

const sample_font: [u8] = embed "../fonts/block.json"

test "signs in the sample font are spaced as the model spaces them" {
  typeface = font.parse(sample_font)
  job = Job {
    drawings: Map.of_pairs(typeface.letters.map((name, letter) => (name, letter.polygons))),
    text: each("HAVANA", "T.T. L'AVY", "C-J, Y.V  F.A!", "L'.'J P. T"),
    rules: Rules { margin: 20, minimum: 5, depth: 19, word_space: 38 },
  }

  (spelled, line) = (spell(typeface, job.text), model.line(job))
  least = line.least_width()
  expect fit(spelled, job.rules, least - 1) fails TooWide { needed } and needed == least
  for board_width in [least, least + 17, least + 200] {
    expect fit(spelled, job.rules, board_width).positions
      == line.even_positions(board_width, job.rules.depth)
  }
}

test "a hyphen isn't drawn into a C, whose mouth counts only as far as the depth" {
  // The C is 66 wide, and its mouth is 50 deep. The hyphen is 34 wide, and the D is 68.
  spelled = spell(font.parse(sample_font), "C-D")
  expect fit(spelled, Rules { ..usual, depth: 19 }, 199).positions == [0, 72, 131]
  expect fit(spelled, Rules { ..usual, depth: 0 }, 188).positions == [0, 76, 120]
}

test "a gap is below zero where a tight board needs more of a mouth, and gets spare room first" {
  (spelled, rules) = (spell(font.parse(sample_font), "C-D"), Rules { ..usual, depth: 19 })
  tightest = fit(spelled, rules, 137)
  expect tightest.positions == [0, 33, 69] and "{tightest.gaps[0].area(33)}" == "-224"
  expect fit(spelled, rules, 137 + 16).positions == [0, 49, 85]
}

fn closed_up(text: Str, board_width: Int, mean_gap: Int, align: Align) -> List<Int> {
  var line = fit(spell(small_font(), text), Rules { ..usual, margin: 3 }, board_width)
  line.close_up(mean_gap, align)
  line.positions
}

test "the narrowest gap leaves out word spaces, and is rounded down, even below zero" {
  expect fit(spell(small_font(), "II I"), usual, 20).narrowest_gap() == 4
  expect fit(spell(small_font(), "I"), usual, 20).narrowest_gap() is none

  // This gap has an area of -224 over a height of 16.
  tight = fit(spell(font.parse(sample_font), "C-D"), Rules { ..usual, depth: 19 }, 137)
  expect tight.narrowest_gap() == -14
}

test "a line that's closed up goes against a margin, or is centered, rounding to the left" {
  expect closed_up("II I", 40, 4, :left) == [3, 9, 20]
  expect closed_up("II I", 40, 4, :center) == [10, 16, 27]
  expect closed_up("II I", 40, 4, :right) == [18, 24, 35]
  expect closed_up("I", 40, 4, :right) == [35]
}

test "closing up stops at the minimum, and evens out the room that it holds open" {
  expect closed_up("III", 40, 0, :left) == [3, 7, 11]
  expect closed_up("T.T", 40, 0, :left) == [3, 14, 15]
}

fn kerned(text: Str, kerns: [Text], board_width: Int) -> Layout {
  fit(spell(small_font(), text, kerning.parse(kerns)), usual, board_width)
}

test "a kern comes on top of an even gap" {
  expect kerned("IITI", [], 37).positions == [0, 11, 19, 35]
  expect kerned("IITI", ["II=6"], 43).positions == [0, 17, 25, 41]
  expect kerned("IITI", ["II=-6"], 31).positions == [0, 5, 13, 29]
}

test "a kern is taken off before a gap is compared with the sign's" {
  var line = kerned("III", ["II=-3"], 40)
  expect line.narrowest_gap() == 20
  line.close_up(8, :left)
  expect line.positions == [0, 7, 14]
}

test "a positive kern counts toward the width that's needed, and isn't squeezed" {
  expect kerned("III", ["II=3"], 16).positions == [0, 7, 14]
  expect kerned("III", ["II=3"], 15) fails TooWide { needed: 16 }
  expect kerned("T.T", ["T.=3"], 24) fails TooWide { needed: 25 }
}

// Checks that however far the pair is kerned, the line is no tighter than this.
fn check_tightest(text: Str, pair: Str, tightest: [Int], width: Int) {
  kerns: List<Text> = ["{pair}={each(-9, -100_000_000)}"]
  expect kerned(text, kerns, width).positions == tightest
  expect kerned(text, kerns, width - 1) fails TooWide { needed } and needed == width

  var line = kerned(text, kerns, 99)
  line.close_up(0, :left)
  expect line.positions == tightest
}

test "a negative kern stops at the minimum, and never changes the letters' order" {
  check_tightest("II", "II", [0, 4], 6)
  check_tightest("T.T", ".T", [0, 11, 12], 22)
  check_tightest(".’", ".’", [0, 1], 2)
}

test "kerns between letters that hold each other apart add up, but don't squeeze a word space" {
  expect kerned("T.T", ["T.=1", ".T=-1"], 21) fails TooWide { needed: 22 }
  expect kerned("T. T", ["T.=-3"], 26) fails TooWide { needed: 27 }
}
