import ./shapes { small_font }
import ./wording { spell_lines }

const usual = Rules { margin: 0, minimum: 2, depth: 4, word_space: 5 }

fn set_text(text: Str, width: Int, mean_gap: Int? = none, align: Align = :left) -> Sign {
  set(spell_lines(small_font(), text), usual, Plan {
    width,
    height: none,
    mean_gap,
    align,
    leading: 1,
  })
}

fn Sign.lefts(self) -> List<List<Int>> { @lines.map(line => line.positions) }

test "the longest line fills the board, and the others take its gap" {
  matched = set_text("II\nIII\nI", 21)
  expect matched.mean_gap == 7 and matched.lefts() == [[0, 9], [0, 10, 19], [0]]
}

test "every line that couldn't take one more fills the board" {
  // The first line needs 21 units for gaps of 5 and its word space, and 23 for gaps of 6.
  expect set_text("II I\nIII", 22).lefts() == [[0, 8, 20], [0, 7, 14]]
  expect set_text("III\nIII", 21).lefts() == [[0, 10, 19], [0, 10, 19]]
}

test "no line is stretched if the gap that's wanted fits, however narrowly" {
  expect set_text("III", 21, mean_gap: 7).lefts() == [[0, 9, 18]]
  expect set_text("III", 21, mean_gap: 8).lefts() == [[0, 10, 19]]
}

test "a long line tightens the others to below zero, as far as the minimum lets them" {
  // The hyphen has to go 6 units into the C, which is 2 past the depth.
  typeface = shapes.font_of([shapes.c(), shapes.i(), shapes.draw("0,4 8,4 8,6 0,6", '-')])
  plan = Plan { width: 12, height: none, mean_gap: 5, align: :left, leading: 1 }
  tight = set(spell_lines(typeface, "C-\nII"), usual, plan)
  expect tight.mean_gap == -2 and tight.lefts() == [[0, 4], [0, 4]]
}

test "single letters are aligned, whether or not a gap is wanted" {
  mean_gap: Int? = each(none, 0, 99)
  expect set_text("I\nA", 21, mean_gap, :left).lefts() == [[0], [0]]
  expect set_text("I\nA", 21, mean_gap, :center).lefts() == [[9], [5]]
  expect set_text("I\nA", 21, mean_gap, :right).lefts() == [[19], [11]]
}
