import ./letter { Letter, Point, max_length }
import ./model
import ./profile { Side, profile }
import ./shapes { GridLine, Scribble }

fn area(first: Letter, second: Letter, step: Int, depth: Length) -> Fraction? {
  (try measure(profile(first, :right, depth), profile(second, :left, depth), depth)).area(step)
}

test "upright sides leave a rectangle" {
  expect area(shapes.i(), shapes.i(), step: 5, depth: 4) == whole(30)
}

test "A and V leave a parallelogram, whatever the depth" {
  expect area(shapes.a(), shapes.v(), step: 13, depth: each(0, 2, 99)) == whole(80)
}

test "the mouth of a C counts only as far as the depth" {
  expect area(shapes.c(), shapes.i(), step: 13, depth: 0) == whole(30)
  expect area(shapes.c(), shapes.i(), step: 13, depth: 5) == whole(30 + 6 * 5)
  expect area(shapes.c(), shapes.i(), step: 13, depth: 99) == whole(30 + 6 * 8)
}

test "the depth may cut a slope between whole heights" {
  // The gap grows from 1 to 2 over the lowest 10/3, and counts as 2 for the other 20/3.
  expect area(shapes.draw("0,0 3,0 0,10"), shapes.i(), step: 4, depth: 1) == ratio(55, 3)
}

test "only the heights that both letters have are measured" {
  expect area(shapes.t(), shapes.dot(), step: 11, depth: 9) == whole(5)
  expect area(shapes.draw("0,1 1,1 1,3"), shapes.dot(), step: 11, depth: 9) is none
}

test "areas match a model that scans across the raw edges" (
  first: Scribble,
  second: Scribble,
  step: u8,
  depth: u8,
) {
  (a, b, shallow) = (first.letter(), second.letter(), depth % 12)
  expect area(a, b, step, shallow) == model.area(a, b, step, shallow)
}

type Small = Int where 0 <= it <= 9

// An open letter whose mouth starts at the height `floor`. Its arms are 20 or more long.
data OpenLetter { floor: GridLine, opening: Small, lower_arm: Small, upper_arm: Small }

// Draws the letter with the back of its mouth at these depths, counted from the shorter arm's tip.
fn OpenLetter.facing(self, side: Side, backs: [Int]) -> Letter {
  (lower, upper, ceiling) = (20 + @lower_arm, 20 + @upper_arm, @floor + 2 + @opening)
  lip = min(lower, upper)
  corners = [
    (0, @floor - 2),
    (lower, @floor - 2),
    (lower, @floor),
    (lip - backs[0], @floor),
    (lip - backs[1], @floor + 1),
    (lip - backs[2], ceiling),
    (upper, ceiling),
    (upper, ceiling + 2),
    (0, ceiling + 2),
  ]

  Letter('C', [corners.map(((x, y)) => Point { x: side.outward * x, y })])
}

test "what lies beyond the depth in a mouth makes no difference, whatever faces it" (
  open: OpenLetter,
  neighbor: Scribble,
  depth: Small,
  beyond: [Small; 3],
) {
  (other, flat, deeper) = (neighbor.letter(), [Int(depth); 3], beyond.map(more => depth + more))
  expect area(open.facing(:right, deeper), other, step: 40, depth)
    == area(open.facing(:right, flat), other, step: 40, depth)
  expect area(other, open.facing(:left, deeper), step: 40, depth)
    == area(other, open.facing(:left, flat), step: 40, depth)
}

type Far = Int where -max_length <= it <= max_length

fn far_letter(corners: [(Far, Far)]) -> Letter {
  Letter('?', [corners.map(((x, y)) => Point { x, y })])
}

test "areas match the model at any size" (
  first: [(Far, Far); 5],
  second: [(Far, Far); 4],
  step: u32,
  depth: Length,
) {
  (a, b) = (far_letter(first), far_letter(second))
  expect area(a, b, step, depth) == model.area(a, b, step, depth)
}

test "a sliver as tall as the limits allow is measured exactly" {
  // The gap is 0 wide at the foot and 1 at the top, and the letters share an odd height.
  n = max_length
  leaning = far_letter([(-n, 1 - n), (n, 1 - n), (n - 1, n)])
  upright = far_letter([(-n, -n), (n, 0), (-n, n)])
  expect area(leaning, upright, step: 2 * n, depth: 1) == ratio(199_999_999, 2)
  expect area(leaning, upright, step: 50_000_000_000_000, depth: n).map(exact => "{exact}")
    == "19999919900000599999999/2"
}
