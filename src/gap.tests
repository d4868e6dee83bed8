import ./letter { Edge, Letter }
import ./profile { profile }
import ./shapes { Scribble }

fn area(first: Letter, second: Letter, step: Int, depth: Length) -> Fraction? {
  (try measure(profile(first, :right), profile(second, :left), depth)).area(step)
}

test "upright sides leave a rectangle" {
  expect area(shapes.i(), shapes.i(), step: 5, depth: 4) == whole(30)
}

test "A and V leave a parallelogram, whatever the depth" {
  expect area(shapes.a(), shapes.v(), step: 13, depth: each(0, 2, 99)) == whole(80)
}

test "the mouth of a C counts only as far as the depth" {
  expect area(shapes.c(), shapes.i(), step: 13, depth: 0) == whole(30)
  expect area(shapes.c(), shapes.i(), step: 13, depth: 5) == whole(30 + 6 * 5)
  expect area(shapes.c(), shapes.i(), step: 13, depth: 99) == whole(30 + 6 * 8)
}

test "the depth may cut a slope between whole heights" {
  // The gap grows from 1 to 2 over the lowest 10/3, and counts as 2 for the other 20/3.
  expect area(shapes.draw("0,0 3,0 0,10"), shapes.i(), step: 4, depth: 1) == ratio(55, 3)
}

test "only the heights that both letters have are measured" {
  expect area(shapes.t(), shapes.dot(), step: 11, depth: 9) == whole(5)
  expect area(shapes.draw("0,1 1,1 1,3"), shapes.dot(), step: 11, depth: 9) is none
}

test "areas match a model that scans across the raw edges" (
  first: Scribble,
  second: Scribble,
  step: u8,
  depth: u8,
) {
  (a, b, shallow) = (first.letter(), second.letter(), depth % 12)
  expect area(a, b, step, shallow) == model_area(a, b, step, shallow)
}

// Between two cuts the width is linear, so two samples inside give its value at both ends.
fn model_area(a: Letter, b: Letter, step: Int, depth: Int) -> Fraction? {
  var cuts = model_cuts(a) + model_cuts(b)
  cuts.sort_with((y, z) => y.is_below(z))
  cuts.dedup()

  var cells = List<(Fraction, Fraction, Fraction)>()
  for i in 1..cuts.size {
    height = cuts[i].sub(cuts[i - 1])
    third = height.div(whole(3))
    low = model_width(a, b, step, cuts[i - 1].add(third)) else continue
    high = model_width(a, b, step, cuts[i].sub(third)) else continue
    cells.push((height, low.add(low).sub(high), high.add(high).sub(low)))
  }

  var narrowest = (try cells.first()).1
  for (_, low, high) in cells { narrowest = narrowest.min(low).min(high) }

  limit = narrowest.add(whole(depth))
  var total = whole(0)
  for (height, low, high) in cells {
    mean = if low == high {
      low.min(limit)
    } else {
      integral(high, limit).sub(integral(low, limit)).div(high.sub(low))
    }

    total = total.add(height.mul(mean))
  }

  total
}

// An antiderivative of min(width, limit).
fn integral(width: Fraction, limit: Fraction) -> Fraction {
  excess = width.sub(limit).max(whole(0))
  width.mul(width).sub(excess.mul(excess)).div(whole(2))
}

// Returns the height of every corner, and of every point where two edges would cross if extended.
fn model_cuts(letter: Letter) -> List<Fraction> {
  var cuts = letter.edges.map(edge => whole(edge.start.y))
  for e in letter.edges {
    for f in letter.edges {
      (ex, ey) = (e.end.x - e.start.x, e.end.y - e.start.y)
      (fx, fy) = (f.end.x - f.start.x, f.end.y - f.start.y)
      if ex * fy == ey * fx { continue }
      along = ratio((f.start.x - e.start.x) * fy - (f.start.y - e.start.y) * fx, ex * fy - ey * fx)
      cuts.push(whole(e.start.y).add(along.mul(whole(ey))))
    }
  }

  cuts
}

fn model_width(a: Letter, b: Letter, step: Int, y: Fraction) -> Fraction? {
  (try crossings(b, y).first()).add(whole(step)).sub(try crossings(a, y).last())
}

// Returns each x at which the outline crosses the height y, from left to right.
fn crossings(letter: Letter, y: Fraction) -> List<Fraction> {
  var xs = List<Fraction>()
  for Edge { start, end } in letter.edges {
    if whole(start.y).is_below(y) == whole(end.y).is_below(y) { continue }
    xs.push(y.sub(whole(start.y)).mul(ratio(end.x - start.x, end.y - start.y)).add(whole(start.x)))
  }

  xs.sort_with((x, z) => x.is_below(z))
  xs
}
