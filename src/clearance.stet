// Finds how near two letters can stand before some part of them is closer than the minimum. A step
// is the distance between the letters' left edges.
part proofs/clearance, proofs/closest

import ./letter { Edge, Letter, Point, PositiveLength }

// A point on each of two edges. Both edges are divided into the same number of equal parts, and
// each point is a whole number of parts along. Any two with rational coordinates can be given so.
spec data PointPair { parts: Int, on_a: Int, on_b: Int }

spec fn PointPair.is_valid(self) -> Bool { 0 <= @on_a <= @parts and 0 <= @on_b <= @parts }

// These are how far the point on b is from the point on a. They're multiplied by `parts`, to keep
// them whole.
spec fn PointPair.dx(self, a: Edge, b: Edge, step: Int) -> Int {
  interpolate(b.start.x, b.end.x, @on_b, @parts)
    + step * @parts
    - interpolate(a.start.x, a.end.x, @on_a, @parts)
}

spec fn PointPair.dy(self, a: Edge, b: Edge) -> Int {
  interpolate(b.start.y, b.end.y, @on_b, @parts) - interpolate(a.start.y, a.end.y, @on_a, @parts)
}

// Returns the coordinate that's `at` parts of the way from start to end, multiplied by `parts`.
spec fn interpolate(start: Int, end: Int, at: Int, parts: Int) -> Int {
  start * (parts - at) + end * at
}

spec fn is_at_least(dx: Int, dy: Int, length: Int) -> Bool { dx * dx + dy * dy >= length * length }

// Says that no point on one letter's outline is closer than `minimum` to any point on the other's.
spec fn letters_apart(first: Letter, second: Letter, step: Int, minimum: Int) -> Bool {
  every a in first.edges {
    every b in second.edges { edges_apart(a, b, step, minimum) }
  }
}

spec fn edges_apart(a: Edge, b: Edge, step: Int, minimum: Int) -> Bool {
  opaque
  every pair: PointPair {
    if pair.is_valid() {
      is_at_least(pair.dx(a, b, step), pair.dy(a, b), minimum * pair.parts)
    }
  }
}

// Says that the second letter can slide in from the far right to this step, and never be closer
// than `minimum` on the way. So it isn't hooked into the first.
spec fn can_slide_to(first: Letter, second: Letter, step: Int, minimum: Int) -> Bool {
  every a in first.edges {
    every b in second.edges { edge_can_slide_to(a, b, step, minimum) }
  }
}

// A point of b that ends up to the left of a point of a was nearest to it when dx was 0.
spec fn edge_can_slide_to(a: Edge, b: Edge, step: Int, minimum: Int) -> Bool {
  opaque
  every pair: PointPair {
    if pair.is_valid() {
      is_at_least(max(pair.dx(a, b, step), 0), pair.dy(a, b), minimum * pair.parts)
    }
  }
}

// Says that the minimum also holds between points inside the letters, so that no part of one lies
// within the other, or in one of its holes.
spec fn insides_apart(first: Letter, second: Letter, step: Int, minimum: Int) -> Bool {
  opaque
  every p: Spot, q: Spot {
    if p.parts == q.parts and p.is_inside(first) and q.is_inside(second) {
      is_at_least(q.x + step * q.parts - p.x, q.y - p.y, minimum * p.parts)
    }
  }
}

// The point (x / parts, y / parts).
spec data Spot { x: Int, y: Int, parts: Int }

// Says that some of the outline is level with the point on each side of it.
spec fn Spot.is_inside(self, letter: Letter) -> Bool {
  @has_outline_toward(letter, -1) and @has_outline_toward(letter, 1)
}

// A point that's `at` parts along an edge, which has as many parts as the Spot that faces it.
spec data EdgePoint { at: Int }

spec fn Spot.has_outline_toward(self, letter: Letter, sign: Int) -> Bool {
  any edge in letter.edges {
    any on: EdgePoint { @faces(edge, on, sign) }
  }
}

spec fn Spot.faces(self, edge: Edge, on: EdgePoint, sign: Int) -> Bool {
  0 <= on.at <= @parts
    and interpolate(edge.start.y, edge.end.y, on.at, @parts) == @y
    and sign * (interpolate(edge.start.x, edge.end.x, on.at, @parts) - @x) >= 0
}

// Says that the letters are apart, with neither inside the other or hooked into it.
pub spec fn is_clear_at(first: Letter, second: Letter, step: Int, minimum: Int) -> Bool {
  opaque
  letters_apart(first, second, step, minimum)
    and insides_apart(first, second, step, minimum)
    and can_slide_to(first, second, step, minimum)
}

// Slides the second letter in from the far right, and returns the last step before it comes too
// close or reaches `stop`. So one letter never ends up inside the other.
pub fn closest_step(first: Letter, second: Letter, minimum: PositiveLength, stop: Int) -> Int {
  claim result >= stop
  claim every step: Int {
    if step >= result { is_clear_at(first, second, step, minimum) }
  } by {
    sliding_keeps_letters_apart(first, second, step, minimum)
  }

  // No room is wasted.
  claim every step: Int {
    if step >= stop and is_clear_at(first, second, step, minimum) { step >= result }
  }

  var closest = stop
  for a in first.edges { closest = closest_to_edge(a, second.edges, minimum, closest) }

  closest
}

fn closest_to_edge(a: Edge, edges: [Edge], minimum: PositiveLength, stop: Int) -> Int {
  claim result >= stop
  claim every b in edges { slides_from(a, b, result, minimum) }
  claim result == stop or any b in edges { is_stopped_at(a, b, result, minimum) }

  var closest = stop
  for b in edges { closest = closest_for_edges(a, b, minimum, closest) }

  closest
}

// Any direction gives a safe step. The closest comes from the direction in which the edges first
// meet, which is square to one of them, or else from a corner to a corner.
fn closest_for_edges(a: Edge, b: Edge, minimum: PositiveLength, stop: Int) -> Int {
  claim result >= stop
  claim slides_from(a, b, result, minimum)
  claim result == stop or is_stopped_at(a, b, result, minimum)

  proof boxes_let_edges_slide(a, b, stop, minimum)
  var closest = a.right() - b.left() + minimum
  if closest <= stop or a.bottom() - b.top() >= minimum or b.bottom() - a.top() >= minimum {
    return stop
  }

  directions = [
    square_to(a),
    square_to(b),
    between_corners(a.start, b.start, minimum),
    between_corners(a.start, b.end, minimum),
    between_corners(a.end, b.start, minimum),
    between_corners(a.end, b.end, minimum),
  ]

  for at, direction in directions {
    invariant every k in 0..at {
      if directions[k] is some(along) { no_lane_before(a, b, closest, minimum, along.vector()) }
    }

    if direction is some(along) { closest = min(closest, step_along(a, b, minimum, along)) }
  }

  proof stopped_if_no_lane(a, b, closest, minimum)
  max(closest, stop)
}

// A direction that leads to the right, at any length.
data Direction { x: Int, y: Int } where x > 0

fn square_to(edge: Edge) -> Direction? {
  claim (result is none) == (edge.start.y == edge.end.y)
  claim if result is some(along) { along.vector() == way(edge.start, edge.end, 0).square() }

  (run, rise) = (edge.end.x - edge.start.x, edge.end.y - edge.start.y)
  if rise == 0 { none } else { Direction { x: rise.abs(), y: -run * rise.sign() } }
}

// Returns the direction between two corners when they're as close as whole steps allow, or none if
// one passes over the other.
fn between_corners(from: Point, to: Point, minimum: PositiveLength) -> Direction? {
  claim (result is not none) == (-minimum < to.y - from.y < minimum)
  claim if result is some(along) { along.vector() == rim(way(from, to, 0), minimum) }

  y = to.y - from.y
  if y.abs() >= minimum { none } else { Direction { x: ceil_sqrt(minimum * minimum - y * y), y } }
}

// Returns the least step at which all of b is `minimum` beyond all of a, measured along a
// direction.
fn step_along(a: Edge, b: Edge, minimum: PositiveLength, along: Direction) -> Int {
  claim slides_from(a, b, result, minimum)
  claim no_lane_before(a, b, result, minimum, along.vector())

  // These three are all multiplied by the direction's length.
  a_ends = max(along.dot(a.start), along.dot(a.end))
  b_begins = min(along.dot(b.start), along.dot(b.end))
  lane = ceil_sqrt(i128(minimum * minimum) * (along.x * along.x + along.y * along.y))

  step = (a_ends + lane - b_begins).ceil_div(along.x)
  proof lane_lets_edges_slide(a, b, step, minimum, along.x, along.y, a_ends, lane)
  proof lane_needs_its_width(a, b, step, minimum, along.vector(), a_ends + lane - b_begins)
  step
}

fn Direction.dot(self, point: Point) -> Int { @x * point.x + @y * point.y }

fn ceil_sqrt(square: i128) -> Int {
  require square <= i128(Int.max_value()) * Int.max_value()
  claim result >= 0 and result * result >= square
  claim result == root(square)

  var low = 0, high = Int.max_value()
  while low < high {
    invariant low == 0 or (low - 1) * (low - 1) < square

    middle = low + (high - low) / 2
    if i128(middle) * middle >= square { high = middle } else { low = middle + 1 }
  }

  high
}
