// Finds how near two letters can stand before some part of them is closer than the minimum. A step
// is the distance between the letters' left edges.
part proofs/clearance

import ./letter { Edge, Letter, Point, PositiveLength }

// Says that no point on one letter's outline is closer than `minimum` to any point on the other's.
pub spec fn letters_apart(first: Letter, second: Letter, step: Int, minimum: Int) -> Bool {
  every a in first.edges {
    every b in second.edges { edges_apart(a, b, step, minimum) }
  }
}

// However many equal parts the edges are cut into, every cut of one is far enough from every cut of
// the other.
spec fn edges_apart(a: Edge, b: Edge, step: Int, minimum: Int) -> Bool {
  opaque
  every parts: Int, i: Int, j: Int {
    if 0 <= i <= parts and 0 <= j <= parts { cuts_apart(a, b, step, minimum, parts, i, j) }
  }
}

// All lengths here are multiplied by `parts`, to keep them whole.
spec fn cuts_apart(a: Edge, b: Edge, step: Int, minimum: Int, parts: Int, i: Int, j: Int) -> Bool {
  dx = cut(b.start.x, b.end.x, j, parts) + step * parts - cut(a.start.x, a.end.x, i, parts)
  dy = cut(b.start.y, b.end.y, j, parts) - cut(a.start.y, a.end.y, i, parts)
  dx * dx + dy * dy >= (minimum * parts) * (minimum * parts)
}

spec fn cut(start: Int, end: Int, at: Int, parts: Int) -> Int { start * (parts - at) + end * at }

// Slides the second letter in from the far right, and returns the last step before it comes too
// close or reaches `stop`. So one letter never ends up inside the other.
pub fn closest_step(first: Letter, second: Letter, minimum: PositiveLength, stop: Int) -> Int {
  claim result >= stop
  claim every step: Int {
    if step >= result { letters_apart(first, second, step, minimum) }
  }

  var closest = stop
  for a in first.edges { closest = closest_to_edge(a, second.edges, minimum, closest) }

  closest
}

fn closest_to_edge(a: Edge, edges: [Edge], minimum: PositiveLength, stop: Int) -> Int {
  claim result >= stop
  claim every b in edges { apart_from(a, b, result, minimum) }

  var closest = stop
  for b in edges { closest = closest_for_edges(a, b, minimum, closest) }

  closest
}

// Any direction gives a safe step. The closest comes from the direction in which the edges first
// meet, which is square to one of them, or else from a corner to a corner.
fn closest_for_edges(a: Edge, b: Edge, minimum: PositiveLength, stop: Int) -> Int {
  claim result >= stop
  claim apart_from(a, b, result, minimum)

  proof boxes_keep_edges_apart(a, b, stop, minimum)
  var closest = a.right() - b.left() + minimum
  if closest <= stop or a.bottom() - b.top() >= minimum or b.bottom() - a.top() >= minimum {
    return stop
  }

  directions = [
    square_to(a),
    square_to(b),
    between_corners(a.start, b.start, minimum),
    between_corners(a.start, b.end, minimum),
    between_corners(a.end, b.start, minimum),
    between_corners(a.end, b.end, minimum),
  ]

  for direction in directions {
    if direction is some(along) { closest = min(closest, step_along(a, b, minimum, along)) }
  }

  max(closest, stop)
}

// A direction that leads to the right, at any length.
data Direction { x: Int, y: Int } where x > 0

fn square_to(edge: Edge) -> Direction? {
  (run, rise) = (edge.end.x - edge.start.x, edge.end.y - edge.start.y)
  if rise == 0 { none } else { Direction { x: rise.abs(), y: -run * rise.sign() } }
}

// Returns the direction between two corners when they're as close as whole steps allow, or none if
// one passes over the other.
fn between_corners(from: Point, to: Point, minimum: PositiveLength) -> Direction? {
  y = to.y - from.y
  if y.abs() >= minimum { none } else { Direction { x: ceil_sqrt(minimum * minimum - y * y), y } }
}

// Returns the least step at which all of b is `minimum` beyond all of a, measured along a
// direction.
fn step_along(a: Edge, b: Edge, minimum: PositiveLength, along: Direction) -> Int {
  claim apart_from(a, b, result, minimum)

  // These three are all multiplied by the direction's length.
  a_ends = max(along.dot(a.start), along.dot(a.end))
  b_begins = min(along.dot(b.start), along.dot(b.end))
  lane = ceil_sqrt(i128(minimum * minimum) * (along.x * along.x + along.y * along.y))

  step = (a_ends + lane - b_begins).ceil_div(along.x)
  proof lane_keeps_edges_apart(a, b, step, minimum, along.x, along.y, a_ends, lane)
  step
}

fn Direction.dot(self, point: Point) -> Int { @x * point.x + @y * point.y }

fn ceil_sqrt(square: i128) -> Int {
  require square <= i128(Int.max_value()) * Int.max_value()
  claim result >= 0 and result * result >= square

  var low = 0, high = Int.max_value()
  while low < high {
    middle = low + (high - low) / 2
    if i128(middle) * middle >= square { high = middle } else { low = middle + 1 }
  }

  high
}
