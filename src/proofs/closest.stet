// Why no room is wasted: if one edge can slide to a step, then one of the six directions that
// closest_for_edges tries has a lane there.
//
// The ways from a point of one edge to a point of the other fill a parallelogram, which stays clear
// of a circle around 0 as it slides in. Its left side is nearest the circle either at a corner or
// along a side, and that gives the direction.
part of clearance

spec data Vector { x: Int, y: Int }

spec fn Direction.vector(self) -> Vector { Vector { x: @x, y: @y } }
spec fn Vector.dot(self, other: Vector) -> Int { @x * other.x + @y * other.y }
spec fn Vector.to(self, other: Vector) -> Vector { Vector { x: other.x - @x, y: other.y - @y } }

// Returns the rightward direction that's square to this one.
spec fn Vector.square(self) -> Vector {
  if @y >= 0 { Vector { x: @y, y: -@x } } else { Vector { x: -@y, y: @x } }
}

spec fn way(from: Point, to: Point, step: Int) -> Vector {
  Vector { x: to.x + step - from.x, y: to.y - from.y }
}

// Returns the least whole number whose square is at least this.
spec fn root(square: Int) -> Int {
  opaque

  claim result >= 0 and result * result >= square
  claim result == 0 or (result - 1) * (result - 1) < square

  if square <= 0 { return 0 }
  below = root(square - 1)
  if below * below >= square { below } else { below + 1 }
}

proof fn root_is_least(square: Int, other: Int) {
  claim if other >= 0 and other * other >= square { other >= root(square) }
}

// Returns the leftmost whole point at p's height that can be reached from the right.
spec fn rim(p: Vector, minimum: Int) -> Vector {
  Vector { x: root(minimum * minimum - p.y * p.y), y: p.y }
}

// Says that p reaches at least `minimum` along a direction.
spec fn is_beyond(p: Vector, along: Vector, minimum: Int) -> Bool {
  opaque
  along.dot(p) >= 0 and along.dot(p) * along.dot(p) >= minimum * minimum * along.dot(along)
}

spec fn has_lane_along(a: Edge, b: Edge, step: Int, minimum: Int, along: Vector) -> Bool {
  is_beyond(way(a.start, b.start, step), along, minimum)
    and is_beyond(way(a.start, b.end, step), along, minimum)
    and is_beyond(way(a.end, b.start, step), along, minimum)
    and is_beyond(way(a.end, b.end, step), along, minimum)
}

spec fn no_lane_before(a: Edge, b: Edge, least: Int, minimum: Int, along: Vector) -> Bool {
  every step: Int {
    if has_lane_along(a, b, step, minimum, along) { step >= least }
  }
}

spec fn Vector.at(self, point: Point) -> Int { @x * point.x + @y * point.y }

proof fn lane_needs_its_width(
  a: Edge,
  b: Edge,
  least: Int,
  minimum: Int,
  along: Vector,
  shift: Int,
) {
  require along.x > 0, (least - 1) * along.x < shift
  require shift
    == max(along.at(a.start), along.at(a.end))
      + root(minimum * minimum * along.dot(along))
      - min(along.at(b.start), along.at(b.end))
  claim no_lane_before(a, b, least, minimum, along)

  prove every step: Int {
    if has_lane_along(a, b, step, minimum, along) { step >= least }
  } by {
    from = if along.at(a.start) > along.at(a.end) { a.start } else { a.end }
    to = if along.at(b.start) < along.at(b.end) { b.start } else { b.end }
    root_is_least(minimum * minimum * along.dot(along), along.dot(way(from, to, step)))
    prove step * along.x >= shift
  }
}

// Says that b can't slide to any step below `least`.
spec fn is_stopped_at(a: Edge, b: Edge, least: Int, minimum: Int) -> Bool {
  every step: Int {
    if edge_can_slide_to(a, b, step, minimum) { step >= least }
  }
}

spec fn has_lane_square_to(edge: Edge, a: Edge, b: Edge, step: Int, minimum: Int) -> Bool {
  edge.start.y != edge.end.y
    and has_lane_along(a, b, step, minimum, way(edge.start, edge.end, 0).square())
}

spec fn has_lane_between(
  from: Point,
  to: Point,
  a: Edge,
  b: Edge,
  step: Int,
  minimum: Int,
) -> Bool {
  -minimum < to.y - from.y < minimum
    and has_lane_along(a, b, step, minimum, rim(way(from, to, 0), minimum))
}

spec fn has_some_lane(a: Edge, b: Edge, step: Int, minimum: Int) -> Bool {
  has_lane_square_to(a, a, b, step, minimum)
    or has_lane_square_to(b, a, b, step, minimum)
    or has_lane_between(a.start, b.start, a, b, step, minimum)
    or has_lane_between(a.start, b.end, a, b, step, minimum)
    or has_lane_between(a.end, b.start, a, b, step, minimum)
    or has_lane_between(a.end, b.end, a, b, step, minimum)
}

proof fn stopped_if_no_lane(a: Edge, b: Edge, least: Int, minimum: Int) {
  require minimum > 0, a.bottom() - b.top() < minimum, b.bottom() - a.top() < minimum
  require every step: Int {
    if has_some_lane(a, b, step, minimum) { step >= least }
  }

  claim is_stopped_at(a, b, least, minimum)

  prove every step: Int {
    if edge_can_slide_to(a, b, step, minimum) { step >= least }
  } by {
    sliding_leaves_a_lane(a, b, step, minimum)
  }
}

spec fn goes_up(way: Vector) -> Bool { way.y > 0 or (way.y == 0 and way.x >= 0) }

// Says that of two ways up, the first leans at least as far left as the second.
spec fn leans_left_of(first: Vector, second: Vector) -> Bool {
  first.y * second.x >= first.x * second.y and (first.y > 0 or second.y == 0)
}

spec fn has_ends(edge: Edge, p: Point, q: Point) -> Bool {
  (edge.start == p and edge.end == q) or (edge.start == q and edge.end == p)
}

// Names the parallelogram's corners from the bottom up its left side.
proof fn sliding_leaves_a_lane(a: Edge, b: Edge, step: Int, minimum: Int) {
  require minimum > 0, a.bottom() - b.top() < minimum, b.bottom() - a.top() < minimum
  require edge_can_slide_to(a, b, step, minimum)
  claim has_some_lane(a, b, step, minimum)

  (a_low, a_high) = if goes_up(way(a.start, a.end, 0)) {
    (a.start, a.end)
  } else {
    (a.end, a.start)
  }

  (b_low, b_high) = if goes_up(way(b.start, b.end, 0)) {
    (b.start, b.end)
  } else {
    (b.end, b.start)
  }

  (bottom, top) = (way(a_high, b_low, step), way(a_low, b_high, step))
  (lows, highs) = (way(a_low, b_low, step), way(a_high, b_high, step))
  if leans_left_of(bottom.to(lows), lows.to(top)) {
    side_along_a(a, b, step, minimum, a_high, a_low, b_low)
    side_along_b(a, b, step, minimum, a_low, b_low, b_high)
    left_side_gives_a_lane(Corners { bottom, left: lows, top, right: highs }, minimum)
  } else {
    side_along_b(a, b, step, minimum, a_high, b_low, b_high)
    side_along_a(a, b, step, minimum, a_high, a_low, b_high)
    left_side_gives_a_lane(Corners { bottom, left: highs, top, right: lows }, minimum)
  }
}

// The point `at` parts along a side that's cut into `parts`.
spec data Share { at: Int, parts: Int }

spec fn is_clear_point(p: Vector, q: Vector, share: Share, minimum: Int) -> Bool {
  Share { at, parts } = share
  is_at_least(
    max(interpolate(p.x, q.x, at, parts), 0),
    interpolate(p.y, q.y, at, parts),
    minimum * parts,
  )
}

spec fn is_clear_side(p: Vector, q: Vector, minimum: Int) -> Bool {
  opaque
  every share: Share {
    if 0 <= share.at <= share.parts { is_clear_point(p, q, share, minimum) }
  }
}

proof fn side_along_a(
  a: Edge,
  b: Edge,
  step: Int,
  minimum: Int,
  from: Point,
  to: Point,
  on_b: Point,
) {
  require edge_can_slide_to(a, b, step, minimum),
    has_ends(a, from, to),
    on_b == b.start or on_b == b.end
  claim is_clear_side(way(from, on_b, step), way(to, on_b, step), minimum)

  (p, q) = (way(from, on_b, step), way(to, on_b, step))
  prove every share: Share {
    if 0 <= share.at <= share.parts { is_clear_point(p, q, share, minimum) }
  } by {
    Share { at, parts } = share
    pair = PointPair {
      parts,
      on_a: if from == a.start and to == a.end { at } else { parts - at },
      on_b: if on_b == b.start { 0 } else { parts },
    }

    prove pair.dx(a, b, step) == interpolate(p.x, q.x, at, parts)
    prove pair.dy(a, b) == interpolate(p.y, q.y, at, parts)
  }
}

proof fn side_along_b(
  a: Edge,
  b: Edge,
  step: Int,
  minimum: Int,
  on_a: Point,
  from: Point,
  to: Point,
) {
  require edge_can_slide_to(a, b, step, minimum),
    has_ends(b, from, to),
    on_a == a.start or on_a == a.end
  claim is_clear_side(way(on_a, from, step), way(on_a, to, step), minimum)

  (p, q) = (way(on_a, from, step), way(on_a, to, step))
  prove every share: Share {
    if 0 <= share.at <= share.parts { is_clear_point(p, q, share, minimum) }
  } by {
    Share { at, parts } = share
    pair = PointPair {
      parts,
      on_a: if on_a == a.start { 0 } else { parts },
      on_b: if from == b.start and to == b.end { at } else { parts - at },
    }

    prove pair.dx(a, b, step) == interpolate(p.x, q.x, at, parts)
    prove pair.dy(a, b) == interpolate(p.y, q.y, at, parts)
  }
}

spec data Corners { bottom: Vector, left: Vector, top: Vector, right: Vector }

spec fn Corners.are_beyond(self, along: Vector, minimum: Int) -> Bool {
  is_beyond(@bottom, along, minimum)
    and is_beyond(@left, along, minimum)
    and is_beyond(@top, along, minimum)
    and is_beyond(@right, along, minimum)
}

spec fn Corners.have_lane_at(self, corner: Vector, minimum: Int) -> Bool {
  -minimum < corner.y < minimum and @are_beyond(rim(corner, minimum), minimum)
}

spec fn Corners.have_lane_beside(self, side: Vector, minimum: Int) -> Bool {
  side.y > 0 and @are_beyond(side.square(), minimum)
}

// Walks up the left side for as long as that leads toward the circle.
proof fn left_side_gives_a_lane(corners: Corners, minimum: Int) {
  require minimum > 0, corners.bottom.y < minimum, corners.top.y > -minimum
  require corners.bottom.to(corners.right) == corners.left.to(corners.top)
  require goes_up(corners.bottom.to(corners.left)), goes_up(corners.left.to(corners.top))
  require leans_left_of(corners.bottom.to(corners.left), corners.left.to(corners.top))
  require is_clear_side(corners.bottom, corners.left, minimum)
  require is_clear_side(corners.left, corners.top, minimum)
  claim corners.have_lane_at(corners.bottom, minimum)
    or corners.have_lane_beside(corners.bottom.to(corners.left), minimum)
    or corners.have_lane_at(corners.left, minimum)
    or corners.have_lane_beside(corners.left.to(corners.top), minimum)
    or corners.have_lane_at(corners.top, minimum)

  Corners { bottom, left, top, .. } = corners
  (lower, upper) = (bottom.to(left), left.to(top))

  // All three corners of the left side are on the rim, or to the right of it.
  ends_are_outside_rim(bottom, left, minimum)
  ends_are_outside_rim(left, top, minimum)
  if rim(bottom, minimum).dot(lower) >= 0 {
    rim_leads(bottom, lower, minimum)
    leaning_order(rim(bottom, minimum), lower, upper)
    corner_is_beyond(bottom, minimum)
    nearest_corner_decides(corners, bottom, rim(bottom, minimum), minimum)
  } else if rim(left, minimum).dot(lower) > 0 {
    side_is_beyond(bottom, left, minimum)
    nearest_corner_decides(corners, bottom, lower.square(), minimum)
  } else if rim(left, minimum).dot(upper) >= 0 {
    // The left corner is nearest. The lower side comes toward the rim up to there.
    rim_leads(left, lower, minimum)

    // And the upper side leads away from it.
    rim_leads(left, upper, minimum)

    // That corner is at least the minimum along its own direction.
    corner_is_beyond(left, minimum)
    nearest_corner_decides(corners, left, rim(left, minimum), minimum)
  } else if rim(top, minimum).dot(upper) > 0 {
    // The upper side is nearest, and is at least the minimum along the direction square to it.
    side_is_beyond(left, top, minimum)
    nearest_corner_decides(corners, left, upper.square(), minimum)
  } else {
    rim_leads(left, upper, minimum)
    rim_leads(top, upper, minimum)
    leaning_order(rim(top, minimum), lower, upper)
    nearest_corner_decides(corners, top, rim(top, minimum), minimum)
  }
}

// Says which way a side leads from the rim, above or below the circle and on the level.
proof fn rim_leads(p: Vector, side: Vector, minimum: Int) {
  require minimum > 0, goes_up(side)
  claim if side.y == 0 { rim(p, minimum).dot(side) >= 0 }
  claim if side.y > 0 and p.y >= minimum { rim(p, minimum).dot(side) > 0 }
  claim if side.y > 0 and p.y <= -minimum { rim(p, minimum).dot(side) < 0 }
}

proof fn leaning_order(along: Vector, lower: Vector, upper: Vector) {
  require along.x >= 0, goes_up(lower), goes_up(upper), leans_left_of(lower, upper)
  claim if along.dot(lower) >= 0 { along.dot(upper) >= 0 }
  claim if upper.y > 0 and along.dot(upper) <= 0 { along.dot(lower) <= 0 }

  mul_monotonic(lower.x * upper.y, lower.y * upper.x, along.x)
}

proof fn nearest_corner_decides(corners: Corners, nearest: Vector, along: Vector, minimum: Int) {
  require is_beyond(nearest, along, minimum)
  require along.dot(nearest) <= along.dot(corners.bottom),
    along.dot(nearest) <= along.dot(corners.left)
  require along.dot(nearest) <= along.dot(corners.top),
    along.dot(nearest) <= along.dot(corners.right)
  claim corners.are_beyond(along, minimum)
}

spec fn is_outside_rim(p: Vector, minimum: Int) -> Bool { max(p.x, 0) >= rim(p, minimum).x }

proof fn ends_are_outside_rim(p: Vector, q: Vector, minimum: Int) {
  require is_clear_side(p, q, minimum)
  claim is_outside_rim(p, minimum) and is_outside_rim(q, minimum)

  prove is_clear_point(p, q, Share { at: 0, parts: 1 }, minimum)
  prove is_clear_point(p, q, Share { at: 1, parts: 1 }, minimum)
}

proof fn corner_is_beyond(p: Vector, minimum: Int) {
  require -minimum < p.y < minimum, is_outside_rim(p, minimum)
  claim is_beyond(p, rim(p, minimum), minimum)

  along = rim(p, minimum)
  mul_monotonic(minimum * minimum, along.dot(along), along.dot(along))
}

// A side that leads toward the circle at its foot, and away at its head, passes wide of it.
proof fn side_is_beyond(p: Vector, q: Vector, minimum: Int) {
  require minimum > 0, p.y < q.y, is_clear_side(p, q, minimum)
  require rim(p, minimum).dot(p.to(q)) < 0, rim(q, minimum).dot(p.to(q)) > 0
  claim is_beyond(p, p.to(q).square(), minimum)

  side = p.to(q)
  ends_are_outside_rim(p, q, minimum)
  side_passes_to_the_right(p, q, minimum)
  if p.dot(side) > 0 {
    end_is_nearest(p, side, minimum)
  } else if q.dot(side) < 0 {
    // This is the same case, upside down.
    end_is_nearest(Vector { x: q.x, y: -q.y }, Vector { x: -side.x, y: side.y }, minimum)
  } else {
    middle_is_nearest(p, q, minimum)
  }
}

proof fn side_passes_to_the_right(p: Vector, q: Vector, minimum: Int) {
  require minimum > 0, p.y < q.y, is_clear_side(p, q, minimum)
  require is_outside_rim(p, minimum), is_outside_rim(q, minimum)
  require rim(p, minimum).dot(p.to(q)) < 0, rim(q, minimum).dot(p.to(q)) > 0
  claim p.to(q).square().dot(p) > 0

  side = p.to(q)
  if p.y > 0 {
    // The side starts to the right of the circle's upper half, and leans left.
    prove p.x > 0 and side.x < 0
  } else if q.y < 0 {
    // It ends to the right of the lower half, and leans right.
    prove q.x > 0 and side.x > 0
  } else {
    // It's clear of the circle where it crosses y = 0.
    prove is_clear_point(p, q, Share { at: -p.y, parts: side.y }, minimum)
    prove interpolate(p.y, q.y, -p.y, side.y) == 0
    prove interpolate(p.x, q.x, -p.y, side.y) == side.square().dot(p)
    prove minimum * side.y > 0
    product_grows(1, 1, minimum * side.y, minimum * side.y)
  }
}

// The side's nearest point to 0 is on it, and is clear.
proof fn middle_is_nearest(p: Vector, q: Vector, minimum: Int) {
  require p.y < q.y, is_clear_side(p, q, minimum), p.dot(p.to(q)) <= 0 <= q.dot(p.to(q))
  require p.to(q).square().dot(p) > 0
  claim is_beyond(p, p.to(q).square(), minimum)

  side = p.to(q)
  (at, parts, reach) = (-p.dot(side), side.dot(side), side.square().dot(p))
  prove is_clear_point(p, q, Share { at, parts }, minimum)
  prove interpolate(p.x, q.x, at, parts) == reach * side.y
  prove interpolate(p.y, q.y, at, parts) == -reach * side.x
  prove reach * reach * parts >= minimum * minimum * parts * parts
}

// The side leads away from 0 at p, but toward it at the rim, so it's square to a way between them.
proof fn end_is_nearest(p: Vector, side: Vector, minimum: Int) {
  require side.y > 0, is_outside_rim(p, minimum), side.square().dot(p) > 0
  require rim(p, minimum).dot(side) < 0 < p.dot(side)
  claim side.square().dot(p) * side.square().dot(p) >= minimum * minimum * side.dot(side)

  (inner, reach, length) = (rim(p, minimum).x, side.square().dot(p), side.dot(side))
  prove (p.x - inner) * side.x > 0
  prove side.x > 0 and p.y < 0
  mul_monotonic(-p.y * side.y, p.x * side.x, side.y)
  product_grows(-p.y * length, -p.y * length, reach * side.x, reach * side.x)
  product_grows(inner * side.x, inner * side.x, -p.y * side.y, -p.y * side.y)
  mul_monotonic(minimum * minimum * side.x * side.x, p.y * p.y * length, length)
}
