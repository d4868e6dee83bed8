// Why an empty straight lane between two edges keeps all of their points apart.
part of clearance

// Says that the edges are apart at the step `from`, and at every larger one.
spec fn apart_from(a: Edge, b: Edge, from: Int, minimum: Int) -> Bool {
  every step: Int {
    if step >= from { edges_apart(a, b, step, minimum) }
  }
}

// Along the direction (x, y), a ends by `side`, and b begins at least `lane` after it.
spec fn has_lane(a: Edge, b: Edge, step: Int, x: Int, y: Int, side: Int, lane: Int) -> Bool {
  x * a.start.x + y * a.start.y <= side
    and x * a.end.x + y * a.end.y <= side
    and x * b.start.x + y * b.start.y + x * step >= side + lane
    and x * b.end.x + y * b.end.y + x * step >= side + lane
}

// A lane's width is multiplied by the direction's length.
spec fn is_wide_enough(lane: Int, x: Int, y: Int, minimum: Int) -> Bool {
  x * x + y * y > 0 and lane >= 0 and lane * lane >= minimum * minimum * (x * x + y * y)
}

proof fn boxes_keep_edges_apart(a: Edge, b: Edge, from: Int, minimum: Int) {
  require minimum >= 0
  claim if from >= a.right() - b.left() + minimum
      or a.bottom() - b.top() >= minimum
      or b.bottom() - a.top() >= minimum {
    apart_from(a, b, from, minimum)
  }

  if from >= a.right() - b.left() + minimum {
    lane_keeps_edges_apart(a, b, from, minimum, 1, 0, a.right(), minimum)
  } else if a.bottom() - b.top() >= minimum {
    lane_keeps_edges_apart(a, b, from, minimum, 0, -1, -a.bottom(), minimum)
  } else if b.bottom() - a.top() >= minimum {
    lane_keeps_edges_apart(a, b, from, minimum, 0, 1, a.top(), minimum)
  }
}

proof fn lane_keeps_edges_apart(
  a: Edge,
  b: Edge,
  from: Int,
  minimum: Int,
  x: Int,
  y: Int,
  side: Int,
  lane: Int,
) {
  require x >= 0, has_lane(a, b, from, x, y, side, lane), is_wide_enough(lane, x, y, minimum)
  claim apart_from(a, b, from, minimum)

  prove every step: Int {
    if step >= from { edges_apart(a, b, step, minimum) }
  } by {
    lane_at_one_step(a, b, step, minimum, x, y, side, lane)
  }
}

proof fn lane_at_one_step(
  a: Edge,
  b: Edge,
  step: Int,
  minimum: Int,
  x: Int,
  y: Int,
  side: Int,
  lane: Int,
) {
  require has_lane(a, b, step, x, y, side, lane), is_wide_enough(lane, x, y, minimum)
  claim edges_apart(a, b, step, minimum)

  prove every parts: Int, i: Int, j: Int {
    if 0 <= i <= parts and 0 <= j <= parts { cuts_apart(a, b, step, minimum, parts, i, j) }
  } by {
    // Each cut stays on its own edge's side of the lane.
    cut_is_between_ends(a, x, y, i, parts, side)
    cut_is_between_ends(b, -x, -y, j, parts, x * step - side - lane)
    dx = cut(b.start.x, b.end.x, j, parts) + step * parts - cut(a.start.x, a.end.x, i, parts)
    dy = cut(b.start.y, b.end.y, j, parts) - cut(a.start.y, a.end.y, i, parts)
    crossing_is_long(dx, dy, x, y, lane * parts, minimum * parts)
  }
}

// No point of an edge is farther along a direction than both of its ends.
proof fn cut_is_between_ends(edge: Edge, x: Int, y: Int, at: Int, parts: Int, most: Int) {
  require 0 <= at <= parts
  require x * edge.start.x + y * edge.start.y <= most, x * edge.end.x + y * edge.end.y <= most
  claim x * cut(edge.start.x, edge.end.x, at, parts) + y * cut(edge.start.y, edge.end.y, at, parts)
    <= most * parts
}

// Any way across a lane is at least as long as the lane is wide, by the Cauchy-Schwarz inequality.
proof fn crossing_is_long(dx: Int, dy: Int, x: Int, y: Int, lane: Int, minimum: Int) {
  require is_wide_enough(lane, x, y, minimum), x * dx + y * dy >= lane
  claim dx * dx + dy * dy >= minimum * minimum

  across = x * dx + y * dy
  aside = x * dy - y * dx

  // This is Pythagoras, for the parts of the way that run across the lane and along it.
  prove (dx * dx + dy * dy) * (x * x + y * y) == across * across + aside * aside
  product_grows(lane, lane, across, across)
  prove (dx * dx + dy * dy) * (x * x + y * y) >= minimum * minimum * (x * x + y * y)
}
