// Why an empty straight lane between two edges keeps all of their points apart.
part of clearance

// Says that b can slide to the step `from`, and to every larger one.
spec fn slides_from(a: Edge, b: Edge, from: Int, minimum: Int) -> Bool {
  every step: Int {
    if step >= from { edge_can_slide_to(a, b, step, minimum) }
  }
}

// Along the direction (x, y), a ends by `side`, and b begins at least `lane` after it.
spec fn has_lane(a: Edge, b: Edge, step: Int, x: Int, y: Int, side: Int, lane: Int) -> Bool {
  x * a.start.x + y * a.start.y <= side
    and x * a.end.x + y * a.end.y <= side
    and x * b.start.x + y * b.start.y + x * step >= side + lane
    and x * b.end.x + y * b.end.y + x * step >= side + lane
}

// A lane's width is multiplied by the direction's length.
spec fn is_wide_enough(lane: Int, x: Int, y: Int, minimum: Int) -> Bool {
  x * x + y * y > 0 and lane >= 0 and lane * lane >= minimum * minimum * (x * x + y * y)
}

proof fn boxes_let_edges_slide(a: Edge, b: Edge, from: Int, minimum: Int) {
  require minimum >= 0
  claim if from >= a.right() - b.left() + minimum
      or a.bottom() - b.top() >= minimum
      or b.bottom() - a.top() >= minimum {
    slides_from(a, b, from, minimum)
  }

  if from >= a.right() - b.left() + minimum {
    lane_lets_edges_slide(a, b, from, minimum, 1, 0, a.right(), minimum)
  } else if a.bottom() - b.top() >= minimum {
    lane_lets_edges_slide(a, b, from, minimum, 0, -1, -a.bottom(), minimum)
  } else if b.bottom() - a.top() >= minimum {
    lane_lets_edges_slide(a, b, from, minimum, 0, 1, a.top(), minimum)
  }
}

proof fn lane_lets_edges_slide(
  a: Edge,
  b: Edge,
  from: Int,
  minimum: Int,
  x: Int,
  y: Int,
  side: Int,
  lane: Int,
) {
  require x >= 0, has_lane(a, b, from, x, y, side, lane), is_wide_enough(lane, x, y, minimum)
  claim slides_from(a, b, from, minimum)

  prove every step: Int {
    if step >= from { edge_can_slide_to(a, b, step, minimum) }
  } by {
    lane_at_one_step(a, b, step, minimum, x, y, side, lane)
  }
}

proof fn lane_at_one_step(
  a: Edge,
  b: Edge,
  step: Int,
  minimum: Int,
  x: Int,
  y: Int,
  side: Int,
  lane: Int,
) {
  require x >= 0, has_lane(a, b, step, x, y, side, lane), is_wide_enough(lane, x, y, minimum)
  claim edge_can_slide_to(a, b, step, minimum)

  prove every pair: PointPair {
    if pair.is_valid() {
      is_at_least(max(pair.dx(a, b, step), 0), pair.dy(a, b), minimum * pair.parts)
    }
  } by {
    // Each point stays on its own edge's side of the lane.
    point_is_between_ends(a, x, y, pair.on_a, pair.parts, side)
    point_is_between_ends(b, -x, -y, pair.on_b, pair.parts, x * step - side - lane)
    dx = max(pair.dx(a, b, step), 0)
    crossing_is_long(dx, pair.dy(a, b), x, y, lane * pair.parts, minimum * pair.parts)
  }
}

// No point of an edge is farther along a direction than both of its ends.
proof fn point_is_between_ends(edge: Edge, x: Int, y: Int, at: Int, parts: Int, most: Int) {
  require 0 <= at <= parts
  require x * edge.start.x + y * edge.start.y <= most, x * edge.end.x + y * edge.end.y <= most
  claim x * interpolate(edge.start.x, edge.end.x, at, parts)
      + y * interpolate(edge.start.y, edge.end.y, at, parts)
    <= most * parts
}

// Any way across a lane is at least as long as the lane is wide, by the Cauchy-Schwarz inequality.
proof fn crossing_is_long(dx: Int, dy: Int, x: Int, y: Int, lane: Int, minimum: Int) {
  require is_wide_enough(lane, x, y, minimum), x * dx + y * dy >= lane
  claim dx * dx + dy * dy >= minimum * minimum

  across = x * dx + y * dy
  aside = x * dy - y * dx

  // This is Pythagoras, for the parts of the way that run across the lane and along it.
  prove (dx * dx + dy * dy) * (x * x + y * y) == across * across + aside * aside
  product_grows(lane, lane, across, across)
  prove (dx * dx + dy * dy) * (x * x + y * y) >= minimum * minimum * (x * x + y * y)
}

proof fn sliding_keeps_letters_apart(first: Letter, second: Letter, step: Int, minimum: Int) {
  claim if can_slide_to(first, second, step, minimum) { is_clear_at(first, second, step, minimum) }

  if not can_slide_to(first, second, step, minimum) { return }
  prove every a in first.edges {
    every b in second.edges { edges_apart(a, b, step, minimum) }
  } by {
    prove edge_can_slide_to(a, b, step, minimum)
  }

  // The first letter's outline is to the right of p, and the second's is to the left of q.
  prove every p: Spot, q: Spot, on_a: EdgePoint, on_b: EdgePoint {
    every a in first.edges {
      every b in second.edges {
        if p.parts == q.parts and p.faces(a, on_a, 1) and q.faces(b, on_b, -1) {
          is_at_least(q.x + step * q.parts - p.x, q.y - p.y, minimum * p.parts)
        }
      }
    }
  } by {
    pair = PointPair { parts: p.parts, on_a: on_a.at, on_b: on_b.at }
    farther_right(a, b, step, minimum, pair, q.x + step * q.parts - p.x)
  }
}

proof fn farther_right(a: Edge, b: Edge, step: Int, minimum: Int, pair: PointPair, dx: Int) {
  require edge_can_slide_to(a, b, step, minimum), pair.is_valid(), dx >= pair.dx(a, b, step)
  claim is_at_least(dx, pair.dy(a, b), minimum * pair.parts)
}
