// Finds out whether a letter's strokes overlap, which would leave holes in the layout.
//
// Every area that outlines enclose has one of their edges on its right, and that edge isn't level.
// So a walk up the left side of each such edge passes through all of those areas, however small.
import ./letter { Edge, Letter, Point, edges_around, extent }

// Says whether one polygon goes round some area more than once, two share some area and neither is
// a hole in the other, or a hole runs along the edge of a solid polygon that it's in.
pub fn overlap(letter: Letter) -> Bool {
  var strokes = List<Stroke>()

  // For each stroke, this has the positions of those that it lies inside.
  var outers = List.filled(letter.polygons.size, List<Int>())
  for j, corners in letter.polygons {
    stroke = Stroke.of(corners) else return true
    for i, earlier in strokes {
      match relation(earlier, stroke) {
        :separate => {}
        :holds => outers[j].push(i)
        :inside => outers[i].push(j)
        :clash => return true
      }
    }

    strokes.push(stroke)
  }

  // A stroke at an even depth is solid. Only those just inside it need trying, since a deeper one
  // can't run along its edge unless they do too.
  depths = outers.map(around => around.size)
  any i, hole in strokes {
    outers[i].any(outer => {
      depths[outer] % 2 == 0
        and depths[i] == depths[outer] + 1
        and runs_along_edge(hole, strokes[outer])
    })
  }
}

// A polygon that goes round no area more than once.
data Stroke { edges: List<Edge>, walks: List<Walk>, xs: (Int, Int), ys: (Int, Int) }

// An edge that's turned to run upward, and how its own polygon goes round the area to its left.
data Walk { path: Edge, stretches: List<Stretch> }

// Returns none if the polygon goes round some area more than once.
fn Stroke.of(corners: List<Point>) -> Stroke? {
  edges = edges_around(corners)
  var walks = List<Walk>()
  for Edge { start, end } in edges {
    if start.y == end.y { continue }
    path = if start.y < end.y { Edge { start, end } } else { Edge { start: end, end: start } }
    stretches = stretches_beside(path, :left, edges)
    if stretches.any(stretch => stretch.turns.abs() > 1) { return none }
    walks.push(Walk { path, stretches })
  }

  Stroke { edges, walks, xs: extent([corners], p => p.x), ys: extent([corners], p => p.y) }
}

// How one stroke's area lies to another's.
type Relation = separate | holds | inside | clash

fn relation(a: Stroke, b: Stroke) -> Relation {
  if are_apart(a.xs, b.xs) or are_apart(a.ys, b.ys) { return :separate }

  (from_a, from_b) = (survey(a, b), survey(b, a))
  if not (from_a.both or from_b.both) { return :separate }

  a_sticks_out = from_a.only_own or from_b.only_other
  b_sticks_out = from_b.only_own or from_a.only_other

  // If just one sticks out, the other is a hole in it. If neither does, they cover the same area.
  if a_sticks_out == b_sticks_out { :clash } else if a_sticks_out { :holds } else { :inside }
}

// Looks for a stretch with the hole's area on one side, and none of the solid's on the other. The
// solid covers all that the hole does, so both areas end there, which they don't at a seam.
fn runs_along_edge(hole: Stroke, solid: Stroke) -> Bool {
  var found = Survey {}
  for path in hole.edges {
    // This is only for speed, as most of a hole's edges are in line with none of the solid's.
    if not solid.edges.any(edge => is_in_line(path, edge)) { continue }

    for (near, far) in [(PathSide.left, PathSide.right), (PathSide.right, PathSide.left)] {
      found.add(stretches_beside(path, near, hole.edges), stretches_beside(path, far, solid.edges))
    }
  }

  found.only_own
}

fn are_apart(a: (Int, Int), b: (Int, Int)) -> Bool { a.1 <= b.0 or b.1 <= a.0 }

// The kinds of area that one stroke's walks pass through, by which of two strokes cover them.
data Survey { only_own: Bool = false, only_other: Bool = false, both: Bool = false }

fn survey(own: Stroke, other: Stroke) -> Survey {
  var found = Survey {}
  for Walk { path, stretches } in own.walks {
    found.add(stretches, stretches_beside(path, :left, other.edges))
  }

  found
}

// Takes in two strokes' stretches along one path.
fn Survey.add(edit self, ours: [Stretch], theirs: [Stretch]) {
  var i = 0, j = 0
  while i < ours.size and j < theirs.size {
    match (ours[i].turns != 0, theirs[j].turns != 0) {
      (true, true) => @both = true
      (true, false) => @only_own = true
      (false, true) => @only_other = true
      (false, false) => {}
    }

    (our_end, their_end) = (ours[i].end, theirs[j].end)
    if not their_end.is_before(our_end) { i += 1 }
    if not our_end.is_before(their_end) { j += 1 }
  }
}

// A place along a path, as the exact share `part / whole` of its length.
data Place { part: Int, whole: Int } where whole > 0

fn Place.is_before(self, other: Place) -> Bool {
  i128(@part) * other.whole < i128(other.part) * @whole
}

// A part of a walk, of some length, and how many times a polygon goes round the area beside it. The
// sign of `turns` says which way.
data Stretch { end: Place, turns: Int }

// A place where an outline crosses a walk, and what that adds to the turns.
data Crossing { at: Place, change: Int }

// The side of a path that a walk is on.
type PathSide = left | right

// Splits the walk wherever the outline crosses it. The walk is just to one side of the path, so a
// corner that's exactly in line with the path is on the walk's other side.
fn stretches_beside(path: Edge, side: PathSide, outline: [Edge]) -> List<Stretch> {
  // A corner is to the left of the walk if it's at least this far leftward of the path.
  left_of_walk = if side is :left { 1 } else { 0 }
  var turns = 0, crossings = List<Crossing>()
  for edge in outline {
    (from, to) = (path.leftward(edge.start), path.leftward(edge.end))
    if (from >= left_of_walk) == (to >= left_of_walk) { continue }

    // Far enough back along the path's line, the outline goes round nothing.
    change = (to - from).sign()
    at = Place { part: change * edge.leftward(path.start), whole: (to - from).abs() }
    if at.part <= 0 {
      turns += change
    } else if at.part < at.whole {
      crossings.push(Crossing { at, change })
    }
  }

  crossings.sort_with((a, b) => a.at.is_before(b.at))
  var stretches = List<Stretch>()
  for i, Crossing { at, change } in crossings {
    // There's no area between two crossings at the same place.
    if i == 0 or crossings[i - 1].at.is_before(at) { stretches.push(Stretch { end: at, turns }) }
    turns += change
  }

  stretches.push(Stretch { end: Place { part: 1, whole: 1 }, turns })
  stretches
}

fn is_in_line(path: Edge, edge: Edge) -> Bool {
  path.leftward(edge.start) == 0 and path.leftward(edge.end) == 0
}
