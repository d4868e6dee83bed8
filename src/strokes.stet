// Refuses letters whose strokes overlap, which would leave holes in the layout.
//
// Overlaps are found by walks. A walk runs just to one side of an edge, and notes how many times a
// polygon goes round the area that it passes through.
//
// Every area that outlines enclose has one of their edges on its right, and that edge isn't level.
// So walks up the left side of each such edge pass through all of those areas, however small. They
// show whether a polygon goes round any of them twice, and which of two polygons holds the other.
//
// Whether a hole runs along a solid polygon's edge depends on both sides of the hole's own edges.
// So those are walked on the left and on the right, and the level ones are walked too.
import ./letter { Edge, Letter, Point, edges_around, extent }
import ./wording { SpelledLine, quoted }

pub data Overlapping { names: List<Char> }

pub fn Overlapping.message(self) -> Text {
  "strokes overlap in {quoted(@names)}: merge them into one outline"
}

// Refuses wording that uses letters whose strokes overlap, and names each one once, in order.
pub fn check(lines: [SpelledLine]) {
  claim succeeds == every line in lines {
    every shape in line.shapes { not overlap(shape) }
  }

  var shapes = List<Letter>()
  for i, line in lines {
    invariant every k in 0..i {
      every shape in lines[k].shapes { shapes.has(shape) }
    }

    invariant every shape in shapes {
      any other in lines { other.shapes.has(shape) }
    }

    for shape in line.shapes { shapes.push_unique(shape) }
  }

  names = shapes.filter(shape => overlap(shape)).map(shape => shape.name)
  if not names.is_empty() { fail Overlapping { names } }
}

// Says whether one polygon goes round some area more than once, two share some area and neither is
// a hole in the other, or a hole runs along the edge of a solid polygon that it's in.
pub fn overlap(letter: Letter) -> Bool {
  var strokes = List<Stroke>(), nesting = Nesting {}
  for corners in letter.polygons {
    stroke = Stroke.of(corners) else return true
    nesting.add(compare_with_all(stroke, strokes) else return true)
    strokes.push(stroke)
  }

  has_hole_along_edge(strokes, nesting)
}

// A polygon that goes round no area more than once.
data Stroke { edges: List<Edge>, walks: List<Walk>, xs: (Int, Int), ys: (Int, Int) }

// An edge that's turned to run upward, and how its own polygon goes round the area to its left.
data Walk { path: Edge, stretches: List<Stretch> }

// Returns none if the polygon goes round some area more than once.
fn Stroke.of(corners: List<Point>) -> Stroke? {
  edges = edges_around(corners)
  var walks = List<Walk>()
  for Edge { start, end } in edges {
    if start.y == end.y { continue }
    path = if start.y < end.y { Edge { start, end } } else { Edge { start: end, end: start } }
    stretches = stretches_beside(path, :left, edges)
    if stretches.any(stretch => stretch.turns.abs() > 1) { return none }
    walks.push(Walk { path, stretches })
  }

  Stroke { edges, walks, xs: extent([corners], p => p.x), ys: extent([corners], p => p.y) }
}

// The indexes of the earlier strokes that a stroke lies inside, and of those that it holds.
data Relatives { outers: List<Int> = [], inners: List<Int> = [] }

// Returns none if the stroke clashes with an earlier one.
fn compare_with_all(stroke: Stroke, earlier: [Stroke]) -> Relatives? {
  var found = Relatives {}
  for at, other in earlier {
    match relation(other, stroke) {
      :separate => {}
      :holds => found.outers.push(at)
      :inside => found.inners.push(at)
      :clash => return none
    }
  }

  found
}

// How one stroke's area lies to another's.
type Relation = separate | holds | inside | clash

fn relation(a: Stroke, b: Stroke) -> Relation {
  if are_apart(a.xs, b.xs) or are_apart(a.ys, b.ys) { return :separate }

  (from_a, from_b) = (survey(a, b), survey(b, a))
  if not (from_a.both or from_b.both) { return :separate }

  a_sticks_out = from_a.only_own or from_b.only_other
  b_sticks_out = from_b.only_own or from_a.only_other

  // If just one sticks out, the other is a hole in it. If neither does, they cover the same area.
  if a_sticks_out == b_sticks_out { :clash } else if a_sticks_out { :holds } else { :inside }
}

fn are_apart(a: (Int, Int), b: (Int, Int)) -> Bool { a.1 <= b.0 or b.1 <= a.0 }

// The kinds of area that one stroke's walks pass through, by which of two strokes cover them.
data Survey { only_own: Bool = false, only_other: Bool = false, both: Bool = false }

fn survey(own: Stroke, other: Stroke) -> Survey {
  var found = Survey {}
  for Walk { path, stretches } in own.walks {
    walk_together(stretches, stretches_beside(path, :left, other.edges), (in_own, in_other) => {
      match (in_own, in_other) {
        (true, true) => found.both = true
        (true, false) => found.only_own = true
        (false, true) => found.only_other = true
        (false, false) => {}
      }
    })
  }

  found
}

// For each stroke, this has the indexes of all those that it lies inside.
data Nesting { outers: List<List<Int>> = [] }

// Takes in the next stroke.
fn Nesting.add(edit self, take relatives: Relatives) {
  next = @outers.size
  for inner in relatives.inners { @outers[inner].push(next) }
  @outers.push(relatives.outers)
}

// Returns the solid stroke that this one is a hole in, with no other between them. A stroke is
// solid if it lies inside an even number of others.
fn Nesting.solid_around(self, at: Int) -> Int? {
  outers = @outers[at]
  if outers.size % 2 == 0 { return none }
  outers.first_where(outer => @outers[outer].size == outers.size - 1)
}

// Only the holes just inside a solid need trying, since a deeper one can't run along its edge
// unless they do too.
fn has_hole_along_edge(strokes: [Stroke], nesting: Nesting) -> Bool {
  any at, hole in strokes {
    nesting.solid_around(at) is some(solid) and runs_along_edge(hole, strokes[solid])
  }
}

fn runs_along_edge(hole: Stroke, solid: Stroke) -> Bool {
  hole.edges.any(path => {
    // This first test is only for speed, as most of a hole's edges are in line with none of the
    // solid's.
    solid.edges.any(edge => is_in_line(path, edge))
      and (both_end_at(path, hole, :left, solid) or both_end_at(path, hole, :right, solid))
  })
}

// Looks for a part of the path with the hole's area on one side, and none of the solid's on the
// other. The solid covers all that the hole does, so both areas end there. They don't at a seam.
fn both_end_at(path: Edge, hole: Stroke, hole_side: PathSide, solid: Stroke) -> Bool {
  near = stretches_beside(path, hole_side, hole.edges)
  far = stretches_beside(path, hole_side.opposite(), solid.edges)
  var is_found = false
  walk_together(near, far, (has_hole, solid_goes_on) => {
    if has_hole and not solid_goes_on { is_found = true }
  })

  is_found
}

// Follows two walks along one path. For each part of it in which neither changes, this tells
// `visit` whether each walk is inside its polygon.
fn walk_together(first: [Stretch], second: [Stretch], visit: fn(Bool, Bool)) {
  var i = 0, j = 0
  while i < first.size and j < second.size {
    visit(first[i].turns != 0, second[j].turns != 0)

    (first_end, second_end) = (first[i].end, second[j].end)
    if not second_end.is_before(first_end) { i += 1 }
    if not first_end.is_before(second_end) { j += 1 }
  }
}

// A place along a path, as the exact share `part / whole` of its length.
data Place { part: Int, whole: Int } where whole > 0

fn Place.is_before(self, other: Place) -> Bool {
  i128(@part) * other.whole < i128(other.part) * @whole
}

// A part of a walk, of some length, and how many times a polygon goes round the area beside it. The
// sign of `turns` says which way.
data Stretch { end: Place, turns: Int }

// A place where an outline crosses a walk, and what that adds to the turns.
data Crossing { at: Place, change: Int }

// The side of a path that a walk is on.
type PathSide = left | right

fn PathSide.opposite(self) -> PathSide {
  if self is :left { :right } else { :left }
}

// Splits the walk wherever the outline crosses it. The walk is just to one side of the path, so a
// corner that's exactly in line with the path is on the walk's other side.
fn stretches_beside(path: Edge, side: PathSide, outline: [Edge]) -> List<Stretch> {
  // A corner is to the left of the walk if it's at least this far leftward of the path.
  left_of_walk = if side is :left { 1 } else { 0 }
  var turns = 0, crossings = List<Crossing>()
  for edge in outline {
    (from, to) = (path.leftward(edge.start), path.leftward(edge.end))
    if (from >= left_of_walk) == (to >= left_of_walk) { continue }

    // Far enough back along the path's line, the outline goes round nothing.
    change = (to - from).sign()
    at = Place { part: change * edge.leftward(path.start), whole: (to - from).abs() }
    if at.part <= 0 {
      turns += change
    } else if at.part < at.whole {
      crossings.push(Crossing { at, change })
    }
  }

  crossings.sort_with((a, b) => a.at.is_before(b.at))
  var stretches = List<Stretch>()
  for i, Crossing { at, change } in crossings {
    // There's no area between two crossings at the same place.
    if i == 0 or crossings[i - 1].at.is_before(at) { stretches.push(Stretch { end: at, turns }) }
    turns += change
  }

  stretches.push(Stretch { end: Place { part: 1, whole: 1 }, turns })
  stretches
}

fn is_in_line(path: Edge, edge: Edge) -> Bool {
  path.leftward(edge.start) == 0 and path.leftward(edge.end) == 0
}
