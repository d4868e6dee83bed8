// A slow, plain version of the rule about overlapping strokes. It picks a point in every area that
// the outlines enclose, and shares only points and fractions with the program.
import ./fraction { Fraction, ratio, whole }
import ./letter { Edge, Point }

pub fn strokes_overlap(polygons: [List<Point>]) -> Bool {
  // Rows of spots cross no level edge, so the letter is also tried on its side.
  overlap_along_rows(polygons) or overlap_along_rows(on_its_side(polygons))
}

fn overlap_along_rows(polygons: [List<Point>]) -> Bool {
  outlines = polygons.map(corners => sides(corners))
  spots = rows_among(outlines.flat_map(edges => edges)).flat_map(row => row)
  turns = outlines.map(edges => spots.map(spot => turns_around(spot, edges)))
  if turns.any(counts => counts.any(count => count.abs() > 1)) { return true }

  covers = turns.map(counts => counts.map(count => count != 0))
  have_clash = any j in 0..covers.size {
    any i in 0..j {
      share_area(covers[i], covers[j])
        and not is_hole(covers[i], covers[j])
        and not is_hole(covers[j], covers[i])
    }
  }

  solids = covers.filter(cover => covers.count(other => is_hole(cover, other)) % 2 == 0)
  have_clash or any solid in solids {
    any hole in covers { is_hole(hole, solid) and runs_along_edge(hole, solid) }
  }
}

// The solid's area ends between two neighboring spots, and the hole has the one that's inside it.
fn runs_along_edge(hole: [Bool], solid: [Bool]) -> Bool {
  any spot in 1..solid.size {
    solid[spot - 1] != solid[spot] and (hole[spot - 1] or hole[spot])
  }
}

// Says that a cutter, which fills what an odd number of outlines go round, leaves material at the
// letter's outermost area on all four sides. This knows nothing of holes, solids or overlaps.
pub fn fills_its_outline(polygons: [List<Point>]) -> Bool {
  fills_ends_of_rows(polygons) and fills_ends_of_rows(on_its_side(polygons))
}

fn fills_ends_of_rows(polygons: [List<Point>]) -> Bool {
  outlines = polygons.map(corners => sides(corners))
  rows_among(outlines.flat_map(edges => edges)).all(row => {
    turns = row.map(spot => outlines.sum(edges => turns_around(spot, edges).abs()))
    drawn = turns.filter(count => count > 0)
    drawn.is_empty() or (drawn[0] % 2 == 1 and drawn[drawn.size - 1] % 2 == 1)
  })
}

fn on_its_side(polygons: [List<Point>]) -> List<List<Point>> {
  polygons.map(corners => corners.map(corner => Point { x: corner.y, y: corner.x }))
}

fn share_area(a: [Bool], b: [Bool]) -> Bool {
  any spot in 0..a.size { a[spot] and b[spot] }
}

// A hole lies wholly inside the other polygon, and is smaller.
fn is_hole(inner: [Bool], outer: [Bool]) -> Bool {
  inner.count(is_covered => is_covered) < outer.count(is_covered => is_covered)
    and every spot in 0..inner.size { outer[spot] or not inner[spot] }
}

fn sides(corners: [Point]) -> List<Edge> {
  ring = corners + [corners[0]]
  List.filled_by(corners.size, i => Edge { start: ring[i], end: ring[i + 1] })
}

data Spot { x: Fraction, y: Fraction }

// No edge ends or crosses another between two cuts, so one row of spots meets every area there. A
// row starts and ends outside the letter.
fn rows_among(edges: [Edge]) -> List<List<Spot>> {
  cuts =
    edges.map(e => whole(e.start.y)) + edges.flat_map(e => edges.filter_map(f => meeting(e, f)))
  xs = edges.map(e => e.start.x).sorted()
  outside = [whole(xs[0] - 1), whole(xs[xs.size - 1] + 1)]
  midpoints(cuts).map(y => {
    midpoints(edges.filter_map(edge => x_at(edge, y)) + outside).map(x => Spot { x, y })
  })
}

fn midpoints(take values: List<Fraction>) -> List<Fraction> {
  values.sort_with((a, b) => a.is_below(b))
  values.dedup()
  List.filled_by(max(values.size - 1, 0), i => values[i].add(values[i + 1]).div(whole(2)))
}

// Returns the height at which f, if it were extended, would cross e.
fn meeting(e: Edge, f: Edge) -> Fraction? {
  (fx, fy) = (f.end.x - f.start.x, f.end.y - f.start.y)
  from_start = (e.start.x - f.start.x) * fy - (e.start.y - f.start.y) * fx
  from_end = (e.end.x - f.start.x) * fy - (e.end.y - f.start.y) * fx
  if from_start.sign() * from_end.sign() >= 0 { return none }
  whole(e.start.y).add(ratio(from_start, from_start - from_end).mul(whole(e.end.y - e.start.y)))
}

fn x_at(edge: Edge, y: Fraction) -> Fraction? {
  Edge { start, end } = edge
  if whole(start.y).is_below(y) == whole(end.y).is_below(y) { return none }
  y.sub(whole(start.y)).mul(ratio(end.x - start.x, end.y - start.y)).add(whole(start.x))
}

// Counts how often an outline goes round the spot, with clockwise turns as negative.
fn turns_around(spot: Spot, edges: [Edge]) -> Int {
  edges
    .filter(edge => x_at(edge, spot.y) is some(x) and spot.x.is_below(x))
    .sum(edge => (edge.end.y - edge.start.y).sign())
}
