// A slow, plain version of the rule about overlapping strokes. It picks a point in every area that
// the outlines enclose, and shares only points and fractions with the program.
import ./fraction { Fraction, ratio, whole }
import ./letter { Edge, Point }

pub fn strokes_overlap(polygons: [List<Point>]) -> Bool {
  outlines = polygons.map(corners => sides(corners))
  spots = spots_among(outlines.flat_map(edges => edges))
  turns = outlines.map(edges => spots.map(spot => turns_around(spot, edges)))
  if turns.any(counts => counts.any(count => count.abs() > 1)) { return true }

  covers = turns.map(counts => counts.map(count => count != 0))
  any j in 0..covers.size {
    any i in 0..j {
      share_area(covers[i], covers[j])
        and not is_hole(covers[i], covers[j])
        and not is_hole(covers[j], covers[i])
    }
  }
}

fn share_area(a: [Bool], b: [Bool]) -> Bool {
  any spot in 0..a.size { a[spot] and b[spot] }
}

// A hole lies wholly inside the other polygon, and is smaller.
fn is_hole(inner: [Bool], outer: [Bool]) -> Bool {
  inner.count(is_covered => is_covered) < outer.count(is_covered => is_covered)
    and every spot in 0..inner.size { outer[spot] or not inner[spot] }
}

fn sides(corners: [Point]) -> List<Edge> {
  ring = corners + [corners[0]]
  List.filled_by(corners.size, i => Edge { start: ring[i], end: ring[i + 1] })
}

data Spot { x: Fraction, y: Fraction }

// No edge ends or crosses another between two cuts, so one row of spots meets every area there.
fn spots_among(edges: [Edge]) -> List<Spot> {
  cuts =
    edges.map(e => whole(e.start.y)) + edges.flat_map(e => edges.filter_map(f => meeting(e, f)))
  midpoints(cuts).flat_map(y => {
    midpoints(edges.filter_map(edge => x_at(edge, y))).map(x => Spot { x, y })
  })
}

fn midpoints(take values: List<Fraction>) -> List<Fraction> {
  values.sort_with((a, b) => a.is_below(b))
  values.dedup()
  List.filled_by(max(values.size - 1, 0), i => values[i].add(values[i + 1]).div(whole(2)))
}

// Returns the height at which f, if it were extended, would cross e.
fn meeting(e: Edge, f: Edge) -> Fraction? {
  (fx, fy) = (f.end.x - f.start.x, f.end.y - f.start.y)
  from_start = (e.start.x - f.start.x) * fy - (e.start.y - f.start.y) * fx
  from_end = (e.end.x - f.start.x) * fy - (e.end.y - f.start.y) * fx
  if from_start.sign() * from_end.sign() >= 0 { return none }
  whole(e.start.y).add(ratio(from_start, from_start - from_end).mul(whole(e.end.y - e.start.y)))
}

fn x_at(edge: Edge, y: Fraction) -> Fraction? {
  Edge { start, end } = edge
  if whole(start.y).is_below(y) == whole(end.y).is_below(y) { return none }
  y.sub(whole(start.y)).mul(ratio(end.x - start.x, end.y - start.y)).add(whole(start.x))
}

// Counts how often an outline goes round the spot, with clockwise turns as negative.
fn turns_around(spot: Spot, edges: [Edge]) -> Int {
  edges
    .filter(edge => x_at(edge, spot.y) is some(x) and spot.x.is_below(x))
    .sum(edge => (edge.end.y - edge.start.y).sign())
}
