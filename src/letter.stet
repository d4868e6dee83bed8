// The shape of a letter. Lengths are whole units, x runs to the right, and y runs up.

// No length that comes in is larger than this, so that a product of two fits in an Int.
pub const max_length = 100_000_000

pub type Length = Int where 0 <= it <= max_length
pub type PositiveLength = Int where 1 <= it <= max_length

pub data Point { x: Int, y: Int }
pub data Edge { start: Point, end: Point }

pub fn Edge.left(self) -> Int { min(@start.x, @end.x) }
pub fn Edge.right(self) -> Int { max(@start.x, @end.x) }
pub fn Edge.bottom(self) -> Int { min(@start.y, @end.y) }
pub fn Edge.top(self) -> Int { max(@start.y, @end.y) }

// Returns how far the point is to the left of the edge's line, multiplied by the edge's length.
pub fn Edge.leftward(self, point: Point) -> Int {
  (@end.x - @start.x) * (point.y - @start.y) - (@end.y - @start.y) * (point.x - @start.x)
}

// A letter's leftmost point is at x = 0, so its position in a line is that of its left edge.
pub type Letter {
  pub readonly name: Char,
  pub readonly polygons: List<List<Point>>,
  pub readonly edges: List<Edge>,
  pub readonly width: Int,
  pub readonly bottom: Int,
  pub readonly top: Int,
}
  // The edges, which are measured, are the sides of the polygons, which are drawn.
  claim every corners in @polygons {
    every i in 0..corners.size {
      any edge in @edges { is_side(edge, corners, i) }
    }
  }

  claim every edge in @edges {
    any corners in @polygons {
      any i in 0..corners.size { is_side(edge, corners, i) }
    }
  }

  // The width, bottom and top are those of the smallest box that holds every corner.
  claim every corners in @polygons {
    every corner in corners { 0 <= corner.x <= @width and @bottom <= corner.y <= @top }
  }

  claim has_corner_at_x(@polygons, 0) and has_corner_at_x(@polygons, @width)
  claim has_corner_at_y(@polygons, @bottom) and has_corner_at_y(@polygons, @top)

// Says that the edge runs from corner i to the next, or from the last corner back to the first.
spec fn is_side(edge: Edge, corners: [Point], i: Int) -> Bool {
  0 <= i < corners.size
    and edge.start == corners[i]
    and edge.end == corners[if i == corners.size - 1 { 0 } else { i + 1 }]
}

spec fn has_corner_at_x(polygons: [List<Point>], x: Int) -> Bool {
  any corners in polygons {
    any corner in corners { corner.x == x }
  }
}

spec fn has_corner_at_y(polygons: [List<Point>], y: Int) -> Bool {
  any corners in polygons {
    any corner in corners { corner.y == y }
  }
}

// Says that the polygons are the drawn ones, corner for corner, moved left by `shift`.
spec fn is_moved(polygons: [List<Point>], drawn: [List<Point>], shift: Int) -> Bool {
  polygons.size == drawn.size and every i in 0..drawn.size {
    polygons[i].size == drawn[i].size and every j in 0..drawn[i].size {
      polygons[i][j].x == drawn[i][j].x - shift and polygons[i][j].y == drawn[i][j].y
    }
  }
}

// Makes a letter from one or more polygons, which may be drawn at any x.
pub fn Letter.new(name: Char, drawn: [List<Point>]) -> Letter {
  claim result.name == name
  claim any shift: Int { is_moved(result.polygons, drawn, shift) }

  (left, right) = extent(drawn, corner => corner.x)
  (bottom, top) = extent(drawn, corner => corner.y)
  polygons = drawn.map(corners => corners.map(corner => Point { ..corner, x: corner.x - left }))
  prove is_moved(polygons, drawn, left)
  edges = polygons.flat_map(corners => edges_around(corners))
  Letter { name, polygons, edges, width: right - left, bottom, top }
}

// Returns the least and the greatest of one coordinate.
pub fn extent(polygons: [List<Point>], coordinate: fn(Point) -> Int) -> (Int, Int) {
  values = polygons.flat_map(corners => corners.map(coordinate))
  (some(least), some(greatest)) = (values.min(), values.max()) else panic("a letter has corners")
  (least, greatest)
}

pub fn edges_around(corners: [Point]) -> List<Edge> {
  List.filled_by(corners.size, i => Edge {
    start: corners[i],
    end: corners[(i + 1) % corners.size],
  })
}

// Returns true if the corners all lie on one straight line, and so enclose nothing.
pub fn is_flat(corners: [Point]) -> Bool {
  start = corners.first() else return true
  end = corners.first_where(corner => corner != start) else return true
  edge = Edge { start, end }
  corners.all(corner => edge.leftward(corner) == 0)
}
