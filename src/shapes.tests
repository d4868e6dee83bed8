// Letters, and lines of them, for the other tests.
import ./font { Font }
import ./kerning { Kerns }
import ./letter { Letter, Point }
import ./wording { SpelledLine, spell_lines }

// Makes a letter from text such as "0,0 4,0 2,8", with " / " between polygons.
pub fn draw(polygons: Str, name: Char = '?') -> Letter {
  Letter(name, polygons.split('/').map(polygon => polygon.words().map(corner => point(corner))))
}

fn point(text: Str) -> Point {
  [x, y] = text.split(',').filter_map(number => number.to_int()) else panic("a corner is x,y")
  Point { x, y }
}

// These are 10 units wide and high, apart from the I and the dot.
pub fn a() -> Letter { draw("0,0 10,0 5,10", 'A') }
pub fn c() -> Letter { draw("0,0 10,0 10,2 2,2 2,8 10,8 10,10 0,10", 'C') }
pub fn i() -> Letter { draw("0,0 2,0 2,10 0,10", 'I') }
pub fn t() -> Letter { draw("4,0 6,0 6,8 10,8 10,10 0,10 0,8 4,8", 'T') }
pub fn v() -> Letter { draw("5,0 10,10 0,10", 'V') }
pub fn dot() -> Letter { draw("0,0 1,0 1,1 0,1", '.') }

pub fn font_of(letters: [Letter]) -> Font {
  Font { mm_per_unit: 1, letters: Map.of(letters, shape => (shape.name, shape)) }
}

pub fn small_font() -> Font {
  font_of([a(), c(), i(), t(), v(), dot(), draw("0,8 1,8 1,10", '’')])
}

// Spells wording that has just one line.
pub fn spell(font: Font, text: Str, kerns: Kerns = Map()) -> SpelledLine {
  [line] = spell_lines(font, text, kerns) else panic("expected one line")
  line
}

// A generated letter on a small grid, whose edges often cross, touch and overlap.
pub data Scribble { first: [Corner; 4], second: [Corner; 3]? }
pub data Corner { x: GridLine, y: GridLine }
pub type GridLine = Int where -6 <= it <= 6

pub fn Scribble.letter(self, name: Char = '?') -> Letter {
  var polygons: List<List<Point>> = [points(@first)]
  if @second is some(corners) { polygons.push(points(corners)) }
  Letter(name, polygons)
}

fn points(corners: [Corner]) -> List<Point> {
  corners.map(corner => Point { x: corner.x, y: corner.y })
}

// The textbook test of two outlines' distance, which shares nothing with the clearance module.
pub fn are_too_close(first: Letter, second: Letter, step: Int, minimum: Int) -> Bool {
  // Letters at opposite ends of the widest board would overflow the products below.
  if step >= first.width + minimum { return false }

  first.edges.any(e => second.edges.any(f => {
    p = Point { ..f.start, x: f.start.x + step }
    q = Point { ..f.end, x: f.end.x + step }
    (are_across(e.start, e.end, p, q) and are_across(p, q, e.start, e.end))
      or [p, q].any(corner => is_near(corner, e.start, e.end, minimum))
      or [e.start, e.end].any(corner => is_near(corner, p, q, minimum))
  }))
}

fn cross(from: Point, p: Point, q: Point) -> i128 {
  (p.x - from.x) * (q.y - from.y) - (p.y - from.y) * (q.x - from.x)
}

fn inner(from: Point, p: Point, q: Point) -> i128 {
  (p.x - from.x) * (q.x - from.x) + (p.y - from.y) * (q.y - from.y)
}

fn are_across(start: Point, end: Point, p: Point, q: Point) -> Bool {
  cross(start, end, p) * cross(start, end, q) < 0
}

fn is_near(p: Point, start: Point, end: Point, minimum: Int) -> Bool {
  squared = i128(minimum) * minimum
  if inner(start, p, end) <= 0 { return inner(start, p, p) < squared }
  if inner(end, p, start) <= 0 { return inner(end, p, p) < squared }
  cross(start, end, p) * cross(start, end, p) < squared * inner(start, end, end)
}
