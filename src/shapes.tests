// Letters for the other tests.
import ./letter { Letter, Point, is_flat }

// Makes a letter from text such as "0,0 4,0 2,8", with " / " between polygons.
pub fn draw(polygons: Str, name: Char = '?') -> Letter {
  Letter(name, polygons.split('/').map(polygon => polygon.words().map(corner => point(corner))))
}

fn point(text: Str) -> Point {
  [x, y] = text.split(',').filter_map(number => number.to_int()) else panic("a corner is x,y")
  Point { x, y }
}

// These are 10 units wide and high, apart from the I and the dot.
pub fn a() -> Letter { draw("0,0 10,0 5,10", 'A') }
pub fn c() -> Letter { draw("0,0 10,0 10,2 2,2 2,8 10,8 10,10 0,10", 'C') }
pub fn i() -> Letter { draw("0,0 2,0 2,10 0,10", 'I') }
pub fn t() -> Letter { draw("4,0 6,0 6,8 10,8 10,10 0,10 0,8 4,8", 'T') }
pub fn v() -> Letter { draw("5,0 10,10 0,10", 'V') }
pub fn dot() -> Letter { draw("0,0 1,0 1,1 0,1", '.') }

// A generated letter on a small grid, whose edges often cross, touch and overlap.
pub data Scribble { first: [Corner; 4], second: [Corner; 3]? }
pub data Corner { x: GridLine, y: GridLine }
pub type GridLine = Int where -6 <= it <= 6

pub fn Scribble.letter(self, name: Char = '?') -> Letter {
  var polygons: List<List<Point>> = [points(@first)]
  if @second is some(corners) { polygons.push(points(corners)) }
  Letter(name, polygons)
}

fn points(corners: [Corner]) -> List<Point> {
  corners.map(corner => Point { x: corner.x, y: corner.y })
}
