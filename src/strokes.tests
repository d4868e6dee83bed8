import random
import ./jobs { random_nest, random_strokes }
import ./letter { max_length }
import ./shapes { draw }
import ./stroke_model { strokes_overlap }

// Asks the model too, and tries the polygons in the other order and the first the other way round.
fn verdict(drawing: Str) -> Bool {
  drawn = draw(drawing)
  answer = overlap(drawn)
  expect answer == strokes_overlap(drawn.polygons)
  expect answer == overlap(Letter('?', drawn.polygons.reversed()))
  expect answer == overlap(Letter('?', [drawn.polygons[0].reversed()] + drawn.polygons[1..]))
  answer
}

const square = "0,0 9,0 9,9 0,9"
const ring = "0,0 9,0 9,9 0,9 0,0 3,3 3,6 6,6 6,3 3,3"

test "polygons that share area overlap, if neither is a hole" {
  expect verdict("0,4 9,4 9,5 0,5 / 4,0 5,0 5,9 4,9")  // Neither has a corner inside the other.
  expect verdict("0,0 6,0 6,2 0,2 / 3,0 9,0 9,2 3,2")  // No edges cross.
  expect verdict("{square} / 1,1 5,1 5,5 1,5 / 4,4 8,4 8,8 4,8")  // Two holes overlap.
  expect verdict("0,0 4,0 4,9 0,9 / 4,0 9,0 9,9 4,9 / 2,2 6,2 6,6")  // A hole spans two bars.
  expect verdict("0,0 9,0 9,9 6,9 6,3 3,3 3,9 0,9 / 1,5 8,5 8,6 1,6")  // A bar bridges a U.
  expect verdict("{ring} / 2,2 7,2 7,7 2,7")  // The second covers the ring's counter too.
}

test "polygons that cover just the same area overlap, however they're drawn" {
  expect verdict("{square} / {each(square, "9,9 9,0 0,0 0,9", "0,0 4,0 9,0 9,9 9,9 0,9")}")
  expect verdict("{square} / 2,2 5,2 5,5 / 2,2 5,2 5,5")
}

test "a polygon that goes round some area twice overlaps itself" {
  expect verdict("{square} {square}")
  expect verdict("5,9 2,0 9,6 1,6 8,0")               // A star goes round its middle twice.
  expect verdict("{square} 0,0 3,3 6,3 6,6 3,6 3,3")  // The inner loop runs the same way.
}

test "touching isn't overlapping" {
  other = each("9,0 12,0 12,9 9,9", "9,3 12,3 12,5 9,5", "9,9 12,9 12,12", "9,4 12,0 12,9")
  expect not verdict("{square} / {other}")
  expect not verdict("0,0 9,0 9,6 / 3,2 6,4 0,9")  // They share part of a slope.
}

test "a hole may touch the outline at points, and hold an island" {
  expect not verdict("{square} / {each("2,2 7,2 7,7", "0,0 7,2 9,9", "4,0 9,4 4,9 0,4")}")
  expect not verdict("{square} / 1,1 8,1 8,8 1,8 / 2,2 7,2 7,7 2,7 / 3,3 6,3 6,6")
}

test "a hole overlaps if it runs along the edge of a solid polygon" {
  expect verdict("{square} / {each("0,0 9,0 9,9", "0,3 9,3 9,5 0,5", ring)}")
  expect verdict("{square} / {each("4,0 5,0 4,4", "9,4 9,5 4,4", "4,9 5,9 4,4", "0,4 0,5 4,4")}")
  expect verdict("{ring} / 1,1 8,1 8,3 1,3")  // Its middle is along the counter's edge.
  expect verdict("0,0 4,0 4,9 0,9 / 4,0 9,0 9,9 4,9 / 2,2 4,2 4,6")  // It's where two bars meet.

  // It's in an island.
  expect verdict("{square} / 1,1 8,1 8,8 1,8 / 2,2 7,2 7,7 2,7 / 3,3 7,3 7,6")
}

test "a hole may share a side with another hole, or with its island" {
  expect not verdict("{square} / 2,2 7,2 7,4 2,4 / 2,4 7,4 7,7 2,7")
  expect not verdict("{square} / 2,2 7,2 7,7 2,7 / 2,4 7,4 7,5 2,5")
}

test "a line of no width isn't an edge, of a solid polygon or of its hole" {
  expect not verdict("{ring} / {each("1,1 2,1 2,2", "1,1 1,2 2,2")}")
  expect not verdict("{square} / 2,2 2,0 7,0 2,0 2,2 5,2 5,5")

  // Two loops run opposite ways, on either side of x = 4.
  expect not verdict("0,0 4,0 4,9 9,9 9,0 4,0 4,9 0,9 / 2,2 4,2 4,6")
}

test "a polygon may have a seam, or cross itself, if it goes round nothing twice" {
  expect not verdict(ring)
  expect not verdict("{ring} / {each("3,3 6,3 6,6 3,6", "4,4 5,4 5,5", "1,1 2,1 2,2")}")
  expect not verdict("0,0 9,9 9,0 0,9")
  expect not verdict("{square} / 2,2 5,2 12,2 5,2 5,5")  // What sticks out has no area.
}

test "two loops of one polygon cancel out if they run opposite ways, even where they cross" {
  expect not verdict("0,4 9,4 9,5 0,5 0,4 4,0 4,9 5,9 5,0 4,0")
  expect verdict("0,4 9,4 9,5 0,5 0,4 4,0 5,0 5,9 4,9 4,0")
}

test "the thinnest overlap is found, in a letter of the largest size" {
  // Each tip is less than a hundred millionth of a unit from the slope, one on either side of it.
  n = max_length
  slope = "{-n},{-n} {n},{-n} {n},{n - 1}"
  expect not verdict("{slope} / {1 - n},{1 - n} {-n},{n} {-n},0")
  expect verdict("{slope} / {n - 1},{n - 2} {-n},{n} {-n},0")
}

test "a hole that only just misses the edge is told from one that's on it, at the largest size" {
  n = max_length
  expect verdict("{-n},{-n} {n},{-n} {n},{n} / {n - 2},{n - 2} {n - 1},{n - 1} 0,-1")

  // The second corner is less than a hundred millionth of a unit inside the slope.
  expect not verdict("{-n},{-n} {n},{-n} {n},{n - 1} / {n},{n - 1} {n - 1},{n - 2} {n - 1},0")
}

// A polygon is only kept if it doesn't overlap, so that the later ones meet holes and islands.
test "each polygon that's added to a letter is judged as the model judges it" (seed: u64) {
  var rng = random.new(seed), kept = List<List<Point>>()
  for corners in random_strokes(edit rng) {
    polygons = kept + [corners]
    expected = strokes_overlap(polygons)
    expect overlap(Letter('?', polygons)) == expected
    if not expected { kept = polygons }
  }
}

test "holes and islands at any depth are judged as the model judges them" (seed: u64) {
  var rng = random.new(seed)
  polygons = random_nest(edit rng)
  expect overlap(Letter('?', polygons)) == strokes_overlap(polygons)
}
