// Random jobs for the other tests, each with a small font, some wording, the rules and kerns.
import random
import ./font { Font }
import ./kerning
import ./layout { Rules }
import ./letter { Letter, Point, is_flat, max_length }
import ./shapes { font_of }
import ./stroke_model { strokes_overlap }
import ./wording { SpelledLine }

// The drawings are as the sign maker gives them, before they're moved to x = 0. A kern's key is its
// two letters.
pub data Job {
  drawings: Map<Char, List<List<Point>>>,
  text: Text,
  rules: Rules,
  kerns: Map<Text, Int> = Map(),
}

// No coordinate is farther from 0 than `reach`. The command refuses strokes that overlap, though
// the modules that space letters can take them.
pub fn random_job(edit rng: random.Rng, reach: Int, may_overlap: Bool = true) -> Job {
  names = ['a', 'b', 'é', '<']
  var drawings = Map<Char, List<List<Point>>>()
  for name in names {
    drawings[name] = random_drawing(edit rng, reach, may_overlap)
  }

  text = random_line(edit rng, names)
  rules = Rules {
    margin: rng.between(0, reach / 3),
    minimum: rng.between(1, reach / 3),
    depth: rng.between(0, reach),
    word_space: rng.between(0, reach / 2),
  }

  Job { drawings, text, rules, kerns: random_kerns(edit rng, names, reach) }
}

// Half of the jobs have none. Some kerns name a letter that the font lacks.
fn random_kerns(edit rng: random.Rng, names: [Char], reach: Int) -> Map<Text, Int> {
  var kerns = Map<Text, Int>()
  if rng.chance(0.5) { return kerns }

  for first in names + ['-'] {
    for second in names {
      if rng.chance(0.5) { kerns["{first}{second}"] = rng.between(-reach, reach) }
    }
  }

  kerns
}

fn random_line(edit rng: random.Rng, names: [Char]) -> Text {
  var text = ""
  for _ in 0..rng.between(1, 7) {
    text.add(" ".repeat(max(rng.between(-5, 2), 0)))
    text.push_char(names[rng.below(names.size)])
  }

  if rng.chance(0.2) { text.add(" ") }
  text
}

// Returns a job of up to four lines, with blank ones among them.
pub fn random_sign(edit rng: random.Rng, reach: Int) -> Job {
  var job = random_job(edit rng, reach, may_overlap: false)
  for _ in 0..rng.below(4) {
    if rng.chance(0.2) { job.text = " \n{job.text}\n" }
    job.text = "{job.text}\n{random_line(edit rng, job.drawings.keys())}"
  }

  job
}

// Half of the polygons are small marks. Those tuck under their neighbors, so that letters which
// aren't next to each other meet, and they often share no height.
fn random_drawing(edit rng: random.Rng, reach: Int, may_overlap: Bool) -> List<List<Point>> {
  var polygons = List<List<Point>>()
  count = if rng.chance(0.2) { rng.between(3, 5) } else { rng.between(1, 2) }
  while polygons.size < count {
    size = if rng.chance(0.5) { reach / 4 } else { 2 * reach }
    (left, bottom) = (rng.between(-reach, reach - size), rng.between(-reach, reach - size))
    var corners = List<Point>()
    for _ in 0..rng.between(3, 5) {
      corners.push(Point { x: left + rng.between(0, size), y: bottom + rng.between(0, size) })
    }

    if is_flat(corners) { continue }
    if may_overlap or not strokes_overlap(polygons + [corners]) { polygons.push(corners) }
  }

  polygons
}

pub fn Job.font(self) -> Font { font_of(@drawings.map((name, drawn) => Letter(name, drawn))) }

pub fn Job.spell(self) -> SpelledLine {
  shapes.spell(@font(), @text, kerning.parse(@kerns.map((pair, amount) => "{pair}={amount}")))
}

// Draws on a tiny grid, so that polygons often touch, nest or cover just the same area.
pub fn random_strokes(edit rng: random.Rng) -> List<List<Point>> {
  var polygons = List<List<Point>>()
  for _ in 0..rng.between(1, 4) { polygons.push(random_stroke(edit rng, polygons)) }
  sometimes_enlarged(edit rng, polygons, reach: 3)
}

// Draws holes, islands and their own holes, in any order. Each is drawn in a box that's inside the
// last one, and that often shares a side with it.
pub fn random_nest(edit rng: random.Rng) -> List<List<Point>> {
  var polygons = List<List<Point>>(), low = Point { x: -9, y: -9 }, high = Point { x: 9, y: 9 }
  for _ in 0..rng.between(2, 5) {
    polygons.push(random_shape(edit rng, low, high))
    insets = List.filled_by(4, _ => if rng.chance(0.15) { 0 } else { rng.between(1, 2) })
    low = Point { x: low.x + insets[0], y: low.y + insets[1] }
    high = Point { x: high.x - insets[2], y: high.y - insets[3] }
  }

  rng.shuffle(edit polygons)
  sometimes_enlarged(edit rng, polygons, reach: 9)
}

// Returns the box, a diamond that touches its sides, or the box with a spike of no width that runs
// to the middle of the grid or to its rim.
fn random_shape(edit rng: random.Rng, low: Point, high: Point) -> List<Point> {
  var corners: List<Point> = [low, Point { ..low, x: high.x }, high, Point { ..high, x: low.x }]
  if rng.chance(0.15) {
    (x, y) = (rng.between(low.x + 1, high.x - 1), rng.between(low.y + 1, high.y - 1))
    corners = [Point { ..low, x }, Point { ..high, y }, Point { ..high, x }, Point { ..low, y }]
  } else if rng.chance(0.4) {
    bend = Point { x: 9 * rng.between(-1, 1), y: low.y }
    corners.append([low, bend, Point { ..bend, y: high.y }, bend])
  }

  if rng.chance(0.5) { corners.reverse() }
  corners
}

// Half of the letters are stretched and slanted to near the largest size, where one corner may be
// nudged. No coordinate that comes in is farther from 0 than `reach`.
fn sometimes_enlarged(
  edit rng: random.Rng,
  take polygons: List<List<Point>>,
  reach: Int,
) -> List<List<Point>> {
  if rng.chance(0.5) { return polygons }

  scale = max_length / (2 * reach + 2) - rng.between(1, 999)
  slant = rng.between(0, max_length / (2 * reach + 3))
  for edit corners in polygons {
    for edit p in corners {
      p = Point { x: scale * p.x + slant * p.y, y: scale * p.y - slant * p.x }
    }
  }

  if rng.chance(0.5) { polygons[0][0].x += rng.between(-1, 1) }
  polygons
}

fn random_stroke(edit rng: random.Rng, earlier: [List<Point>]) -> List<Point> {
  loop {
    var corners = random_loop(edit rng, earlier)
    if rng.chance(0.2) {
      // A seam runs to a second loop and back.
      second = random_loop(edit rng, earlier + [corners])
      corners = corners + [corners[0]] + second + [second[0]]
    }

    if not is_flat(corners) { return corners }
  }
}

// Returns a box, a scribble, or an earlier polygon that may have lost a corner.
fn random_loop(edit rng: random.Rng, earlier: [List<Point>]) -> List<Point> {
  var corners = List<Point>()
  for _ in 0..rng.between(3, 5) {
    corners.push(Point { x: rng.between(-3, 3), y: rng.between(-3, 3) })
  }

  if rng.chance(0.6) {
    (p, q) = (corners[0], corners[1])
    corners = [p, Point { x: q.x, y: p.y }, q, Point { x: p.x, y: q.y }]
  } else if rng.chance(0.5) and rng.choice(earlier) is some(original) {
    corners = original
    if corners.size > 3 and rng.chance(0.7) { corners.remove(rng.below(corners.size)) }
  }

  if rng.chance(0.5) { corners.reverse() }
  first = rng.below(corners.size)
  corners[first..] + corners[..first]
}
