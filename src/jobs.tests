// Random jobs for the other tests, each with a small font, some wording and the rules.
import random
import ./font { Font }
import ./layout { Rules }
import ./letter { Letter, Point, is_flat }
import ./shapes { font_of }

// The drawings are as the sign maker gives them, before they're moved to x = 0.
pub data Job { drawings: Map<Char, List<List<Point>>>, text: Text, rules: Rules }

// No coordinate is farther from 0 than `reach`.
pub fn random_job(edit rng: random.Rng, reach: Int) -> Job {
  names = ['a', 'b', 'é', '<']
  var drawings = Map<Char, List<List<Point>>>(), text = ""
  for name in names { drawings[name] = random_drawing(edit rng, reach) }
  for _ in 0..rng.between(1, 7) {
    text.add(" ".repeat(max(rng.between(-5, 2), 0)))
    text.push_char(names[rng.below(names.size)])
  }

  if rng.chance(0.2) { text.add(" ") }
  rules = Rules {
    margin: rng.between(0, reach / 3),
    minimum: rng.between(1, reach / 3),
    depth: rng.between(0, reach),
    word_space: rng.between(0, reach / 2),
  }

  Job { drawings, text, rules }
}

// Half of the polygons are small marks. Those tuck under their neighbors, so that letters which
// aren't next to each other meet, and they often share no height.
fn random_drawing(edit rng: random.Rng, reach: Int) -> List<List<Point>> {
  var polygons = List<List<Point>>()
  count = if rng.chance(0.2) { rng.between(3, 5) } else { rng.between(1, 2) }
  while polygons.size < count {
    size = if rng.chance(0.5) { reach / 4 } else { 2 * reach }
    (left, bottom) = (rng.between(-reach, reach - size), rng.between(-reach, reach - size))
    var corners = List<Point>()
    for _ in 0..rng.between(3, 5) {
      corners.push(Point { x: left + rng.between(0, size), y: bottom + rng.between(0, size) })
    }

    if not is_flat(corners) { polygons.push(corners) }
  }

  polygons
}

pub fn Job.font(self) -> Font { font_of(@drawings.map((name, drawn) => Letter(name, drawn))) }
