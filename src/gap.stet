// Measures the exact area between the facing outlines of two neighbors.
import ./fraction { Fraction, ratio, whole }
import ./letter { Length }
import ./profile { Piece }

// A gap at any step, where the step is the distance between the two letters' left edges. The depth
// is measured from the narrowest point, so one more unit of step adds one unit at every height.
pub data Gap {
  height: Fraction,  // The total of the heights at which both letters have an outline.
  mean_at_zero: Fraction,
}

pub fn Gap.mean_width(self, step: Int) -> Fraction {
  claim result.is_sum(@mean_at_zero, step)

  @mean_at_zero.add(whole(step))
}

pub fn Gap.area(self, step: Int) -> Fraction { @mean_width(step).mul(@height) }

// Takes the first letter's right profile and the second's left. At each height, the gap counts as
// at most `depth` wider than its narrowest. Returns none if the letters share no height.
pub fn measure(first: [Piece], second: [Piece], depth: Length) -> Gap? {
  strips = strips_between(first, second)
  var narrowest = (try strips.first()).narrow
  for strip in strips { narrowest = narrowest.min(strip.narrow) }

  limit = narrowest.add(whole(depth))
  var height = whole(0), area = whole(0)
  for strip in strips {
    height = height.add(strip.height)
    area = area.add(strip.area_within(limit))
  }

  Gap { height, mean_at_zero: area.div(height) }
}

// Letters that share no height, such as a quote and a full stop, have no area between them. The
// distance between their bounding boxes stands in for the mean width.
pub fn between_boxes(first_width: Int) -> Gap {
  Gap { height: whole(0), mean_at_zero: whole(-first_width) }
}

// A trapezoid between two straight pieces, with the widths of its two ends at a step of zero.
data Strip { height: Fraction, narrow: Fraction, wide: Fraction }

fn strips_between(first: [Piece], second: [Piece]) -> List<Strip> {
  var strips = List<Strip>(), i = 0, j = 0
  while i < first.size and j < second.size {
    if strip_between(first[i], second[j]) is some(strip) { strips.push(strip) }
    if first[i].top.is_below(second[j].top) { i += 1 } else { j += 1 }
  }

  strips
}

fn strip_between(first: Piece, second: Piece) -> Strip? {
  (bottom, top) = (first.bottom.max(second.bottom), first.top.min(second.top))
  if not bottom.is_below(top) { return none }

  (lower, upper) = (width_at(first, second, bottom), width_at(first, second, top))
  Strip { height: top.sub(bottom), narrow: lower.min(upper), wide: lower.max(upper) }
}

// Each letter's reach takes away from the width.
fn width_at(first: Piece, second: Piece, y: Fraction) -> Fraction {
  whole(0).sub(first.ramp.at(y)).sub(second.ramp.at(y))
}

// Returns the strip's area, where no width counts for more than `limit`.
fn Strip.area_within(self, limit: Fraction) -> Fraction {
  if not limit.is_below(@wide) { return trapezoid(@height, @narrow, @wide) }
  if not @narrow.is_below(limit) { return @height.mul(limit) }

  sloping = @height.mul(limit.sub(@narrow)).div(@wide.sub(@narrow))
  trapezoid(sloping, @narrow, limit).add(@height.sub(sloping).mul(limit))
}

fn trapezoid(height: Fraction, narrow: Fraction, wide: Fraction) -> Fraction {
  height.mul(narrow.add(wide)).mul(ratio(1, 2))
}
