// A slow, plain version of the spacing rules, for the other tests to compare with. It shares only
// letters and fractions with the program, and should stay that way.
import ./fraction { Fraction, ratio, whole }
import ./jobs { Job }
import ./letter { Edge, Letter }
import ./shapes { are_too_close }

// A job's letters in order, with the room for word spaces and the kern before each. `closest[j][i]`
// is the least step from letter i to a later letter j, before either of those is added.
pub data Line {
  letters: List<Letter>,
  spaces: List<Int>,
  kerns: List<Int>,
  closest: List<List<Int>>,
  margin: Int,
}

pub fn letters_and_spaces(job: Job) -> (List<Letter>, List<Int>) {
  var letters = List<Letter>(), spaces = List<Int>(), space = 0
  for name in job.text.chars {
    if name == ' ' {
      space += job.rules.word_space
    } else {
      spaces.push(if letters.is_empty() { 0 } else { space })
      letters.push(Letter(name, job.drawings[name]))
      space = 0
    }
  }

  (letters, spaces)
}

// Returns the kern before each letter, by whatever was typed just ahead of it.
pub fn kerns_before(job: Job) -> List<Int> {
  var kerns = List<Int>(), previous = ' '
  for name in job.text.chars {
    if name != ' ' { kerns.push(job.kerns.get("{previous}{name}") else 0) }
    previous = name
  }

  kerns
}

pub fn line(job: Job) -> Line {
  (letters, spaces) = letters_and_spaces(job)
  closest = List.filled_by(letters.size, j => {
    List.filled_by(j, i => slide(letters[i], letters[j], job.rules.minimum))
  })

  Line { letters, spaces, kerns: kerns_before(job), closest, margin: job.rules.margin }
}

// Slides the second letter left a unit at a time, until the next unit would break a rule.
fn slide(first: Letter, second: Letter, minimum: Int) -> Int {
  var step = first.width + minimum
  loop {
    next = step - 1
    is_in_order = next >= 1 and next + second.width >= first.width + 1
    if not is_in_order or are_too_close(first, second, next, minimum) { return step }
    step = next
  }
}

// Returns true if these first letters of the line keep their distance, order and word spaces, both
// as they stand and with the kerns taken out.
pub fn Line.is_clear(self, positions: [Int]) -> Bool {
  every j in 0..positions.size {
    every i in 0..j {
      spare = positions[j] - positions[i] - @spaces[i + 1..j + 1].sum() - @closest[j][i]
      spare >= 0 and spare - @kerns[i + 1..j + 1].sum() >= 0
    }
  }
}

// Sets each letter a step after the last, and then nudges it right until it's clear.
fn Line.set(self, steps: [Int]) -> List<Int> {
  var positions: List<Int> = [@margin]
  for gap, step in steps {
    positions.push(positions[gap] + step)
    while not @is_clear(positions) { positions[gap + 1] += 1 }
  }

  positions
}

fn Line.width_with(self, steps: [Int]) -> Int {
  @set(steps)[steps.size] + @letters[steps.size].width + @margin
}

pub fn Line.least_width(self) -> Int { @width_with(List.filled(@letters.size - 1, 0)) }

// Hands out the spare room a unit at a time, to the narrowest gap that can take one.
pub fn Line.even_positions(self, board_width: Int, depth: Int) -> List<Int> {
  if @letters.size == 1 { return [(board_width - @letters[0].width) / 2] }

  var steps = List.filled_by(@letters.size - 1, gap => {
    @closest[gap + 1][gap] + @spaces[gap + 1] + max(@kerns[gap + 1], 0)
  })

  var widths = List.filled_by(steps.size, gap => @width_to_even(gap, steps[gap], depth))
  var growing = List.filled_by(steps.size, gap => gap)
  while not growing.is_empty() {
    var narrowest = growing[0]
    for gap in growing {
      if widths[gap].is_below(widths[narrowest]) { narrowest = gap }
    }

    steps[narrowest] += 1
    widths[narrowest] = widths[narrowest].add(whole(1))
    if @width_with(steps) > board_width {
      steps[narrowest] -= 1
      growing.retain(gap => gap != narrowest)
    }
  }

  @set(steps)
}

// Returns what each gap's mean width would be at a step of zero, less any word space or kern.
pub fn Line.means_at_zero(self, depth: Int) -> List<Fraction> {
  List.filled_by(@letters.size - 1, gap => @width_to_even(gap, 0, depth))
}

// Returns the least width at which none of those means is below `least_mean`.
pub fn Line.length_at(self, means_at_zero: [Fraction], least_mean: Int) -> Int {
  @width_with(means_at_zero.map(mean => -mean.sub(whole(least_mean)).floor()))
}

fn Line.width_to_even(self, gap: Int, step: Int, depth: Int) -> Fraction {
  added = @spaces[gap + 1] + @kerns[gap + 1]
  mean_gap(@letters[gap], @letters[gap + 1], step, depth).sub(whole(added))
}

pub fn mean_gap(a: Letter, b: Letter, step: Int, depth: Int) -> Fraction {
  (area(a, b, step, depth) else return whole(step - a.width)).div(whole(shared_height(a, b)))
}

pub fn shared_height(a: Letter, b: Letter) -> Int {
  heights = (a.edges + b.edges).map(edge => edge.start.y).sorted()
  var total = 0
  for i in 1..heights.size {
    middle = ratio(heights[i - 1] + heights[i], 2)
    if width_at(a, b, 0, 0, middle) is not none { total += heights[i] - heights[i - 1] }
  }

  total
}

// Between two cuts the width is linear, so two samples inside give its value at both ends.
pub fn area(a: Letter, b: Letter, step: Int, depth: Int) -> Fraction? {
  var cuts = cuts_of(a, depth) + cuts_of(b, depth)
  cuts.sort_with((y, z) => y.is_below(z))
  cuts.dedup()

  var cells = List<(Fraction, Fraction, Fraction)>()
  for i in 1..cuts.size {
    height = cuts[i].sub(cuts[i - 1])
    third = height.div(whole(3))
    low = width_at(a, b, step, depth, cuts[i - 1].add(third)) else continue
    high = width_at(a, b, step, depth, cuts[i].sub(third)) else continue
    cells.push((height, low.add(low).sub(high), high.add(high).sub(low)))
  }

  var narrowest = (try cells.first()).1
  for (_, low, high) in cells { narrowest = narrowest.min(low).min(high) }

  limit = narrowest.add(whole(depth))
  var total = whole(0)
  for (height, low, high) in cells {
    mean = if low == high {
      low.min(limit)
    } else {
      integral(high, limit).sub(integral(low, limit)).div(high.sub(low))
    }

    total = total.add(height.mul(mean))
  }

  total
}

// An antiderivative of min(width, limit).
fn integral(width: Fraction, limit: Fraction) -> Fraction {
  excess = width.sub(limit).max(whole(0))
  width.mul(width).sub(excess.mul(excess)).div(whole(2))
}

// Returns the height of every corner, of every point where two edges would cross if extended, and
// of every point on an edge that's `depth` to the left or right of a corner.
fn cuts_of(letter: Letter, depth: Int) -> List<Fraction> {
  var cuts = letter.edges.map(edge => whole(edge.start.y))
  for x in letter.edges.flat_map(edge => [edge.start.x - depth, edge.start.x + depth]) {
    for Edge { start, end } in letter.edges {
      if min(start.x, end.x) < x < max(start.x, end.x) {
        cuts.push(whole(start.y).add(ratio((x - start.x) * (end.y - start.y), end.x - start.x)))
      }
    }
  }

  for e in letter.edges {
    for f in letter.edges {
      (ex, ey) = (e.end.x - e.start.x, e.end.y - e.start.y)
      (fx, fy) = (f.end.x - f.start.x, f.end.y - f.start.y)
      if ex * fy == ey * fx { continue }
      along = ratio((f.start.x - e.start.x) * fy - (f.start.y - e.start.y) * fx, ex * fy - ey * fx)
      cuts.push(whole(e.start.y).add(along.mul(whole(ey))))
    }
  }

  cuts
}

// A corner below y and one above it are the lips of a mouth, which hides whatever is more than
// `depth` behind both.
fn width_at(a: Letter, b: Letter, step: Int, depth: Int, y: Fraction) -> Fraction? {
  var left = try crossings(a, y).last(), right = try crossings(b, y).first()
  for (below, above) in corners_around(a, y) { left = left.max(whole(min(below, above) - depth)) }
  for (below, above) in corners_around(b, y) { right = right.min(whole(max(below, above) + depth)) }
  right.add(whole(step)).sub(left)
}

// Pairs the x of each corner below the height y with that of each corner above it.
fn corners_around(letter: Letter, y: Fraction) -> List<(Int, Int)> {
  corners = letter.edges.map(edge => edge.start)
  above = corners.filter(corner => y.is_below(whole(corner.y)))
  corners.filter(corner => whole(corner.y).is_below(y)).flat_map(p => above.map(q => (p.x, q.x)))
}

// Returns each x at which the outline crosses the height y, from left to right.
fn crossings(letter: Letter, y: Fraction) -> List<Fraction> {
  var xs = List<Fraction>()
  for Edge { start, end } in letter.edges {
    if whole(start.y).is_below(y) == whole(end.y).is_below(y) { continue }
    xs.push(y.sub(whole(start.y)).mul(ratio(end.x - start.x, end.y - start.y)).add(whole(start.x)))
  }

  xs.sort_with((x, z) => x.is_below(z))
  xs
}
