// Shares out a line's spare room. Starting from the tightest steps, each unit goes to the narrowest
// gap that can still take one, and to the leftmost of equals.
import ./fraction { Fraction, whole }
import ./packing { Clearances }

// Returns each letter's position, from 0 for the first to `span` for the last. A gap's mean width
// is its step plus its entry in `means_at_zero`.
pub fn even_out(row: Clearances, means_at_zero: [Fraction], span: Int) -> List<Int> {
  require means_at_zero.size == row.gap_count() > 0
  proved require row.least_span() <= span
  claim row.allow(result)
  claim result[0] == 0 and result[row.gap_count()] == span

  turns = Turns(means_at_zero)
  var steps = row.neighbor_steps()
  loop {
    positions = row.pack_left(steps)
    latest = row.pack_right(steps, span)
    can_grow = List.filled_by(steps.size, gap => latest[gap + 1] - positions[gap] > steps[gap])
    if not can_grow.has(true) { return positions }

    steps = widen(row, steps, can_grow, turns, span)
  }
}

// Lets the gaps that can grow take their turns, up to the first turn that wouldn't fit. That gap
// can never grow again, so this is called at most once for each gap.
fn widen(row: Clearances, steps: [Int], can_grow: [Bool], turns: Turns, span: Int) -> List<Int> {
  require steps.size == row.gap_count()
  proved require row.span(steps) <= span
  claim result.size == steps.size and row.span(result) <= span

  growing = can_grow.find(true) else panic("some gap can grow")
  var fitting = turns.of(growing, steps[growing]), too_many = turns.of(growing, span) + 1
  for gap, step in steps {
    if can_grow[gap] { fitting = min(fitting, turns.of(gap, step)) }
  }

  // On a tight board the answer is usually near, so the search starts with short strides.
  var widest: List<Int> = copy steps, stride = 1
  while too_many - fitting > 1 {
    turn = fitting + min(stride, (too_many - fitting) / 2)
    trial = List.filled_by(steps.size, gap => {
      if can_grow[gap] { max(steps[gap], turns.step_before(gap, turn)) } else { steps[gap] }
    })

    if row.span(trial) <= span {
      stride = 2 * (turn - fitting)
      fitting = turn
      widest = trial
    } else {
      too_many = turn
    }
  }

  widest
}

// Numbers every one-unit widening of every gap, in order of the mean width that it starts from.
// That lets a binary search hand out millions of units at once.
type Turns { at_zero: List<Int> }

fn Turns.new(means_at_zero: [Fraction]) -> Turns {
  remainders = means_at_zero.map(mean => mean.sub(whole(mean.floor())))
  var order = List.filled_by(remainders.size, gap => gap)
  order.sort_with((a, b) => remainders[a].is_below(remainders[b]))

  var at_zero = means_at_zero.map(mean => mean.floor() * order.size)
  for rank, gap in order { at_zero[gap] += rank }
  Turns { at_zero }
}

// Returns the turn at which a gap grows from `step` to one more.
fn Turns.of(self, gap: Int, step: Int) -> Int { @at_zero[gap] + step * @at_zero.size }

// Returns the step that a gap has reached once it has had all of its turns before `turn`.
fn Turns.step_before(self, gap: Int, turn: Int) -> Int {
  (turn - @at_zero[gap]).ceil_div(@at_zero.size)
}
