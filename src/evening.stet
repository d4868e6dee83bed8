// Shares out a line's spare room. Starting from the tightest steps, each unit goes to the narrowest
// gap that can still take one, and to the leftmost of equals.
part proofs/evening

import ./fraction { Fraction, floor_of, is_at_most, is_less, whole }
import ./packing { Clearances, has_steps, none_is_tighter }

// Says that `other` is a way to place the same row within the same span.
pub spec fn is_rival(row: Clearances, span: Int, other: [Int]) -> Bool {
  row.allow(other) and other[row.gap_count()] - other[0] <= span
}

pub spec fn step_at(positions: [Int], gap: Int) -> Int { positions[gap + 1] - positions[gap] }

// Says that if `other` widens a gap, then it cuts some other gap down to the width that this one
// had, or less.
pub spec fn is_as_even_as(positions: [Int], other: [Int], means_at_zero: [Fraction]) -> Bool {
  positions.size == other.size == means_at_zero.size + 1 and every wider in 0..means_at_zero.size {
    if step_at(other, wider) > step_at(positions, wider) {
      any cut in 0..means_at_zero.size {
        step_at(other, cut) < step_at(positions, cut)
          and is_at_most(
            means_at_zero[cut],
            step_at(other, cut),
            means_at_zero[wider],
            step_at(positions, wider),
          )
      }
    }
  }
}

// Returns each letter's position, from 0 for the first to `span` for the last. A gap's mean width
// is its step plus its entry in `means_at_zero`.
pub fn even_out(row: Clearances, means_at_zero: [Fraction], span: Int) -> List<Int> {
  require means_at_zero.size == row.gap_count() > 0
  proved require row.least_span() <= span
  claim row.allow(result)
  claim result[0] == 0 and result[row.gap_count()] == span
  claim every other: List<Int> {
    if is_rival(row, span, other) { is_as_even_as(result, other, means_at_zero) }
  }

  turns = Turns(means_at_zero)
  var steps = row.neighbor_steps()
  loop {
    // The units so far went out in turn, so no rival gains one without undoing an earlier one.
    invariant is_fair(row, span, turns, steps)

    positions = row.pack_left(steps)
    latest = row.pack_right(steps, span)
    can_grow = List.filled_by(steps.size, gap => latest[gap + 1] - positions[gap] > steps[gap])
    prove every other: List<Int> {
      if is_rival(row, span, other) and has_steps(other, steps) {
        every gap in 0..steps.size { can_grow[gap] or step_at(other, gap) == steps[gap] }
      }
    } by {
      none_is_tighter(row, steps, positions, other, row.gap_count())
    }

    if not can_grow.has(true) {
      proof fair_and_full_is_even(row, span, turns, steps, can_grow, positions, means_at_zero)
      return positions
    }

    widened = widen(row, steps, can_grow, turns, span)
    proof taking_turns_is_fair(row, span, turns, steps, can_grow, widened)
    steps = widened
  }
}

// Lets the gaps that can grow take their turns, up to the first turn that wouldn't fit. That gap
// can never grow again, so this is called at most once for each gap.
fn widen(row: Clearances, steps: [Int], can_grow: [Bool], turns: Turns, span: Int) -> List<Int> {
  require steps.size == row.gap_count()
  proved require row.span(steps) <= span
  proved require can_grow.size == steps.size == turns.at_zero.size
  claim result.size == steps.size and row.span(result) <= span
  claim took_turns(turns, steps, can_grow, result)

  growing = can_grow.find(true) else panic("some gap can grow")
  var fitting = turns.of(growing, steps[growing]), too_many = turns.of(growing, span) + 1
  for gap, step in steps {
    if can_grow[gap] { fitting = min(fitting, turns.of(gap, step)) }
  }

  // On a tight board the answer is usually near, so the search starts with short strides.
  var widest: List<Int> = copy steps, stride = 1
  while too_many - fitting > 1 {
    invariant took_turns(turns, steps, can_grow, widest)

    turn = fitting + min(stride, (too_many - fitting) / 2)
    trial = List.filled_by(steps.size, gap => {
      if can_grow[gap] { max(steps[gap], turns.step_before(gap, turn)) } else { steps[gap] }
    })

    if row.span(trial) <= span {
      proof all_turns_before(turns, steps, can_grow, trial, turn)
      stride = 2 * (turn - fitting)
      fitting = turn
      widest = trial
    } else {
      too_many = turn
    }
  }

  widest
}

// Numbers every one-unit widening of every gap, in order of the mean width that it starts from.
// That lets a binary search hand out millions of units at once.
type Turns { at_zero: List<Int> }

fn Turns.new(means_at_zero: [Fraction]) -> Turns {
  claim result.go_by(means_at_zero)

  remainders = means_at_zero.map(mean => remainder(mean))
  order = smallest_first(remainders)

  var at_zero = means_at_zero.map(mean => mean.floor() * order.size)
  spec rounds = at_zero
  for rank, gap in order {
    invariant every k in 0..order.size {
      at_zero[order[k]] == rounds[order[k]] + if k < rank { k } else { 0 }
    }

    at_zero[gap] += rank
  }

  proof ranks_follow_widths(Turns { at_zero }, means_at_zero, remainders, order)
  Turns { at_zero }
}

// Returns the indexes of the values, with equal ones in their own order.
fn smallest_first(values: [Fraction]) -> List<Int> {
  claim is_ranking(result, values)

  var order = List.filled_by(values.size, i => i)
  order.sort_with((a, b) => values[a].is_below(values[b]))

  prove every i in 0..order.size { order.has(i) }

  // The sort's own claim needs every comparison to return, which isn't known of big numbers.
  for k in 1..order.size {
    if values[order[k]].is_below(values[order[k - 1]]) { panic("a sorted list never falls") }
  }

  proof never_falls(order, values, order.size - 1)
  order
}

fn remainder(value: Fraction) -> Fraction {
  claim is_remainder(result, value)

  value.sub(whole(value.floor()))
}

// Returns the turn at which a gap grows from `step` to one more.
fn Turns.of(self, gap: Int, step: Int) -> Int { @at_zero[gap] + step * @at_zero.size }

// Returns the step that a gap has reached once it has had all of its turns before `turn`.
fn Turns.step_before(self, gap: Int, turn: Int) -> Int {
  proved require 0 <= gap < @at_zero.size
  claim @exact(gap, result - 1) < turn <= @exact(gap, result)

  (turn - @at_zero[gap]).ceil_div(@at_zero.size)
}
