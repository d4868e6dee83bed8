// Why taking turns leaves the gaps even. Whatever else widens a gap has to undo a turn that came
// before that gap's next one.
part of evening

// This is Turns.of, for any step.
spec fn Turns.exact(self, gap: Int, step: Int) -> Int {
  opaque
  (@at_zero.get(gap) else 0) + step * @at_zero.size
}

// Says that a wider gap never has its turn before a narrower one.
spec fn Turns.go_by(self, means: [Fraction]) -> Bool {
  @at_zero.size == means.size and every a in 0..means.size {
    every b in 0..means.size {
      every a_step: Step, b_step: Step {
        if @exact(a, a_step.units) < @exact(b, b_step.units) {
          is_at_most(means[a], a_step.units, means[b], b_step.units)
        }
      }
    }
  }
}

spec data Step { units: Int }

// Says that `other` undoes a turn that came before the next one of this gap.
spec fn undoes_earlier_turn(turns: Turns, steps: [Int], other: [Int], gap: Int) -> Bool {
  any cut in 0..steps.size {
    step_at(other, cut) < steps[cut]
      and turns.exact(cut, step_at(other, cut)) < turns.exact(gap, steps[gap])
  }
}

// Says that a rival which takes back any of these steps can't widen a gap without undoing an
// earlier turn.
spec fn is_fair(row: Clearances, span: Int, turns: Turns, steps: [Int]) -> Bool {
  steps.size == row.gap_count() and every other: List<Int> {
    if is_rival(row, span, other) and not has_steps(other, steps) {
      every gap in 0..steps.size {
        if step_at(other, gap) > steps[gap] { undoes_earlier_turn(turns, steps, other, gap) }
      }
    }
  }
}

spec fn only_these_grow(row: Clearances, span: Int, steps: [Int], can_grow: [Bool]) -> Bool {
  can_grow.size == steps.size and every other: List<Int> {
    if is_rival(row, span, other) and has_steps(other, steps) {
      every gap in 0..steps.size { can_grow[gap] or step_at(other, gap) == steps[gap] }
    }
  }
}

// Says that no gap has had a turn that comes after the next one of a gap that can grow.
spec fn took_turns(turns: Turns, steps: [Int], can_grow: [Bool], widened: [Int]) -> Bool {
  widened.size == steps.size == can_grow.size and every gap in 0..steps.size {
    widened[gap] >= steps[gap] and every waiting in 0..steps.size {
      if widened[gap] > steps[gap] and can_grow[waiting] {
        turns.exact(gap, widened[gap] - 1) < turns.exact(waiting, widened[waiting])
      }
    }
  }
}

proof fn all_turns_before(turns: Turns, steps: [Int], can_grow: [Bool], widened: [Int], turn: Int) {
  require widened.size == steps.size == can_grow.size
  require every gap in 0..steps.size { widened[gap] >= steps[gap] }
  require every gap in 0..steps.size {
    if widened[gap] > steps[gap] { turns.exact(gap, widened[gap] - 1) < turn }
  }

  require every gap in 0..steps.size {
    if can_grow[gap] { turn <= turns.exact(gap, widened[gap]) }
  }

  claim took_turns(turns, steps, can_grow, widened)
}

// A rival that undoes one of the new turns, and none of the old, can only widen a gap that could
// grow, whose next turn comes later.
proof fn taking_turns_is_fair(
  row: Clearances,
  span: Int,
  turns: Turns,
  steps: [Int],
  can_grow: [Bool],
  widened: [Int],
) {
  require is_fair(row, span, turns, steps), only_these_grow(row, span, steps, can_grow)
  require took_turns(turns, steps, can_grow, widened)
  claim is_fair(row, span, turns, widened)
}

proof fn fair_and_full_is_even(
  row: Clearances,
  span: Int,
  turns: Turns,
  steps: [Int],
  can_grow: [Bool],
  positions: [Int],
  means: [Fraction],
) {
  require is_fair(row, span, turns, steps),
    only_these_grow(row, span, steps, can_grow),
    not can_grow.has(true)
  require turns.go_by(means), means.size == steps.size, positions.size == steps.size + 1
  require every gap in 0..steps.size { step_at(positions, gap) == steps[gap] }
  claim every other: List<Int> {
    if is_rival(row, span, other) { is_as_even_as(positions, other, means) }
  }
}

// Says that `order` has each index once, and that their values never fall.
spec fn is_ranking(order: [Int], values: [Fraction]) -> Bool {
  order.size == values.size
    and every i in 0..values.size { order.has(i) and 0 <= order[i] < values.size }
    and every k in 0..order.size {
      every l in 0..k {
        order[l] != order[k] and not is_less(values[order[k]], values[order[l]])
      }
    }
}

proof fn never_falls(order: [Int], values: [Fraction], last: Int) {
  require last < order.size, every i in order { 0 <= i < values.size }
  require every k in 1..order.size { not is_less(values[order[k]], values[order[k - 1]]) }
  claim every k in 0..=last {
    every l in 0..k { not is_less(values[order[k]], values[order[l]]) }
  }

  if last <= 0 { return }
  never_falls(order, values, last - 1)
  prove every l in 0..last - 1 { not is_less(values[order[last]], values[order[l]]) } by {
    order_carries_over(values[order[last]], values[order[last - 1]], values[order[l]])
  }
}

proof fn order_carries_over(a: Fraction, b: Fraction, c: Fraction) {
  require not is_less(a, b), not is_less(b, c)
  claim not is_less(a, c)
}

spec fn is_remainder(rest: Fraction, value: Fraction) -> Bool {
  opaque
  rest.is_ratio(value.over() - floor_of(value) * value.under(), value.under())
}

proof fn ranks_follow_widths(
  turns: Turns,
  means: [Fraction],
  remainders: [Fraction],
  order: [Int],
) {
  require turns.at_zero.size == means.size == remainders.size, is_ranking(order, remainders)
  require every gap in 0..means.size { is_remainder(remainders[gap], means[gap]) }
  require every k in 0..order.size {
    turns.at_zero[order[k]] == floor_of(means[order[k]]) * order.size + k
  }

  claim turns.go_by(means)

  prove every a in 0..means.size {
    every b in 0..means.size {
      every a_step: Step, b_step: Step {
        if turns.exact(a, a_step.units) < turns.exact(b, b_step.units) {
          is_at_most(means[a], a_step.units, means[b], b_step.units)
        }
      }
    }
  } by {
    (a_rank, b_rank) = (order.find(a) else 0, order.find(b) else 0)
    (a_round, b_round) = (floor_of(means[a]) + a_step.units, floor_of(means[b]) + b_step.units)
    prove turns.exact(a, a_step.units) == a_round * order.size + a_rank
    prove turns.exact(b, b_step.units) == b_round * order.size + b_rank
    compare_by_remainders(
      means[a],
      a_step.units,
      remainders[a],
      means[b],
      b_step.units,
      remainders[b],
    )
  }
}

proof fn compare_by_remainders(
  a: Fraction,
  a_step: Int,
  a_rest: Fraction,
  b: Fraction,
  b_step: Int,
  b_rest: Fraction,
) {
  require is_remainder(a_rest, a), is_remainder(b_rest, b)
  require floor_of(a) + a_step <= floor_of(b) + b_step
  require floor_of(a) + a_step < floor_of(b) + b_step or not is_less(b_rest, a_rest)
  claim is_at_most(a, a_step, b, b_step)

  (a_over, b_over) = (a.over() - floor_of(a) * a.under(), b.over() - floor_of(b) * b.under())
  rounds = (floor_of(b) + b_step) - (floor_of(a) + a_step)
  prove 0 <= a_over < a.under() and 0 <= b_over < b.under()
  if rounds > 0 {
    mul_monotonic(1, rounds, a.under() * b.under())
  } else {
    mul_monotonic(
      a_rest.over() * b_rest.under(),
      b_rest.over() * a_rest.under(),
      a.under() * b.under(),
    )
    prove a_over * b.under() * (a_rest.under() * b_rest.under())
      <= b_over * a.under() * (a_rest.under() * b_rest.under())
  }

  prove a_over * b.under() <= b_over * a.under() + rounds * a.under() * b.under()
}
