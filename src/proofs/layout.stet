// Why a row keeps its clearances just when it keeps the rules about real letters.
part of layout

// Says that the second letter may follow the first at the step `least`, and at every larger one.
spec fn is_safe_from(first: Letter, second: Letter, least: Int, minimum: Int) -> Bool {
  in_order(first, second, least) and every step: Int {
    if step >= least { is_clear_at(first, second, step, minimum) }
  }
}

spec fn are_safe(row: Clearances, spelled: SpelledLine, rules: Rules) -> Bool {
  row.behind.size == spelled.slots.size and every j in 0..spelled.slots.size {
    every i in 0..j {
      spec_room_to_reserve(spelled, rules, i, j) >= 0
        and is_safe_from(
          spelled.letter(i),
          spelled.letter(j),
          row.behind[j][i] - spec_room_to_reserve(spelled, rules, i, j),
          rules.minimum,
        )
    }
  }
}

proof fn allowed_is_safe(spelled: SpelledLine, rules: Rules, row: Clearances, positions: [Int]) {
  require are_safe(row, spelled, rules), row.allow(positions)
  require every position in positions { 0 <= position <= Int.max_value() }
  claim keeps_clearances(spelled, rules, positions)
  claim every j in 0..positions.size {
    every i in 0..j {
      may_follow(spelled.letter(i), spelled.letter(j), positions[j] - positions[i], rules.minimum)
    }
  }
}

spec fn is_barred_below(first: Letter, second: Letter, least: Int, minimum: Int) -> Bool {
  every step: Int {
    if may_follow(first, second, step, minimum) { step >= least }
  }
}

spec fn are_tight(row: Clearances, spelled: SpelledLine, rules: Rules) -> Bool {
  row.behind.size == spelled.slots.size and every j in 0..spelled.slots.size {
    every i in 0..j {
      is_barred_below(
        spelled.letter(i),
        spelled.letter(j),
        row.behind[j][i] - spec_room_to_reserve(spelled, rules, i, j),
        rules.minimum,
      )
    }
  }
}

proof fn what_fits_is_allowed(spelled: SpelledLine, rules: Rules, row: Clearances) {
  require are_safe(row, spelled, rules), are_tight(row, spelled, rules)
  claim every board_width: Int, other: List<Int> {
    if would_fit(spelled, rules, board_width, other) { row.allow(other) }
  }
}

spec fn leave_out_spaces_and_kerns(
  means: [Fraction],
  spelled: SpelledLine,
  rules: Rules,
  gaps: [Gap],
) -> Bool {
  means.size == gaps.size == spelled.slots.size - 1 and every i in 0..gaps.size {
    means[i].is_sum(gaps[i].mean_at_zero, -spec_space_or_kern(spelled, rules, i))
  }
}

proof fn even_row_is_even_line(
  spelled: SpelledLine,
  rules: Rules,
  span: Int,
  gaps: [Gap],
  row: Clearances,
  means: [Fraction],
  offsets: [Int],
  positions: [Int],
) {
  require row.behind.size == spelled.slots.size
  require leave_out_spaces_and_kerns(means, spelled, rules, gaps),
    positions.size == offsets.size == gaps.size + 1
  require every i in 0..offsets.size { positions[i] == positions[0] + offsets[i] }
  require gaps.size == 0 or every other: List<Int> {
    if is_rival(row, span, other) { is_as_even_as(offsets, other, means) }
  }

  claim every other: List<Int> {
    if is_rival(row, span, other) { is_no_evener(other, positions, spelled, rules, gaps) }
  } by {
    prove gaps.size == 0 or is_as_even_as(offsets, other, means)
    prove every cut in 0..gaps.size {
      every wider in 0..gaps.size {
        if is_at_most(means[cut], step_at(other, cut), means[wider], step_at(offsets, wider)) {
          is_at_most(
            gaps[cut].mean_at_zero,
            step_at(other, cut) - spec_space_or_kern(spelled, rules, cut),
            gaps[wider].mean_at_zero,
            step_at(positions, wider) - spec_space_or_kern(spelled, rules, wider),
          )
        }
      }
    } by {
      compare_sums(
        means[cut],
        gaps[cut].mean_at_zero,
        -spec_space_or_kern(spelled, rules, cut),
        step_at(other, cut),
        means[wider],
        gaps[wider].mean_at_zero,
        -spec_space_or_kern(spelled, rules, wider),
        step_at(offsets, wider),
      )
    }
  }
}

proof fn compare_sums(
  a_sum: Fraction,
  a: Fraction,
  a_added: Int,
  a_extra: Int,
  b_sum: Fraction,
  b: Fraction,
  b_added: Int,
  b_extra: Int,
) {
  require a_sum.is_sum(a, a_added),
    b_sum.is_sum(b, b_added),
    is_at_most(a_sum, a_extra, b_sum, b_extra)
  claim is_at_most(a, a_extra + a_added, b, b_extra + b_added)
}

// Packing the row with the steps that just reach a gap gives the least length that does.
proof fn packed_is_shortest(
  spelled: SpelledLine,
  rules: Rules,
  gaps: [Gap],
  row: Clearances,
  mean_gap: Int,
  steps: [Int],
  packed: [Int],
) {
  require are_safe(row, spelled, rules), are_tight(row, spelled, rules)
  require packed.size == spelled.slots.size == gaps.size + 1 == steps.size + 1, packed[0] == 0
  require every i in 0..steps.size { whole_mean(spelled, rules, gaps, i, steps[i]) == mean_gap }
  require every j in 1..packed.size { row.is_held(steps, packed, j, packed[j]) }
  claim every board_width: Int, other: List<Int> {
    if would_fit(spelled, rules, board_width, other)
        and has_gaps_of(spelled, rules, gaps, other, mean_gap) {
      board_width >= right_end(spelled, packed) + 2 * rules.margin
    }
  } by {
    what_fits_is_allowed(spelled, rules, row)
    none_is_tighter(row, steps, packed, other, steps.size)
  }
}

// If a gap of an even line fell short, `other` would widen it, and so cut another to as little.
proof fn even_gaps_reach(
  spelled: SpelledLine,
  rules: Rules,
  gaps: [Gap],
  positions: [Int],
  other: [Int],
  mean_gap: Int,
) {
  require is_no_evener(other, positions, spelled, rules, gaps)
  require has_gaps_of(spelled, rules, gaps, other, mean_gap)
  claim has_gaps_of(spelled, rules, gaps, positions, mean_gap)

  prove every cut in 0..gaps.size {
    every wider in 0..gaps.size {
      if is_at_most(
        gaps[cut].mean_at_zero,
        step_at(other, cut) - spec_space_or_kern(spelled, rules, cut),
        gaps[wider].mean_at_zero,
        step_at(positions, wider) - spec_space_or_kern(spelled, rules, wider),
      ) {
        whole_mean(spelled, rules, gaps, wider, step_at(positions, wider)) >= mean_gap
      }
    }
  } by {
    floors_keep_order(
      gaps[cut].mean_at_zero,
      step_at(other, cut) - spec_space_or_kern(spelled, rules, cut),
      gaps[wider].mean_at_zero,
      step_at(positions, wider) - spec_space_or_kern(spelled, rules, wider),
    )
  }
}

proof fn floors_keep_order(a: Fraction, a_extra: Int, b: Fraction, b_extra: Int) {
  require is_at_most(a, a_extra, b, b_extra)
  claim floor_of(a) + a_extra <= floor_of(b) + b_extra

  (a_whole, b_above) = (floor_of(a) + a_extra, floor_of(b) + b_extra + 1)
  (a_over, b_over) = (a.over() + a_extra * a.under(), b.over() + b_extra * b.under())
  prove a_whole * a.under() <= a_over and b_over < b_above * b.under()
}

// A line that fills the board can take just the gaps that it has.
pub proof fn full_line_takes_what_it_reaches(line: Layout, mean_gap: Int) {
  require line.is_full()
  claim line.cannot_take(mean_gap, line.room()) == not line.reaches(mean_gap)

  prove every other: List<Int> {
    if would_fit(line.spelled, line.rules, line.room() + 2 * line.rules.margin, other)
        and has_gaps_of(line.spelled, line.rules, line.gaps, other, mean_gap) {
      line.reaches(mean_gap)
    }
  } by {
    even_gaps_reach(line.spelled, line.rules, line.gaps, line.positions, other, mean_gap)
  }
}
