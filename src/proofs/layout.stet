// Why a row keeps its clearances just when it keeps the rules about real letters.
part of layout

// Says that the second letter may follow the first at the step `least`, and at every larger one.
spec fn is_safe_from(first: Letter, second: Letter, least: Int, minimum: Int) -> Bool {
  in_order(first, second, least) and every step: Int {
    if step >= least { is_clear_at(first, second, step, minimum) }
  }
}

spec fn are_safe(row: Clearances, wording: Wording, rules: Rules) -> Bool {
  row.behind.size == wording.slots.size and every j in 0..wording.slots.size {
    every i in 0..j {
      room_for_spaces(wording, rules, i, j) >= 0
        and is_safe_from(
          wording.letter(i),
          wording.letter(j),
          row.behind[j][i] - room_for_spaces(wording, rules, i, j),
          rules.minimum,
        )
    }
  }
}

proof fn allowed_is_safe(wording: Wording, rules: Rules, row: Clearances, positions: [Int]) {
  require are_safe(row, wording, rules), row.allow(positions)
  require every position in positions { 0 <= position <= Int.max_value() }
  claim keeps_spaces(wording, rules, positions)
  claim every j in 0..positions.size {
    every i in 0..j {
      may_follow(wording.letter(i), wording.letter(j), positions[j] - positions[i], rules.minimum)
    }
  }
}

spec fn is_barred_below(first: Letter, second: Letter, least: Int, minimum: Int) -> Bool {
  every step: Int {
    if may_follow(first, second, step, minimum) { step >= least }
  }
}

spec fn are_tight(row: Clearances, wording: Wording, rules: Rules) -> Bool {
  row.behind.size == wording.slots.size and every j in 0..wording.slots.size {
    every i in 0..j {
      is_barred_below(
        wording.letter(i),
        wording.letter(j),
        row.behind[j][i] - room_for_spaces(wording, rules, i, j),
        rules.minimum,
      )
    }
  }
}

proof fn what_fits_is_allowed(wording: Wording, rules: Rules, row: Clearances) {
  require are_safe(row, wording, rules), are_tight(row, wording, rules)
  claim every board_width: Int, other: List<Int> {
    if would_fit(wording, rules, board_width, other) { row.allow(other) }
  }
}
