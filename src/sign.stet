// Sets all of the wording's lines on one board.
import ./layout { Align, Layout, Rules, TooWide, least_width }
import ./stacking { Page, TooHigh }
import ./wording { Extent, SpelledLine }

// What the sign maker asks for, besides the rules that each line keeps.
pub data Plan { width: Int, height: Int?, mean_gap: Int?, align: Align, leading: Int }

pub type Sign {
  pub readonly rules: Rules,
  pub readonly plan: Plan,
  pub readonly mean_gap: Int,
  pub readonly lines: List<Layout>,
  pub readonly page: Page,
}
  claim @lines.size == @page.baselines.size > 0 and @page.height == (@plan.height else @page.height)

  // Layout's claims keep each line's letters apart, and inside the side margins.
  claim every line in @lines { line.rules == @rules and line.board_width == @plan.width }

  // Every letter is inside the top and bottom margins.
  claim every i, line in @lines {
    every at in 0..line.positions.size {
      top_of(line, @page.baselines[i], at) >= @rules.margin
        and foot_of(line, @page.baselines[i], at) <= @page.height - @rules.margin
    }
  }

  // Every letter is wholly the minimum above each letter of every later line.
  claim every j in 0..@lines.size {
    every i in 0..j {
      is_above(@lines[i], @page.baselines[i], @lines[j], @page.baselines[j], @rules.minimum)
    }
  }

  // The sign's gap is the one that's wanted, or else a smaller one beyond which some line can't go.
  claim @mean_gap <= (@plan.mean_gap else @mean_gap)
  claim @plan.mean_gap == @mean_gap
    or any line in @lines { line.cannot_take(@mean_gap + 1, line.room()) }
    or (@plan.mean_gap is none and every line in @lines { line.positions.size == 1 })

  claim every line in @lines { is_matched(line, @mean_gap, @plan) }

// These are how far a letter's highest and lowest points are from the page's top.
spec fn top_of(line: Layout, baseline: Int, at: Int) -> Int {
  baseline - line.spelled.letter(at).top
}

spec fn foot_of(line: Layout, baseline: Int, at: Int) -> Int {
  baseline - line.spelled.letter(at).bottom
}

spec fn is_above(
  upper: Layout,
  upper_baseline: Int,
  lower: Layout,
  lower_baseline: Int,
  minimum: Int,
) -> Bool {
  every a in 0..upper.positions.size {
    every b in 0..lower.positions.size {
      top_of(lower, lower_baseline, b) - foot_of(upper, upper_baseline, a) >= minimum
    }
  }
}

// Says that no mean gap is below the sign's, and that the line is as short as that allows. But if
// that isn't the gap that's wanted, a line that couldn't take one more fills the board.
spec fn is_matched(line: Layout, mean_gap: Int, plan: Plan) -> Bool {
  line.reaches(mean_gap)
    and line.is_aligned(plan.align)
    and if plan.mean_gap != mean_gap and line.cannot_take(mean_gap + 1, line.room()) {
      line.length() == line.room()
    } else {
      line.cannot_take(mean_gap, line.length() - 1)
    }
}

spec fn sets(line: Layout, spelled: SpelledLine, rules: Rules, board_width: Int) -> Bool {
  identical(line.spelled, spelled) and line.rules == rules and line.board_width == board_width
}

spec fn is_most_needed(width: Int, spelled_lines: [SpelledLine], rules: Rules) -> Bool {
  every line in spelled_lines { least_width(line, rules) <= width }
    and any line in spelled_lines { least_width(line, rules) == width }
}

pub fn set(spelled_lines: [SpelledLine], rules: Rules, plan: Plan) -> Sign {
  require spelled_lines.size > 0
  claim if succeeds {
    result.rules == rules
      and result.plan == plan
      and result.lines.size == spelled_lines.size
      and every i in 0..spelled_lines.size { identical(result.lines[i].spelled, spelled_lines[i]) }
  }

  // A refusal names the most width that any line needs, or else the least height. The gap and the
  // leading that are wanted play no part.
  spec lowest = stacking.least_height(extents(spelled_lines), rules)
  claim if any line in spelled_lines { least_width(line, rules) > plan.width } {
    fails TooWide { needed } and is_most_needed(needed, spelled_lines, rules)
  } else if plan.height is some(given) and given < lowest {
    fails TooHigh { needed, .. } and needed == lowest
  } else {
    succeeds
  }

  var lines = fit_all(spelled_lines, rules, plan.width)
  mean_gap = common_gap(lines, plan.mean_gap)
  spec full = lines
  for i, edit line in lines {
    invariant every k in 0..i {
      sets(lines[k], spelled_lines[k], rules, plan.width)
        and identical(lines[k].gaps, full[k].gaps)
        and is_matched(lines[k], mean_gap, plan)
    }

    match_line(edit line, mean_gap, plan)
  }

  page = stacking.stack(extents(spelled_lines), rules, plan.leading, plan.height)
  Sign { rules, plan, mean_gap, lines, page }
}

fn extents(spelled_lines: [SpelledLine]) -> List<Extent> {
  spelled_lines.map(line => line.extent())
}

// Spreads each line across the whole board. A refusal names the most that any line needs.
fn fit_all(spelled_lines: [SpelledLine], rules: Rules, board_width: Int) -> List<Layout> {
  claim if succeeds {
    result.size == spelled_lines.size and every i in 0..result.size {
      sets(result[i], spelled_lines[i], rules, board_width) and result[i].is_full()
    }
  }

  claim succeeds == every line in spelled_lines { least_width(line, rules) <= board_width }
  claim if fails TooWide { needed } { is_most_needed(needed, spelled_lines, rules) }

  var lines = List<Layout>(), needed = board_width
  for at, line in spelled_lines {
    invariant needed >= board_width
      and every k in 0..at { least_width(spelled_lines[k], rules) <= needed }
    invariant needed == board_width
      or any k in 0..at { least_width(spelled_lines[k], rules) == needed }
    invariant if needed == board_width {
      lines.size == at and every k in 0..at {
        sets(lines[k], spelled_lines[k], rules, board_width) and lines[k].is_full()
      }
    }

    lines.push(layout.fit(line, rules, board_width)) catch e { needed = max(needed, e.needed) }
  }

  if needed > board_width { fail TooWide { needed } }
  lines
}

fn match_line(edit line: Layout, mean_gap: Int, plan: Plan) {
  proved require line.is_full() and line.reaches(mean_gap)
  claim is_matched(line, mean_gap, plan)
  claim sets(line, (old line).spelled, (old line).rules, (old line).board_width)
    and identical(line.gaps, (old line).gaps)

  proof layout.full_line_takes_what_it_reaches(line, mean_gap + 1)
  stays_full = plan.mean_gap != mean_gap and line.narrowest_gap() == mean_gap
  if not stays_full { line.close_up(mean_gap, plan.align) }
}

// Returns the largest gap, up to the one that's wanted, that every line can take. A line that fills
// the board can take its narrowest gap and no more.
fn common_gap(full_lines: [Layout], wanted: Int?) -> Int {
  proved require every line in full_lines { line.is_full() }
  claim result <= (wanted else result) and every line in full_lines { line.reaches(result) }
  claim wanted == result
    or any line in full_lines { line.cannot_take(result + 1, line.room()) }
    or (wanted is none and every line in full_lines { line.positions.size == 1 })

  prove every line in full_lines {
    every mean_gap: Int {
      line.cannot_take(mean_gap, line.room()) == not line.reaches(mean_gap)
    }
  } by {
    layout.full_line_takes_what_it_reaches(line, mean_gap)
  }

  var limits = full_lines.filter_map(line => line.narrowest_gap())
  if wanted is some(mean_gap) { limits.push(mean_gap) }

  // With no limit, every line is a single letter, and any gap will do.
  limits.min() else 0
}
