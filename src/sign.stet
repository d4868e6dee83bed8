// Sets all of the wording's lines on one board.
import ./layout { Align, Layout, Rules, TooWide }
import ./stacking { Page }
import ./wording { Wording }

// What the sign maker asks for, besides the rules that each line keeps.
pub data Plan { width: Int, height: Int?, gap: Int?, align: Align, leading: Int }

pub type Sign {
  pub readonly rules: Rules,
  pub readonly plan: Plan,
  pub readonly gap: Int,
  pub readonly lines: List<Layout>,
  pub readonly page: Page,
}

pub fn set(wordings: [Wording], rules: Rules, plan: Plan) -> Sign {
  var lines = fit_all(wordings, rules, plan.width)
  gap = common_gap(lines, plan.gap)
  for edit line in lines {
    stays_full = plan.gap != gap and line.narrowest_gap() == gap
    if not stays_full { line.close_up(gap, plan.align) }
  }

  page = stacking.stack(wordings.map(line => line.extent()), rules, plan.leading, plan.height)
  Sign { rules, plan, gap, lines, page }
}

// Spreads each line across the whole board. A refusal names the most that any line needs.
fn fit_all(wordings: [Wording], rules: Rules, board_width: Int) -> List<Layout> {
  var lines = List<Layout>(), needed = board_width
  for line in wordings {
    lines.push(layout.fit(line, rules, board_width)) catch e { needed = max(needed, e.needed) }
  }

  if needed > board_width { fail TooWide { needed } }
  lines
}

// Returns the largest gap, up to the one that's wanted, that every line can take. A line that fills
// the board can take its narrowest gap and no more.
fn common_gap(full_lines: [Layout], wanted: Int?) -> Int {
  var limits = full_lines.filter_map(line => line.narrowest_gap())
  if wanted is some(gap) { limits.push(gap) }

  // With no limit, every line is a single letter, and any gap will do.
  limits.min() else 0
}
