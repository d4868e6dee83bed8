// Sets all of the wording's lines on one board.
import ./layout { Layout, Rules, TooWide }
import ./stacking { Page }
import ./wording { Wording }

// What the sign maker asks for, besides the rules that each line keeps.
pub data Plan { width: Int, height: Int?, leading: Int }

pub type Sign {
  pub readonly rules: Rules,
  pub readonly plan: Plan,
  pub readonly lines: List<Layout>,
  pub readonly page: Page,
}

pub fn set(wordings: [Wording], rules: Rules, plan: Plan) -> Sign {
  lines = fit_all(wordings, rules, plan.width)
  page = stacking.stack(wordings.map(line => line.extent()), rules, plan.leading, plan.height)
  Sign { rules, plan, lines, page }
}

// Spreads each line across the whole board. A refusal names the most that any line needs.
fn fit_all(wordings: [Wording], rules: Rules, board_width: Int) -> List<Layout> {
  var lines = List<Layout>(), needed = board_width
  for line in wordings {
    lines.push(layout.fit(line, rules, board_width)) catch e { needed = max(needed, e.needed) }
  }

  if needed > board_width { fail TooWide { needed } }
  lines
}
