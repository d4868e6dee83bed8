// Sets the lines one below another. It knows only how far each reaches up and down.
import ./layout { Rules }
import ./wording { Extent }

// Baselines are measured down from the page's top.
pub data Page { height: Int, baselines: List<Int> }

pub fn stack(lines: [Extent], rules: Rules, wanted_leading: Int) -> Page {
  require lines.size > 0

  leading = max(wanted_leading, least_leading(lines, rules.minimum))
  last = lines.size - 1
  first_baseline = rules.margin + lines[0].top
  Page {
    height: first_baseline + last * leading - lines[last].bottom + rules.margin,
    baselines: List.filled_by(lines.size, i => first_baseline + i * leading),
  }
}

// Returns the least leading at which each line is wholly the minimum above the next.
fn least_leading(lines: [Extent], minimum: Int) -> Int {
  var least = 1
  for i in 1..lines.size {
    least = max(least, lines[i].top - lines[i - 1].bottom + minimum)
  }

  least
}
