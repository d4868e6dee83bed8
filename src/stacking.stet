// Sets the lines one below another. It knows only how far each reaches up and down.
import ./layout { Rules }
import ./wording { Extent }

// Baselines are measured down from the page's top.
pub data Page { height: Int, baselines: List<Int> }

pub data TooHigh { needed: Int, board_height: Int }

// With no board height, the page is just high enough for the leading and the margins.
pub fn stack(lines: [Extent], rules: Rules, wanted_leading: Int, board_height: Int?) -> Page {
  require lines.size > 0

  least = least_leading(lines, rules.minimum)
  roomy = max(wanted_leading, least)
  height = board_height else height_at(lines, rules.margin, roomy)
  needed = height_at(lines, rules.margin, least)
  if height < needed { fail TooHigh { needed, board_height: height } }

  leading = if lines.size == 1 {
    roomy
  } else {
    min(roomy, least + (height - needed) / (lines.size - 1))
  }

  spare = height - height_at(lines, rules.margin, leading)
  first_baseline = rules.margin + spare / 2 + lines[0].top
  Page { height, baselines: List.filled_by(lines.size, i => first_baseline + i * leading) }
}

// Returns the height of the lettering, with a margin above and below.
fn height_at(lines: [Extent], margin: Int, leading: Int) -> Int {
  last = lines.size - 1
  lines[0].top + last * leading - lines[last].bottom + 2 * margin
}

// Returns the least leading at which each line is wholly the minimum above the next.
fn least_leading(lines: [Extent], minimum: Int) -> Int {
  var least = 1
  for i in 1..lines.size {
    least = max(least, lines[i].top - lines[i - 1].bottom + minimum)
  }

  least
}
