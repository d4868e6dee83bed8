// Sets the lines one below another. It knows only how far each reaches up and down.
part proofs/stacking

import ./layout { Rules }
import ./wording { Extent }

// Baselines are measured down from the page's top.
pub data Page { height: Int, baselines: List<Int> }

pub data TooHigh { needed: Int, board_height: Int }

// Says that every line is inside the top and bottom margins, and wholly the minimum above each
// later one.
pub spec fn keeps_clear(lines: [Extent], rules: Rules, height: Int, baselines: [Int]) -> Bool {
  baselines.size == lines.size and every j in 0..lines.size {
    baselines[j] - lines[j].top >= rules.margin
      and baselines[j] - lines[j].bottom <= height - rules.margin
      and every i in 0..j {
        (baselines[j] - lines[j].top) - (baselines[i] - lines[i].bottom) >= rules.minimum
      }
  }
}

spec fn is_led_by(baselines: [Int], leading: Int) -> Bool {
  leading >= 1 and every i in 1..baselines.size { baselines[i] - baselines[i - 1] == leading }
}

pub spec fn least_height(lines: [Extent], rules: Rules) -> Int {
  if lines.is_empty() { return 0 }
  height_at(lines, rules.margin, least_leading(lines, rules.minimum))
}

// With no board height, the page is just high enough for the leading and the margins.
pub fn stack(lines: [Extent], rules: Rules, wanted_leading: Int, board_height: Int?) -> Page {
  require lines.size > 0
  proved require every line in lines { line.bottom <= line.top }
  claim if succeeds { keeps_clear(lines, rules, result.height, result.baselines) }
  claim if succeeds { result.height == (board_height else result.height) }

  claim if succeeds and lines.size > 1 {
    is_led_by(result.baselines, result.baselines[1] - result.baselines[0])
  }

  // The lettering is centered, with any odd unit below.
  claim if succeeds {
    above = result.baselines[0] - lines[0].top
    below = result.height - (result.baselines[lines.size - 1] - lines[lines.size - 1].bottom)
    0 <= below - above <= 1 and (board_height is not none or above == below == rules.margin)
  }

  // A refusal doesn't depend on the leading that's wanted, and no lower board would do at any.
  spec lowest = least_height(lines, rules)
  claim if board_height is some(given) and given < lowest {
    fails TooHigh { needed, .. } and needed == lowest
  } else {
    succeeds
  }

  claim every other_height: Int, other: List<Int>, other_leading: Int {
    if keeps_clear(lines, rules, other_height, other) and is_led_by(other, other_leading) {
      if fails TooHigh { needed, .. } { other_height >= needed }
    }
  } by {
    no_page_is_lower(
      lines,
      rules,
      least_leading(lines, rules.minimum),
      other_height,
      other,
      other_leading,
    )
  }

  least = least_leading(lines, rules.minimum)
  roomy = max(wanted_leading, least)
  height = board_height else height_at(lines, rules.margin, roomy)
  needed = height_at(lines, rules.margin, least)
  if height < needed { fail TooHigh { needed, board_height: height } }

  leading = if lines.size == 1 {
    roomy
  } else {
    min(roomy, least + (height - needed) / (lines.size - 1))
  }

  spare = height - height_at(lines, rules.margin, leading)
  first_baseline = rules.margin + spare / 2 + lines[0].top
  baselines = List.filled_by(lines.size, i => first_baseline + i * leading)
  prove leading >= least and spare >= 0
  prove is_led_by(baselines, leading)
  proof neighbors_keep_all_apart(lines, rules.minimum, baselines, lines.size - 1)
  Page { height, baselines }
}

// Returns the height of the lettering, with a margin above and below.
fn height_at(lines: [Extent], margin: Int, leading: Int) -> Int {
  last = lines.size - 1
  lines[0].top + last * leading - lines[last].bottom + 2 * margin
}

// Returns the least leading at which each line is wholly the minimum above the next.
fn least_leading(lines: [Extent], minimum: Int) -> Int {
  claim result >= 1
    and every i in 1..lines.size { result >= lines[i].top - lines[i - 1].bottom + minimum }
  claim result == 1
    or any i in 1..lines.size { result == lines[i].top - lines[i - 1].bottom + minimum }

  var least = 1
  for i in 1..lines.size {
    least = max(least, lines[i].top - lines[i - 1].bottom + minimum)
  }

  least
}
