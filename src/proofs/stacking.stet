// Why it's enough to look at each line and the next.
part of stacking

proof fn neighbors_keep_all_apart(lines: [Extent], minimum: Int, baselines: [Int], last: Int) {
  require last < lines.size == baselines.size, minimum >= 0
  require every line in lines { line.bottom <= line.top }
  require every i in 1..lines.size {
    baselines[i] - baselines[i - 1] >= lines[i].top - lines[i - 1].bottom + minimum
  }

  claim every j in 0..=last {
    every i in 0..j {
      (baselines[j] - lines[j].top) - (baselines[i] - lines[i].bottom) >= minimum
    }
  }

  if last > 0 {
    neighbors_keep_all_apart(lines, minimum, baselines, last - 1)
  }
}

proof fn no_page_is_lower(
  lines: [Extent],
  rules: Rules,
  least: Int,
  height: Int,
  baselines: [Int],
  leading: Int,
) {
  require lines.size > 0,
    keeps_clear(lines, rules, height, baselines),
    is_led_by(baselines, leading)
  require least == 1
    or any i in 1..lines.size { least == lines[i].top - lines[i - 1].bottom + rules.minimum }

  spec last = lines.size - 1
  claim height >= lines[0].top + last * least - lines[last].bottom + 2 * rules.margin

  leadings_add_up(baselines, leading, last)
}

proof fn leadings_add_up(baselines: [Int], leading: Int, last: Int) {
  require is_led_by(baselines, leading), 0 <= last < baselines.size
  claim baselines[last] == baselines[0] + last * leading

  if last > 0 { leadings_add_up(baselines, leading, last - 1) }
}
