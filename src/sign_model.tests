// A slow, plain version of the rules for a whole sign. It tries one gap and one leading after
// another, and shares none of its working with the program.
import ./jobs { Job }
import ./layout { Rules }
import ./model
import ./sign { Plan }

// Returns a job with no margins for each line that has letters.
pub fn split_lines(job: Job) -> List<Job> {
  lines = job.text.split('\n').filter(line => line.char_list().any(name => name != ' '))
  lines.map(text => Job { ..job, text, rules: Rules { ..job.rules, margin: 0 } })
}

pub fn least_width(job: Job) -> Int {
  lengths = split_lines(job).map(line => model.line(line).least_width())
  (lengths.max() else panic("a job has a line")) + 2 * job.rules.margin
}

// Returns the left edges of each line's letters, on a board that's wide enough.
pub fn lefts(job: Job, plan: Plan) -> List<List<Int>> {
  Rules { margin, depth, .. } = job.rules
  (lines, room) = (split_lines(job).map(line => model.line(line)), plan.width - 2 * margin)
  means = lines.map(line => line.means_at_zero(depth))

  // No gap on the board could be twice as wide as it is, until a kern is taken off it.
  largest_kern = job.kerns.values().map(amount => amount.abs()).max() else 0
  var mean_gap = plan.mean_gap else (2 * plan.width + largest_kern)
  while any i in 0..lines.size { lines[i].length_at(means[i], mean_gap) > room } { mean_gap -= 1 }

  List.filled_by(lines.size, i => {
    is_full = plan.mean_gap != mean_gap and lines[i].length_at(means[i], mean_gap + 1) > room
    length = if is_full { room } else { lines[i].length_at(means[i], mean_gap) }
    start = match plan.align {
      :left => margin
      :center => (plan.width - length) / 2
      :right => plan.width - margin - length
    }

    lines[i].even_positions(length, depth).map(left => start + left)
  })
}

// Returns how far down the page each line's corners are, in order, if the first baseline is at 0.
fn depths(job: Job, leading: Int) -> List<List<Int>> {
  lines = split_lines(job)
  List.filled_by(lines.size, i => {
    polygons =
      lines[i].text.char_list().filter(name => name != ' ').flat_map(name => job.drawings[name])
    polygons.flat_map(corners => corners.map(corner => i * leading - corner.y)).sorted()
  })
}

// Returns the depths of the sign's highest and lowest points.
fn lettering(job: Job, leading: Int) -> (Int, Int) {
  all = depths(job, leading).flat_map(line => line).sorted()
  (all[0], all[all.size - 1])
}

fn height_at(job: Job, leading: Int) -> Int {
  (highest, lowest) = lettering(job, leading)
  lowest - highest + 2 * job.rules.margin
}

fn interlock(job: Job, leading: Int) -> Bool {
  lines = depths(job, leading)
  any i in 1..lines.size {
    lines[i - 1].any(upper => upper + job.rules.minimum > lines[i][0])
  }
}

fn least_leading(job: Job) -> Int {
  var leading = 1
  while interlock(job, leading) { leading += 1 }
  leading
}

pub fn least_height(job: Job) -> Int { height_at(job, least_leading(job)) }

// Returns the page's height and its baselines, on a board that's high enough.
pub fn page(job: Job, plan: Plan) -> (Int, List<Int>) {
  least = least_leading(job)
  var leading = max(plan.leading, least)
  height = plan.height else height_at(job, leading)
  while leading > least and height_at(job, leading) > height { leading -= 1 }

  (highest, lowest) = lettering(job, leading)
  above = (height - (lowest - highest)) / 2
  (height, List.filled_by(split_lines(job).size, i => above - highest + i * leading))
}
