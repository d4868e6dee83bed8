// Random jobs, and those of the largest size, whose output is read back and compared with the
// models.
import random
import server/scenarios { CommandResult, read_file, write_file }
import ../fraction { whole }
import ../jobs { Job, random_job, random_nest, random_sign, random_strokes }
import ../layout { Align, Rules }
import ../letter { Point, max_length }
import ../main { with_font }
import ../model
import ../shapes { are_too_close }
import ../sign { Plan }
import ../sign_model
import ../stroke_model { fills_its_outline, strokes_overlap }
import ./command { overlap_refusal, run_sign, size_needed, too_low, too_narrow }
import ./readers { Outline, Svg, Table, read_report, read_svg }

data Unit { millimeters: Text, millionths: Int }

const units: List<Unit> = [
  Unit { millimeters: "1", millionths: 1_000_000 },
  Unit { millimeters: "25.4", millionths: 25_400_000 },
  Unit { millimeters: "0.000007", millionths: 7 },
  Unit { millimeters: "1000", millionths: 1_000_000_000 },
]

const widest_board = 50_000_000_000_000

// Plays the scene with the job's letters as the font.
fn with_job(job: Job, unit: Unit, scene: fn()) {
  letters = job.drawings.map((name, polygons) => {
    drawn = polygons.map(corners => corners.map(corner => "[{corner.x},{corner.y}]").join(","))
    "\"{name}\": [[{drawn.join("],[")}]]"
  })

  with_font("\{\"mm_per_unit\": {unit.millimeters}, \"letters\": \{{letters.join(",")}}}", scene)
}

// What the command is told besides the job. An option that's none is left to its default.
data Request {
  width: Int,
  height: Int? = none,
  gap: Int? = none,
  align: Align? = none,
  leading: Int? = none,
}

fn request_for(plan: Plan) -> Request {
  Request {
    width: plan.width,
    height: plan.height,
    gap: plan.mean_gap,
    align: plan.align,
    leading: plan.leading,
  }
}

fn Job.run(self, request: Request) -> CommandResult {
  Rules { margin, minimum, depth, word_space } = @rules
  var options = "--margin {margin} --minimum {minimum} --depth {depth} --space {word_space}"
  for pair, amount in @kerns { options.add(" --kern '{pair}={amount}'") }
  if request.height is some(height) { options.add(" --height {height}") }
  if request.gap is some(gap) { options.add(" --gap {gap}") }
  if request.align is some(align) { options.add(" --align {align.name}") }
  if request.leading is some(leading) { options.add(" --leading {leading}") }
  run_sign("'{@text}' --width {request.width} {options}")
}

// Where a run has put the letters of each line.
data Placed { height: Int, baselines: List<Int>, lefts: List<List<Int>> }

// Runs a job that fits. Checks every cell of the tables against the model, and that the SVG shows
// the job's own drawings where the tables say, at full size.
fn check_sign(job: Job, unit: Unit, request: Request) -> Placed {
  (printed, lines) = (read_report(job.run(request).stdout), sign_model.split_lines(job))
  expect printed.tables.size == lines.size

  has_titles = lines.size > 1 or request.height is not none
  expect printed.tables.all(listed => (listed.baseline is not none) == has_titles)

  (height, baselines) = if has_titles {
    (
      printed.height() else panic("expected a height"),
      printed.tables.filter_map(listed => listed.baseline),
    )
  } else {
    page_around(job)
  }

  Rules { margin, minimum, depth, .. } = job.rules
  size = "Width {request.width}" + if has_titles { ", height {height}" } else { "" }
  expect printed.heading
    == "{size}, margin {margin}, minimum {minimum}, depth {depth}. "
      + "One unit is {unit.millimeters} mm."

  var outlines = List<Outline>()
  for i, line in lines {
    check_rows(printed.tables[i], line)
    outlines.append(outlines_at(line, printed.tables[i].lefts(), baselines[i]))
  }

  expect read_svg(read_file("sign.svg") else "") == Svg {
    view_box: "0 0 {request.width} {height}",
    width: i128(request.width) * unit.millionths,
    height: i128(height) * unit.millionths,
    outlines,
  }

  Placed { height, baselines, lefts: printed.tables.map(listed => listed.lefts()) }
}

// Returns the height and the baseline of a page that just holds one line and its margins.
fn page_around(job: Job) -> (Int, List<Int>) {
  heights = letter_names(job)
    .flat_map(name => job.drawings[name].flat_map(corners => corners.map(p => p.y)))
    .sorted()
  baseline = job.rules.margin + heights[heights.size - 1]
  (baseline - heights[0] + job.rules.margin, [baseline])
}

fn letter_names(job: Job) -> List<Char> {
  job.text.char_list().filter(name => name != ' ' and name != '\n')
}

fn check_rows(listed: Table, line: Job) {
  (depth, kerns) = (line.rules.depth, model.kerns_before(line))
  (letters, spaces) = model.letters_and_spaces(line)
  expect listed.rows.size == letters.size

  lefts = listed.lefts()
  for at, letter in letters {
    var cells: List<Text> = ["{letter.name}", "{lefts[at]}", "{lefts[at] + letter.width}"]
    if at > 0 {
      (before, step) = (letters[at - 1], lefts[at] - lefts[at - 1])
      area = model.area(before, letter, step, depth) else whole(0)
      mean = model.mean_gap(before, letter, step, depth)
      cells.append(["{spaces[at] + kerns[at]}", "{model.shared_height(before, letter)}"])
      cells.append([mean.to_hundredths(), area.to_hundredths(), "{area}"])
    }

    expect listed.rows[at] == cells
  }
}

// Returns the line's drawings as an SVG has to show them, with their left edges at `lefts`.
fn outlines_at(line: Job, lefts: [Int], baseline: Int) -> List<Outline> {
  var outlines = List<Outline>()
  for at, name in letter_names(line) {
    drawn = line.drawings[name]
    shift = lefts[at] - drawn.flat_map(corners => corners.map(p => p.x)).sorted()[0]
    outlines.push(Outline {
      label: "{name}".replace("<", "&lt;"),
      polygons: drawn.map(corners => corners.map(p => Point { x: p.x + shift, y: baseline - p.y })),
    })
  }

  outlines
}

test "a random job's refusal, table and layout all agree with the model" (seed: u64)
    with scenarios {
  var rng = random.new(seed)
  job = random_job(edit rng, reach: 12, may_overlap: false)
  (line, unit) = (model.line(job), units[rng.below(units.size)])
  least = line.least_width()
  width = least + max(rng.between(-10, 50), 0)
  with_job(job, unit, () => {
    if least > 1 {
      expect job.run(Request { width: least - 1 }) == too_narrow(least, board: least - 1)
    }

    expect check_sign(job, unit, Request { width }).lefts[0]
      == line.even_positions(width, job.rules.depth)
  })
}

// These jobs are too large for the model to slide a unit at a time, so it starts from the table.
fn check_large_job(job: Job, unit: Unit, spare: Int) {
  with_job(job, unit, () => {
    needed = size_needed(job.run(Request { width: 1 }))
    expect job.run(Request { width: needed - 1 }).exit_code == 1

    lefts = check_sign(job, unit, Request { width: min(needed + spare, widest_board) }).lefts[0]
    (letters, spaces) = model.letters_and_spaces(job)
    for j in 0..letters.size {
      for i in 0..j {
        step = lefts[j] - lefts[i] - spaces[i + 1..j + 1].sum()
        expect not are_too_close(letters[i], letters[j], step, job.rules.minimum)
      }
    }
  })
}

test "the table and the layout are exact for random jobs of the largest size" (seed: u64)
    with scenarios {
  var rng = random.new(seed)
  job = random_job(edit rng, reach: max_length, may_overlap: false)
  spare = [0, rng.below(10 * max_length), widest_board][rng.below(3)]
  check_large_job(job, units[rng.below(units.size)], spare)
}

test "the table and the layout are exact when every length is at its limit" with scenarios {
  n = max_length
  a: List<Point> = [Point { x: -n, y: -n }, Point { x: n, y: 1 - n }, Point { x: 1, y: n }]
  v: List<Point> = [Point { x: -n, y: n }, Point { x: n, y: n }, Point { x: 0, y: -n }]
  job = Job {
    drawings: Map.of_pairs([('A', [a]), ('V', [v])]),
    text: "AV AAVV",
    rules: Rules { margin: n, minimum: n, depth: n, word_space: n },
    kerns: each(Map<Text, Int>(), Map.of_pairs([("AV", -n), ("AA", n), ("VV", n)])),
  }

  check_large_job(job, units[each(0..units.size)], spare: each(0, 1, widest_board))
}

test "random wording is refused just if it uses a letter whose strokes overlap" (seed: u64)
    with scenarios {
  var rng = random.new(seed)
  var job = random_job(edit rng, reach: 12)
  for name in job.drawings.keys() {
    if rng.chance(0.7) { job.drawings[name] = random_strokes(edit rng) }
  }

  overlapping = Set.of(letter_names(job)).keys().filter(name => strokes_overlap(job.drawings[name]))
  with_job(job, units[0], () => {
    write_file("sign.svg", "earlier")
    outcome = job.run(Request { width: widest_board })
    if overlapping.is_empty() {
      expect outcome.exit_code == 0 and read_file("sign.svg") != "earlier"
    } else {
      expect outcome == overlap_refusal(overlapping.map(name => "\"{name}\"").join(", "))
      expect read_file("sign.svg") == "earlier"
    }
  })
}

test "no letter is saved with a part of its outline cut away" (seed: u64) with scenarios {
  var rng = random.new(seed)
  drawn = if rng.chance(0.5) { random_nest(edit rng) } else { random_strokes(edit rng) }
  job = Job {
    drawings: Map.of_pairs([('a', drawn)]),
    text: "a",
    rules: Rules { margin: 0, minimum: 1, depth: 0, word_space: 0 },
  }

  with_job(job, units[0], () => {
    outcome = job.run(Request { width: 2 * max_length })
    if read_file("sign.svg") is some(svg) {
      expect fills_its_outline(read_svg(svg).outlines[0].polygons)
    } else {
      expect outcome == overlap_refusal(`"a"`)
    }
  })
}

test "a random sign's refusals, tables and layout all agree with the model" (seed: u64)
    with scenarios {
  var rng = random.new(seed)
  (job, unit) = (random_sign(edit rng, reach: 12), units[rng.below(units.size)])
  (width, height) = (sign_model.least_width(job), sign_model.least_height(job))
  plan = Plan {
    width: width + max(rng.between(-10, 50), 0),
    height: if rng.chance(0.7) { height + max(rng.between(-5, 30), 0) } else { none },
    mean_gap: if rng.chance(0.6) { rng.between(0, 12) } else { none },
    align: Align.all[rng.below(3)],
    leading: rng.between(1, 40),
  }

  request = request_for(plan)
  with_job(job, unit, () => {
    if width > 1 {
      expect job.run(Request { ..request, width: width - 1, height: 1 })
        == too_narrow(width, board: width - 1)
    }

    if height > 1 {
      expect job.run(Request { ..request, height: height - 1 })
        == too_low(height, board: height - 1)
    }

    placed = check_sign(job, unit, request)
    expect placed.lefts == sign_model.lefts(job, plan)
    expect (placed.height, placed.baselines) == sign_model.page(job, plan)
  })
}

// Checks that the letters that were drawn are inside the margins, with each line above the next.
fn check_room(job: Job, placed: Placed, board_width: Int) {
  Rules { margin, minimum, .. } = job.rules
  var highest_allowed: Int = margin
  for i, line in sign_model.split_lines(job) {
    var lowest = 0
    for at, letter in model.letters_and_spaces(line).0 {
      expect margin <= placed.lefts[i][at] <= board_width - margin - letter.width
      expect placed.baselines[i] - letter.top >= highest_allowed
      lowest = max(lowest, placed.baselines[i] - letter.bottom)
    }

    expect lowest <= placed.height - margin
    highest_allowed = lowest + minimum
  }
}

test "a random sign of the largest size fits the board that its refusals name" (seed: u64)
    with scenarios {
  var rng = random.new(seed)
  (job, unit) = (random_sign(edit rng, reach: max_length), units[rng.below(units.size)])
  with_job(job, unit, () => {
    var request = Request {
      width: 1,
      height: 1,
      gap: if rng.chance(0.5) {
        [0, rng.below(max_length), max_length][rng.below(3)]
      } else {
        none
      },
      align: Align.all[rng.below(3)],
      leading: [1, max_length][rng.below(2)],
    }

    request.width = size_needed(job.run(request))
    request.height = size_needed(job.run(request))
    if rng.chance(0.5) { request.width = widest_board }
    if rng.chance(0.5) { request.height = widest_board }
    check_room(job, check_sign(job, unit, request), request.width)
  })
}
