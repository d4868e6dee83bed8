// These tests run the real main on a simulated machine.
import random
import server/scenarios { CommandResult, check_all_or_nothing, read_file, run_command, write_file }
import ./end_to_end/command {
  check_accepted, check_refused, overlap_refusal, refusal, run_sign, size_needed, too_low,
  too_narrow,
}
import ./end_to_end/readers { Outline, Report, Svg, Table, read_report, read_svg }
import ./fraction { whole }
import ./jobs { Job, random_job, random_nest, random_sign, random_strokes }
import ./letter { Point, max_length }
import ./model
import ./shapes { are_too_close }
import ./sign_model
import ./stroke_model { fills_its_outline, strokes_overlap }

const half_mm_font = """
  \{"mm_per_unit": 0.5, "letters": \{
    "A": [[[0, 0], [7, 0], [0, 12]]],
    "I": [[[5, 0], [7, 0], [7, 12], [5, 12]]],
    "<": [[[0, -3], [6, -3], [6, 3], [0, 3]], [[1, 0], [5, -2], [5, 2]]]
  }}
  """

// Plays the scene on a machine that has the command, and this font as font.json. It's here because
// no other file can name main.
pub fn with_font(font_json: [u8], scene: fn()) {
  scenarios.run(main, autostart: false, files: [("font.json", font_json)], scene)
}

test "the table gives each letter's place, and the gap before it" with scenarios {
  // After the A, the gap is 3 wide at the foot and counts as 6 from 36/7 up: 72 - 54/7 in all.
  expected = """
    Width 32, margin 1, minimum 1, depth 3. One unit is 0.5 mm.

    Letter  Left  Right  Space  Height  Mean gap    Area  Exact area
    A          1      8
    I         11     13      0      12      5.36   64.29  450/7
    I         18     20      0      12      5.00   60.00  60
    I         29     31      4      12      9.00  108.00  108

    """
  check_accepted(half_mm_font, "'AII I' --width 32 --margin 1 --depth 3", expected)
}

test "wording that can't fit is refused with the width it needs" with scenarios {
  with_font(half_mm_font, () => {
    arguments = "'AI I' --minimum 3 --space 6 --margin 2"
    expect run_sign("{arguments} --width 26") == too_narrow(27, board: 26)
    expect run_sign("{arguments} --width 27").exit_code == 0
  })
}

test "the depth is a sixth of the tallest letter, unless it's chosen" with scenarios {
  with_font(half_mm_font, () => {
    expect run_sign("AI --width 10").stdout.contains("depth 2.")
    expect run_sign("AI --width 10 --depth 0").stdout.ends_with(" 12\n")
    expect run_sign("AI --width 10 --depth 7").stdout.ends_with(" 54\n")
  })
}

test "bad input is explained" with scenarios {
  with_font(half_mm_font, () => {
    expect run_sign("AXE --width 99") == refusal(2, `the font has no "X", "E"`)
    expect run_sign("' ' --width 99") == refusal(2, "the wording has no letters")

    write_file("bad.json", `{"letters": {"A": []}}`)
    expect run_command("bad.json A --width 99 --out sign.svg")
      == refusal(2, `bad.json: letter "A": it needs at least one polygon`)
    expect run_command("none.json A --width 99 --out sign.svg")
      == refusal(3, `"none.json": no such file or folder`)
  })
}

test "a length that's out of range is refused" with scenarios {
  option = each(
    "--minimum 0",
    "--depth -1",
    "--margin 100000001",
    "--space 1.5",
    "--leading 0",
    "--leading 100000001",
    "--height 0",
    "--gap -1",
    "--gap 100000001",
    "--align middle",
    "--height 50000000000001",
  )
  with_font(half_mm_font, () => { expect run_sign("A --width 99 {option}").exit_code == 2 })
}

test "the layout is full size, the right way up, and where the table says" with scenarios {
  expected = """
    <svg xmlns="http://www.w3.org/2000/svg" viewBox="0 0 21 17"
      width="10.5mm" height="8.5mm">
      <path fill-rule="evenodd" d="M1,13 L8,13 L1,1 Z" aria-label="A"/>
      <path fill-rule="evenodd" d="M14,16 L20,16 L20,10 L14,10 Z M15,13 L19,15 L19,11 Z" aria-label="&lt;"/>
    </svg>

    """
  with_font(half_mm_font, () => {
    rows = run_sign("'A<' --width 21 --margin 1").stdout.lines()
    expect rows[3..].map(row => row.words().list()[..3].join(" ")) == ["A 1 8", "< 14 20"]
    expect read_file("sign.svg") == expected
  })
}

test "each line has its own table, and one layout holds them all" with scenarios {
  tables = """
    Width 12, height 21, margin 1, minimum 1, depth 2. One unit is 0.5 mm.

    Line 1, baseline 4.
    Letter  Left  Right  Space  Height  Mean gap  Area  Exact area
    <          3      9

    Line 2, baseline 20.
    Letter  Left  Right  Space  Height  Mean gap   Area  Exact area
    I          1      3
    I          9     11      0      12      6.00  72.00  72

    """
  drawn = """
    <svg xmlns="http://www.w3.org/2000/svg" viewBox="0 0 12 21"
      width="6mm" height="10.5mm">
      <path fill-rule="evenodd" d="M3,7 L9,7 L9,1 L3,1 Z M4,4 L8,6 L8,2 Z" aria-label="&lt;"/>
      <path fill-rule="evenodd" d="M1,20 L3,20 L3,8 L1,8 Z" aria-label="I"/>
      <path fill-rule="evenodd" d="M9,20 L11,20 L11,8 L9,8 Z" aria-label="I"/>
    </svg>

    """
  with_font(half_mm_font, () => {
    expect run_sign("'<\nII' --width 12 --margin 1") == CommandResult { stdout: tables }
    expect read_file("sign.svg") == drawn
  })
}

test "the leading is 4/3 of the tallest letter, unless it's chosen or is too small" with scenarios {
  (option, baseline) = each(("", 28), ("--leading 40", 52), ("--leading 1", 25))
  with_font(half_mm_font, () => {
    expect run_sign("'I\nI' --width 9 {option}").stdout.contains("2, baseline {baseline}.")
  })
}

test "a refusal names the most that any line needs" with scenarios {
  check_refused(half_mm_font, "'II\nIIII\nI\nIII' --width 4", too_narrow(11, board: 4))
}

test "a single line gets a title if the board has a height" with scenarios {
  expected = """
    Width 6, height 17, margin 0, minimum 1, depth 2. One unit is 0.5 mm.

    Line 1, baseline 14.
    Letter  Left  Right  Space  Height  Mean gap  Area  Exact area
    I          2      4

    """
  check_accepted(half_mm_font, "I --width 6 --height 17", expected)
}

test "a board that's too low is refused after one that's too narrow" with scenarios {
  with_font(half_mm_font, () => {
    write_file("sign.svg", "earlier")
    arguments = "'II\nI' --margin 1 --leading 99"
    expect run_sign("{arguments} --width 6 --height 26") == too_narrow(7, board: 6)
    expect run_sign("{arguments} --width 7 --height 26") == too_low(27, board: 26)
    expect read_file("sign.svg") == "earlier"
    expect run_sign("{arguments} --width 7 --height 27").exit_code == 0
  })
}

test "a refusal leaves the earlier layout alone" with scenarios {
  check_refused(half_mm_font, "AA --width 5", too_narrow(15, board: 5))
}

test "the layout can't replace the font" with scenarios {
  with_font(half_mm_font, () => {
    expect run_command("font.json A --width 99 -o ./font.json")
      == refusal(2, "--out would overwrite the font")
    expect read_file("font.json") == half_mm_font
  })
}

test "whatever fails, the layout is the old one or the new one" with scenarios {
  with_font(half_mm_font, () => {
    expect run_sign("AI --width 20").exit_code == 0
    check_all_or_nothing("font.json IA --width 30 -o sign.svg")
  })
}

test "the width that's needed is accepted, even when every length is at its limit" with scenarios {
  huge =
    `{"letters": {"A": [[[-N, -N], [N, -99999999], [1, N]]], "V": [[[-N, N], [N, N], [0, -N]]]}}`
  arguments = "'AV A' --margin N --minimum N --depth N --space N".replace("N", "100000000")
  with_font(huge.replace("N", "100000000"), () => {
    needed = size_needed(run_sign("{arguments} --width 1"))
    expect run_sign("{arguments} --width {needed}").exit_code == 0
    expect run_sign("{arguments} --width 50000000000000").exit_code == 0
  })
}

test "wording may begin with a hyphen after --" with scenarios {
  with_font(half_mm_font, () => {
    expect run_command("--width 99 -o sign.svg -- font.json -A")
      == refusal(2, `the font has no "-"`)
  })
}

test "a bad kern is refused before the font is read, and leaves the layout alone" with scenarios {
  range = "the amount has to be a whole number from -100,000,000 to 100,000,000"
  (options, message) = each(
    ("--kern HI=4 --kern HI=4", `"HI=4": that pair was given twice`),
    ("--kern HIL=4", `"HIL=4": expected two letters, then =, then a number`),
    ("--kern ''", `"": expected two letters, then =, then a number`),
    ("--kern 'H =4'", `"H =4": a pair can't have a space in it`),
    ("--kern HI=-100000001", "\"HI=-100000001\": {range}"),
  )
  with_font(half_mm_font, () => {
    write_file("sign.svg", "earlier")
    expect run_command("{each("font.json", "none.json")} II --width 700 {options} --out sign.svg")
      == refusal(2, "--kern {message}")
    expect read_file("sign.svg") == "earlier"
  })
}

test "a kern's pair may look like an option" with scenarios {
  pair = each("-o", "-h", "--", "-=", "==", "=-")
  bar = "[[[0,0],[2,0],[2,9],[0,9]]]"
  with_font(`{"letters": {"-": B, "=": B, "o": B, "h": B}}`.replace("B", bar), () => {
    kern = "--kern{each(" ", "=")}{pair}=-3"
    printed = run_command("--width 99 --gap 8 {kern} -o sign.svg -- font.json {pair}").stdout
    expect printed.lines()[4].words().list()[3..6] == ["-3", "9", "5.00"]
  })
}

data Unit { millimeters: Text, millionths: Int }

const units: List<Unit> = [
  Unit { millimeters: "1", millionths: 1_000_000 },
  Unit { millimeters: "25.4", millionths: 25_400_000 },
  Unit { millimeters: "0.000007", millionths: 7 },
  Unit { millimeters: "1000", millionths: 1_000_000_000 },
]

const widest_board = 50_000_000_000_000

// Plays the scene with the job's letters as the font.
fn with_job(job: Job, unit: Unit, scene: fn()) {
  letters = job.drawings.map((name, polygons) => {
    drawn = polygons.map(corners => corners.map(corner => "[{corner.x},{corner.y}]").join(","))
    "\"{name}\": [[{drawn.join("],[")}]]"
  })

  with_font("\{\"mm_per_unit\": {unit.millimeters}, \"letters\": \{{letters.join(",")}}}", scene)
}

// What the command is told besides the job. An option that's none is left to its default.
data Request {
  width: Int,
  height: Int? = none,
  gap: Int? = none,
  align: Align? = none,
  leading: Int? = none,
}

fn request_for(plan: Plan) -> Request {
  Request {
    width: plan.width,
    height: plan.height,
    gap: plan.gap,
    align: plan.align,
    leading: plan.leading,
  }
}

fn Job.run(self, request: Request) -> CommandResult {
  Rules { margin, minimum, depth, word_space } = @rules
  var options = "--margin {margin} --minimum {minimum} --depth {depth} --space {word_space}"
  for pair, amount in @kerns { options.add(" --kern '{pair}={amount}'") }
  if request.height is some(height) { options.add(" --height {height}") }
  if request.gap is some(gap) { options.add(" --gap {gap}") }
  if request.align is some(align) { options.add(" --align {align.name}") }
  if request.leading is some(leading) { options.add(" --leading {leading}") }
  run_sign("'{@text}' --width {request.width} {options}")
}

// Where a run has put the letters of each line.
data Placed { height: Int, baselines: List<Int>, lefts: List<List<Int>> }

// Runs a job that fits. Checks every cell of the tables against the model, and that the SVG shows
// the job's own drawings where the tables say, at full size.
fn check_sign(job: Job, unit: Unit, request: Request) -> Placed {
  (printed, lines) = (read_report(job.run(request).stdout), sign_model.split_lines(job))
  expect printed.tables.size == lines.size

  has_titles = lines.size > 1 or request.height is not none
  expect printed.tables.all(listed => (listed.baseline is not none) == has_titles)

  (height, baselines) = if has_titles {
    (
      printed.height() else panic("expected a height"),
      printed.tables.filter_map(listed => listed.baseline),
    )
  } else {
    page_around(job)
  }

  Rules { margin, minimum, depth, .. } = job.rules
  size = "Width {request.width}" + if has_titles { ", height {height}" } else { "" }
  expect printed.heading
    == "{size}, margin {margin}, minimum {minimum}, depth {depth}. "
      + "One unit is {unit.millimeters} mm."

  var outlines = List<Outline>()
  for i, line in lines {
    check_rows(printed.tables[i], line)
    outlines.append(outlines_at(line, printed.tables[i].lefts(), baselines[i]))
  }

  expect read_svg(read_file("sign.svg") else "") == Svg {
    view_box: "0 0 {request.width} {height}",
    width: i128(request.width) * unit.millionths,
    height: i128(height) * unit.millionths,
    outlines,
  }

  Placed { height, baselines, lefts: printed.tables.map(listed => listed.lefts()) }
}

// Returns the height and the baseline of a page that just holds one line and its margins.
fn page_around(job: Job) -> (Int, List<Int>) {
  heights = letter_names(job)
    .flat_map(name => job.drawings[name].flat_map(corners => corners.map(p => p.y)))
    .sorted()
  baseline = job.rules.margin + heights[heights.size - 1]
  (baseline - heights[0] + job.rules.margin, [baseline])
}

fn letter_names(job: Job) -> List<Char> {
  job.text.char_list().filter(name => name != ' ' and name != '\n')
}

fn check_rows(listed: Table, line: Job) {
  (depth, kerns) = (line.rules.depth, model.kerns_before(line))
  (letters, spaces) = model.letters_and_spaces(line)
  expect listed.rows.size == letters.size

  lefts = listed.lefts()
  for at, letter in letters {
    var cells: List<Text> = ["{letter.name}", "{lefts[at]}", "{lefts[at] + letter.width}"]
    if at > 0 {
      (before, step) = (letters[at - 1], lefts[at] - lefts[at - 1])
      area = model.area(before, letter, step, depth) else whole(0)
      mean = model.mean_gap(before, letter, step, depth)
      cells.append(["{spaces[at] + kerns[at]}", "{model.shared_height(before, letter)}"])
      cells.append([mean.to_hundredths(), area.to_hundredths(), "{area}"])
    }

    expect listed.rows[at] == cells
  }
}

// Returns the line's drawings as an SVG has to show them, with their left edges at `lefts`.
fn outlines_at(line: Job, lefts: [Int], baseline: Int) -> List<Outline> {
  var outlines = List<Outline>()
  for at, name in letter_names(line) {
    drawn = line.drawings[name]
    shift = lefts[at] - drawn.flat_map(corners => corners.map(p => p.x)).sorted()[0]
    outlines.push(Outline {
      label: "{name}".replace("<", "&lt;"),
      polygons: drawn.map(corners => corners.map(p => Point { x: p.x + shift, y: baseline - p.y })),
    })
  }

  outlines
}

test "a random job's refusal, table and layout all agree with the model" (seed: u64)
    with scenarios {
  var rng = random.new(seed)
  job = random_job(edit rng, reach: 12, may_overlap: false)
  (line, unit) = (model.line(job), units[rng.below(units.size)])
  least = line.least_width()
  width = least + max(rng.between(-10, 50), 0)
  with_job(job, unit, () => {
    if least > 1 {
      expect job.run(Request { width: least - 1 }) == too_narrow(least, board: least - 1)
    }

    expect check_sign(job, unit, Request { width }).lefts[0]
      == line.even_positions(width, job.rules.depth)
  })
}

// These jobs are too large for the model to slide a unit at a time, so it starts from the table.
fn check_large_job(job: Job, unit: Unit, spare: Int) {
  with_job(job, unit, () => {
    needed = size_needed(job.run(Request { width: 1 }))
    expect job.run(Request { width: needed - 1 }).exit_code == 1

    lefts = check_sign(job, unit, Request { width: min(needed + spare, widest_board) }).lefts[0]
    (letters, spaces) = model.letters_and_spaces(job)
    for j in 0..letters.size {
      for i in 0..j {
        step = lefts[j] - lefts[i] - spaces[i + 1..j + 1].sum()
        expect not are_too_close(letters[i], letters[j], step, job.rules.minimum)
      }
    }
  })
}

test "the table and the layout are exact for random jobs of the largest size" (seed: u64)
    with scenarios {
  var rng = random.new(seed)
  job = random_job(edit rng, reach: max_length, may_overlap: false)
  spare = [0, rng.below(10 * max_length), widest_board][rng.below(3)]
  check_large_job(job, units[rng.below(units.size)], spare)
}

test "the table and the layout are exact when every length is at its limit" with scenarios {
  n = max_length
  a: List<Point> = [Point { x: -n, y: -n }, Point { x: n, y: 1 - n }, Point { x: 1, y: n }]
  v: List<Point> = [Point { x: -n, y: n }, Point { x: n, y: n }, Point { x: 0, y: -n }]
  job = Job {
    drawings: Map.of_pairs([('A', [a]), ('V', [v])]),
    text: "AV AAVV",
    rules: Rules { margin: n, minimum: n, depth: n, word_space: n },
    kerns: each(Map<Text, Int>(), Map.of_pairs([("AV", -n), ("AA", n), ("VV", n)])),
  }

  check_large_job(job, units[each(0..units.size)], spare: each(0, 1, widest_board))
}

test "random wording is refused just if it uses a letter whose strokes overlap" (seed: u64)
    with scenarios {
  var rng = random.new(seed)
  var job = random_job(edit rng, reach: 12)
  for name in job.drawings.keys() {
    if rng.chance(0.7) { job.drawings[name] = random_strokes(edit rng) }
  }

  overlapping = Set.of(letter_names(job)).keys().filter(name => strokes_overlap(job.drawings[name]))
  with_job(job, units[0], () => {
    write_file("sign.svg", "earlier")
    outcome = job.run(Request { width: widest_board })
    if overlapping.is_empty() {
      expect outcome.exit_code == 0 and read_file("sign.svg") != "earlier"
    } else {
      expect outcome == overlap_refusal(overlapping.map(name => "\"{name}\"").join(", "))
      expect read_file("sign.svg") == "earlier"
    }
  })
}

test "no letter is saved with a part of its outline cut away" (seed: u64) with scenarios {
  var rng = random.new(seed)
  drawn = if rng.chance(0.5) { random_nest(edit rng) } else { random_strokes(edit rng) }
  job = Job {
    drawings: Map.of_pairs([('a', drawn)]),
    text: "a",
    rules: Rules { margin: 0, minimum: 1, depth: 0, word_space: 0 },
  }

  with_job(job, units[0], () => {
    outcome = job.run(Request { width: 2 * max_length })
    if read_file("sign.svg") is some(svg) {
      expect fills_its_outline(read_svg(svg).outlines[0].polygons)
    } else {
      expect outcome == overlap_refusal(`"a"`)
    }
  })
}

test "a random sign's refusals, tables and layout all agree with the model" (seed: u64)
    with scenarios {
  var rng = random.new(seed)
  (job, unit) = (random_sign(edit rng, reach: 12), units[rng.below(units.size)])
  (width, height) = (sign_model.least_width(job), sign_model.least_height(job))
  plan = Plan {
    width: width + max(rng.between(-10, 50), 0),
    height: if rng.chance(0.7) { height + max(rng.between(-5, 30), 0) } else { none },
    gap: if rng.chance(0.6) { rng.between(0, 12) } else { none },
    align: Align.all[rng.below(3)],
    leading: rng.between(1, 40),
  }

  request = request_for(plan)
  with_job(job, unit, () => {
    if width > 1 {
      expect job.run(Request { ..request, width: width - 1, height: 1 })
        == too_narrow(width, board: width - 1)
    }

    if height > 1 {
      expect job.run(Request { ..request, height: height - 1 })
        == too_low(height, board: height - 1)
    }

    placed = check_sign(job, unit, request)
    expect placed.lefts == sign_model.lefts(job, plan)
    expect (placed.height, placed.baselines) == sign_model.page(job, plan)
  })
}

// Checks that the letters that were drawn are inside the margins, with each line above the next.
fn check_room(job: Job, placed: Placed, board_width: Int) {
  Rules { margin, minimum, .. } = job.rules
  var highest_allowed: Int = margin
  for i, line in sign_model.split_lines(job) {
    var lowest = 0
    for at, letter in model.letters_and_spaces(line).0 {
      expect margin <= placed.lefts[i][at] <= board_width - margin - letter.width
      expect placed.baselines[i] - letter.top >= highest_allowed
      lowest = max(lowest, placed.baselines[i] - letter.bottom)
    }

    expect lowest <= placed.height - margin
    highest_allowed = lowest + minimum
  }
}

test "a random sign of the largest size fits the board that its refusals name" (seed: u64)
    with scenarios {
  var rng = random.new(seed)
  (job, unit) = (random_sign(edit rng, reach: max_length), units[rng.below(units.size)])
  with_job(job, unit, () => {
    var request = Request {
      width: 1,
      height: 1,
      gap: if rng.chance(0.5) {
        [0, rng.below(max_length), max_length][rng.below(3)]
      } else {
        none
      },
      align: Align.all[rng.below(3)],
      leading: [1, max_length][rng.below(2)],
    }

    request.width = size_needed(job.run(request))
    request.height = size_needed(job.run(request))
    if rng.chance(0.5) { request.width = widest_board }
    if rng.chance(0.5) { request.height = widest_board }
    check_room(job, check_sign(job, unit, request), request.width)
  })
}
