// These tests run the real main on a simulated machine.
import random
import server/scenarios { CommandResult, check_all_or_nothing, read_file, run_command, write_file }
import ./end_to_end/command {
  check_accepted, check_refused, overlap_refusal, refusal, run_sign, size_needed, too_low,
  too_narrow,
}
import ./fraction { whole }
import ./jobs { Job, random_job, random_nest, random_sign, random_strokes }
import ./letter { Point, max_length }
import ./model
import ./shapes { are_too_close }
import ./sign_model
import ./stroke_model { fills_its_outline, strokes_overlap }

const half_mm_font = """
  \{"mm_per_unit": 0.5, "letters": \{
    "A": [[[0, 0], [7, 0], [0, 12]]],
    "I": [[[5, 0], [7, 0], [7, 12], [5, 12]]],
    "<": [[[0, -3], [6, -3], [6, 3], [0, 3]], [[1, 0], [5, -2], [5, 2]]]
  }}
  """

// Plays the scene on a machine that has the command, and this font as font.json. It's here because
// no other file can name main.
pub fn with_font(font_json: [u8], scene: fn()) {
  scenarios.run(main, autostart: false, files: [("font.json", font_json)], scene)
}

test "the table gives each letter's place, and the gap before it" with scenarios {
  // After the A, the gap is 3 wide at the foot and counts as 6 from 36/7 up: 72 - 54/7 in all.
  expected = """
    Width 32, margin 1, minimum 1, depth 3. One unit is 0.5 mm.

    Letter  Left  Right  Space  Height  Mean gap    Area  Exact area
    A          1      8
    I         11     13      0      12      5.36   64.29  450/7
    I         18     20      0      12      5.00   60.00  60
    I         29     31      4      12      9.00  108.00  108

    """
  check_accepted(half_mm_font, "'AII I' --width 32 --margin 1 --depth 3", expected)
}

test "wording that can't fit is refused with the width it needs" with scenarios {
  with_font(half_mm_font, () => {
    arguments = "'AI I' --minimum 3 --space 6 --margin 2"
    expect run_sign("{arguments} --width 26") == too_narrow(27, board: 26)
    expect run_sign("{arguments} --width 27").exit_code == 0
  })
}

test "the depth is a sixth of the tallest letter, unless it's chosen" with scenarios {
  with_font(half_mm_font, () => {
    expect run_sign("AI --width 10").stdout.contains("depth 2.")
    expect run_sign("AI --width 10 --depth 0").stdout.ends_with(" 12\n")
    expect run_sign("AI --width 10 --depth 7").stdout.ends_with(" 54\n")
  })
}

test "bad input is explained" with scenarios {
  with_font(half_mm_font, () => {
    expect run_sign("AXE --width 99") == refusal(2, `the font has no "X", "E"`)
    expect run_sign("' ' --width 99") == refusal(2, "the wording has no letters")

    write_file("bad.json", `{"letters": {"A": []}}`)
    expect run_command("bad.json A --width 99 --out sign.svg")
      == refusal(2, `bad.json: letter "A": it needs at least one polygon`)
    expect run_command("none.json A --width 99 --out sign.svg")
      == refusal(3, `"none.json": no such file or folder`)
  })
}

test "a length that's out of range is refused" with scenarios {
  option = each(
    "--minimum 0",
    "--depth -1",
    "--margin 100000001",
    "--space 1.5",
    "--leading 0",
    "--leading 100000001",
    "--height 0",
    "--gap -1",
    "--gap 100000001",
    "--align middle",
    "--height 50000000000001",
  )
  with_font(half_mm_font, () => { expect run_sign("A --width 99 {option}").exit_code == 2 })
}

test "the layout is full size, the right way up, and where the table says" with scenarios {
  expected = """
    <svg xmlns="http://www.w3.org/2000/svg" viewBox="0 0 21 17"
      width="10.5mm" height="8.5mm">
      <path fill-rule="evenodd" d="M1,13 L8,13 L1,1 Z" aria-label="A"/>
      <path fill-rule="evenodd" d="M14,16 L20,16 L20,10 L14,10 Z M15,13 L19,15 L19,11 Z" aria-label="&lt;"/>
    </svg>

    """
  with_font(half_mm_font, () => {
    rows = run_sign("'A<' --width 21 --margin 1").stdout.lines()
    expect rows[3..].map(row => row.words().list()[..3].join(" ")) == ["A 1 8", "< 14 20"]
    expect read_file("sign.svg") == expected
  })
}

test "each line has its own table, and one layout holds them all" with scenarios {
  tables = """
    Width 12, height 21, margin 1, minimum 1, depth 2. One unit is 0.5 mm.

    Line 1, baseline 4.
    Letter  Left  Right  Space  Height  Mean gap  Area  Exact area
    <          3      9

    Line 2, baseline 20.
    Letter  Left  Right  Space  Height  Mean gap   Area  Exact area
    I          1      3
    I          9     11      0      12      6.00  72.00  72

    """
  drawn = """
    <svg xmlns="http://www.w3.org/2000/svg" viewBox="0 0 12 21"
      width="6mm" height="10.5mm">
      <path fill-rule="evenodd" d="M3,7 L9,7 L9,1 L3,1 Z M4,4 L8,6 L8,2 Z" aria-label="&lt;"/>
      <path fill-rule="evenodd" d="M1,20 L3,20 L3,8 L1,8 Z" aria-label="I"/>
      <path fill-rule="evenodd" d="M9,20 L11,20 L11,8 L9,8 Z" aria-label="I"/>
    </svg>

    """
  with_font(half_mm_font, () => {
    expect run_sign("'<\nII' --width 12 --margin 1") == CommandResult { stdout: tables }
    expect read_file("sign.svg") == drawn
  })
}

test "the leading is 4/3 of the tallest letter, unless it's chosen or is too small" with scenarios {
  (option, baseline) = each(("", 28), ("--leading 40", 52), ("--leading 1", 25))
  with_font(half_mm_font, () => {
    expect run_sign("'I\nI' --width 9 {option}").stdout.contains("2, baseline {baseline}.")
  })
}

test "a refusal names the most that any line needs" with scenarios {
  check_refused(half_mm_font, "'II\nIIII\nI\nIII' --width 4", too_narrow(11, board: 4))
}

test "a single line gets a title if the board has a height" with scenarios {
  expected = """
    Width 6, height 17, margin 0, minimum 1, depth 2. One unit is 0.5 mm.

    Line 1, baseline 14.
    Letter  Left  Right  Space  Height  Mean gap  Area  Exact area
    I          2      4

    """
  check_accepted(half_mm_font, "I --width 6 --height 17", expected)
}

test "a board that's too low is refused after one that's too narrow" with scenarios {
  with_font(half_mm_font, () => {
    write_file("sign.svg", "earlier")
    arguments = "'II\nI' --margin 1 --leading 99"
    expect run_sign("{arguments} --width 6 --height 26") == too_narrow(7, board: 6)
    expect run_sign("{arguments} --width 7 --height 26") == too_low(27, board: 26)
    expect read_file("sign.svg") == "earlier"
    expect run_sign("{arguments} --width 7 --height 27").exit_code == 0
  })
}

test "a refusal leaves the earlier layout alone" with scenarios {
  check_refused(half_mm_font, "AA --width 5", too_narrow(15, board: 5))
}

test "the layout can't replace the font" with scenarios {
  with_font(half_mm_font, () => {
    expect run_command("font.json A --width 99 -o ./font.json")
      == refusal(2, "--out would overwrite the font")
    expect read_file("font.json") == half_mm_font
  })
}

test "whatever fails, the layout is the old one or the new one" with scenarios {
  with_font(half_mm_font, () => {
    expect run_sign("AI --width 20").exit_code == 0
    check_all_or_nothing("font.json IA --width 30 -o sign.svg")
  })
}

test "the width that's needed is accepted, even when every length is at its limit" with scenarios {
  huge =
    `{"letters": {"A": [[[-N, -N], [N, -99999999], [1, N]]], "V": [[[-N, N], [N, N], [0, -N]]]}}`
  arguments = "'AV A' --margin N --minimum N --depth N --space N".replace("N", "100000000")
  with_font(huge.replace("N", "100000000"), () => {
    needed = size_needed(run_sign("{arguments} --width 1"))
    expect run_sign("{arguments} --width {needed}").exit_code == 0
    expect run_sign("{arguments} --width 50000000000000").exit_code == 0
  })
}

test "wording may begin with a hyphen after --" with scenarios {
  with_font(half_mm_font, () => {
    expect run_command("--width 99 -o sign.svg -- font.json -A")
      == refusal(2, `the font has no "-"`)
  })
}

test "a bad kern is refused before the font is read, and leaves the layout alone" with scenarios {
  range = "the amount has to be a whole number from -100,000,000 to 100,000,000"
  (options, message) = each(
    ("--kern HI=4 --kern HI=4", `"HI=4": that pair was given twice`),
    ("--kern HIL=4", `"HIL=4": expected two letters, then =, then a number`),
    ("--kern ''", `"": expected two letters, then =, then a number`),
    ("--kern 'H =4'", `"H =4": a pair can't have a space in it`),
    ("--kern HI=-100000001", "\"HI=-100000001\": {range}"),
  )
  with_font(half_mm_font, () => {
    write_file("sign.svg", "earlier")
    expect run_command("{each("font.json", "none.json")} II --width 700 {options} --out sign.svg")
      == refusal(2, "--kern {message}")
    expect read_file("sign.svg") == "earlier"
  })
}

test "a kern's pair may look like an option" with scenarios {
  pair = each("-o", "-h", "--", "-=", "==", "=-")
  bar = "[[[0,0],[2,0],[2,9],[0,9]]]"
  with_font(`{"letters": {"-": B, "=": B, "o": B, "h": B}}`.replace("B", bar), () => {
    kern = "--kern{each(" ", "=")}{pair}=-3"
    printed = run_command("--width 99 --gap 8 {kern} -o sign.svg -- font.json {pair}").stdout
    expect printed.lines()[4].words().list()[3..6] == ["-3", "9", "5.00"]
  })
}

data Unit { millimeters: Text, millionths: Int }

const units: List<Unit> = [
  Unit { millimeters: "1", millionths: 1_000_000 },
  Unit { millimeters: "25.4", millionths: 25_400_000 },
  Unit { millimeters: "0.000007", millionths: 7 },
  Unit { millimeters: "1000", millionths: 1_000_000_000 },
]

fn Job.run(self, unit: Unit, board_width: Int, options: Str = "") -> CommandResult {
  letters = @drawings.map((name, polygons) => {
    drawn = polygons.map(corners => corners.map(corner => "[{corner.x},{corner.y}]").join(","))
    "\"{name}\": [[{drawn.join("],[")}]]"
  })

  write_file(
    "font.json",
    "\{\"mm_per_unit\": {unit.millimeters}, \"letters\": \{{letters.join(",")}}}",
  )
  Rules { margin, minimum, depth, word_space } = @rules
  lengths = "--margin {margin} --minimum {minimum} --depth {depth} --space {word_space}"
  kerns = @kerns.map((pair, amount) => "--kern '{pair}={amount}'").join(" ")
  run_sign("'{@text}' --width {board_width} {lengths} {kerns} {options}")
}

fn number(text: Str) -> Int { text.to_int() else panic("expected a whole number") }

// Checks every cell of the table against the model, and returns where it says the letters are.
fn check_table(printed: Str, job: Job, unit: Unit, board_width: Int) -> List<Int> {
  Rules { margin, minimum, depth, .. } = job.rules
  expect printed.lines()[0]
    == "Width {board_width}, margin {margin}, minimum {minimum}, depth {depth}. "
      + "One unit is {unit.millimeters} mm."

  check_rows(printed.lines()[3..], job)
}

fn check_rows(printed: [Str], job: Job) -> List<Int> {
  (depth, kerns) = (job.rules.depth, model.kerns_before(job))
  (letters, spaces) = model.letters_and_spaces(job)
  rows = printed.map(row => row.words().map(cell => "{cell}"))
  expect rows.size == letters.size

  lefts = rows.map(row => number(row[1]))
  for at, letter in letters {
    var cells: List<Text> = ["{letter.name}", "{lefts[at]}", "{lefts[at] + letter.width}"]
    if at > 0 {
      (before, step) = (letters[at - 1], lefts[at] - lefts[at - 1])
      area = model.area(before, letter, step, depth) else whole(0)
      mean = model.mean_gap(before, letter, step, depth)
      cells.append(["{spaces[at] + kerns[at]}", "{model.shared_height(before, letter)}"])
      cells.append([mean.to_hundredths(), area.to_hundredths(), "{area}"])
    }

    expect rows[at] == cells
  }

  lefts
}

fn attribute(element: Str, name: Str) -> Text {
  rest = element.cut_text(" {name}=\"").1 else panic("expected an attribute")
  rest.cut('"').0
}

fn millionths_of_a_millimeter(length: Str) -> i128 {
  (before, after) = (length.strip_suffix("mm") else panic("expected millimeters")).cut('.')
  i128(number(before)) * 1_000_000 + number((after else "").pad_end(6, '0'))
}

// Reads path data such as "M1,2 L3,4 L5,6 Z", in which every polygon has to be closed.
fn read_polygons(path: Str) -> List<List<Point>> {
  var polygons = List<List<Point>>(), corners = List<Point>()
  for word in path.words() {
    if word == "Z" {
      polygons.push(replace(edit corners, []))
    } else {
      expect word[..1] == if corners.is_empty() { "M" } else { "L" }
      (x, some(y)) = word[1..].cut(',') else panic("expected x,y")
      corners.push(Point { x: number(x), y: number(y) })
    }
  }

  expect corners.is_empty()
  polygons
}

// Checks that the SVG shows the job's own drawings with their left edges at `lefts`, at full size.
fn check_drawing(svg: Str, job: Job, unit: Unit, board_width: Int, lefts: [Int]) {
  names = job.text.char_list().filter(name => name != ' ')
  heights =
    names.flat_map(name => job.drawings[name].flat_map(corners => corners.map(p => p.y))).sorted()
  page_top = heights[heights.size - 1] + job.rules.margin
  page_height = page_top - heights[0] + job.rules.margin

  check_page(svg, unit, board_width, page_height)
  check_letters(svg, job, lefts.map(left => (left, page_top)))
}

fn check_page(svg: Str, unit: Unit, width: Int, height: Int) {
  opening = svg.cut_text("<path").0
  expect attribute(opening, "viewBox") == "0 0 {width} {height}"
  for (side, length) in [("width", width), ("height", height)] {
    expect millionths_of_a_millimeter(attribute(opening, side)) == i128(length) * unit.millionths
  }
}

// Each place is a letter's left edge and its baseline.
fn check_letters(svg: Str, job: Job, places: [(Int, Int)]) {
  names = job.text.char_list().filter(name => name != ' ' and name != '\n')
  elements = svg.split_text("<path").list()
  expect elements.size == names.size + 1
  for at, name in names {
    (drawn, (left, baseline)) = (job.drawings[name], places[at])
    shift = left - drawn.flat_map(corners => corners.map(p => p.x)).sorted()[0]
    expect attribute(elements[at + 1], "aria-label") == "{name}".replace("<", "&lt;")
    expect read_polygons(attribute(elements[at + 1], "d"))
      == drawn.map(corners => corners.map(p => Point { x: p.x + shift, y: baseline - p.y }))
  }
}

test "a random job's refusal, table and layout all agree with the model" (seed: u64)
    with scenarios {
  with_font(half_mm_font, () => {
    var rng = random.new(seed)
    job = random_job(edit rng, reach: 12, may_overlap: false)
    (line, unit) = (model.line(job), units[rng.below(units.size)])
    least = line.least_width()
    if least > 1 {
      expect job.run(unit, least - 1) == too_narrow(least, board: least - 1)
    }

    board_width = least + max(rng.between(-10, 50), 0)
    lefts = check_table(job.run(unit, board_width).stdout, job, unit, board_width)
    expect lefts == line.even_positions(board_width, job.rules.depth)
    check_drawing(read_file("sign.svg") else "", job, unit, board_width, lefts)
  })
}

// These jobs are too large for the model to slide a unit at a time, so it starts from the table.
fn check_large_job(job: Job, unit: Unit, spare: Int) {
  needed = size_needed(job.run(unit, 1))
  expect job.run(unit, needed - 1).exit_code == 1

  board_width = min(needed + spare, widest_board)
  lefts = check_table(job.run(unit, board_width).stdout, job, unit, board_width)
  check_drawing(read_file("sign.svg") else "", job, unit, board_width, lefts)

  (letters, spaces) = model.letters_and_spaces(job)
  for j in 0..letters.size {
    for i in 0..j {
      step = lefts[j] - lefts[i] - spaces[i + 1..j + 1].sum()
      expect not are_too_close(letters[i], letters[j], step, job.rules.minimum)
    }
  }
}

const widest_board = 50_000_000_000_000

test "the table and the layout are exact for random jobs of the largest size" (seed: u64)
    with scenarios {
  with_font(half_mm_font, () => {
    var rng = random.new(seed)
    job = random_job(edit rng, reach: max_length, may_overlap: false)
    spare = [0, rng.below(10 * max_length), widest_board][rng.below(3)]
    check_large_job(job, units[rng.below(units.size)], spare)
  })
}

test "the table and the layout are exact when every length is at its limit" with scenarios {
  n = max_length
  a: List<Point> = [Point { x: -n, y: -n }, Point { x: n, y: 1 - n }, Point { x: 1, y: n }]
  v: List<Point> = [Point { x: -n, y: n }, Point { x: n, y: n }, Point { x: 0, y: -n }]
  job = Job {
    drawings: Map.of_pairs([('A', [a]), ('V', [v])]),
    text: "AV AAVV",
    rules: Rules { margin: n, minimum: n, depth: n, word_space: n },
    kerns: each(Map<Text, Int>(), Map.of_pairs([("AV", -n), ("AA", n), ("VV", n)])),
  }

  (unit, spare) = (units[each(0..units.size)], each(0, 1, widest_board))
  with_font(half_mm_font, () => check_large_job(job, unit, spare))
}

test "random wording is refused just if it uses a letter whose strokes overlap" (seed: u64)
    with scenarios {
  with_font(half_mm_font, () => {
    var rng = random.new(seed)
    var job = random_job(edit rng, reach: 12)
    for name in job.drawings.keys() {
      if rng.chance(0.7) { job.drawings[name] = random_strokes(edit rng) }
    }

    used = Set.of(job.text.char_list()).keys().filter(name => name != ' ')
    overlapping = used.filter(name => strokes_overlap(job.drawings[name]))
    write_file("sign.svg", "earlier")
    outcome = job.run(units[0], widest_board)
    if overlapping.is_empty() {
      expect outcome.exit_code == 0 and read_file("sign.svg") != "earlier"
    } else {
      expect outcome == overlap_refusal(overlapping.map(name => "\"{name}\"").join(", "))
      expect read_file("sign.svg") == "earlier"
    }
  })
}

test "no letter is saved with a part of its outline cut away" (seed: u64) with scenarios {
  with_font(half_mm_font, () => {
    var rng = random.new(seed)
    drawn = if rng.chance(0.5) { random_nest(edit rng) } else { random_strokes(edit rng) }
    job = Job {
      drawings: Map.of_pairs([('a', drawn)]),
      text: "a",
      rules: Rules { margin: 0, minimum: 1, depth: 0, word_space: 0 },
    }

    outcome = job.run(units[0], 2 * max_length)
    if read_file("sign.svg") is some(svg) {
      expect fills_its_outline(read_polygons(attribute(svg, "d")))
    } else {
      expect outcome == overlap_refusal(`"a"`)
    }
  })
}

fn Job.run_plan(self, unit: Unit, plan: Plan) -> CommandResult {
  var options = "--align {plan.align.name} --leading {plan.leading}"
  if plan.gap is some(gap) { options.add(" --gap {gap}") }
  if plan.height is some(height) { options.add(" --height {height}") }
  @run(unit, plan.width, options)
}

// What a sign's tables say.
data Tables { height: Int, baselines: List<Int>, lefts: List<List<Int>> }

// Runs a sign whose lines get titles, and checks every cell, and the drawing against the tables.
fn check_sign(job: Job, unit: Unit, plan: Plan) -> Tables {
  printed = job.run_plan(unit, plan).stdout
  (parts, lines) = (printed.split_text("\n\n").list(), sign_model.split_lines(job))
  expect parts.size == lines.size + 1

  height = number(parts[0].words().list()[3].trim_suffix(","))
  Rules { margin, minimum, depth, .. } = job.rules
  expect parts[0]
    == "Width {plan.width}, height {height}, margin {margin}, minimum {minimum}, depth {depth}. "
      + "One unit is {unit.millimeters} mm."

  var tables = Tables { height, baselines: [], lefts: [] }, places = List<(Int, Int)>()
  for i, line in lines {
    rows = parts[i + 1].lines()
    baseline = number(rows[0].trim_prefix("Line {i + 1}, baseline ").trim_suffix("."))
    lefts = check_rows(rows[2..], line)
    places.append(lefts.map(left => (left, baseline)))
    tables.baselines.push(baseline)
    tables.lefts.push(lefts)
  }

  svg = read_file("sign.svg") else ""
  check_page(svg, unit, plan.width, height)
  check_letters(svg, job, places)
  tables
}

test "a random sign's refusals, tables and layout all agree with the model" (seed: u64)
    with scenarios {
  with_font(half_mm_font, () => {
    var rng = random.new(seed)
    (job, unit) = (random_sign(edit rng, reach: 12), units[rng.below(units.size)])
    (width, height) = (sign_model.least_width(job), sign_model.least_height(job))
    needs_height = sign_model.split_lines(job).size == 1 or rng.chance(0.6)
    plan = Plan {
      width: width + max(rng.between(-10, 50), 0),
      height: if needs_height { height + max(rng.between(-5, 30), 0) } else { none },
      gap: if rng.chance(0.6) { rng.between(0, 12) } else { none },
      align: Align.all[rng.below(3)],
      leading: rng.between(1, 40),
    }

    if width > 1 {
      expect job.run_plan(unit, Plan { ..plan, width: width - 1, height: 1 })
        == too_narrow(width, board: width - 1)
    }

    if height > 1 {
      expect job.run_plan(unit, Plan { ..plan, height: height - 1 })
        == too_low(height, board: height - 1)
    }

    tables = check_sign(job, unit, plan)
    expect tables.lefts == sign_model.lefts(job, plan)
    expect (tables.height, tables.baselines) == sign_model.page(job, plan)
  })
}

// Checks that the letters that were drawn are inside the margins, with each line above the next.
fn check_room(job: Job, tables: Tables, board_width: Int) {
  Rules { margin, minimum, .. } = job.rules
  var highest_allowed: Int = margin
  for i, line in sign_model.split_lines(job) {
    var lowest = 0
    for at, letter in model.letters_and_spaces(line).0 {
      expect margin <= tables.lefts[i][at] <= board_width - margin - letter.width
      expect tables.baselines[i] - letter.top >= highest_allowed
      lowest = max(lowest, tables.baselines[i] - letter.bottom)
    }

    expect lowest <= tables.height - margin
    highest_allowed = lowest + minimum
  }
}

test "a random sign of the largest size fits the board that its refusals name" (seed: u64)
    with scenarios {
  with_font(half_mm_font, () => {
    var rng = random.new(seed)
    (job, unit) = (random_sign(edit rng, reach: max_length), units[rng.below(units.size)])
    var plan = Plan {
      width: 1,
      height: 1,
      gap: if rng.chance(0.5) {
        [0, rng.below(max_length), max_length][rng.below(3)]
      } else {
        none
      },
      align: Align.all[rng.below(3)],
      leading: [1, max_length][rng.below(2)],
    }

    plan.width = size_needed(job.run_plan(unit, plan))
    plan.height = size_needed(job.run_plan(unit, plan))
    if rng.chance(0.5) { plan.width = widest_board }
    if rng.chance(0.5) { plan.height = widest_board }
    check_room(job, check_sign(job, unit, plan), plan.width)
  })
}
