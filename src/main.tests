// Small scenes that run the real main on a simulated machine. The larger ones are in end_to_end/.
import server/scenarios { CommandResult, check_all_or_nothing, read_file, run_command, write_file }
import ./end_to_end/command {
  check_accepted, check_refused, refusal, run_sign, size_needed, too_low, too_narrow,
}

const half_mm_font = """
  \{"mm_per_unit": 0.5, "letters": \{
    "A": [[[0, 0], [7, 0], [0, 12]]],
    "I": [[[5, 0], [7, 0], [7, 12], [5, 12]]],
    "<": [[[0, -3], [6, -3], [6, 3], [0, 3]], [[1, 0], [5, -2], [5, 2]]]
  }}
  """

// Plays the scene on a machine that has the command, and this font as font.json. It's here because
// no other file can name main.
pub fn with_font(font_json: [u8], scene: fn()) {
  scenarios.run(main, autostart: false, files: [("font.json", font_json)], scene)
}

test "the table gives each letter's place, and the gap before it" with scenarios {
  // After the A, the gap is 3 wide at the foot and counts as 6 from 36/7 up: 72 - 54/7 in all.
  expected = """
    Width 32, margin 1, minimum 1, depth 3. One unit is 0.5 mm.

    Letter  Left  Right  Space  Height  Mean gap    Area  Exact area
    A          1      8
    I         11     13      0      12      5.36   64.29  450/7
    I         18     20      0      12      5.00   60.00  60
    I         29     31      4      12      9.00  108.00  108

    """
  check_accepted(half_mm_font, "'AII I' --width 32 --margin 1 --depth 3", expected)
}

test "wording that can't fit is refused with the width it needs" with scenarios {
  with_font(half_mm_font, () => {
    arguments = "'AI I' --minimum 3 --space 6 --margin 2"
    expect run_sign("{arguments} --width 26") == too_narrow(27, board: 26)
    expect run_sign("{arguments} --width 27").exit_code == 0
  })
}

test "the depth is a sixth of the tallest letter, unless it's chosen" with scenarios {
  with_font(half_mm_font, () => {
    expect run_sign("AI --width 10").stdout.contains("depth 2.")
    expect run_sign("AI --width 10 --depth 0").stdout.ends_with(" 12\n")
    expect run_sign("AI --width 10 --depth 7").stdout.ends_with(" 54\n")
  })
}

test "bad input is explained" with scenarios {
  with_font(half_mm_font, () => {
    expect run_sign("AXE --width 99") == refusal(2, `the font has no "X", "E"`)
    expect run_sign("' ' --width 99") == refusal(2, "the wording has no letters")

    write_file("bad.json", `{"letters": {"A": []}}`)
    expect run_command("bad.json A --width 99 --out sign.svg")
      == refusal(2, `bad.json: letter "A": it needs at least one polygon`)
    expect run_command("none.json A --width 99 --out sign.svg")
      == refusal(3, `"none.json": no such file or folder`)
  })
}

test "a length that's out of range is refused" with scenarios {
  option = each(
    "--minimum 0",
    "--depth -1",
    "--margin 100000001",
    "--space 1.5",
    "--leading 0",
    "--leading 100000001",
    "--height 0",
    "--gap -1",
    "--gap 100000001",
    "--align middle",
    "--height 50000000000001",
  )
  with_font(half_mm_font, () => { expect run_sign("A --width 99 {option}").exit_code == 2 })
}

test "the layout is full size, the right way up, and where the table says" with scenarios {
  expected = """
    <svg xmlns="http://www.w3.org/2000/svg" viewBox="0 0 21 17"
      width="10.5mm" height="8.5mm">
      <path fill-rule="evenodd" d="M1,13 L8,13 L1,1 Z" aria-label="A"/>
      <path fill-rule="evenodd" d="M14,16 L20,16 L20,10 L14,10 Z M15,13 L19,15 L19,11 Z" aria-label="&lt;"/>
    </svg>

    """
  with_font(half_mm_font, () => {
    rows = run_sign("'A<' --width 21 --margin 1").stdout.lines()
    expect rows[3..].map(row => row.words().list()[..3].join(" ")) == ["A 1 8", "< 14 20"]
    expect read_file("sign.svg") == expected
  })
}

test "each line has its own table, and one layout holds them all" with scenarios {
  tables = """
    Width 12, height 21, margin 1, minimum 1, depth 2. One unit is 0.5 mm.

    Line 1, baseline 4.
    Letter  Left  Right  Space  Height  Mean gap  Area  Exact area
    <          3      9

    Line 2, baseline 20.
    Letter  Left  Right  Space  Height  Mean gap   Area  Exact area
    I          1      3
    I          9     11      0      12      6.00  72.00  72

    """
  drawn = """
    <svg xmlns="http://www.w3.org/2000/svg" viewBox="0 0 12 21"
      width="6mm" height="10.5mm">
      <path fill-rule="evenodd" d="M3,7 L9,7 L9,1 L3,1 Z M4,4 L8,6 L8,2 Z" aria-label="&lt;"/>
      <path fill-rule="evenodd" d="M1,20 L3,20 L3,8 L1,8 Z" aria-label="I"/>
      <path fill-rule="evenodd" d="M9,20 L11,20 L11,8 L9,8 Z" aria-label="I"/>
    </svg>

    """
  with_font(half_mm_font, () => {
    expect run_sign("'<\nII' --width 12 --margin 1") == CommandResult { stdout: tables }
    expect read_file("sign.svg") == drawn
  })
}

test "the leading is 4/3 of the tallest letter, unless it's chosen or is too small" with scenarios {
  (option, baseline) = each(("", 28), ("--leading 40", 52), ("--leading 1", 25))
  with_font(half_mm_font, () => {
    expect run_sign("'I\nI' --width 9 {option}").stdout.contains("2, baseline {baseline}.")
  })
}

test "a refusal names the most that any line needs" with scenarios {
  check_refused(half_mm_font, "'II\nIIII\nI\nIII' --width 4", too_narrow(11, board: 4))
}

test "a single line gets a title if the board has a height" with scenarios {
  expected = """
    Width 6, height 17, margin 0, minimum 1, depth 2. One unit is 0.5 mm.

    Line 1, baseline 14.
    Letter  Left  Right  Space  Height  Mean gap  Area  Exact area
    I          2      4

    """
  check_accepted(half_mm_font, "I --width 6 --height 17", expected)
}

test "a board that's too low is refused after one that's too narrow" with scenarios {
  with_font(half_mm_font, () => {
    write_file("sign.svg", "earlier")
    arguments = "'II\nI' --margin 1 --leading 99"
    expect run_sign("{arguments} --width 6 --height 26") == too_narrow(7, board: 6)
    expect run_sign("{arguments} --width 7 --height 26") == too_low(27, board: 26)
    expect read_file("sign.svg") == "earlier"
    expect run_sign("{arguments} --width 7 --height 27").exit_code == 0
  })
}

test "a refusal leaves the earlier layout alone" with scenarios {
  check_refused(half_mm_font, "AA --width 5", too_narrow(15, board: 5))
}

test "the layout can't replace the font" with scenarios {
  with_font(half_mm_font, () => {
    expect run_command("font.json A --width 99 -o ./font.json")
      == refusal(2, "--out would overwrite the font")
    expect read_file("font.json") == half_mm_font
  })
}

test "whatever fails, the layout is the old one or the new one" with scenarios {
  with_font(half_mm_font, () => {
    expect run_sign("AI --width 20").exit_code == 0
    check_all_or_nothing("font.json IA --width 30 -o sign.svg")
  })
}

test "the width that's needed is accepted, even when every length is at its limit" with scenarios {
  huge =
    `{"letters": {"A": [[[-N, -N], [N, -99999999], [1, N]]], "V": [[[-N, N], [N, N], [0, -N]]]}}`
  arguments = "'AV A' --margin N --minimum N --depth N --space N".replace("N", "100000000")
  with_font(huge.replace("N", "100000000"), () => {
    needed = size_needed(run_sign("{arguments} --width 1"))
    expect run_sign("{arguments} --width {needed}").exit_code == 0
    expect run_sign("{arguments} --width 50000000000000").exit_code == 0
  })
}

test "wording may begin with a hyphen after --" with scenarios {
  with_font(half_mm_font, () => {
    expect run_command("--width 99 -o sign.svg -- font.json -A")
      == refusal(2, `the font has no "-"`)
  })
}

test "a bad kern is refused before the font is read, and leaves the layout alone" with scenarios {
  range = "the amount has to be a whole number from -100,000,000 to 100,000,000"
  (options, message) = each(
    ("--kern HI=4 --kern HI=4", `"HI=4": that pair was given twice`),
    ("--kern HIL=4", `"HIL=4": expected two letters, then =, then a number`),
    ("--kern ''", `"": expected two letters, then =, then a number`),
    ("--kern 'H =4'", `"H =4": a pair can't have a space in it`),
    ("--kern HI=-100000001", "\"HI=-100000001\": {range}"),
  )
  with_font(half_mm_font, () => {
    write_file("sign.svg", "earlier")
    expect run_command("{each("font.json", "none.json")} II --width 700 {options} --out sign.svg")
      == refusal(2, "--kern {message}")
    expect read_file("sign.svg") == "earlier"
  })
}

test "a kern's pair may look like an option" with scenarios {
  pair = each("-o", "-h", "--", "-=", "==", "=-")
  bar = "[[[0,0],[2,0],[2,9],[0,9]]]"
  with_font(`{"letters": {"-": B, "=": B, "o": B, "h": B}}`.replace("B", bar), () => {
    kern = "--kern{each(" ", "=")}{pair}=-3"
    printed = run_command("--width 99 --gap 8 {kern} -o sign.svg -- font.json {pair}").stdout
    expect printed.lines()[4].words().list()[3..6] == ["-3", "9", "5.00"]
  })
}
