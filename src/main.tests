// These tests run the real main on a simulated machine.
import server/scenarios { CommandResult, run_command }

const half_mm_font = """
  \{"mm_per_unit": 0.5, "letters": \{
    "A": [[[0, 0], [7, 0], [0, 12]]],
    "I": [[[5, 0], [7, 0], [7, 12], [5, 12]]],
    "<": [[[0, -3], [6, -3], [6, 3], [0, 3]], [[1, 0], [5, -2], [5, 2]]]
  }}
  """

fn with_tool(scene: fn()) {
  files = [("font.json", half_mm_font), ("bad.json", `{"letters": {"A": []}}`)]
  scenarios.run(main, autostart: false, files: files.map(x => (x.0, x.1.bytes)), scene)
}

fn refusal(exit_code: u8, message: Str) -> CommandResult {
  CommandResult { exit_code, stderr: "signspace: {message}\n" }
}

test "the table gives each letter's place, and the gap before it" with scenarios {
  // After the A, the gap is 3 wide at the foot and counts as 6 from 36/7 up: 72 - 54/7 in all.
  expected = """
    Width 32, margin 1, minimum 1, depth 3. One unit is 0.5 mm.

    Letter  Left  Right  Space  Height  Mean gap    Area  Exact area
    A          1      8
    I         11     13      0      12      5.36   64.29  450/7
    I         18     20      0      12      5.00   60.00  60
    I         29     31      4      12      9.00  108.00  108

    """
  with_tool(() => {
    expect run_command("font.json 'AII I' --width 32 --margin 1")
      == CommandResult { stdout: expected }
  })
}

test "wording that can't fit is refused with the width it needs" with scenarios {
  with_tool(() => {
    command = "font.json 'AI I' --minimum 3 --space 6 --margin 2"
    expect run_command("{command} --width 26")
      == refusal(1, "the wording needs a width of 27, but the board's is 26")
    expect run_command("{command} --width 27").exit_code == 0
  })
}

test "the depth can be chosen" with scenarios {
  with_tool(() => {
    expect run_command("font.json AI --width 10 --depth 0").stdout.ends_with(" 12\n")
    expect run_command("font.json AI --width 10 --depth 7").stdout.ends_with(" 54\n")
  })
}

test "bad input is explained" with scenarios {
  with_tool(() => {
    expect run_command("font.json AXE --width 99") == refusal(2, `the font has no "X", "E"`)
    expect run_command("font.json ' ' --width 99") == refusal(2, "the wording has no letters")
    expect run_command("bad.json A --width 99")
      == refusal(2, `bad.json: letter "A": it needs at least one polygon`)
    expect run_command("none.json A --width 99")
      == refusal(3, `"none.json": no such file or folder`)
  })
}

test "a length that's out of range is refused" with scenarios {
  option = each("--minimum 0", "--depth -1", "--margin 100000001", "--space 1.5")
  with_tool(() => {
    expect run_command("font.json A --width 99 {option}").exit_code == 2
  })
}
