// Runs the real main on a simulated machine, for src/main.tests and the tests in this folder.
import server/scenarios { CommandResult, read_file, run_command, write_file }
import ../main { with_font }

// Runs the command on the scene's font, and saves the layout as sign.svg.
pub fn run_sign(arguments: Str) -> CommandResult {
  run_command("font.json {arguments} --out sign.svg")
}

pub fn check_accepted(font_json: [u8], arguments: Str, tables: Str) {
  with_font(font_json, () => {
    expect run_sign(arguments) == CommandResult { stdout: tables }
  })
}

// Checks the refusal, and that it neither makes a layout nor changes an earlier one.
pub fn check_refused(font_json: [u8], arguments: Str, expected: CommandResult) {
  with_font(font_json, () => {
    earlier: Text? = each(none, "earlier")
    if earlier is some(layout) { write_file("sign.svg", layout) }
    expect run_sign(arguments) == expected
    expect read_file("sign.svg") == earlier
  })
}

pub fn refusal(exit_code: u8, message: Str) -> CommandResult {
  CommandResult { exit_code, stderr: "signspace: {message}\n" }
}

pub fn too_narrow(needed: Int, board: Int) -> CommandResult {
  refusal(1, "the wording needs a width of {needed}, but the board's is {board}")
}

pub fn too_low(needed: Int, board: Int) -> CommandResult {
  refusal(1, "the wording needs a height of {needed}, but the board's is {board}")
}

pub fn overlap_refusal(names: Str) -> CommandResult {
  refusal(2, "strokes overlap in {names}: merge them into one outline")
}

// Returns the width or the height that a refusal asks for.
pub fn size_needed(outcome: CommandResult) -> Int {
  rest = outcome.stderr.cut_text(" of ").1 else panic("expected a refusal for size")
  rest.cut(',').0.to_int() else panic("expected a whole number")
}
