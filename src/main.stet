// The command line, which reads the font and reports the outcome.
import cli
import io
import system
import ./font { BadFont, Font }
import ./layout { Rules, TooWide }
import ./letter { Length, PositiveLength }
import ./report
import ./wording { BadWording }

// Spaces a line of sign letters evenly across a board, and prints a spacing table.
// All lengths are whole numbers of the font's units.
data Options {
  font: cli.File,  // a JSON file of polygon letters
  wording: Text,
  width: PositiveLength,        // the board's width
  margin: Length = 0,           // room to leave at each end of the board
  minimum: PositiveLength = 1,  // the least distance between any two letters
  // how far to look past a gap's narrowest point (default: 1/4 of the tallest letter)
  depth: Length?,
  space: Length?,  // extra room between words (default: 1/3 of the tallest letter)
}

Options is cli.Cli { font as "FONT", wording as "WORDING" }

fn rules_for(options: Options, typeface: Font) -> Rules {
  Rules {
    margin: options.margin,
    minimum: options.minimum,
    depth: options.depth else (typeface.tallest() / 4),
    word_space: options.space else (typeface.tallest() / 3),
  }
}

fn run(options: Options) {
  typeface = font.parse(io.read(options.font.path()))
  spelled = wording.spell(typeface, options.wording)
  fitted = layout.fit(spelled, rules_for(options, typeface), options.width)
  io.write_stdout(report.spacing_table(fitted, typeface.mm_per_unit))
}

fn complain(exit_code: u8, message: Str) -> u8 {
  io.report(exit_code, "signspace: {system.unquoted_line(message)}")
}

fn main() -> u8 {
  options = cli.read<Options>("signspace") catch e { return cli.report(e) }
  run(options) catch failure {
    return match failure {
      TooWide(e) =>
        complain(1, "the wording needs a width of {e.needed}, but the board's is {options.width}")
      BadWording(e) => complain(2, e.message())
      BadFont(e) => complain(2, "{options.font.text()}: {e.message}")
      io.Error(e) => complain(3, "{e}")
    }
  }

  0
}
