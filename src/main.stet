// The command line, which reads the font, saves the layout and reports the outcome.
import cli
import io
import system
import ./drawing
import ./font { BadFont, Font }
import ./kerning { BadKern }
import ./layout { Align, Rules, TooWide }
import ./letter { Length, PositiveLength }
import ./report
import ./sign { Plan }
import ./stacking { TooHigh }
import ./strokes { Overlapping }
import ./wording { BadWording }

// A board may be far larger than any other length, so that the width or height named in a refusal
// can be given.
type BoardSize = Int where 1 <= it <= 50_000_000_000_000

// Spaces sign letters evenly on a board, saves the layout and prints a spacing table for each line.
// All lengths are whole numbers of the font's units.
data Options {
  font: cli.File,  // a JSON file of polygon letters
  wording: Text,  // a newline starts a new line
  width: BoardSize,  // the board's width
  height: BoardSize?,  // the board's height (default: the lettering and its margins)
  out: cli.File,  // where to save the full-size layout, as SVG
  margin: Length = 0,  // room to leave at each edge of the board
  minimum: PositiveLength = 1,  // the least distance between any two letters
  depth: Length?,  // how far to look into open letters (default: 1/6 of the tallest letter)
  space: Length?,  // extra room between words (default: 1/3 of the tallest letter)
  gap: Length?,  // the mean gap between letters (default: as wide as the longest line allows)
  align: Align = :center,  // where to put a line that's shorter than the board
  leading: PositiveLength?,  // the distance between baselines (default: 4/3 of the tallest letter)
  kern: List<cli.AnyText>,  // add N to the gap between two letters, as in AV=-12
}

Options is cli.Cli {
  font as "FONT",
  wording as "WORDING",
  out as "-o --out",
  align as "--align",
  kern as "--kern PAIR=N"
}

data OverwritesFont {}

fn rules_for(options: Options, typeface: Font) -> Rules {
  Rules {
    margin: options.margin,
    minimum: options.minimum,
    depth: options.depth else (typeface.tallest() / 6),
    word_space: options.space else (typeface.tallest() / 3),
  }
}

fn plan_for(options: Options, typeface: Font) -> Plan {
  Plan {
    width: options.width,
    height: options.height,
    mean_gap: options.gap,
    align: options.align,
    leading: options.leading else (typeface.tallest() * 4 / 3),
  }
}

fn run(options: Options) {
  // Wording that's refused leaves any earlier layout alone.
  claim before io.save_or_print(_, _) { sign.set returned _ }
  claim never uses files except [files.read, io.save_or_print]

  // The layout is saved only to --out, and never over the font.
  claim before io.save_or_print(saved, _) {
    any io.is_same_file(font_path, out_path) returned false {
      identical(font_path, options.font.path())
        and identical(out_path, options.out.path())
        and saved is some(path)
        and identical(path, out_path)
    }
  }

  // No letter whose strokes overlap is drawn.
  claim before drawing.svg(drawn, _) {
    every line in drawn.lines {
      every at in 0..line.positions.size { not strokes.overlap(line.spelled.letter(at)) }
    }
  }

  // Only the wording's letters are checked, once none is missing, and before the board's size is.
  claim before strokes.check(checked) {
    any wording.spell_lines(_, _, _) returned looked_up { identical(looked_up, checked) }
  }

  claim before sign.set(spelled_lines, _, _) {
    every line in spelled_lines {
      every shape in line.shapes { not strokes.overlap(shape) }
    }
  }

  // A run that succeeds has saved a layout and printed a table.
  claim if succeeds { io.save_or_print returned _ and io.write_stdout returned _ }

  // What's fitted is the wording that was asked for, by the lengths that were asked for.
  claim before wording.spell_lines(typeface, text, _) {
    text == options.wording and any font.parse(_) returned parsed { identical(parsed, typeface) }
  }

  claim before wording.spell_lines(_, _, kerns) {
    any kerning.parse(values) returned parsed {
      identical(parsed, kerns) and values == options.kern.map(value => value.text())
    }
  }

  claim before sign.set(spelled_lines, rules, plan) {
    any wording.spell_lines(_, _, _) returned looked_up { identical(looked_up, spelled_lines) }
      and plan.width == options.width
      and plan.height == options.height
      and plan.mean_gap == options.gap
      and plan.align == options.align
      and plan.leading == (options.leading else plan.leading)
      and rules.margin == options.margin
      and rules.minimum == options.minimum
      and rules.depth == (options.depth else rules.depth)
      and rules.word_space == (options.space else rules.word_space)
  }

  // The drawing and the tables are of the same sign.
  claim sign.set.calls.size <= 1
  claim before drawing.svg(drawn, _) {
    any sign.set(_, _, _) returned fitted { identical(fitted, drawn) }
  }

  claim before report.spacing_tables(listed, _) {
    any sign.set(_, _, _) returned fitted { identical(fitted, listed) }
  }

  kerns = kerning.parse(options.kern.map(value => value.text()))
  typeface = font.parse(io.read(options.font.path()))
  if io.is_same_file(options.font.path(), options.out.path()) { fail OverwritesFont {} }

  spelled_lines = wording.spell_lines(typeface, options.wording, kerns)
  strokes.check(spelled_lines)
  fitted = sign.set(spelled_lines, rules_for(options, typeface), plan_for(options, typeface))
  page = drawing.svg(fitted, typeface.mm_per_unit)
  io.save_or_print(options.out.path(), add => add(page))
  io.write_stdout(report.spacing_tables(fitted, typeface.mm_per_unit))
}

fn complain(exit_code: u8, message: Str) -> u8 {
  io.report(exit_code, "signspace: {system.unquoted_line(message)}")
}

fn main() -> u8 {
  options = cli.read<Options>("signspace") catch e { return cli.report(e) }
  run(options) catch failure {
    return match failure {
      TooWide(e) =>
        complain(1, "the wording needs a width of {e.needed}, but the board's is {options.width}")
      TooHigh(e) =>
        complain(1, "the wording needs a height of {e.needed}, but the board's is {e.board_height}")
      BadWording(e) => complain(2, e.message())
      Overlapping(e) => complain(2, e.message())
      BadKern(e) => complain(2, "--kern {e.message()}")
      BadFont(e) => complain(2, "{options.font.text()}: {e.message}")
      OverwritesFont(_) => complain(2, "--out would overwrite the font")
      io.Error(e) => complain(3, "{e}")
    }
  }

  0
}
