// Writes a spacing table for each line.
import unicode
import ./font { UnitSize }
import ./layout { Layout, Rules, space_or_kern }
import ./sign { Sign }

const headings: List<Text> = [
  "Letter", "Left", "Right", "Space", "Height", "Mean gap", "Area", "Exact area",
]

pub fn spacing_tables(sign: Sign, mm_per_unit: UnitSize) -> Text {
  shows_heights = sign.lines.size > 1 or sign.plan.height is not none
  height: Text = if shows_heights { ", height {sign.page.height}" } else { "" }
  Rules { margin, minimum, depth, .. } = sign.rules
  unit = mm_per_unit.text().without_trailing_zeros()

  var text = "Width {sign.plan.width}{height}, margin {margin}, minimum {minimum}, depth {depth}. "
  text.add("One unit is {unit} mm.\n")
  for i, line in sign.lines {
    text.add("\n")
    if shows_heights {
      text.add("Line {i + 1}, baseline {sign.page.baselines[i]}.\n")
    }

    text.add(spacing_table(line))
  }

  text
}

fn spacing_table(layout: Layout) -> Text {
  var rows: List<List<Text>> = [headings]
  for at in 0..layout.positions.size { rows.push(letter_cells(layout, at) + gap_cells(layout, at)) }

  unicode.format_table(rows, [:left, :right, :right, :right, :right, :right, :right])
}

fn letter_cells(layout: Layout, at: Int) -> List<Text> {
  letter = layout.spelled.letter(at)
  left = layout.positions[at]
  ["{letter.name}", "{left}", "{left + letter.width}"]
}

// Describes the gap before a letter, with any word space or kern that's in it.
fn gap_cells(layout: Layout, at: Int) -> List<Text> {
  if at == 0 { return [] }

  gap = layout.gaps[at - 1]
  step = layout.positions[at] - layout.positions[at - 1]
  space = space_or_kern(layout.spelled, layout.rules, at - 1)
  area = gap.area(step)
  ["{space}", "{gap.height}", gap.mean_width(step).to_hundredths(), area.to_hundredths(), "{area}"]
}
