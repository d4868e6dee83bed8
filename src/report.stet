// Writes the spacing table.
import unicode
import ./font { UnitSize }
import ./layout { Layout, Rules, word_space }

const headings: List<Text> = [
  "Letter", "Left", "Right", "Space", "Height", "Mean gap", "Area", "Exact area",
]

pub fn spacing_table(layout: Layout, mm_per_unit: UnitSize) -> Text {
  var rows: List<List<Text>> = [headings]
  for at in 0..layout.positions.size { rows.push(letter_cells(layout, at) + gap_cells(layout, at)) }

  Rules { margin, minimum, depth, .. } = layout.rules
  unit = mm_per_unit.text().without_trailing_zeros()
  "Width {layout.board_width}, margin {margin}, minimum {minimum}, depth {depth}. One unit is {unit} mm.\n\n"
    + unicode.format_table(rows, [:left, :right, :right, :right, :right, :right, :right])
}

fn letter_cells(layout: Layout, at: Int) -> List<Text> {
  letter = layout.wording.letter(at)
  left = layout.positions[at]
  ["{letter.name}", "{left}", "{left + letter.width}"]
}

// Describes the gap before a letter, with any word space that's in it.
fn gap_cells(layout: Layout, at: Int) -> List<Text> {
  if at == 0 { return [] }

  gap = layout.gaps[at - 1]
  step = layout.positions[at] - layout.positions[at - 1]
  space = word_space(layout.wording, layout.rules, at - 1, at)
  area = gap.area(step)
  ["{space}", "{gap.height}", gap.mean_width(step).to_hundredths(), area.to_hundredths(), "{area}"]
}
