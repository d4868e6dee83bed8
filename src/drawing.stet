// Draws the layout as a full-size SVG. The page is as wide as the board, and holds nothing but the
// letters, so that it can go straight to a cutter.
import decimal
import markup
import ./font { UnitSize }
import ./layout { Layout }
import ./letter { Point }

pub fn svg(layout: Layout, mm_per_unit: UnitSize) -> Text {
  (bottom, top) = page_heights(layout)
  var paths = List<Html>()
  for at, left in layout.positions {
    letter = layout.wording.letter(at)
    outline = letter.polygons.map(corners => closed_path(corners, left, top)).join(" ")
    paths.push("  <path fill-rule=\"evenodd\" d=\"{outline}\" aria-label=\"{letter.name}\"/>\n")
  }

  (width, height) = (layout.board_width, top - bottom)
  page: Html = """
    <svg xmlns="http://www.w3.org/2000/svg" viewBox="0 0 {width} {height}"
      width="{millimeters(width, mm_per_unit)}" height="{millimeters(height, mm_per_unit)}">
    {paths}</svg>

    """
  page.text()
}

// Returns the heights of the page's bottom and top, which are a margin away from the letters.
fn page_heights(layout: Layout) -> (Int, Int) {
  claim every at in 0..layout.positions.size {
    result.0 + layout.rules.margin <= layout.wording.letter(at).bottom
      and layout.wording.letter(at).top <= result.1 - layout.rules.margin
  }

  var bottom = layout.wording.letter(0).bottom, top = layout.wording.letter(0).top
  for shape in layout.wording.shapes {
    bottom = min(bottom, shape.bottom)
    top = max(top, shape.top)
  }

  (bottom - layout.rules.margin, top + layout.rules.margin)
}

// In SVG, y runs down from the top of the page.
fn closed_path(corners: [Point], left: Int, page_top: Int) -> Text {
  "M" + corners.map(corner => "{left + corner.x},{page_top - corner.y}").join(" L") + " Z"
}

fn millimeters(length: Int, mm_per_unit: UnitSize) -> Text {
  "{decimal.text(i128(length) * mm_per_unit.units, 6).without_trailing_zeros()}mm"
}
