// Draws the layout as a full-size SVG. The page is as wide as the board, and holds nothing but the
// letters, so that it can go straight to a cutter.
import decimal
import markup
import ./font { UnitSize }
import ./letter { Point }
import ./sign { Sign }

pub fn svg(sign: Sign, mm_per_unit: UnitSize) -> Text {
  var paths = List<Html>()
  for i, line in sign.lines {
    baseline = sign.page.baselines[i]
    for at, left in line.positions {
      letter = line.spelled.letter(at)
      outline = letter.polygons.map(corners => closed_path(corners, left, baseline)).join(" ")
      paths.push("  <path fill-rule=\"evenodd\" d=\"{outline}\" aria-label=\"{letter.name}\"/>\n")
    }
  }

  (width, height) = (sign.plan.width, sign.page.height)
  page: Html = """
    <svg xmlns="http://www.w3.org/2000/svg" viewBox="0 0 {width} {height}"
      width="{millimeters(width, mm_per_unit)}" height="{millimeters(height, mm_per_unit)}">
    {paths}</svg>

    """
  page.text()
}

// In SVG, y runs down from the top of the page.
fn closed_path(corners: [Point], left: Int, baseline: Int) -> Text {
  "M" + corners.map(corner => "{left + corner.x},{baseline - corner.y}").join(" L") + " Z"
}

fn millimeters(length: Int, mm_per_unit: UnitSize) -> Text {
  "{decimal.text(i128(length) * mm_per_unit.units, 6).without_trailing_zeros()}mm"
}
