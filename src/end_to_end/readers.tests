// Reads back the tables that the command prints and the SVG that it saves.
import ../letter { Point }

pub data Report { heading: Text, tables: List<Table> }

// A table with no title has no baseline. Each row is a letter's cells.
pub data Table { baseline: Int?, rows: List<List<Text>> }

pub fn read_report(printed: Str) -> Report {
  parts = printed.split_text("\n\n").list()
  Report {
    heading: parts[0],
    tables: List.filled_by(parts.size - 1, i => read_table(parts[i + 1], i + 1)),
  }
}

fn read_table(printed: Str, line_number: Int) -> Table {
  lines = printed.lines()
  title_end = lines[0].strip_prefix("Line {line_number}, baseline ")
  first_row = if title_end is none { 1 } else { 2 }
  Table {
    baseline: title_end.map(rest => number(rest.trim_suffix("."))),
    rows: lines[first_row..].map(row => row.words().map(cell => "{cell}")),
  }
}

// Returns the page's height, if the heading gives it.
pub fn Report.height(self) -> Int? {
  rest = try @heading.cut_text(", height ").1
  number(rest.cut(',').0)
}

pub fn Table.lefts(self) -> List<Int> { @rows.map(row => number(row[1])) }

// The width and height are in millionths of a millimeter.
pub data Svg { view_box: Text, width: i128, height: i128, outlines: List<Outline> }
pub data Outline { label: Text, polygons: List<List<Point>> }

pub fn read_svg(svg: Str) -> Svg {
  elements = svg.split_text("<path").list()
  Svg {
    view_box: attribute(elements[0], "viewBox"),
    width: millionths_of_a_millimeter(attribute(elements[0], "width")),
    height: millionths_of_a_millimeter(attribute(elements[0], "height")),
    outlines: elements[1..].map(path => Outline {
      label: attribute(path, "aria-label"),
      polygons: read_polygons(attribute(path, "d")),
    }),
  }
}

fn attribute(element: Str, name: Str) -> Text {
  rest = element.cut_text(" {name}=\"").1 else panic("expected an attribute")
  rest.cut('"').0
}

fn millionths_of_a_millimeter(length: Str) -> i128 {
  (before, after) = (length.strip_suffix("mm") else panic("expected millimeters")).cut('.')
  i128(number(before)) * 1_000_000 + number((after else "").pad_end(6, '0'))
}

// Reads path data such as "M1,2 L3,4 L5,6 Z", in which every polygon has to be closed.
fn read_polygons(path: Str) -> List<List<Point>> {
  var polygons = List<List<Point>>(), corners = List<Point>()
  for word in path.words() {
    if word == "Z" {
      polygons.push(replace(edit corners, []))
    } else {
      expect word[..1] == if corners.is_empty() { "M" } else { "L" }
      (x, some(y)) = word[1..].cut(',') else panic("expected x,y")
      corners.push(Point { x: number(x), y: number(y) })
    }
  }

  expect corners.is_empty()
  polygons
}

fn number(text: Str) -> Int { text.to_int() else panic("expected a whole number") }
