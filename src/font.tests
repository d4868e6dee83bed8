fn complaint(source: Str) -> Text {
  _ = parse(source) catch e { return e.message }
  "accepted"
}

test "a letter is moved to x = 0, and keeps its heights" {
  font = parse(`{"letters": {"é": [[[5, -2], [9, 0], [7, 8]]]}}`)
  triangle = font.letters['é']
  expect font.mm_per_unit == 1
  expect triangle.polygons[0].map(corner => (corner.x, corner.y)) == [(0, -2), (4, 0), (2, 8)]
  expect (triangle.width, triangle.bottom, triangle.top) == (4, -2, 8)
  expect triangle.edges.map(edge => (edge.start.x, edge.end.x)) == [(0, 4), (4, 2), (2, 0)]
}

test "the tallest letter is measured from its own bottom, and not from the baseline" {
  source = `{"letters": {"j": [[[0, -5], [4, 0], [2, 8]]], "'": [[[0, 18], [4, 18], [2, 20]]]}}`
  expect parse(source).tallest() == 13
}

test "a polygon may repeat a corner" {
  expect complaint(`{"letters": {"A": [[[0, 0], [0, 0], [4, 0], [2, 8], [0, 0]]]}}`) == "accepted"
}

test "a name is one visible character" {
  name = each(`""`, `"AB"`, `" "`, `"\n"`, `"\u001b"`)
  expect complaint(`{"letters": {NAME: [[[0, 0], [4, 0], [2, 8]]]}}`.replace("NAME", name))
    == "letter {name}: its name must be one visible character"
}

test "a name that an SVG can't hold is refused" {
  name = each(`"\ufffe"`, `"\uffff"`)
  expect complaint(`{"letters": {NAME: [[[0, 0], [4, 0], [2, 8]]]}}`.replace("NAME", name))
    .ends_with("its name must be one visible character")
}

test "a letter has to enclose something" {
  expect complaint(`{"letters": {"A": []}}`) == `letter "A": it needs at least one polygon`

  corners = each("", "[1, 1]", "[0, 0], [1, 1]", "[0, 0], [2, 1], [4, 2]", "[1, 1], [1, 1], [1, 1]")
  expect complaint(`{"letters": {"A": [[CORNERS]]}}`.replace("CORNERS", corners))
    == `letter "A": each polygon needs three corners that aren't in a straight line`
}

test "a corner is two whole numbers in range" {
  corner = each("[0.5, 0]", "[100000001, 0]", "[0, -100000001]", "[0]", "[0, 0, 0]", "null")
  source = `{"letters": {"A": [[CORNER, [4, 0], [2, 8]]]}}`.replace("CORNER", corner)
  expect complaint(source).starts_with(`letter "A": "[0][0]`)
}

test "a misspelled setting, an empty unit and a repeated letter are refused" {
  expect complaint(`{"mm_per_units": 2, "letters": {}}`).contains("mm_per_units")
  expect complaint(`{"mm_per_unit": 0, "letters": {}}`).contains("mm_per_unit")
  twice = `{"letters": {"A": SHAPE, "A": SHAPE}}`.replace("SHAPE", "[[[0, 0], [4, 0], [2, 8]]]")
  expect parse(twice) fails BadFont { .. }
}

test "a damaged font never causes a panic" (position: u16, new_byte: u8?) {
  var source = copy `{"mm_per_unit": 0.5, "letters": {"A": [[[0, 0], [40, 0], [20, 80]]]}}`.bytes
  index = Int(position) % source.size
  if new_byte is some(byte) { source[index] = byte } else { source.truncate(index) }
  _ = parse(source) catch e { expect not e.message.is_empty() }
}
