import ./shapes

// Lists each piece as its reach and height at both ends.
fn outline(letter: Letter, side: Side, depth: Length = 99) -> Text {
  profile(letter, side, depth)
    .map(
      piece => "{piece.ramp.at(piece.bottom)},{piece.bottom} {piece.ramp.at(piece.top)},{piece.top}"
    )
    .join("; ")
}

test "a profile looks into an open letter, and ignores what's hidden" {
  expect outline(shapes.c(), :right) == "10,0 10,2; 2,2 2,8; 10,8 10,10"
  expect outline(shapes.c(), :left) == "0,0 0,10"
}

test "a mouth is seen as far as the depth, counted from its shorter lip" {
  expect outline(shapes.c(), :right, depth: 3) == "10,0 10,2; 7,2 7,8; 10,8 10,10"
  expect outline(shapes.draw("0,0 8,0 2,3 6,7 0,7"), :right, depth: 1)
    == "8,0 5,3/2; 5,3/2 5,6; 5,6 6,7"
}

test "a slope or an overhang isn't a mouth" {
  expect outline(shapes.a(), :right, depth: 0) == "10,0 5,10"
  expect outline(shapes.t(), :right, depth: 0) == "6,0 6,8; 10,8 10,10"
}

test "the left side's reach is measured leftward" {
  expect outline(shapes.a(), :left) == "0,0 -5,10"
}

test "edges may cross between whole heights" {
  expect outline(shapes.draw("0,0 3,0 0,3 3,3"), :right) == "3,0 3/2,3/2; 3/2,3/2 3,3"
}

test "there's no piece between a letter's separate parts" {
  expect outline(shapes.draw("0,0 1,0 1,4 0,4 / 0,6 1,6 1,7 0,7"), :right) == "1,0 1,4; 1,6 1,7"
}
