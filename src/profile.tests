import ./shapes

// Lists each piece as its reach and height at both ends.
fn outline(letter: Letter, side: Side) -> Text {
  profile(letter, side)
    .map(
      piece => "{piece.line.at(piece.bottom)},{piece.bottom} {piece.line.at(piece.top)},{piece.top}"
    )
    .join("; ")
}

test "a profile looks into an open letter, and ignores what's hidden" {
  expect outline(shapes.c(), :right) == "10,0 10,2; 2,2 2,8; 10,8 10,10"
  expect outline(shapes.c(), :left) == "0,0 0,10"
}

test "the left side's reach is measured leftward" {
  expect outline(shapes.a(), :left) == "0,0 -5,10"
}

test "edges may cross between whole heights" {
  expect outline(shapes.draw("0,0 3,0 0,3 3,3"), :right) == "3,0 3/2,3/2; 3/2,3/2 3,3"
}

test "there's no piece between a letter's separate parts" {
  expect outline(shapes.draw("0,0 1,0 1,4 0,4 / 0,6 1,6 1,7 0,7"), :right) == "1,0 1,4; 1,6 1,7"
}
