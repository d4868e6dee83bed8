import ./shapes { Scribble, are_too_close }

const no_stop = -1_000_000_000

test "upright sides may be exactly the minimum apart" {
  expect closest_step(shapes.i(), shapes.i(), 3, no_stop) == 5
}

test "slanted sides are measured square on, and not along the line" {
  // 10 units square to a slope of 2 in 1 is 11.18 units along the line.
  expect closest_step(
    shapes.draw("0,0 100,0 50,100"),
    shapes.draw("50,0 100,100 0,100"),
    10,
    no_stop,
  ) == 50 + 12
}

test "corners at different heights are measured diagonally" {
  expect closest_step(shapes.dot(), shapes.draw("0,4 1,4 1,5 0,5"), 5, no_stop) == 1 + 4
}

test "a letter that passes over another goes as far as the stop" {
  expect closest_step(shapes.dot(), shapes.draw("0,4 1,4 1,5 0,5"), 3, -7) == -7
}

test "a small letter can enter an open one, but can't jump into a closed one" {
  speck = shapes.draw("0,4 1,4 1,5 0,5")
  expect closest_step(shapes.c(), speck, 1, no_stop) == 3
  expect closest_step(shapes.draw("0,0 10,0 10,10 0,10 / 1,1 9,1 9,9 1,9"), speck, 1, no_stop) == 11
}

test "the step is the one found by sliding a unit at a time" (first: Scribble, second: Scribble) {
  (a, b, minimum) = (first.letter(), second.letter(), each(1, 2, 5, 13))
  var step = 30
  while step > -30 and not are_too_close(a, b, step - 1, minimum) { step -= 1 }
  expect closest_step(a, b, minimum, -30) == step
}

type Far = Int where -100_000_000 <= it <= 100_000_000

test "no room is wasted at any size" (
  first: [(Far, Far); 3],
  second: [(Far, Far); 3],
  minimum: PositiveLength,
) {
  a = Letter('a', [first.map(((x, y)) => Point { x, y })])
  b = Letter('b', [second.map(((x, y)) => Point { x, y })])
  step = closest_step(a, b, minimum, no_stop)
  expect not are_too_close(a, b, step, minimum)
  expect step == no_stop or are_too_close(a, b, step - 1, minimum)
}
