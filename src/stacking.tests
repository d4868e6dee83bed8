const usual = Rules { margin: 3, minimum: 2, depth: 0, word_space: 0 }
const capitals = Extent { bottom: 0, top: 10 }
const with_tail = Extent { bottom: -4, top: 10 }

test "the page is the lettering and a margin above and below" {
  expect stack([with_tail], usual, 20, none) == Page { height: 20, baselines: [13] }
  expect stack([capitals, with_tail], usual, 20, none) == Page { height: 40, baselines: [13, 33] }
}

test "one tail raises the leading of every line" {
  expect stack([capitals, with_tail, capitals], usual, 15, none).baselines == [13, 29, 45]
  expect stack([capitals, capitals, with_tail], usual, 1, none).baselines == [13, 25, 37]
}

test "a line that's wholly above its baseline may have the next one just below it" {
  (quotes, stops) = (Extent { bottom: 8, top: 10 }, Extent { bottom: 0, top: 1 })
  expect least_leading([quotes, stops], usual.minimum) == 1
  expect stack([quotes, stops], usual, 1, none) == Page { height: 17, baselines: [13, 14] }
}

test "the lettering is centered on the board, with an odd unit below" {
  expect stack([with_tail], usual, 20, 25) == Page { height: 25, baselines: [15] }
  expect stack([capitals, with_tail], usual, 20, 50) == Page { height: 50, baselines: [18, 38] }
}

test "a low board lowers the leading just enough, and never below the least" {
  lines = [capitals, capitals, capitals]
  expect stack(lines, usual, 20, 56).baselines == [13, 33, 53]
  expect stack(lines, usual, 20, 55).baselines == [13, 32, 51]
  expect stack(lines, usual, 20, 40).baselines == [13, 25, 37]
  expect stack(lines, usual, each(1, 20), 39) fails TooHigh { needed: 40, board_height: 39 }
}

test "a single line needs only its own height and the margins" {
  expect stack([with_tail], usual, 99, 20).baselines == [13]
  expect stack([with_tail], usual, 99, 19) fails TooHigh { needed: 20, board_height: 19 }
}
