const usual = Rules { margin: 3, minimum: 2, depth: 0, word_space: 0 }
const capitals = Extent { bottom: 0, top: 10 }
const with_tail = Extent { bottom: -4, top: 10 }

test "the page is the lettering and a margin above and below" {
  expect stack([with_tail], usual, 20) == Page { height: 20, baselines: [13] }
  expect stack([capitals, with_tail], usual, 20) == Page { height: 40, baselines: [13, 33] }
}

test "one tail raises the leading of every line" {
  expect stack([capitals, with_tail, capitals], usual, 15).baselines == [13, 29, 45]
  expect stack([capitals, capitals, with_tail], usual, 1).baselines == [13, 25, 37]
}

test "a line that's wholly above its baseline may have the next one just below it" {
  (quotes, stops) = (Extent { bottom: 8, top: 10 }, Extent { bottom: 0, top: 1 })
  expect least_leading([quotes, stops], usual.minimum) == 1
  expect stack([quotes, stops], usual, 1) == Page { height: 17, baselines: [13, 14] }
}
