import ./fraction { ratio }

test "a gap that's already roomy gets a smaller step" {
  row = Clearances { behind: [[], [1], [1, 1]] }
  expect even_out(row, [whole(6), whole(0)], 20) == [0, 7, 20]
}

test "an odd unit goes to the narrower gap, however slight the difference" {
  row = Clearances { behind: [[], [1], [1, 1]] }
  expect even_out(row, [ratio(1, Int.max_value()), whole(0)], 21) == [0, 10, 21]
  expect even_out(row, [whole(0), whole(0)], 21) == [0, 11, 21]
}

test "a gap that the minimum holds open takes no more until the others catch up" {
  row = Clearances { behind: [[], [9], [1, 1], [1, 1, 1]] }
  means = [whole(0), whole(0), whole(0)]
  expect even_out(row, means, 17) == [0, 9, 13, 17]
  expect even_out(row, means, 30) == [0, 10, 20, 30]
}

test "a small letter is centered between two that hold each other apart" {
  row = Clearances { behind: [[], [1], [20, 1], [1, 1, 1]] }
  expect even_out(row, [whole(0), whole(0), whole(0)], 23) == [0, 10, 20, 23]
}

test "the tightest span is reached even where that takes uneven gaps" {
  row = Clearances { behind: [[], [1], [10, 1], [1, 10, 1]] }
  expect even_out(row, [whole(0), whole(0), whole(0)], 11) == [0, 1, 10, 11]
}

type Small = Int where 1 <= it <= 12

// A letter after the first, with its clearances from the three before it.
data Follower { clearances: [Small; 3], mean_in_thirds: Small }

fn row_of(followers: [Follower]) -> Clearances {
  var behind: List<List<Int>> = [[]]
  for gap, follower in followers {
    behind.push(List.filled_by(gap + 1, i => {
      if gap - i < 3 { follower.clearances[gap - i] * (1 + 2 * (gap - i)) } else { 1 }
    }))
  }

  Clearances { behind }
}

fn means_of(followers: [Follower]) -> List<Fraction> {
  followers.map(follower => ratio(follower.mean_in_thirds - 6, 3))
}

fn model_positions(row: Clearances, steps: [Int]) -> List<Int> {
  var positions: List<Int> = [0]
  for gap, step in steps {
    positions.push(positions[gap] + step)
    while not is_clear(row, positions) { positions[gap + 1] += 1 }
  }

  positions
}

fn is_clear(row: Clearances, positions: [Int]) -> Bool {
  every j in 0..positions.size {
    every i in 0..j { positions[j] - positions[i] >= row.behind[j][i] }
  }
}

test "matches handing out one unit at a time" (followers: [Follower; 5], spare: u8) {
  (row, means) = (row_of(followers), means_of(followers))
  span = row.least_span() + spare
  var steps = followers.map(follower => Int(follower.clearances[0]))
  var growing: List<Int> = [0, 1, 2, 3, 4]
  while growing.min_by(gap => steps[gap] * 3 + followers[gap].mean_in_thirds) is some(narrowest) {
    steps[narrowest] += 1
    if model_positions(row, steps)[5] > span {
      steps[narrowest] -= 1
      growing.retain(gap => gap != narrowest)
    }
  }

  expect even_out(row, means, span) == model_positions(row, steps)
}

test "no unit could move to a gap that's more than a unit narrower" (
  followers: [Follower; 5],
  spare: u8,
) {
  (row, means) = (row_of(followers), means_of(followers))
  positions = even_out(row, means, row.least_span() + spare)
  widths = List.filled_by(5, gap => means[gap].add(whole(positions[gap + 1] - positions[gap])))
  for narrow in 0..5 {
    for wide in 0..5 {
      if not widths[narrow].add(whole(1)).is_below(widths[wide]) { continue }
      var moved = copy positions
      for later in narrow + 1..6 { moved[later] += 1 }
      for later in wide + 1..6 { moved[later] -= 1 }
      expect not is_clear(row, moved)
    }
  }
}
