test "a letter is held back by one that isn't its neighbor" {
  row = Clearances { behind: [[], [3], [10, 2]] }
  expect row.neighbor_steps() == [3, 2]
  expect row.pack_left([3, 2]) == [0, 3, 10]
  expect row.least_span() == 10
}

test "larger steps push the later letters along" {
  expect Clearances { behind: [[], [3], [10, 2]] }.pack_left([7, 6]) == [0, 7, 13]
}

test "one letter has no span" { expect Clearances { behind: [[]] }.least_span() == 0 }

test "packing to the right is the mirror image" {
  expect Clearances { behind: [[], [3], [10, 2]] }.pack_right([3, 2], 12) == [2, 10, 12]
}
