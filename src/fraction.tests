test "fractions print in lowest terms" {
  expect "{ratio(6, -4)} {ratio(0, -7)} {ratio(-9, -3)}" == "-3/2 0 3"
}

test "equal values compare as equal" (over: i16, under: i16, factor: i16) {
  if under == 0 or factor == 0 { return }
  expect ratio(Int(over) * factor, Int(under) * factor) == ratio(over, under)
}

test "arithmetic" {
  (half, third) = (ratio(1, 2), ratio(1, 3))
  expect half.add(third) == ratio(5, 6) and third.sub(half) == ratio(-1, 6)
  expect half.mul(third) == ratio(1, 6) and half.div(third) == ratio(3, 2)
  expect half.min(third) == third and half.max(third) == half
  expect ratio(-1, 2).floor() == -1 and ratio(7, 2).floor() == 3
}

test "a sum stays exact past 128 bits" {
  var harmonic = whole(0)
  for n in 1..=100 { harmonic = harmonic.add(ratio(1, n)) }
  expect "{harmonic}"
    == "14466636279520351160221518043104131447711/2788815009188499086581352357412492142272"
}

test "rounding for display" {
  expect [ratio(2, 3), ratio(-1, 8), ratio(-1, 999), whole(7)].map(n => n.to_hundredths()).join(" ")
    == "0.67 -0.13 0.00 7.00"
}
