test "the first two characters are the pair, whatever they are" {
  (first, second) = (each('A', '=', '-', '5', 'é', '𝔸'), each('V', '=', '-', '5', '’'))
  expect parse(["{first}{second}=-15"]) == Map.of_pairs([(Pair { first, second }, Amount(-15))])
}

test "an amount is any whole number up to the limit" {
  (typed, amount) =
    each(("0", 0), ("+07", 7), ("100000000", 100_000_000), ("-100000000", -100_000_000))
  expect parse(["AV={typed}"])[Pair { first: 'A', second: 'V' }] == amount
}

test "a value of any other form is refused" {
  value = each("", "A", "AV", "AV4", "A=4", "=4", "é=4", "HIL=4", "AV =4")
  expect parse([value]) fails BadKern { problem: :bad_form, .. }
}

test "an amount that isn't a whole number in range is refused" {
  typed = each("", "-", "=4", "--4", " 4", "4 ", "1.5", "1e3", "0x10", "1,000", "1_000", "٤")
  expect parse(["AV={typed}"]) fails BadKern { problem: :bad_amount, .. }

  too_large = each("100000001", "-100000001", "18446744073709551620")
  expect parse(["AV={too_large}"]) fails BadKern { problem: :bad_amount, .. }
}

test "a pair with a space is refused" {
  expect parse([each("A =4", " A=4", "  =4")]) fails BadKern { problem: :has_space, .. }
}

test "a pair can be given once in each order and case" {
  expect parse(["AV=1", "VA=2", "Av=3"]).values() == [1, 2, 3]
  expect parse([each("AV=0", "AV=4"), "VA=2", "AV=4"]) fails BadKern { problem: :repeated, .. }
}
