fn fraction(part: Int, whole: Int) -> Chance {
  Chance.of(big.Integer.from_int(part), big.Integer.from_int(whole))
}

test "the bounds stay on either side of a third" {
  third = each(fraction(1, 3), Chance.percent(50).times(2, 3), fraction(1, 4).plus(fraction(1, 12)))
  expect 3 * third.low < certainty < 3 * third.high and third.high - third.low <= 2
}

// 0.99^5 is 0.95099, which is 19.4 to 1.
test "a word beats the odds by all of its bits together" {
  expect Chance.percent(99).beats(5, odds: 19)
  expect not Chance.percent(99).beats(5, odds: 20)
  expect Chance.percent(100).beats(40, odds: 1_000_000)
  expect not Chance.percent(0).beats(5, odds: 1)
}
