const one_half: u64 = 1 << 63

// Each pair is a run's count and weight.
fn side_with(pairs: [(Int, i128)]) -> Side {
  var side = Side.empty()
  for (count, weight) in pairs { side.push(Run { count, weight }) }
  side
}

test "an even side has all of the weight, even if that doesn't divide" {
  expect Side.even(4) == side_with([(4, total_weight / 4)])
  expect Side.even(3) == side_with([(2, total_weight / 3), (1, total_weight / 3 + 1)])
}

test "shrinking takes the next unit above each product, and joins equal neighbors" {
  var side = side_with([(5, 1), (2, 3), (1, 8), (3, 9), (1, 100)])
  side.shrink(one_half)
  expect side == side_with([(5, 1), (2, 2), (4, 5), (1, 51)])
  side.shrink(0)
  expect side == side_with([(12, 1)])
}

test "growing rounds up too, and the rest is a loan to the furthest candidate" {
  // Of 16 units, 4 are held back. Half as much again is 1.5 and 7.5, so the loan is four halves.
  var side = side_with([(3, 1), (1, 5)])
  side.grow(8)
  expect side.runs == side_with([(1, 4), (2, 2), (1, 8)]).runs
  side.repay()
  expect side.runs[0].weight == 2 and side.weight == 14
}

test "the median passes whole runs, and splits the one that it stops in" {
  var heavy = side_with([(10, 4), (2, 3)]), light = side_with([(2, 3)])
  heavy.give_excess(edit light, on_tie: false)
  expect heavy == side_with([(7, 4)]) and light == side_with([(4, 3), (3, 4)])

  // It's 28 against 24, and one more candidate makes that 24 against 28.
  heavy.give_excess(edit light, on_tie: true)
  expect heavy == side_with([(6, 4)]) and light == side_with([(4, 3), (4, 4)])
}
