const one_half = one / 2

// Each pair is a run's count and weight.
fn side_of(pairs: [(Int, Int)]) -> Side {
  require pairs.all(((count, weight)) => 1 <= count <= 100 and 1 <= weight <= 100)

  var side = Side.empty()
  for (count, weight) in pairs { side.push(count, weight) }
  side
}

fn Side.pairs(self) -> List<(Int, Int)> { @runs().map(run => (run.count, run.weight)) }

test "an even side has all of the weight, even if that doesn't divide" {
  expect Side.even(4).pairs() == [(4, total_weight / 4)]
  expect Side.even(3).pairs() == [(2, total_weight / 3), (1, total_weight / 3 + 1)]
}

test "shrinking rounds down, stops at 1, and joins equal neighbors" {
  var side = side_of([(5, 1), (2, 3), (1, 8), (3, 9), (1, 100)])
  side.shrink(one_half)
  expect side.pairs() == [(7, 1), (4, 4), (1, 50)]
  side.shrink(0)
  expect side.pairs() == [(12, 1)]
}

test "what rounding leaves over goes to the candidates nearest the median" {
  // Half as much again would be 1.5 and 7.5, so four halves are left over.
  var side = side_of([(3, 1), (1, 5)])
  side.grow(4)
  expect side.pairs() == [(2, 1), (1, 2), (1, 8)]
}

test "the median passes whole runs, and splits the one that it stops in" {
  var heavy = side_of([(10, 4), (2, 3)]), light = side_of([(2, 3)])
  heavy.give_excess(edit light, on_tie: false)
  expect heavy.pairs() == [(7, 4)] and light.pairs() == [(4, 3), (3, 4)]

  // It's 28 against 24, and one more candidate makes that 24 against 28.
  heavy.give_excess(edit light, on_tie: true)
  expect heavy.pairs() == [(6, 4)] and light.pairs() == [(4, 3), (4, 4)]
}
