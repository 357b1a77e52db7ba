import ./weights { runs_of }

const one_half = Factor { whole: 0, fraction: 1 << 63 }

pub fn side_with(given: [Run]) -> Side {
  first = given[0]
  var side = Side.single(first.weight)
  if first.count > 1 { side.push(Run { ..first, count: first.count - 1 }) }
  for run in given[1..] { side.push(run) }
  side
}

test "an even side has all of the weight, even if that doesn't divide" {
  expect Side.even(4).runs() == runs_of([(4, total_weight / 4)])
  expect Side.even(3).runs() == runs_of([(2, total_weight / 3), (1, total_weight / 3 + 1)])
}

test "shrinking takes the next unit above each product" {
  var side = side_with(runs_of([(5, 1), (2, 3), (1, 8), (3, 9), (1, 100)]))
  side.shrink(one_half)
  expect side.runs() == runs_of([(5, 1), (2, 2), (4, 5), (1, 51)]) and side.weight == 80
  side.shrink(Factor { whole: 0, fraction: 0 })
  expect side.runs() == runs_of([(12, 1)])
}

test "growing rounds up too, and the rest is a loan to the furthest candidate" {
  // Of 16 units, 4 are held back. Half as much again is 1.5 and 7.5, so the loan is four halves.
  var side = side_with(runs_of([(3, 1), (1, 5)]))
  side.grow(8)
  expect side.runs() == runs_of([(1, 4), (2, 2), (1, 8)])
  side.repay()
  expect side.runs() == runs_of([(3, 2), (1, 8)]) and side.weight == 14
}

test "the median passes whole runs, and splits the one that it stops in" {
  var heavy = side_with(runs_of([(10, 4), (2, 3)])), light = side_with(runs_of([(2, 3)]))
  heavy.give_excess(edit light, on_tie: false)
  expect heavy.runs() == runs_of([(7, 4)]) and light.runs() == runs_of([(4, 3), (3, 4)])

  // It's 28 against 24, and one more candidate makes that 24 against 28.
  heavy.give_excess(edit light, on_tie: true)
  expect heavy.runs() == runs_of([(6, 4)]) and light.runs() == runs_of([(4, 3), (4, 4)])
}
