fn RunStack.pairs(self) -> List<(Int, Int)> { List.filled_by(@size(), at => @get(at)) }

test "tidying joins equal neighbors, and no others" {
  var stack = RunStack()
  for (count, weight) in [(5, 1), (2, 1), (1, 4), (3, 4), (1, 50), (2, 4)] {
    stack.push(count, weight)
  }

  stack.tidy()
  expect stack.pairs() == [(7, 1), (4, 4), (1, 50), (2, 4)]
  expect stack.add_to_each(0) == 7 + 16 + 50 + 8
}

test "the runs stay few if they keep coming out equal" {
  var stack = RunStack()
  stack.push(1000, 1)
  for count in 1..1000 {
    _ = stack.grow(scaling.one)
    stack.take_back(count)
    expect stack.shrink(scaling.one / 2) == 1000
    expect stack.pairs().size <= least_room + 1
  }
}
