import /src/weights { each_weight_in }

type Small = Int where 1 <= it <= 2

// With so few counts and weights, two lists often agree though they're joined differently.
test "runs agree just when each candidate has the same weight in both" (
  first: List<(Small, Small)>,
  second: List<(Small, Small)>,
) {
  runs = first.map(((count, weight)) => Run { count, weight })
  others = second.map(((count, weight)) => Run { count, weight })
  model = others.map(run => plain.Run { count: run.count, weight: run.weight })
  expect runs_agree(runs, model) == (each_weight_in(runs) == each_weight_in(others))
}

test "it makes no difference where equal neighbors are joined" {
  runs = [Run { count: 1, weight: 5 }, Run { count: 3, weight: 5 }]
  expect runs_agree(runs, [plain.Run { count: 4, weight: 5 }])
  expect runs_agree(runs, [plain.Run { count: 2, weight: 5 }, plain.Run { count: 2, weight: 5 }])
  expect not runs_agree(runs, [plain.Run { count: each(3, 5), weight: 5 }])
  expect not runs_agree(runs, [
    plain.Run { count: 2, weight: 5 },
    plain.Run { count: 2, weight: 6 },
  ])
}
