import ./seeing

const usual = Conditions { noise: 10, odds: 1000 }

test "longer words come closer to capacity, and don't pass it" {
  short = measure(Plan(:seeing, usual, 1), 200, seed: 1)
  long = measure(Plan(:seeing, usual, 8), 200, seed: 1)
  expect short.efficiency() < 0.85 < long.efficiency() < 1.0
  expect long.tally.words == 200 and long.tally.letters == 1600
}

test "a row is the sum of its sittings, however they're batched" {
  (noise, size, sittings) = each((10, 1, 1), (10, 1, 333), (0, 3, 50), (45, 1, 3), (90, 1, 333))
  conditions = Conditions { noise, odds: 20 }
  ghost = each(GhostKind.all)
  plan = Plan(ghost, conditions, size)
  var tally = Tally {}
  for index in 0..sittings {
    var rng = random.stream(4, index)
    truth = board.Word { size, number: rng.below(board.word_count(size)) }
    match plan.method {
      :by_median => tally.add(seeing.send(truth, conditions, edit rng, (_, _) => {}).tally)
      :by_repeating(rule) =>
        tally.add(repeating.send(truth, rule, conditions, edit rng, _ => {}).tally)
    }
  }

  expect measure(plan, sittings, seed: 4).tally == tally
}

test "a seed decides the result" {
  plan = Plan(:seeing, usual, 2)
  expect measure(plan, 600, seed: 5) == measure(plan, 600, seed: 5)
  expect measure(plan, 600, seed: 5) != measure(plan, 600, seed: 6)
}

test "a row shows its tally" {
  tally = Tally { words: 100, wrong_words: 3, letters: 400, knocks: 5000, misheard: 490 }
  lines = report([Row { ghost: :seeing, conditions: usual, word_size: 4, tally }])
  expect lines == """
    noise  word size  knocks  per letter  at capacity  efficiency  wrong words
      10%          4   5,000       12.50         9.42       75.3%            3

    Efficiency is the knocks a letter needs at capacity, over the knocks it took.
    """
}

test "sitters who seem to beat capacity are shown to be wrong" {
  row = measure(Plan(:seeing, Conditions { noise: 30, odds: 1 }, 1), 300, seed: 1)
  expect row.efficiency() > 1.0 and row.tally.wrong_words > 100
  expect report([row]).contains("doesn't beat Shannon")
}
