test "each ghost has its own method, for each size of word" {
  usual = Conditions { noise: 10, odds: 1000 }
  expect Plan(:seeing, usual, 4).method == :by_median
  expect Plan(:prompted, usual, 4).method == :by_repeating(:lead(5))
  expect Plan(:blind, usual, 4).method == :by_repeating(:knocks(15))
  expect Plan(:blind, usual, 1).method == :by_repeating(:knocks(13))
}
