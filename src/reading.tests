fn reading_after(message: Str, knocks: Int) -> Reading {
  truth = board.spell(message, 8)[0]
  var sitters = Beliefs(board.word_count(truth.size))
  for _ in 0..knocks { sitters.update(sitters.side_of(truth.number), 0) }
  Reading(sitters, truth.size)
}

test "a word emerges from its first letter to its last" {
  expect reading_after("I AM", 3).guess() == "h···"
  expect reading_after("I AM", 10).guess() == "I__·"
  expect reading_after("I AM", 20).guess() == "I_Am"
}

test "the chart has a bar under each letter that's still possible" {
  expect reading_after("E", 0).chart() == "▁".repeat(32)
  expect reading_after("E", 3).chart() == "    ▄▄▄▄" + " ".repeat(24)
  expect reading_after("E", 5).chart() == "     █" + " ".repeat(26)
  expect reading_after("WE", 8).chart() == reading_after("E", 3).chart()
}
