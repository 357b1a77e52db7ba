type LowNoise = Int where 0 <= it <= 20
type ShortOdds = Int where 1 <= it <= 50
type FewLetters = Int where 1 <= it <= 2

// Short words and low odds make sittings that end together, and often on a wrong word.
test "a batch's tally is that of its sittings one by one" (
  extra: u8,
  size: FewLetters,
  noise: LowNoise,
  odds: ShortOdds,
  seed: u16,
) {
  conditions = Conditions { noise: each(noise, 100 - noise), odds }
  var ghosts = List<Ghost>(), expected = Tally {}
  for index in 0..=Int(extra) / 4 {
    var rng = random.stream(seed, index)
    truth = Word { size, number: rng.below(board.word_count(size)) }
    ghosts.push(Ghost { truth: truth.number, rng })
    expected.add(seeing.send(truth, conditions, edit rng, (_, _) => {}).tally)
  }

  expect send(edit ghosts, size, conditions) == expected
}
