import ./conditions { Odds }
import ./plain/slow { Slow }

type Letter = Int where 0 <= it < 32

test "when every knock is misheard, a letter still takes five" {
  size = each(1..=8)
  truth = board.spell("GHOSTLY!", size)[0]
  var rng = random.new(1)
  outcome = send(truth, Conditions { noise: 100, odds: 1_000_000 }, edit rng, (_, _) => {})
  expect outcome.accepted == truth
  expect outcome.tally == Tally { words: 1, letters: size, knocks: 5 * size, misheard: 5 * size }
}

test "with no noise, a letter takes five knocks" {
  size = each(1..=8)
  truth = board.spell("GHOSTLY!", size)[0]
  var rng = random.new(1)
  outcome = send(truth, Conditions { noise: 0, odds: 1_000_000 }, edit rng, (_, _) => {})
  expect outcome
    == Outcome { accepted: truth, tally: Tally { words: 1, letters: size, knocks: 5 * size } }
}

// Before the last knock two words are tied, and rounding favors one that's at an end of the board.
test "with no noise, even odds never take a word for its neighbor" {
  size = each(1..=8)
  last = board.word_count(size) - 1
  truth = Word { size, number: each(0, 1, last / 2, last / 2 + 1, last - 1, last) }
  var rng = random.new(1)
  outcome = send(truth, Conditions { noise: 0, odds: each(1, 1_000_000) }, edit rng, (_, _) => {})
  expect outcome.accepted == truth and outcome.tally.knocks == 5 * size
}

test "a sitting goes just as it would with the slow beliefs" (
  letter: Letter,
  odds: Odds,
  seed: u16,
) {
  noise = each(0, 10, 30, 70, 90, 100)
  var rng = random.new(seed), model = Slow(32), turns = List<Turn>()
  truth = Word { size: 1, number: letter }
  outcome = send(truth, Conditions { noise, odds }, edit rng, (turn, _) => {
    expect model.convincing(odds) is none
    expect (turn.meant == :low) == (letter < model.median())
    model.update(turn.heard == :low, noise)
    turns.push(turn)
  })

  expect model.convincing(odds) == outcome.accepted.number
  expect outcome.tally == Tally {
    words: 1,
    wrong_words: if outcome.accepted == truth { 0 } else { 1 },
    letters: 1,
    knocks: turns.size,
    misheard: turns.count(turn => turn.meant != turn.heard),
  }
}

test "hasty sitters are wrong about as often as their odds say, and each mistake is counted" {
  var rng = random.new(7), tally = Tally {}, wrong = 0, knocks = 0, misheard = 0
  for _ in 0..2000 {
    truth = Word { size: 2, number: rng.below(1024) }
    outcome = send(truth, Conditions { noise: 20, odds: 4 }, edit rng, (turn, _) => {
      knocks += 1
      if turn.heard != turn.meant { misheard += 1 }
    })

    if outcome.accepted.text() != truth.text() { wrong += 1 }
    tally.add(outcome.tally)
  }

  expect tally == Tally { words: 2000, wrong_words: wrong, letters: 4000, knocks, misheard }

  // The last knock can multiply the odds by 80 / 20, so they end between 4 and 16 to 1.
  expect 2000 / 17 < wrong < 2000 / 5
}
