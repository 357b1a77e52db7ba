import ./plan { GhostKind, Plan }
import ./seeing

type ModerateNoise = Int where 0 <= it <= 35
type ShortOdds = Int where 1 <= it <= 20

fn rule_for(ghost: GhostKind, conditions: Conditions, size: WordSize) -> Rule {
  :by_repeating(rule) = Plan(ghost, conditions, size).method else panic("this ghost repeats")
  rule
}

// K is letter 11, and the question mark is 29.
test "with no noise, a word is its bits, most significant first" {
  conditions = Conditions { noise: 0, odds: 1_000_000 }
  rule = rule_for(each(:blind, :prompted), conditions, 3)
  truth = board.spell("K ?", 3)[0]
  var rng = random.new(1), bits = ""
  outcome = send(truth, rule, conditions, edit rng, bit => bits.add("{bit.count.high}"))
  expect bits == "01011" + "00000" + "11101"
  expect outcome == Outcome { accepted: truth, tally: Tally { words: 1, letters: 3, knocks: 15 } }
}

test "when every knock is misheard, each bit is the side that wasn't heard" {
  conditions = Conditions { noise: 100, odds: 1_000_000 }
  rule = rule_for(each(:blind, :prompted), conditions, 3)
  truth = board.spell("K ?", 3)[0]
  var rng = random.new(1), heard = ""
  outcome = send(truth, rule, conditions, edit rng, bit => heard.add("{bit.count.high}"))
  expect heard == "10100" + "11111" + "00010" and outcome.accepted == truth
  expect outcome.tally == Tally { words: 1, letters: 3, knocks: 15, misheard: 15 }
}

// The model takes its luck from a seeing ghost's sittings, and spells its bits out as text.
test "a sitting goes as the rules say, with the luck that a seeing ghost has" (
  size: WordSize,
  errors: ModerateNoise,
  odds: ShortOdds,
  seed: u16,
) {
  noise = each(errors, 100 - errors)
  conditions = Conditions { noise, odds }
  rule = rule_for(each(:blind, :prompted), conditions, size)
  var rng = random.new(seed), bits = List<Bit>()
  truth = Word { size, number: rng.below(board.word_count(size)) }
  var seeing_rng = copy rng, luck = List<Bool>()
  outcome = send(truth, rule, conditions, edit rng, bit => bits.push(bit))
  while luck.size < outcome.tally.knocks {
    _ = seeing.send(Word { size: 1, number: 7 }, conditions, edit seeing_rng, (turn, _) => {
      luck.push(turn.heard != turn.meant)
    })
  }

  meant = truth.number.to_radix(2, 5 * size)
  var taken = "", knocks = 0
  for at, digit in meant.bytes {
    var ones = 0, zeros = 0
    while rule != :knocks(ones + zeros) and rule != :lead(max(ones, zeros) - min(ones, zeros)) {
      if (digit == '1') != luck[knocks] { ones += 1 } else { zeros += 1 }
      knocks += 1
    }

    expect ones != zeros and bits[at].count == Count { low: zeros, high: ones }
    is_one = if noise < 50 { ones > zeros } else { ones < zeros }
    expect (bits[at].taken(noise) == :high) == is_one
    taken.add(if is_one { "1" } else { "0" })
  }

  expect outcome.accepted.number.to_radix(2, 5 * size) == taken
  expect outcome.tally == Tally {
    words: 1,
    wrong_words: if taken == meant { 0 } else { 1 },
    letters: size,
    knocks,
    misheard: luck[..knocks].count(is_misheard => is_misheard),
  }
}

// At 20% or 80% and 4 to 1, a letter is wrong 15.6% of the time with 7 knocks, and 7.5% with a lead
// of 3.
test "words are wrong as often as the true chances say, which is within the odds" {
  (ghost, expected) = each((GhostKind.blind, 1560), (GhostKind.prompted, 746))
  conditions = Conditions { noise: each(20, 80), odds: 4 }
  rule = rule_for(ghost, conditions, 1)
  var rng = random.new(7), wrong = 0
  for _ in 0..10_000 {
    truth = Word { size: 1, number: rng.below(32) }
    wrong += send(truth, rule, conditions, edit rng, _ => {}).tally.wrong_words
  }

  // This allows four standard deviations.
  expect (wrong - expected).pow(2) < 16 * expected and wrong < 10_000 / 5
}
