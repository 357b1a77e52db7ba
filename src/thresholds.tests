import ./board { WordSize }

test "the defaults give 15 knocks or a lead of 5" {
  expect least_knocks(10, 20, 1000) == 15 and least_lead(10, 20, 1000) == 5
}

test "with no noise, once is enough" (size: WordSize, odds: Odds) {
  expect least_knocks(0, 5 * size, odds) == 1 and least_lead(0, 5 * size, odds) == 1
}

test "a liar needs as many repeats as the table that it mirrors" {
  expect least_knocks(90, 20, 1000) == 15 and least_lead(90, 20, 1000) == 5
  expect least_knocks(100, 40, 1_000_000) == 1 and least_lead(100, 40, 1_000_000) == 1
  expect least_knocks(51, 40, 1_000_000) == 74_277 and least_lead(51, 40, 1_000_000) == 438
}

test "the longest word at the longest odds gets through the worst noise" {
  expect least_knocks(49, 40, 1_000_000) == 74_277 and least_lead(49, 40, 1_000_000) == 438
}

// Of all the options, these come closest to a tie. They were found with 120 decimal digits.
test "the closest calls go the right way" {
  expect least_knocks(49, 20, 591_514) == 68_381 and least_knocks(49, 20, 591_515) == 68_383
  expect least_knocks(49, 35, 517_107) == 70_437 and least_knocks(49, 35, 517_108) == 70_439
  expect least_knocks(47, 5, 463_587) == 6713 and least_knocks(47, 5, 463_588) == 6715
  expect least_lead(25, 5, 35_429) == 11 and least_lead(25, 5, 35_430) == 12
  expect least_lead(38, 20, 846_534) == 34 and least_lead(38, 20, 846_535) == 35
}

fn integer(n: Int) -> big.Integer { big.Integer.from_int(n) }

// Whether a word beats the odds, if each bit is wrong in `wrong` cases out of `all`.
fn beats_exactly(wrong: big.Integer, all: big.Integer, bits: Size, odds: Odds) -> Bool {
  word_right = all.sub(wrong).pow(bits)
  word_right.compare(all.pow(bits).sub(word_right).mul_int(odds)) > 0
}

// Adds up the binomial distribution, from all of the knocks misheard down to a bare majority. With
// a liar, those are the outcomes in which the bit is right.
fn majority_beats_exactly(knocks: Int, noise: Noise, bits: Size, odds: Odds) -> Bool {
  var mostly_false = integer(0), ways = integer(1)
  for heard_well in 0..=knocks / 2 {
    chance = integer(100 - noise).pow(heard_well).mul(integer(noise).pow(knocks - heard_well))
    mostly_false = mostly_false.add(ways.mul(chance))
    ways = ways.mul_int(knocks - heard_well).div_rounded(integer(heard_well + 1), :half_even)
      else panic("the divisor is positive")
  }

  all = integer(100).pow(knocks)
  beats_exactly(if noise < 50 { mostly_false } else { all.sub(mostly_false) }, all, bits, odds)
}

fn lead_beats_exactly(lead: Int, noise: Noise, bits: Size, odds: Odds) -> Bool {
  (false_lead, true_lead) = (integer(noise).pow(lead), integer(100 - noise).pow(lead))
  wrong = if noise < 50 { false_lead } else { true_lead }
  beats_exactly(wrong, false_lead.add(true_lead), bits, odds)
}

// Any closer to 50, the exact fractions take too long.
type ModerateNoise = Int where 0 <= it <= 40

test "the knocks are the fewest that do, by exact fractions" (
  errors: ModerateNoise,
  size: WordSize,
  odds: Odds,
) {
  noise = each(errors, 100 - errors)
  knocks = least_knocks(noise, 5 * size, odds)
  expect knocks % 2 == 1 and majority_beats_exactly(knocks, noise, 5 * size, odds)
  expect knocks == 1 or not majority_beats_exactly(knocks - 2, noise, 5 * size, odds)
}

test "the lead is the least that does, by exact fractions" (
  noise: Noise,
  size: WordSize,
  odds: Odds,
) {
  lead = least_lead(noise, 5 * size, odds)
  expect lead >= 1 and lead_beats_exactly(lead, noise, 5 * size, odds)
  expect lead == 1 or not lead_beats_exactly(lead - 1, noise, 5 * size, odds)
}

// The longest odds that the upper bound allows. `beats` panics unless the lower bound agrees, and
// then it agrees for all shorter odds too.
fn longest_odds_beaten(right: Chance, bits: Size) -> Int {
  if right.high >= chance.certainty {
    expect right.beats(bits, 1_000_000)
    return 1_000_000
  }

  word_right = big.Integer.from_i128(right.high).pow(bits)
  word_wrong = big.Integer.from_i128(chance.certainty).pow(bits).sub(word_right)
  division = word_right.div_rem_floor(word_wrong) else panic("the word may be wrong")
  odds = min(division.quotient.to_int() else panic("the search stops long before"), 1_000_000)
  expect odds == 0 or right.beats(bits, odds)
  odds
}

test "no noise, word size and odds are too close to call" {
  set_time_limit(120s)
  (errors, bits) = (each(0..=49), 5 * each(1..=8))
  var vote = Vote(errors), lead = 1
  while longest_odds_beaten(vote.right, bits) < 1_000_000 { vote.add_two_knocks() }
  while longest_odds_beaten(right_by_lead(errors, lead), bits) < 1_000_000 { lead += 1 }
}
