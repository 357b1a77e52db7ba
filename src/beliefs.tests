import random
import ./plain/agreement { runs_agree }
import ./plain/beliefs as plain
import ./plain/slow { Slow, whole }
import ./side { side_with }
import ./weights { each_weight_in, runs_of }

type FewCandidates = Int where 2 <= it <= 100
type Repeats = Int where 1 <= it <= 12
type Spell = Int where 0 <= it <= 200
type CountBits = Int where 0 <= it < 40

fn Beliefs.each_weight(self) -> List<i128> { each_weight_in(@runs()) }

fn Beliefs.find_weight(self, candidate: Int) -> i128? {
  var end = 0
  for run in @runs() {
    end += run.count
    if candidate < end { return run.weight }
  }

  none
}

fn Beliefs.share_of(self, knock: Knock) -> F64 {
  F64(if knock == :low { @low.weight } else { @high.weight }) / F64(whole)
}

fn expect_agreement(beliefs: Beliefs, model: Slow, odds: Odds) {
  weights = beliefs.each_weight()
  expect weights == model.weights
  expect weights.sum() == whole and weights.all(weight => weight >= 1)
  median = model.median()
  expect beliefs.side_of(median - 1) == :low and beliefs.side_of(median) == :high
  for part_bits in [0, 1, 5] {
    span = 1 << part_bits
    if parts * span > weights.size { break }
    first = (median - 11 * span).clamp(0, weights.size - parts * span)
    covered = model.weights[first..first + parts * span]
    var totals = List.filled(parts, i128(0))
    expect beliefs.weigh_parts(first, part_bits, edit totals) == covered.sum()
    expect totals == covered.chunks(span).map(part => part.sum())
  }

  expect beliefs.convincing(odds) == model.convincing(odds)
}

// Repeating a knock drives weights down to the floor, where rounding matters most.
test "every update agrees with the slow version" (
  count: FewCandidates,
  odds: Odds,
  knocks: List<(Knock, Noise, Repeats)>,
) {
  var beliefs = Beliefs(count), model = Slow(count)
  expect_agreement(beliefs, model, odds)
  for (knock, noise, repeats) in knocks {
    for _ in 0..repeats {
      beliefs.update(knock, noise)
      model.update(knock == :low, noise)
      expect_agreement(beliefs, model, odds)
    }
  }
}

test "it still agrees over a thousand candidates, long after the sitters are sure" {
  noise = each(0, 1, 10, 25, 49, 51, 90, 100)
  var beliefs = Beliefs(1024), model = Slow(1024), rng = random.new(noise)
  for _ in 0..150 {
    heard = channel.hear(beliefs.side_of(700), noise, edit rng)
    beliefs.update(heard, noise)
    model.update(heard == :low, noise)
    expect_agreement(beliefs, model, 1000)
  }
}

test "every update agrees with the plain version, for any number of candidates" (
  bits: CountBits,
  extra: u8,
  odds: Odds,
  knocks: List<(Knock, Noise, Repeats)>,
) {
  count = (1 << bits) + 1 + Int(extra)
  var beliefs = Beliefs(count), model = plain.Beliefs(count)
  for (knock, noise, repeats) in knocks {
    for _ in 0..repeats {
      beliefs.update(knock, noise)
      model.update(knock, noise)
      expect runs_agree(beliefs.runs(), model.runs())
      expect beliefs.convincing(odds) == model.convincing(odds)
      expect (beliefs.entropy() - model.entropy()).abs() < 1e-12
      expect (beliefs.rough_entropy() - model.entropy()).abs() < entropy_error
    }
  }
}

test "a whole sitting agrees with the plain version" {
  noise = each(0, 1, 5, 10, 20, 30, 40, 70, 99, 100)
  count = each(1 << 5, 1 << 20, max_candidates)
  var beliefs = Beliefs(count), model = plain.Beliefs(count), rng = random.new(noise)
  truth = rng.below(count)
  while model.convincing(1000) is none {
    expect beliefs.convincing(1000) is none and beliefs.side_of(truth) == model.side_of(truth)
    heard = channel.hear(model.side_of(truth), noise, edit rng)
    beliefs.update(heard, noise)
    model.update(heard, noise)
  }

  expect runs_agree(beliefs.runs(), model.runs())
  expect beliefs.convincing(1000) == model.convincing(1000)
}

// Each side has over a thousand runs by the end, and pools most of them.
test "a long sitting near pure noise agrees with the plain version" {
  set_time_limit(120s)
  noise = each(45, 49)
  var beliefs = Beliefs(max_candidates), model = plain.Beliefs(max_candidates)
  var rng = random.new(noise)
  for knock in 1..=3500 {
    heard = channel.hear(model.side_of(600_000_000_000), noise, edit rng)
    beliefs.update(heard, noise)
    model.update(heard, noise)
    if knock % 250 == 0 {
      expect runs_agree(beliefs.runs(), model.runs())
      expect (beliefs.rough_entropy() - model.entropy()).abs() < entropy_error
    }
  }
}

// The slow version rounds in the same way, so this checks the rule against the textbook's.
test "an update is Bayes' rule, apart from rounding" (
  count: FewCandidates,
  noise: Noise,
  knocks: List<Knock>,
) {
  var beliefs = Beliefs(count)
  for knock in knocks {
    var before = beliefs.each_weight()
    before[0] -= beliefs.low.loan()
    before[count - 1] -= beliefs.high.loan()
    joint = List.filled_by(count, i => {
      F64(before[i]) * F64(if beliefs.side_of(i) == knock { 100 - noise } else { noise })
    })

    var evidence = 0.0
    for part in joint { evidence += part }

    beliefs.update(knock, noise)
    for i, weight in beliefs.each_weight() {
      expect (F64(weight) / F64(whole) - joint[i] / evidence).abs() < 1e-13
    }
  }
}

// A spell of misleading knocks can leave the truth very light. The sides' weights come from the
// beliefs, but the truth's due is carried through the whole sitting and never rounded to a unit.
// It may gain a unit a knock, and hold one knock's loan.
test "rounding neither wears the truth down nor builds it up, wherever it is and however bad its luck" (
  bits: CountBits,
  place: u64,
  noise: Noise,
  bad_knocks: Spell,
  seed: u16,
) {
  count = max_candidates >> (bits / 2)
  from_end = Int(place % u64(count)) >> each(0, 20, 40)
  truth = each(from_end, count - 1 - from_end)
  var beliefs = Beliefs(count), rng = random.new(seed)
  var due = F64(whole) / F64(count), rounded_up = due
  for knock in 0..bad_knocks + 50 {
    if beliefs.convincing(1_000_000) is not none { break }

    meant = beliefs.side_of(truth)
    misleading = channel.interpret(if meant == :low { :high } else { :low }, noise)
    heard = if knock < bad_knocks { misleading } else { channel.hear(meant, noise, edit rng) }
    chance = F64(if heard == meant { 100 - noise } else { noise }) / 100.0
    share = beliefs.share_of(meant)
    bayes = chance / (share * chance + (1.0 - share) * (1.0 - chance))
    (due, rounded_up) = (due * bayes, rounded_up * bayes + 1.0)

    beliefs.update(heard, noise)
    weight = beliefs.find_weight(truth) else panic("the truth is a candidate")
    expect due * (1.0 - 1e-6) <= F64(weight) <= rounded_up * (1.0 + 1e-6) + F64(1 << 41)
  }
}

test "a liar's knock is taken as the opposite knock would be, weight for weight" (
  bits: CountBits,
  knocks: List<(Knock, ErrorRate, Repeats)>,
) {
  var trusting = Beliefs(2 << bits), wary = Beliefs(2 << bits)
  for (knock, errors, repeats) in knocks {
    for _ in 0..repeats {
      trusting.update(knock, errors)
      wary.update(if knock == :low { :high } else { :low }, 100 - errors)
      expect wary.runs() == trusting.runs() and wary.median() == trusting.median()
    }
  }
}

test "a candidate that the median halves exactly goes to the high side" {
  var low = side_with(runs_of([(1, 1), (1, whole - 2)])), high = side_with(runs_of([(1, 1)]))
  if each(false, true) { swap(edit low, edit high) }
  balance(edit low, edit high)
  beliefs = Beliefs { low, high, heard: proof_only([]) }
  expect beliefs.each_weight() == [1, whole - 2, 1]
  expect beliefs.side_of(1) == :high
}

test "a candidate with exactly half of the weight doesn't beat even odds" {
  expect Beliefs(2).convincing(1) is none
}

// These sitters go on listening, however sure they are of a wrong word.
test "a truth that was driven to the least weight comes back, among a trillion candidates" {
  truth = each(0, 1, 123_456_789_012, max_candidates - 2, max_candidates - 1)
  impostor = 555_555_555_555
  var beliefs = Beliefs(max_candidates)
  while beliefs.convincing(1000) is none { beliefs.update(beliefs.side_of(impostor), 10) }
  expect beliefs.convincing(1000) == impostor
  while beliefs.find_weight(truth) != 1 { beliefs.update(beliefs.side_of(truth), 90) }

  noise = each(10, 40)
  var rng = random.new(truth), knocks = 0
  while beliefs.convincing(1_000_000) != truth {
    beliefs.update(channel.hear(beliefs.side_of(truth), noise, edit rng), noise)
    knocks += 1

    // It has 104 bits to climb, and then 20 more to win by.
    expect F64(knocks) * channel.capacity(noise) < 2.0 * 124.0
  }
}

// Rounding up props the light candidates up, which mustn't keep the sitters from being convinced.
test "the longest odds are reached before the knocks stop having an effect" {
  leader = each(0, 1 << 39, max_candidates - 1)
  noise = each(0, 10, 49)
  var beliefs = Beliefs(max_candidates)
  while beliefs.convincing(1_000_000) is none {
    before = beliefs.runs()
    beliefs.update(beliefs.side_of(leader), noise)
    expect beliefs.runs() != before
  }

  expect beliefs.convincing(1_000_000) == leader
}

test "a knock at an even split teaches just what the channel's capacity says" (noise: Noise) {
  var beliefs = Beliefs(1 << 20)
  expect beliefs.entropy() == 20.0
  beliefs.update(:high, noise)
  expect (20.0 - beliefs.entropy() - channel.capacity(noise)).abs() < 1e-9
}

test "the rough logarithm is close enough for every weight" {
  for step in 0..=10_000 {
    weight = F64((1 << 40) + step * ((1 << 40) / 10_000))
    expect (rough_term(1.0, weight) / weight - (104.0 - weight.log2())).abs() < 0.75 * entropy_error
  }
}
