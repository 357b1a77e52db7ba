// The blind and prompted ghosts send a word bit by bit, and their sitters only count knocks.
import random
import ./board { Word, WordSize, bit_count }
import ./channel { Knock, Noise, Turn }
import ./conditions { Conditions }
import ./tally { Outcome, Tally }
import ./thresholds

// A bit ends after so many knocks, or when one side has been heard so many more times.
pub type Rule = knocks(Int) | lead(Int)

// Whether it beats the odds for a word of this size, and nothing less would.
pub spec fn Rule.is_least(self, conditions: Conditions, size: WordSize) -> Bool {
  match self {
    :knocks(knocks) =>
      thresholds.is_least_knocks(knocks, conditions.noise, bit_count(size), conditions.odds)
    :lead(lead) =>
      thresholds.is_least_lead(lead, conditions.noise, bit_count(size), conditions.odds)
  }
}

// How often each side has been heard for one bit. The sitters go only by this and the noise.
pub data Count { low: Int = 0, high: Int = 0 }

fn Count.majority(self) -> Knock {
  if @high > @low { :high } else { :low }
}

fn Count.is_complete(self, rule: Rule) -> Bool {
  match rule {
    :knocks(knocks) => @low + @high == knocks
    :lead(lead) => (@low - @high).abs() == lead
  }
}

// A word's `number`th bit, from 1. `majorities` has a binary digit for each bit up to this one,
// which is the side that was heard more often.
pub data Bit { number: Int, meant: Knock, count: Count, majorities: Int }

pub fn Bit.taken(self, noise: Noise) -> Knock { channel.interpret(@count.majority(), noise) }

// The bits that the sitters have taken, up to this one.
pub fn Bit.written(self, noise: Noise) -> Int { as_taken(@majorities, @number, noise) }

// Knocks each bit of `truth`, most significant first. `observe` sees each one as it's taken.
pub fn send(
  truth: Word,
  rule: Rule,
  conditions: Conditions,
  edit rng: random.Rng,
  observe: fn(Bit),
) -> Outcome {
  proved require rule.is_least(conditions, truth.size)
  spec bits = bit_count(truth.size)
  spec noise = conditions.noise

  // The ghost repeats each of its word's bits in turn, by the rule that was settled.
  claim repeat.calls.size == bits
  claim before repeat(knock, used, rate, _) {
    is_bit(knock, truth.number, bits - 1 - repeat.calls.size) and used == rule and rate == noise
  }

  // A blind ghost's word alone decides each of its knocks, and how many there are.
  claim if rule is :knocks(each_bit) { channel.hear.calls.size == each_bit * bits }
  claim before channel.hear(knock, _, _) {
    if rule is :knocks(each_bit) {
      is_bit(knock, truth.number, bits - 1 - channel.hear.calls.size / each_bit)
    }
  }

  // The sitters' word comes from their counts and the noise alone. Only a mishearing can make it
  // wrong, or with a liar, only a knock that was heard well.
  claim result.accepted.size == truth.size and result.accepted.number == binary(bits_taken(noise))
  claim if is_true_to_form(noise, result.tally.knocks, result.tally.misheard) {
    result.accepted == truth
  }

  // The tally is honest.
  claim result.tally.wrong_words == if result.accepted == truth { 0 } else { 1 }
  claim result.tally.words == 1 and result.tally.letters == truth.size
  claim result.tally.knocks == channel.hear.calls.size
    and result.tally.misheard == channel.mishearings()

  var majorities = 0, knocks = 0, misheard = 0
  for done in 0..bit_count(truth.size) {
    invariant repeat.calls.size == done
      and as_taken(majorities, done, noise) == binary(bits_taken(noise))
    invariant knocks == channel.hear.calls.size and misheard == channel.mishearings()
    invariant if rule is :knocks(each_bit) { knocks == each_bit * done }
    invariant 0 <= misheard <= knocks
    invariant if is_true_to_form(noise, knocks, misheard) {
      as_taken(majorities, done, noise) == truth.number >> (bits - done)
    }

    meant = bit_of(truth, done)
    proof {
      // Without these, the search takes a minute.
      next_bit(meant, truth.number, bits - 1 - done)
      if rule is :knocks(each_bit) { knocks_of_a_bit(each_bit, done) }
    }

    (count, mishearings) = repeat(meant, rule, conditions.noise, edit rng)
    majorities = 2 * majorities + Int(count.majority())
    knocks += count.low + count.high
    misheard += mishearings
    observe(Bit { number: done + 1, meant, count, majorities })
  }

  written = as_taken(majorities, bit_count(truth.size), conditions.noise)
  wrong_words = Int(written != truth.number)
  Outcome {
    accepted: Word { size: truth.size, number: written },
    tally: Tally { words: 1, wrong_words, letters: truth.size, knocks, misheard },
  }
}

// The sitters take the bits that they heard, or if the table is a liar, the opposite of each.
fn as_taken(majorities: Int, bits: Int, noise: Noise) -> Int {
  if noise < 50 { majorities } else { (1 << bits) - 1 - majorities }
}

spec fn is_bit(knock: Knock, number: Int, place: Int) -> Bool {
  place >= 0 and (knock == :high) == (number / (1 << place) % 2 == 1)
}

proof fn next_bit(knock: Knock, number: Int, place: Int) {
  require number >= 0, place < 40, is_bit(knock, number, place)
  claim number >> place == 2 * (number >> (place + 1)) + if knock == :high { 1 } else { 0 }
}

proof fn knocks_of_a_bit(each_bit: Int, done: Int) {
  require each_bit >= 1, done >= 0
  claim every knock in each_bit * done..each_bit * done + each_bit { knock / each_bit == done }
}

// For each bit so far, whether high was heard more often than low, or with a liar, less often.
spec fn bits_taken(noise: Noise) -> [Bool] {
  repeat.calls.map(
    call => call.result is some((count, _))
      and if noise < 50 { count.high > count.low } else { count.high < count.low }
  )
}

// Whether no knock was misheard, or with a liar, every one was.
spec fn is_true_to_form(noise: Noise, knocks: Int, misheard: Int) -> Bool {
  misheard == if noise < 50 { 0 } else { knocks }
}

spec fn binary(digits: [Bool]) -> Int {
  last = digits.last() else return 0
  2 * binary(digits[..digits.size - 1]) + if last { 1 } else { 0 }
}

fn bit_of(word: Word, at: Int) -> Knock {
  require 0 <= at < bit_count(word.size)
  claim is_bit(result, word.number, bit_count(word.size) - 1 - at)

  place = bit_count(word.size) - 1 - at
  if (word.number >> place) % 2 == 1 { :high } else { :low }
}

// Knocks one bit. Returns what was heard, and how many of the knocks were misheard.
fn repeat(meant: Knock, rule: Rule, noise: Noise, edit rng: random.Rng) -> (Count, Int) {
  proved require rule is :lead(1..) or (rule is :knocks(knocks) and knocks >= 1 and knocks % 2 == 1)
  claim before channel.hear(knock, rate, _) { knock == meant and rate == noise }

  // It ends as soon as the rule is met, which is never on a tie.
  claim before channel.hear { not is_met(rule, times_heard(:low), times_heard(:high)) }
  claim is_met(rule, result.0.low, result.0.high) and result.0.low != result.0.high
  claim if rule is :knocks(knocks) { channel.hear.calls.size == knocks }
  claim before channel.hear {
    if rule is :knocks(knocks) { channel.hear.calls.size < knocks }
  }

  // The counts are of what was heard, and the mishearings are the ones on the wrong side.
  claim result.0.low == times_heard(:low) and result.0.high == times_heard(:high)
  claim result.0.low + result.0.high == channel.hear.calls.size
  claim result.1 == if meant == :low { result.0.high } else { result.0.low }
  claim result.1 == channel.mishearings()

  var low = 0, high = 0, misheard = 0
  while not Count { low, high }.is_complete(rule) {
    invariant low == times_heard(:low) and high == times_heard(:high)
    invariant low + high == channel.hear.calls.size and misheard == channel.mishearings()
    invariant misheard == if meant == :low { high } else { low }
    invariant match rule {
      :knocks(knocks) => low + high <= knocks
      :lead(lead) => -lead <= low - high <= lead
    }

    heard = channel.hear(meant, noise, edit rng)
    low += Int(heard == :low)
    high += Int(heard == :high)
    misheard += Int(Turn { meant, heard }.is_misheard())
  }

  (Count { low, high }, misheard)
}

spec fn times_heard(side: Knock) -> Int { channel.hear.calls.count(call => call.result == side) }

spec fn is_met(rule: Rule, low: Int, high: Int) -> Bool {
  match rule {
    :knocks(knocks) => low + high >= knocks
    :lead(lead) => low >= high + lead or high >= low + lead
  }
}
