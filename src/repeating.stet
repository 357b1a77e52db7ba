// The blind and prompted ghosts send a word bit by bit, and their sitters only count knocks.
import random
import ./board { Word, WordSize, bits_per_letter }
import ./channel { Knock, Noise }
import ./repeats
import ./sitting { Conditions, GhostKind, Outcome, Tally, Turn }

// A bit ends after so many knocks, or when one side has been heard so many more times.
pub type Rule = knocks(Int) | lead(Int)

// What the ghost and the sitters settle beforehand, for words of one size.
pub type Code {
  pub readonly conditions: Conditions,
  pub readonly size: WordSize,
  pub readonly rule: Rule,
}

// The seeing ghost has none, as it repeats nothing.
pub fn code_for(ghost: GhostKind, conditions: Conditions, size: WordSize) -> Code? {
  bits = bits_per_letter * size
  rule: Rule = match ghost {
    :seeing => return none
    :prompted => :lead(repeats.least_lead(conditions.noise, bits, conditions.odds))
    :blind => :knocks(repeats.least_knocks(conditions.noise, bits, conditions.odds))
  }

  Code { conditions, size, rule }
}

// How often each side has been heard for one bit. It's all that the sitters have to go by.
pub data Count { low: Int = 0, high: Int = 0 }

pub fn Count.taken(self) -> Knock {
  if @high > @low { :high } else { :low }
}

fn Count.is_complete(self, rule: Rule) -> Bool {
  match rule {
    :knocks(knocks) => @low + @high == knocks
    :lead(lead) => (@low - @high).abs() == lead
  }
}

// A word's `number`th bit, from 1. `written` has the bits that the sitters have taken, up to this.
pub data Bit { number: Int, meant: Knock, count: Count, written: Int }

// Knocks each bit of `truth`, most significant first. `observe` sees each one as it's taken.
pub fn send(truth: Word, code: Code, edit rng: random.Rng, observe: fn(Bit)) -> Outcome {
  require truth.size == code.size

  var written = 0, knocks = 0, misheard = 0
  for done in 0..bits_per_letter * truth.size {
    meant = bit_of(truth, done)
    (count, mishearings) = repeat(meant, code.rule, code.conditions.noise, edit rng)
    written = 2 * written + Int(count.taken())
    knocks += count.low + count.high
    misheard += mishearings
    observe(Bit { number: done + 1, meant, count, written })
  }

  wrong_words = Int(written != truth.number)
  Outcome {
    accepted: Word { size: truth.size, number: written },
    tally: Tally { words: 1, wrong_words, letters: truth.size, knocks, misheard },
  }
}

fn bit_of(word: Word, at: Int) -> Knock {
  place = bits_per_letter * word.size - 1 - at
  if (word.number >> place) % 2 == 1 { :high } else { :low }
}

// Knocks one bit. Returns what was heard, and how many of the knocks were misheard.
fn repeat(meant: Knock, rule: Rule, noise: Noise, edit rng: random.Rng) -> (Count, Int) {
  var low = 0, high = 0, misheard = 0
  while not Count { low, high }.is_complete(rule) {
    heard = channel.hear(meant, noise, edit rng)
    low += Int(heard == :low)
    high += Int(heard == :high)
    misheard += Int(Turn { meant, heard }.is_misheard())
  }

  (Count { low, high }, misheard)
}
