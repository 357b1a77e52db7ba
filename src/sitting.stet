// The ghost knocks a word across the table, and the results are counted.
import random
import ./beliefs { Beliefs, Odds }
import ./board { Word }
import ./channel { Knock, Noise }

pub data Conditions { noise: Noise, odds: Odds }

// One knock, as the ghost meant it and as the sitters heard it.
pub data Turn { meant: Knock, heard: Knock }

pub data Tally {
  words: Int = 0,
  wrong_words: Int = 0,
  letters: Int = 0,
  knocks: Int = 0,
  misheard: Int = 0,
}

pub data Outcome { accepted: Word, tally: Tally }

// Knocks until the sitters accept a word, which may not be `truth`. `observe` sees each knock, and
// the beliefs that it led to.
pub fn send(
  truth: Word,
  conditions: Conditions,
  edit rng: random.Rng,
  observe: fn(Turn, Beliefs),
) -> Outcome {
  resume(Beliefs(board.word_count(truth.size)), truth, conditions, edit rng, observe)
}

// The same, for sitters who have heard some knocks already. Those aren't in the tally.
pub fn resume(
  take sitters: Beliefs,
  truth: Word,
  conditions: Conditions,
  edit rng: random.Rng,
  observe: fn(Turn, Beliefs),
) -> Outcome {
  // The ghost never lies, and the sitters go only by what they heard.
  claim before channel.hear(knock, _, _) {
    last Beliefs.side_of(_, asked) returned answer and asked == truth.number and knock == answer
  }

  claim before Beliefs.update(_, knock, _) { last channel.hear returned sound and knock == sound }
  claim last Beliefs.convincing(_, odds) returned some(chosen)
    and odds == conditions.odds
    and result.accepted.number == chosen

  // The tally is honest.
  claim result.tally.wrong_words == if result.accepted == truth { 0 } else { 1 }
  claim result.tally.knocks == channel.hear.calls.size

  var knocks = 0, misheard = 0
  loop {
    meant = sitters.side_of(truth.number)
    heard = channel.hear(meant, conditions.noise, edit rng)
    sitters.update(heard, conditions.noise)
    knocks += 1
    misheard += Int(heard != meant)
    observe(Turn { meant, heard }, sitters)

    if sitters.convincing(conditions.odds) is some(number) {
      wrong_words = Int(number != truth.number)
      return Outcome {
        accepted: Word { size: truth.size, number },
        tally: Tally { words: 1, wrong_words, letters: truth.size, knocks, misheard },
      }
    }
  }
}

pub fn Tally.add(edit self, other: Tally) {
  @words += other.words
  @wrong_words += other.wrong_words
  @letters += other.letters
  @knocks += other.knocks
  @misheard += other.misheard
}

pub fn Tally.knocks_per_letter(self) -> F64 { F64(@knocks) / F64(@letters) }

// The knocks that a letter would take at the channel's capacity.
pub fn knocks_at_capacity(noise: Noise) -> F64 {
  F64(board.bits_per_letter) / channel.capacity(noise)
}
