// The seeing ghost knocks a word across the table, by the sitters' median.
import random
import ./beliefs { Beliefs }
import ./board { Word }
import ./channel { Turn, is_latest, mishearings }
import ./conditions { Conditions }
import ./tally { Outcome, Tally }

// Knocks until the sitters accept a word, which may not be `truth`. `observe` sees each knock, and
// the beliefs that it led to.
pub fn send(
  truth: Word,
  conditions: Conditions,
  edit rng: random.Rng,
  observe: fn(Turn, Beliefs),
) -> Outcome {
  claim before resume(sitters, word, given, _, _) {
    sitters.heard == []
      and sitters.count() == board.word_count(truth.size)
      and word == truth
      and given == conditions
  }

  claim result.tally.words == 1
  claim last resume returned outcome and result == outcome and resume.calls.size == 1

  resume(Beliefs(board.word_count(truth.size)), truth, conditions, edit rng, observe)
}

// The same, for sitters who have heard some knocks already. Those aren't in the tally.
pub fn resume(
  take sitters: Beliefs,
  truth: Word,
  conditions: Conditions,
  edit rng: random.Rng,
  observe: fn(Turn, Beliefs),
) -> Outcome {
  // The ghost never lies, and the sitters go only by what they heard. Both have the table's noise.
  claim before channel.hear(knock, noise, _) {
    last Beliefs.side_of(_, asked) returned answer
      and asked == truth.number
      and knock == answer
      and noise == conditions.noise
  }

  claim before Beliefs.update(_, knock, noise) {
    last channel.hear returned sound and knock == sound and noise == conditions.noise
  }

  // The ghost and the sitters both go by beliefs that have had every update so far.
  claim before Beliefs.side_of(held, _) { is_up_to_date(held, old sitters) }
  claim before Beliefs.convincing(held, _) { is_up_to_date(held, old sitters) }

  // After each knock they update once and check, and it goes on only if they aren't convinced.
  claim before Beliefs.side_of { is_between_knocks() }
  claim before channel.hear {
    is_between_knocks() and Beliefs.side_of.calls.size == channel.hear.calls.size + 1
  }

  claim before Beliefs.update { channel.hear.calls.size == Beliefs.update.calls.size + 1 }
  claim before Beliefs.convincing(_, odds) {
    odds == conditions.odds and Beliefs.update.calls.size == Beliefs.convincing.calls.size + 1
  }

  claim last Beliefs.convincing(_, odds) returned some(chosen)
    and odds == conditions.odds
    and result.accepted.number == chosen

  // The tally is honest.
  claim result.tally.wrong_words == if result.accepted == truth { 0 } else { 1 }
  claim result.tally.knocks == channel.hear.calls.size
  claim result.tally.words == 1 and result.tally.letters == truth.size
  claim result.tally.misheard == mishearings()
    and Turn.is_misheard.calls.size == result.tally.knocks
  claim before Turn.is_misheard(turn) {
    is_latest(turn) and channel.hear.calls.size == Turn.is_misheard.calls.size + 1
  }

  var knocks = 0, misheard = 0
  loop {
    invariant is_between_knocks()
      and knocks == channel.hear.calls.size == Beliefs.side_of.calls.size
    invariant is_up_to_date(sitters, old sitters)
    invariant misheard == mishearings() and knocks == Turn.is_misheard.calls.size

    meant = sitters.side_of(truth.number)
    heard = channel.hear(meant, conditions.noise, edit rng)
    sitters.update(heard, conditions.noise)
    knocks += 1
    turn = Turn { meant, heard }
    misheard += Int(turn.is_misheard())
    observe(turn, sitters)

    if sitters.convincing(conditions.odds) is some(number) {
      wrong_words = Int(number != truth.number)
      return Outcome {
        accepted: Word { size: truth.size, number },
        tally: Tally { words: 1, wrong_words, letters: truth.size, knocks, misheard },
      }
    }
  }
}

spec fn is_between_knocks() -> Bool {
  channel.hear.calls.size == Beliefs.update.calls.size == Beliefs.convincing.calls.size
    and (Beliefs.convincing.calls.size == 0 or last Beliefs.convincing returned none)
}

spec fn is_up_to_date(sitters: Beliefs, earlier: Beliefs) -> Bool {
  sitters.heard.size == earlier.heard.size + Beliefs.update.calls.size
}

// The tally of words that the sitters settled alone, each in its own `resume`.
pub spec fn wrong_alone() -> Int {
  resume.calls.sum(call => if call.result is some(outcome) { outcome.tally.wrong_words } else { 0 })
}
