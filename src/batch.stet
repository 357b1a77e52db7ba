// Runs many sittings at once. Beliefs depend only on what's been heard, so sittings that have heard
// the same knocks share one set. Among 4,000 sittings, that saves about the first eleven updates.
import random
import ./beliefs { Beliefs }
import ./board { Word, WordSize }
import ./channel { Knock }
import ./sitting { Conditions, Tally }

pub data Ghost { truth: Int, rng: random.Rng }

type Batch { size: WordSize, conditions: Conditions, tally: Tally = Tally {} }

// Returns the sum of the tallies that `sitting.send` would give for these ghosts, in any order.
pub fn send(edit ghosts: [Ghost], size: WordSize, conditions: Conditions) -> Tally {
  require not ghosts.is_empty()

  var batch = Batch { size, conditions }
  batch.knock(Beliefs(board.word_count(size)), edit ghosts)
  batch.tally
}

// Each ghost knocks once, and they part company by what was heard.
fn Batch.knock(edit self, take sitters: Beliefs, edit ghosts: [Ghost]) {
  if ghosts.size == 1 {
    truth = Word { size: @size, number: ghosts[0].truth }
    outcome = sitting.resume(take sitters, truth, @conditions, edit ghosts[0].rng, (_, _) => {})
    @tally.add(outcome.tally)
    return
  }

  var lows = 0, misheard = 0
  for at in 0..ghosts.size {
    meant = sitters.side_of(ghosts[at].truth)
    heard = channel.hear(meant, @conditions.noise, edit ghosts[at].rng)
    misheard += Int(heard != meant)
    ghosts.swap(at, lows)
    lows += Int(heard == :low)
  }

  @tally.add(Tally { knocks: ghosts.size, misheard })
  if lows == 0 or lows == ghosts.size {
    @listen(take sitters, if lows == 0 { :high } else { :low }, edit ghosts)
  } else {
    @listen(copy sitters, :low, edit ghosts[..lows])
    @listen(take sitters, :high, edit ghosts[lows..])
  }
}

fn Batch.listen(edit self, take sitters: Beliefs, heard: Knock, edit ghosts: [Ghost]) {
  sitters.update(heard, @conditions.noise)
  match sitters.convincing(@conditions.odds) {
    none => @knock(take sitters, edit ghosts)
    some(accepted) => {
      wrong_words = ghosts.count(ghost => ghost.truth != accepted)
      @tally.add(Tally { words: ghosts.size, wrong_words, letters: ghosts.size * @size })
    }
  }
}
