// Runs many sittings at once. Beliefs depend only on what's been heard, so sittings that have heard
// the same knocks share one set. Among 4,000 sittings, that saves about the first eleven updates.
import random
import ./beliefs { Beliefs }
import ./board { Word, WordSize }
import ./channel { Knock, Noise, Turn, mishearings }
import ./conditions { Conditions }
import ./seeing
import ./tally { Tally }

// `heard` is how each of its knocks was heard.
pub data Ghost { truth: Int, rng: random.Rng, heard: ProofOnly<List<Knock>> = proof_only([]) }

type Batch { size: WordSize, conditions: Conditions, tally: Tally = Tally {} }

// Returns the sum of the tallies that `seeing.send` would give for these ghosts, in any order.
pub fn send(edit ghosts: [Ghost], size: WordSize, conditions: Conditions) -> Tally {
  require not ghosts.is_empty()
  proved require were_heard_as(ghosts, [])
  claim counts_all(result, Tally {}, ghosts.size, size)
  claim before Batch.knock(batch, _, _) { batch.size == size and batch.conditions == conditions }

  var batch = Batch { size, conditions }
  batch.knock(Beliefs(board.word_count(size)), edit ghosts)
  batch.tally
}

// Whether a tally has gained this many words, and every knock, mishearing and wrong word so far.
// Each of those words has to have been judged, whether alone or together.
spec fn counts_all(tally: Tally, earlier: Tally, words: Int, size: Int) -> Bool {
  tally.words == earlier.words + words
    and words == seeing.resume.calls.size + judged_together()
    and tally.letters == earlier.letters + words * size
    and tally.knocks == earlier.knocks + channel.hear.calls.size
    and tally.misheard == earlier.misheard + mishearings()
    and tally.wrong_words == earlier.wrong_words + seeing.wrong_alone() + wrong_together()
}

spec fn judged_together() -> Int {
  judge.calls.sum(call => if call.result is some(tally) { tally.words } else { 0 })
}

spec fn wrong_together() -> Int {
  judge.calls.sum(call => if call.result is some(tally) { tally.wrong_words } else { 0 })
}

spec fn were_heard_as(ghosts: [Ghost], knocks: [Knock]) -> Bool {
  every ghost in ghosts { ghost.heard == knocks }
}

// Each ghost knocks once, and they part company by what was heard.
fn Batch.knock(edit self, take sitters: Beliefs, edit ghosts: [Ghost]) {
  proved require were_heard_as(ghosts, sitters.heard)
  claim @size == old @size and @conditions == old @conditions
  claim counts_all(@tally, old @tally, (old ghosts).size, @size)
  claim before Batch.knock { last consider returned none }
  claim before judge(_, word, _) { last consider returned some(accepted) and word == accepted }
  claim before channel.hear(_, noise, _) { noise == old @conditions.noise }
  claim before Beliefs.update(_, _, noise) { noise == old @conditions.noise }
  claim before Beliefs.convincing(_, odds) { odds == old @conditions.odds }

  if ghosts.size == 1 {
    @tally.add(finish_alone(take sitters, edit ghosts[0], @size, @conditions))
    return
  }

  (lows, misheard) = knock_together(sitters, edit ghosts, @conditions.noise)
  @tally.add(Tally { knocks: ghosts.size, misheard })
  if lows == 0 or lows == ghosts.size {
    @listen(take sitters, if lows == 0 { :high } else { :low }, edit ghosts)
  } else {
    @listen(copy sitters, :low, edit ghosts[..lows])
    @listen(take sitters, :high, edit ghosts[lows..])
  }
}

inline fn finish_alone(
  take sitters: Beliefs,
  edit ghost: Ghost,
  size: WordSize,
  conditions: Conditions,
) -> Tally {
  proved require ghost.heard == sitters.heard
  claim before seeing.resume(held, truth, given, _, _) {
    held.heard == old ghost.heard and truth.number == old ghost.truth and given == conditions
  }

  truth = Word { size, number: ghost.truth }
  seeing.resume(take sitters, truth, conditions, edit ghost.rng, (_, _) => {}).tally
}

// Moves the ghosts that were heard as low to the front. Returns how many there are, and how many of
// all the knocks were misheard.
inline fn knock_together(sitters: Beliefs, edit ghosts: [Ghost], noise: Noise) -> (Int, Int) {
  proved require were_heard_as(ghosts, sitters.heard)
  claim 0 <= result.0 <= ghosts.size and ghosts.size == (old ghosts).size
  claim every at, ghost in ghosts { ghost.heard == sitters.heard + [knock_at(at, result.0)] }
  claim channel.hear.calls.size == ghosts.size and result.1 == mishearings()
  claim Turn.is_misheard.calls.size == ghosts.size
  claim before Turn.is_misheard(turn) {
    channel.is_latest(turn) and channel.hear.calls.size == Turn.is_misheard.calls.size + 1
  }

  claim is_permutation(truths(ghosts), truths(old ghosts))

  var lows = 0, misheard = 0
  for at in 0..ghosts.size {
    // The swap passes over the ghosts that were heard as high, and keeps them together.
    invariant every i in 0..at { ghosts[i].heard == sitters.heard + [knock_at(i, lows)] }
    invariant every i in at..ghosts.size { ghosts[i].heard == sitters.heard }
    invariant channel.hear.calls.size == at == Turn.is_misheard.calls.size

    turn = ghosts[at].knock(sitters, noise)
    misheard += Int(turn.is_misheard())
    ghosts.swap(at, lows)
    lows += Int(turn.heard == :low)
  }

  (lows, misheard)
}

spec fn knock_at(place: Int, lows: Int) -> Knock {
  if place < lows { :low } else { :high }
}

spec fn truths(ghosts: [Ghost]) -> [Int] { ghosts.map(ghost => ghost.truth) }

inline fn Ghost.knock(edit self, sitters: Beliefs, noise: Noise) -> Turn {
  // It sees the beliefs that its own knocks led to.
  proved require @heard == sitters.heard

  // The ghost never lies.
  claim before channel.hear(knock, rate, _) {
    knock == sitters.side_of(old @truth) and rate == noise
  }

  claim channel.hear.calls.size == 1 and channel.is_latest(result)
  claim @heard == old @heard + [result.heard] and @truth == old @truth

  meant = sitters.side_of(@truth)
  heard = channel.hear(meant, noise, edit @rng)
  @heard = proof_only(@heard + [heard])
  Turn { meant, heard }
}

fn Batch.listen(edit self, take sitters: Beliefs, heard: Knock, edit ghosts: [Ghost]) {
  // Sittings only share an update if they all heard its knock.
  proved require were_heard_as(ghosts, sitters.heard + [heard])
  claim @size == old @size and @conditions == old @conditions
  claim counts_all(@tally, old @tally, (old ghosts).size, @size)

  // They go on only if they aren't convinced, and are judged by the word that convinced them.
  claim before Batch.knock { last consider returned none }
  claim before judge(_, word, _) { last consider returned some(accepted) and word == accepted }
  claim before channel.hear(_, noise, _) { noise == old @conditions.noise }
  claim before Beliefs.update(_, _, noise) { noise == old @conditions.noise }
  claim before Beliefs.convincing(_, odds) { odds == old @conditions.odds }

  match consider(edit sitters, heard, @conditions) {
    none => @knock(take sitters, edit ghosts)
    some(accepted) => @tally.add(judge(ghosts, accepted, @size))
  }
}

// Updates the beliefs, and returns the word that then convinces the sitters, if one does.
inline fn consider(edit sitters: Beliefs, heard: Knock, conditions: Conditions) -> Int? {
  claim before Beliefs.update(_, knock, noise) { knock == heard and noise == conditions.noise }
  claim sitters.heard == old sitters.heard + [heard]
  claim Beliefs.update.calls.size == 1 and result == sitters.convincing(conditions.odds)

  sitters.update(heard, conditions.noise)
  sitters.convincing(conditions.odds)
}

// The tally of sittings that have all accepted one word. Their knocks aren't in it.
fn judge(ghosts: [Ghost], accepted: Int, size: WordSize) -> Tally {
  claim result.words == ghosts.size and result.letters == ghosts.size * size
  claim result.knocks == 0 and result.misheard == 0
  claim result.wrong_words == ghosts.size - truths(ghosts).count_of(accepted)

  wrong_words = ghosts.count(ghost => ghost.truth != accepted)
  Tally { words: ghosts.size, wrong_words, letters: ghosts.size * size }
}
