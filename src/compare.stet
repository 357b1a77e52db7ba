// Runs many sittings, and sets their knocks per letter beside the channel's capacity.
import parallel
import random
import unicode
import ./batch { Ghost }
import ./board { Word, WordSize }
import ./channel
import ./conditions { Conditions }
import ./plan { GhostKind, Plan }
import ./repeating { Rule }
import ./tally { Tally }

pub type Sittings = Int where it >= 1

pub data Row { ghost: GhostKind, conditions: Conditions, word_size: WordSize, tally: Tally }

// Each sitting sends one random word. It has its own generator, so that the result doesn't depend
// on how the sittings are shared among the cores, and every kind of ghost has the same luck.
pub fn measure(plan: Plan, sittings: Sittings, seed: u64) -> Row {
  claim result.tally.words == sittings and result.tally.letters == sittings * plan.size
  claim last add_up returned total and result.tally == total
  claim result.ghost == plan.method.ghost()
    and result.conditions == plan.conditions
    and result.word_size == plan.size

  batch_size = best_batch_size(plan, sittings)
  part_size = batch_size * sittings.ceil_div(batch_size).ceil_div(most_parts)
  parts = sittings.ceil_div(part_size)
  tallies = parallel.filled_by(parts, part => {
    claim before batch.send(_, size, given) { plan.is_by_median(size, given) }
    claim before repeating.send(word, rule, given, _, _) { plan.is_by_rule(rule, word.size, given) }
    claim before random.stream(given, index) {
      is_next_stream(given, index, seed, part * part_size)
    }

    first = part * part_size
    run_sittings(plan, seed, first, min(part_size, sittings - first), batch_size)
  })

  proof parts_cover_the_sittings(tallies, part_size, sittings, plan.size)
  tally = add_up(tallies)
  Row { ghost: plan.method.ghost(), conditions: plan.conditions, word_size: plan.size, tally }
}

// The cores share out at most this many parts of a row.
const most_parts = 500

// Runs `count` sittings, numbered from `first`.
fn run_sittings(plan: Plan, seed: u64, first: Int, count: Int, batch_size: Int) -> Tally {
  require count >= 0, batch_size >= 1
  claim result.words == count and result.letters == count * plan.size
  claim result.knocks == channel.hear.calls.size and result.misheard == channel.mishearings()
  claim result.wrong_words == wrong_in_batches() + wrong_by_repeating()
  claim before batch.send(_, size, given) { plan.is_by_median(size, given) }
  claim before repeating.send(word, rule, given, _, _) { plan.is_by_rule(rule, word.size, given) }
  claim before random.stream(given, index) { is_next_stream(given, index, seed, first) }
  claim random.stream.calls.size == count

  var tally = Tally {}
  while tally.words < count {
    var ghosts = List.filled_by(min(batch_size, count - tally.words), i => {
      var rng = random.stream(seed, first + tally.words + i)
      Ghost { truth: rng.below(board.word_count(plan.size)), rng }
    })

    match plan.method {
      :by_median => tally.add(batch.send(edit ghosts, plan.size, plan.conditions))
      :by_repeating(rule) => tally.add(send_by_repeating(edit ghosts, rule, plan))
    }
  }

  tally
}

fn send_by_repeating(edit ghosts: [Ghost], rule: Rule, plan: Plan) -> Tally {
  proved require plan.method == :by_repeating(rule)
  claim result.words == (old ghosts).size and result.letters == (old ghosts).size * plan.size
  claim result.knocks == channel.hear.calls.size and result.misheard == channel.mishearings()
  claim result.wrong_words == wrong_by_repeating() and repeating.send.calls.size == result.words
  claim before repeating.send(word, used, given, _, _) {
    at = repeating.send.calls.size
    at < (old ghosts).size
      and word.number == (old ghosts)[at].truth
      and plan.is_by_rule(used, word.size, given)
  }

  var tally = Tally {}
  for at in 0..ghosts.size {
    invariant at == repeating.send.calls.size == tally.words and tally.letters == at * plan.size

    truth = Word { size: plan.size, number: ghosts[at].truth }
    tally.add(repeating.send(truth, rule, plan.conditions, edit ghosts[at].rng, _ => {}).tally)
  }

  tally
}

// The generators are the seed's, numbered in turn from `first`.
spec fn is_next_stream(given: i128, index: Int, seed: u64, first: Int) -> Bool {
  given == seed and index == first + random.stream.calls.size
}

spec fn wrong_in_batches() -> Int {
  batch.send.calls.sum(call => if call.result is some(tally) { tally.wrong_words } else { 0 })
}

spec fn wrong_by_repeating() -> Int {
  repeating.send.calls.sum(call => if call.result is some(outcome) {
    outcome.tally.wrong_words
  } else {
    0
  })
}

fn add_up(tallies: [Tally]) -> Tally {
  claim result.words == tallies.sum(tally => tally.words)
  claim result.wrong_words == tallies.sum(tally => tally.wrong_words)
  claim result.letters == tallies.sum(tally => tally.letters)
  claim result.knocks == tallies.sum(tally => tally.knocks)
  claim result.misheard == tallies.sum(tally => tally.misheard)

  var total = Tally {}
  for tally in tallies { total.add(tally) }
  total
}

proof fn parts_cover_the_sittings(tallies: [Tally], part_size: Int, sittings: Int, word_size: Int) {
  require part_size >= 1,
    sittings >= 0,
    (tallies.size - 1) * part_size < sittings <= tallies.size * part_size
  require every part, tally in tallies {
    tally.words == min(part_size, sittings - part * part_size)
      and tally.letters == tally.words * word_size
  }

  claim tallies.sum(tally => tally.words) == sittings
    and tallies.sum(tally => tally.letters) == sittings * word_size

  prove every end in 0..tallies.size { tallies[..end].sum(tally => tally.words) == end * part_size }

  sum_scaled(tallies, word_size, tally => tally.words, tally => tally.letters)
}

// Larger batches share more knocks, but there have to be enough of them to keep the cores busy. For
// words that take many hundreds of knocks, the few that are shared are worth less than that.
fn best_batch_size(plan: Plan, sittings: Sittings) -> Int {
  if plan.conditions.knocks_at_capacity() * F64(plan.size) > 400.0 { return 1 }
  min(sittings.ceil_div(16), 4096)
}

const headings: List<Text> = [
  "noise", "word size", "ghost", "knocks", "per letter", "at capacity", "efficiency", "wrong words",
]

const ghost_column = 2

pub fn report(rows: [Row], names_ghosts: Bool = false) -> Text {
  var lines = [headings] + rows.map(row => row.cells())
  if not names_ghosts {
    for edit cells in lines { _ = cells.remove(ghost_column) }
  }

  var text = unicode.format_table(lines, lines[0].map(_ => unicode.Align.right))
  text.add("\nEfficiency is the knocks a letter needs at capacity, over the knocks it took.")
  if rows.any(row => row.efficiency() > 1.0) {
    text.add("\nOver 100% doesn't beat Shannon: it comes from wrong words, or a short run's luck.")
  }

  if rows.any(row => row.ghost != :seeing) {
    text.add("\nRepeating is the simplest code, not the best. Feedback doesn't raise capacity.")
  }

  text
}

fn Row.efficiency(self) -> F64 {
  @conditions.knocks_at_capacity() / @tally.knocks_per_letter()
}

fn Row.cells(self) -> List<Text> {
  [
    "{@conditions.noise}%",
    "{@word_size}",
    @ghost.name,
    @tally.knocks.with_commas(),
    @tally.knocks_per_letter().to_fixed(2),
    @conditions.knocks_at_capacity().to_fixed(2),
    "{(100.0 * @efficiency()).to_fixed(1)}%",
    @tally.wrong_words.with_commas(),
  ]
}
