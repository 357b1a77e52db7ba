// Runs many sittings, and sets their knocks per letter beside the channel's capacity.
import parallel
import random
import unicode
import ./batch { Ghost }
import ./board { WordSize }
import ./sitting { Conditions, Tally }

pub type Sittings = Int where it >= 1

pub data Row { conditions: Conditions, word_size: WordSize, tally: Tally }

// Each sitting sends one random word. It has its own generator, so that the result doesn't depend
// on how the sittings are shared among the cores.
pub fn measure(conditions: Conditions, word_size: WordSize, sittings: Sittings, seed: u64) -> Row {
  batch_size = best_batch_size(conditions, word_size, sittings)
  tally = parallel.fold(
    sittings.ceil_div(batch_size),
    parts: 500,
    identity: Tally {},
    add: (edit sum, index) => {
      first = index * batch_size
      var ghosts = List.filled_by(min(batch_size, sittings - first), i => {
        var rng = random.stream(seed, first + i)
        Ghost { truth: rng.below(board.word_count(word_size)), rng }
      })

      sum.add(batch.send(edit ghosts, word_size, conditions))
    },
    join: (edit sum, take later) => sum.add(later),
  )

  Row { conditions, word_size, tally }
}

// Larger batches share more knocks, but there have to be enough of them to keep the cores busy. For
// words that take many hundreds of knocks, the few that are shared are worth less than that.
fn best_batch_size(conditions: Conditions, word_size: WordSize, sittings: Sittings) -> Int {
  if sitting.knocks_at_capacity(conditions.noise) * F64(word_size) > 400.0 { return 1 }
  min(sittings.ceil_div(16), 4096)
}

const headings: List<Text> = [
  "noise", "word size", "knocks", "per letter", "at capacity", "efficiency", "wrong words",
]

pub fn report(rows: [Row]) -> Text {
  var text = unicode.format_table(
    [headings] + rows.map(row => row.cells()),
    headings.map(_ => unicode.Align.right),
  )

  text.add("\nEfficiency is the knocks a letter needs at capacity, over the knocks it took.")
  if rows.any(row => row.efficiency() > 1.0) {
    text.add("\nOver 100% doesn't beat Shannon: it comes from wrong words, or a short run's luck.")
  }

  text
}

fn Row.efficiency(self) -> F64 {
  sitting.knocks_at_capacity(@conditions.noise) / @tally.knocks_per_letter()
}

fn Row.cells(self) -> List<Text> {
  [
    "{@conditions.noise}%",
    "{@word_size}",
    @tally.knocks.with_commas(),
    @tally.knocks_per_letter().to_fixed(2),
    sitting.knocks_at_capacity(@conditions.noise).to_fixed(2),
    "{(100.0 * @efficiency()).to_fixed(1)}%",
    @tally.wrong_words.with_commas(),
  ]
}
