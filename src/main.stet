import cli
import parallel
import tasks
import ./board { WordSize }
import ./channel { Noise }
import ./compare
import ./conditions { Conditions, Odds }
import ./plan { GhostKind, Plan }
import ./watch

// A ghost gets a message through misheard knocks, by always knocking for the side of the sitters'
// median belief that the truth is on.
type Seance =
  | watch(message: Message, WatchOptions)  // watch a message emerge, knock by knock
  | compare(CompareOptions)  // run many sittings, and compare them with the channel's capacity

type Message = Text where not it.is_empty(), "can't be empty"

data WatchOptions {
  ghost: GhostKind = :seeing,  // what the ghost learns from the sitters
  noise: Noise = 10,           // misheard knocks (0 to 100, but not 50)
  word_size: WordSize = 4,     // letters in a word
  odds: Odds = 1000,           // accept a word at better than N to 1
  seed: u64?,                  // repeat an earlier run
  pause: Duration?,            // wait after each line (100ms on a terminal, and otherwise 0s)
}

data CompareOptions {
  ghost: List<GhostKind>,             // kinds of ghost, in place of seeing
  sittings: compare.Sittings = 1000,  // random words to send for each row
  // misheard knocks, in place of 0, 5, 10, 20 and 30 (0 to 100, but not 50)
  noise: List<Noise>,
  word_size: List<WordSize>,  // letters in a word, in place of 1, 4 and 8
  odds: Odds = 1000,          // accept a word at better than N to 1
  seed: u64?,                 // repeat an earlier run
}

Seance is cli.Cli
WatchOptions is cli.Cli { ghost as "--ghost", noise as "--noise PERCENT" }
CompareOptions is cli.Cli { ghost as "--ghost", noise as "--noise PERCENT" }

fn main() -> u8 {
  seance = cli.read<Seance>("seance") catch e { return cli.report(e) }
  match seance {
    :watch(message, options) => watch_message(message, options) catch e {
      stranger: Text = "{e.character}"
      problem: LogLine = "the board has no {stranger}, only A to Z, the space and . , ? ! '"
      return cli.report(cli.invalid("seance", problem))
    }
    :compare(options) => print_comparison(options)
  }

  0
}

fn watch_message(message: Message, options: WatchOptions) {
  words = board.spell(message, options.word_size)
  conditions = Conditions { noise: options.noise, odds: options.odds }
  pause = options.pause else if Terminal.is_terminal(:output) { 100ms } else { 0s }
  seed = options.seed else fresh_seed()
  if options.ghost == :seeing and pause <= 0s and watch.suits_parallel(words, conditions) {
    watch.print_in_parallel(words, conditions, seed)
    return
  }

  watch.stage(words, options.ghost, conditions, seed, line => {
    watch.print_line(line)
    if pause > 0s { _ = tasks.sleep(pause) }
  })
}

fn print_comparison(options: CompareOptions) {
  seed = options.seed else fresh_seed()
  noises: List<Noise> = if options.noise.is_empty() { [0, 5, 10, 20, 30] } else { options.noise }
  sizes: List<WordSize> = if options.word_size.is_empty() { [1, 4, 8] } else { options.word_size }
  ghosts: List<GhostKind> = if options.ghost.is_empty() { [:seeing] } else { options.ghost }

  Console.print("Sittings in each row: {options.sittings.with_commas()}, of one random word each.")
  Console.print("Words are accepted at over {options.odds.with_commas()} to 1. Seed {seed}.\n")

  // A core that runs out of rows joins in on another's sittings.
  rows = parallel.filled_by(noises.size * sizes.size * ghosts.size, at => {
    (pair, ghost) = (at / ghosts.size, ghosts[at % ghosts.size])
    conditions = Conditions { noise: noises[pair / sizes.size], odds: options.odds }
    compare.measure(Plan(ghost, conditions, sizes[pair % sizes.size]), options.sittings, seed)
  })

  Console.print(compare.report(rows, names_ghosts: not options.ghost.is_empty()))
}

// It's short, so that it's easy to type again.
fn fresh_seed() -> u64 { u64(Random.below(1_000_000)) }
