// The built program's vector code, pools and threads print what the plain version works out now,
// one sitting and one knock at a time.
import exec
import random
import /src/board { Word, WordSize }
import /src/channel { Noise, Turn }
import /src/compare { Row }
import /src/conditions { Conditions }
import /src/plain/beliefs { Beliefs }
import /src/plain/reading { Reading }
import /src/tally { Tally }

const odds = 20  // These are low, so that some words are wrong.
const seed = 1

fn main() {
  check_comparison(noise: 10, size: 4, sittings: 5000)
  check_comparison(noise: 0, size: 8, sittings: 300)
  check_comparison(noise: 30, size: 1, sittings: 70_000)
  check_comparison(noise: 45, size: 8, sittings: 8)
  check_comparison(noise: 49, size: 3, sittings: 2)
  check_comparison(noise: 90, size: 4, sittings: 5000)
  check_comparison(noise: 100, size: 8, sittings: 300)
  check_comparison(noise: 51, size: 3, sittings: 2)
  check_transcript("IS THERE ANYBODY THERE? ".repeat(60) + "YES", noise: 10, size: 8)
  check_transcript("GHOSTLY!", noise: 45, size: 8)
  check_transcript("IS THERE ANYBODY THERE? ".repeat(60) + "YES", noise: 90, size: 8)
}

fn check_comparison(noise: Noise, size: WordSize, sittings: Int) {
  var tally = Tally {}
  for index in 0..sittings {
    var rng = random.stream(seed, index)
    truth = Word { size, number: rng.below(board.word_count(size)) }
    _ = send(truth, noise, edit rng, edit tally, (_, _) => {})
  }

  expected = compare.report([
    Row { ghost: :seeing, conditions: Conditions { noise, odds }, word_size: size, tally },
  ])
  command: Command = "{program()} compare --sittings {sittings} --noise {noise} --word-size {size} --odds {odds} --seed {seed}"
  for output in run_program(command) {
    if not output.ends_with("\n\n{expected}\n") { panic("expected\n{expected}\nbut got\n{output}") }
  }
}

fn check_transcript(message: Str, noise: Noise, size: WordSize) {
  var rng = random.new(seed), tally = Tally {}, written = "", expected = List<Text>()
  for truth in board.spell(message, size) {
    var knock = 0
    accepted = send(truth, noise, edit rng, edit tally, (turn, sitters) => {
      knock += 1
      expected.push(knock_line(knock, turn, sitters, truth.size, written))
    })

    written.add(accepted.text())
  }

  ending = """
      The sitters wrote  "{written}"
      Wrong words        {tally.wrong_words.with_commas()} of {tally.words.with_commas()}
      Knocks             {tally.knocks.with_commas()}, with {tally.misheard.with_commas()} misheard
    """

  command: Command = "{program()} watch {exec.any_argument(message)} --noise {noise} --word-size {size} --odds {odds} --seed {seed}"
  for output in run_program(command) {
    if not output.contains(ending) { panic("the transcript doesn't end with\n{ending}") }
    lines = output.lines().filter(line => line.ends_with("]"))
    if lines.size != expected.size {
      panic("expected {expected.size} knocks, but got {lines.size}")
    }

    for at, line in lines {
      if line != expected[at] { panic("expected\n{expected[at]}\nbut got\n{line}") }
    }
  }
}

fn knock_line(knock: Int, turn: Turn, sitters: Beliefs, size: WordSize, written: Str) -> Text {
  view = Reading(sitters, size)
  number = "{knock}".pad_start(5)
  heard = "{turn.heard.name}{if turn.heard == turn.meant { "" } else { "*" }}".pad_end(7)
  bits = sitters.entropy().to_fixed(1).pad_start(4)
  recent = written.last_bytes(16 - size)
  "{number}  {turn.meant.name.pad_end(7)}{heard}{view.chart()}  {bits}  {recent}[{view.guess()}]"
}

// Returns the word that the sitters accept.
fn send(
  truth: Word,
  noise: Noise,
  edit rng: random.Rng,
  edit tally: Tally,
  observe: fn(Turn, Beliefs),
) -> Word {
  var sitters = Beliefs(board.word_count(truth.size))
  loop {
    meant = sitters.side_of(truth.number)
    heard = channel.hear(meant, noise, edit rng)
    sitters.update(heard, noise)
    tally.knocks += 1
    if heard != meant { tally.misheard += 1 }
    observe(Turn { meant, heard }, sitters)

    if sitters.convincing(odds) is some(number) {
      tally.words += 1
      tally.letters += truth.size
      if number != truth.number { tally.wrong_words += 1 }
      return Word { size: truth.size, number }
    }
  }
}

// Returns what the program prints on one core, and on four.
fn run_program(command: Command) -> List<Text> {
  var outputs = List<Text>()
  for is_one_core in [true, false] {
    cores: Setting = if is_one_core { "1" } else { "4" }
    outputs.push(
      exec.output(
        command,
        exec.Start { settings: [exec.EnvVar { name: "STET_CORES", value: cores }] },
        timeout: 300s,
      )
    )
  }

  outputs
}

fn program() -> Setting {
  Env.get("PROGRAM") else panic("the script is given a program")
}
