// Stages a message, with a sitting for each word. The transcript has a line for each knock, or for
// each bit if the ghost repeats them.
import cores
import random
import ./board { Word, WordSize }
import ./channel { Noise, Turn }
import ./conditions { Conditions }
import ./line { Line }
import ./plan { GhostKind, Method, Plan }
import ./reading { Reading }
import ./repeating { Bit, Rule }
import ./seeing
import ./tally { Outcome, Tally, is_sum }

// This many letters of the message fit on a knock's line, within 80 columns.
const letters_in_view = 16

// A core writes about this many lines at a time, which is some 60 KB.
const knocks_per_passage = 600

// Sends the words in turn, and passes each line of the transcript to `show` as it happens.
pub fn stage(words: [Word], ghost: GhostKind, conditions: Conditions, seed: u64, show: fn([u8])) {
  require not words.is_empty()
  claim before seeing.send(word, given, _, _) {
    is_next(word, words, 0) and given == conditions and ghost == :seeing
  }

  claim before repeating.send(word, rule, given, _, _) {
    is_next(word, words, 0) and given == conditions and ghost == Method.by_repeating(rule).ghost()
  }

  claim Progress.conclude.calls.size == 1
  claim before Progress.conclude(progress, _, _, _) {
    progress.tally.words == words.size and has_gained_all(progress.tally, Tally {})
  }

  introduce(ghost, conditions, seed, show)
  var progress = Progress { rng: random.new(seed) }
  usual = Plan(ghost, conditions, words[0].size)
  for at, word in words {
    invariant progress.tally.words == progress.sent == at
      and has_gained_all(progress.tally, Tally {})

    // A short last word has a plan of its own.
    plan = if word.size == usual.size { usual } else { Plan(ghost, conditions, word.size) }
    progress.narrate(words, plan, show)
  }

  progress.conclude(words, conditions, show)
}

// Whether `print_in_parallel` is worth starting, and would hold only a little text at a time. It
// keeps whole words in memory, and near pure noise a word has 100,000 lines.
pub fn suits_parallel(words: [Word], conditions: Conditions) -> Bool {
  require not words.is_empty()

  knocks_per_word = conditions.knocks_at_capacity() * F64(words[0].size)
  knocks_per_word < 2000.0 and knocks_per_word * F64(words.size) > 4000.0
}

// Prints the same transcript as `stage` does for the seeing ghost, on all cores. Each word's
// mishearings follow on from the last word's, so one core at a time runs ahead without drawing, to
// find where a passage begins.
pub fn print_in_parallel(words: [Word], conditions: Conditions, seed: u64) {
  require not words.is_empty()

  introduce(:seeing, conditions, seed, print_line)
  (_, progress) = cores.fold_stream(
    Progress { rng: random.new(seed) },
    (edit ahead) => ahead.skip_passage(words, conditions),
    :in_order,
    initial: 0,
    f: passage => passage.text(words, conditions),
    add: (edit _, take text) => Stdout.write(text),
  )

  progress.conclude(words, conditions, print_line)
}

pub fn print_line(line: [u8]) {
  Stdout.write(line)
  Stdout.write("\n")
}

// How far a message has got. `received` may be only the end of what the sitters have written.
type Progress { rng: random.Rng, sent: Size = 0, received: Text = "", tally: Tally = Tally {} }

// The words from `start.sent` up to `end`, which take this many knocks.
type Passage { start: Progress, end: Size, knocks: Int }

spec fn words_sent() -> Int { seeing.send.calls.size + repeating.send.calls.size }

// Whether it's this word's turn, if `sent` words came before these calls.
spec fn is_next(word: Word, words: [Word], sent: Int) -> Bool {
  at = sent + words_sent()
  0 <= at < words.size and word == words[at]
}

// Whether a tally has gained just the tallies of the words that were sent.
spec fn has_gained_all(tally: Tally, earlier: Tally) -> Bool {
  sent = seeing.send.calls.map(call => tally_of(call.result))
    + repeating.send.calls.map(call => tally_of(call.result))

  tally.words == earlier.words + words_sent()
    and tally.wrong_words == earlier.wrong_words + sent.sum(word => word.wrong_words)
    and tally.letters == earlier.letters + sent.sum(word => word.letters)
    and tally.knocks == earlier.knocks + sent.sum(word => word.knocks)
    and tally.misheard == earlier.misheard + sent.sum(word => word.misheard)
}

spec fn tally_of(outcome: Outcome?) -> Tally {
  if outcome is some(finished) { finished.tally } else { Tally {} }
}

fn Progress.record(edit self, outcome: Outcome) {
  claim @sent == old @sent + 1 and is_sum(@tally, old @tally, outcome.tally)
  claim @received == old @received + outcome.accepted.text()

  @sent += 1
  @received.add(outcome.accepted.text())
  @tally.add(outcome.tally)
}

fn Progress.skip_passage(edit self, words: [Word], conditions: Conditions) -> Passage? {
  claim has_gained_all(@tally, old @tally) and @sent == old @sent + seeing.send.calls.size
  claim (result is none) == (old @sent == words.size)

  // A passage starts where the last one ended, with the generator as that left it.
  claim if result is some(passage) {
    passage.start.sent == old @sent
      and identical(passage.start.rng, old @rng)
      and passage.end == @sent
  }

  claim before seeing.send(word, given, _, _) {
    is_next(word, words, old @sent) and given == conditions
  }

  claim before Progress.record(_, recorded) {
    last seeing.send returned outcome and recorded == outcome
  }

  if @sent == words.size { return none }

  start = Progress { rng: @rng, sent: @sent, received: @received.last_bytes(letters_in_view) }
  knocks_before = @tally.knocks
  while @sent < words.size and @tally.knocks - knocks_before < knocks_per_passage {
    @record(seeing.send(words[@sent], conditions, edit @rng, (_, _) => {}))
  }

  Passage { start, end: @sent, knocks: @tally.knocks - knocks_before }
}

fn Passage.text(self, words: [Word], conditions: Conditions) -> List<u8> {
  var progress = copy @start, text = List<u8>()
  text.reserve(128 * @knocks)
  while progress.sent < @end {
    progress.narrate(words, Plan(:seeing, conditions, words[progress.sent].size), line => {
      text.extend(line)
      text.push('\n')
    })
  }

  text
}

fn introduce(ghost: GhostKind, conditions: Conditions, seed: u64, show: fn([u8])) {
  show("The lamp is turned down. The sitters mishear {conditions.noise}% of the knocks.")
  show("Words are accepted at over {conditions.odds.with_commas()} to 1. Seed {seed}.")
  if ghost == :seeing {
    show("The bars show their belief about the letter in lower case. * marks a mishearing.")
  } else {
    show("The ghost is {ghost.name}, and repeats each bit. * marks a wrong bit.")
  }
}

// Sends the next word, and shows its part of the transcript.
fn Progress.narrate(edit self, words: [Word], plan: Plan, show: fn([u8])) {
  require words[@sent].size == plan.size
  claim before seeing.send(word, given, _, _) {
    is_next(word, words, old @sent) and plan.is_by_median(word.size, given)
  }

  claim before repeating.send(word, rule, given, _, _) {
    is_next(word, words, old @sent) and plan.is_by_rule(rule, word.size, given)
  }

  claim before Progress.record(_, recorded) {
    if plan.method == :by_median {
      last seeing.send returned outcome and recorded == outcome
    } else {
      last repeating.send returned outcome and recorded == outcome
    }
  }

  claim has_gained_all(@tally, old @tally) and words_sent() == 1 and @sent == old @sent + 1

  truth = words[@sent]
  show(title(words, @sent))
  recent = @received.last_bytes(letters_in_view - truth.size)
  outcome = match plan.method {
    :by_median => show_knocks(truth, plan.conditions, recent, edit @rng, show)
    :by_repeating(rule) => show_bits(truth, rule, plan.conditions, recent, edit @rng, show)
  }

  show(verdict(truth, outcome))
  @record(outcome)
}

// Sends a seeing ghost's word, with a line for each knock. `recent` is the message's end so far.
fn show_knocks(
  truth: Word,
  conditions: Conditions,
  recent: Str,
  edit rng: random.Rng,
  show: fn([u8]),
) -> Outcome {
  show("knock  ghost  heard  {reading.visible_letters}  bits  message")

  var knock = 0, view = Reading(truth.size), out = Line()
  seeing.send(truth, conditions, edit rng, (turn, sitters) => {
    knock += 1
    view.update(sitters)
    draw_knock(edit out, knock, turn, view, recent)
    show(out.bytes())
  })
}

// Sends a repeating ghost's word, with a line for each bit.
fn show_bits(
  truth: Word,
  rule: Rule,
  conditions: Conditions,
  recent: Str,
  edit rng: random.Rng,
  show: fn([u8]),
) -> Outcome {
  proved require rule.is_least(conditions, truth.size)

  match rule {
    :knocks(knocks) => show("Knocks for each bit: {knocks.with_commas()}")
    :lead(lead) => show("Lead for each bit: {lead.with_commas()}")
  }

  show("bit  ghost  heard low  heard high  taken  message")
  repeating.send(truth, rule, conditions, edit rng, bit => {
    show(bit_line(bit, truth.size, conditions.noise, recent))
  })
}

fn title(words: [Word], at: Int) -> Text {
  candidates = board.word_count(words[at].size).with_commas()
  "\nWord {at + 1} of {words.size}, one of {candidates} candidates"
}

fn Progress.conclude(self, words: [Word], conditions: Conditions, show: fn([u8])) {
  var meant = ""
  for word in words { meant.add(word.text()) }

  show("\nThe table falls still.")
  show("  The ghost meant    \"{meant}\"")
  show("  The sitters wrote  \"{@received}\"")
  show(summary(@tally, conditions))
}

fn draw_knock(edit out: Line, knock: Int, turn: Turn, view: Reading, recent: Str) {
  out.clear()
  out.add_number(knock, width: 5)
  out.add(turn_columns[2 * Int(turn.meant) + Int(turn.heard)][..16])
  view.add_chart(edit out)
  out.add("  ")
  view.add_bits(edit out)
  out.add("  ")
  out.add(recent)
  out.push('[')
  view.add_guess(edit out)
  out.push(']')
}

const turn_columns = [
  "  low    low    ", "  low    high*  ", "  high   low*   ", "  high   high   ",
]

fn bit_line(bit: Bit, size: WordSize, noise: Noise, recent: Str) -> Text {
  number = "{bit.number}".pad_start(3)
  low = bit.count.low.with_commas().pad_start(9)
  high = bit.count.high.with_commas().pad_start(10)
  side = bit.taken(noise)
  taken = "{side.name}{if side == bit.meant { "" } else { "*" }}"
  message = "{recent}[{letters_so_far(bit, size, noise)}]"
  "{number}  {bit.meant.name.pad_end(5)}  {low}  {high}  {taken.pad_end(5)}  {message}"
}

// The letters that the sitters have finished, and a dot for each of the rest.
fn letters_so_far(bit: Bit, size: WordSize, noise: Noise) -> Text {
  finished = bit.number / board.bits_per_letter
  dots = "·".repeat(size - finished)
  if finished == 0 { return dots }

  written = bit.written(noise)
  start = Word { size: finished, number: written >> (bit.number % board.bits_per_letter) }
  start.text().replace(" ", "_") + dots
}

fn verdict(truth: Word, outcome: Outcome) -> Text {
  accepted = "The sitters accept \"{outcome.accepted.text()}\"."
  if outcome.accepted == truth { return accepted }
  "{accepted} They are WRONG: the ghost meant \"{truth.text()}\"."
}

fn summary(tally: Tally, conditions: Conditions) -> Text {
  ideal = conditions.knocks_at_capacity().to_fixed(2)
  """
      Wrong words        {tally.wrong_words.with_commas()} of {tally.words.with_commas()}
      Knocks             {tally.knocks.with_commas()}, with {tally.misheard.with_commas()} misheard
      Knocks per letter  {tally.knocks_per_letter().to_fixed(2)}, against {ideal} at capacity
    """
}
