// Stages one sitting, with a line for each knock.
import random
import ./beliefs { Beliefs }
import ./board { Word, WordSize }
import ./reading { Reading }
import ./sitting { Conditions, Outcome, Tally, Turn }

// This many letters of the message fit on a knock's line, within 80 columns.
const letters_in_view = 16

// Sends the words in turn, and passes each line of the transcript to `show` as it happens.
pub fn stage(words: [Word], conditions: Conditions, seed: u64, show: fn(Str)) {
  require not words.is_empty()

  show("The lamp is turned down. The sitters mishear {conditions.noise}% of the knocks.")
  show("Words are accepted at over {conditions.odds.with_commas()} to 1. Seed {seed}.")
  show("The bars show their belief about the letter in lower case. * marks a mishearing.")

  var rng = random.new(seed), received = "", tally = Tally {}
  for index, truth in words {
    candidates = board.word_count(truth.size).with_commas()
    show("\nWord {index + 1} of {words.size}, one of {candidates} candidates")
    show("knock  ghost  heard  {reading.visible_letters}  bits  message")

    var knock = 0
    outcome = sitting.send(truth, conditions, edit rng, (turn, sitters) => {
      knock += 1
      show(knock_line(knock, turn, sitters, truth.size, received))
    })

    show(verdict(truth, outcome))
    received.add(outcome.accepted.text())
    tally.add(outcome.tally)
  }

  show("\nThe table falls still.")
  show("  The ghost meant    \"{words.map(word => word.text()).join("")}\"")
  show("  The sitters wrote  \"{received}\"")
  show(summary(tally, conditions))
}

fn knock_line(knock: Int, turn: Turn, sitters: Beliefs, size: WordSize, received: Str) -> Text {
  view = Reading(sitters, size)
  mark = if turn.heard == turn.meant { "" } else { "*" }
  columns: List<Text> = [
    "{knock}".pad_start(5),
    turn.meant.name.pad_end(5),
    "{turn.heard.name}{mark}".pad_end(5),
    view.chart(),
    sitters.entropy().to_fixed(1).pad_start(4),
    "{received.last_bytes(letters_in_view - size)}[{view.guess()}]",
  ]

  columns.join("  ")
}

fn verdict(truth: Word, outcome: Outcome) -> Text {
  accepted = "The sitters accept \"{outcome.accepted.text()}\"."
  if outcome.accepted == truth { return accepted }
  "{accepted} They are WRONG: the ghost meant \"{truth.text()}\"."
}

fn summary(tally: Tally, conditions: Conditions) -> Text {
  ideal = sitting.knocks_at_capacity(conditions.noise).to_fixed(2)
  """
      Wrong words        {tally.wrong_words.with_commas()} of {tally.words.with_commas()}
      Knocks             {tally.knocks.with_commas()}, with {tally.misheard.with_commas()} misheard
      Knocks per letter  {tally.knocks_per_letter().to_fixed(2)}, against {ideal} at capacity
    """
}
