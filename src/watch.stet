// Stages one sitting, with a line for each knock.
import random
import ./board { Word, WordSize }
import ./line { Line }
import ./reading { Reading }
import ./sitting { Conditions, Outcome, Tally, Turn }

// This many letters of the message fit on a knock's line, within 80 columns.
const letters_in_view = 16

// Sends the words in turn, and passes each line of the transcript to `show` as it happens.
pub fn stage(words: [Word], conditions: Conditions, seed: u64, show: fn([u8])) {
  require not words.is_empty()

  show("The lamp is turned down. The sitters mishear {conditions.noise}% of the knocks.")
  show("Words are accepted at over {conditions.odds.with_commas()} to 1. Seed {seed}.")
  show("The bars show their belief about the letter in lower case. * marks a mishearing.")

  var rng = random.new(seed), received = "", tally = Tally {}
  for index, truth in words {
    candidates = board.word_count(truth.size).with_commas()
    show("\nWord {index + 1} of {words.size}, one of {candidates} candidates")
    show("knock  ghost  heard  {reading.visible_letters}  bits  message")

    recent = received.last_bytes(letters_in_view - truth.size)
    var knock = 0, view = Reading(truth.size), out = Line()
    outcome = sitting.send(truth, conditions, edit rng, (turn, sitters) => {
      knock += 1
      view.update(sitters)
      draw_knock(edit out, knock, turn, view, recent)
      show(out.bytes())
    })

    show(verdict(truth, outcome))
    received.add(outcome.accepted.text())
    tally.add(outcome.tally)
  }

  show("\nThe table falls still.")
  show("  The ghost meant    \"{words.map(word => word.text()).join("")}\"")
  show("  The sitters wrote  \"{received}\"")
  show(summary(tally, conditions))
}

fn draw_knock(edit out: Line, knock: Int, turn: Turn, view: Reading, recent: Str) {
  out.clear()
  out.add_number(knock, width: 5)
  out.add(turn_columns[2 * Int(turn.meant) + Int(turn.heard)][..16])
  view.add_chart(edit out)
  out.add("  ")
  view.add_bits(edit out)
  out.add("  ")
  out.add(recent)
  out.push('[')
  view.add_guess(edit out)
  out.push(']')
}

const turn_columns = [
  "  low    low    ", "  low    high*  ", "  high   low*   ", "  high   high   ",
]

fn verdict(truth: Word, outcome: Outcome) -> Text {
  accepted = "The sitters accept \"{outcome.accepted.text()}\"."
  if outcome.accepted == truth { return accepted }
  "{accepted} They are WRONG: the ghost meant \"{truth.text()}\"."
}

fn summary(tally: Tally, conditions: Conditions) -> Text {
  ideal = sitting.knocks_at_capacity(conditions.noise).to_fixed(2)
  """
      Wrong words        {tally.wrong_words.with_commas()} of {tally.words.with_commas()}
      Knocks             {tally.knocks.with_commas()}, with {tally.misheard.with_commas()} misheard
      Knocks per letter  {tally.knocks_per_letter().to_fixed(2)}, against {ideal} at capacity
    """
}
