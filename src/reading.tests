import random
import ./channel
import ./plain/beliefs as plain_beliefs
import ./plain/reading as plain

type LowNoise = Int where 0 <= it <= 30

fn reading_after(message: Str, knocks: Int) -> Reading {
  truth = board.spell(message, 8)[0]
  var sitters = Beliefs(board.word_count(truth.size))
  for _ in 0..knocks { sitters.update(sitters.side_of(truth.number), 0) }
  var view = Reading(truth.size)
  view.update(sitters)
  view
}

fn drawn(draw: fn(edit Line)) -> Text {
  var out = Line()
  draw(edit out)
  out.bytes().utf8() else panic("a line is text")
}

fn Reading.chart(self) -> Text { drawn((edit out) => @add_chart(edit out)) }
fn Reading.bits(self) -> Text { drawn((edit out) => @add_bits(edit out)) }
fn Reading.guess(self) -> Text { drawn((edit out) => @add_guess(edit out)) }

test "a word emerges from its first letter to its last" {
  expect reading_after("I AM", 3).guess() == "h···"
  expect reading_after("I AM", 10).guess() == "I__·"
  expect reading_after("I AM", 20).guess() == "I_Am"
}

test "the chart has a bar under each letter that's still possible" {
  expect reading_after("E", 0).chart() == "▁".repeat(32)
  expect reading_after("E", 3).chart() == "    ▄▄▄▄" + " ".repeat(24)
  expect reading_after("E", 5).chart() == "     █" + " ".repeat(26)
  expect reading_after("WE", 8).chart() == reading_after("E", 3).chart()
}

test "every reading agrees with the plain version" (size: WordSize, noise: LowNoise, seed: u16) {
  count = board.word_count(size)
  var sitters = Beliefs(count), model = plain_beliefs.Beliefs(count), view = Reading(size)
  var rng = random.new(seed)
  truth = rng.below(count)
  for _ in 0..60 {
    heard = channel.hear(sitters.side_of(truth), noise, edit rng)
    sitters.update(heard, noise)
    model.update(heard, noise)
    view.update(sitters)
    expected = plain.Reading(model, size)
    expect view.chart() == expected.chart() and view.guess() == expected.guess()
    expect view.bits() == model.entropy().to_fixed(1).pad_start(4)
  }
}

// Among this many even candidates, the entropy is within a millionth of 20.05 or 20.15.
test "an entropy that's too close to call is worked out in full" {
  count = each(1_085_553, 1_085_554, 1_163_467, 1_163_468)
  expect entropy_in_tenths(Beliefs(count)) == (10.0 * F64(count).log2()).round().to_int()
}
