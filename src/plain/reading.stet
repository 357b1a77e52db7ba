// The plain version of a reading, which tests compare the fast one with.
import ./beliefs { Beliefs }
import /src/board { WordSize, letters }
import ./side { total_weight }

const likely_weight = total_weight / 10 * 9
const tie_margin = total_weight >> 40
const bars: List<Text> = [" ", "▁", "▂", "▃", "▄", "▅", "▆", "▇", "█"]

const visible_letters: Text = letters.replace(" ", "_")

pub type Reading {
  size: WordSize,
  likely_start: Text,        // This never includes the word's last letter.
  next_weights: List<i128>,  // The weight of the words that go on from there with each letter.
}

pub fn Reading.new(sitters: Beliefs, size: WordSize) -> Reading {
  var likely_start = "", first = 0, span = board.word_count(size)
  loop {
    span /= letters.size
    next_weights = List.filled_by(letters.size, i => {
      sitters.weight_between(first + i * span, first + (i + 1) * span)
    })

    match next_weights.find_where(weight => weight > likely_weight) {
      some(letter) if span > 1 => {
        likely_start.push(visible_letters[letter])
        first += letter * span
      }
      else => return Reading { size, likely_start, next_weights }
    }
  }
}

// Draws a bar for each letter. Heights go by the square root, so that a faint belief still shows.
pub fn Reading.chart(self) -> Text {
  @next_weights
    .map(weight => {
      height = (F64(weight) / F64(total_weight)).sqrt() * F64(bars.size - 1)
      bars[height.round().to_int() else panic("a weight is between 0 and the total")]
    })
    .join("")
}

// Shows the likely start in capitals, the favorite for the next letter in lower case, and then
// dots.
pub fn Reading.guess(self) -> Text {
  most = @next_weights.max() else panic("the board has letters")
  favorite =
    @next_weights.find_where(weight => most - weight <= tie_margin) else panic("one has it")
  next = visible_letters[favorite..favorite + 1].lower_ascii()
  "{@likely_start}{next}{"·".repeat(@size - @likely_start.size - 1)}"
}
