// Turns beliefs over as many as a trillion words into something that fits on a line. It's only for
// show: the sitters weigh whole words, and never commit to a letter.
import ./beliefs { Beliefs, parts }
import ./board { WordSize, bits_per_letter, letters }
import ./line { Line }
import ./run_list { lanes }
import ./weights { total_weight }

// A reading drops the weights' last bits, so that they fit in an Int.
const dropped_bits = 42
const whole = Int(total_weight >> dropped_bits)
const likely_weight = whole / 10 * 9

// Letters whose weights are this close differ only by rounding.
const tie_margin = whole >> 40

const bars: List<Text> = [" ", "▁", "▂", "▃", "▄", "▅", "▆", "▇", "█"]
const packed_bars = bars.map(bar => line.pack(bar))

// The board's letters, with a space that can be seen.
pub const visible_letters: Text = letters.replace(" ", "_")
const small_letters: Text = visible_letters.lower_ascii()

// The likely start is the leader's first `likely_letters`, which never include its last.
pub type Reading {
  size: WordSize,
  leader: Int = 0,
  likely_letters: Size = 0,
  next_weights: [Int; parts] = [0; parts],  // The weight of the words that go on with each letter.
  tenths: Int = 0,                          // The entropy, in tenths of a bit.
}

pub fn Reading.new(size: WordSize) -> Reading { Reading { size } }

// Reads the sitters' latest beliefs. The search for the likely start begins at its last length,
// which a knock seldom changes.
pub fn Reading.update(edit self, sitters: Beliefs) {
  @leader = sitters.leader().0
  loop {
    part_bits = bits_per_letter * (@size - 1 - @likely_letters)
    first = @leader & -(parts << part_bits)
    var totals = [i128(0); parts]
    weight = sitters.weigh_parts(first, part_bits, edit totals) >> dropped_bits
    for k in 0..parts { @next_weights[k] = Int(totals[k] >> dropped_bits) }
    if weight <= likely_weight {
      @likely_letters -= 1
    } else if part_bits > 0 and @next_weights[@letter_at(@likely_letters)] > likely_weight {
      @likely_letters += 1
    } else {
      break
    }
  }

  @tenths = entropy_in_tenths(sitters)
}

// Rounds as `to_fixed` does. The rough entropy decides, unless it's too close to call.
inline fn entropy_in_tenths(sitters: Beliefs) -> Int {
  rough = sitters.rough_entropy()
  tenths = (10.0 * rough + 0.5).to_int() else panic("the entropy is from 0 to 40")
  if (rough - F64(tenths) * 0.1).abs() < 0.05 - beliefs.entropy_error { return tenths }
  sitters.entropy().to_fixed(1).replace(".", "").to_int() else panic("the entropy is a number")
}

fn Reading.letter_at(self, place: Int) -> Int {
  (@leader >> (bits_per_letter * (@size - 1 - place))) & (letters.size - 1)
}

// Draws a bar for each letter. Heights go by the square root, so that a faint belief still shows.
pub simd fn Reading.add_chart(self, edit out: Line) {
  var heights = [0; parts]
  for least in least_weights {
    for k in 0..parts { heights[k] += Int(@next_weights[k] >= least) }
  }

  out.add_each(parts, k => packed_bars[heights[k]])
}

// The least weight for each bar but the blank.
const least_weights = List.filled_by(bars.size - 1, below => least_weight(below + 1))

fn least_weight(height: Int) -> Int {
  var too_light = 0, enough = whole
  while enough - too_light > 1 {
    weight = too_light + (enough - too_light) / 2
    exact = (F64(weight) / F64(whole)).sqrt() * F64(bars.size - 1)
    if exact.round() < F64(height) { too_light = weight } else { enough = weight }
  }

  enough
}

// Shows the entropy to one place, in four columns.
pub fn Reading.add_bits(self, edit out: Line) {
  out.add_number(@tenths / 10, width: 2)
  out.push('.')
  out.push(u8('0' + @tenths % 10))
}

// Shows the likely start in capitals, the favorite for the next letter in lower case, and then
// dots.
pub fn Reading.add_guess(self, edit out: Line) {
  for place in 0..@likely_letters { out.push(visible_letters[@letter_at(place)]) }
  out.push(small_letters[favorite_letter(@next_weights)])
  out.add_each(@size - @likely_letters - 1, _ => dot)
}

// The first letter that comes within `tie_margin` of the heaviest.
simd fn favorite_letter(weights: [Int; parts]) -> Int {
  var row = [0; lanes], most = 0, favorites: u32 = 0
  for start in 0..parts by lanes {
    for k in 0..lanes { row[k] = max(row[k], weights[start + k]) }
  }

  for k in 0..lanes { most = max(most, row[k]) }
  for k in 0..parts {
    favorites |= if weights[k] >= most - tie_margin { u32(1) << k } else { 0 }
  }

  favorites.trailing_zeros()
}

const dot = line.pack("·")
