// The letters that the ghost can spell with, and how words are numbered as candidates.

pub const letters = " ABCDEFGHIJKLMNOPQRSTUVWXYZ.,?!'"
pub const bits_per_letter = 5

// Eight letters make 2^40 candidates, which is as many as the beliefs can hold.
pub type WordSize = Int where 1 <= it <= 8

// A stretch of the message. Its letters are the digits of `number` in base 32, so the candidates
// are in alphabetical order.
pub data Word { size: WordSize, number: Int } where 0 <= number < word_count(size)

pub data NotOnBoard { character: Char }

// How many bits it takes to spell a word of this size.
pub fn bit_count(size: WordSize) -> Int {
  claim result == 5 * size  // Other claims go by this, and so not by the constant.

  bits_per_letter * size
}

// How many different words there are of this size.
pub fn word_count(size: WordSize) -> Int { 1 << bit_count(size) }

// Cuts a message into words of `size` letters. The last may be shorter.
pub fn spell(message: Str, size: WordSize) -> List<Word> {
  var words = List<Word>(), length = 0, number = 0
  for written in message.chars {
    character = written.upper_ascii()
    digit = letters.bytes.find_where(letter => Char(letter) == character)
    number = number * letters.size + (digit else fail NotOnBoard { character })
    length += 1
    if length == size {
      words.push(Word { size, number })
      (length, number) = (0, 0)
    }
  }

  if length > 0 { words.push(Word { size: length, number }) }
  words
}

pub fn Word.text(self) -> Text {
  var text = ""
  for place in reverse 0..@size {
    text.push(letters[(@number >> (bits_per_letter * place)) % letters.size])
  }

  text
}
