type Digit = Int where 0 <= it < 32

expect letters.size == 1 << bits_per_letter

test "words are numbered in alphabetical order" {
  expect spell("abc", 2) == [Word { size: 2, number: 32 + 2 }, Word { size: 1, number: 3 }]
  expect spell("''''''''", 8) == [Word { size: 8, number: (1 << 40) - 1 }]
  expect spell("", 4).is_empty()
}

test "a message's words spell it again" (digits: List<Digit>, size: WordSize) {
  var message = ""
  for digit in digits { message.push(letters[digit]) }
  expect spell(message, size).map(word => word.text()).join("") == message
}

test "the first character that isn't on the board is named" {
  expect spell("room 101", 4) fails NotOnBoard { character: '1' }
  expect spell("séance", 4) fails NotOnBoard { character: 'é' }
}
