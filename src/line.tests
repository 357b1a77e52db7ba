test "a number fills its width, and takes more if it needs to" {
  number = each(0, 7, 10, 99_999, 100_000, Int.max_value())
  var line = Line()
  line.push('#')
  line.add_number(number, width: 5)
  expect line.bytes() == "#{"{number}".pad_start(5)}".bytes
}

test "packed pieces of any size are joined" {
  pieces = ["a", "", "▁", "1234567", "·"]
  var line = Line()
  line.add_each(pieces.size, i => pack(pieces[i]))
  line.add("!")
  expect line.bytes() == "a▁1234567·!".bytes
}
