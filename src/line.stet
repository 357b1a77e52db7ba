// Builds one knock's line of the transcript, without allocating.

// The longest line has under 180 bytes, even with 19 digits in its knock's number.
pub type Line { buffer: [u8; 192], size: Size }

// Up to seven bytes of text in one number, with how many there are in its top byte.
pub type Packed { bits: u64 }

pub fn pack(text: Str) -> Packed {
  require text.size <= 7

  var bits = u64(text.size) << 56
  for i, byte in text.bytes { bits |= u64(byte) << (8 * i) }
  Packed { bits }
}

pub fn Line.new() -> Line { Line { buffer: [0; 192], size: 0 } }

pub fn Line.clear(edit self) { @size = 0 }

pub fn Line.bytes(self) -> [u8] { @buffer[..@size] }

pub inline fn Line.push(edit self, byte: u8) {
  @buffer[@size] = byte
  @size += 1
}

pub inline fn Line.add(edit self, text: [u8]) {
  @buffer[@size..@size + text.size].copy_from(text)
  @size += text.size
}

// Adds `piece(0)` up to `piece(count - 1)`. Each is stored whole, and the next overwrites its
// excess.
pub inline fn Line.add_each(edit self, count: Size, piece: fn(Int) -> Packed) {
  var size = @size
  for i in 0..count {
    bits = piece(i).bits
    @buffer.store_le64(size, bits)
    size += Int(bits >> 56)
  }

  @size = size
}

// Adds a number, with spaces before it to fill `width` columns.
pub inline fn Line.add_number(edit self, number: Int, width: Size) {
  require number >= 0

  end = @size + if number < 10.pow(width) { width } else { u64(number).ilog10() + 1 }
  var left = u64(number)
  for at in reverse @size..end {
    @buffer[at] = if left > 0 or at == end - 1 { '0' + u8(left % 10) } else { ' ' }
    left /= 10
  }

  @size = end
}
