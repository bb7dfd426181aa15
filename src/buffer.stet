// Text on its way out. The room after it is kept full of spaces, so padding costs nothing, and a
// short text can be written as a whole word or vector that's padded with spaces.

// How far such a write may go past the end of the text.
pub const margin = 64

pub type Buffer { bytes: List<u8> = [], pub readonly size: Size = 0 }

pub fn Buffer.new() -> Buffer { Buffer {} }

pub fn Buffer.written(self) -> [u8] { @bytes[..@size] }

// Adds `size` spaces, and passes them to `fill`, with `margin` more that it has to leave as spaces.
pub inline fn Buffer.add_with(edit self, size: Int, fill: fn(edit [u8])) {
  start = @size
  @size += size
  if @bytes.size < @size + margin { @grow() }
  fill(edit @bytes[start..@size + margin])
}

fn Buffer.grow(edit self) {
  more = @size + @size / 8 + margin - @bytes.size
  @bytes.reserve_exact(more)
  @bytes.grow_by(more, ' ')
}

pub inline fn Buffer.add(edit self, text: [u8]) {
  @add_with(text.size, (edit room) => room[..text.size].copy_from(text))
}

pub fn Buffer.add_number(edit self, number: Size) {
  digits = max(number, 1).ilog10() + 1
  @add_with(digits, (edit room) => {
    var rest = number
    for at in reverse 0..digits {
      room[at] = '0' + u8(rest % 10)
      rest /= 10
    }
  })
}

pub fn Buffer.truncate(edit self, size: Size) {
  @bytes[size..@size].fill(' ')
  @size = size
}
