// Text on its way out. The room after it is kept full of spaces, so padding costs nothing, and a
// short text can be written as a whole word or vector that's padded with spaces.

// How far such a write may go past the end of the text.
pub const margin = 64

pub type Buffer { bytes: List<u8>, pub readonly size: Size = 0 }

pub fn Buffer.new(likely_size: Size) -> Buffer {
  var bytes = List<u8>()
  bytes.reserve_exact(likely_size)
  Buffer { bytes }
}

pub fn Buffer.written(self) -> edit [u8] { @bytes[..@size] }

// Adds `size` spaces, and returns where they start.
inline fn Buffer.advance(edit self, size: Int) -> Size {
  start = @size
  @size += size
  if @bytes.size < @size + margin { @grow() }
  start
}

// The spaces are written a few at a time, so that they're still in the cache when they're used.
fn Buffer.grow(edit self) { @bytes.grow_to(@size + 4096, ' ') }

// Adds `size` spaces, and has `fill` write over them. It also gets the `margin` after them.
pub inline fn Buffer.add_with(edit self, size: Int, fill: fn(edit [u8])) {
  start = @advance(size)
  fill(edit @bytes[start..@size + margin])
}

pub inline fn Buffer.add(edit self, text: [u8]) {
  start = @advance(text.size)
  @bytes[start..][..text.size].copy_from(text)
}

// The last `size` bytes stay as they are, in place of the first spaces that `add_with` adds next.
pub fn Buffer.back_up(edit self, size: Size) { @size -= size }

pub inline fn Buffer.add_number(edit self, number: Size) {
  if number < 10 { return @add(['0' + u8(number)]) }
  start = @advance(max(number, 1).ilog10() + 1)
  var rest = number
  for at in reverse start..@size {
    @bytes[at] = '0' + u8(rest % 10)
    rest /= 10
  }
}
