// Text on its way out.

// A short text may be written as a whole word or vector, which can go this far past its end.
pub const margin = 64

pub type Buffer {
  bytes: List<u8> = [],
  pub readonly size: Size = 0,
  padding: [u8; 128] = [0; 128],  // Keeps two cores' buffers off the same cache line.
}

pub fn Buffer.new() -> Buffer { Buffer {} }

pub fn Buffer.written(self) -> [u8] { @bytes[..@size] }

pub fn Buffer.clear(edit self) { @size = 0 }

// Adds `size` bytes that have yet to be set, and returns where they start.
inline fn Buffer.advance(edit self, size: Int) -> Size {
  start = @size
  @size += size
  if @bytes.size < @size + 2 * margin { @grow() }
  start
}

fn Buffer.grow(edit self) {
  more = @size + @size / 8 + 2 * margin - @bytes.size
  @bytes.reserve_exact(more)
  @bytes.grow_by(more, 0)
}

// Adds `size` spaces, and has `fill` write over them. It also gets the `margin` after them.
pub inline fn Buffer.add_with(edit self, size: Int, fill: fn(edit [u8])) {
  start = @advance(size)
  edit room = @bytes[start..]
  room.prefetch(1024)
  room.prefetch(1024 + 64)
  room[..2 * margin].copy_from([u8(' '); 2 * margin])
  if size > 2 * margin { room[..size].fill(' ') }
  fill(edit room)
}

pub inline fn Buffer.add(edit self, text: [u8]) {
  start = @advance(text.size)
  @bytes[start..][..text.size].copy_from(text)
}

pub fn Buffer.add_number(edit self, number: Size) {
  start = @advance(max(number, 1).ilog10() + 1)
  var rest = number
  for at in reverse start..@size {
    @bytes[at] = '0' + u8(rest % 10)
    rest /= 10
  }
}
