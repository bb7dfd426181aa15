// Hashes of text that's read a word at a time. The claims say that the bytes after it don't count.

part proofs/hashing

pub const step = 32

// The `step` bytes from position `step - n` are a mask for the first n.
const leading_masks: List<u8> = List.filled(step, u8(255)) + List.filled(step, u8(0))

// Hashes the first `size` bytes of `text`.
pub inline fn hash(text: [u8], size: Size) -> u64 {
  claim result == hash_of(text[..size])

  if size <= step { return hash_step(u64(size), text, 0, size) }
  var state = u64(size)
  for done in 0..size.ceil_div(step) {
    invariant size > text.size or state == after_steps(text[..size], done)
    invariant done * step <= text.size

    state = hash_step(state, text, done * step, size)
  }

  state
}

pub spec fn hash_of(text: [u8]) -> u64 {
  opaque

  after_steps(text, max(text.size.ceil_div(step), 1))
}

spec fn after_steps(text: [u8], steps: Int) -> u64 {
  if steps <= 0 { return u64.of(text.size) else 0 }
  after_step(after_steps(text, steps - 1), text, (steps - 1) * step)
}

spec fn after_step(state: u64, text: [u8], at: Int) -> u64 {
  opaque

  mix_first(state, word_of(text, at), word_of(text, at + 8))
    ^ mix_second(word_of(text, at + 16), word_of(text, at + 24))
}

inline fn hash_step(state: u64, text: [u8], at: Size, size: Size) -> u64 {
  proved require at <= size
  claim size > text.size or result == after_step(state, text[..size], at)
  claim at + step <= text.size

  (bytes, mask) = (text[at..][..step], mask_for(min(size - at, step)))
  proof masking_pads(text, size, at, mask)
  mix_first(state, masked(bytes, mask, 0), masked(bytes, mask, 8))
    ^ mix_second(masked(bytes, mask, 16), masked(bytes, mask, 24))
}

// Another hash, which is quicker for text that's nearly always of 16 bytes or less.
pub inline fn hash_short(text: [u8], size: Size) -> u64 {
  claim result == short_hash_of(text[..size])

  if size > 16 { return hash(text, size) }
  mask = mask_for(size)
  proof masking_pads(text, size, 0, mask)
  mix_first(u64(size), masked(text, mask, 0), masked(text, mask, 8))
}

pub spec fn short_hash_of(text: [u8]) -> u64 {
  opaque

  if text.size > 16 { return hash_of(text) }
  mix_first(u64(text.size), word_of(text, 0), word_of(text, 8))
}

inline fn mask_for(size: Size) -> [u8] {
  claim is_mask(result, size)

  leading_masks[step - size..][..step]
}

spec fn is_mask(mask: [u8], size: Int) -> Bool {
  mask.size == step and every at, byte in mask {
    byte == if at < size { 255 } else { 0 }
  }
}

inline fn masked(text: [u8], mask: [u8], at: Size) -> u64 {
  text.load_le64(at) & mask.load_le64(at)
}

// The 8 bytes from `at`, with zeros for any that are past the end.
spec fn word_of(text: [u8], at: Int) -> u64 {
  opaque

  byte_of(text, at)
    | (byte_of(text, at + 1) <<% 8)
    | (byte_of(text, at + 2) <<% 16)
    | (byte_of(text, at + 3) <<% 24)
    | (byte_of(text, at + 4) <<% 32)
    | (byte_of(text, at + 5) <<% 40)
    | (byte_of(text, at + 6) <<% 48)
    | (byte_of(text, at + 7) <<% 56)
}

spec fn byte_of(text: [u8], at: Int) -> u64 { text.get(at) else 0 }

inline fn mix_first(state: u64, a: u64, b: u64) -> u64 {
  mix(a ^ 0x243f_6a88_85a3_08d3, (b ^ 0x1319_8a2e_0370_7345) +% state)
}

inline fn mix_second(c: u64, d: u64) -> u64 {
  mix(c ^ 0xa409_3822_299f_31d1, d ^ 0x082e_fa98_ec4e_6c89)
}

pub inline fn mix(a: u64, b: u64) -> u64 { (a *% b) ^ a.mul_high(b) }
