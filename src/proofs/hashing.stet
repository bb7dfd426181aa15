part of hashing

proof fn masking_pads(text: [u8], size: Size, at: Size, mask: [u8]) {
  require is_mask(mask, size - at), text.size <= 1 << 48
  claim every from in 0..step - 7 {
    if size <= text.size and at + from + 8 <= text.size {
      text.load_le64(at + from) & mask.load_le64(from) == word_of(text[..size], at + from)
    }
  }

  prove every from in 0..step - 7 {
    if size <= text.size and at + from + 8 <= text.size {
      text.load_le64(at + from) & mask.load_le64(from) == word_of(text[..size], at + from)
    }
  } by {
    masked_word(text, at + from, mask, from, text[..size])
  }
}

proof fn masked_word(text: [u8], at: Int, mask: [u8], from: Int, kept: [u8]) {
  require 0 <= at <= text.size - 8,
    0 <= from <= mask.size - 8,
    text.size <= 1 << 48,
    mask.size == step
  require every k in 0..8 { byte_of(kept, at + k) == text[at + k] & mask[from + k] }
  claim text.load_le64(at) & mask.load_le64(from) == word_of(kept, at)
}
