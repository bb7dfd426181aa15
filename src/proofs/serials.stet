part of serials

// No bit has fewer marks than it had, and the bit `added`, if there is one, has more.
spec fn have_marks_grown(before: Serials, after: Serials, added: Int) -> Bool {
  before.stems.is_prefix_of(after.stems) and every bit in 0..before.stems.size * bitmap_bits {
    after.marks(bit) >= before.marks(bit) + Int(bit == added)
  }
}

proof fn counts_grow(before: Serials, after: Serials, added: Int) {
  require have_marks_grown(before, after, added)
  claim every stem: u64 {
    every serial: Serial { after.count(stem, serial) >= before.count(stem, serial) }
  }
}

proof fn count_grows(
  before: Serials,
  after: Serials,
  added: Int,
  bitmaps: Int,
  stem: u64,
  serial: Serial,
) {
  require have_marks_grown(before, after, added), bitmaps >= 0

  spec is_added = 0 <= added < bitmaps * bitmap_bits
    and added % bitmap_bits == serial
    and before.stems.get(added / bitmap_bits) == stem
  claim after.count_in(bitmaps, stem, serial)
    >= before.count_in(min(bitmaps, before.stems.size), stem, serial) + Int(is_added)

  if bitmaps > 0 { count_grows(before, after, added, bitmaps - 1, stem, serial) }
}
