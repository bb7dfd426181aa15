// Notices a repeated case id without keeping the ids. It goes by 64-bit hashes, so it never misses
// a repeat, but may very rarely see one that isn't there.
//
// Most ids end in a serial number, so those that differ only in their last four digits share a
// bitmap, and take about a bit each. Any other id takes 8 bytes.
import parallel
import ./hashing { hash_short, short_hash_of }
import ./probing { empty_slot, first_slot, insert_all, is_in, next_slot }
import ./serials { Serial, Serials, Union, bitmap_words }

part proofs/id_set

const serial_digits = 4
const bucket_bits = 8

// The hash of an id without its serial number, and which bitmap is its own.
data Stem { hash: u64 = 0, bitmap: Int = unused }

const unused = -1

pub type IdSet { pub readonly added: ProofOnly<List<List<u8>>> = proof_only([]), seen: Seen }
  claim @seen.serials.has_repeat
    or every id: List<u8> { @added.count_of(id) <= @seen.count(key_of(id)) }

// There's room for bitmaps of at most a sixteenth of the size of the file that the ids come from.
pub fn IdSet.new(file_bytes: Size) -> IdSet {
  claim result.added.is_empty()

  most_stems = file_bytes / 16 / (8 * bitmap_words) + 1
  IdSet { seen: Seen { stems: List.filled(2 << most_stems.bit_width(), Stem {}) } }
}

// Adds the first `size` bytes of `text`, which has to have `names.margin` more.
pub inline fn IdSet.add(edit self, text: [u8], size: Size) {
  claim @added == old @added + [text[..size]]

  if size >= serial_digits and serial_number(text.load_le32(size - serial_digits)) is some(serial) {
    @seen.add_numbered(hash_short(text, size - serial_digits), serial)
  } else {
    @seen.add_hash(hash_short(text, size))
  }

  @added = proof_only(@added + [text[..size]])
}

// An id's serial number, if it has one, and the hash of the rest.
data Key { hash: u64, serial: Serial? }

spec fn key_of(id: [u8]) -> Key {
  opaque

  stem_size = id.size - serial_digits
  serial = if 0 <= stem_size and id.size <= 1 << 48 {
    serial_number(id.load_le32(stem_size))
  } else {
    none
  }

  Key { hash: short_hash_of(if serial is none { id } else { id[..stem_size] }), serial }
}

// What a bucket would hold for this key.
spec fn Key.entry(self) -> u64 {
  if @serial is some(serial) { with_serial(@hash, serial) } else { @hash }
}

inline fn serial_number(last_bytes: u32) -> Serial? {
  digits = last_bytes ^ 0x3030_3030
  if ((digits +% 0x7676_7676) | digits) & 0x8080_8080 != 0 { return none }
  pairs = ((digits *% (10 * (1 << 8) + 1)) >> 8) & 0x00ff_00ff
  Serial.of((pairs *% (100 * (1 << 16) + 1)) >> 16)
}

inline fn with_serial(stem: u64, serial: Serial) -> u64 {
  stem +% u64(serial + 1) *% 0x9e37_79b9_7f4a_7c15
}

inline fn bucket_of(entry: u64) -> Int { Int(entry >> (64 - bucket_bits)) }

type Seen {
  stems: List<Stem>,  // A hash table, which is never more than a quarter full.
  serials: Serials = Serials.new(),
  buckets: List<List<u64>> = List.filled(1 << bucket_bits, []),

  // There were too many stems, so some ids with serial numbers are in `buckets`.
  has_overflowed: Bool = false,
}
  claim every stem in @stems {
    stem.bitmap == unused or @serials.stems.get(stem.bitmap) == stem.hash
  }

spec fn Seen.count(self, key: Key) -> Int {
  serial = key.serial else return @in_buckets(key.entry())
  @serials.count(key.hash, serial) + if @has_overflowed { @in_buckets(key.entry()) } else { 0 }
}

spec fn Seen.in_buckets(self, entry: u64) -> Int {
  claim result >= 0

  @buckets.get(bucket_of(entry))?.count_of(entry) else 0
}

// It has seen a repeat, or still holds all that `earlier` did.
spec fn Seen.keeps(self, earlier: Seen) -> Bool {
  if @serials.has_repeat or earlier.serials.has_repeat { return @serials.has_repeat }
  every key: Key { @count(key) >= earlier.count(key) }
}

inline fn Seen.add_numbered(edit self, stem: u64, serial: Serial) {
  spec key = Key { hash: stem, serial }
  claim @keeps(old self) and (@serials.has_repeat or @count(key) > (old self).count(key))

  likeliest = @stems[first_slot(stem, @stems.size)]
  is_found = likeliest.hash == stem and likeliest.bitmap != unused
  bitmap = if is_found {
    likeliest.bitmap
  } else {
    @bitmap_of(stem) else return @add_hash(with_serial(stem, serial))
  }

  @serials.add(bitmap, serial)
}

// Returns the stem's bitmap, or none if it's new and there's no room for it.
fn Seen.bitmap_of(edit self, stem: u64) -> Int? {
  claim @keeps(old self)
  claim if result is some(found) { @serials.stems.get(found) == stem } else { @has_overflowed }

  var slot = first_slot(stem, @stems.size)
  while @stems[slot].bitmap != unused {
    if @stems[slot].hash == stem { return @stems[slot].bitmap }
    slot = next_slot(slot, @stems.size)
  }

  bitmap = @serials.stems.size
  if bitmap == @stems.size / 4 {
    @has_overflowed = true
    return none
  }

  @stems[slot] = Stem { hash: stem, bitmap }
  @serials.add_bitmap(stem)
  bitmap
}

inline fn Seen.add_hash(edit self, added: u64) {
  claim every entry: u64 {
    @in_buckets(entry) == (old self).in_buckets(entry) + Int(entry == added)
  }

  @buckets[bucket_of(added)].push(added)
}

// Leaves no bits pending, and perhaps empties the bitmaps into the buckets.
fn IdSet.settle(edit self, is_emptied: Bool) {
  proved require is_emptied or not @seen.has_overflowed
  claim @added == old @added and (@seen.serials.has_repeat or @seen.is_settled(is_emptied))

  @seen.serials.set_pending_bits()
  if is_emptied and not @seen.serials.has_repeat { @seen.empty_bitmaps_into_buckets() }
}

// The ids with serial numbers are all in the buckets, or else all in the bitmaps.
spec fn Seen.is_settled(self, is_emptied: Bool) -> Bool {
  @has_overflowed == is_emptied and (not is_emptied or @serials.stems.is_empty())
}

fn Seen.empty_bitmaps_into_buckets(edit self) {
  claim @is_settled(true) and every key: Key { @count(key) >= (old self).count(key) }

  @has_overflowed = true
  @stems.fill(Stem {})
  moved = replace(edit @serials, Serials.new()).list_all()
  for done, id in moved {
    invariant every key: Key {
      added = if key.serial is some(serial) {
        moved[..done].count_of(serials.Numbered { stem: key.hash, serial })
      } else {
        0
      }

      @in_buckets(key.entry()) >= (old self).in_buckets(key.entry()) + added
    }

    @add_hash(with_serial(id.stem, id.serial))
  }
}

// Whether an id may have been added twice, to one of these sets or to two.
pub fn may_have_repeat(take sets: List<IdSet>) -> Bool {
  claim result or has_no_repeat(old sets)

  is_emptied = sets.any(set => set.seen.has_overflowed)
  sets.parallel_each((_, edit set) => set.settle(is_emptied))
  if sets.any(set => set.seen.serials.has_repeat)
      or bitmaps_overlap(sets)
      or buckets_overlap(sets) {
    return true
  }

  prove has_no_repeat(old sets) by {
    prove every id: List<u8> { (old sets).sum(set => set.added.count_of(id)) <= 1 } by {
      is_added_once(old sets, sets, is_emptied, id)
    }
  }

  false
}

pub spec fn has_no_repeat(sets: [IdSet]) -> Bool {
  every id: List<u8> { sets.sum(set => set.added.count_of(id)) <= 1 }
}

spec fn in_all_bitmaps(sets: [IdSet], stem: u64, serial: Serial) -> Int {
  sets.sum(set => set.seen.serials.count(stem, serial))
}

fn bitmaps_overlap(sets: [IdSet]) -> Bool {
  claim result or every stem: u64 {
    every serial: Serial { in_all_bitmaps(sets, stem, serial) <= 1 }
  }

  var union = Union.new()
  for done, set in sets {
    invariant every stem: u64 {
      every serial: Serial {
        in_all_bitmaps(sets[..done], stem, serial) <= union.count(stem, serial)
      }
    }

    if not union.add(set.seen.serials) { return true }
  }

  false
}

spec fn in_all_buckets(sets: [IdSet], entry: u64) -> Int {
  sets.sum(set => set.seen.in_buckets(entry))
}

fn buckets_overlap(sets: [IdSet]) -> Bool {
  claim result or every entry: u64 { in_all_buckets(sets, entry) <= 1 }

  repeats = parallel.filled_by(1 << bucket_bits, bucket => bucket_has_repeat(sets, bucket))
  prove every entry: u64 {
    repeats[bucket_of(entry)] or in_all_buckets(sets, entry) <= 1
  }

  repeats.has(true)
}

fn bucket_has_repeat(sets: [IdSet], bucket: Int) -> Bool {
  claim result or every entry: u64 {
    bucket_of(entry) != bucket or in_all_buckets(sets, entry) <= 1
  }

  var slots =
    List.filled(4 << sets.sum(set => set.seen.buckets[bucket].size).bit_width(), empty_slot)
  for done, set in sets {
    invariant every entry: u64 {
      bucket_of(entry) != bucket or in_all_buckets(sets[..done], entry) <= Int(is_in(slots, entry))
    }

    if not insert_all(set.seen.buckets[bucket], edit slots) { return true }
  }

  false
}
