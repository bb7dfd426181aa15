// A hash table of entries, which finds an entry's number by its text and mark.
import ./hashing { hash_of }
import ./probing { empty_slot, first_slot, is_full_between, is_reached, next_slot }
import ./entries { Entry, Entries }

// A slot says where an entry starts, and above that has the top bits of its text's hash.
const hash_bits: u64 = 0xff << 56

pub type Dictionary { pub readonly entries: Entries, slots: List<u64> }
  claim is_index_of(@slots, @entries.all)

// The slots have only these entries, and a search for any of them would reach it.
spec fn is_index_of(slots: [u64], all: [Entry]) -> Bool {
  slots.size > 0
    and (every slot in slots {
      slot == empty_slot or any entry in all { is_slot_for(slot, entry) }
    })
    and every entry in all {
      any at, slot in slots {
        is_slot_for(slot, entry) and is_reached(slots, hash_of(entry.text), at)
      }
    }
}

spec fn is_slot_for(slot: u64, entry: Entry) -> Bool {
  slot != empty_slot and start_in(slot) == entry.start and is_likely(slot, hash_of(entry.text))
}

inline fn start_in(slot: u64) -> Size { Size(slot & ~hash_bits) }

inline fn is_likely(slot: u64, hashed: u64) -> Bool { (slot ^ hashed) & hash_bits == 0 }

pub fn Dictionary.new() -> Dictionary {
  claim result.entries.all.is_empty()

  Dictionary { entries: Entries.new(), slots: List.filled(16, empty_slot) }
}

// Some entry has this text, mark and number.
pub spec fn Dictionary.has(self, text: [u8], size: Size, is_marked: Bool, number: u32) -> Bool {
  any entry in @entries.all {
    entry.is_for(text, size, is_marked) and entry.number == number
  }
}

// Looks up the first `size` bytes of `text`.
pub inline fn Dictionary.find(self, hashed: u64, text: [u8], size: Size, is_marked: Bool) -> u32? {
  proved require size <= text.size and hashed == hash_of(text[..size])
  claim if result is some(number) { @has(text, size, is_marked, number) }
  claim if result is none {
    every entry in @entries.all { not entry.is_for(text, size, is_marked) }
  }

  var at = first_slot(hashed, @slots.size)
  while @slots[at] != empty_slot {
    invariant every entry in @entries.all {
      if entry.is_for(text, size, is_marked) {
        any end, slot in @slots {
          is_slot_for(slot, entry) and is_full_between(@slots, at, end)
        }
      }
    }

    slot = @slots[at]
    if is_likely(slot, hashed)
        and @entries.number_if_same(start_in(slot), text, size, is_marked) is some(number) {
      return number
    }

    at = next_slot(at, @slots.size)
  }

  none
}

// The table doesn't stay in the cache, so to find many texts it's quicker to take each of these
// three steps for all of them before the next. The few that they miss are left to `find`.
pub inline fn Dictionary.prefetch(self, hashed: u64) {
  @slots.prefetch(first_slot(hashed, @slots.size))
}

// Returns where the likeliest entry starts.
pub inline fn Dictionary.guess(self, hashed: u64) -> u64 {
  claim @is_guess(result)

  first = first_slot(hashed, @slots.size)
  is_other = not is_likely(@slots[first], hashed)
  start = start_in(@slots[(first + Int(is_other)) & (@slots.size - 1)])
  @entries.prefetch(start)
  u64(start)
}

const no_guess = empty_slot & ~hash_bits

pub spec fn Dictionary.is_guess(self, guessed: u64) -> Bool {
  guessed >= no_guess or any entry in @entries.all { entry.start == guessed }
}

// This only finds entries that aren't marked.
pub inline fn Dictionary.confirm(self, guessed: u64, text: [u8], size: Size) -> u32? {
  claim if @is_guess(guessed) and result is some(number) { @has(text, size, false, number) }

  if guessed >= no_guess { return none }
  @entries.number_if_same(Size(guessed), text, size, false)
}

pub fn Dictionary.add(edit self, hashed: u64, text: [u8], is_marked: Bool, number: u32) {
  proved require hashed == hash_of(text)
  claim @entries.all
    == old @entries.all + [Entry { start: old @entries.end, text, is_marked, number }]

  start = @entries.end
  @entries.add(text, is_marked, number)
  if @entries.count * 2 > @slots.size {
    @slots = index(@entries, @slots.size * 4)
  } else {
    fill_slot(edit @slots, hashed, start, proof_only(@entries.all))
  }
}

simd fn index(stored: Entries, slot_count: Size) -> List<u64> {
  require slot_count > 0
  claim is_index_of(result, stored.all)

  var slots = List.filled(slot_count, empty_slot), start = Size(0)
  for done in 0..stored.count {
    fill_slot(edit slots, stored.hash_at(start), start, proof_only(stored.all[..done + 1]))
    start = stored.end_of(start)
  }

  slots
}

// Adds a slot for the last entry of `all`.
inline fn fill_slot(edit slots: [u64], hashed: u64, start: Size, all: ProofOnly<List<Entry>>) {
  proved require all.last() is some(added)
    and added.start == start
    and hash_of(added.text) == hashed
  proved require start < no_guess and is_index_of(slots, all[..all.size - 1])
  claim is_index_of(slots, all)

  var at = first_slot(hashed, slots.size)
  while slots[at] != empty_slot { at = next_slot(at, slots.size) }

  slots[at] = (hashed & hash_bits) | u64(start)
  prove is_slot_for(slots[at], all[all.size - 1]) and is_reached(slots, hashed, at)
}
