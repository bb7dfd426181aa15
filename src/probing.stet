// What the hash tables have in common. A search goes on from its first slot until it meets an empty
// one.

pub const empty_slot = u64.max_value()

pub inline fn first_slot(hashed: u64, slot_count: Size) -> Int {
  Int.wrap(hashed) & (slot_count - 1)
}

pub inline fn next_slot(at: Int, slot_count: Size) -> Int {
  if at == slot_count - 1 { 0 } else { at + 1 }
}

// A search for this hash meets no empty slot before the one at `end`.
pub spec fn is_reached(slots: [u64], hashed: u64, end: Int) -> Bool {
  is_full_between(slots, first_slot(hashed, Size.of(slots.size) else 1), end)
}

pub spec fn is_full_between(slots: [u64], first: Int, end: Int) -> Bool {
  every at, slot in slots {
    is_passed = if first <= end { first <= at < end } else { first <= at or at < end }
    not is_passed or slot != empty_slot
  }
}

// These treat the slots as a set of hashes.
pub spec fn is_in(slots: [u64], entry: u64) -> Bool {
  entry != empty_slot and any at, slot in slots { slot == entry and is_reached(slots, entry, at) }
}

// Returns false if one may have been there already.
pub fn insert_all(entries: [u64], edit slots: [u64]) -> Bool {
  claim if result {
    every entry: u64 {
      Int(is_in(slots, entry)) >= Int(is_in(old slots, entry)) + entries.count_of(entry)
    }
  }

  for added in entries {
    if added == empty_slot or not insert(added, edit slots) { return false }
  }

  true
}

inline fn insert(added: u64, edit slots: [u64]) -> Bool {
  require added != empty_slot, slots.size > 0
  claim if result { not is_in(old slots, added) and is_in(slots, added) }
  claim every entry: u64 {
    if is_in(old slots, entry) { is_in(slots, entry) }
  }

  var at = first_slot(added, slots.size)
  while slots[at] != empty_slot {
    invariant if is_in(slots, added) {
      any end, slot in slots { slot == added and is_full_between(slots, at, end) }
    }

    if slots[at] == added { return false }
    at = next_slot(at, slots.size)
  }

  slots[at] = added
  true
}
