part of id_set

proof fn is_added_once(before: [IdSet], sets: [IdSet], is_emptied: Bool, id: List<u8>) {
  spec key = key_of(id)

  require before.size == sets.size, every at, set in sets { set.added == before[at].added }
  require every set in sets {
    not set.seen.serials.has_repeat and set.seen.is_settled(is_emptied)
  }

  require in_all_buckets(sets, key.entry()) <= 1,
    in_all_bitmaps(sets, key.hash, key.serial else 0) <= 1

  claim before.sum(set => set.added.count_of(id)) <= 1

  // Settling changed no set's ids.
  prove before.sum(set => set.added.count_of(id)) == sets.sum(set => set.added.count_of(id))

  // Each set has counted this one as often as it was added.
  prove every set in sets { set.added.count_of(id) <= set.seen.count(key) }

  // Every set keeps this id in the same kind of place, so one of the two searches covers it.
  if not is_emptied and key.serial is some(serial) {
    sum_le(sets, set => set.added.count_of(id), set => set.seen.serials.count(key.hash, serial))
  } else {
    prove every set in sets { set.seen.count(key) == set.seen.in_buckets(key.entry()) }
    sum_le(sets, set => set.added.count_of(id), set => set.seen.in_buckets(key.entry()))
  }
}
