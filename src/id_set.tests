import random
import ./names { margin }

fn set_of(ids: [Text], file_bytes: Size) -> IdSet {
  var set = IdSet.new(file_bytes)
  for at, id in ids { set.add("{id}{"{at}".repeat(margin)}", id.size) }
  set
}

test "a repeat is found wherever its two ids are kept" (seed: u64) {
  var rng = random.new(seed), ids = List<Text>()
  stems: List<Text> = ["", "A", "0", "B".repeat(40)]
  for stem in stems {
    for ending in ["", "7", "000", "0063", "0064", "9999", "99:9", "123/"] {
      if rng.below(2) == 0 { ids.push("{stem}{ending}") }
    }
  }

  is_repeated = not ids.is_empty() and rng.below(2) == 0
  if is_repeated { ids.push(ids[rng.below(ids.size)]) }
  rng.shuffle(edit ids)

  // The smaller size has room for just one bitmap.
  sets = ids.chunks(1 + rng.below(20)).map(some_ids => set_of(some_ids, rng.below(2) * 200_000))
  expect may_have_repeat(sets) == is_repeated
}
