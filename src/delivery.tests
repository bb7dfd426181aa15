import random
import ./drawn
import ./request_file
import ./wanted { Wanted }

test "the rows for the record match the plain version's" (seed: u64) {
  var rng = random.new(seed)
  model = drawn.plain_cellar(edit rng, rng.below(60))
  asked = drawn.request_rows(edit rng, rng.below(20), model.cases)
  ref = TidyName.read("D1") else panic("that isn't blank")
  packed = request_file.pack(asked)
  held = drawn.packed_cellar(model, Wanted.for_requests(packed))
  expect rows(held, packed, held.pick(packed), ref) == model.release(asked, ref)
}
