import random
import ./generated
import ./plain
import ./request_file
import ./samples
import ./stock_file
import ./wanted { Wanted }

test "the rows for the record match the plain version's" (seed: u64) {
  var rng = random.new(seed)
  rates = stock_file.parse_currencies(samples.currencies)
  held = stock_file.parse(generated.any_stock_file(edit rng, rng.below(60)), rates)
  asked = request_file.parse(generated.any_request_file(edit rng, rng.below(20), held))
  charges = tariff.parse(generated.any_charges(edit rng))
  ref = TidyName.read("D1") else panic("that isn't blank")
  packed = request_file.pack(asked)
  stock = stock_file.pack(held, rates, Wanted.for_requests(packed))
  store = Cellar { stock, tariff: charges, day: samples.day }
  expect rows(store, packed, store.pick(packed), ref)
    == plain.Cellar { cases: held, tariff: charges, day: samples.day }.release(asked, ref)
}
