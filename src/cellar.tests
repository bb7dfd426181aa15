import random
import ./drawn
import ./request_file
import ./samples
import ./wanted { Wanted }

test "owners are picked for in batches of any size" (seed: u64, batch_cases: u8) {
  var rng = random.new(seed)
  model = drawn.plain_cellar(edit rng, rng.below(40), samples.charges)
  asked = drawn.request_rows(edit rng, rng.below(12), model.cases)
  requests = request_file.pack(asked)
  held = drawn.packed_cellar(model, Wanted.for_requests(requests))
  picks = held.pick(requests, batch_cases % 20)
  for turn, expected in model.pick(asked) {
    places = picks.of(turn)
    picked = held.stock.cases_at(places, places.map(_ => requests.owners[turn]))
    expect picked.map(case => held.stock.id_text(case))
      == expected.map(at => model.cases[at].id.text)
  }
}
