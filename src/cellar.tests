import random
import ./generated
import ./plain
import ./request_file
import ./samples
import ./stock_file
import ./wanted { Wanted }

test "owners are picked for in batches of any size" (seed: u64, batch_cases: u8) {
  var rng = random.new(seed)
  rates = stock_file.parse_currencies(samples.currencies)
  rows = stock_file.parse(generated.any_stock_file(edit rng, rng.below(40)), rates)
  asked = request_file.parse(generated.any_request_file(edit rng, rng.below(12), rows))
  charges = tariff.parse(samples.charges)
  requests = request_file.pack(asked)
  stock = stock_file.pack(rows, rates, Wanted.for_requests(requests))
  picks = Cellar { stock, tariff: charges, day: samples.day }.pick(requests, batch_cases % 20)
  for turn, expected in plain.Cellar { cases: rows, tariff: charges, day: samples.day }.pick(
    asked
  ) {
    places = picks.of(turn)
    picked = stock.cases_at(places, places.map(_ => requests.in_turn(turn, turn + 1)[0].owner))
    expect picked.map(case => stock.id_text(case)) == expected.map(at => rows[at].id.text)
  }
}
