// Draws a cellar and its requests from the generated files, to compare the real code with the plain
// version.
import random { Rng }
import ./cellar { Cellar }
import ./generated
import ./plain
import ./request_file { RequestRow }
import ./samples
import ./stock_file { CaseRow }
import ./tariff
import ./wanted { Wanted }

pub fn stock_rows(edit rng: Rng, count: Size) -> List<CaseRow> {
  samples.parse_stock(generated.any_stock_file(edit rng, count))
}

pub fn request_rows(edit rng: Rng, count: Size, held: [CaseRow]) -> List<RequestRow> {
  request_file.parse(generated.any_request_file(edit rng, count, held))
}

// The cellar has drawn charges, unless it's given a file of them.
pub fn plain_cellar(edit rng: Rng, case_count: Size, charges: Str? = none) -> plain.Cellar {
  cases = stock_rows(edit rng, case_count)
  charges_file = if charges is some(given) { Text(given) } else { generated.any_charges(edit rng) }
  plain.Cellar { cases, tariff: tariff.parse(charges_file), day: samples.day }
}

// The same cellar, as the real code holds it.
pub fn packed_cellar(model: plain.Cellar, wanted: Wanted) -> Cellar {
  stock = stock_file.pack(model.cases, samples.exchange_rates(), wanted)
  Cellar { stock, tariff: model.tariff, day: model.day }
}
