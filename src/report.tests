import random
import ./generated
import ./plain
import ./samples
import ./stock_file
import ./wanted { Wanted }

test "statements are the same however they're cut into pages" (seed: u64) {
  var rng = random.new(seed)
  rates = stock_file.parse_currencies(samples.currencies)
  rows = stock_file.parse(generated.any_stock_file(edit rng, rng.below(30)), rates)
  charges = tariff.parse(generated.any_charges(edit rng))
  stock = stock_file.pack(rows, rates, Wanted.held_by(none))
  held = Cellar { stock, tariff: charges, day: samples.day }
  report = Report.new(held)
  pages = report.plan_statements(held.stock.catalog.owners.count(), 1 + rng.below(4), rng.below(6))
  printed = pages.map(page => report.statement_page(page).written().utf8_lossy()).join("")
  expect printed == plain.Cellar { cases: rows, tariff: charges, day: samples.day }.statements()
}
