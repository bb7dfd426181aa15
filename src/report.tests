import random
import ./drawn
import ./wanted { Wanted }

test "statements are the same however they're cut into pages" (seed: u64) {
  var rng = random.new(seed)
  model = drawn.plain_cellar(edit rng, rng.below(30))
  held = drawn.packed_cellar(model, Wanted.held_by(none))
  report = Report.new(held)
  pages = report.plan_statements(held.stock.catalog.owners.count(), 1 + rng.below(4), rng.below(6))
  printed = pages.map(page => report.statement_page(page).written().utf8_lossy()).join("")
  expect printed == model.statements()
}
