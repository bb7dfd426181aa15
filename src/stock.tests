import random
import unicode
import ./drawn
import ./samples
import ./stock_file { CaseRow }
import ./wanted { Wanted }

// Checks that the stock has just these rows, by owner and then in order.
pub fn expect_rows(stock: Stock, rows: [CaseRow]) {
  expected = rows.group_by(row => row.owner.text).values().flatten()
  names = stock.catalog
  held = stock.cases_of(0, names.owners.count())
  expect held.size == expected.size
  var keys = Map<Text, u32>()
  for at, case in held {
    row = expected[at]
    expect stock.id_text(case) == row.id.text and names.owners.get(case.owner) == row.owner.text
    expect names.wines.get(case.wine) == "{row.wine}"
    expect keys.get_or_insert(unicode.name_key("{row.wine}"), case.wine_key) == case.wine_key
    expect names.bottles.get(case.bottles) == "{row.bottles}" and case.volume == row.bottles.volume
    expect case.vintage == vintages.vintage_code(row.vintage)
    expect case.abv?.units == if row.abv == 0 { none } else { row.abv?.units }
    expect case.value == row.value and case.exchange_rate == row.exchange_rate
    expect case.arrived == cases.calendar_day(row.arrived)
  }

  expect Set.of(keys.values()).size == keys.size
}

test "cases come out as they went in" (seed: u64) {
  var rng = random.new(seed)
  rows = drawn.stock_rows(edit rng, rng.below(40))
  expect_rows(stock_file.pack(rows, samples.exchange_rates(), Wanted.held_by(none)), rows)
}
