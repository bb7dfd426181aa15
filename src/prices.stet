// Both quotes for each case in a batch. This is the only way to the kernel's results, and it
// decides which of them may be shown.
import ./cases { CalendarDay, Case }
import ./kernel
import ./lanes { Row, width }
import ./tariff { Route, Tariff }
import ./units { Sgd }

// `lines` has an amount for each of the route's charges. `value` is what the case is worth, and
// isn't charged.
pub data Quote { value: Sgd, lines: List<Sgd>, total: Sgd } where total == lines.sum()

pub table Refusal  | reason: Str {
  not_arrived      | "it hasn't arrived yet"
  unknown_strength | "its alcohol strength is unknown"
  too_large        | "its value and charges come to over S$1 trillion"
}

pub type Answer = quoted(Quote) | refused(Refusal)

pub type Prices {
  pub readonly cases: List<Case>,
  pub readonly tariff: Tariff,
  pub readonly day: CalendarDay,
  rows: List<Row>,
}

// Prices taking each case out of the cellar on `day`.
pub fn Prices.new(take cases: List<Case>, take tariff: Tariff, day: CalendarDay) -> Prices {
  block_size = kernel.rows_per_block(tariff)
  var rows = List.filled(cases.size.ceil_div(width) * block_size, [0.0; width])
  rows.parallel_chunks(block_size, (first_row, edit block) => {
    first_case = first_row / block_size * width
    kernel.price_block(cases[first_case..].first_items(width), tariff, day, edit block)
  })

  Prices { cases, tariff, day, rows }
}

// `case` is a position in `cases`, here and below.
pub fn Prices.quote(self, case: Size, route: Route) -> Answer {
  claim if route is :local and @cases[case].abv is none { result is :refused(_) }
  claim match result {
    :quoted(quote) => @total(case, route) == quote.total
    :refused(_) => @total(case, route) is none
  }

  if @refusal(case, route) is some(refusal) { return :refused(refusal) }
  first_row = kernel.first_charge_row(@tariff, route)

  // allow(slow-guard): the kernel adds up the total, and this checks it before anyone sees it.
  :quoted(Quote {
    value: @amount(case, kernel.value_row),
    lines: List.filled_by(@tariff.charges(route).size, at => @amount(case, first_row + at)),
    total: @amount(case, kernel.total_row(@tariff, route)),
  })
}

// The total of the case's quote, if it has one.
pub fn Prices.total(self, case: Size, route: Route) -> Sgd? {
  claim if route is :local and @cases[case].abv is none { result is none }

  if @refusal(case, route) is not none { return none }
  @amount(case, kernel.total_row(@tariff, route))
}

fn Prices.refusal(self, case: Size, route: Route) -> Refusal? {
  if @cases[case].arrived > @day { return :not_arrived }
  if route is :local and @cases[case].abv is none { return :unknown_strength }

  // No charge is negative, so if this sum is in range, every step on the way to it was exact. After
  // an overflow it's infinite or NaN, and both fail the test.
  sum = @cents(case, kernel.value_row) + @cents(case, kernel.total_row(@tariff, route))
  if sum <= F64(lanes.max_exact) { none } else { :too_large }
}

fn Prices.cents(self, case: Size, row: Int) -> F64 {
  @rows[case / width * kernel.rows_per_block(@tariff) + row][case % width]
}

fn Prices.amount(self, case: Size, row: Int) -> Sgd {
  Sgd.units(@cents(case, row).to_int(0, lanes.max_exact) else panic("a quoted amount is in range"))
}
