// Both quotes for each case in a batch. This is the only way to the kernel's results, and it
// decides which of them may be shown.
import ./cases { CalendarDay, Case }
import ./kernel
import ./lanes { Row, width }
import ./tariff { Route, Tariff }
import ./units { Sgd }

// `lines` has an amount for each of the route's charges. `value` is what the case is worth, and
// isn't charged.
pub data Quote { value: Sgd, lines: [Sgd], total: Sgd } where total == lines.sum()

pub table Refusal  | reason: Str {
  not_arrived      | "it hasn't arrived yet"
  unknown_strength | "its alcohol strength is unknown"
  too_large        | "its value and charges come to over S$1 trillion"
}

pub type Answer = quoted(Quote) | refused(Refusal)

pub type Prices {
  pub readonly cases: List<Case>,
  pub readonly tariff: Tariff,
  pub readonly day: CalendarDay,
  amounts: List<Sgd>,  // For each case, its lane of each of the kernel's rows.
}

// Prices taking each case out of the cellar on `day`.
pub fn Prices.new(take cases: List<Case>, take tariff: Tariff, day: CalendarDay) -> Prices {
  var rows = List.filled(kernel.rows_per_block(tariff), [0.0; width])
  var amounts = List.filled(cases.size.round_up(width) * rows.size, Sgd.units(0))
  for first in 0..cases.size by width {
    kernel.price_block(cases[first..].first_items(width), tariff, day, edit rows)
    store_by_case(rows, edit amounts[first * rows.size..][..width * rows.size])
  }

  Prices { cases, tariff, day, amounts }
}

// This stands for any result that isn't known to be exact, including an infinity or a NaN.
const out_of_range = lanes.max_exact + 1

simd fn store_by_case(rows: [Row], edit amounts: [Sgd]) {
  require amounts.size == width * rows.size

  for at, row in rows {
    var cents = [0; width]
    for lane in 0..width {
      is_exact = (row[lane] >= 0.0) & (row[lane] <= F64(lanes.max_exact))
      cents[lane] = lanes.to_int(if is_exact { row[lane] } else { F64(out_of_range) })
    }

    for lane in 0..width { amounts[lane * rows.size + at] = Sgd.units(cents[lane]) }
  }
}

// `case` is a position in `cases`, here and below.
pub inline fn Prices.quote(self, case: Size, route: Route) -> Answer {
  claim if route is :local and @cases[case].abv is none { result is :refused(_) }
  claim match result {
    :quoted(quote) => @total(case, route) == quote.total
    :refused(_) => @total(case, route) is none
  }

  if @refusal(case, route) is some(refusal) { return :refused(refusal) }
  lines =
    @amounts_of(case)[kernel.first_charge_row(@tariff, route)..kernel.total_row(@tariff, route)]

  // allow(slow-guard): the kernel adds up the total, and this checks it before anyone sees it.
  :quoted(Quote {
    value: @amount(case, kernel.value_row),
    lines,
    total: @amount(case, kernel.total_row(@tariff, route)),
  })
}

// The total of the case's quote, if it has one.
pub inline fn Prices.total(self, case: Size, route: Route) -> Sgd? {
  claim if route is :local and @cases[case].abv is none { result is none }

  if @refusal(case, route) is not none { return none }
  @amount(case, kernel.total_row(@tariff, route))
}

pub inline fn Prices.refusal(self, case: Size, route: Route) -> Refusal? {
  if @cases[case].arrived > @day { return :not_arrived }
  if route is :local and @cases[case].abv is none { return :unknown_strength }

  // No charge is negative, so if this sum is in range, every step on the way to it was exact.
  sum = @amount(case, kernel.value_row) + @amount(case, kernel.total_row(@tariff, route))
  if sum.units <= lanes.max_exact { none } else { :too_large }
}

inline fn Prices.amounts_of(self, case: Size) -> [Sgd] {
  @amounts.chunk(case, kernel.rows_per_block(@tariff))
}

inline fn Prices.amount(self, case: Size, row: Int) -> Sgd { @amounts_of(case)[row] }
