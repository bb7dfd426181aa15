// Both quotes for each case in a batch. This is the only way to the kernel's results, and it
// decides which of them may be shown.
import masks
import ./cases { CalendarDay, Case }
import ./kernel
import ./lanes { Row, width }
import ./tariff { Route, Tariff }
import ./units { Sgd }

pub table Refusal  | reason: Str {
  not_arrived      | "it hasn't arrived yet"
  unknown_strength | "its alcohol strength is unknown"
  too_large        | "its value and charges come to over S$1 trillion"
}

pub type Cents = lanes.Whole

// One route's quotes. They have a column of values, which aren't charged, then one for each charge,
// and then one of totals.
pub type Quotes {
  pub readonly refusals: List<Refusal?>,
  pub readonly columns: Size,
  pub readonly column_size: Size,
  pub readonly cents: List<Cents>,  // A column at a time. A case that's refused has zeros.
}

pub type Prices { pub readonly cases: List<Case>, local: Quotes, export: Quotes }
  claim every at, case in @cases {
    if case.abv is none { @local.refusals.get(at) is some(some(_)) }
  }

// Prices taking each case out of the cellar on `day`.
pub fn Prices.new(take cases: List<Case>, tariff: Tariff, day: CalendarDay) -> Prices {
  block_size = kernel.rows_per_block(tariff)
  var rows = List.filled(cases.size.ceil_div(width) * block_size, [Cents(0); width])
  for block in 0..cases.size.ceil_div(width) {
    kernel.price_block(
      cases.chunk_up_to(block, width),
      tariff,
      day,
      edit rows.chunk(block, block_size),
    )
  }

  local = Quotes.new(cases, :local, tariff, day, rows)
  export = Quotes.new(cases, :export, tariff, day, rows)
  Prices { cases, local, export }
}

fn Quotes.new(
  cases: [Case],
  route: Route,
  tariff: Tariff,
  day: CalendarDay,
  rows: [Row],
) -> Quotes {
  block_size = kernel.rows_per_block(tariff)
  total_row = kernel.total_row(tariff, route)
  var refusals = cases.map(case => refusal(case, route, day))
  refuse_too_large(rows, total_row, block_size, edit refusals)

  columns = tariff.charges(route).size + 2
  column_size = cases.size.round_up(width)
  var cents = List<Cents>()
  cents.reserve_exact(columns * column_size)
  add_column(rows, kernel.value_row, block_size, edit cents)
  for row in kernel.first_charge_row(tariff, route)..=total_row {
    add_column(rows, row, block_size, edit cents)
  }

  for at in 0..column_size {
    if at < refusals.size and refusals[at] is none { continue }
    for column in 0..columns { cents[column * column_size + at] = 0 }
  }

  // The kernel adds up the totals, and this checks them before anyone sees them.
  if not lines_add_up(cents, columns, column_size) { panic("a quote's lines add up to its total") }
  Quotes { refusals, columns, column_size, cents }
}

inline fn refusal(case: Case, route: Route, day: CalendarDay) -> Refusal? {
  if case.arrived > day { return :not_arrived }
  if route is :local and case.abv is none { :unknown_strength } else { none }
}

// No charge is negative, so if a value and its total add up to something in range, every step on
// the way was exact.
simd fn refuse_too_large(rows: [Row], total_row: Int, block_size: Int, edit refusals: [Refusal?]) {
  for block in 0..refusals.size.ceil_div(width) {
    sums =
      lanes.add(rows[block * block_size + kernel.value_row], rows[block * block_size + total_row])
    in_range = masks.bitmask_x16(lane => sums[lane] <= lanes.max_exact)
    if in_range == u16.max_value() { continue }
    for at in block * width..min((block + 1) * width, refusals.size) {
      if (in_range >> (at % width)) & 1 == 0 and refusals[at] is none { refusals[at] = :too_large }
    }
  }
}

// Adds one row of each block to `cents`. What that gives for a case that's refused means nothing.
simd fn add_column(rows: [Row], row: Int, block_size: Int, edit cents: List<Cents>) {
  for block in 0..rows.size / block_size { cents.extend(rows[block * block_size + row]) }
}

simd fn lines_add_up(cents: [Cents], columns: Size, column_size: Size) -> Bool {
  var differences = 0
  for first in 0..column_size by width {
    var left = [0; width]
    left.copy_from(cents[(columns - 1) * column_size + first..][..width])
    for column in 1..columns - 1 {
      line = cents[column * column_size + first..][..width]
      for lane in 0..width { left[lane] -= line[lane] }
    }

    for lane in 0..width { differences |= left[lane] }
  }

  differences == 0
}

pub inline fn Prices.quotes(self, route: Route) -> read Quotes {
  match route {
    :local => @local
    :export => @export
  }
}

pub inline fn Quotes.column(self, column: Int) -> [Cents] { @cents.chunk(column, @column_size) }

// The total of the quote for this position in `cases`, if it has one.
pub fn Prices.total(self, case: Size, route: Route) -> Sgd? {
  require case < @cases.size
  claim if route is :local and @cases[case].abv is none { result is none }

  quotes = @quotes(route)
  if quotes.refusals[case] is not none { return none }
  Sgd.units(quotes.column(quotes.columns - 1)[case])
}
