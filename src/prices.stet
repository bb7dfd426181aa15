// Both quotes for each case in a batch. This is the only way to the kernel's results, and it
// decides which of them may be shown.
import ./cases { CalendarDay, Case }
import ./kernel
import ./lanes { Row, width }
import ./tariff { Route, Tariff }
import ./units { Sgd }

pub table Refusal  | reason: Str {
  not_arrived      | "it hasn't arrived yet"
  unknown_strength | "its alcohol strength is unknown"
  too_large        | "its value and charges come to over S$1 trillion"
}

// One route's quotes. They have a column of values, which aren't charged, then one for each charge,
// and then one of totals.
pub type Quotes {
  pub readonly refusals: List<Refusal?>,
  pub readonly columns: Size,
  pub readonly column_size: Size,
  pub readonly cents: List<Int>,  // A column at a time. A case that's refused has zeros.
}

pub type Prices { pub readonly cases: List<Case>, local: Quotes, export: Quotes }
  tested claim every at, case in @cases {
    if case.abv is none { @local.refusals.get(at) is some(some(_)) }
  }

// Prices taking each case out of the cellar on `day`.
pub fn Prices.new(take cases: List<Case>, tariff: Tariff, day: CalendarDay) -> Prices {
  block_size = kernel.rows_per_block(tariff)
  var rows = List.filled(cases.size.ceil_div(width) * block_size, [0.0; width])
  for block in 0..cases.size.ceil_div(width) {
    kernel.price_block(
      cases.chunk_up_to(block, width),
      tariff,
      day,
      edit rows.chunk(block, block_size),
    )
  }

  local = Quotes.new(cases, :local, tariff, day, rows)
  export = Quotes.new(cases, :export, tariff, day, rows)
  Prices { cases, local, export }
}

fn Quotes.new(
  cases: [Case],
  route: Route,
  tariff: Tariff,
  day: CalendarDay,
  rows: [Row],
) -> Quotes {
  block_size = kernel.rows_per_block(tariff)
  total_row = kernel.total_row(tariff, route)
  refusals = List.filled_by(cases.size, at => {
    (block, lane) = (at / width * block_size, at % width)
    refusal(
      cases[at],
      route,
      day,
      rows[block + kernel.value_row][lane] + rows[block + total_row][lane],
    )
  })

  columns = tariff.charges(route).size + 2
  column_size = cases.size.round_up(width)
  var is_quoted = List.filled(column_size, false), cents = List.filled(columns * column_size, 0)
  for at, refused in refusals { is_quoted[at] = refused is none }
  for column in 0..columns {
    row = if column == 0 { kernel.value_row } else { total_row - (columns - 1 - column) }
    copy_quoted(rows, row, block_size, is_quoted, edit cents.chunk(column, column_size))
  }

  // The kernel adds up the totals, and this checks them before anyone sees them.
  if not lines_add_up(cents, columns, column_size) { panic("a quote's lines add up to its total") }
  Quotes { refusals, columns, column_size, cents }
}

inline fn refusal(case: Case, route: Route, day: CalendarDay, value_and_total: F64) -> Refusal? {
  if case.arrived > day { return :not_arrived }
  if route is :local and case.abv is none { return :unknown_strength }

  // No charge is negative, so if this sum is in range, every step on the way to it was exact. After
  // an overflow it's infinite or NaN, and both fail the test.
  if value_and_total <= F64(lanes.max_exact) { none } else { :too_large }
}

// Fills a column from one row of each block.
simd fn copy_quoted(rows: [Row], row: Int, block_size: Int, is_quoted: [Bool], edit column: [Int]) {
  for block in 0..column.size / width {
    (amounts, are_quoted) = (rows[block * block_size + row], is_quoted.chunk(block, width))
    edit out = column.chunk(block, width)
    for lane in 0..width {
      out[lane] = if are_quoted[lane] { lanes.to_int(amounts[lane]) } else { 0 }
    }
  }
}

simd fn lines_add_up(cents: [Int], columns: Size, column_size: Size) -> Bool {
  var left = copy cents.chunk(columns - 1, column_size)
  for column in 1..columns - 1 {
    line = cents.chunk(column, left.size)
    for at in 0..left.size { left[at] -= line[at] }
  }

  left.all(rest => rest == 0)
}

pub inline fn Prices.quotes(self, route: Route) -> read Quotes {
  match route {
    :local => @local
    :export => @export
  }
}

pub inline fn Quotes.column(self, column: Int) -> [Int] { @cents.chunk(column, @column_size) }

// The total of the quote for this position in `cases`, if it has one.
pub fn Prices.total(self, case: Size, route: Route) -> Sgd? {
  require case < @cases.size
  tested claim if route is :local and @cases[case].abv is none { result is none }

  quotes = @quotes(route)
  if quotes.refusals[case] is not none { return none }
  Sgd.units(quotes.column(quotes.columns - 1)[case])
}
