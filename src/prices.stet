// Both quotes for each case in a batch. This is the only way to the kernel's results, and it
// decides which of them may be shown.
import masks
import ./cases { CalendarDay, Case }
import ./kernel
import ./lanes { Row, width }
import ./rules { Refusal }
import ./tariff { Charge, Route, Tariff }
import ./units { Sgd }

part proofs/prices

pub type Cents = lanes.Whole

// One route's quotes. They have a column of values, which aren't charged, then one for each charge,
// and then one of totals.
pub type Quotes { pub readonly refusals: List<Refusal?>, pub readonly columns: List<List<Cents>> }

pub inline fn Quotes.value(self, at: Size) -> Cents { @columns[0][at] }

// `charge` is a position in the route's charges.
pub inline fn Quotes.line(self, charge: Size, at: Size) -> Cents { @columns[charge + 1][at] }

pub inline fn Quotes.total(self, at: Size) -> Cents { @columns[@columns.size - 1][at] }

pub type Prices {
  pub readonly cases: List<Case>,
  pub readonly tariff: ProofOnly<Tariff>,
  pub readonly day: CalendarDay,
  local: Quotes,
  export: Quotes,
}
  claim @local.follow_rules(@cases, :local, @tariff.charges(:local), @day)
  claim @export.follow_rules(@cases, :export, @tariff.charges(:export), @day)
  // These two don't mention the rules, so they'd catch a mistake there.
  claim @local.lines_add_up() and @export.lines_add_up()
  claim every at, case in @cases {
    if case.abv is none { @local.has_nothing_for(at) }
  }

// Each quote's total is the sum of its lines.
spec fn Quotes.lines_add_up(self) -> Bool {
  last = @columns.size - 1
  every at in 0..@refusals.size {
    @cents(last, at) == range_list(1, last).sum(column => @cents(column, at))
  }
}

// The case is refused, and has no amounts that could be printed or added to a sum.
spec fn Quotes.has_nothing_for(self, at: Int) -> Bool {
  @refusals.get(at) is some(some(_)) and every amounts in @columns { amounts.get(at) == 0 }
}

spec fn Quotes.cents(self, column: Int, at: Int) -> Int { @columns.get(column)?.get(at) else 0 }

// Just the cases that should be refused are, and they have zeros. The rest have the exact amounts.
spec fn Quotes.follow_rules(
  self,
  cases: [Case],
  route: Route,
  charges: [Charge],
  day: CalendarDay,
) -> Bool {
  @refusals.size == cases.size
    and @columns.size == charges.size + 2
    and (every at, case in cases { @refusals[at] == rules.refusal(case, route, charges, day) })
    and every column, amounts in @columns { is_column(amounts, column, cases, route, charges, day) }
}

spec fn is_column(
  amounts: [Cents],
  column: Int,
  cases: [Case],
  route: Route,
  charges: [Charge],
  day: CalendarDay,
) -> Bool {
  amounts.size == cases.size and every at, case in cases {
    amounts[at] == amount_or_zero(case, route, charges, day, column)
  }
}

spec fn amount_or_zero(
  case: Case,
  route: Route,
  charges: [Charge],
  day: CalendarDay,
  column: Int,
) -> Int {
  opaque

  is_quoted = rules.refusal(case, route, charges, day) is none
  if is_quoted { rules.amount(case, charges, day, column) } else { 0 }
}

// Prices taking each case out of the cellar on `day`.
pub fn Prices.new(take cases: List<Case>, tariff: Tariff, day: CalendarDay) -> Prices {
  claim result.cases == old cases and result.tariff == tariff and result.day == day

  var local = Quotes.new(tariff.charges(:local), cases.size)
  var export = Quotes.new(tariff.charges(:export), cases.size)
  var local_rows = List.filled(local.columns.size, [Cents(0); width])
  var export_rows = List.filled(export.columns.size, [Cents(0); width])
  var done = 0
  while done < cases.size {
    // Each block extends the quotes that are already right.
    invariant local.follow_rules(cases[..done], :local, tariff.charges(:local), day)
      and export.follow_rules(cases[..done], :export, tariff.charges(:export), day)

    end = min(done + width, cases.size)
    kernel.price_block(cases[done..end], tariff, day, edit local_rows, edit export_rows)
    local.add_block(cases[..end], done, :local, tariff.charges(:local), day, edit local_rows)
    export.add_block(cases[..end], done, :export, tariff.charges(:export), day, edit export_rows)
    done = end
  }

  proof followed_rules_add_up(local, cases, :local, tariff.charges(:local), day)

  // The lines for export add up for the same reason.
  proof followed_rules_add_up(export, cases, :export, tariff.charges(:export), day)
  Prices { cases, tariff: proof_only(tariff), day, local, export }
}

fn Quotes.new(charges: [Charge], likely_size: Size) -> Quotes {
  claim result.refusals.is_empty() and result.columns.size == charges.size + 2
  claim every amounts in result.columns { amounts.is_empty() }

  Quotes {
    refusals: with_room<Refusal?>(likely_size),
    columns: List.filled_by(charges.size + 2, _ => with_room<Cents>(likely_size + width)),
  }
}

fn with_room<T: Plain>(size: Size) -> List<T> {
  var items = List<T>()
  items.reserve_exact(size)
  items
}

// Adds the quotes of the cases after the first `done`, from the kernel's `rows`.
simd fn Quotes.add_block(
  edit self,
  cases: [Case],
  done: Size,
  route: Route,
  charges: [Charge],
  day: CalendarDay,
  edit rows: [Row],
) {
  require done <= cases.size
  proved require @follow_rules(cases[..done], route, charges, day)
  proved require kernel.is_priced(rows, cases[done..], charges, day)
  claim @follow_rules(cases, route, charges, day)

  block = cases[done..]
  refusals = find_refusals(block, route, day, rows)
  clear_refused(refusals, edit rows)
  @refusals.extend(refusals[..block.size])
  append_rows(rows, block.size, edit @columns)
}

inline fn find_refusals(
  block: [Case],
  route: Route,
  day: CalendarDay,
  rows: [Row],
) -> [Refusal?; width] {
  require block.size <= width, rows.size > 0
  claim every lane, case in block {
    result[lane] == refusal(case, route, day, rows[0][lane], rows[rows.size - 1][lane])
  }

  var refusals: [Refusal?; width] = [none; width]
  for lane, case in block {
    refusals[lane] = refusal(case, route, day, rows[0][lane], rows[rows.size - 1][lane])
  }

  refusals
}

inline fn refusal(
  case: Case,
  route: Route,
  day: CalendarDay,
  value: Cents,
  total: Cents,
) -> Refusal? {
  if case.arrived > day { return :not_arrived }
  if route is :local and case.abv is none { return :unknown_strength }
  if value + total > lanes.max_exact { :too_large } else { none }
}

inline fn clear_refused(refusals: [Refusal?; width], edit rows: [Row]) {
  claim every column, row in rows {
    every lane in 0..width {
      row[lane] == if refusals[lane] is none { (old rows)[column][lane] } else { 0 }
    }
  }

  if masks.bitmask_x16(lane => refusals[lane] is not none) == 0 { return }
  for column in 0..rows.size { rows[column] = without_refused(rows[column], refusals) }
}

inline fn without_refused(row: Row, refusals: [Refusal?; width]) -> Row {
  claim every lane in 0..width {
    result[lane] == if refusals[lane] is none { row[lane] } else { 0 }
  }

  var kept = [Cents(0); width]
  for lane in 0..width {
    kept[lane] = if refusals[lane] is none { row[lane] } else { 0 }
  }

  kept
}

// Adds the first `count` lanes of each row to its column. It's quicker to copy a whole row.
inline fn append_rows(rows: [Row], count: Size, edit columns: [List<Cents>]) {
  require count <= width, columns.size == rows.size
  claim every at, amounts in columns { amounts == (old columns)[at] + rows[at][..count] }

  for at, edit amounts in columns {
    amounts.extend(rows[at])
    amounts.truncate(amounts.size - width + count)
  }
}

pub inline fn Prices.quotes(self, route: Route) -> read Quotes {
  match route {
    :local => @local
    :export => @export
  }
}

// The total of the quote for this position in `cases`, if it has one.
pub fn Prices.total(self, case: Size, route: Route) -> Sgd? {
  require case < @cases.size
  claim if route is :local and @cases[case].abv is none { result is none }
  claim rules.is_cost(result, @cases[case], route, @tariff.charges(route), @day)

  quotes = @quotes(route)
  if quotes.refusals[case] is not none { return none }
  Sgd.units(quotes.total(case))
}
