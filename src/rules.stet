// What each quote has to be, one case at a time and in exact arithmetic. The pricing code is proved
// to agree with this, and shares nothing with it. Amounts are in cents.
import time { Date }
import ./cases { CalendarDay, Case, calendar_day }
import ./tariff { Band, Charge, Route }
import ./units { Sgd }

pub const trillion_dollars = 1_000_000_000_000 * 100

// Why the case gets no quote, or none if it has to get one. `charges` are those of the route.
pub spec fn refusal(case: Case, route: Route, charges: [Charge], day: CalendarDay) -> Refusal? {
  if case.arrived > day { return :not_arrived }
  if route is :local and case.abv is none { return :unknown_strength }
  if is_in_range(case, charges, day) { none } else { :too_large }
}

// `cost` is the total of the case's quote, or none if it has no quote.
pub spec fn is_cost(
  cost: Sgd?,
  case: Case,
  route: Route,
  charges: [Charge],
  day: CalendarDay,
) -> Bool {
  if refusal(case, route, charges, day) is not none { return cost is none }
  cost is some(dollars) and dollars.units == total(case, charges, day, charges.size)
}

pub spec fn is_in_range(case: Case, charges: [Charge], day: CalendarDay) -> Bool {
  value(case) + total(case, charges, day, charges.size) <= trillion_dollars
}

// A quote's columns are the case's value, then a line for each charge, and then their total.
pub spec fn amount(case: Case, charges: [Charge], day: CalendarDay, column: Int) -> Int {
  if column <= 0 { return value(case) }
  if column > charges.size { return total(case, charges, day, charges.size) }
  line(case, charges[column - 1], day, value(case) + total(case, charges, day, column - 1))
}

// Thousandths of a currency, times hundred-millionths of a dollar.
pub spec fn value(case: Case) -> Int {
  opaque

  claim result >= 0

  (case.value.units * case.exchange_rate.units + 500_000_000) / 1_000_000_000
}

// The sum of the first `count` charges.
pub spec fn total(case: Case, charges: [Charge], day: CalendarDay, count: Int) -> Int {
  claim result >= 0

  if not 0 < count <= charges.size { return 0 }
  above = total(case, charges, day, count - 1)
  above + line(case, charges[count - 1], day, value(case) + above)
}

// `taxed` is the value plus the charges above this one. Each sum adds half a cent, and rounds down.
pub spec fn line(case: Case, charge: Charge, day: CalendarDay, taxed: Int) -> Int {
  opaque

  claim if taxed >= 0 { result >= 0 }

  units = rate(case, charge, 0)
  match charge.kind {
    :duty => (alcohol(case) * units + 500_000_000) / 1_000_000_000
    :tax => (taxed * units + 500_000) / 1_000_000
    :storage => (months_begun(case.arrived, day) * units + 50) / 100
    :fee => (units + 50) / 100
  }
}

// The rate, in ten-thousandths, of the first band from `from` on that the case is within.
pub spec fn rate(case: Case, charge: Charge, from: Int) -> Int {
  decreases charge.bands.size - from
  claim result >= 0

  band = charge.bands.get(from) else return charge.top_rate.units
  if is_within(case, band) { band.rate.units } else { rate(case, charge, from + 1) }
}

pub spec fn is_within(case: Case, band: Band) -> Bool {
  if band.up_to_abv is some(limit) and case.abv is some(abv) and abv > limit { return false }
  not (band.up_to_litres is some(litres) and case.volume > litres)
}

// In ten-millionths of a litre. There's no duty on export, so no quote uses an unknown strength.
pub spec fn alcohol(case: Case) -> Int {
  claim result >= 0

  if case.abv is some(abv) { case.volume.units * abv.units } else { 0 }
}

pub spec fn months_begun(arrived: CalendarDay, day: CalendarDay) -> Int {
  if arrived > day { 0 } else { (Int(day) - arrived) / 32 + 1 }
}

pub table Refusal  | reason: Str {
  not_arrived      | "it hasn't arrived yet"
  unknown_strength | "its alcohol strength is unknown"
  too_large        | "its value and charges come to over S$1 trillion"
}

// The rules and the code both count in CalendarDays, so this ties those to the calendar.
pub proof fn months_follow_the_calendar(arrived: Date, day: Date) {
  spec months_apart = (Int(day.year) - arrived.year) * 12 + day.month - arrived.month
  spec begun = months_apart + if day.day >= arrived.day { 1 } else { 0 }
  claim (calendar_day(arrived) > calendar_day(day)) == (arrived > day)
  claim if arrived <= day {
    months_begun(calendar_day(arrived), calendar_day(day)) == begun
  }
}
