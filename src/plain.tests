// The plain version: one case at a time, in integers. It's written from README.md, and must share
// no arithmetic with the code that it checks.
import time { Date }
import ./prices { Answer, Quote }
import ./stock { Case }
import ./tariff { Charge, Route }
import ./units { Sgd }

const trillion_dollars = 1_000_000_000_000 * 100

pub fn quote(case: Case, charges: [Charge], route: Route, day: Date) -> Answer {
  if day < case.arrived { return :refused(:not_arrived) }
  if route == :local and case.abv is none { return :refused(:unknown_strength) }

  value = to_cents(i128(case.value.units) * case.exchange_rate.units, 1000 * 100_000_000)
  if value > trillion_dollars { return :refused(:too_large) }

  var lines = List<Sgd>(), total = i128(0)
  for charge in charges {
    (quantity, per) = match charge.kind {
      :duty => {
        abv = case.abv else panic("there's no duty on an export")
        (i128(case.bottles.volume.units) * abv.units, 1000 * 100 * 100)
      }
      :tax => (value + total, 100 * 100)
      :storage => (i128(months_begun(case.arrived, day)), 1)
      :fee => (i128(1), 1)
    }

    cents = to_cents(quantity * rate(charge, case), per * 10_000)
    total += cents
    if value + total > trillion_dollars { return :refused(:too_large) }
    lines.push(Sgd.units(Int(cents)))
  }

  :quoted(Quote { value: Sgd.units(Int(value)), lines, total: Sgd.units(Int(total)) })
}

// Rounds a fraction of dollars.
fn to_cents(numerator: i128, denominator: Int) -> i128 {
  cents = numerator * 100 / denominator
  if numerator * 100 % denominator * 2 >= denominator { cents + 1 } else { cents }
}

fn rate(charge: Charge, case: Case) -> Int {
  for band in charge.bands {
    if band.up_to_abv is some(limit) and case.abv is some(abv) and abv > limit { continue }
    if band.up_to_litres is some(limit) and case.bottles.volume > limit { continue }
    return band.rate.units
  }

  charge.top_rate.units
}

fn months_begun(arrived: Date, day: Date) -> Int { arrived.months_until(day) + 1 }
