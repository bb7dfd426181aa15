// Works out the charges for a block of cases at once, with one case in each vector lane. Every
// number here is a whole number of its type's smallest unit, and every result is in cents.
import ./cases { CalendarDay, Case }
import ./lanes { Row, Whole, scale, width }
import ./tariff { Charge, Route, Tariff }

// What each product is divided by to give cents.
const value_divisor = 1_000_000_000  // thousandths of a currency * hundred-millionths of a dollar
const duty_divisor = 1_000_000_000   // ten-millionths of a litre * ten-thousandths of a dollar
const tax_divisor = 1_000_000        // cents * ten-thousandths of a percent
const count_divisor = 100            // months or cases * ten-thousandths of a dollar

// A block's results are a row of values, and then for each route a row for each charge and a row of
// totals.
pub const value_row = 0

pub fn first_charge_row(tariff: Tariff, route: Route) -> Int {
  match route {
    :local => value_row + 1
    :export => value_row + 1 + tariff.charges(:local).size + 1
  }
}

pub fn total_row(tariff: Tariff, route: Route) -> Int {
  first_charge_row(tariff, route) + tariff.charges(route).size
}

pub fn rows_per_block(tariff: Tariff) -> Int { total_row(tariff, :export) + 1 }

data Block {
  declared: Row = [Whole(0); width],
  exchange_rate: Row = [Whole(0); width],
  volume: Row = [Whole(0); width],
  strength: Row = [Whole(0); width],
  alcohol: Row = [Whole(0); width],
  months: Row = [Whole(0); width],
}

// Fills `out` with the results for up to `width` cases. Every lane gets numbers, even that of a
// case which can't be quoted, so the caller has to hold those back.
pub simd fn price_block(cases: [Case], tariff: Tariff, day: CalendarDay, edit out: [Row]) {
  require cases.size <= width, out.size == rows_per_block(tariff)

  block = load(cases, day)
  value = scale(block.declared, block.exchange_rate, value_divisor)
  out[value_row] = value
  for route in Route.all {
    rows_from = first_charge_row(tariff, route)
    rows_to = total_row(tariff, route) + 1
    apply_charges(tariff.charges(route), block, value, edit out[rows_from..rows_to])
  }
}

inline fn load(cases: [Case], day: CalendarDay) -> Block {
  require cases.size <= width

  var block = Block {}
  for lane, case in cases {
    strength = case.abv?.units else 0
    block.declared[lane] = case.value.units
    block.exchange_rate[lane] = case.exchange_rate.units
    block.volume[lane] = case.volume.units
    block.strength[lane] = strength
    block.alcohol[lane] = case.volume.units * strength
    block.months[lane] = max(Int(day) - case.arrived, 0) / 32 + 1
  }

  block
}

inline fn apply_charges(charges: [Charge], block: Block, value: Row, edit out: [Row]) {
  require out.size == charges.size + 1

  var total = [Whole(0); width]
  for at, charge in charges {
    rate = rates(charge, block)
    amount = match charge.kind {
      :duty => scale(block.alcohol, rate, duty_divisor)
      :tax => scale(lanes.add(value, total), rate, tax_divisor)
      :storage => scale(block.months, rate, count_divisor)
      :fee => scale([Whole(1); width], rate, count_divisor)
    }

    out[at] = amount
    total = lanes.add(total, amount)
  }

  out[charges.size] = total
}

// Lanes can't stop at their first band, so this goes backward and lets the first overwrite the
// rest.
inline fn rates(charge: Charge, block: Block) -> Row {
  var rate = [Whole(charge.top_rate.units); width]
  for band in reverse charge.bands {
    max_strength = band.up_to_abv?.units else Int.max_value()
    max_volume = band.up_to_litres?.units else Int.max_value()
    band_rate = Whole(band.rate.units)
    for lane in 0..width {
      is_within = (block.strength[lane] <= max_strength) & (block.volume[lane] <= max_volume)
      rate[lane] = if is_within { band_rate } else { rate[lane] }
    }
  }

  rate
}
