// Works out the charges for a block of cases at once, with one case in each vector lane. Every
// number here is a whole number of its type's smallest unit, and every result is in cents.
import ./cases { CalendarDay, Case }
import ./lanes { Row, Whole, ceiling, max_exact, scale, width }
import ./rules
import ./tariff { Band, Charge, Tariff }

// What each product is divided by to give cents.
const value_divisor = 1_000_000_000  // thousandths of a currency * hundred-millionths of a dollar
const duty_divisor = 1_000_000_000   // ten-millionths of a litre * ten-thousandths of a dollar
const tax_divisor = 1_000_000        // cents * ten-thousandths of a percent
const count_divisor = 100            // months or cases * ten-thousandths of a dollar

// The numbers of some cases, on the day of the quote.
data Block {
  cases: ProofOnly<List<Case>>,
  day: ProofOnly<CalendarDay>,
  declared: Row = [Whole(0); width],
  exchange_rate: Row = [Whole(0); width],
  volume: Row = [Whole(0); width],
  strength: Row = [Whole(0); width],
  alcohol: Row = [Whole(0); width],
  months: Row = [Whole(0); width],
}

// Gives each route a row of values, a row for each charge and a row of totals. Every lane gets
// numbers, even that of a case which can't be quoted, so the caller has to hold those back.
pub simd fn price_block(
  cases: [Case],
  tariff: Tariff,
  day: CalendarDay,
  edit local: [Row],
  edit export: [Row],
) {
  require cases.size <= width
  require local.size == tariff.charges(:local).size + 2
  require export.size == tariff.charges(:export).size + 2
  claim is_priced(local, cases, tariff.charges(:local), day)
  claim is_priced(export, cases, tariff.charges(:export), day)

  block = load(cases, day)
  value = values(block)
  apply_charges(tariff.charges(:local), block, value, edit local)
  apply_charges(tariff.charges(:export), block, value, edit export)
}

// The rows tell which cases are in range, and have the exact amounts for those.
pub spec fn is_priced(rows: [Row], cases: [Case], charges: [Charge], day: CalendarDay) -> Bool {
  if cases.size > width or rows.size != charges.size + 2 { return false }
  every lane, case in cases {
    if rules.is_in_range(case, charges, day) {
      every column, row in rows { row[lane] == rules.amount(case, charges, day, column) }
    } else {
      rows[0][lane] + rows[rows.size - 1][lane] > max_exact
    }
  }
}

spec fn Block.has_case(self, lane: Int, case: Case) -> Bool {
  0 <= lane < width
    and @declared[lane] == case.value.units
    and @exchange_rate[lane] == case.exchange_rate.units
    and @volume[lane] == case.volume.units
    and @strength[lane] == (case.abv?.units else 0)
    and @alcohol[lane] == rules.alcohol(case)
    and @months[lane] == rules.months_begun(case.arrived, @day)
}

spec fn Block.is_loaded(self) -> Bool {
  @cases.size <= width and every lane, case in @cases { @has_case(lane, case) }
}

inline fn load(cases: [Case], day: CalendarDay) -> Block {
  require cases.size <= width
  claim result.is_loaded() and result.cases == cases and result.day == day

  var block = Block { cases: proof_only(cases), day: proof_only(day) }
  for lane, case in cases {
    strength = case.abv?.units else 0
    block.declared[lane] = case.value.units
    block.exchange_rate[lane] = case.exchange_rate.units
    block.volume[lane] = case.volume.units
    block.strength[lane] = strength
    block.alcohol[lane] = case.volume.units * strength
    block.months[lane] = max(Int(day) - case.arrived + 32, 0) / 32
  }

  block
}

spec fn Block.has_values(self, value: Row) -> Bool {
  @cases.size <= width
    and every lane, case in @cases { value[lane] == min(rules.value(case), ceiling) }
}

inline fn values(block: Block) -> Row {
  proved require block.is_loaded()
  claim block.has_values(result)

  scale(block.declared, block.exchange_rate, value_divisor)
}

inline fn apply_charges(charges: [Charge], block: Block, value: Row, edit out: [Row]) {
  require out.size == charges.size + 2
  proved require block.is_loaded() and block.has_values(value)
  claim is_priced(out, block.cases, charges, block.day)

  var total = [Whole(0); width]
  for at, charge in charges {
    // No charge is negative, so a case that has gone out of range stays there.
    invariant every lane, case in block.cases {
      exact = rules.total(case, charges, block.day, at)
      if rules.value(case) + exact <= max_exact {
        total[lane] == exact and every column in 1..=at {
          out[column][lane] == rules.amount(case, charges, block.day, column)
        }
      } else {
        value[lane] + total[lane] > max_exact
      }
    }

    amount = amounts(charge, block, lanes.add(value, total))
    out[at + 1] = amount
    total = lanes.add(total, amount)
  }

  out[0] = value
  out[charges.size + 1] = total
}

inline fn amounts(charge: Charge, block: Block, taxed: Row) -> Row {
  proved require block.is_loaded()
  claim every lane, case in block.cases {
    result[lane] == min(rules.line(case, charge, block.day, taxed[lane]), ceiling)
  }

  rate = rates(charge, block)
  match charge.kind {
    :duty => scale(block.alcohol, rate, duty_divisor)
    :tax => scale(taxed, rate, tax_divisor)
    :storage => scale(block.months, rate, count_divisor)
    :fee => scale([Whole(1); width], rate, count_divisor)
  }
}

// Lanes can't stop at their first band, so this goes backward and lets the first overwrite the
// rest.
inline fn rates(charge: Charge, block: Block) -> Row {
  proved require block.is_loaded()
  claim every lane, case in block.cases { result[lane] == rules.rate(case, charge, 0) }

  var rate = [Whole(charge.top_rate.units); width]
  for band in reverse charge.bands { rate = with_band(rate, band, block) }

  rate
}

inline fn with_band(others: Row, band: Band, block: Block) -> Row {
  proved require block.is_loaded()
  claim every lane, case in block.cases {
    result[lane] == if rules.is_within(case, band) { band.rate.units } else { others[lane] }
  }

  max_strength = band.up_to_abv?.units else Int.max_value()
  max_volume = band.up_to_litres?.units else Int.max_value()
  band_rate = Whole(band.rate.units)
  var rate = [Whole(0); width]
  for lane in 0..width {
    is_within = (block.strength[lane] <= max_strength) & (block.volume[lane] <= max_volume)
    rate[lane] = if is_within { band_rate } else { others[lane] }
  }

  rate
}
