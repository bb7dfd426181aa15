// Exact arithmetic on whole numbers, in vectors.
//
// Vector units can't divide integers, or keep the top half of a 64-bit product. So floats estimate
// each quotient, and the bottom half of the product is then enough to correct it.
import masks

pub const width = 16

pub type Whole = Int where 0 <= it < 1 << 52

// One number for each of `width` cases.
pub type Row = [Whole; width]

// A result stops at `ceiling`, which stands for every number above `max_exact`.
pub const max_exact = 100_000_000_000_000
pub const ceiling = max_exact + 1

pub type Divisor = Int where it == 100 or it == 1_000_000 or it == 1_000_000_000

// Vectors can only turn floats into integers up to here, which in cents is over S$10 million.
const quick_limit = 1 << 30

// Returns `quantity * rate / divisor` in each lane, rounded to a whole number with halves going up.
pub inline fn scale(quantity: Row, rate: Row, divisor: Divisor) -> Row {
  claim is_scaled(result, quantity, rate, divisor, ceiling)

  scaled = scale_up_to(quantity, rate, divisor, quick_limit)
  is_quick = masks.bitmask_x16(lane => scaled[lane] == quick_limit) == 0
  if is_quick { scaled } else { scale_large(quantity, rate, divisor) }
}

pub spec fn is_scaled(scaled: Row, quantity: Row, rate: Row, divisor: Divisor, limit: Int) -> Bool {
  every lane in 0..width {
    scaled[lane] == min((quantity[lane] * rate[lane] + divisor / 2) / divisor, limit)
  }
}

simd fn scale_large(quantity: Row, rate: Row, divisor: Divisor) -> Row {
  claim is_scaled(result, quantity, rate, divisor, ceiling)

  scale_up_to(quantity, rate, divisor, ceiling)
}

type Limit = Int where it == quick_limit or it == ceiling

inline fn scale_up_to(quantity: Row, rate: Row, divisor: Divisor, limit: Limit) -> Row {
  claim is_scaled(result, quantity, rate, divisor, limit)

  var scaled = [Whole(0); width]
  for lane in 0..width {
    scaled[lane] = scale_lane(quantity[lane], rate[lane], divisor, limit)
  }

  scaled
}

inline fn scale_lane(quantity: Whole, rate: Whole, divisor: Divisor, limit: Limit) -> Whole {
  claim result == min((quantity * rate + divisor / 2) / divisor, limit)

  quotient = F64(quantity) * F64(rate) * (1.0 / F64(divisor))
  estimate = quotient.floor().to_int_clamped(0, limit)

  // Three roundings put the quotient off by under 0.04, so the answer is this or the next number.
  prove estimate * divisor - divisor / 2 <= quantity * rate
  prove estimate >= limit or quantity * rate < estimate * divisor + divisor + divisor / 2

  // The products may not fit in 64 bits, but their difference does.
  remainder = quantity *% rate -% estimate *% divisor
  min(estimate + Int(remainder >= divisor / 2), limit)
}

pub inline fn add(a: Row, b: Row) -> Row {
  claim every lane in 0..width { result[lane] == min(a[lane] + b[lane], ceiling) }

  var sum = [Whole(0); width]
  for lane in 0..width { sum[lane] = min(a[lane] + b[lane], ceiling) }
  sum
}
