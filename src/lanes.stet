// Exact arithmetic on whole numbers, in vectors of floats.
//
// Vector units can't divide integers, and AVX2 can't multiply 64-bit ones. A float holds every
// whole number below 2^53, and a fused multiply-add recovers what a product rounds away, so floats
// can do both jobs without losing a cent.

pub const width = 16

// One number for each of `width` cases.
pub type Row = [F64; width]

// The largest result that `scale` promises to get right.
pub const max_exact = 100_000_000_000_000

// Returns `quantity * rate / divisor` in each lane, rounded to a whole number with halves going up.
// The inputs have to be whole numbers from 0 to 2^53, and the divisor even, from 2 to 2^32. A
// result above `max_exact` may be inexact, but is still above it.
pub inline fn scale(quantity: Row, rate: Row, divisor: F64) -> Row {
  reciprocal = 1.0 / divisor
  var scaled = [0.0; width]
  for lane in 0..width {
    // The exact product is high + low.
    high = quantity[lane] * rate[lane]
    low = quantity[lane].mul_add(rate[lane], -high)

    // Three roundings put the quotient off by under 0.04, so the answer is this or the next number.
    estimate = (high * reciprocal).floor()

    // This is a small whole number, so neither step rounds it.
    past_half = (estimate + 0.5).mul_add(-divisor, high) + low
    scaled[lane] = estimate + if past_half >= 0.0 { 1.0 } else { 0.0 }
  }

  scaled
}

// This is exact if each sum is below 2^53.
pub inline fn add(a: Row, b: Row) -> Row {
  var sum = [0.0; width]
  for lane in 0..width { sum[lane] = a[lane] + b[lane] }
  sum
}

// This is exact if each product is below 2^53.
pub inline fn multiply(a: Row, b: Row) -> Row {
  var product = [0.0; width]
  for lane in 0..width { product[lane] = a[lane] * b[lane] }
  product
}

// Converts a whole number below 2^52. AVX2 has no instruction for that, but adding 2^52 leaves
// the number in the float's low bits.
pub inline fn to_int(whole: F64) -> Int { Int((whole + F64(1 << 52)).bits() & ((1 << 52) - 1)) }
