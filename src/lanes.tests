import random

const divisors = [100, 1_000_000, 1_000_000_000]

fn scale_one(quantity: Whole, rate: Whole, divisor: Divisor) -> Int {
  scale([quantity; width], [rate; width], divisor)[0]
}

fn matches_integers(quantity: Int, rate: Int, divisor: Int) -> Bool {
  exact = (i128(quantity) * rate + divisor / 2) / divisor
  scale_one(quantity, rate, divisor) == Int(min(exact, ceiling))
}

test "a half rounds up, and less rounds down" {
  expect scale_one(0, 0, 100) == 0
  expect scale_one(1, 49, 100) == 0
  expect scale_one(1, 50, 100) == 1
  expect scale_one(1, 250, 100) == 3
}

test "scaling matches integer arithmetic" (quantity: Whole, rate: Whole) {
  for divisor in divisors { expect matches_integers(quantity, rate, divisor) }
}

test "products of every size round the right way on and beside a half" (seed: u64) {
  var rng = random.new(seed)
  for divisor in divisors {
    for bits in 0..23 {
      // The rate leaves a remainder of 1, so the product leaves the same one as the quantity.
      rate = rng.below(1 << rng.below(23)) * divisor + 1
      on_half = rng.below(1 << bits) * divisor + divisor / 2
      for quantity in on_half - 1..=on_half + 1 { expect matches_integers(quantity, rate, divisor) }
    }
  }
}

test "results are exact right up to each limit" {
  divisor = each(divisors)
  rate = divisor + each(-1, 0, 1)
  at_limit = Int(i128(each(quick_limit, max_exact)) * divisor / rate)
  expect matches_integers(at_limit + each(-3..4), rate, divisor)
}
