test "a sum of the largest amounts doesn't overflow" {
  (count, largest) = (summed_at_once + each(0, 1, 2), Cents((1 << 52) - 1))
  expect sum_of(List.filled(count, largest)) == i128(count) * largest
}
