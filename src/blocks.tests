test "numbers read back from either side of a block's end" {
  var numbers = Blocks.new<u16>()
  numbers.grow_to(block_size + 1, 7)
  numbers.scatter([block_size, 0, block_size - 1], [1, 2, 3])
  expect numbers.gather([0, 1, block_size - 1, block_size]) == [2, 7, 3, 1]
}
