// A long list of numbers that grows a block at a time. A List would double, and leave the memory of
// its smaller copies behind.

const block_size = 4096

pub type Blocks<T: Plain> { blocks: List<Box<[T; block_size]>> }

pub fn Blocks.new<T: Plain>() -> Blocks<T> { Blocks { blocks: [] } }

pub fn Blocks.grow_to<T: Plain>(edit self, size: Size, filler: T) {
  while @blocks.size * block_size < size { @blocks.push(Box.of([filler; block_size])) }
}

pub fn Blocks.scatter<T: Plain>(edit self, positions: [u32], numbers: [T]) {
  require numbers.size == positions.size

  edit blocks = @blocks[..]
  for at, position in positions {
    blocks[position / block_size][position % block_size] = numbers[at]
  }
}

pub spec fn Blocks.at<T: Plain>(self, position: u32) -> T? {
  (try @blocks.get(position / block_size))[position % block_size]
}

pub fn Blocks.gather<T: Plain>(self, positions: [u32]) -> List<T> {
  claim result.size == positions.size
  claim every at, position in positions { identical(@at(position), some(result[at])) }

  positions.map(position => @blocks[position / block_size][position % block_size])
}

// Positions mostly come in runs, so asking for a few keeps many cache lines on their way at once.
pub fn Blocks.prefetch<T: Plain>(self, positions: [u32]) {
  for at in 0..positions.size by 6 {
    @blocks[positions[at] / block_size].prefetch(positions[at] % block_size)
  }
}
