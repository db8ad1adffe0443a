// The positions in 0..size that weren't rejected, which can be looked up by their rank. This takes
// little more than a bit for each position, and nothing for those after the last rejected one.
import bitset { BitSet }

const block_size = 256

pub type Survivors {
  pub readonly size: Int,
  pub readonly rejected: BitSet,
  pub readonly count: Int,
  // How many survive before each block. Nothing is rejected from the start of the last one on.
  before_block: List<Int>,
}

pub fn Survivors.new(size: Int, take rejected: BitSet) -> Survivors {
  require size >= 0
  require (rejected.last() else -1) < size

  blocks = ((rejected.last() else -1) + 1).ceil_div(block_size)
  var before_block: List<Int> = [0], kept = 0
  for block in 0..blocks {
    for position in block * block_size..(block + 1) * block_size {
      if not rejected.has(position) { kept += 1 }
    }

    before_block.push(kept)
  }

  Survivors { size, rejected, count: size - (blocks * block_size - kept), before_block }
}

// Returns the survivor that has `rank` others before it.
pub fn Survivors.position(self, rank: Int) -> Int {
  require 0 <= rank < @count

  block = @before_block.partition_point(before => before <= rank) - 1
  var position = block * block_size, to_skip = rank - @before_block[block]
  if block == @before_block.size - 1 { return position + to_skip }

  while to_skip > 0 or @rejected.has(position) {
    if not @rejected.has(position) { to_skip -= 1 }
    position += 1
  }

  position
}
