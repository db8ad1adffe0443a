// The positions in 0..size that weren't rejected, which can be looked up by their rank. This takes
// little more than a bit for each position, and nothing for those after the last rejected one.
import bitset { BitSet }

const block_size = 256

// How many of the positions in 0..end weren't rejected.
pub spec fn kept_before(rejected: BitSet, end: Int) -> Int {
  claim 0 <= result <= max(end, 0)

  if end <= 0 {
    0
  } else {
    kept_before(rejected, end - 1) + Int(not rejected.has(end - 1))
  }
}

pub type Survivors {
  pub readonly size: Int,
  pub readonly rejected: BitSet,
  pub readonly count: Int,
  // How many survive before each block.
  before_block: List<Int>,
}
  claim @size >= 0 and @count == kept_before(@rejected, @size)
  claim @before_block.size > 0
  claim every block, before in @before_block {
    before == kept_before(@rejected, block * block_size)
  }

  // Nothing is rejected from the start of the last block on.
  claim every at: Int {
    if @rejected.has(at) { at < (@before_block.size - 1) * block_size }
  }

pub fn Survivors.new(size: Int, take rejected: BitSet) -> Survivors {
  require size >= 0
  require (rejected.last() else -1) < size
  claim result.size == size and identical(result.rejected, old rejected)

  end = (rejected.last() else -1) + 1
  blocks = end.ceil_div(block_size)
  var before_block: List<Int> = [0], kept = 0
  for block in 0..blocks {
    invariant before_block.size == block + 1 and kept == kept_before(rejected, block * block_size)
    invariant every at, before in before_block { before == kept_before(rejected, at * block_size) }

    for position in block * block_size..(block + 1) * block_size {
      invariant kept == kept_before(rejected, position)

      if not rejected.has(position) { kept += 1 }
    }

    before_block.push(kept)
  }

  proof all_kept_between(rejected, end, size)
  proof all_kept_between(rejected, end, blocks * block_size)
  Survivors { size, rejected, count: size - (blocks * block_size - kept), before_block }
}

pub spec fn Survivors.rank_of(self, position: Int) -> Int {
  if 0 <= position < @size { kept_before(@rejected, position) } else { 0 }
}

// Returns the survivor that has `rank` others before it.
pub fn Survivors.position(self, rank: Int) -> Int {
  require 0 <= rank < @count
  claim 0 <= result < @size and not @rejected.has(result)
  claim kept_before(@rejected, result) == rank

  block = @before_block.partition_point(before => before <= rank) - 1
  var position = block * block_size, to_skip = rank - @before_block[block]
  if block == @before_block.size - 1 {
    position += to_skip
  } else {
    while to_skip > 0 or @rejected.has(position) {
      invariant position >= 0
        and to_skip >= 0
        and kept_before(@rejected, position) + to_skip == rank

      if not @rejected.has(position) { to_skip -= 1 }
      position += 1
    }
  }

  position
}

proof fn all_kept_between(rejected: BitSet, start: Int, end: Int) {
  require 0 <= start <= end, every at in start..end { not rejected.has(at) }
  claim kept_before(rejected, end) == kept_before(rejected, start) + end - start
  decreases end - start

  if start < end { all_kept_between(rejected, start, end - 1) }
}

// A later position has a higher rank than any survivor before it. So each survivor has its own
// rank, which is below the count.
pub proof fn ranks_rise(rejected: BitSet, a: Int, b: Int) {
  claim if a <= b { kept_before(rejected, a) <= kept_before(rejected, b) }
  claim if 0 <= a < b and not rejected.has(a) {
    kept_before(rejected, a) < kept_before(rejected, b)
  }

  decreases b - a

  if a < b { ranks_rise(rejected, a, b - 1) }
}
