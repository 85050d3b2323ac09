// A run of blocks that may wrap around the end of the file, and a quick search for the jobs in one.

import cpu/simd512

// Stands in a list of blocks where there's none. It's in no stretch.
pub const no_block = Int.max_value()

const batch_size = 16

// The blocks first..end, and then 0..wrapped_end.
pub type Stretch { first: Size, end: Size, wrapped_end: Size }

pub fn Stretch.new(first: Size, size: Size, block_count: Size) -> Stretch {
  require first <= block_count, size <= block_count
  claim every block in 0..block_count {
    result.has(block) == (first <= block < first + size or block + block_count < first + size)
  }

  end = min(first + size, block_count)
  Stretch { first, end, wrapped_end: first + size - end }
}

// This has no branches, so that a search can test many blocks at once.
pub inline fn Stretch.has(self, block: Int) -> Bool {
  ((@first <= block) & (block < @end)) | (block < @wrapped_end)
}

// Returns the position of the first of these blocks that's in the stretch, and that `accept` takes.
pub simd fn Stretch.find(self, blocks: [Int], accept: fn(Size) -> Bool) -> Size? {
  claim if result is some(at) { at < blocks.size and @has(blocks[at]) and accept(at) }
  claim every at in 0..(result else blocks.size) { not (@has(blocks[at]) and accept(at)) }

  simd512.enable()
  var start: Size = 0
  while start + batch_size <= blocks.size {
    invariant every at in 0..start { not (@has(blocks[at]) and accept(at)) }

    var found: u32 = 0
    for k in 0..batch_size {
      found |= if @has(blocks[start + k]) { u32(1) << k } else { 0 }
    }

    while found != 0 {
      invariant found < 1 << batch_size
      invariant every k in 0..batch_size {
        if has_bit32(found, k) {
          @has(blocks[start + k])
        } else {
          not (@has(blocks[start + k]) and accept(start + k))
        }
      }

      at = start + found.trailing_zeros()
      if accept(at) { return at }
      found &= found - 1
    }

    start += batch_size
  }

  for at in start..blocks.size {
    if @has(blocks[at]) and accept(at) { return at }
  }

  none
}
