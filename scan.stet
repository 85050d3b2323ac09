// A circular scan: a position that goes around the file, and a ring of buffers for the blocks just
// behind it. It knows where blocks are, and nothing about jobs.
//
//     left behind |<------- reach ------->| position
//     ... 11   12 | 13   14   15   16   17 | 18   19   20 ...     block
//                 | -5   -4   -3   -2   -1 |  0    1    2 ...     its lead
//
// Those blocks are the window. One that the scan skipped is read only if a job then asks for it.

import ./buffer { Buffer }
import ./stretch { Stretch }

pub type RingSize = Size where it >= 2

pub type Scan {
  pub readonly block_count: Size,
  pub readonly reach: Size,
  pub readonly position: Size,
  pub readonly ring: List<Buffer>,
  position_slot: Size,  // Where in the ring the block at `position` will go.
}
  claim @reach >= 1 and @ring.size == min(@reach + 1, @block_count)
  claim @position < max(@block_count, 1) and @position_slot < max(@ring.size, 1)

pub fn Scan.new(block_count: Size, ring_size: RingSize) -> Scan {
  // The window is one short of the ring, since the slowest job is probably still working on the
  // block before the one that it needs next.
  Scan {
    block_count,
    reach: ring_size - 1,
    position: 0,
    ring: List.filled_by(min(ring_size, block_count), _ => Buffer.new()),
    position_slot: 0,
  }
}

// How far the block is ahead of the position, which is negative for one in the window. A block that
// was left behind is almost a whole lap ahead.
pub fn Scan.lead(self, block: Size) -> Int {
  claim never panics

  ahead = @distance_to(block)
  if ahead > 0 and @block_count - ahead <= @reach { ahead - @block_count } else { ahead }
}

fn Scan.distance_to(self, block: Size) -> Size {
  if block >= @position { block - @position } else { block + (@block_count - @position) }
}

pub fn Scan.covers(self, block: Size) -> Bool { @lead(block) < 0 }

// Whether the block is in the window, and wasn't skipped.
pub fn Scan.has_read(self, block: Size) -> Bool {
  @covers(block) and @ring[@slot_of(block)].holds(block)
}

// Whether the block is in the older half of the window.
pub fn Scan.is_near_back(self, block: Size) -> Bool { -2 * @lead(block) > @reach }

// Whether the block is less than a window's length ahead.
pub fn Scan.is_near(self, block: Size) -> Bool { @lead(block) < @reach }

// Returns the blocks that fetching this one would leave behind the window.
pub fn Scan.stranded_by(self, block: Size) -> Stretch {
  require block < @block_count
  claim every other in 0..@block_count {
    result.has(other) == (@lead(other) <= @lead(block) - @reach)
  }

  lead = @lead(block)
  window = min(@reach, @block_count - 1)
  oldest = if @position >= window { @position - window } else { @position - window + @block_count }
  Stretch.new(oldest, if lead < 0 { 0 } else { max(lead + window + 1 - @reach, 0) }, @block_count)
}

// Goes straight to a block, and reads nothing on the way.
pub fn Scan.skip_to(edit self, block: Size) {
  require block < @block_count

  @position_slot = (@position_slot + @distance_to(block)) % @ring.size
  @position = block
}

// Returns the block just behind the position, if the ring has it.
pub fn Scan.latest_block(self) -> Size? {
  if @block_count == 0 { return none }
  block = (@position - 1).floor_mod(@block_count)
  if @ring[@slot_of(block)].holds(block) { block } else { none }
}

// Returns the block's place in the ring. If it isn't in the window, the scan moves just past it.
pub fn Scan.buffer_for(edit self, block: Size) -> edit Buffer {
  if not @covers(block) { @move_past(block) }
  @ring[@slot_of(block)]
}

fn Scan.move_past(edit self, block: Size) {
  require block < @block_count
  claim @block_count == 1 or @lead(block) == -1
  claim every other in 0..@block_count {
    if (old self).covers(other) and not (old self).covers(block) and @covers(other) {
      @slot_of(other) == (old self).slot_of(other)
    }
  }

  if block != @position { @skip_to(block) }
  @position = if block + 1 == @block_count { 0 } else { block + 1 }
  @position_slot = if @position_slot + 1 == @ring.size { 0 } else { @position_slot + 1 }
}

// For a block that's in the window.
fn Scan.slot_of(self, block: Size) -> Int {
  slot = @position_slot + @lead(block)
  if slot < 0 { slot + @ring.size } else { slot }
}

// Whether the block is in the window, and has been read. A file of one block has no window, but the
// ring keeps that block.
pub spec fn Scan.has(self, block: Int) -> Bool {
  0 <= block < @block_count
    and (@covers(block) or @block_count == 1)
    and @ring[@slot_of(block)].holds(block)
}

// Whether the scan has this block, and has lost none that's still in its window.
pub spec fn Scan.has_added(self, block: Int, before: Scan) -> Bool {
  @has(block) and every other in 0..@block_count {
    if before.has(other) and @covers(other) { @has(other) }
  }
}
