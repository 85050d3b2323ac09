// Times a job's own work, or the disk's reads. A job's place in the ring doesn't show how slow it
// is on one core, where even the slowest job catches up while the others wait for their turn.

const much_slower = 5  // Times as long on each block.

// The clock counts whole microseconds, so it can't tell apart jobs that take less than this.
const least_slow_nanos = 1000

pub data Pace { nanos_per_block: Int }

// Compares two jobs. Each takes its own time on a block, and that of one read.
pub fn Pace.is_much_slower_than(self, other: Pace, disk: Pace) -> Bool {
  // A job that keeps up with the disk is never slow, however quick the other is.
  claim if other.nanos_per_block >= 0 and @nanos_per_block <= disk.nanos_per_block { not result }

  @nanos_per_block > least_slow_nanos
    and (@nanos_per_block + disk.nanos_per_block) / much_slower
      > other.nanos_per_block + disk.nanos_per_block
}
