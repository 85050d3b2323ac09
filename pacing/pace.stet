// The rule for slow jobs: one that stays much slower than an ordinary leader is a laggard, however
// often it catches up. A job's place in the ring doesn't show that on one core, where even the
// slowest catches up while the others wait for their turn. So under `ride`:
//
// 1. pacer.stet times each job's visits, in the laps of stopwatch.stet, and read_timer.stet times
//    the disk's reads.
// 2. standings.stet compares each lap with the quickest jobs', and finds which jobs are slow.
// 3. pacer.stet has a slow job give way on its core, and tells the traffic each job's `Rating`.
// 4. A leader moves a job that it has outpaced, without waiting for it (traffic/laggards.stet).
//
// This file has the comparisons that they share.

const much_slower = 5  // Times as long on each block.

// The clock counts whole microseconds, so it can't tell apart jobs that take less than this.
const least_slow_nanos = 1000

pub data Pace { nanos_per_block: Int }

// Compares two jobs. Each takes its own time on a block, and that of one read.
pub fn Pace.is_much_slower_than(self, other: Pace, disk: Pace) -> Bool {
  // A job that keeps up with the disk is never slow, however quick the other is.
  claim if other.nanos_per_block >= 0 and @nanos_per_block <= disk.nanos_per_block { not result }

  @nanos_per_block > least_slow_nanos
    and (@nanos_per_block + disk.nanos_per_block) / much_slower
      > other.nanos_per_block + disk.nanos_per_block
}

// What the traffic knows of a job's speed. In the caller's own loop, it stays as it starts.
pub data Rating {
  pace: Pace? = none,
  is_slow_bottleneck: Bool = false,  // Whether it's slow, and its last lap held the others up.
}

// Such a job is a persistent laggard to this leader.
pub fn Rating.is_outpaced_by(self, leader: Pace?, disk: Pace) -> Bool {
  @is_slow_bottleneck
    and @pace is some(own)
    and leader is some(quicker)
    and own.is_much_slower_than(quicker, disk)
}
