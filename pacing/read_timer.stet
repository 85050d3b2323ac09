// Times the disk's reads, since a read counts in each job's time for a block.

import ../buffer { Buffer }
import ../carousel { Answer, Job, Scanner, UnknownJob }
import ../file { Source }
import ./pace { Pace }
import ./stopwatch { Work, lap_length }

// The disk goes by its last lap alone, so a change in its speed shows well within the patience.
pub type ReadTimer { lap_length: Duration, lap: Work, due: MonotonicTime }

// The first lap has just one read.
pub fn ReadTimer.new(patience: Duration) -> ReadTimer {
  ReadTimer { lap_length: lap_length(patience), lap: Work {}, due: MonotonicTime.distant_past() }
}

// Asks for a job's next block, and times the read if that takes one.
pub inline fn ReadTimer.ask<F: Source>(
  edit self,
  edit scanner: Scanner<F>,
  job: Job,
  edit brought: Buffer?,
) -> Answer fails UnknownJob | F.Failure uses Clock {
  var began: MonotonicTime? = none
  answer = scanner.next_using(
    job,
    now: () => Clock.monotonic(),
    before_read: () => { began = Clock.monotonic() },
    edit brought,
  )

  if began is some(start) and @add_read(start, Clock.monotonic()) is some(disk_pace) {
    scanner.set_disk_pace(disk_pace)
  }

  answer
}

// Returns the average of the lap's reads, if this one ends it.
fn ReadTimer.add_read(edit self, start: MonotonicTime, end: MonotonicTime) -> Pace? {
  @lap.add_block(end - start)
  if end < @due { return none }
  @due = end + @lap_length
  replace(edit @lap, Work {}).pace()
}
