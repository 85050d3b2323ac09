// Times a job's visits in laps.

import ./pace { Pace }

// A job's recent pace is over about this many laps.
const recent_laps = 8

// A job that works in batches looks quick for a few blocks, so a lap with fewer shows little.
const convincing_blocks = 32

// Laps are short beside the scanner's patience, so one that a busy machine spoils moves nobody.
pub fn lap_length(patience: Duration) -> Duration { max(1ms, min(patience / 10, 100ms)) }

pub data Work { time: Duration = 0s, blocks: Size = 0 }

pub fn Work.pace(self) -> Pace { Pace { nanos_per_block: 1000 * @time.micros() / @blocks } }

pub fn Work.add_block(edit self, time: Duration) {
  @time += time
  @blocks += 1
}

fn Work.faded(self) -> Work {
  blocks = @blocks - @blocks / recent_laps
  Work { time: @time * blocks / @blocks, blocks }
}

// A job's visits between two comparisons with the others.
pub data Lap {
  length: Duration,  // As planned. It goes on until a visit ends.
  began: MonotonicTime,
  ended: MonotonicTime,
  work: Work = Work {},
  recent: Work = Work {},  // This lap's work, and what hasn't faded of the earlier ones'.
  stalls: Size = 0,        // The visits during which a much quicker job got no block.
}

// How much this lap counts against a job that was much slower than another.
pub fn Lap.penalty(self) -> Duration { max(@length, @work.time) }

// How much it counts for one that wasn't.
pub fn Lap.credit(self) -> Duration {
  @length * min(@work.blocks, convincing_blocks) / convincing_blocks
}

// A job on a core of its own that mostly waits for others holds nobody up, however slow it is.
pub fn Lap.was_bottleneck(self) -> Bool {
  2 * @work.time >= @ended - @began or @stalls == @work.blocks
}

pub type Stopwatch { lap: Lap, due: MonotonicTime }

// The first lap has just one block, since a quick job may then have a long wait.
pub fn Stopwatch.new(patience: Duration, now: MonotonicTime) -> Stopwatch {
  Stopwatch { lap: Lap { length: lap_length(patience), began: now, ended: now }, due: now }
}

// Adds a visit, and returns the lap if that ends it.
pub fn Stopwatch.add(edit self, start: MonotonicTime, end: MonotonicTime, is_stall: Bool) -> Lap? {
  @lap.ended = end
  @lap.work.add_block(end - start)
  @lap.recent.add_block(end - start)
  @lap.stalls += Int(is_stall)
  if end < @due { return none }
  @due = end + @lap.length
  next = Lap { length: @lap.length, began: end, ended: end, recent: @lap.recent.faded() }
  replace(edit @lap, next)
}
