// A disk whose reads take time, and jobs that compute, for a simulated clock or a real one.

import carousel { Request, Scanner, Settings, Summary }
import ../../file { Source }
import ../../riding { SharedScanner, ride, share }
import ./computing { Core }

pub data SlowDisk {
  block_count: Size,
  read_time: Duration,
  change: (Size, Duration)? = none,  // From this block on, a read takes this long instead.
}

pub data SlowFile { disk: SlowDisk, block_size: Size }

pub SlowFile is Source {
  fn size(self) -> Size { @disk.block_count * @block_size }

  fn read(edit self, offset: Size, edit _buffer: [u8]) {
    Core.compute_for(@disk.time_to_read(offset / @block_size))
  }
}

fn SlowDisk.time_to_read(self, block: Size) -> Duration {
  if @change is some((from, time)) and block >= from { time } else { @read_time }
}

// How long a job took, and the first block that it got once a laggard had been moved.
pub data Timing { time: Duration, moved_at: Size? }

pub data Timings { jobs: List<Timing>, summary: Summary }

pub fn Timings.moved_at(self) -> Size? { @jobs.filter_map(job => job.moved_at).min() }

pub fn SlowDisk.scans(self, settings: Settings) -> SharedScanner<SlowFile> {
  share(Scanner.new(SlowFile { disk: self, block_size: settings.block_size }, settings))
}

// Runs an ordinary job, whose pace is its own work on a block.
pub fn time_job(
  scans: port SharedScanner<SlowFile>,
  pace: Duration,
  start: MonotonicTime,
) -> Timing {
  var moved_at: Size? = none
  _ = ride(scans, Request { allowance: 1h }, block => {
    if moved_at is none and scans.summary().laggards_moved > 0 { moved_at = block.number }
    Core.compute_for(pace)
  })

  Timing { time: Clock.monotonic() - start, moved_at }
}
