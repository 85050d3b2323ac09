// Jobs under `ride` on a disk whose reads take time. Reads and visits both hold up the whole core.

import carousel { Request, Scanner, Settings, Summary }
import tasks
import ../file { Source }
import ../helpers { at }
import ../riding { SharedScanner, ride, share }

// Its blocks have one byte each.
data SlowDisk {
  block_count: Size,
  read_time: Duration,
  change: (Size, Duration)? = none,  // From this block on, a read takes this long instead.
}

SlowDisk is Source {
  fn size(self) -> Size { @block_count }

  fn read(edit self, offset: Size, edit _buffer: [u8]) {
    Core.compute_for(
      if @change is some((from, time)) and offset >= from { time } else { @read_time }
    )
  }
}

shared port Scans = SharedScanner<SlowDisk>

data Outcome {
  times: List<Duration>,  // How long each job took.
  summary: Summary,
  moved_at: Size?,  // The first block that a job got once a laggard had been moved.
}

port Core {
  compute_for(time: Duration)
}

// The simulator can only hold a core for whole milliseconds. So here time passes just by computing.
shared type BusyClock { elapsed: Duration = 0s }

BusyClock is Core {
  fn compute_for(edit self, time: Duration) { @elapsed += time }
}

BusyClock is Clock {
  fn now(self) -> Moment { Moment.from_ms(@elapsed.ms()) }

  fn monotonic(self) -> MonotonicTime { at(@elapsed) }

  fn monotonic_micros(self) -> Int { @elapsed.micros() }
}

with Clock, Core = BusyClock {}

// Runs an ordinary job for each pace, which is its own work on a block.
fn run(disk: SlowDisk, paces: [Duration], settings: Settings = Settings {}) -> Outcome {
  with Scans = share(Scanner.new(disk, Settings { ..settings, block_size: 1 })) {
    start = Clock.monotonic()
    trips = tasks.map(paces, pace => {
      var moved_at: Size? = none
      _ = ride(Scans, Request { allowance: 1h }, block => {
        if moved_at is none and Scans.summary().laggards_moved > 0 { moved_at = block.number }
        Core.compute_for(pace)
      })

      (Clock.monotonic() - start, moved_at)
    })

    Outcome {
      times: trips.map(trip => trip.0),
      summary: Scans.summary(),
      moved_at: trips.filter_map(trip => trip.1).min(),
    }
  }
}

fn is_one_pass(disk: SlowDisk, paces: [Duration]) -> Bool {
  summary = run(disk, paces).summary
  summary.laggards_moved == 0 and summary.disk_reads == disk.block_count
}

test "two jobs that are far quicker than the disk share one pass" {
  expect is_one_pass(
    SlowDisk { block_count: 30_000, read_time: 130us },
    each([3us, 30us], [30us, 3us]),
  )
}

test "so do ten" {
  paces = List.filled(8, 3us) + List.filled(2, 45us)
  expect is_one_pass(SlowDisk { block_count: 12_000, read_time: 330us }, paces)
}

test "a job that takes four times as long with the read stays" {
  expect is_one_pass(SlowDisk { block_count: 1000, read_time: 1ms }, each([0ms, 3ms], [3ms, 0ms]))
}

test "one that takes more than five times as long with the read is moved" {
  (block_count, read_time, quick, slow, limit) =
    each((1000, 1ms, 0ms, 6ms, 4.5s), (3000, 130us, 3us, 2ms, 3s), (200_000, 0us, 3us, 30us, 3.5s))

  outcome = run(SlowDisk { block_count, read_time }, [quick, slow])
  expect outcome.summary.laggards_moved > 0 and outcome.times[0] <= limit
}

test "a job is moved only once the disk has sped up" {
  disk = SlowDisk { block_count: 60_000, read_time: 130us, change: (10_000, 0us) }
  outcome = run(disk, [3us, 100us])
  expect outcome.moved_at is some(block) and block >= 10_000
  expect outcome.times[0] <= 6s and outcome.summary.disk_reads <= 110_000
}
