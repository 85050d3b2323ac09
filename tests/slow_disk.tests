// Jobs under `ride` on a disk whose reads take time. Reads and visits both hold up the whole core.

import carousel { Settings }
import random
import tasks
import ../riding { SharedScanner }
import ./helpers/common { at }
import ./helpers/computing { Core }
import ./helpers/slow_disk { SlowDisk, SlowFile, Timings, time_job }

shared port Scans = SharedScanner<SlowFile>

type Count = Int where 1 <= it <= 8
type RingSize = Int where 2 <= it <= 32

// The simulator can only hold a core for whole milliseconds. So here time passes just by computing.
shared type BusyClock { elapsed: Duration = 0s }

BusyClock is Core {
  fn compute_for(edit self, time: Duration) { @elapsed += time }
}

BusyClock is Clock {
  fn now(self) -> Moment { Moment.from_ms(@elapsed.ms()) }

  fn monotonic(self) -> MonotonicTime { at(@elapsed) }

  fn monotonic_micros(self) -> Int { @elapsed.micros() }
}

with Clock, Core = BusyClock {}

fn run(disk: SlowDisk, paces: [Duration], settings: Settings = Settings {}) -> Timings {
  with Scans = disk.scans(Settings { ..settings, block_size: 1 }) {
    start = Clock.monotonic()
    jobs = tasks.map(paces, pace => time_job(Scans, pace, start))
    Timings { jobs, summary: Scans.summary() }
  }
}

fn is_one_pass(disk: SlowDisk, paces: [Duration], settings: Settings = Settings {}) -> Bool {
  summary = run(disk, paces, settings).summary
  summary.laggards_moved == 0 and summary.disk_reads == disk.block_count
}

test "two jobs that are far quicker than the disk share one pass" {
  expect is_one_pass(
    SlowDisk { block_count: 30_000, read_time: 130us },
    each([3us, 30us], [30us, 3us]),
  )
}

test "ten jobs that are far quicker than the disk share one pass" {
  paces = List.filled(8, 3us) + List.filled(2, 45us)
  expect is_one_pass(SlowDisk { block_count: 12_000, read_time: 330us }, paces)
}

test "a job that takes four times as long with the read stays" {
  expect is_one_pass(SlowDisk { block_count: 1000, read_time: 1ms }, each([0ms, 3ms], [3ms, 0ms]))
}

test "a job that takes more than five times as long with the read is moved" {
  (block_count, read_time, quick, slow, limit) =
    each((1000, 1ms, 0ms, 6ms, 4.5s), (3000, 130us, 3us, 2ms, 3s), (200_000, 0us, 3us, 30us, 3.5s))

  outcome = run(SlowDisk { block_count, read_time }, [quick, slow])
  expect outcome.summary.laggards_moved > 0 and outcome.jobs[0].time <= limit
}

test "a job is moved only once the disk has sped up" {
  disk = SlowDisk { block_count: 60_000, read_time: 130us, change: (10_000, 0us) }
  outcome = run(disk, [3us, 100us])
  expect outcome.moved_at() is some(block) and block >= 10_000
  expect outcome.jobs[0].time <= 6s and outcome.summary.disk_reads <= 110_000
}

// From 100 µs to about 3 ms, with as many short times as long ones.
fn draw_time(edit rng: random.Rng) -> Duration {
  (100 + rng.below(100)) * (1 << rng.below(5)) * 1us
}

test "jobs that are each quicker than a read are never split up" (
  other_count: Count,
  ring_size: RingSize,
  seed: u64,
) {
  var rng = random.new(seed)
  (first_read, later_read) = (draw_time(edit rng), draw_time(edit rng))
  (first_count, later_count) = (rng.below(1s / first_read), 2s / later_read)
  longest = min(first_read, later_read) - 1us
  var paces = List.filled_by(other_count, _ => longest / (1 << rng.below(8))) + [longest]
  rng.shuffle(edit paces)
  disk = SlowDisk {
    block_count: first_count + later_count,
    read_time: first_read,
    change: (first_count, later_read),
  }

  expect is_one_pass(disk, paces, Settings { ring_size })
}

test "jobs aren't split up by a disk that was quick for less than the patience" (seed: u64) {
  var rng = random.new(seed)
  read_time = draw_time(edit rng)
  (pace, patience) = (read_time - 1us, each(200ms, 1s))
  quick_count = rng.below(patience * 7 / 10 / pace)
  disk = SlowDisk {
    block_count: quick_count + patience / read_time,
    read_time: 0s,
    change: (quick_count, read_time),
  }

  expect is_one_pass(disk, [0s, pace], Settings { patience })
}

test "a job is moved just if it takes more than five times as long, with the read" (
  is_first: Bool,
  seed: u64,
) {
  var rng = random.new(seed)
  (read_time, quick) = (rng.below(3) * draw_time(edit rng), draw_time(edit rng) / 4)
  tenths = each(11, 30, 48, 52, 100)
  slow = (quick + read_time) * tenths / 10 - read_time

  // In a test a job keeps the core until it waits, so the file needs a few rings' worth to spare.
  disk = SlowDisk { block_count: 2s / (slow + read_time) + 64, read_time }
  outcome = run(disk, if is_first { [slow, quick] } else { [quick, slow] })
  expect (outcome.summary.laggards_moved > 0) == (tenths > 50)
}

test "a much slower job is soon moved, however slow the disk was before" (seed: u64) {
  var rng = random.new(seed)
  (slow, earlier_read) = (draw_time(edit rng), each(4ms, 100ms, 5s))
  slow_count = 1 + rng.below(500)
  disk = SlowDisk {
    block_count: slow_count + 2s / slow,
    read_time: earlier_read,
    change: (slow_count, 0s),
  }

  expect run(disk, [0s, slow]).moved_at() is some(block)
    and 900ms <= (block - slow_count) * slow <= 1400ms
}
