// Runs jobs on a disk whose reads take time, on a real clock. tests/slow_disk.tests has the same
// cases on one core, but there a job keeps the core until it waits.

import carousel { Request, Scanner, Summary }
import cores
import tasks
import ../file { Source }
import ../riding { SharedScanner }

const block_size = 64 << 10

data SlowDisk {
  block_count: Size,
  read_time: Duration,
  instant_from: Size? = none,  // From this block on, a read takes no time.
}

SlowDisk is Source {
  fn size(self) -> Size { @block_count * block_size }

  fn read(edit self, offset: Size, edit _buffer: [u8]) {
    if offset / block_size < (@instant_from else @block_count) { compute_for(@read_time) }
  }
}

locked port Scans = SharedScanner<SlowDisk>

type Mode = one_core | several_cores

data Outcome {
  first_time: Duration,  // How long the first job took.
  summary: Summary,
  moved_at: Size?,  // The first block that it got once a laggard had been moved.
}

fn compute_for(time: Duration) {
  end = Clock.monotonic() + time
  while Clock.monotonic() < end {}
}

fn run_job(pace: Duration) -> (Duration, Size?) {
  start = Clock.monotonic()
  var moved_at: Size? = none
  _ = riding.ride(Scans, Request { allowance: 1h }, block => {
    if moved_at is none and Scans.summary().laggards_moved > 0 { moved_at = block.number }
    compute_for(pace)
  })

  (Clock.monotonic() - start, moved_at)
}

// Runs an ordinary job for each pace, which is its own work on a block.
fn run(disk: SlowDisk, paces: [Duration], mode: Mode) -> Outcome {
  with Scans = riding.share(Scanner.new(disk)) {
    trips = if mode is :one_core { tasks.map(paces, run_job) } else { cores.map(paces, run_job) }
    (first_time, moved_at) = trips[0]
    Console.print("{mode}: reads of {disk.read_time}, and jobs of {paces}")
    Console.print("the first took {first_time}\n{Scans.summary()}\n")
    Outcome { first_time, summary: Scans.summary(), moved_at }
  }
}

// On several cores, a job whose thread starts late costs a read for each block that it missed.
fn check_together(disk: SlowDisk, paces: [Duration], mode: Mode = :one_core) {
  summary = run(disk, paces, mode).summary
  if summary.laggards_moved > 0 { panic("they were split up") }
  if mode is :one_core and summary.disk_reads != disk.block_count { panic("it wasn't one pass") }
}

fn check_moved(disk: SlowDisk, paces: [Duration], limit: Duration, mode: Mode) {
  outcome = run(disk, paces, mode)
  if outcome.summary.laggards_moved == 0 { panic("the slow job wasn't moved") }
  if outcome.first_time > limit { panic("the quick job was held back") }
}

fn check_disk_that_speeds_up(mode: Mode) {
  disk = SlowDisk { block_count: 60_000, read_time: 130us, instant_from: 10_000 }
  outcome = run(disk, [3us, 100us], mode)
  moved_at = outcome.moved_at else panic("the slow job wasn't moved")
  if moved_at < 10_000 { panic("it was moved while the disk was slow") }
  if outcome.first_time > 6s or outcome.summary.disk_reads > 110_000 { panic("it was moved late") }
}

fn main() {
  for paces in [[3us, 30us], [30us, 3us]] {
    check_together(SlowDisk { block_count: 30_000, read_time: 130us }, paces)
  }

  ten = List.filled(8, 3us) + List.filled(2, 45us)
  check_together(SlowDisk { block_count: 12_000, read_time: 330us }, ten)
  for paces in [[0ms, 3ms], [3ms, 0ms]] {
    check_together(SlowDisk { block_count: 1000, read_time: 1ms }, paces)
  }

  for mode in Mode.all {
    check_together(SlowDisk { block_count: 100_000, read_time: 130us }, [3us, 30us], mode)
    check_together(SlowDisk { block_count: 30_000, read_time: 130us }, [3us, 120us], mode)
    check_moved(SlowDisk { block_count: 1000, read_time: 1ms }, [0ms, 6ms], 4.5s, mode)
    check_moved(SlowDisk { block_count: 3000, read_time: 130us }, [3us, 2ms], 3s, mode)
    check_moved(SlowDisk { block_count: 200_000, read_time: 0us }, [3us, 30us], 3.5s, mode)
    check_disk_that_speeds_up(mode)
  }
}
