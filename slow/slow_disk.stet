// Runs jobs on a disk whose reads take time, on a real clock. tests/slow_disk.tests has the same
// cases on one core, but there a job keeps the core until it waits.

import carousel { Settings }
import ../riding { SharedScanner }
import ../tests/helpers/jobs { Placement }
import ../tests/helpers/slow_disk { SlowDisk, SlowFile, Timings, time_job }

locked port Scans = SharedScanner<SlowFile>

fn run(disk: SlowDisk, paces: [Duration], placement: Placement) -> Timings {
  with Scans = disk.scans(Settings {}) {
    jobs = placement.map(paces, pace => time_job(Scans, pace, Clock.monotonic()))
    Console.print("{placement}: reads of {disk.read_time}, and jobs of {paces}")
    Console.print("the first took {jobs[0].time}\n{Scans.summary()}\n")
    Timings { jobs, summary: Scans.summary() }
  }
}

// On several cores, a job whose thread starts late costs a read for each block that it missed.
fn check_together(disk: SlowDisk, paces: [Duration], placement: Placement = :one_core) {
  summary = run(disk, paces, placement).summary
  if summary.laggards_moved > 0 { panic("they were split up") }
  if placement is :one_core and summary.disk_reads != disk.block_count {
    panic("it wasn't one pass")
  }
}

fn check_moved(disk: SlowDisk, paces: [Duration], limit: Duration, placement: Placement) {
  outcome = run(disk, paces, placement)
  if outcome.summary.laggards_moved == 0 { panic("the slow job wasn't moved") }
  if outcome.jobs[0].time > limit { panic("the quick job was held back") }
}

fn check_disk_that_speeds_up(placement: Placement) {
  disk = SlowDisk { block_count: 60_000, read_time: 130us, change: (10_000, 0us) }
  outcome = run(disk, [3us, 100us], placement)
  moved_at = outcome.jobs[0].moved_at else panic("the slow job wasn't moved")
  if moved_at < 10_000 { panic("it was moved while the disk was slow") }
  if outcome.jobs[0].time > 6s or outcome.summary.disk_reads > 110_000 {
    panic("it was moved late")
  }
}

fn main() {
  for paces in [[3us, 30us], [30us, 3us]] {
    check_together(SlowDisk { block_count: 30_000, read_time: 130us }, paces)
  }

  ten = List.filled(8, 3us) + List.filled(2, 45us)
  check_together(SlowDisk { block_count: 12_000, read_time: 330us }, ten)
  for paces in [[0ms, 3ms], [3ms, 0ms]] {
    check_together(SlowDisk { block_count: 1000, read_time: 1ms }, paces)
  }

  for placement in Placement.all {
    check_together(SlowDisk { block_count: 100_000, read_time: 130us }, [3us, 30us], placement)
    check_together(SlowDisk { block_count: 30_000, read_time: 130us }, [3us, 120us], placement)
    check_moved(SlowDisk { block_count: 1000, read_time: 1ms }, [0ms, 6ms], 4.5s, placement)
    check_moved(SlowDisk { block_count: 3000, read_time: 130us }, [3us, 2ms], 3s, placement)
    check_moved(SlowDisk { block_count: 200_000, read_time: 0us }, [3us, 30us], 3.5s, placement)
    check_disk_that_speeds_up(placement)
  }
}
