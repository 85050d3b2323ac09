// Runs jobs that compute without waiting, as tasks on one core and on a real clock.

import carousel { Request, Scanner, SimulatedFile, Summary }
import tasks
import ../../riding { SharedScanner }
import ../helpers/computing { Core }

shared port Scans = SharedScanner<SimulatedFile>

type Work = counts_bytes | takes_a_millisecond

// Returns how long the job took.
fn time_job(work: Work, is_thrifty: Bool) -> Duration {
  start = Clock.monotonic()
  var count = 0
  _ = riding.ride(Scans, Request { allowance: 1h, is_thrifty }, block => {
    count += block.bytes().count(byte => byte == 'a')
    if work is :takes_a_millisecond { Core.compute_for(1ms) }
  })

  if count == 0 { panic("the file has every byte value") }
  Clock.monotonic() - start
}

fn run(jobs: [Work], block_count: Size, is_thrifty: Bool = false) -> (List<Duration>, Summary) {
  with Scans = riding.share(Scanner.new(SimulatedFile.new(block_count << 16))) {
    times = tasks.map(jobs, work => time_job(work, is_thrifty))
    Console.print("{jobs} took {times}\n{Scans.summary()}")
    (times, Scans.summary())
  }
}

fn check_together(jobs: [Work], block_count: Size, is_thrifty: Bool = false) {
  (_, summary) = run(jobs, block_count, is_thrifty)
  if summary.laggards_moved > 0 or summary.disk_reads != block_count { panic("they were split up") }
}

// The slow job has much less to do in all, so with its share of the core it finishes first.
fn check_share_of_core() {
  with Scans = riding.share(Scanner.new(SimulatedFile.new(1 << 40))) {
    ends = tasks.map([(1ms, 1500), (20us, 100_000)], ((time, end_block)) => {
      _ = riding.ride(Scans, Request { allowance: 1h, end_block }, _ => Core.compute_for(time))
      Clock.monotonic()
    })

    if ends[0] > ends[1] { panic("the slow job didn't get its share of the core") }
  }
}

fn main() {
  for quick in 0..2 {
    var jobs = List.filled(2, Work.takes_a_millisecond)
    jobs[quick] = :counts_bytes
    (times, summary) = run(jobs, 6144)
    if times[quick] > 3s or summary.laggards_moved == 0 { panic("the quick job was held back") }
  }

  check_together([:counts_bytes, :takes_a_millisecond], 6144, is_thrifty: true)
  check_together(List.filled(10, Work.counts_bytes), 262_144)
  check_together(List.filled(2, Work.takes_a_millisecond), 4096)
  check_share_of_core()
}
