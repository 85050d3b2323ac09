// When an ordinary job waits for a scan to reach its range, and when it gives up.

import carousel { Request }
import sim
import tasks
import ../riding { ride }
import ./helpers/common { at, patient }
import ./helpers/paced { Outcome, Plan, run }
import ./helpers/rides { Scans, ride_range, ride_settings, scans_of }
import ./helpers/stepping { scanner_of, take_blocks }

test "a job waits for the scan to reach its range only if that would save reads" {
  var scanner = scanner_of(100)
  first_half = scanner.join(Request { allowance: 1h, end_block: 50 })
  inside = scanner.join(Request { allowance: 1h, first_block: 40, end_block: 42 })
  outside = scanner.join(Request { allowance: 1h, first_block: 80, end_block: 82 })
  expect take_blocks(edit scanner, inside, 2) == []
  expect take_blocks(edit scanner, outside, 2) == [80, 81]
  _ = take_blocks(edit scanner, first_half, 42)
  expect take_blocks(edit scanner, inside, 2) == [40, 41]
  expect scanner.summary.reads_saved() == 2
}

test "a job stops waiting for a scan that isn't moving" {
  var scanner = scanner_of(100)
  _ = scanner.join(patient)
  waiter = scanner.join(Request { allowance: 1h, first_block: 40 })
  expect scanner.next(waiter, at(0s)) is :wait(time) and time == 1s
  expect take_blocks(edit scanner, waiter, 2, 1s) == [40, 41]
}

test "a job that sleeps gives up on a scan just when that has stood still for the patience" {
  sim.set_max_delay(0ms)
  last_block = each(30, 130, 250)
  with Scans = scans_of(500) {
    (_, waiter) = tasks.all(
      () => ride(Scans, patient, block => {
        _ = tasks.sleep(if block.number == last_block { 1m } else { 1ms })
      }),
      () => {
        _ = tasks.sleep(10ms)
        tasks.within(1h, () => ride_range(Request { ..patient, first_block: 490 }, 500, 0ms))
      },
    )

    expect waiter is :whole(report)
      and 10ms + report.held_back == last_block * 1ms + ride_settings.patience
  }
}

test "a job waits out its allowance for a scan that comes too late, and then reads for itself" {
  slow = Plan { pace: 50ms, request: patient }
  late = Plan { pace: 1ms, request: Request { allowance: 60s, first_block: 9990 }, joins_at: 1s }
  Outcome { trips, summary } = run([slow, late])
  expect trips[1].held_back == 60s and trips[1].reads == 10
  expect summary.laggards_moved == 0 and summary.disk_reads == 10_010
}
