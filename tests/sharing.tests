// Where a job joins, what sharing saves, and that blocks which nobody needs aren't read.

import carousel { Report, Request }
import sim
import tasks
import ../riding { ride }
import ./helpers/common { at, patient }
import ./helpers/rides { Scans, ride_range, scans_of }
import ./helpers/stepping { join_and_take, scanner_of, take_blocks }

test "ten jobs cost one pass" {
  var scanner = scanner_of(100)
  jobs = List.filled_by(10, _ => scanner.join(patient))
  for number in 0..100 {
    for job in jobs { expect take_blocks(edit scanner, job, 1) == [number] }
  }

  expect scanner.file.reads == List.filled_by(100, number => number)
  expect "{scanner.summary}" == """
    jobs              10
    laggards moved    0
    blocks delivered  1,000
    disk reads        100
    reads saved       900
    """
}

test "a late job joins where the scan is, and wraps around for the rest" {
  var scanner = scanner_of(10)
  early = scanner.join(patient)
  _ = take_blocks(edit scanner, early, 7)
  late = scanner.join(patient)
  expect take_blocks(edit scanner, early, 9) == [7, 8, 9]
  expect take_blocks(edit scanner, late, 10) == [6, 7, 8, 9, 0, 1, 2, 3, 4, 5]
  expect scanner.next(late, at(0s)) is :done(Report { blocks: 10, .. })
  expect scanner.summary.reads_saved() == 4
}

test "jobs that each take a block as they join stay together" {
  var scanner = scanner_of(100)
  for _ in 0..10 { expect join_and_take(edit scanner, patient, 1) == [0] }
  expect scanner.file.reads == [0]
}

test "blocks that nobody needs are skipped" {
  var scanner = scanner_of(1 << 56)
  near = scanner.join(Request { allowance: 1h, first_block: 10, end_block: 12 })
  far = scanner.join(Request { allowance: 1h, first_block: (1 << 56) - 1 })
  for job in [near, far] { _ = take_blocks(edit scanner, job, 2) }
  expect scanner.file.reads == [10, 11, (1 << 56) - 1]
}

test "a new job joins the scan that's in its range" {
  var scanner = scanner_of(100)
  laggard = scanner.join(patient)
  _ = join_and_take(edit scanner, Request { allowance: 0s }, 60)
  _ = take_blocks(edit scanner, laggard, 10)
  expect join_and_take(edit scanner, Request { allowance: 1h, end_block: 50 }, 1) == [9]
  expect join_and_take(edit scanner, Request { allowance: 1h, first_block: 50 }, 1) == [59]
}

test "a job that catches up with the other scan merges with it" {
  var scanner = scanner_of(100)
  laggard = scanner.join(patient)
  leader = scanner.join(Request { allowance: 0s })
  _ = take_blocks(edit scanner, leader, 20)
  _ = take_blocks(edit scanner, laggard, 20)
  expect scanner.lane_of(laggard) == :first_scan and scanner.summary.reads_saved() == 4
}

test "jobs that start at different times share all that's left of the pass" {
  sim.set_max_delay(0ms)
  with Scans = scans_of(200) {
    tasks.each_index(10, i => {
      _ = tasks.sleep(i * 10ms)
      _ = ride_range(patient, 200, 1ms)
    })

    // The last job joins just as block 90 is due, so it has missed 89 blocks or 90.
    expect Scans.summary().blocks_delivered == 2000 and 289 <= Scans.summary().disk_reads <= 290
  }
}

test "jobs that start together share every read, even if they never wait for anything else" {
  sim.set_max_delay(0ms)
  with Scans = scans_of(50) {
    tasks.each_index(10, _ => {
      _ = ride(Scans, patient, _ => {})
    })

    expect Scans.summary().blocks_delivered == 500 and Scans.summary().disk_reads == 50
  }
}
