// When a leader waits for the jobs behind it, and whom it moves when it won't.

import carousel { Request, Settings }
import sim
import tasks
import ../riding { ride }
import ./helpers/common { at, patient }
import ./helpers/rides { Scans, ride_range, ride_settings, scans_of }
import ./helpers/stepping { join_and_take, scanner_of, take_blocks }

test "a persistent laggard is moved to the second scan, and carries on where it was" {
  var scanner = scanner_of(100)
  leader = scanner.join(patient)
  laggard = scanner.join(patient)
  _ = take_blocks(edit scanner, leader, 9)
  _ = take_blocks(edit scanner, laggard, 1, 600ms)
  expect take_blocks(edit scanner, leader, 1, 600ms) == [4]
  expect scanner.next(leader, at(600ms)) is :wait(time) and time == 400ms
  expect take_blocks(edit scanner, leader, 20, 1s).size == 20
  expect scanner.lane_of(leader) == :first_scan and scanner.lane_of(laggard) == :second_scan
  expect take_blocks(edit scanner, laggard, 3, 1s) == [1, 2, 3]
  expect scanner.summary.laggards_moved == 1
}

test "a job that stumbles but catches up is never moved" {
  var scanner = scanner_of(100)
  leader = scanner.join(patient)
  stumbler = scanner.join(patient)
  for round in 0..20 {
    expect take_blocks(edit scanner, leader, 9, round * 900ms).size == 4
    expect take_blocks(edit scanner, stumbler, 4, (round + 1) * 900ms).size == 4
  }

  expect scanner.summary.laggards_moved == 0 and scanner.summary.disk_reads == 80
}

test "laggards share the second scan" {
  var scanner = scanner_of(100)
  laggards = List.filled_by(3, _ => scanner.join(patient))
  _ = join_and_take(edit scanner, Request { allowance: 0s }, 50)
  for number in 0..10 {
    for job in laggards { expect take_blocks(edit scanner, job, 1) == [number] }
  }

  expect scanner.summary.laggards_moved == 3 and scanner.summary.disk_reads == 60
}

test "when both scans are in use, a lone leader goes instead of the group behind it" {
  var scanner = scanner_of(100)
  elsewhere = scanner.join(Request { allowance: 0s, first_block: 90 })
  group = List.filled_by(3, _ => scanner.join(Request { allowance: 0s, end_block: 50 }))
  for job in group { _ = take_blocks(edit scanner, job, 1) }
  leader = scanner.join(Request { allowance: 0s, end_block: 50 })
  expect take_blocks(edit scanner, leader, 20).size == 20
  expect scanner.lane_of(leader) is none and scanner.summary.laggards_moved == 0

  // It takes a scan as soon as one is free.
  _ = scanner.leave(elsewhere, at(0s))
  _ = take_blocks(edit scanner, leader, 1)
  expect scanner.lane_of(leader) is not none
}

test "a laggard's patience runs until it next asks, even if the leader has gone" {
  var scanner = scanner_of(100)
  leader = scanner.join(patient)
  laggard = scanner.join(patient)
  _ = take_blocks(edit scanner, leader, 9)
  expect scanner.leave(leader, at(10ms)).held_back == 10ms
  expect join_and_take(edit scanner, patient, 9, 1s).size == 9
  expect scanner.lane_of(laggard) == :second_scan
}

test "two speeds cost two passes, and the fast jobs lose only the scanner's patience" {
  sim.set_max_delay(0ms)
  fast_count = each(1, 5, 9)
  with Scans = scans_of(200) {
    reports =
      tasks.map_index(10, i => ride_range(patient, 200, if i < fast_count { 1ms } else { 10ms }))
    expect reports.all(report => report.held_back <= 100ms)
    expect Scans.summary().laggards_moved == 10 - fast_count and Scans.summary().disk_reads <= 400
  }
}

test "a job that sleeps until it's a leader starts the laggard's patience at once" {
  sim.set_max_delay(0ms)
  plans = [
    (patient, 1m),
    (Request { ..patient, end_block: 8 }, 1ms),
    (Request { ..patient, first_block: 8 }, 0ms),
  ]
  with Scans = scans_of(50) {
    reports = tasks.map(plans, ((request, pace)) => ride_range(request, 50, pace))
    expect reports[2].held_back == 7ms + ride_settings.patience
  }
}

test "a job that calls `ride` in its own visit is a laggard to the inner job" {
  sim.set_max_delay(0ms)
  with Scans = scans_of(100, Settings { block_size: 100 }) {
    var outer = List<Int>(), inner = List<Int>()
    _ = ride(Scans, patient, block => {
      outer.push(block.number)
      if block.number == 0 {
        expect ride(Scans, patient, other => inner.push(other.number)).held_back == 1s
      }
    })

    expect outer == List.filled_by(100, number => number) and inner == outer
    expect Scans.summary().laggards_moved == 1 and Scans.summary().disk_reads == 199
  }
}
