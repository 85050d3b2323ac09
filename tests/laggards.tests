// When a leader waits for the jobs behind it, and whom it moves when it won't.

import carousel { Request }
import ./helpers/common { at, patient }
import ./helpers/stepping { join_and_take, scanner_of, take_blocks }

test "a persistent laggard is moved to the second scan, and carries on where it was" {
  var scanner = scanner_of(100)
  leader = scanner.join(patient)
  laggard = scanner.join(patient)
  _ = take_blocks(edit scanner, leader, 9)
  _ = take_blocks(edit scanner, laggard, 1, 600ms)
  expect take_blocks(edit scanner, leader, 1, 600ms) == [4]
  expect scanner.next(leader, at(600ms)) is :wait(time) and time == 400ms
  expect take_blocks(edit scanner, leader, 20, 1s).size == 20
  expect scanner.lane_of(leader) == :first_scan and scanner.lane_of(laggard) == :second_scan
  expect take_blocks(edit scanner, laggard, 3, 1s) == [1, 2, 3]
  expect scanner.summary.laggards_moved == 1
}

test "a job that stumbles but catches up is never moved" {
  var scanner = scanner_of(100)
  leader = scanner.join(patient)
  stumbler = scanner.join(patient)
  for round in 0..20 {
    expect take_blocks(edit scanner, leader, 9, round * 900ms).size == 4
    expect take_blocks(edit scanner, stumbler, 4, (round + 1) * 900ms).size == 4
  }

  expect scanner.summary.laggards_moved == 0 and scanner.summary.disk_reads == 80
}

test "laggards share the second scan" {
  var scanner = scanner_of(100)
  laggards = List.filled_by(3, _ => scanner.join(patient))
  _ = join_and_take(edit scanner, Request { allowance: 0s }, 50)
  for number in 0..10 {
    for job in laggards { expect take_blocks(edit scanner, job, 1) == [number] }
  }

  expect scanner.summary.laggards_moved == 3 and scanner.summary.disk_reads == 60
}

test "when both scans are in use, a lone leader goes instead of the group behind it" {
  var scanner = scanner_of(100)
  elsewhere = scanner.join(Request { allowance: 0s, first_block: 90 })
  group = List.filled_by(3, _ => scanner.join(Request { allowance: 0s, end_block: 50 }))
  for job in group { _ = take_blocks(edit scanner, job, 1) }
  leader = scanner.join(Request { allowance: 0s, end_block: 50 })
  expect take_blocks(edit scanner, leader, 20).size == 20
  expect scanner.lane_of(leader) is none and scanner.summary.laggards_moved == 0

  // It takes a scan as soon as one is free.
  _ = scanner.leave(elsewhere, at(0s))
  _ = take_blocks(edit scanner, leader, 1)
  expect scanner.lane_of(leader) is not none
}

test "a laggard's patience runs until it next asks, even if the leader has gone" {
  var scanner = scanner_of(100)
  leader = scanner.join(patient)
  laggard = scanner.join(patient)
  _ = take_blocks(edit scanner, leader, 9)
  expect scanner.leave(leader, at(10ms)).held_back == 10ms
  expect join_and_take(edit scanner, patient, 9, 1s).size == 9
  expect scanner.lane_of(laggard) == :second_scan
}
