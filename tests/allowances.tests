// No job is held back for others beyond its allowance.

import carousel { Report, Request, Scanner, Settings }
import ./helpers/common { WatchedFile, at, patient }
import ./helpers/stepping { join_and_take, scanner_of, take_blocks }

test "a leader waits for a laggard, and goes on as soon as that moves" {
  var scanner = scanner_of(100)
  leader = scanner.join(Request { allowance: 50ms })
  laggard = scanner.join(patient)
  expect take_blocks(edit scanner, leader, 9) == [0, 1, 2, 3]
  expect scanner.next(leader, at(10ms)) is :wait(time) and time == 40ms
  expect take_blocks(edit scanner, laggard, 2, 20ms) == [0, 1]
  expect take_blocks(edit scanner, leader, 9, 20ms) == [4, 5]
  expect scanner.leave(leader, at(25ms)) == Report { blocks: 6, held_back: 25ms }
  expect scanner.summary.disk_reads == 6
}

test "an allowance is for all of a job's waits together" {
  var scanner = scanner_of(100)
  leader = scanner.join(Request { allowance: 50ms })
  laggard = scanner.join(patient)
  _ = take_blocks(edit scanner, leader, 9)
  _ = take_blocks(edit scanner, laggard, 1, 30ms)
  expect take_blocks(edit scanner, leader, 1, 30ms) == [4]
  expect scanner.next(leader, at(40ms)) is :wait(time) and time == 20ms
  expect take_blocks(edit scanner, leader, 95, 60ms).size == 95
  expect scanner.next(leader, at(1s)) is :done(report) and report.held_back == 50ms
}

test "a job with no allowance never waits" {
  var scanner = scanner_of(100)
  _ = scanner.join(patient)
  expect join_and_take(edit scanner, Request { allowance: 0s }, 100).size == 100
}

test "an allowance and a patience can be as long as forever" {
  settings = Settings { block_size: 1, ring_size: 5, patience: forever }
  var scanner = Scanner.new(WatchedFile { byte_count: 100 }, settings)
  leader = scanner.join(Request { allowance: forever })
  laggard = scanner.join(Request { allowance: forever })
  decade = 3650 * 24h
  expect take_blocks(edit scanner, leader, 9) == [0, 1, 2, 3]
  expect take_blocks(edit scanner, leader, 9, decade) == []
  expect take_blocks(edit scanner, laggard, 1, decade) == [0]
  expect take_blocks(edit scanner, leader, 9, decade) == [4]
  expect scanner.leave(leader, at(decade)) == Report { blocks: 5, held_back: decade }
}
