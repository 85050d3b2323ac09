// No job is held back for others beyond its allowance.

import carousel { Report, Request, Scanner, Settings }
import sim
import tasks
import ./helpers/common { WatchedFile, at, patient }
import ./helpers/rides { Scans, ride_range, scans_of }
import ./helpers/stepping { join_and_take, scanner_of, take_blocks }

test "a leader waits for a laggard, and goes on as soon as that moves" {
  var scanner = scanner_of(100)
  leader = scanner.join(Request { allowance: 50ms })
  laggard = scanner.join(patient)
  expect take_blocks(edit scanner, leader, 9) == [0, 1, 2, 3]
  expect scanner.next(leader, at(10ms)) is :wait(time) and time == 40ms
  expect take_blocks(edit scanner, laggard, 2, 20ms) == [0, 1]
  expect take_blocks(edit scanner, leader, 9, 20ms) == [4, 5]
  expect scanner.leave(leader, at(25ms)) == Report { blocks: 6, held_back: 25ms }
  expect scanner.summary.disk_reads == 6
}

test "an allowance is for all of a job's waits together" {
  var scanner = scanner_of(100)
  leader = scanner.join(Request { allowance: 50ms })
  laggard = scanner.join(patient)
  _ = take_blocks(edit scanner, leader, 9)
  _ = take_blocks(edit scanner, laggard, 1, 30ms)
  expect take_blocks(edit scanner, leader, 1, 30ms) == [4]
  expect scanner.next(leader, at(40ms)) is :wait(time) and time == 20ms
  expect take_blocks(edit scanner, leader, 95, 60ms).size == 95
  expect scanner.next(leader, at(1s)) is :done(report) and report.held_back == 50ms
}

test "a job with no allowance never waits" {
  var scanner = scanner_of(100)
  _ = scanner.join(patient)
  expect join_and_take(edit scanner, Request { allowance: 0s }, 100).size == 100
}

test "an allowance and a patience can be as long as forever" {
  settings = Settings { block_size: 1, ring_size: 5, patience: forever }
  var scanner = Scanner.new(WatchedFile { byte_count: 100 }, settings)
  leader = scanner.join(Request { allowance: forever })
  laggard = scanner.join(Request { allowance: forever })
  decade = 3650 * 24h
  expect take_blocks(edit scanner, leader, 9) == [0, 1, 2, 3]
  expect take_blocks(edit scanner, leader, 9, decade) == []
  expect take_blocks(edit scanner, laggard, 1, decade) == [0]
  expect take_blocks(edit scanner, leader, 9, decade) == [4]
  expect scanner.leave(leader, at(decade)) == Report { blocks: 5, held_back: decade }
}

test "each job's time is its own work and at most its allowance" {
  sim.set_max_delay(0ms)
  allowance = each(0s, 7ms, 150ms)
  with Scans = scans_of(100) {
    tasks.each_index(6, i => {
      start = Clock.monotonic()
      pace = (1 + i * i) * 1ms
      report = ride_range(Request { allowance, first_block: 10 * (i % 3) }, 100, pace)
      expect Clock.monotonic() - start == report.blocks * pace + report.held_back
      expect report.held_back <= allowance
    })
  }
}

test "a job that's stuck behind another waits only for its allowance's whole milliseconds" {
  sim.set_max_delay(0ms)
  (allowance, waited) = each((1us, 0ms), (999us, 0ms), (1ms, 1ms), (1999us, 1ms), (30ms, 30ms))
  with Scans = scans_of(50) {
    (_, leader) =
      tasks.all(() => ride_range(patient, 50, 1s), () => ride_range(Request { allowance }, 50, 0ms))
    expect leader.held_back == waited
  }
}
