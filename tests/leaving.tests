// A job that has gone holds nobody up, whether it finished, left, failed or was stopped.

import carousel { Request, Scanner, UnknownJob }
import sim
import tasks
import ../riding { Canceled, ride, share }
import ./helpers/common { WatchedFile, at, patient }
import ./helpers/jobs { GaveUp }
import ./helpers/rides { Scans, ride_range, ride_settings, scans_of }
import ./helpers/stepping { scanner_of, take_blocks }

test "a job that leaves causes no more reads, and is forgotten" {
  var scanner = scanner_of(100)
  quitter = scanner.join(patient)
  stayer = scanner.join(Request { allowance: 1h, first_block: 50, end_block: 52 })
  _ = take_blocks(edit scanner, quitter, 2)
  expect scanner.leave(quitter, at(0s)).blocks == 2
  _ = take_blocks(edit scanner, stayer, 2)
  expect scanner.file.reads == [0, 1, 50, 51]

  _ = scanner.join(patient)
  expect scanner.next(quitter, at(0s)) fails UnknownJob {}
  expect scanner.leave(quitter, at(0s)) fails UnknownJob {}
}

test "nobody waits for a job that has finished or left" {
  var scanner = scanner_of(100)
  leader = scanner.join(patient)
  short = scanner.join(Request { allowance: 1h, end_block: 1 })
  quitter = scanner.join(patient)
  _ = take_blocks(edit scanner, leader, 9)
  _ = take_blocks(edit scanner, short, 1)
  _ = scanner.leave(quitter, at(0s))
  expect take_blocks(edit scanner, leader, 100).size == 96
}

test "a job that fails leaves, and holds nobody up" {
  sim.set_max_delay(0ms)
  with Scans = scans_of(50) {
    _ = tasks.all(
      () => {
        expect ride(Scans, patient, _ => {
          _ = tasks.sleep(20ms)
          fail GaveUp {}
        }) fails GaveUp {}
      },
      () => { expect ride_range(patient, 50, 0ms).held_back == 20ms },
    )
  }
}

test "a job that's canceled fails, and holds nobody up" {
  sim.set_max_delay(0ms)
  with Scans = scans_of(50) {
    _ = tasks.within(5ms, () => {
      expect ride(Scans, patient, _ => { _ = tasks.sleep(1ms) }) fails Canceled {}
    })

    expect ride_range(patient, 50, 0ms).held_back == 0s
  }
}

expect "{Canceled {}}" == "the job was canceled before it finished"

// Runs a job whose task panics when it has held its first block for 20ms.
fn run_and_panic() {
  sim.allow_panics(1)
  expect tasks.isolated(() => ride(Scans, patient, _ => {
    _ = tasks.sleep(20ms)
    panic("a bug in a report")
  })) fails tasks.StopReport { .. }
}

test "a job whose task panics holds nobody up after that" {
  sim.set_max_delay(0ms)
  with Scans = scans_of(50) {
    (_, survivor) = tasks.all(() => run_and_panic(), () => ride_range(patient, 50, 0ms))
    expect survivor.held_back == 20ms and Scans.summary().laggards_moved == 0
  }
}

test "a job whose task panics is removed, even if nobody is waiting for it" {
  sim.set_max_delay(0ms)
  request = Request { allowance: each(0s, 1h) }
  with Scans = scans_of(50) {
    (_, survivor) = tasks.all(() => run_and_panic(), () => ride_range(request, 50, 10ms))
    expect survivor.held_back == 0s and Scans.summary().laggards_moved == 0
  }
}

test "a job that was left on the scanner before it was shared holds nobody up" {
  sim.set_max_delay(0ms)
  var scanner = Scanner.new(WatchedFile { byte_count: 4 * 50 }, ride_settings)
  _ = scanner.join(patient)
  with Scans = share(scanner) {
    expect ride_range(patient, 50, 0ms).held_back == 0s and Scans.summary().laggards_moved == 0
  }
}
