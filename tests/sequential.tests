// That sequential jobs get their blocks in order, what they cost, and how long they wait. `run`
// checks the order of each one's blocks.

import carousel { Request, Scanner, SimulatedFile }
import tasks
import ../riding { ride, share }
import ./helpers/common { ReadError, at, file_bytes, patient, sequential, thrifty }
import ./helpers/jobs { Placement }
import ./helpers/paced { Outcome, Plan, run }
import ./helpers/rides { CoreScans, ride_settings }
import ./helpers/stepping { join_and_take, scanner_of, take_blocks }

const thrifty_sequential = Request { ..thrifty, is_sequential: true }

fn joining(joins_at: Duration, request: Request) -> Plan { Plan { pace: 1ms, request, joins_at } }

fn in_any_order(plan: Plan) -> Plan {
  Plan { ..plan, request: Request { ..plan.request, is_sequential: false } }
}

fn blocks(first: Int, end: Int) -> List<Int> { List.filled_by(end - first, i => first + i) }

test "a sequential job that joins late starts at the front, and costs a read for every block" {
  plans = [joining(0s, patient), joining(5s, sequential)]
  Outcome { trips, summary } = run(plans)
  expect trips[1].blocks == blocks(0, 10_000)
  expect trips.all(trip => trip.waits == 0) and summary.disk_reads == 20_000

  wrapping = run(plans.map(in_any_order))
  expect wrapping.trips[1].blocks[0] == 4999 and wrapping.summary.disk_reads == 14_999
}

test "sequential jobs that start together cost one pass" {
  Outcome { trips, summary } = run(List.filled(3, joining(0s, sequential)))
  expect trips.all(trip => trip.blocks == blocks(0, 10_000) and trip.waits == 0)
  expect summary.disk_reads == 10_000
}

test "a sequential job waits for a scan that's coming to its range" {
  plans = [
    joining(0s, patient),
    joining(5s, Request { ..sequential, first_block: 6000, end_block: 8000 }),
  ]

  Outcome { trips, summary } = run(plans)
  expect trips[1].blocks == blocks(6000, 8000) and 900ms <= trips[1].held_back <= 1s
  expect summary.disk_reads == 10_000
  expect run(plans.map(in_any_order)).summary.disk_reads == 10_000
}

test "a sequential job that's only just late catches up from the ring" {
  plans = [joining(0s, patient), joining(4500us, sequential)]
  Outcome { trips, summary } = run(plans)
  expect trips[1].blocks == blocks(0, 10_000) and trips[1].reads == 0
  expect trips.all(trip => trip.waits == 0) and summary.disk_reads == 10_000

  wrapping = run(plans.map(in_any_order))
  expect wrapping.trips[1].blocks[0] == 4 and wrapping.summary.disk_reads == 10_004
}

test "a sequential job doesn't start where an idle scan was left" {
  plans = [
    joining(0s, Request { ..patient, end_block: 3000 }),
    joining(4s, Request { ..sequential, allowance: 0s, first_block: 2000, end_block: 4000 }),
  ]

  Outcome { trips, summary } = run(plans)
  expect trips[1].blocks == blocks(2000, 4000) and summary.disk_reads == 5000
  expect run(plans.map(in_any_order)).trips[1].blocks[0] == 3000
}

test "a thrifty sequential job doesn't wait for blocks that the others have had" {
  request = Request { ..thrifty_sequential, first_block: 4000, end_block: 6000 }
  Outcome { trips, summary } =
    run([Plan { pace: 1ms }, Plan { pace: 2ms }, Plan { pace: 3ms, request, joins_at: 10s }])
  expect trips[2].blocks == blocks(4000, 6000) and trips[2].waits == 0
  expect summary.laggards_moved == 0 and summary.ran_out == 0 and summary.disk_reads <= 12_000
}

test "thrifty jobs cost one pass, though the first to join starts inside a sequential one's range" {
  second_half = Request { ..each(thrifty, thrifty_sequential), first_block: 5000 }
  plans = [joining(0s, second_half), joining(0s, thrifty), joining(0s, thrifty_sequential)]
  expect run(plans).summary.disk_reads == 10_000
}

test "thrifty jobs cost one pass, though the scan was left inside a sequential one's range" {
  (one, other) = each((thrifty, thrifty_sequential), (thrifty_sequential, thrifty))
  plans = [
    joining(0s, Request { ..patient, end_block: 3000 }),
    joining(4s, one),
    joining(4s, other),
  ]
  expect run(plans).summary.disk_reads == 3000 + 10_000
}

test "a late sequential job doesn't wait a whole pass to save four reads, unless it's thrifty" {
  early = [joining(0s, patient), joining(4500us, patient)]
  Outcome { trips, summary } = run(early + [joining(100ms, sequential)])
  expect trips.all(trip => trip.waits == 0) and summary.disk_reads == 20_004

  saving = run(early + [joining(100ms, thrifty_sequential)])
  expect 9800ms <= saving.trips[2].held_back <= 9900ms and saving.summary.disk_reads == 20_000
}

test "a late sequential job doesn't wait for slow jobs to come around" {
  slow = Plan { pace: 50ms, request: patient }
  Outcome { trips, summary } = run([slow, Plan { ..slow, joins_at: 60ms }, joining(2s, sequential)])
  expect trips[2].held_back < 1s and summary.disk_reads <= 20_001
}

test "a sequential job waits for a scan only if a rider will share half of its blocks" {
  late = joining(5s, Request { ..sequential, first_block: 6000, end_block: 8000 })
  half = run([joining(0s, Request { ..patient, end_block: 7000 }), late])
  expect 900ms <= half.trips[1].held_back <= 1s and half.summary.disk_reads == 8000

  shorter = joining(0s, Request { ..patient, end_block: 6999 })
  less = run([shorter, late])
  expect less.trips[1].waits == 0 and less.summary.disk_reads == 8999

  wrapping = run([shorter, in_any_order(late)])
  expect wrapping.trips[1].waits > 0 and wrapping.summary.disk_reads == 8000
}

test "half of an odd number of blocks is rounded up for a sequential job" {
  late = joining(5s, Request { ..sequential, first_block: 6000, end_block: 8001 })
  half = run([joining(0s, Request { ..patient, end_block: 7001 }), late])
  expect 900ms <= half.trips[1].held_back <= 1s and half.summary.disk_reads == 8001

  less = run([joining(0s, Request { ..patient, end_block: 7000 }), late])
  expect less.trips[1].waits == 0 and less.summary.disk_reads == 9001
}

test "a sequential job keeps its place when a read fails" {
  var scanner = scanner_of(20, fails_at: [11, 13, 15])
  _ = join_and_take(edit scanner, patient, 10)
  job = scanner.join(Request { ..sequential, end_block: 12, is_thrifty: each(false, true) })
  for number in 0..3 {
    expect scanner.next(job, at(0s)) fails ReadError { .. }
    expect take_blocks(edit scanner, job, 1) == [number]
  }

  expect take_blocks(edit scanner, job, 20) == [3, 4, 5, 6, 7, 8, 9, 10, 11]
}

test "a sequential laggard is waited for, moved and counted, and carries on where it was" {
  var scanner = scanner_of(100)
  leader = scanner.join(patient)
  _ = take_blocks(edit scanner, leader, 3)
  laggard = scanner.join(sequential)
  expect take_blocks(edit scanner, leader, 9) == [3]
  expect take_blocks(edit scanner, leader, 20, 1s).size == 20
  expect scanner.lane_of(laggard) == :second_scan and scanner.summary.laggards_moved == 1
  expect take_blocks(edit scanner, laggard, 3, 1s) == [0, 1, 2]
}

test "a sequential job changes where another starts only if both are thrifty" {
  var scanner = scanner_of(100)
  _ = join_and_take(edit scanner, Request { ..patient, end_block: 30 }, 30)
  (request, is_thrifty) = (each(patient, thrifty), each(false, true))
  other = scanner.join(request)
  _ = scanner.join(Request { ..sequential, is_thrifty })
  expect take_blocks(edit scanner, other, 1)
    == [if request.is_thrifty and is_thrifty { 0 } else { 30 }]
}

test "a sequential job doesn't put a thrifty one that's waiting in the others' way" {
  var scanner = scanner_of(100)
  first = scanner.join(Request { ..thrifty, first_block: 50 })
  pair = List.filled_by(2, _ => scanner.join(Request { ..thrifty, end_block: 10 }))
  for job in pair { expect scanner.next(job, at(0s)) is :wait(_) }
  _ = scanner.join(Request { ..sequential, first_block: 40, is_thrifty: true })
  expect take_blocks(edit scanner, first, 50).size == 50
}

test "sequential jobs get their bytes in order, in whatever order the tasks or cores run" {
  placement = each(Placement.all)
  simulate(only: [], () => {
    with CoreScans = share(Scanner.new(SimulatedFile.new(4 * 30), ride_settings)) {
      requests = [
        patient,
        Request { ..patient, is_sequential: true },
        Request { ..patient, first_block: 5, is_thrifty: true, is_sequential: true },
        Request { allowance: 0s, first_block: 10, is_sequential: true },
      ]

      _ = placement.map(requests, check_order)
    }
  })
}

// A sequential job joins once the others are under way.
fn check_order(request: Request) {
  if request.is_sequential { _ = tasks.sleep(12ms) }
  var bytes = List<u8>()
  _ = ride(CoreScans, request, block => {
    bytes.extend(block.bytes())
    _ = tasks.sleep(1ms)
  })

  offset = 4 * request.first_block
  if request.is_sequential { expect bytes == file_bytes(offset, 4 * 30 - offset) }
}
