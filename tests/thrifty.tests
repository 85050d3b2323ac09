// What thrifty jobs cost, when they wait, and when they run out.

import carousel { Request, Scanner, Settings, SimulatedFile, Summary }
import sim
import tasks
import ../riding { ride, share }
import ./helpers/common { ReadError, at, patient, thrifty }
import ./helpers/jobs { Placement }
import ./helpers/paced { Outcome, Plan, run }
import ./helpers/rides { CoreScans, Scans, ride_range, ride_settings, scans_of }
import ./helpers/stepping { join_and_take, scanner_of, take_blocks }

fn part(pace: Duration, first_block: Int, end_block: Int) -> Plan {
  Plan { pace, request: Request { ..thrifty, first_block, end_block } }
}

fn ordinary(plan: Plan) -> Plan {
  Plan { ..plan, request: Request { ..plan.request, is_thrifty: false } }
}

fn close_speeds() -> List<Plan> { List.filled_by(10, k => Plan { pace: 1ms + k * 100us }) }

fn overlapping() -> List<Plan> {
  List.filled_by(20, k => part((1 + k % 4) * 1ms, 400 * k, 400 * k + 2000))
}

fn one_urgent() -> List<Plan> {
  [Plan { pace: 2ms }, Plan { pace: 3ms }, Plan { pace: 4ms }, ordinary(Plan { pace: 1ms })]
}

fn one_short_allowance() -> List<Plan> {
  [
    Plan { pace: 1ms, request: Request { ..thrifty, allowance: 2s } },
    Plan { pace: 2ms },
    Plan { pace: 3ms },
  ]
}

fn one_late() -> List<Plan> {
  [Plan { pace: 1ms }, Plan { pace: 2ms }, Plan { pace: 1500us, joins_at: 10s }]
}

test "ordinary jobs of mixed speeds share little" {
  (plans, reads) = each(
    (close_speeds(), 81_071),
    (overlapping(), 33_985),
    (one_urgent(), 39_444),
    (one_short_allowance(), 29_669),
    (one_late(), 29_784),
  )

  expect run(plans.map(ordinary)).summary.disk_reads == reads
}

test "ten thrifty jobs within 2x of each other's speed cost one pass" {
  Outcome { trips, summary } = run(close_speeds())
  expect summary == Summary { jobs: 10, blocks_delivered: 100_000, disk_reads: 10_000 }
  expect 8900ms <= trips[0].held_back <= 9s and trips[9].held_back == 0s
}

test "thrifty jobs whose ranges overlap cost one read for each block" {
  summary = run(overlapping()).summary
  expect summary.blocks_delivered == 40_000 and summary.disk_reads == 9600
}

test "thrifty jobs whose ranges are apart never wait" {
  Outcome { trips, summary } =
    run([part(1ms, 0, 2000), part(3ms, 4000, 6000), part(2ms, 7000, 9000)])
  expect trips.all(trip => trip.waits == 0) and summary.disk_reads == 6000
}

test "an ordinary job is only briefly slowed by thrifty ones, which go on sharing" {
  Outcome { trips, summary } = run(one_urgent())
  expect trips[3].held_back <= 500ms and summary.disk_reads <= 20_100
  expect summary.laggards_moved == 3
}

test "a late thrifty job joins where the scan is, and wraps" {
  Outcome { trips, summary } = run(one_late())
  expect 4980 <= trips[2].blocks[0] <= 5020 and summary.disk_reads <= 15_100
  expect "{summary}".lines().size == 5
}

test "a job that runs out is counted, and the others go on sharing" {
  Outcome { trips, summary } = run(one_short_allowance())
  expect trips[0].held_back == 2s and summary.disk_reads <= 19_100
  expect "{summary}".lines().last() == "ran out           1"
}

test "a stuck job costs a thrifty one its whole allowance" {
  stuck = ordinary(Plan { pace: forever })
  Outcome { trips, summary } =
    run([Plan { pace: 1ms, request: Request { ..thrifty, allowance: 5s } }, stuck])
  expect trips[0].held_back == 5s and trips[0].blocks.size == 10_000 and trips[1].blocks == [0]
  expect summary.disk_reads == 10_000 and summary.ran_out == 1
}

test "a short job that runs out doesn't cost the others a second pass" {
  first_block = each(0, 50)  // It leads the group, or its range is further on.
  short = Plan {
    pace: 1ms,
    request: Request { ..thrifty, allowance: 0s, first_block, end_block: 500 },
  }

  summary = run([short, Plan { pace: 1ms }, Plan { pace: 3ms }]).summary
  expect summary.ran_out == 1 and summary.disk_reads <= 10_500
}

test "thrifty jobs that a short urgent one has split up don't wait to get back together" {
  urgent = Plan { pace: 1ms, request: Request { allowance: 0s, end_block: 500 } }
  Outcome { trips, summary } = run([urgent, Plan { pace: 1ms }, Plan { pace: 3ms }])
  expect trips[1].waits == 0 and summary.ran_out == 0
  expect summary.disk_reads == 19_992
}

test "a thrifty job outwaits the scanner's patience, and goes on as soon as it can" {
  var scanner = scanner_of(100)
  other = scanner.join(each(patient, thrifty))
  first_block = each(4, 40)  // It leads the group, or its range is further on.
  waiter = scanner.join(Request { ..thrifty, first_block })
  expect scanner.next(waiter, at(0s)) is :wait(time) and time == 1h
  expect scanner.next(waiter, at(20m)) is :wait(time) and time == 40m
  _ = take_blocks(edit scanner, other, first_block - 4, 20m)
  expect take_blocks(edit scanner, waiter, 9, 20m) == []
  _ = take_blocks(edit scanner, other, 1, 20m)
  expect take_blocks(edit scanner, waiter, 9, 20m) == [first_block]
  expect scanner.summary.laggards_moved == 0
}

test "a thrifty job waits even if the rider in its way isn't the one that needs its block" {
  var scanner = scanner_of(100)
  in_the_way = scanner.join(Request { ..thrifty, end_block: 10 })
  pair = List.filled_by(2, _ => scanner.join(Request { ..thrifty, first_block: 50 }))
  expect take_blocks(edit scanner, pair[0], 1) == []
  _ = take_blocks(edit scanner, in_the_way, 10)
  for job in pair { expect take_blocks(edit scanner, job, 2) == [50, 51] }
  expect scanner.summary.reads_saved() == 2
}

test "a thrifty job gets a block that only it needs at once, and pushes none out" {
  var scanner = scanner_of(100)
  laggard = scanner.join(Request { allowance: 1h, end_block: 4 })
  leader = scanner.join(thrifty)
  expect take_blocks(edit scanner, leader, 50).size == 50
  expect take_blocks(edit scanner, laggard, 9) == [0, 1, 2, 3]
  expect scanner.summary.reads_saved() == 4 and scanner.summary.laggards_moved == 0
}

test "a thrifty job that has read alone waits when it comes to blocks that another needs" {
  var scanner = scanner_of(100)
  _ = scanner.join(Request { ..thrifty, end_block: 10 })
  early = scanner.join(Request { ..thrifty, first_block: 40 })
  _ = scanner.join(Request { ..thrifty, first_block: 43 })
  expect take_blocks(edit scanner, early, 9) == [40, 41, 42]
}

test "a thrifty job doesn't pay for a block that the other scan skipped" {
  var scanner = scanner_of(100)
  _ = scanner.join(thrifty)
  waiter = scanner.join(Request { ..thrifty, first_block: 48 })
  _ = join_and_take(edit scanner, Request { allowance: 0s, first_block: 50 }, 1)
  expect take_blocks(edit scanner, waiter, 1) == [] and scanner.file.reads == [50]
}

test "a thrifty job's wait doesn't use up the patience that an ordinary job then gives" {
  var scanner = scanner_of(100)
  laggard = scanner.join(thrifty)
  _ = join_and_take(edit scanner, thrifty, 9)
  urgent = scanner.join(patient)
  expect take_blocks(edit scanner, urgent, 1, 1m) == [3]
  expect scanner.next(urgent, at(1m)) is :wait(time) and time == 1s
  expect take_blocks(edit scanner, urgent, 1, 61s) == [4]
    and scanner.lane_of(laggard) == :second_scan
}

test "a thrifty job that's moved is counted, and stays thrifty" {
  var scanner = scanner_of(100)
  laggards = List.filled_by(2, _ => scanner.join(thrifty))
  _ = join_and_take(edit scanner, Request { allowance: 0s }, 50)
  expect scanner.summary.laggards_moved == 2 and scanner.lane_of(laggards[0]) == :second_scan
  expect take_blocks(edit scanner, laggards[0], 9) == [0, 1, 2, 3]
  expect scanner.next(laggards[0], at(1m)) is :wait(time) and time == 59m
}

test "a thrifty job is counted once, when it would first have waited with no allowance left" {
  var scanner = scanner_of(100)
  allowance = each(0s, 5ms)
  laggard = scanner.join(patient)
  leader = scanner.join(Request { ..thrifty, allowance })
  expect take_blocks(edit scanner, leader, 4).size == 4
  if allowance > 0s {
    expect scanner.next(leader, at(0s)) is :wait(time) and time == allowance
  }

  _ = take_blocks(edit scanner, laggard, 1, allowance)
  expect take_blocks(edit scanner, leader, 1, allowance) == [4] and scanner.summary.ran_out == 0
  expect take_blocks(edit scanner, leader, 1, allowance) == [5] and scanner.summary.ran_out == 1
  expect scanner.lane_of(laggard) == :second_scan

  // It leaves a second job behind.
  _ = scanner.join(Request { allowance: 1h, first_block: 5 })
  expect take_blocks(edit scanner, leader, 50, allowance).size == 50
  expect scanner.summary.laggards_moved == 2 and scanner.summary.ran_out == 1
}

test "a thrifty job with no allowance doesn't run out over blocks that only it needs" {
  var scanner = scanner_of(100)
  _ = scanner.join(Request { ..thrifty, end_block: 10 })
  _ = scanner.join(Request { ..thrifty, first_block: 50 })
  job = scanner.join(Request { ..thrifty, allowance: 0s, first_block: 40 })
  expect take_blocks(edit scanner, job, 10).size == 10 and scanner.summary.ran_out == 0
  expect take_blocks(edit scanner, job, 1) == [50] and scanner.summary.ran_out == 1
}

test "a job that runs out is counted even if its read then fails" {
  var scanner = scanner_of(100, fails_at: [1])
  _ = scanner.join(patient)
  job = scanner.join(Request { ..thrifty, allowance: 0s, first_block: 40 })
  expect scanner.next(job, at(0s)) fails ReadError { offset: 40 }
  expect scanner.summary.ran_out == 1
}

test "a thrifty job's allowance can be as long as forever" {
  var scanner = scanner_of(100)
  _ = scanner.join(patient)
  leader = scanner.join(Request { ..thrifty, allowance: forever })
  expect take_blocks(edit scanner, leader, 9) == [0, 1, 2, 3]
  expect take_blocks(edit scanner, leader, 9, 3650 * 24h) == [] and scanner.summary.ran_out == 0
}

expect "{Summary { jobs: 2000, blocks_delivered: 5, disk_reads: 4, ran_out: 1200 }}" == """
  jobs              2,000
  laggards moved    0
  blocks delivered  5
  disk reads        4
  reads saved       1
  ran out           1,200
  """

test "thrifty jobs of mixed speeds share one pass, as tasks or on several cores" {
  sim.set_max_delay(0ms)
  (placement, gap) = (each(Placement.all), each(0ms, 16ms))
  chosen = Settings { ..ride_settings, ring_size: 16 }
  with CoreScans = share(Scanner.new(SimulatedFile.new(4 * 10_000), chosen)) {
    turns = [0, 1, 2, 3]
    trips = placement.map(turns, turn => run_thrifty(turn * gap, (1 + turn) * 1ms))

    expect trips.all(seen => seen.sorted() == List.filled_by(1000, number => number))
    expect CoreScans.summary().laggards_moved == 0 and CoreScans.summary().disk_reads <= 1100
  }
}

// Returns the blocks that the job got.
fn run_thrifty(delay: Duration, pace: Duration) -> List<Int> {
  _ = tasks.sleep(delay)
  var seen = List<Int>()
  _ = ride(CoreScans, Request { allowance: 1h, end_block: 1000, is_thrifty: true }, block => {
    seen.push(block.number)
    _ = tasks.sleep(pace)
  })

  seen
}

test "a thrifty job that's stuck behind another waits for its allowance, and then runs out" {
  sim.set_max_delay(0ms)
  (allowance, waited) = each((0s, 0ms), (999us, 0ms), (1999us, 1ms), (5s, 5s))
  with Scans = scans_of(50) {
    request = Request { allowance, is_thrifty: true }
    (_, leader) = tasks.all(() => ride_range(patient, 50, 1m), () => ride_range(request, 50, 0ms))
    expect leader.held_back == waited and Scans.summary().ran_out == 1
  }
}
