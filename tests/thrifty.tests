// What thrifty jobs of different speeds cost, and how long they wait.

import carousel { Request, Summary }
import ./helpers/common { thrifty }
import ./helpers/paced { Outcome, Plan, run }

fn part(pace: Duration, first_block: Int, end_block: Int) -> Plan {
  Plan { pace, request: Request { ..thrifty, first_block, end_block } }
}

fn ordinary(plan: Plan) -> Plan {
  Plan { ..plan, request: Request { ..plan.request, is_thrifty: false } }
}

fn close_speeds() -> List<Plan> { List.filled_by(10, k => Plan { pace: 1ms + k * 100us }) }

fn overlapping() -> List<Plan> {
  List.filled_by(20, k => part((1 + k % 4) * 1ms, 400 * k, 400 * k + 2000))
}

fn one_urgent() -> List<Plan> {
  [Plan { pace: 2ms }, Plan { pace: 3ms }, Plan { pace: 4ms }, ordinary(Plan { pace: 1ms })]
}

fn one_short_allowance() -> List<Plan> {
  [
    Plan { pace: 1ms, request: Request { ..thrifty, allowance: 2s } },
    Plan { pace: 2ms },
    Plan { pace: 3ms },
  ]
}

fn one_late() -> List<Plan> {
  [Plan { pace: 1ms }, Plan { pace: 2ms }, Plan { pace: 1500us, joins_at: 10s }]
}

test "ordinary jobs of mixed speeds share little" {
  (plans, reads) = each(
    (close_speeds(), 81_071),
    (overlapping(), 33_985),
    (one_urgent(), 39_444),
    (one_short_allowance(), 29_669),
    (one_late(), 29_784),
  )

  expect run(plans.map(ordinary)).summary.disk_reads == reads
}

test "ten thrifty jobs within 2x of each other's speed cost one pass" {
  Outcome { trips, summary } = run(close_speeds())
  expect summary == Summary { jobs: 10, blocks_delivered: 100_000, disk_reads: 10_000 }
  expect 8900ms <= trips[0].held_back <= 9s and trips[9].held_back == 0s
}

test "thrifty jobs whose ranges overlap cost one read for each block" {
  summary = run(overlapping()).summary
  expect summary.blocks_delivered == 40_000 and summary.disk_reads == 9600
}

test "thrifty jobs whose ranges are apart never wait" {
  Outcome { trips, summary } =
    run([part(1ms, 0, 2000), part(3ms, 4000, 6000), part(2ms, 7000, 9000)])
  expect trips.all(trip => trip.waits == 0) and summary.disk_reads == 6000
}

test "an ordinary job is only briefly slowed by thrifty ones, which go on sharing" {
  Outcome { trips, summary } = run(one_urgent())
  expect trips[3].held_back <= 500ms and summary.disk_reads <= 20_100
  expect summary.laggards_moved == 3
}

test "a late thrifty job joins where the scan is, and wraps" {
  Outcome { trips, summary } = run(one_late())
  expect 4980 <= trips[2].blocks[0] <= 5020 and summary.disk_reads <= 15_100
  expect "{summary}".lines().size == 5
}

test "a job that runs out is counted, and the others go on sharing" {
  Outcome { trips, summary } = run(one_short_allowance())
  expect trips[0].held_back == 2s and summary.disk_reads <= 19_100
  expect "{summary}".lines().last() == "ran out           1"
}

test "a stuck job costs a thrifty one its whole allowance" {
  stuck = ordinary(Plan { pace: forever })
  Outcome { trips, summary } =
    run([Plan { pace: 1ms, request: Request { ..thrifty, allowance: 5s } }, stuck])
  expect trips[0].held_back == 5s and trips[0].blocks.size == 10_000 and trips[1].blocks == [0]
  expect summary.disk_reads == 10_000 and summary.ran_out == 1
}

test "a short job that runs out doesn't cost the others a second pass" {
  first_block = each(0, 50)  // It leads the group, or its range is further on.
  short = Plan {
    pace: 1ms,
    request: Request { ..thrifty, allowance: 0s, first_block, end_block: 500 },
  }

  summary = run([short, Plan { pace: 1ms }, Plan { pace: 3ms }]).summary
  expect summary.ran_out == 1 and summary.disk_reads <= 10_500
}

test "thrifty jobs that a short urgent one has split up don't wait to get back together" {
  urgent = Plan { pace: 1ms, request: Request { allowance: 0s, end_block: 500 } }
  Outcome { trips, summary } = run([urgent, Plan { pace: 1ms }, Plan { pace: 3ms }])
  expect trips[1].waits == 0 and summary.ran_out == 0
  expect summary.disk_reads == 19_992
}
