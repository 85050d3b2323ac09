// Runs jobs of different speeds in one loop, on a made-up clock where reads take no time.

import carousel { Job, Request, Scanner, Settings, SimulatedFile, Summary }
import ../helpers { at }

const block_count = 10_000
const settings = Settings { block_size: 1, ring_size: 16, patience: 100ms }

// A job's pace is the time from getting a block to asking for the next.
data Plan { pace: Duration, request: Request = Request { allowance: 1h }, joins_at: Duration = 0s }

data Trip {
  job: Job? = none,
  due: Duration?,  // When it next joins or asks, or none if it never will.
  is_waiting: Bool = false,
  waits: Size = 0,
  blocks: List<Int> = [],
  held_back: Duration = 0s,
}

data Outcome { trips: List<Trip>, summary: Summary }

fn Trip.ask(edit self, edit scanner: Scanner<SimulatedFile>, job: Job, plan: Plan, now: Duration) {
  step = scanner.next(job, at(now))
  @is_waiting = step is :wait(_)
  match step {
    :block(block) => {
      @blocks.push(block.number)
      @due = if plan.pace == forever { none } else { now + plan.pace }
    }
    :wait(time) => {
      @waits += 1
      @due = now + time
    }
    :done(report) => {
      @held_back = report.held_back
      @due = none
      expect_whole_range(@blocks, plan.request)
    }
  }
}

// The job got each block of its range once, in order, with at most one wrap.
fn expect_whole_range(blocks: [Int], request: Request) {
  first = request.first_block
  size = (request.end_block else block_count) - first
  expect blocks == List.filled_by(size, i => first + (blocks[0] - first + i) % size)
}

// A waiting job asks again whenever another has moved, or its wait is up.
fn run(plans: [Plan]) -> Outcome {
  var scanner = Scanner.new(SimulatedFile.new(block_count), settings)
  var trips = plans.map(plan => Trip { due: plan.joins_at })
  while trips.filter_map(trip => trip.due).min() is some(now) {
    for i, edit trip in trips {
      if trip.job is none and trip.due == now { trip.job = scanner.join(plans[i].request) }
    }

    delivered = scanner.summary.blocks_delivered
    for i, edit trip in trips {
      if trip.due == now and trip.job is some(job) { trip.ask(edit scanner, job, plans[i], now) }
    }

    if scanner.summary.blocks_delivered == delivered { continue }
    for edit trip in trips {
      if trip.is_waiting { trip.due = now }
    }
  }

  Outcome { trips, summary: scanner.summary }
}

fn part(pace: Duration, first_block: Int, end_block: Int) -> Plan {
  Plan { pace, request: Request { allowance: 1h, first_block, end_block } }
}

fn close_speeds() -> List<Plan> { List.filled_by(10, k => Plan { pace: 1ms + k * 100us }) }

fn overlapping() -> List<Plan> {
  List.filled_by(20, k => part((1 + k % 4) * 1ms, 400 * k, 400 * k + 2000))
}

fn one_urgent() -> List<Plan> {
  [Plan { pace: 2ms }, Plan { pace: 3ms }, Plan { pace: 4ms }, Plan { pace: 1ms }]
}

fn one_short_allowance() -> List<Plan> {
  [Plan { pace: 1ms, request: Request { allowance: 2s } }, Plan { pace: 2ms }, Plan { pace: 3ms }]
}

fn one_late() -> List<Plan> {
  [Plan { pace: 1ms }, Plan { pace: 2ms }, Plan { pace: 1500us, joins_at: 10s }]
}

test "ordinary jobs of mixed speeds share little" {
  (plans, reads) = each(
    (close_speeds(), 81_071),
    (overlapping(), 33_985),
    (one_urgent(), 39_444),
    (one_short_allowance(), 29_669),
    (one_late(), 29_784),
  )

  expect run(plans).summary.disk_reads == reads
}
