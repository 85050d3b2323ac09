// Runs jobs of different speeds in one loop, on a made-up clock where reads take no time.

import carousel { Job, Request, Scanner, Settings, SimulatedFile, Summary }
import ./common { at, thrifty }

const block_count = 10_000
const settings = Settings { block_size: 1, ring_size: 16, patience: 100ms }

// A job's pace is the time from getting a block to asking for the next.
pub data Plan { pace: Duration, request: Request = thrifty, joins_at: Duration = 0s }

pub data Trip {
  job: Job? = none,
  due: Duration?,  // When it next joins or asks, or none if it never will.
  is_waiting: Bool = false,
  waits: Size = 0,
  reads: Size = 0,  // Those that its own calls made.
  blocks: List<Int> = [],
  held_back: Duration = 0s,
}

pub data Outcome { trips: List<Trip>, summary: Summary }

fn Trip.ask(edit self, edit scanner: Scanner<SimulatedFile>, job: Job, plan: Plan, now: Duration) {
  reads_before = scanner.summary.disk_reads
  step = scanner.next(job, at(now))
  @reads += scanner.summary.disk_reads - reads_before
  @is_waiting = step is :wait(_)
  match step {
    :block(block) => {
      @blocks.push(block.number)
      @due = if plan.pace == forever { none } else { now + plan.pace }
    }
    :wait(time) => {
      @waits += 1
      @due = now + time
    }
    :done(report) => {
      @held_back = report.held_back
      @due = none
      expect_whole_range(@blocks, plan.request)
    }
  }
}

// The job got each block of its range once, in order. It may wrap once, unless it's sequential.
fn expect_whole_range(blocks: [Int], request: Request) {
  first = request.first_block
  size = (request.end_block else block_count) - first
  expect blocks == List.filled_by(size, i => first + (blocks[0] - first + i) % size)
  if request.is_sequential { expect blocks[0] == first }
}

// A waiting job asks again whenever another has moved, or its wait is up.
pub fn run(plans: [Plan]) -> Outcome {
  var scanner = Scanner.new(SimulatedFile.new(block_count), settings)
  var trips = plans.map(plan => Trip { due: plan.joins_at })
  while trips.filter_map(trip => trip.due).min() is some(now) {
    for i, edit trip in trips {
      if trip.job is none and trip.due == now { trip.job = scanner.join(plans[i].request) }
    }

    delivered = scanner.summary.blocks_delivered
    for i, edit trip in trips {
      if trip.due == now and trip.job is some(job) { trip.ask(edit scanner, job, plans[i], now) }
    }

    if scanner.summary.blocks_delivered == delivered { continue }
    for edit trip in trips {
      if trip.is_waiting { trip.due = now }
    }
  }

  Outcome { trips, summary: scanner.summary }
}
