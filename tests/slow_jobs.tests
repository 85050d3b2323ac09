// Jobs of drawn speeds and habits under `ride`. One that computes holds up its whole core.

import carousel { Request, Scanner, Settings, SimulatedFile, Summary }
import random
import sim
import tasks
import ../riding { SharedScanner, ride, share }

shared port Scans = SharedScanner<SimulatedFile>

const block_count = 1000
const patience = 1s

type Count = Int where 1 <= it <= 3
type Batch = Int where 1 <= it <= 12
type RingSize = Int where 2 <= it <= 32

data Plan {
  pace: Duration,    // For each block, on average.
  batch: Batch = 1,  // It saves up the work of this many blocks, and does it all at once.
  sleeps: Bool = false,
  is_thrifty: Bool = false,
}

// Returns how long each job took.
fn run(plans: [Plan], ring_size: RingSize) -> (List<Duration>, Summary) {
  sim.set_max_delay(0ms)
  settings = Settings { block_size: 1, ring_size, patience }
  with Scans = share(Scanner.new(SimulatedFile.new(block_count), settings)) {
    start = Clock.monotonic()
    times = tasks.map(plans, plan => {
      _ = ride(Scans, Request { allowance: 1h, is_thrifty: plan.is_thrifty }, block => {
        if plan.pace == 0s or (block.number + 1) % plan.batch != 0 { return }
        time = plan.batch * plan.pace
        if plan.sleeps { _ = tasks.sleep(time) } else { sim.block_core(time) }
      })

      Clock.monotonic() - start
    })

    (times, Scans.summary())
  }
}

test "much slower jobs hold up ordinary ones only briefly" (
  quick_count: Count,
  slow_count: Count,
  batch: Batch,
  sleeps: Bool,
  is_thrifty: Bool,
  ring_size: RingSize,
  seed: u64,
) {
  var rng = random.new(seed)
  quick = Plan { pace: rng.below(2) * 1ms }
  slow = Plan { pace: (10 + 10 * rng.below(3)) * 1ms, batch, sleeps, is_thrifty }
  var plans = List.filled(quick_count, quick) + List.filled(slow_count, slow)
  rng.shuffle(edit plans)
  (times, summary) = run(plans, ring_size)

  // A quick job has to share its core, and each slow one has its own patience. Nothing interrupts a
  // batch, and in a test a job keeps the core until it waits, which can take two rings' worth.
  fair_time = block_count * quick.pace * (if sleeps { quick_count } else { plans.size })
  limit =
    fair_time + (1 + slow_count) * patience + slow_count * (4 * batch + 2 * ring_size) * slow.pace
  expect summary.laggards_moved > 0
  for at, plan in plans {
    if plan == quick { expect times[at] <= limit }
  }
}

test "jobs that do like work stay together" (
  other_count: Count,
  batch: Batch,
  sleeps: Bool,
  ring_size: RingSize,
) {
  plan = Plan { pace: (1 + Sim.below(5)) * 1ms, batch, sleeps }
  (_, summary) = run(List.filled(1 + other_count, plan), ring_size)
  expect summary.laggards_moved == 0 and summary.disk_reads == block_count
}

test "on one core, a job is moved only if it takes more than five times as long" {
  times = each(1, 2, 4, 6, 10)  // At just five, it depends on rounding.
  (_, summary) = run([Plan { pace: 1ms }, Plan { pace: times * 1ms }], 16)
  expect summary.laggards_moved == Int(times > 5)
}

test "the quick jobs share one scan, and the slow ones the other" {
  (quick_count, slow_count) = each((1, 2), (1, 3), (2, 1), (3, 1), (3, 2))
  plans =
    List.filled(quick_count, Plan { pace: 0ms }) + List.filled(slow_count, Plan { pace: 10ms })
  (_, summary) = run(plans, each(5, 16, 21))
  expect summary.laggards_moved == slow_count and summary.disk_reads <= 2 * block_count
}

test "a thrifty job doesn't make a slower one a laggard" {
  slow = Plan { pace: 10ms, is_thrifty: each(false, true) }
  (_, summary) = run([Plan { pace: 0ms, is_thrifty: true }, slow], 16)
  expect summary.laggards_moved == 0 and summary.disk_reads == block_count
}
