// A lost wake does no harm that a count of blocks would show. But these jobs and their scanner
// would each wait for an hour, and the work takes moments, so it shows in how long a job was held
// back.

import carousel { Request, Settings }
import cores
import sim
import tasks
import ../riding { SharedScanner, ride }
import ./helpers/common { WatchedFile, patient }
import ./helpers/drawing { Edges, small_block_count }
import ./helpers/jobs { GaveUp, Placement }
import ./helpers/rides { ride_range, scans_of }

locked port Scans = SharedScanner<WatchedFile>

const settings = Settings { block_size: 1, patience: 1h }
const limits = tasks.Limits { memory: 256 << 10 }

type Pace = Int where 0 <= it <= 3  // In milliseconds for each block.
type Ending = finishes | gives_up | is_canceled | panics | runs_out_of_memory

data Plan {
  edges: Edges = Edges {},
  pace: Pace = 0,
  ending: Ending = :finishes,
  is_thrifty: Bool = false,
}

type Plans = List<Plan> where it.size <= 4

fn run_job(plan: Plan) {
  request = Request {
    allowance: 1h,
    first_block: plan.edges.first(),
    end_block: plan.edges.end(),
    is_thrifty: plan.is_thrifty,
  }

  var kept = List<u8>()
  _ = tasks.within(if plan.ending is :is_canceled { 4ms } else { 24h }, () => {
    _ = ride(Scans, request, _ => {
      if plan.pace > 0 { _ = tasks.sleep(plan.pace * 1ms) }
      match plan.ending {
        :gives_up => fail GaveUp {}
        :panics => panic("a bug in a report")
        :runs_out_of_memory => kept.grow_by(limits.memory, 0)
        :finishes | :is_canceled => {}
      }
    }) catch _ {}
  })
}

// Returns how long the job took, however it ended.
fn time_job(plan: Plan) -> Duration {
  start = Clock.monotonic()
  if plan.ending is :panics | :runs_out_of_memory {
    tasks.isolated(limits, () => run_job(plan)) catch tasks.StopReport(_) {}
  } else {
    run_job(plan)
  }

  Clock.monotonic() - start
}

test "a leader is woken however the job in its way moves on" {
  sim.allow_panics(1)
  laggard = Plan {
    pace: 3,
    ending: each(Ending.all),
    edges: Edges { other: each(1, small_block_count) },
  }

  leader = Plan { is_thrifty: each(false, true) }
  with Scans = scans_of(small_block_count, Settings { ..settings, ring_size: 3 }) {
    expect tasks.map([leader, leader, laggard], time_job).all(time => time < 1m)
  }
}

test "no wake is lost between two cores that keep waiting for each other" {
  plan = Plan { is_thrifty: each(false, true) }
  simulate(only: [], () => {
    with Scans = scans_of(small_block_count, Settings { ..settings, ring_size: 2 }) {
      expect cores.map([plan, plan], time_job).all(time => time < 1m)
    }
  })
}

test "no wake is lost among any jobs, even if reads fail" (
  others: Plans,
  placement: Placement,
  has_bad_disk: Bool,
  warms_buffers: Bool,
) {
  plans = others + [Plan {}]
  simulate(only: [], () => {
    sim.allow_panics(others.size)
    chosen = Settings { ..settings, ring_size: 2 + Sim.below(3), warms_buffers }
    with Scans = scans_of(small_block_count, chosen, if has_bad_disk { 7 } else { none }) {
      times = placement.map(plans, time_job)
      expect times.all(time => time < 1m)
    }
  })
}

// What a job is waiting for, while another gets many blocks.
type Cause = scan_to_arrive | stuck_laggard | stuck_scan

test "a waiting job isn't woken for the blocks that others get meanwhile" (
  cause: Cause,
  is_thrifty: Bool,
  is_sequential: Bool,
) {
  sim.set_max_delay(0ms)
  (busy_blocks, ring_size) = (100 + Sim.below(100), 2 + Sim.below(15))
  first_block = match cause {
    :scan_to_arrive => 1000 + busy_blocks - 1
    :stuck_laggard => ring_size
    :stuck_scan => ring_size + 1 + Sim.below(50)
  }

  waiter = Request {
    allowance: 1h,
    first_block,
    end_block: first_block + 1,
    is_thrifty,
    is_sequential,
  }

  busy = Request { allowance: 0s, first_block: 1000, end_block: 1000 + busy_blocks }
  with Scans = scans_of(2000, Settings { ..settings, ring_size }) {
    (_, _, report) = tasks.all(
      () => if cause is not :scan_to_arrive { stick_at_first_block() },
      () => {
        _ = tasks.sleep(1ms)
        ride(Scans, busy, _ => { _ = tasks.sleep(1ms) })
      },
      () => {
        _ = tasks.sleep(2ms)
        ride(Scans, waiter, _ => {})
      },
    )

    expect report.held_back >= (busy_blocks - ring_size - 2) * 1ms
    expect Scans.next.calls.size < Scans.summary().blocks_delivered + 10
  }
}

fn stick_at_first_block() {
  expect ride(Scans, Request { allowance: 1h, end_block: 100 }, _ => {
    _ = tasks.sleep(1s)
    fail GaveUp {}
  }) fails GaveUp {}
}

test "a job that's woken doesn't seem to its caller to have been interrupted" {
  sim.set_max_delay(0ms)
  with rides.Scans = scans_of(20) {
    (_, leader) = tasks.all(
      () => ride_range(patient, 20, 1ms),
      () => tasks.within(1h, () => ride_range(patient, 20, 0ms)),
    )
    expect leader is :whole(report) and report.held_back > 0s
  }
}
