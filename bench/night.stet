// Times a night's reports on a simulated file of 64 GiB. Each counts a byte value in its blocks.
//
//     night [--thrifty] [LOAD [SHRINK]]
//
// With --thrifty every report is thrifty, and otherwise none is. Without a LOAD it runs all five.
// SHRINK makes the file and every range that many times smaller.
// The answers go to standard output, and what varies from run to run goes to standard error.

import carousel { Block, Job, Request, Scanner, Settings, SimulatedFile, Summary }
import cores
import random
import tasks
import ../riding { SharedScanner }

shared port TaskScans = SharedScanner<SimulatedFile>
locked port CoreScans = SharedScanner<SimulatedFile>
locked port Progress = Thirds { finish_one, finished }

type Load = ten_tasks | ten_on_cores | ten_on_warm_cores | thousand_tasks | thousand_in_loop

const block_size = 64 << 10
const full_block_count = 1 << 20
const most_under_way = 200
const progressed = tasks.Notify.new()

data Plan {
  wanted: u8,
  request: Request = Request { allowance: 1m },
  work: Size = 1,          // How many times it goes through each block, for a new value each time.
  starts_after: Size = 0,  // In thirds of the first report's pass.
}

// How far the first report has got, so that the late ones join at the same place at any speed.
type Thirds { count: Size = 0 }

fn Thirds.finish_one(edit self) {
  @count += 1
  progressed.wake_all()
}

fn Thirds.finished(self) -> Size { @count }

fn range(first_block: Int, size: Int) -> Request {
  Request { allowance: 1m, first_block, end_block: first_block + size }
}

fn ten_plans(block_count: Size) -> List<Plan> {
  quarter = block_count / 4
  [
    Plan { wanted: 'a' },
    Plan { wanted: 'b' },
    Plan { wanted: 'c', work: 4 },
    Plan { wanted: 'g', work: 4 },
    Plan { wanted: 'k' },
    Plan { wanted: 'l' },
    Plan { wanted: 'm', request: range(quarter, quarter) },
    Plan { wanted: 'n', request: range(3 * quarter, quarter) },
    Plan { wanted: 'o', starts_after: 1 },
    Plan { wanted: 'p', starts_after: 2 },
  ]
}

// Their ranges are from 64 MiB to 1 GiB, in the file's last 8 GiB.
fn thousand_plans(block_count: Size) -> List<Plan> {
  var rng = random.new(1)
  (smallest, largest, region) = (block_count / 1024, block_count / 64, block_count / 8)
  List.filled_by(1000, _ => {
    size = smallest + rng.below(largest - smallest + 1)
    first = block_count - region + rng.below(region - size + 1)
    Plan { wanted: u8(rng.below(256)), request: range(first, size), work: 1 + rng.below(4) }
  })
}

fn Plan.count_in(self, block: Block) -> Int {
  var count = 0
  for i in 0..@work {
    wanted = @wanted +% u8(i)
    count += block.bytes().count(byte => byte == wanted)
  }

  count
}

// Runs a report as a task, and returns its count.
fn report(scans: port SharedScanner<SimulatedFile>, plan: Plan, third: Size? = none) -> Int {
  _ = progressed.wait_until(() => Progress.finished() >= plan.starts_after)
  var count = 0, blocks = 0
  _ = riding.ride(scans, plan.request, block => {
    count += plan.count_in(block)
    blocks += 1
    if third is some(size) and (blocks == size or blocks == 2 * size) { Progress.finish_one() }
  })

  count
}

fn as_tasks(take scanner: Scanner<SimulatedFile>, plans: [Plan]) -> (Int, Summary) {
  third = scanner.block_count / 3
  with TaskScans = riding.share(scanner), Progress = Thirds {} {
    counts = tasks.map_index(plans.size, max_tasks: most_under_way, i => {
      report(TaskScans, plans[i], if i == 0 { third } else { none })
    })

    (counts.sum(), TaskScans.summary())
  }
}

fn on_four_cores(take scanner: Scanner<SimulatedFile>, plans: [Plan]) -> (Int, Summary) {
  third = scanner.block_count / 3
  with CoreScans = riding.share(scanner), Progress = Thirds {} {
    counts = cores.map([0, 1, 2, 3], core => {
      tasks
        .map_index((plans.size - core).ceil_div(4), turn => {
          i = 4 * turn + core
          report(CoreScans, plans[i], if i == 0 { third } else { none })
        })
        .sum()
    })

    (counts.sum(), CoreScans.summary())
  }
}

// Each report gets an equal share of the time, so one with more work has fewer turns.
fn in_own_loop(take scanner: Scanner<SimulatedFile>, plans: [Plan]) -> (Int, Summary) {
  var under_way = List<(Job, Plan)>(), started = 0, round = 0, count = 0
  while started < plans.size or not under_way.is_empty() {
    while started < plans.size and under_way.size < most_under_way {
      under_way.push((scanner.join(plans[started].request), plans[started]))
      started += 1
    }

    for i in reverse 0..under_way.size {
      (job, plan) = under_way[i]
      if round % plan.work != 0 { continue }
      match scanner.next(job, Clock.monotonic()) {
        :block(block) => count += plan.count_in(block)
        :wait(_) => {}
        :done(_) => _ = under_way.swap_remove(i)
      }
    }

    round += 1
  }

  (count, scanner.summary)
}

fn measure(load: Load, block_count: Size, is_thrifty: Bool) {
  var plans = match load {
    :ten_tasks | :ten_on_cores | :ten_on_warm_cores => ten_plans(block_count)
    :thousand_tasks | :thousand_in_loop => thousand_plans(block_count)
  }

  for edit plan in plans { plan.request.is_thrifty = is_thrifty }

  start = Clock.monotonic()
  settings = Settings { warms_buffers: load is :ten_on_warm_cores }
  scanner = Scanner.new(SimulatedFile.new(block_count * block_size), settings)
  (count, summary) = match load {
    :ten_tasks | :thousand_tasks => as_tasks(scanner, plans)
    :ten_on_cores | :ten_on_warm_cores => on_four_cores(scanner, plans)
    :thousand_in_loop => in_own_loop(scanner, plans)
  }

  time = Clock.monotonic() - start
  Console.print("{load.name}: {count} found in {summary.blocks_delivered} blocks")
  Log.line(
    "{time.ms()} ms, {summary.disk_reads} reads, {summary.laggards_moved} laggards moved, {summary.ran_out} ran out"
  )
}

fn main() {
  is_thrifty = Env.args().any(arg => arg == "--thrifty")
  args = Env.args().filter(arg => arg != "--thrifty")
  shrink = if args.get(1) is some(arg) { arg.to_int() else panic("SHRINK is a number") } else { 1 }
  for load in Load.all {
    if args.is_empty() or args[0] == load.name {
      measure(load, full_block_count / shrink, is_thrifty)
    }
  }
}
