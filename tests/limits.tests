// Whether a job is stopped for memory depends only on what that job asks for. These blocks are much
// larger than a job's own room, so one that was charged for an extra buffer would be stopped.

import carousel { Block, Request, Scanner, Settings }
import sim
import tasks
import ../file { Source }
import ../riding { SharedScanner, ride, share }
import ./helpers/common { at }
import ./helpers/drawing { Edges, small_block_count }
import ./helpers/jobs { Placement }

const block_size = 1 << 20
const own_room = 256 << 10

// It writes only the two ends of a block, which keeps large blocks quick.
data StampedFile {}

StampedFile is Source {
  fn size(self) -> Size { small_block_count * block_size }

  fn read(edit self, offset: Size, edit buffer: [u8]) {
    for at in [0, buffer.size - 1] { buffer[at] = u8(1 + offset / block_size) }
  }
}

locked port Scans = SharedScanner<StampedFile>

type Pace = Int where 0 <= it <= 2  // In milliseconds for each block.
type Kind = limited | limited_and_greedy | plain | plain_and_keeps_blocks

data Plan { kind: Kind, edges: Edges = Edges {}, pace: Pace = 0, is_patient: Bool = true }

type Plans = List<Plan> where it.size <= 3
data Round { plans: Plans, placement: Placement }
type History = List<Round> where it.size <= 2

fn is_right(block: Block) -> Bool {
  [0, block_size - 1].all(at => block.bytes()[at] == block.number + 1)
}

// Returns the numbers of the blocks that the job saw.
fn run_job(plan: Plan) -> List<Int> {
  allowance = if plan.is_patient { 1h } else { 0s }
  var seen = List<Int>(), kept = List<Block>(), own = List<u8>()
  _ = ride(
    Scans,
    Request { allowance, first_block: plan.edges.first(), end_block: plan.edges.end() },
    block => {
      if plan.pace > 0 { _ = tasks.sleep(plan.pace * 1ms) }
      expect is_right(block)
      seen.push(block.number)
      if plan.kind is :plain_and_keeps_blocks { kept.push(block) }
      if plan.kind is :limited_and_greedy { own.grow_by(2 * block_size, 0) }
    },
  )

  expect kept.all(is_right)
  seen.sorted()
}

fn check_job(plan: Plan, limits: tasks.Limits) {
  range = List.filled_by(plan.edges.end() - plan.edges.first(), i => plan.edges.first() + i)
  if plan.kind is :plain | :plain_and_keeps_blocks {
    expect run_job(plan) == range
  } else if plan.kind is :limited_and_greedy and not range.is_empty() {
    expect tasks.isolated(limits, () => run_job(plan)) fails tasks.StopReport {
      reason: :memory,
      ..,
    }
  } else {
    expect tasks.isolated(limits, () => run_job(plan)) == range
  }
}

test "a job is stopped only for its own memory, whatever other jobs have done or are doing" (
  history: History,
  neighbors: Plans,
  placement: Placement,
  warms_buffers: Bool,
) {
  limits = tasks.Limits { memory: if warms_buffers { own_room + block_size } else { own_room } }
  simulate(only: [], () => {
    sim.allow_panics(history.sum(round => round.plans.size) + neighbors.size)
    settings = Settings { block_size, ring_size: 2 + Sim.below(3), warms_buffers }
    with Scans = share(Scanner.new(StampedFile {}, settings)) {
      for round in history { check_jobs(round.plans, round.placement, limits) }
      check_jobs(neighbors + [Plan { kind: :limited }], placement, limits)
    }
  })
}

fn check_jobs(plans: [Plan], placement: Placement, limits: tasks.Limits) {
  _ = placement.map(plans, plan => check_job(plan, limits))
}
