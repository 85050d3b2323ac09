// Runs jobs on real threads, each with a limit on its memory. The scanner's buffers mustn't count
// toward it, apart from one block if they're to be warmed.

import carousel { Block, Request, Scanner, Settings, SimulatedFile }
import cores
import runtime
import tasks
import ../riding { SharedScanner }
import ../tests/helpers/jobs { spot_check_bytes }

locked port Scans = SharedScanner<SimulatedFile>

const file_size = 2 << 30
const room_for_ride = 8 << 10  // What the README says that a job needs.
const large_blocks = Settings { block_size: 256 << 10 }

data Plan { allowance: Duration = 1h, is_greedy: Bool = false }

const the_four: List<Plan> = [Plan {}, Plan {}, Plan {}, Plan { allowance: 0s }]

fn scans_with(settings: Settings) -> SharedScanner<SimulatedFile> {
  riding.share(Scanner.new(SimulatedFile.new(file_size), settings))
}

fn run_plain_job() {
  _ = riding.ride(Scans, Request { allowance: 1h, end_block: 1 }, _ => {})
}

// Returns how many blocks each job got, or none for one that was stopped for its memory.
fn run_on_cores(plans: [Plan], memory: Size) -> List<Int?> {
  cores.map(plans, plan => {
    tasks.isolated(
      tasks.Limits { memory },
      () => some(run_job(plan)),
    ) catch tasks.StopReport(stop) {
      if stop.reason is not :memory { panic("a job was stopped: {stop}") }
      none
    }
  })
}

// Each block has to follow the one before, so a job that gets enough has had each of them once.
fn run_job(plan: Plan) -> Int {
  var count = 0, due: Int? = none, own = List<u8>()
  _ = riding.ride(Scans, Request { allowance: plan.allowance }, block => {
    if due is some(offset) and block.offset != offset { panic("a block is out of turn") }
    due = (block.offset + block.bytes().size) % file_size
    spot_check_bytes(block)
    count += 1
    if plan.is_greedy and block.number % 100 == 99 { own.grow_by(1 << 20, 1) }
  })

  if not own.is_empty() { panic("a job's own memory didn't count") }
  count
}

fn check_counts(got: [Int?], expected: [Int?]) {
  if got != expected {
    panic("the jobs got {got.map(count => count else 0)} blocks")
  }
}

fn check_summary(jobs: Size, blocks_delivered: Size) {
  summary = Scans.summary()
  if summary.jobs != jobs or summary.blocks_delivered != blocks_delivered {
    panic("the summary is wrong:\n{summary}")
  }
}

fn on_a_new_scanner() {
  with Scans = scans_with(large_blocks) {
    check_counts(run_on_cores(the_four, 128 << 10), [8192, 8192, 8192, 8192])
  }
}

fn after_a_plain_job() {
  with Scans = scans_with(large_blocks) {
    run_plain_job()
    check_counts(run_on_cores(the_four, 128 << 10), [8192, 8192, 8192, 8192])
    check_summary(5, 32_769)
  }
}

fn with_the_default_settings() {
  with Scans = scans_with(Settings {}) {
    run_plain_job()
    check_counts(run_on_cores(the_four, 48 << 10), [32_768, 32_768, 32_768, 32_768])
    check_summary(5, 131_073)
  }
}

fn beside_a_greedy_job() {
  with Scans = scans_with(large_blocks) {
    run_plain_job()
    plans = [Plan {}, Plan {}, Plan {}, Plan { is_greedy: true }]
    check_counts(run_on_cores(plans, 128 << 10), [8192, 8192, 8192, none])
  }
}

fn in_two_rounds() {
  with Scans = scans_with(large_blocks) {
    for _ in 0..2 {
      run_plain_job()
      check_counts(run_on_cores(the_four, 128 << 10), [8192, 8192, 8192, 8192])
    }

    check_summary(10, 65_538)
  }
}

// A limit is a loose cap, so this also asks the runtime what each job has been charged.
fn beside_a_job_that_keeps_blocks(warms_buffers: Bool) {
  settings = Settings { ..large_blocks, warms_buffers }
  room = room_for_ride + if warms_buffers { settings.block_size } else { 0 }
  request = Request { allowance: 1h, end_block: 500 }
  with Scans = scans_with(settings) {
    _ = cores.map([true, false, false, false], keeps_blocks => if keeps_blocks {
      var kept = List<Block>()
      _ = riding.ride(Scans, request, block => kept.push(block))
      for block in kept { spot_check_bytes(block) }
    } else {
      _ = tasks.isolated(tasks.Limits { memory: room }, () => riding.ride(Scans, request, _ => {
        left = runtime.read(:memory_left) else panic("this job has a limit")
        if left <= 0 { panic("a job was charged for more than its room") }
      }))
    })

    check_summary(4, 2000)
  }
}

fn main() {
  on_a_new_scanner()
  after_a_plain_job()
  with_the_default_settings()
  beside_a_greedy_job()
  in_two_rounds()
  for warms_buffers in [false, true] { beside_a_job_that_keeps_blocks(warms_buffers) }
}
