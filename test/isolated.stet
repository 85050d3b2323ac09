// Runs jobs on real threads, each with a memory limit that's smaller than a block. The scanner's
// buffers mustn't count toward it.

import carousel { Block, Request, Scanner, Settings, SimulatedFile }
import cores
import tasks
import ../riding { SharedScanner }

locked port Scans = SharedScanner<SimulatedFile>

const file_size = 2 << 30
const large_blocks = Settings { block_size: 256 << 10 }

data Plan { allowance: Duration = 1h, is_greedy: Bool = false }

const the_four: List<Plan> = [Plan {}, Plan {}, Plan {}, Plan { allowance: 0s }]

fn scans_with(settings: Settings) -> SharedScanner<SimulatedFile> {
  riding.share(Scanner.new(SimulatedFile.new(file_size), settings))
}

fn run_plain_job() {
  _ = riding.ride(Scans, Request { allowance: 1h, end_block: 1 }, _ => {})
}

// Returns how many blocks each job got, or none for one that was stopped for its memory.
fn run_on_cores(plans: [Plan], memory: Size) -> List<Int?> {
  cores.map(plans, plan => {
    tasks.isolated(
      tasks.Limits { memory },
      () => some(run_job(plan)),
    ) catch tasks.StopReport(stop) {
      if stop.reason is not :memory { panic("a job was stopped: {stop}") }
      none
    }
  })
}

// Each block has to follow the one before, so a job that gets enough has had each of them once.
fn run_job(plan: Plan) -> Int {
  var count = 0, due: Int? = none, own = List<u8>()
  _ = riding.ride(Scans, Request { allowance: plan.allowance }, block => {
    if due is some(offset) and block.offset != offset { panic("a block is out of turn") }
    due = (block.offset + block.bytes().size) % file_size
    check_bytes(block)
    count += 1
    if plan.is_greedy and block.number % 100 == 99 { own.grow_by(1 << 20, 1) }
  })

  if not own.is_empty() { panic("a job's own memory didn't count") }
  count
}

fn check_bytes(block: Block) {
  bytes = block.bytes()
  for at in [0, bytes.size / 2, bytes.size - 1] {
    if bytes[at] != SimulatedFile.byte_at(block.offset + at) { panic("a block has wrong bytes") }
  }
}

fn check_counts(got: [Int?], expected: [Int?]) {
  if got != expected {
    panic("the jobs got {got.map(count => count else 0)} blocks")
  }
}

fn check_summary(jobs: Size, blocks_delivered: Size) {
  summary = Scans.summary()
  if summary.jobs != jobs or summary.blocks_delivered != blocks_delivered {
    panic("the summary is wrong:\n{summary}")
  }
}

fn on_a_new_scanner() {
  with Scans = scans_with(large_blocks) {
    check_counts(run_on_cores(the_four, 128 << 10), [8192, 8192, 8192, 8192])
  }
}

fn after_a_plain_job() {
  with Scans = scans_with(large_blocks) {
    run_plain_job()
    check_counts(run_on_cores(the_four, 128 << 10), [8192, 8192, 8192, 8192])
    check_summary(5, 32_769)
  }
}

fn with_the_default_settings() {
  with Scans = scans_with(Settings {}) {
    run_plain_job()
    check_counts(run_on_cores(the_four, 48 << 10), [32_768, 32_768, 32_768, 32_768])
    check_summary(5, 131_073)
  }
}

fn beside_a_greedy_job() {
  with Scans = scans_with(large_blocks) {
    run_plain_job()
    plans = [Plan {}, Plan {}, Plan {}, Plan { is_greedy: true }]
    check_counts(run_on_cores(plans, 128 << 10), [8192, 8192, 8192, none])
  }
}

fn in_two_rounds() {
  with Scans = scans_with(large_blocks) {
    for _ in 0..2 {
      run_plain_job()
      check_counts(run_on_cores(the_four, 128 << 10), [8192, 8192, 8192, 8192])
    }

    check_summary(10, 65_538)
  }
}

fn main() {
  on_a_new_scanner()
  after_a_plain_job()
  with_the_default_settings()
  beside_a_greedy_job()
  in_two_rounds()
}
