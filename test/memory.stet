// Runs a short load and then a much longer one, as tasks and on real threads, and checks that the
// process hasn't grown. Keeping a few bytes for each block, each wait or each job that has gone
// would show. It asks the runtime, since a task's limit on memory leaves out a shared value.

import carousel { Request, Scanner, Settings, SimulatedFile }
import cores
import runtime
import tasks
import ../riding { SharedScanner }
import ../tests/helpers/jobs { GaveUp }

locked port Scans = SharedScanner<SimulatedFile>

const settings = Settings { block_size: 64, ring_size: 4 }
const most_growth = 2 << 20

// Two of these jobs share a scan, one has the other, and two read alone.
const first_blocks = [0, 0, 1 << 30, 1 << 40, 1 << 45]

fn memory_in_use() -> Int {
  runtime.read(:resident) else panic("a native program knows its size")
}

// Returns the memory in use as the job ends, which includes whatever it has kept.
fn run_job(first_block: Int, size: Int) -> Int {
  var seen = 0, memory = 0
  _ = riding.ride(
    Scans,
    Request { allowance: 1h, first_block, end_block: first_block + size },
    _ => {
      seen += 1
      if first_block > 0 { _ = tasks.sleep(0s) }  // The next job reads while this holds its block.
      if seen == size { memory = memory_in_use() }
    },
  )

  memory
}

fn peak_memory(size: Int, warms_buffers: Bool) -> Int {
  scanner = Scanner.new(SimulatedFile.new(1 << 56), Settings { ..settings, warms_buffers })
  with Scans = riding.share(scanner) { run_load(size) }
}

fn run_load(size: Int) -> Int {
  for first_block in 0..size / 10 {
    request = Request { allowance: 1h, first_block, end_block: first_block + 2 }
    _ = riding.ride(Scans, request, _ => {})
    _ = riding.ride(Scans, request, _ => { fail GaveUp {} }) catch GaveUp(_) {}
  }

  as_tasks = tasks.map(first_blocks, first_block => run_job(first_block, size))
  on_cores = cores.map(first_blocks, first_block => run_job(first_block, size / 20))
  (as_tasks + on_cores).max() else panic("there are jobs")
}

fn main() {
  for warms_buffers in [false, true] {
    short = peak_memory(100_000, warms_buffers)
    long = peak_memory(3_000_000, warms_buffers)
    Console.print("{short} bytes, and then {long}")
    if long - short > most_growth { panic("memory grew with the load") }
  }
}
