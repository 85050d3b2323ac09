// Runs a scanner and its jobs under one limit on memory. Keeping a few bytes for each block, each
// wait or each job that has gone would pass that limit.

import carousel { Request, Scanner, Settings, SimulatedFile }
import tasks
import ../riding { SharedScanner }

shared port Scans = SharedScanner<SimulatedFile>

const limits = tasks.Limits { memory: 1 << 20 }
const settings = Settings { block_size: 64, ring_size: 4 }

data GaveUp {}

fn run_jobs() {
  with Scans = riding.share(Scanner.new(SimulatedFile.new(1 << 56), settings)) {
    // Two of these share a scan, one has the other, and two read alone.
    _ = tasks.map([0, 0, 1 << 30, 1 << 40, 1 << 45], first_block => {
      riding.ride(
        Scans,
        Request { allowance: 1h, first_block, end_block: first_block + 1_000_000 },
        _ => { _ = tasks.sleep(0s) },
      )
    })

    for first_block in 0..300_000 {
      request = Request { allowance: 1h, first_block, end_block: first_block + 2 }
      _ = riding.ride(Scans, request, _ => {})
      _ = riding.ride(Scans, request, _ => { fail GaveUp {} }) catch GaveUp(_) {}
    }
  }
}

fn main() { tasks.isolated(limits, run_jobs) }
