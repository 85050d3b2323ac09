// Has a job panic on one real thread, just as a job on another is about to wait for it. Nobody else
// would wake that one, so if it misses the news it sleeps until the scanner's patience runs out.

import carousel { Request, Scanner, Settings, SimulatedFile }
import cores
import tasks
import ../riding { SharedScanner }

locked port Scans = SharedScanner<SimulatedFile>

const settings = Settings { block_size: 8, ring_size: 3, patience: 30s }

fn run_job(fatal_block: Int?) {
  report = riding.ride(Scans, Request { allowance: 1h }, block => {
    if block.number == fatal_block { panic("a planned bug in a report") }
  })

  if report.held_back > settings.patience / 2 { panic("a job waited for one that had stopped") }
}

fn main() {
  with Scans = riding.share(Scanner.new(SimulatedFile.new(8 * 1000), settings)) {
    for round in 0..100 {
      _ = cores.map([true, false], has_bug => if has_bug {
        tasks.isolated(() => run_job(10 * round)) catch tasks.StopReport(_) {}
      } else {
        run_job(none)
      })
    }

    if Scans.summary().laggards_moved > 0 { panic("a job that had stopped was moved") }
  }
}
