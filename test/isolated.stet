// Runs jobs on real threads, each with a memory limit that's smaller than a block. The scanner's
// buffers mustn't count toward it.

import carousel { Request, Scanner, Settings, SimulatedFile }
import cores
import tasks
import ../riding { SharedScanner }

locked port Scans = SharedScanner<SimulatedFile>

const limits = tasks.Limits { memory: 128 << 10 }

fn main() {
  scanner = Scanner.new(SimulatedFile.new(2 << 30), Settings { block_size: 256 << 10 })
  with Scans = riding.share(scanner) {
    reports = cores.map([1h, 1h, 1h, 0s], allowance => {
      tasks.isolated(limits, () => riding.ride(Scans, Request { allowance }, _ => {}))
    })

    if reports.any(report => report.blocks != 8192) { panic("a job missed some blocks") }
  }
}
