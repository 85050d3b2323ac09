// Runs two jobs on real threads, with a ring so small that each keeps waiting for the other. Nobody
// else would wake them, so one lost wake stops both until the scanner's patience runs out.

import carousel { Request, Scanner, Settings, SimulatedFile }
import cores
import ../riding { SharedScanner }

locked port Scans = SharedScanner<SimulatedFile>

const block_count = 50_000
const settings = Settings { block_size: 8, ring_size: 3, patience: 30s }

fn check_job(request: Request) {
  var last = Clock.monotonic()
  _ = riding.ride(Scans, request, block => {
    gap = Clock.monotonic() - replace(edit last, Clock.monotonic())
    if gap > settings.patience / 2 { panic("a job slept for {gap} before block {block.number}") }
  })
}

fn main() {
  with Scans = riding.share(Scanner.new(SimulatedFile.new(8 * block_count), settings)) {
    _ = cores.map(List.filled(2, Request { allowance: 1h }), check_job)
    Console.print("{Scans.summary()}")
  }
}
