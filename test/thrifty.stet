// Runs thrifty jobs of mixed speeds on a real clock, as tasks on one core and then on real threads.

import carousel { Request, Scanner, Settings, SimulatedFile }
import tasks
import ../riding { SharedScanner }
import ../tests/helpers/jobs { Placement }

locked port Scans = SharedScanner<SimulatedFile>

const paces = [1ms, 2ms, 3ms, 4ms]
const request = Request { allowance: 1h, end_block: 1000, is_thrifty: true }

fn check_job(pace: Duration) {
  report = riding.ride(Scans, request, _ => {
    // They have to start together, however long a busy machine takes to start a thread.
    while Scans.summary().jobs < paces.size and tasks.sleep(1ms) is :woke {}
    _ = tasks.sleep(pace)
  })

  if report.blocks != 1000 { panic("a job got {report.blocks} blocks") }
}

fn main() {
  for placement in Placement.all {
    scanner = Scanner.new(SimulatedFile.new(10_000 << 16), Settings { patience: 100ms })
    with Scans = riding.share(scanner) {
      _ = placement.map(paces, check_job)
      summary = Scans.summary()
      Console.print("{summary}")
      if summary.laggards_moved > 0 or summary.disk_reads > 1100 { panic("they didn't share") }
    }
  }
}
