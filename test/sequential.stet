// Has a sequential job join late on a real clock, as a task on one core and then on real threads.

import carousel { Request, Scanner, Settings, SimulatedFile }
import tasks
import ../riding { SharedScanner }
import ../tests/helpers/jobs { Placement }

locked port Scans = SharedScanner<SimulatedFile>

const block_size = 64 << 10
const request = Request { allowance: 1h, end_block: 1000 }

type Role = early | late

fn run_late_job() {
  while Scans.summary().blocks_delivered < 200 and tasks.sleep(1ms) is :woke {}
  var offset: Size = 0
  _ = riding.ride(Scans, Request { ..request, is_sequential: true }, block => {
    for byte in block.bytes() {
      if byte != SimulatedFile.byte_at(offset) { panic("byte {offset} isn't the file's") }
      offset += 1
    }

    _ = tasks.sleep(1ms)
  })

  if offset != 1000 * block_size { panic("the sequential job got {offset} bytes") }
}

fn run_job(role: Role) {
  match role {
    :early => _ = riding.ride(Scans, request, _ => { _ = tasks.sleep(1ms) })
    :late => run_late_job()
  }
}

fn main() {
  for placement in Placement.all {
    scanner = Scanner.new(SimulatedFile.new(10_000 * block_size), Settings { patience: 100ms })
    with Scans = riding.share(scanner) {
      _ = placement.map(Role.all, run_job)
      Console.print("{Scans.summary()}")
    }
  }
}
