// One job scans 64 GiB, and an isolated one on another core waits for the last ten blocks. It does
// no work, so a small limit on its processor time mustn't stop it.

import carousel { Request, Scanner, SimulatedFile }
import cores
import tasks
import ../../riding { SharedScanner }

locked port Scans = SharedScanner<SimulatedFile>

const block_count = 1 << 20

fn take_last_ten(is_thrifty: Bool) -> Size {
  // The scan has to be under way, however long a busy machine takes to start a thread.
  while tasks.sleep(10ms) is :woke and Scans.summary().disk_reads == 0 {}
  request = Request { allowance: 1h, first_block: block_count - 10, is_thrifty }
  tasks.isolated(
    tasks.Limits { cpu: :total(100ms) },
    () => riding.ride(Scans, request, _ => {}),
  ).blocks
}

fn main() {
  for is_thrifty in [false, true] {
    with Scans = riding.share(Scanner.new(SimulatedFile.new(block_count << 16))) {
      counts = cores.map([false, true], is_late => if is_late {
        take_last_ten(is_thrifty)
      } else {
        riding.ride(Scans, Request { allowance: 1h }, _ => {}).blocks
      })

      Console.print("{Scans.summary()}")
      if counts != [block_count, 10] { panic("the jobs got {counts} blocks") }
      if Scans.summary().disk_reads != block_count { panic("they didn't share") }
    }
  }
}
