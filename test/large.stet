// Runs jobs on real threads and a real clock, over a file of 1 GiB whose last block is short.

import carousel { Request, Scanner, Settings, SimulatedFile }
import cores
import ../riding { SharedScanner }
import ../tests/helpers/jobs { spot_check_bytes }

locked port Scans = SharedScanner<SimulatedFile>

const file_size = (1 << 30) - 5
const block_size = 64 << 10
const block_count = 1 << 14

fn check_job(request: Request) {
  var times_seen = List.filled(block_count, 0)
  _ = riding.ride(Scans, request, block => {
    times_seen[block.number] += 1
    if block.bytes().size != min(block_size, file_size - block.offset) {
      panic("a block has the wrong size")
    }

    spot_check_bytes(block)
  })

  for number, times in times_seen {
    is_in_range = request.first_block <= number < (request.end_block else block_count)
    if times != Int(is_in_range) { panic("block {number} was seen {times} times") }
  }
}

fn main() {
  requests = [
    Request { allowance: 1h },
    Request { allowance: 1h },
    Request { allowance: 5ms, first_block: 3000 },
    Request { allowance: 0s, first_block: 100, end_block: 9000 },
  ]

  for (warms_buffers, is_thrifty) in [(false, false), (true, false), (false, true), (true, true)] {
    with Scans =
        riding.share(Scanner.new(SimulatedFile.new(file_size), Settings { warms_buffers })) {
      _ = cores.map(requests, request => check_job(Request { ..request, is_thrifty }))
      Console.print("{Scans.summary()}")
    }
  }
}
