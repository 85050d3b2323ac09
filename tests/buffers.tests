// How many buffers jobs use, counting what they allocate whether or not it's freed. The blocks are
// large, so that what the test runner itself allocates is small beside them.

import sim
import tasks
import ../buffer { Buffer }
import ../carousel { Report, Request, Scanner, Settings, SimulatedFile }
import ../file { Source }
import ../riding { SharedScanner, ride, share }
import ./helpers/common { at, file_bytes, patient }
import ./helpers/jobs { Placement }
import ./helpers/stepping { scanner_of, take_blocks }

const block_size = 1 << 20
const ring_size = 4

// Its reads write nothing, which keeps large blocks quick.
data BlankFile { block_count: Size }

BlankFile is Source {
  fn size(self) -> Size { @block_count * block_size }

  fn read(edit self, _offset: Size, edit _buffer: [u8]) {}
}

locked port Scans = SharedScanner<BlankFile>

table Mode      | placement: Placement | warms_buffers: Bool {
  one_core      | :one_core            | false
  several_cores | :several_cores       | false
  warm_cores    | :several_cores       | true
}

// Returns how many blocks' worth of memory the jobs asked for. Each holds its blocks for `pace`.
fn buffers_made(block_count: Size, requests: [Request], pace: Duration, mode: Mode) -> Int {
  settings = Settings { block_size, ring_size, warms_buffers: mode.warms_buffers }
  with Scans = share(Scanner.new(BlankFile { block_count }, settings)) {
    // Otherwise it would depend on the order of the simulated cores.
    if mode.placement is :several_cores { Scans.mark_parallel() }
    bytes = sim.bytes_allocated(() => {
      _ = mode.placement.map(requests, request => run(request, pace))
    })

    bytes / block_size
  }
}

fn run(request: Request, pace: Duration) -> Report {
  ride(Scans, request, _ => if pace > 0s { _ = tasks.sleep(pace) })
}

test "jobs that ride together use one ring, however long the file is" {
  sim.set_max_delay(0ms)
  (block_count, mode) = (each(20, 400), each(Mode.all))
  requests = List.filled(4, Request { allowance: 1h })
  brought = if mode is :one_core { 0 } else { requests.size }
  expect ring_size
    <= buffers_made(block_count, requests, each(0ms, 1ms), mode)
    <= ring_size + brought
}

// Here one job reads alone. On one core, two that held their blocks would make a buffer for each
// read and free another, which this count can't tell from a leak. test/memory.stet has those.
test "jobs that are far apart use two rings and a spare, however long the file is" {
  sim.set_max_delay(0ms)
  (range_size, mode) = (each(10, 100), each(Mode.all))
  requests = List.filled_by(3, i => Request {
    allowance: 0s,
    first_block: i * range_size,
    end_block: (i + 1) * range_size,
  })

  // It takes over a scan for its last block, whose buffer the job that had the scan is still using.
  kept = 1
  others = kept + if mode is :one_core { 1 } else { requests.size }
  expect 2 * ring_size < buffers_made(3 * range_size, requests, 1ms, mode) <= 2 * ring_size + others
}

test "a job needs room for a block only if buffers are to be warmed, and several cores are in use" {
  sim.allow_panics(1)
  (warms_buffers, is_parallel) = (each(false, true), each(false, true))
  settings = Settings { block_size, ring_size, warms_buffers }
  limits = tasks.Limits { memory: block_size / 4 }
  with Scans = share(Scanner.new(BlankFile { block_count: 20 }, settings)) {
    if is_parallel { Scans.mark_parallel() }
    request = Request { allowance: 1h }
    if warms_buffers and is_parallel {
      expect tasks.isolated(limits, () => run(request, 0s)) fails tasks.StopReport {
        reason: :memory,
        ..,
      }
    } else {
      expect tasks.isolated(limits, () => run(request, 0s)).blocks == 20
    }
  }
}

test "jobs that read alone don't each take a buffer" {
  size = 16 << 10
  var scanner = Scanner.new(SimulatedFile.new(10_000 * size), Settings { block_size: size })
  jobs = List.filled_by(20, i => scanner.join(Request { allowance: 0s, first_block: 100 * i }))
  allocated = sim.bytes_allocated(() => {
    for job in jobs { _ = take_blocks(edit scanner, job, 1) }
  })

  expect allocated < 4 * size
  expect jobs.count(job => scanner.lane_of(job) is none) == 18
}

test "what's in a buffer that a job brings is never handed out" {
  var other_file = SimulatedFile.new(100), used = Buffer.new()
  _ = used.fetch(edit other_file, 0, 7, 100)

  var scanner = scanner_of(100), brought: Buffer? = used
  job = scanner.join(patient)
  expect scanner.next_using(job, () => at(0s), () => {}, edit brought) is :block(block)
    and block.bytes() == file_bytes(0, 1)
  expect scanner.file.reads == [0] and scanner.summary.disk_reads == 1
}
