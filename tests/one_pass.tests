// Thrifty jobs that start together cost one pass, whatever their speeds and ranges. These tests use
// only what the package's users can see.

import carousel { Job, Request, Scanner, Settings, SimulatedFile }
import random
import ./helpers/common { at }
import ./helpers/drawing { Ranges }

type Tested = Scanner<SimulatedFile>

const ranges = Ranges { whole: 20, short: 20 }

// Leaves the scans anywhere, with old blocks in their rings.
fn use_and_leave(edit scanner: Tested, edit rng: random.Rng) {
  jobs = List.filled_by(rng.below(3), _ => {
    scanner.join(ranges.draw(edit rng, scanner.block_count, 0s))
  })

  for job in jobs {
    var is_done = false
    for _ in 0..rng.below(scanner.block_count + 1) {
      is_done = is_done or scanner.next(job, at(0s)) is :done(_)
    }

    if not is_done { _ = scanner.leave(job, at(0s)) }
  }
}

data Runner { job: Job, has_run_out: Bool = false }

// Has the jobs all join, and then ask in bursts, some far more often than others. Returns how many
// reads were made by jobs that hadn't run out.
fn thrifty_reads(edit scanner: Tested, edit rng: random.Rng, requests: [Request]) -> Int {
  var runners = requests.map(request => Runner { job: scanner.join(request) }), now = 0s, reads = 0
  rng.shuffle(edit runners)
  while not runners.is_empty() {
    index = min(rng.below(runners.size), rng.below(runners.size))
    for _ in 0..=rng.below(8) {
      now += rng.below(3) * 1ms
      edit runner = runners[index]
      before = scanner.summary
      step = scanner.next(runner.job, at(now))
      if scanner.summary.ran_out > before.ran_out { runner.has_run_out = true }
      if not runner.has_run_out { reads += scanner.summary.disk_reads - before.disk_reads }
      if step is :done(_) { _ = runners.remove(index) }
      if step is not :block(_) { break }
    }
  }

  reads
}

fn blocks_asked_for(requests: [Request], block_count: Size) -> Size {
  List.filled_by(block_count, block => block).count(block => {
    requests.any(request => request.first_block <= block < (request.end_block else block_count))
  })
}

fn play(seed: u64, max_blocks: Size, has_sequential: Bool) {
  var rng = random.new(seed)
  block_count = rng.below(max_blocks + 1)
  settings = Settings { block_size: 1, ring_size: 2 + rng.below(7), patience: rng.below(3) * 1ms }
  var scanner = Scanner.new(SimulatedFile.new(block_count), settings)
  use_and_leave(edit scanner, edit rng)
  before = scanner.summary

  allowances = if rng.below(2) == 0 { [1h, 1h, 1h, 1h] } else { [0s, 30ms, 1h, 1h] }
  requests = List.filled_by(1 + rng.below(8), _ => {
    allowance = allowances[rng.below(4)]
    is_sequential = has_sequential and rng.below(2) == 0
    Request { ..ranges.draw(edit rng, block_count, allowance), is_thrifty: true, is_sequential }
  })

  reads = thrifty_reads(edit scanner, edit rng, requests)
  one_pass = blocks_asked_for(requests, block_count) + settings.ring_size
  expect scanner.summary.ran_out <= requests.count(request => request.allowance < 1h)
  if scanner.summary.ran_out == 0 {
    expect scanner.summary.disk_reads - before.disk_reads <= one_pass
  }

  // The others go on sharing if some run out, though one that's moved leaves its ring behind.
  expect reads
    <= one_pass + settings.ring_size * (scanner.summary.laggards_moved - before.laggards_moved)
}

test "thrifty jobs cost one pass of a file about the size of the ring" (seed: u64) {
  for round in 0..20 { play(seed +% u64(round), 20, has_sequential: round >= 10) }
}

test "thrifty jobs cost one pass of a file many times the size of the ring" (seed: u64) {
  for round in 0..20 { play(seed +% u64(round), 200, has_sequential: round >= 10) }
}
