// Makes the same calls on a scanner and on the plain version, and compares every block, wait,
// report, lane and read.

import idmap { Id }
import random
import ../buffer { Buffer }
import ../carousel { Job, Report, Request, Scanner, Settings, Step }
import ./helpers/common { ReadError, WatchedFile, at }
import ./helpers/drawing { Driver, Kinds, Odds, Ranges }
import ./helpers/plain_traffic { Rider, Traffic }

const block_size = 2

type PlainScanner { file: WatchedFile, traffic: Traffic }

fn PlainScanner.next(edit self, id: Id<Rider>, now: MonotonicTime) -> Step {
  pass = @traffic.riders.at(id).pass
  if pass.is_done() { return :done(@leave(id, now)) }
  route = match @traffic.decide(id, now) {
    :go(route) => route
    :wait(time) => return :wait(time)
  }

  edit buffer = @traffic.buffer_for(id, route, pass.next())
  block = buffer.fetch(edit @file, pass.next(), block_size, @file.byte_count)
  @traffic.advance(id)
  :block(block)
}

fn PlainScanner.leave(edit self, id: Id<Rider>, now: MonotonicTime) -> Report {
  rider = @traffic.leave(id, now) else panic("a job leaves only once")
  Report { blocks: rider.pass.seen, held_back: rider.allowance.spent }
}

type Twins {
  tuned: Scanner<WatchedFile>,
  plain: PlainScanner,
  jobs: List<(Job, Id<Rider>)> = [],
  now: MonotonicTime = at(0s),
  buffer: Buffer?,  // For the calls that bring one, as jobs on several cores do.
}

fn Twins.new(file: WatchedFile, settings: Settings) -> Twins {
  traffic = Traffic.new(file.byte_count.ceil_div(block_size), settings.ring_size, settings.patience)
  Twins {
    tuned: Scanner.new(file, settings),
    plain: PlainScanner { file, traffic },
    buffer: Buffer.new(),
  }
}

fn Twins.join(edit self, request: Request) {
  Request { allowance, first_block, is_thrifty, is_sequential, .. } = request
  end = request.end_block else @tuned.block_count
  id = @plain.traffic.join(first_block, end, allowance, is_thrifty, is_sequential)
  @jobs.push((@tuned.join(request), id))
}

fn Twins.leave(edit self, index: Size) {
  (job, id) = @jobs.remove(index)
  expect @tuned.leave(job, @now) == @plain.leave(id, @now)
}

fn Twins.tuned_next(edit self, job: Job, brings_buffer: Bool) -> Step {
  if not brings_buffer { return @tuned.next(job, @now) }
  if edit @buffer is some(buffer) and not buffer.is_empty() { buffer.warm() }
  now = @now
  @tuned.next_using(job, () => now, () => {}, edit @buffer).step()
}

fn Twins.ask(edit self, index: Size, brings_buffer: Bool = false) {
  (job, id) = @jobs[index]
  step: Step? = @tuned_next(job, brings_buffer) catch ReadError(_) { none }
  expected: Step? = @plain.next(id, @now) catch _ { none }
  match expected {
    :block(plain) => {
      expect step is :block(block)
        and block.number == plain.number
        and block.bytes() == plain.bytes()
    }
    :wait(plain) => { expect step is :wait(time) and time == plain }
    :done(plain) => {
      expect step is :done(report) and report == plain
      _ = @jobs.remove(index)
    }
    none => { expect step is none }
  }
}

fn Twins.compare(self) {
  expect @tuned.file.attempts == @plain.file.attempts
  expect @tuned.summary.laggards_moved == @plain.traffic.laggards_moved
  expect @tuned.summary.ran_out == @plain.traffic.ran_out
  expect @jobs.all(((job, id)) => @tuned.lane_of(job) == @plain.traffic.riders.at(id).lane)
}

fn play(seed: u64, max_blocks: Size, max_jobs: Size, steps: Size, kinds: Kinds) {
  var rng = random.new(seed)
  limits = [0s, 1ms, 5ms, 40ms, 1h]
  var twins = Twins.new(
    WatchedFile { byte_count: rng.below(max_blocks * block_size), fails_every: 2 + rng.below(50) },
    Settings { block_size, ring_size: 2 + rng.below(15), patience: limits[rng.below(5)] },
  )

  driver = Driver {
    block_count: twins.tuned.block_count,
    max_jobs: 1 + rng.below(max_jobs),
    kinds,
    ranges: Ranges { whole: 25 },
    allowances: limits,
    odds: Odds { joins: 20, pauses: 9 },
  }

  for _ in 0..steps {
    match driver.draw(edit rng, twins.jobs.size) {
      :join(request) => twins.join(request)
      :leave(index) => twins.leave(index)
      :pause(time) => twins.now += time
      :ask(index) => twins.ask(index, brings_buffer: rng.below(3) == 0)
    }

    twins.compare()
  }
}

test "the scanner agrees with the model on a file about the size of the ring" (seed: u64) {
  for kinds in Kinds.all { play(seed, 20, 8, 300, kinds) }
}

test "the scanner agrees with the model on a larger file, with many jobs" (seed: u64) {
  for kinds in Kinds.all { play(seed, 150, 80, 1500, kinds) }
}

test "the scanner agrees with the model on a night's small reports, with 200 under way at a time" {
  kinds = each(Kinds.all)
  var rng = random.new(1), started = 0, round = 0
  var twins = Twins.new(WatchedFile { byte_count: block_size << 20 }, Settings { block_size })
  while started < 400 or not twins.jobs.is_empty() {
    while started < 400 and twins.jobs.size < 200 {
      end = (1 << 20) - rng.below(900)
      first = end - 8 - rng.below(120)
      twins.join(kinds.draw(edit rng, Request {
        allowance: 1m,
        first_block: first,
        end_block: end,
      }))

      started += 1
    }

    for index in reverse 0..twins.jobs.size {
      if round % (1 + index % 4) == 0 { twins.ask(index) }
    }

    twins.compare()
    twins.now += 50ms
    round += 1
  }
}
