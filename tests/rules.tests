// Drives a scanner at random, and checks the rules in NOTES.md after every call. The checks keep
// their own account of each job, and use only what the package's users can see.

import carousel { Block, Job, Request, Scanner, Settings }
import random
import ./helpers/common { ReadError, WatchedFile, at, has_file_bytes }
import ./helpers/drawing { Driver, Kinds, Odds, Ranges }

const block_size = 3

type Account {
  job: Job,
  unseen: Set<Int>,
  first: Size,
  range_size: Size,
  allowance: Duration,
  is_thrifty: Bool,
  is_sequential: Bool,
  latest: Size? = none,  // The last block that it got.
  held_back: Duration = 0s,
  waiting_since: Duration? = none,
}

type World {
  scanner: Scanner<WatchedFile>,
  accounts: List<Account> = [],
  kept: List<Block> = [],
  now: Duration = 0s,
  blocks_delivered: Size = 0,
  laggards_moved: Size = 0,
}

fn World.join(edit self, request: Request) {
  job = @scanner.join(request)
  Request { allowance, first_block: first, is_thrifty, is_sequential, .. } = request
  end = request.end_block else @scanner.block_count
  unseen = Set.of(List.filled_by(end - first, i => first + i))
  @accounts.push(Account {
    job,
    unseen,
    first,
    range_size: end - first,
    allowance,
    is_thrifty,
    is_sequential,
  })
}

fn Account.stop_waiting(edit self, now: Duration) {
  if @waiting_since.take() is some(since) { @held_back += now - since }
}

// Blocks come in order, so this is known once the job has had one, and always if it's sequential.
fn Account.next_block(self) -> Size? {
  if @is_sequential { return @first + @range_size - @unseen.size }
  @first + ((try @latest) + 1 - @first) % @range_size
}

fn World.leave(edit self, index: Size) {
  var account = @accounts.remove(index)
  account.stop_waiting(@now)
  report = @scanner.leave(account.job, at(@now))
  expect report.blocks == account.range_size - account.unseen.size
  expect report.held_back == account.held_back
}

// Asks for one job's next block, and returns false if the job was told to wait.
fn World.ask(edit self, index: Size) -> Bool {
  var others = @accounts.map(account => (account.job, @scanner.lane_of(account.job)))
  _ = others.remove(index)
  has_moved = @check_step(index)

  // A thrifty job waits only for a block that another job needs too.
  if not has_moved
      and @accounts[index].is_thrifty
      and @accounts[index].next_block() is some(block) {
    expect @accounts.count(account => account.unseen.has(block)) > 1
  }

  // Only a laggard changes scans in another job's call.
  @laggards_moved += others.count(((job, lane)) => @scanner.lane_of(job) != lane)
  expect @scanner.summary.laggards_moved == @laggards_moved
  has_moved
}

fn World.check_step(edit self, index: Size) -> Bool {
  edit account = @accounts[index]
  account.stop_waiting(@now)
  reads_before = @scanner.file.reads.size
  step = @scanner.next(account.job, at(@now)) catch ReadError(_) { return true }

  reads = @scanner.file.reads[reads_before..]
  match step {
    :block(block) => {
      expect account.unseen.has(block.number)
      expect account.next_block() is none or account.next_block() == block.number
      account.latest = block.number
      _ = account.unseen.swap_remove(block.number)
      expect reads == [] or reads == [block.number * block_size]
      @blocks_delivered += 1
      @kept.push(block)
    }
    :wait(time) => {
      expect reads == [] and time > 0s and account.held_back + time <= account.allowance
      account.waiting_since = @now
    }
    :done(report) => {
      expect reads == [] and account.unseen.is_empty()
      expect report.blocks == account.range_size and report.held_back == account.held_back
      _ = @accounts.remove(index)
    }
  }

  expect @scanner.summary.disk_reads == @scanner.file.reads.size
  expect @scanner.summary.blocks_delivered == @blocks_delivered
  step is not :wait(_)
}

// The clock stands still here, so jobs that were waiting for each other would never finish.
fn World.finish(edit self) {
  while not @accounts.is_empty() {
    var has_moved = false
    for index in reverse 0..@accounts.size {
      if @ask(index) { has_moved = true }
    }

    expect has_moved
  }

  for block in @kept {
    expect has_file_bytes(block, block_size, @scanner.file.byte_count)
  }
}

fn play(seed: u64, max_blocks: Size, steps: Size, kinds: Kinds) {
  var rng = random.new(seed)
  limits = [0s, 1ms, 5ms, 40ms, 1h]
  byte_count = rng.below(max_blocks * block_size + 1)
  settings = Settings { block_size, ring_size: 2 + rng.below(7), patience: limits[rng.below(5)] }
  file = WatchedFile { byte_count, fails_every: 2 + rng.below(50) }
  var world = World { scanner: Scanner.new(file, settings) }
  driver = Driver {
    block_count: (byte_count + block_size - 1) / block_size,
    max_jobs: 1 + rng.below(8),
    kinds,
    ranges: Ranges { whole: 50 },
    allowances: limits,
    odds: Odds { joins: 10, pauses: 14 },
  }

  for _ in 0..steps {
    match driver.draw(edit rng, world.accounts.size) {
      :join(request) => world.join(request)
      :leave(index) => world.leave(index)
      :pause(time) => world.now += time
      :ask(index) => _ = world.ask(index)
    }
  }

  world.finish()
}

test "the rules hold on a file about the size of the ring" (seed: u64) {
  for kinds in Kinds.all { play(seed, 12, 300, kinds) }
}

test "the rules hold on a file many times the size of the ring" (seed: u64) {
  for kinds in Kinds.all { play(seed, 120, 1500, kinds) }
}
