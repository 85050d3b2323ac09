// Makes `ride`'s calls at random, and after each one checks that no job sleeps when it could go on.

import random
import sim
import ../carousel { Job, Scanner, Settings }
import ../tests/helpers/common { ReadError, WatchedFile }
import ../tests/helpers/drawing { Driver, Kinds, Odds, Ranges }
import ../riding { SharedScanner }

type State = ready | asleep(Cues, MonotonicTime) | failed
data Task { job: Job, state: State = :ready }

fn Waiters.has_woken(self, cues: Cues) -> Bool {
  keys = @by_block.values() + @by_rider.map((_, awaited) => awaited.key)
  not [cues.block, cues.in_way, cues.sharer].all(key => keys.has(key))
}

fn Task.is_asleep(self, waiters: Waiters) -> Bool {
  @state is :asleep(cues, until) and Clock.monotonic() < until and not waiters.has_woken(cues)
}

// Returns the task's new state, or none if its job is done.
fn Task.ask(self, edit scans: SharedScanner<WatchedFile>) -> State? {
  turn = scans.next(@job, none) catch ReadError(_) { return :failed }

  match turn {
    :block(_, _) => :ready
    :wait(time, cues) => :asleep(cues, Clock.monotonic() + time)
    :done(_) => none
  }
}

// Does what `ride` would do next for one of the tasks.
fn take_turn(edit scans: SharedScanner<WatchedFile>, edit running: List<Task>, index: Size) {
  task = running[index]
  if task.state is :failed { return scans.leave(running.remove(index).job) }
  if task.is_asleep(scans.waiters) { return }
  if task.ask(edit scans) is some(state) {
    running[index].state = state
  } else {
    _ = running.remove(index)
  }
}

fn check_sleepers(scans: SharedScanner<WatchedFile>, running: [Task]) {
  // What a failed call changed is seen when its job leaves, which `ride` does next.
  if running.any(task => task.state is :failed) { return }
  for task in running.filter(each => each.is_asleep(scans.waiters)) {
    var trial = copy scans.scanner
    expect trial.next(task.job, Clock.monotonic()) is :wait(_)
  }

  // No key outlasts the jobs that it's for.
  blocks = running.filter_map(task => scans.scanner.traffic.next_block_of(task.job.id))
  expect scans.waiters.by_block.all((block, _) => blocks.has(block))
  expect scans.waiters.by_rider.all((id, _) => running.any(task => task.job.id == id))
}

fn play(seed: u64, max_blocks: Size, kinds: Kinds) {
  var rng = random.new(seed), running = List<Task>()
  limits = [0s, 5ms, 40ms, 1h, 1h]
  block_count = 1 + rng.below(max_blocks)
  settings = Settings { block_size: 1, ring_size: 2 + rng.below(7), patience: limits[rng.below(5)] }
  file = WatchedFile { byte_count: block_count, fails_every: 10 + rng.below(200) }
  var scans = riding.share(Scanner.new(file, settings))
  driver = Driver {
    block_count,
    max_jobs: 2 + rng.below(9),
    kinds,
    ranges: Ranges {},
    allowances: limits,
    odds: Odds { joins: 10, pauses: 10, pauses_when_full: true, older_leave_more: true },
  }

  for _ in 0..600 {
    match driver.draw(edit rng, running.size) {
      :join(request) => running.push(Task { job: scans.join(request) })
      :pause(time) => _ = tasks.sleep(time)
      :leave(index) => scans.leave(running.remove(index).job)
      :ask(index) => take_turn(edit scans, edit running, index)
    }

    check_sleepers(scans, running)
  }
}

test "a job sleeps only while it would be told to wait again" (seed: u64) {
  sim.set_max_delay(0ms)
  for kinds in Kinds.all {
    for max_blocks in [12, 120] { play(seed, max_blocks, kinds) }
  }
}
