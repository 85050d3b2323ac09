// Runs jobs as tasks on one scanner. Each job is a call of `ride`, which does the waiting.
//
//     shared port Scans = riding.SharedScanner<SimulatedFile>  // Or `locked`, for several cores.
//
//     with Scans = riding.share(Scanner.new(file)) {
//       tasks.map(requests, request => riding.ride(Scans, request, block => …))
//     }

pub module

import tasks
import ./buffer { Buffer }
import ./carousel { BadRange, Block, Job, Report, Request, Scanner, Step, Summary, UnknownJob }
import ./file { Source }
import ./pace { Lap, Stopwatch }
import ./shelf { Shelf }
import ./standings { Standing, Standings }
import ./waiters { Cues, Waiters }

// A wait's timeout is rounded up to a whole millisecond. So this much of each allowance is kept in
// reserve, or a job's last wait would run past it.
const timer_rounding = 1ms - 1us

// A job that's free to go on may spend one turn on waking, and one on looking for a cancel.
const most_idle_turns = 3

// A slow job that gets its turn late may make up this much time.
const most_credit = 100ms

// The unit of work that's running a job, and the wake that's sent if that ends before the job does.
type Owner { unit: tasks.UnitId, end_wake: tasks.EndWake }

// What a job knows of its own speed.
type Pacing {
  stopwatch: Stopwatch,
  standing: Standing = Standing {},
  stalled: Job? = none,  // The quickest rival that got no block during this job's last visit.

  // When the other jobs could each have had as much of the core as this one.
  turn_at: MonotonicTime = MonotonicTime.distant_past(),
}

pub port type SharedScanner<F: Source> {
  internal readonly scanner: Scanner<F>,
  owners: Map<Job, Owner>,
  end_wakes: Int? = none,  // How many had been sent when stopped jobs were last looked for.
  shelf: Shelf,
  standings: Standings,
  read_stopwatch: Stopwatch,
  is_parallel: Bool = false,  // Whether jobs have been seen on several cores.
  internal readonly waiters: Waiters,
  unit_ended: tasks.Notify,  // Wakes one waiting job when another is stopped.
}
  // Nothing is kept about a job that has gone, and there's no job that nobody is running.
  claim every method {
    if (old self).has_owner_for_each_job() { @has_owner_for_each_job() }
  }
  claim every method { @scanner.warms_buffers == old @scanner.warms_buffers }
  claim every method except [join] { @scanner.adds_no_wrap(old @scanner) }
  claim every method { @unit_ended == old @unit_ended }

spec fn SharedScanner.has_owner_for_each_job(self) -> Bool {
  every job: Job {
    @owners.has(job) == @scanner.has(job) and (@owners.has(job) or not @standings.knows(job))
  }
}

// The job's task was canceled, or passed its deadline, before the job finished.
pub data Canceled {}

Canceled is Shown {
  fn text(self) -> LogLine { "the job was canceled before it finished" }
}

// What `ride` does next: visit a block and keep any buffer, sleep until it's woken, or return.
internal type Turn = block(Block, Buffer?) | wait(Duration, Cues) | done(Report)

internal spec fn Turn.step(self) -> Step {
  match self {
    :block(block, _) => :block(block)
    :wait(time, _) => :wait(time)
    :done(report) => :done(report)
  }
}

// Any jobs that are still on the scanner leave it, since nobody could ask for their blocks.
pub fn share<F: Source>(take scanner: Scanner<F>) -> SharedScanner<F> uses tasks {
  claim result.has_owner_for_each_job()
  claim result.scanner.warms_buffers == old scanner.warms_buffers

  scanner.remove_all_jobs()
  patience = scanner.traffic.patience
  SharedScanner {
    scanner,
    owners: Map(),
    shelf: Shelf.new(),
    standings: Standings.new(patience),
    read_stopwatch: Stopwatch.new(patience, MonotonicTime.distant_past()),
    waiters: Waiters.new(),
    unit_ended: tasks.Notify.new(),
  }
}

pub fn SharedScanner.summary(self) -> Summary { @scanner.summary }

// Calls `visit` once with each block of the request's range. If a read or `visit` fails, the job
// leaves the scan, and this fails in the same way.
pub fn ride<F: Source, E>(
  scans: port SharedScanner<F>,
  request: Request,
  visit: fn(Block) fails E,
) -> Report fails BadRange | Canceled | F.Failure | E uses Clock, tasks {
  job = scans.join(Request { ..request, allowance: max(request.allowance - timer_rounding, 0s) })
  visit_all(scans, job, visit) catch failure {
    scans.leave(job)
    scans.remove_stopped_jobs()  // A canceled job may be the only one that was woken to do this.
    fail failure
  }
}

fn visit_all<F: Source, E>(
  scans: port SharedScanner<F>,
  job: Job,
  visit: fn(Block) fails E,
) -> Report fails Canceled | F.Failure | E {
  // Jobs that were started together all get to join before the first of them reads.
  _ = tasks.sleep(0s)

  unit_ended = scans.unit_ended_key()
  var is_parallel = false, buffer: Buffer? = none, end_wakes: Int? = none
  var pacing = Pacing { stopwatch: Stopwatch.new(scans.patience(), Clock.monotonic()) }
  loop {
    if is_canceled() { fail Canceled {} }
    if has_unit_ended(edit end_wakes) { scans.remove_stopped_jobs() }
    if not is_parallel { look_for_other_cores(scans) }
    match take scans.next(job, buffer.take()) {
      :block(block, left_with) => {
        buffer = left_with
        if buffer is not none { is_parallel = true }
        visit_in_turn(scans, job, edit pacing, block, visit)
        if edit buffer is some(from_ring) and not from_ring.is_empty() { from_ring.warm() }
      }
      :wait(time, cues) => _ = wait(cues, unit_ended, time)
      :done(report) => return report
    }
  }
}

// Times a visit. Tasks get equal turns however long a turn is, so a slow job first lets the others
// on its core have their share.
fn visit_in_turn<F: Source, E>(
  scans: port SharedScanner<F>,
  job: Job,
  edit pacing: Pacing,
  block: Block,
  visit: fn(Block) fails E,
) fails E {
  if pacing.stalled.take() is some(rival) and pacing.standing.is_slow {
    give_way(scans, rival, edit pacing.turn_at)
  }

  counts = pacing.standing.rivals.map(rival => scans.blocks_given(rival))
  start = Clock.monotonic()
  visit(block)
  end = Clock.monotonic()
  for at, rival in reverse pacing.standing.rivals {
    if scans.blocks_given(rival) == counts[at] { pacing.stalled = rival }
  }

  is_stall = pacing.stalled is not none
  if pacing.stopwatch.add(start, end, is_stall) is some(lap) {
    pacing.standing = scans.end_lap(job, lap)

    // If its rival has finished, another quick job needs a turn to take that one's place.
    if pacing.standing.is_slow { _ = tasks.sleep(0s) }
  }

  pacing.turn_at = if is_stall and pacing.standing.is_slow {
    max(pacing.turn_at, start - most_credit) + (end - start) * scans.job_count()
  } else {
    end
  }
}

// Lets the core's other tasks run until it's this job's turn, or the rival gets no more blocks.
fn give_way<F: Source>(scans: port SharedScanner<F>, rival: Job, edit turn_at: MonotonicTime) {
  var idle_turns = 0
  while idle_turns < most_idle_turns and Clock.monotonic() <= turn_at {
    count = scans.blocks_given(rival)
    if tasks.sleep(0s) is not :woke { break }
    idle_turns = if scans.blocks_given(rival) == count { idle_turns + 1 } else { 0 }
  }

  turn_at = min(turn_at, Clock.monotonic())
}

// Whether any job's unit may have ended since `end_wakes` was counted. It's then counted again. The
// scanner keeps a count to save a search, and each job keeps one to save taking the lock.
fn has_unit_ended(edit end_wakes: Int?) -> Bool uses tasks {
  count = tasks.end_wake_count()
  replace(edit end_wakes, count) != count
}

// No other task of this core can run between the two calls, so any change came from another core.
fn look_for_other_cores<F: Source>(scans: port SharedScanner<F>) {
  before = scans.summary().blocks_delivered
  if scans.summary().blocks_delivered != before { scans.mark_parallel() }
}

internal fn SharedScanner.mark_parallel(edit self) { @is_parallel = true }

internal fn SharedScanner.unit_ended_key(self) -> tasks.Notify { @unit_ended }

internal fn SharedScanner.patience(self) -> Duration { @standings.patience }

internal fn SharedScanner.job_count(self) -> Size { @owners.size }

internal fn SharedScanner.blocks_given(self, job: Job) -> Size? {
  (try @scanner.traffic.riders.get(job.id)).pass.seen
}

internal fn SharedScanner.end_lap(edit self, job: Job, lap: Lap) -> Standing {
  claim every other: Job { @scanner.is_unchanged(other, old @scanner) }
  claim @scanner.summary == old @scanner.summary

  standing = @standings.add_lap(@scanner.traffic, job, lap)
  is_laggard = standing.is_slow and lap.was_bottleneck()
  @scanner.set_pace(job, lap.recent.pace(), is_laggard)
  standing
}

internal fn SharedScanner.join(edit self, request: Request) -> Job fails BadRange
    uses Clock, tasks {
  claim @scanner.admits(if succeeds { result } else { none }, request, old @scanner.summary)

  // This is `adds_no_wrap` for all but the new job, whose id the prover can't tell from that of a
  // stopped job which is removed here.
  claim every other: Job {
    if (old @scanner).never_wraps(other) and @scanner.has(other) {
      @scanner.never_wraps(other) or (succeeds and other == result)
    }
  }

  @remove_stopped_jobs()
  job = @scanner.join(request)
  @owners[job] = Owner { unit: tasks.current_unit(), end_wake: @unit_ended.wake_one_at_end() }
  job
}

// Reads are made under the lock, and one is slow if other cores have the buffer in their caches. So
// a job that runs in parallel with others reads into a buffer that it brings, and is left with the
// ring's old one. Unless that's empty, it warms it outside the lock for next time.
internal fn SharedScanner.next(edit self, job: Job, take buffer: Buffer?) -> Turn fails F.Failure
    uses Clock, tasks {
  claim @scanner.accounts_for(if succeeds { result.step() } else { none }, job, old @scanner)
  claim @scanner.counts(if succeeds { result.step() } else { none }, job, old @scanner)
  claim @scanner.shares(if succeeds { result.step() } else { none }, job, old @scanner)
  claim @scanner.keeps_bytes(if succeeds { result.step() } else { none }, old @scanner)
  claim @scanner.keeps_thrift(if succeeds { result.step() } else { none }, job, old @scanner)
  claim if succeeds { (old @scanner).is_in_order(result.step(), job) }
  claim if succeeds and result is :wait(_, _) { @scanner.waits_in_line(job, old @scanner) }
  claim if succeeds and result is :block(_, some(left)) {
    left.is_empty() or old @scanner.warms_buffers
  }

  if @is_parallel and buffer is none { buffer = @shelf.take_for(tasks.current_unit()) }
  var read_began: MonotonicTime? = none
  answer = @scanner.next_using(
    job,
    now: () => Clock.monotonic(),
    before_read: () => { read_began = Clock.monotonic() },
    edit buffer,
  ) catch UnknownJob(_) {
    panic("only its ride ends a job")
  }

  // The disk goes by its last lap alone, so a change in its speed shows well within the patience.
  if read_began is some(start)
      and @read_stopwatch.add(start, Clock.monotonic(), is_stall: false) is some(lap) {
    @scanner.set_disk_pace(lap.work.pace())
  }

  match take answer {
    :block(block) => {
      @waiters.note_block(@scanner.traffic, job.id, block.number)
      :block(block, @hand_back(buffer))
    }
    :wait(time, hold) => {
      @scanner.put_to_sleep(job, time, hold.cause)
      @shelve(buffer)
      :wait(time, @waiters.add(@scanner.traffic, hold))
    }
    :done(report) => {
      forget_owner(edit @owners, job)
      @standings.forget(job)
      @waiters.note_gone(@scanner.traffic, job.id, none)
      :done(report)
    }
  }
}

// In an `isolated` call, warming a buffer copies it, which counts toward that call's limit on
// memory. A package can't tell whether it's in one, so only the caller can choose to warm them.
fn SharedScanner.hand_back(self, take buffer: Buffer?) -> Buffer? {
  if not @scanner.warms_buffers and edit buffer is some(cold) { cold.forget() }
  buffer
}

fn SharedScanner.shelve(edit self, take buffer: Buffer?) uses tasks {
  if take buffer is some(idle) { @shelf.put(tasks.current_unit(), idle) }
}

internal fn SharedScanner.leave(edit self, job: Job) uses Clock, tasks {
  claim not @scanner.has(job)
  claim every other: Job { other == job or @scanner.is_unchanged(other, old @scanner) }
  claim @scanner.summary == old @scanner.summary

  forget_owner(edit @owners, job)
  @standings.forget(job)
  next_block = @scanner.traffic.next_block_of(job.id)
  _ = @scanner.leave(job, Clock.monotonic()) catch _ { panic("only its ride ends a job") }
  @waiters.note_gone(@scanner.traffic, job.id, next_block)
}

fn forget_owner(edit owners: Map<Job, Owner>, job: Job) uses tasks {
  claim every other: Job {
    owners.has(other) == ((old owners).has(other) and other != job)
  }

  if owners.swap_remove(job) is some(owner) { owner.end_wake.cancel() }
}

fn wait(cues: Cues, unit_ended: tasks.Notify, time: Duration) -> tasks.WaitEnd uses tasks {
  tasks.cancel_on_wake(cues.block, () => {
    tasks.cancel_on_wake(cues.in_way, () => {
      if cues.sharer == cues.in_way { return unit_ended.wait(time) }
      tasks.cancel_on_wake(cues.sharer, () => unit_ended.wait(time))
    })
  })
}

// This is here because a claim can't ask about the calls of a function in `tasks`.
fn is_canceled() -> Bool uses tasks { not tasks.may_wait() }

// A panic or a limit stops a task without letting its job leave. So the next job that asks does
// that for it, and if they're all waiting, the end of its unit wakes one.
internal fn SharedScanner.remove_stopped_jobs(edit self) uses Clock, tasks {
  claim every job: Job {
    not @scanner.has(job) or @scanner.is_unchanged(job, old @scanner)
  }

  claim @scanner.summary == old @scanner.summary

  if not has_unit_ended(edit @end_wakes) { return }
  stopped = @owners.filter_map((job, owner) => if owner.unit.has_ended() { job } else { none })
  for job in stopped { @leave(job) }
}
