// Runs jobs as tasks on one scanner. Each job is a call of `ride`, which does the waiting.
//
//     shared port Scans = riding.SharedScanner<SimulatedFile>  // Or `locked`, for several cores.
//
//     with Scans = riding.share(Scanner.new(file)) {
//       tasks.map(requests, request => riding.ride(Scans, request, block => …))
//     }

pub module

part pacing/pacer, riding/buffers, riding/stopped

import tasks
import ./buffer { Buffer }
import ./carousel { BadRange, Block, Job, Report, Request, Scanner, Step, Summary, UnknownJob }
import ./file { Source }
import ./pacing/pace { Rating }
import ./pacing/read_timer { ReadTimer }
import ./pacing/standings { Standing, Standings }
import ./pacing/stopwatch { Lap, Stopwatch }
import ./riding/shelf { Shelf }
import ./riding/waiters { Cues, Waiters }

// A wait's timeout is rounded up to a whole millisecond. So this much of each allowance is kept in
// reserve, or a job's last wait would run past it.
const timer_rounding = 1ms - 1us

pub port type SharedScanner<F: Source> {
  internal readonly scanner: Scanner<F>,
  owners: Map<Job, Owner>,
  end_wakes: Int? = none,  // How many had been sent when stopped jobs were last looked for.
  shelf: Shelf,
  standings: Standings,
  read_timer: ReadTimer,
  is_parallel: Bool = false,  // Whether jobs have been seen on several cores.
  internal readonly waiters: Waiters,
  unit_ended: tasks.Notify,  // Wakes one waiting job when another is stopped.
}
  // Nothing is kept about a job that has gone, and there's no job that nobody is running.
  claim every method {
    if (old self).has_owner_for_each_job() { @has_owner_for_each_job() }
  }
  claim every method { @scanner.warms_buffers == old @scanner.warms_buffers }
  claim every method except [join] { @scanner.adds_no_wrap(old @scanner) }
  claim every method { @unit_ended == old @unit_ended }

// The job's task was canceled, or passed its deadline, before the job finished.
pub data Canceled {}

Canceled is Shown {
  fn text(self) -> LogLine { "the job was canceled before it finished" }
}

// What `ride` does next: visit a block and keep any buffer, sleep until it's woken, or return.
internal type Turn = block(Block, Buffer?) | wait(Duration, Cues) | done(Report)

internal spec fn Turn.step(self) -> Step {
  match self {
    :block(block, _) => :block(block)
    :wait(time, _) => :wait(time)
    :done(report) => :done(report)
  }
}

// Any jobs that are still on the scanner leave it, since nobody could ask for their blocks.
pub fn share<F: Source>(take scanner: Scanner<F>) -> SharedScanner<F> uses tasks {
  claim result.has_owner_for_each_job()
  claim result.scanner.warms_buffers == old scanner.warms_buffers

  scanner.remove_all_jobs()
  patience = scanner.traffic.patience
  SharedScanner {
    scanner,
    owners: Map(),
    shelf: Shelf.new(),
    standings: Standings.new(patience),
    read_timer: ReadTimer.new(patience),
    waiters: Waiters.new(),
    unit_ended: tasks.Notify.new(),
  }
}

pub fn SharedScanner.summary(self) -> Summary { @scanner.summary }

// Calls `visit` once with each block of the request's range. If a read or `visit` fails, the job
// leaves the scan, and this fails in the same way.
pub fn ride<F: Source, E>(
  scans: port SharedScanner<F>,
  request: Request,
  visit: fn(Block) fails E,
) -> Report fails BadRange | Canceled | F.Failure | E uses Clock, tasks {
  job = scans.join(Request { ..request, allowance: max(request.allowance - timer_rounding, 0s) })
  visit_all(scans, job, visit) catch failure {
    scans.leave(job)
    scans.remove_stopped_jobs()  // A canceled job may be the only one that was woken to do this.
    fail failure
  }
}

fn visit_all<F: Source, E>(
  scans: port SharedScanner<F>,
  job: Job,
  visit: fn(Block) fails E,
) -> Report fails Canceled | F.Failure | E {
  // Jobs that were started together all get to join before the first of them reads.
  _ = tasks.sleep(0s)

  unit_ended = scans.unit_ended_key()
  var is_parallel = false, buffer: Buffer? = none, end_wakes: Int? = none
  var pacer = Pacer { stopwatch: Stopwatch.new(scans.patience(), Clock.monotonic()) }
  loop {
    if is_canceled() { fail Canceled {} }
    if has_unit_ended(edit end_wakes) { scans.remove_stopped_jobs() }
    if not is_parallel { look_for_other_cores(scans) }
    match take scans.next(job, buffer.take()) {
      :block(block, left_with) => {
        buffer = left_with
        if buffer is not none { is_parallel = true }
        pacer.visit_in_turn(scans, job, block, visit)
        if edit buffer is some(from_ring) and not from_ring.is_empty() { from_ring.warm() }
      }
      :wait(time, cues) => _ = wait(cues, unit_ended, time)
      :done(report) => return report
    }
  }
}

internal fn SharedScanner.join(edit self, request: Request) -> Job fails BadRange
    uses Clock, tasks {
  claim @scanner.admits(if succeeds { result } else { none }, request, old @scanner.summary)

  // This is `adds_no_wrap` for all but the new job, whose id the prover can't tell from that of a
  // stopped job which is removed here.
  claim every other: Job {
    if (old @scanner).never_wraps(other) and @scanner.has(other) {
      @scanner.never_wraps(other) or (succeeds and other == result)
    }
  }

  @remove_stopped_jobs()
  job = @scanner.join(request)
  @owners[job] = Owner { unit: tasks.current_unit(), end_wake: @unit_ended.wake_one_at_end() }
  job
}

// Asks for a job's next block, reading into any buffer that it brings, and wakes those that can
// then go on.
internal fn SharedScanner.next(edit self, job: Job, take buffer: Buffer?) -> Turn fails F.Failure
    uses Clock, tasks {
  claim @scanner.accounts_for(if succeeds { result.step() } else { none }, job, old @scanner)
  claim @scanner.counts(if succeeds { result.step() } else { none }, job, old @scanner)
  claim @scanner.shares(if succeeds { result.step() } else { none }, job, old @scanner)
  claim @scanner.keeps_bytes(if succeeds { result.step() } else { none }, old @scanner)
  claim @scanner.keeps_thrift(if succeeds { result.step() } else { none }, job, old @scanner)
  claim if succeeds { (old @scanner).is_in_order(result.step(), job) }
  claim if succeeds and result is :wait(_, _) { @scanner.waits_in_line(job, old @scanner) }
  claim if succeeds and result is :block(_, some(left)) {
    left.is_empty() or old @scanner.warms_buffers
  }

  if @is_parallel and buffer is none { buffer = @shelf.take_for(tasks.current_unit()) }
  answer = @read_timer.ask(edit @scanner, job, edit buffer) catch UnknownJob(_) {
    panic("only its ride ends a job")
  }

  match take answer {
    :block(block) => {
      @waiters.note_block(@scanner.traffic, job.id, block.number)
      :block(block, @hand_back(buffer))
    }
    :wait(time, hold) => {
      @scanner.put_to_sleep(job, time, hold.cause)
      @shelve(buffer)
      :wait(time, @waiters.add(@scanner.traffic, hold))
    }
    :done(report) => {
      forget_owner(edit @owners, job)
      @standings.forget(job)
      @waiters.note_gone(@scanner.traffic, job.id, none)
      :done(report)
    }
  }
}

internal fn SharedScanner.leave(edit self, job: Job) uses Clock, tasks {
  claim not @scanner.has(job)
  claim every other: Job { other == job or @scanner.is_unchanged(other, old @scanner) }
  claim @scanner.summary == old @scanner.summary

  forget_owner(edit @owners, job)
  @standings.forget(job)
  next_block = @scanner.traffic.next_block_of(job.id)
  _ = @scanner.leave(job, Clock.monotonic()) catch _ { panic("only its ride ends a job") }
  @waiters.note_gone(@scanner.traffic, job.id, next_block)
}

fn wait(cues: Cues, unit_ended: tasks.Notify, time: Duration) -> tasks.WaitEnd uses tasks {
  tasks.cancel_on_wake(cues.block, () => {
    tasks.cancel_on_wake(cues.in_way, () => {
      if cues.sharer == cues.in_way { return unit_ended.wait(time) }
      tasks.cancel_on_wake(cues.sharer, () => unit_ended.wait(time))
    })
  })
}

// This is here because a claim can't ask about the calls of a function in `tasks`.
fn is_canceled() -> Bool uses tasks { not tasks.may_wait() }
