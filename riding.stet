// Runs jobs as tasks on one scanner. Each job is a call of `ride`, which does the waiting.
//
//     shared port Scans = riding.SharedScanner<SimulatedFile>  // Or `locked`, for several cores.
//
//     with Scans = riding.share(Scanner.new(file)) {
//       tasks.map(requests, request => riding.ride(Scans, request, block => …))
//     }

pub module

import tasks
import ./carousel { BadRange, Block, Job, Report, Request, Scanner, Step, Summary, UnknownJob }
import ./file { Source }

pub port type SharedScanner<F: Source> {
  scanner: Scanner<F>,
  owners: Map<Job, tasks.UnitId>,
  home: tasks.UnitId,   // The jobs of this unit are all on one core, so they run one at a time.
  moved: tasks.Notify,  // Woken whenever a job gets a block or leaves.
}

// The job's task was canceled, or passed its deadline, before the job finished.
pub data Canceled {}

Canceled is Shown {
  fn text(self) -> LogLine { "the job was canceled before it finished" }
}

pub fn share<F: Source>(take scanner: Scanner<F>) -> SharedScanner<F> uses tasks {
  SharedScanner { scanner, owners: Map(), home: tasks.current_unit(), moved: tasks.Notify.new() }
}

pub fn SharedScanner.summary(self) -> Summary { @scanner.summary }

// Calls `visit` once with each block of the request's range. If a read or `visit` fails, the job
// leaves the scan, and this fails in the same way.
pub fn ride<F: Source, E>(
  scans: port SharedScanner<F>,
  request: Request,
  visit: fn(Block) fails E,
) -> Report fails BadRange | Canceled | F.Failure | E uses Clock, tasks {
  job = scans.join(request)
  visit_all(scans, job, visit) catch failure {
    scans.leave(job)
    fail failure
  }
}

fn visit_all<F: Source, E>(
  scans: port SharedScanner<F>,
  job: Job,
  visit: fn(Block) fails E,
) -> Report fails Canceled | F.Failure | E {
  // Jobs that were started together all get to join before the first of them reads.
  _ = tasks.sleep(0s)

  moved = scans.moved_key()
  loop {
    if not tasks.may_wait() { fail Canceled {} }
    match scans.next(job) {
      :block(block) => visit(block)
      :wait(time) => if moved.wait(time) is :timed_out { scans.remove_stopped_jobs() }
      :done(report) => return report
    }
  }
}

internal fn SharedScanner.moved_key(self) -> tasks.Notify { @moved }

internal fn SharedScanner.join(edit self, request: Request) -> Job fails BadRange
    uses Clock, tasks {
  @remove_stopped_jobs()
  job = @scanner.join(request)
  owner = tasks.current_unit()
  @owners[job] = owner
  if owner != @home { @scanner.give_own_buffer(job) }
  job
}

internal fn SharedScanner.next(edit self, job: Job) -> Step fails F.Failure uses Clock, tasks {
  step = @scanner.next(job, Clock.monotonic()) catch UnknownJob(_) {
    panic("only its ride ends a job")
  }

  match step {
    :block(_) => @moved.wake_all()
    :wait(_) => {}
    :done(_) => _ = @owners.swap_remove(job)
  }

  step
}

internal fn SharedScanner.leave(edit self, job: Job) uses Clock, tasks {
  _ = @owners.swap_remove(job)
  _ = @scanner.leave(job, Clock.monotonic()) catch _ { panic("only its ride ends a job") }
  @moved.wake_all()
}

// A panic or a limit stops a task without letting its job leave, which would tie up a scan for
// good.
internal fn SharedScanner.remove_stopped_jobs(edit self) uses Clock, tasks {
  stopped = @owners.filter_map((job, owner) => if owner.has_ended() { job } else { none })
  for job in stopped { @leave(job) }
}
