// Removes the jobs whose tasks have been stopped.
//
// A panic or a limit stops a task without letting its job leave. So the next job that asks does
// that for it, and if they're all waiting, the end of its unit wakes one.

part of riding

// The unit of work that's running a job, and the wake that's sent if that ends before the job does.
type Owner { unit: tasks.UnitId, end_wake: tasks.EndWake }

spec fn SharedScanner.has_owner_for_each_job(self) -> Bool {
  every job: Job {
    @owners.has(job) == @scanner.has(job) and (@owners.has(job) or not @standings.knows(job))
  }
}

fn forget_owner(edit owners: Map<Job, Owner>, job: Job) uses tasks {
  claim every other: Job {
    owners.has(other) == ((old owners).has(other) and other != job)
  }

  if owners.swap_remove(job) is some(owner) { owner.end_wake.cancel() }
}

internal fn SharedScanner.remove_stopped_jobs(edit self) uses Clock, tasks {
  claim every job: Job {
    not @scanner.has(job) or @scanner.is_unchanged(job, old @scanner)
  }

  claim @scanner.summary == old @scanner.summary

  if not has_unit_ended(edit @end_wakes) { return }
  stopped = @owners.filter_map((job, owner) => if owner.unit.has_ended() { job } else { none })
  for job in stopped { @leave(job) }
}

// Whether any job's unit may have ended since `end_wakes` was counted. It's then counted again. The
// scanner keeps a count to save a search, and each job keeps one to save taking the lock.
fn has_unit_ended(edit end_wakes: Int?) -> Bool uses tasks {
  count = tasks.end_wake_count()
  replace(edit end_wakes, count) != count
}

internal fn SharedScanner.unit_ended_key(self) -> tasks.Notify { @unit_ended }
