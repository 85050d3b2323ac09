// This file is only here for its proofs, and the package's users can't import it. It states the
// rules about reads and bytes from the disk's side, with a file that may hold anything, and that
// lists every read that's asked of it. It also has the rules that are about several calls.

import ./buffer { Buffer }
import ./carousel { Block, Job, Report, Request, Scanner, Settings, Step }
import ./file { Source }
import ./pacing/read_timer { ReadTimer }
import ./riding { SharedScanner, Turn }

// It had these contents when its scanner was made. Each call is proved for any `present_size`, so
// the file may have been cut short or have grown since then, any number of times.
pub type LoggedFile { contents: List<u8>, present_size: Size, offsets: List<Int>, is_broken: Bool }

pub data ReadError {}

pub LoggedFile is Source {
  fn size(self) -> Size { @present_size }

  fn read(edit self, offset: Size, edit bytes: [u8]) fails ReadError {
    claim if succeeds and offset + bytes.size <= @contents.size {
      bytes == @contents[offset..offset + bytes.size]
    }

    @offsets.push(offset)
    if @is_broken {
      bytes.fill(0)  // A read that fails may still have changed the buffer.
      fail ReadError {}
    }

    // A file that has grown has zeros after its old end.
    for at in 0..bytes.size { bytes[at] = @contents.get(offset + at) else 0 }
  }
}

spec fn matches_file(scanner: Scanner<LoggedFile>) -> Bool {
  scanner.file_size == scanner.file.contents.size and scanner.matches(scanner.file.contents)
}

// A new scanner matches its file, and each call below claims this, so a scanner always does.
spec fn still_matches(before: Scanner<LoggedFile>, after: Scanner<LoggedFile>) -> Bool {
  after.file.contents == before.file.contents
    and after.block_size == before.block_size
    and after.block_count == before.block_count
    and if matches_file(before) { matches_file(after) }
}

// The only read that a call makes is of the block that it then hands to a job which was owed it,
// and the summary counts both.
spec fn reads_only_for(
  step: Step,
  job: Job,
  before: Scanner<LoggedFile>,
  after: Scanner<LoggedFile>,
) -> Bool {
  reads = after.file.offsets.size - before.file.offsets.size
  is_for_job = step is :block(block)
    and before.owes(job, block.number)
    and after.file.offsets == before.file.offsets + [block.number * before.block_size]

  (after.file.offsets == before.file.offsets or is_for_job)
    and after.summary.disk_reads == before.summary.disk_reads + reads
    and after.summary.blocks_delivered == before.summary.blocks_delivered + Int(step is :block(_))
}

// A current job is refused only if the disk fails, and that read was for the job too. It isn't
// counted.
spec fn is_fair_refusal(job: Job, before: Scanner<LoggedFile>, after: Scanner<LoggedFile>) -> Bool {
  is_for_job = before.pass_of(job) is some(pass)
    and not pass.is_done()
    and before.owes(job, pass.next())
    and after.file.offsets == before.file.offsets + [pass.next() * before.block_size]

  after.summary.disk_reads == before.summary.disk_reads
    and if before.has(job) {
      before.file.is_broken and is_for_job
    } else {
      after.file.offsets == before.file.offsets
    }
}

pub fn ask(edit scanner: Scanner<LoggedFile>, job: Job, now: MonotonicTime) -> Step {
  claim if succeeds { reads_only_for(result, job, old scanner, scanner) }
  claim if fails { is_fair_refusal(job, old scanner, scanner) }
  claim still_matches(old scanner, scanner)
  claim if matches_file(old scanner) and succeeds and result is :block(block) {
    block.matches(scanner.file.contents, scanner.block_size)
  }

  proof {
    unfold Scanner.next
    unfold Scanner.next_using
    unfold Scanner.deliver
    unfold Buffer.fetch
  }

  scanner.next(job, now)
}

// This is the call that `ride` makes, with any buffer or none.
pub fn ask_riding(edit scans: SharedScanner<LoggedFile>, job: Job, take brought: Buffer?) -> Turn {
  claim if succeeds {
    reads_only_for(result.step(), job, old scans.scanner, scans.scanner)
  }

  claim if fails { is_fair_refusal(job, old scans.scanner, scans.scanner) }
  claim still_matches(old scans.scanner, scans.scanner)
  claim if matches_file(old scans.scanner) and succeeds and result is :block(block, _) {
    block.matches(scans.scanner.file.contents, scans.scanner.block_size)
  }

  proof {
    unfold SharedScanner.next
    unfold ReadTimer.ask
    unfold Scanner.next_using
    unfold Scanner.deliver
    unfold Buffer.fetch
  }

  scans.next(job, brought)
}

// Whether the call's first look at the clock, if it took one, gave this time.
spec fn is_time(now: MonotonicTime) -> Bool {
  Clock.monotonic.calls.size == 0 or Clock.monotonic.calls[0].result == now
}

// That call charges the allowance by the clock, which it skips only if the time makes no
// difference. It looks again only to time a read.
pub fn ask_by_clock(
  edit scans: SharedScanner<LoggedFile>,
  job: Job,
  take brought: Buffer?,
) -> Turn {
  claim Clock.monotonic.calls.size <= 3
  claim if succeeds and scans.scanner.summary.disk_reads == old scans.scanner.summary.disk_reads {
    Clock.monotonic.calls.size <= 1
  }

  claim every now: MonotonicTime {
    if is_time(now) {
      scans.scanner.charges_for(
        if succeeds { result.step() } else { none },
        job,
        old scans.scanner,
        now,
      )
    }
  }

  claim every now: MonotonicTime {
    if is_time(now) and (old scans.scanner).should_wait(job, now) {
      succeeds and result is :wait(_, _)
    }
  }

  claim every now: MonotonicTime {
    if is_time(now) {
      (old scans.scanner).waits_it_out(if succeeds { result.step() } else { none }, job, now)
    }
  }

  scans.next(job, brought)
}

// Starting a scanner, joining it, leaving it and sharing it read nothing.
pub fn start(take file: LoggedFile, settings: Settings) -> Scanner<LoggedFile> {
  require file.present_size == file.contents.size
  claim result.file.offsets == old file.offsets and result.summary.disk_reads == 0
  claim matches_file(result)

  // The blocks cover the whole file, and none is empty.
  claim result.block_size == settings.block_size
  claim 0 <= result.block_count * result.block_size - result.file.contents.size < result.block_size

  Scanner.new(file, settings)
}

pub fn join(edit scanner: Scanner<LoggedFile>, request: Request) -> Job {
  claim scanner.file.offsets == old scanner.file.offsets
  claim still_matches(old scanner, scanner)

  scanner.join(request)
}

pub fn leave(edit scanner: Scanner<LoggedFile>, job: Job, now: MonotonicTime) {
  claim scanner.file.offsets == old scanner.file.offsets
  claim still_matches(old scanner, scanner)

  _ = scanner.leave(job, now)
}

pub fn share(take scanner: Scanner<LoggedFile>) -> SharedScanner<LoggedFile> {
  claim result.scanner.file.offsets == old scanner.file.offsets
  claim still_matches(old scanner, result.scanner)

  riding.share(scanner)
}

// Jobs never wait for each other in a circle. If they all ask, in any order and even with the clock
// standing still, they aren't all told to wait.
pub fn are_all_waiting(
  edit scanner: Scanner<LoggedFile>,
  jobs: [Job],
  times: [MonotonicTime],
) -> Bool {
  require times.size == jobs.size > 0
  proved require every job: Job { scanner.has(job) == jobs.has(job) }
  claim if succeeds { not result }

  spec hindmost = scanner.hindmost()
  for turn, job in jobs {
    invariant hindmost is some(last) and jobs[turn..].has(last) and not scanner.is_ahead(last)

    if scanner.next(job, times[turn]) is not :wait(_) { return false }
  }

  true
}

// Whether these are all the scanner's jobs, each listed once, and they're all at one place.
spec fn are_together(scanner: Scanner<LoggedFile>, jobs: [Job]) -> Bool {
  first = jobs.first() else return false
  pass = scanner.pass_of(first) else return false
  jobs.all(job => scanner.is_at(job, pass))
    and (every job: Job { jobs.has(job) or not scanner.has(job) })
    and every turn, job in jobs {
      every earlier in 0..turn { jobs[earlier] != job }
    }
}

// However many jobs are together, they can each take a block for the cost of one read. None waits,
// and they're then together again, so that goes on to the end of their range.
pub fn take_turns(edit scanner: Scanner<LoggedFile>, jobs: [Job], now: MonotonicTime) {
  proved require are_together(scanner, jobs)
  proved require scanner.pass_of(jobs[0]) is some(pass) and not pass.is_done()
  claim if succeeds {
    are_together(scanner, jobs)
      and scanner.summary.blocks_delivered == old scanner.summary.blocks_delivered + jobs.size
      and scanner.summary.disk_reads <= old scanner.summary.disk_reads + 1
  }

  spec place = scanner.pass_of(jobs[0]) else never
  for turn, job in jobs {
    invariant every at, other in jobs {
      scanner.is_at(other, if at < turn { place.advanced() } else { place })
    }

    invariant every other: Job { jobs.has(other) or not scanner.has(other) }
    invariant turn == 0 or scanner.has_ready(place.next())
    invariant scanner.summary.disk_reads <= old scanner.summary.disk_reads + min(turn, 1)

    proof if turn == 0 or place.advanced().is_done() {
      carousel.level_jobs_are_clear(scanner, job, place)
    }

    prove scanner.is_clear(job)
    _ = scanner.next(job, now)
  }
}

// Jobs that ask a new scanner for the same range start together.
pub fn start_together(
  take file: LoggedFile,
  settings: Settings,
  request: Request,
  other_count: Size,
) -> (Scanner<LoggedFile>, List<Job>) {
  claim if succeeds { are_together(result.0, result.1) }

  var scanner = Scanner.new(file, settings)
  var jobs: List<Job> = [scanner.join(request)]
  spec place = scanner.pass_of(jobs[0]) else never
  for _ in 0..other_count {
    invariant are_together(scanner, jobs) and scanner.is_at(jobs[0], place)
    invariant scanner.starting_place(request) == place

    jobs.push(scanner.join(request))
  }

  (scanner, jobs)
}

// Anything that a job can do.
pub type Call = join(Request) | ask(Job, MonotonicTime) | leave(Job, MonotonicTime)

// Whatever calls are made, and whichever of them fail, a sequential job gets the first block of its
// range and then each next one. It's done only when it has had the last.
//
// Returns its blocks, and whether it was told that it's done.
pub fn sequential_trip(
  edit scanner: Scanner<LoggedFile>,
  request: Request,
  calls: [Call],
) -> (List<Int>, Bool) {
  spec end = request.end_block else old scanner.block_count

  require request.is_sequential
  claim if succeeds {
    every at, number in result.0 { number == request.first_block + at and number < end }
  }

  claim if succeeds and result.1 { result.0.size == end - request.first_block }

  job = scanner.join(request)
  var blocks = List<Int>()
  for call in calls {
    invariant scanner.never_wraps(job) and request.first_block + blocks.size <= end
    invariant every block: Int {
      scanner.owes(job, block) == (request.first_block + blocks.size <= block < end)
    }

    match call {
      :join(other) => _ = scanner.join(other) catch _ { continue }
      :ask(asker, now) => {
        step = scanner.next(asker, now) catch _ { continue }
        if asker == job and step is :block(block) { blocks.push(block.number) }
        if asker == job and step is :done(_) { return (blocks, true) }
      }
      :leave(leaver, now) => {
        if leaver == job { break }
        _ = scanner.leave(leaver, now) catch _ { continue }
      }
    }
  }

  (blocks, false)
}

pub locked port Scans = SharedScanner<LoggedFile>

fn visit(_block: Block) {}

// `ride` does as the scanner says, whatever other jobs do between its calls.
pub fn ride(request: Request) -> Report {
  claim before Scans.join(asked) {
    asked == Request { ..request, allowance: asked.allowance } and not Scans.join called
  }

  // It leaves room in the allowance for a wait to be rounded up to a millisecond, and no more.
  claim before Scans.join(asked) {
    asked.allowance > request.allowance - 1ms
      and (asked.allowance == 0s or asked.allowance + 999us <= request.allowance)
  }

  claim before Scans.next(job, _) { Scans.join returned job }

  // It visits each block that it's given, once, before it asks for another.
  claim before visit(block) {
    last Scans.next returned :block(given, _) and identical(block, given)
  }

  claim before Scans.next(_, _) {
    visit.calls.size == Scans.next.calls.count(call => call.result is some(:block(_, _)))
  }

  // It waits only when it's told to, once each time, and on the keys that the scanner wakes.
  claim before riding.wait(cues, key, time) {
    Scans.unit_ended_key returned key
      and last Scans.next returned :wait(told, given)
      and time == told
      and identical(cues, given)
  }

  claim before Scans.next(_, _) {
    riding.wait.calls.size == Scans.next.calls.count(call => call.result is some(:wait(_, _)))
  }

  // It warms a buffer only if it's left with a full one, which it never is unless the settings ask.
  claim before Buffer.warm(_) {
    last Scans.next returned :block(_, some(left)) and not left.is_empty()
  }

  claim if succeeds { last Scans.next returned :done(report) and result == report }

  claim if fails {
    after Scans.join(_) returned job { Scans.leave(job) called }
  }

  // It gives up only if the scanner refuses it, or its task has been canceled.
  claim if fails {
    Scans.join failed _ or Scans.next failed _ or riding.is_canceled returned true
  }

  riding.ride(Scans, request, block => visit(block))
}
