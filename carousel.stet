// Lets many jobs ride one pass around a huge file, so that the disk reads each block once for all
// of them. A job joins wherever the scan is, and wraps around for the part that it missed,
// unless it asks for its blocks from front to back.

pub module

import idmap { Id }
import ./budget { Budget }
import ./buffer { Buffer }
import ./file { Source }
import ./pacing/pace { Pace, Rating }
import ./pass { Pass }
import ./scan
import ./traffic { Booking, Cause, Hold, Rider, Route, Thrift, Traffic }

pub type Block = buffer.Block
pub type SimulatedFile = file.SimulatedFile
pub type BlockSize = Size where it >= 1
pub type RingSize = scan.RingSize
pub type Lane = traffic.Lane
pub type TimeLimit = budget.Limit

pub data Settings {
  block_size: BlockSize = 64 << 10,  // In bytes.
  ring_size: RingSize = 16,          // How many buffers a scan has.

  // How long a job may hold up ordinary leaders without catching up, before it's moved to the other
  // scan, and how long an ordinary job waits for a scan that's standing still. Under `ride`, it's
  // also how long a job may stay much slower than an ordinary one before it counts as slow, and it
  // sets the length of the laps in which jobs and reads are timed.
  patience: TimeLimit = 1s,

  // Makes `ride` quicker on several cores. But each job then needs room for a block under any limit
  // on its memory.
  warms_buffers: Bool = false,
}

// What a job asks for: the blocks from first_block up to but not including end_block.
pub data Request {
  allowance: TimeLimit,  // The longest that it may be held back for other jobs, in all.
  first_block: Int = 0,
  end_block: Int? = none,  // With none, the range goes to the end of the file.

  // Whether it would rather wait than cost a read. The scanner's patience doesn't end its waits, so
  // a job that's stuck can cost it all of its allowance.
  is_thrifty: Bool = false,

  // Whether it gets its range from front to back, wherever the scans are. If they've passed its
  // first block, that can cost a read for every block.
  is_sequential: Bool = false,
}

// Refers to a job. Use it only with the scanner that it came from.
pub type Job { internal readonly id: Id<Rider> }

Job is Equal

// A job that's told to wait should ask again when another job has moved, and at the latest when
// that time is up. Its allowance is charged until it does ask.
pub type Step = block(Block) | wait(Duration) | done(Report)

// A step that also says why a job is to wait, which `ride` needs in order to wake it.
internal type Answer = block(Block) | wait(Duration, Hold) | done(Report)

internal inline fn Answer.step(take self) -> Step {
  match take self {
    :block(block) => :block(block)
    :wait(time, _) => :wait(time)
    :done(report) => :done(report)
  }
}

// What one job got.
pub data Report { blocks: Size, held_back: Duration }

// What all the jobs so far have got, and what that cost.
pub data Summary {
  jobs: Size = 0,
  laggards_moved: Size = 0,
  blocks_delivered: Size = 0,
  disk_reads: Size = 0,
  ran_out: Size = 0,  // The thrifty jobs that would have waited, but had no allowance left.
}

// Without sharing, each block that was delivered would have been a read.
pub fn Summary.reads_saved(self) -> Int { @blocks_delivered - @disk_reads }

Summary is Shown {
  fn text(self) -> Text {
    lines = """
      jobs              {@jobs.with_commas()}
      laggards moved    {@laggards_moved.with_commas()}
      blocks delivered  {@blocks_delivered.with_commas()}
      disk reads        {@disk_reads.with_commas()}
      reads saved       {@reads_saved().with_commas()}
      """

    if @ran_out == 0 { lines } else { "{lines}\nran out           {@ran_out.with_commas()}" }
  }
}

pub data BadRange { first_block: Int, end_block: Int, block_count: Int }

BadRange is Shown {
  fn text(self) -> LogLine {
    "blocks {@first_block}..{@end_block} aren't a range within the file's 0..{@block_count}"
  }
}

pub data UnknownJob {}

UnknownJob is Shown {
  fn text(self) -> LogLine { "the job has already finished or left" }
}

pub type Scanner<F: Source> {
  pub readonly file: F,
  pub readonly block_count: Size,
  pub readonly summary: Summary,
  pub readonly block_size: BlockSize,
  internal readonly file_size: Size,  // In bytes, as it was when the scanner was made.
  internal readonly warms_buffers: Bool,
  internal readonly traffic: Traffic,
}
  // Sharing never costs more reads than reading alone would.
  claim @summary.disk_reads <= @summary.blocks_delivered
  claim @summary.laggards_moved == @traffic.laggards_moved
  claim @summary.ran_out == @traffic.ran_out
  claim @block_count == @traffic.block_count()
  claim every method { @ring_buffer_count() == (old self).ring_buffer_count() }
  claim every method { @adds_no_wrap(old self) }

pub fn Scanner.new(take source: F, settings: Settings = Settings {}) -> Scanner<F> {
  claim result.summary
    == Summary { jobs: 0, laggards_moved: 0, blocks_delivered: 0, disk_reads: 0, ran_out: 0 }
  claim result.ring_buffer_count() <= 2 * settings.ring_size
  claim result.warms_buffers == settings.warms_buffers

  file_size = source.size()
  block_count = file_size.ceil_div(settings.block_size)
  Scanner {
    file: source,
    block_count,
    summary: Summary {},
    block_size: settings.block_size,
    file_size,
    warms_buffers: settings.warms_buffers,
    traffic: Traffic.new(block_count, settings.ring_size, settings.patience),
  }
}

// Adds a job at the scan's position, or at the start of its range if the scan is outside that or
// the job is sequential.
pub fn Scanner.join(edit self, request: Request) -> Job fails BadRange {
  claim @admits(if succeeds { result } else { none }, request, old @summary)
  claim every other: Job {
    (succeeds and other == result and (old self).pass_of(other) is none)
      or @is_unchanged(other, old self)
      or (succeeds
        and request.is_thrifty
        and request.is_sequential
        and @is_gathered(other, old self))
  }

  // Joining moves nobody, and until a scan has begun, jobs with one range start at one place.
  claim every other: Job {
    (succeeds and other == result) or @lane_of(other) == (old self).lane_of(other)
  }

  claim if (old self).starting_place(request) is some(pass) {
    succeeds and @is_at(result, pass) and @starting_place(request) == pass
  }

  claim if succeeds { not (old self).has(result) }

  first_block = request.first_block
  end_block = request.end_block else @block_count
  if not 0 <= first_block <= end_block <= @block_count {
    fail BadRange { first_block, end_block, block_count: @block_count }
  }

  @summary.jobs += 1
  Request { allowance, is_thrifty, is_sequential, .. } = request
  booking = Booking { first: first_block, end: end_block, allowance, is_thrifty, is_sequential }
  Job { id: @traffic.join(booking) }
}

// Returns the job's next block, or a time to wait. Once the job has had all its blocks, this
// returns its report and forgets it.
//
// If the read fails, the job stays where it was, and can ask again or leave.
pub fn Scanner.next(edit self, job: Job, now: MonotonicTime) -> Step fails UnknownJob | F.Failure {
  claim @accounts_for(if succeeds { result } else { none }, job, old self)
  claim @counts(if succeeds { result } else { none }, job, old self)
  claim @shares(if succeeds { result } else { none }, job, old self)
  claim @keeps_bytes(if succeeds { result } else { none }, old self)
  claim if succeeds and result is :wait(_) { @waits_in_line(job, old self) }
  claim @charges_for(if succeeds { result } else { none }, job, old self, now)
  claim if (old self).should_wait(job, now) { succeeds and result is :wait(_) }
  claim @keeps_thrift(if succeeds { result } else { none }, job, old self)
  claim (old self).waits_it_out(if succeeds { result } else { none }, job, now)
  claim if succeeds { (old self).is_in_order(result, job) }

  var no_buffer: Buffer? = none
  @next_using(job, () => now, () => {}, edit no_buffer).step()
}

// Does what `next` says, but if the job has brought a buffer, any read goes into that. A scan keeps
// it, and leaves the job with the one that it replaces in the ring. A job that reads alone gets its
// own back, empty. A read is the last thing that takes any time, and `before_read` marks its start.
internal inline fn Scanner.next_using(
  edit self,
  job: Job,
  now: nonblocking fn() -> MonotonicTime,
  before_read: nonblocking fn(),
  edit brought: Buffer?,
) -> Answer fails UnknownJob | F.Failure {
  // A claim can't call a `now` that reads the clock, so `charges_for` is claimed for each caller.
  claim @accounts_for(if succeeds { result.step() } else { none }, job, old self)
  claim @counts(if succeeds { result.step() } else { none }, job, old self)
  claim @shares(if succeeds { result.step() } else { none }, job, old self)
  claim @keeps_bytes(if succeeds { result.step() } else { none }, old self)
  claim if succeeds and result is :wait(_, _) { @waits_in_line(job, old self) }
  claim @keeps_thrift(if succeeds { result.step() } else { none }, job, old self)

  pass = (@traffic.riders.get(job.id) else fail UnknownJob {}).pass
  if pass.is_done() { return :done(@leave(job, now())) }

  route = @traffic.follow(job.id) else {
    asked_at = now()
    match @traffic.decide(job.id, asked_at) {
      :go(route) => {
        @traffic.time_awaited_scans(asked_at)
        @summary.laggards_moved = @traffic.laggards_moved
        @summary.ran_out = @traffic.ran_out
        route
      }
      :wait(time, hold) => return :wait(time, hold)
    }
  }

  prove @keeps_bytes(none, old self)
  block = @deliver(route, pass.next(), before_read, edit brought)
  @traffic.advance(job.id)
  :block(block)
}

// Takes a block from its buffer, reading it first if it isn't there, and counts it.
internal inline fn Scanner.deliver(
  edit self,
  route: Route,
  number: Size,
  before_read: nonblocking fn(),
  edit brought: Buffer?,
) -> Block fails F.Failure {
  claim identical(@traffic.riders, old @traffic.riders)
  claim if succeeds { result.number == number }
  claim @summary.blocks_delivered == old @summary.blocks_delivered + Int(succeeds)
  claim 0 <= @summary.disk_reads - old @summary.disk_reads <= Int(succeeds)
  claim @keeps_bytes(if succeeds { :block(result) } else { none }, old self)
  claim if route is :scan(lane) and (old @traffic).scan_of(lane).has(number) {
    succeeds
      and @summary.disk_reads == old @summary.disk_reads
      and @traffic.has_same_scans(old @traffic)
  }

  claim if route is :alone { @traffic.has_same_scans(old @traffic) }

  claim if route is :scan(lane) and number < @block_count and succeeds {
    @traffic.scan_of(lane).has_added(number, (old @traffic).scan_of(lane))
  }

  edit place = @traffic.buffer_for(route, number)
  is_shared = place.holds(number)
  if not is_shared and edit brought is some(own) {
    own.forget()  // Only its memory is wanted. Nothing is known about what it holds.
    swap(edit place, edit own)
  }

  if not is_shared { before_read() }
  block = place.fetch(edit @file, number, @block_size, @file_size)
  if route is :alone and edit brought is some(spare) {
    place.forget()
    swap(edit place, edit spare)
  }

  @summary.blocks_delivered += 1
  @summary.disk_reads += Int(not is_shared)
  block
}

internal fn Scanner.put_to_sleep(edit self, job: Job, time: Duration, cause: Cause) {
  @traffic.put_to_sleep(job.id, time, cause)
}

internal fn Scanner.set_rating(edit self, job: Job, rating: Rating) {
  @traffic.set_rating(job.id, rating)
}

internal fn Scanner.set_disk_pace(edit self, pace: Pace) { @traffic.set_disk_pace(pace) }

// Ends a job early. The blocks that it hasn't had are no longer read for it.
pub fn Scanner.leave(edit self, job: Job, now: MonotonicTime) -> Report fails UnknownJob {
  claim @pass_of(job) is none
  claim every other: Job { other == job or @is_unchanged(other, old self) }
  claim succeeds == ((old self).pass_of(job) is not none)
  claim @summary == old @summary
  claim if succeeds {
    result.blocks == (old self).blocks_given(job)
      and (old self).allowance_of(job) is some(allowance)
      and result.held_back == spent_by(allowance, now)
  }

  rider = @traffic.leave(job.id, now) else fail UnknownJob {}
  Report { blocks: rider.pass.seen, held_back: rider.allowance.spent }
}

// Nobody gets these jobs' reports, so it doesn't matter when they leave.
internal fn Scanner.remove_all_jobs(edit self) {
  claim every job: Job { not @has(job) }
  claim @summary == old @summary

  while not @traffic.riders.values.is_empty() {
    _ = @traffic.leave(@traffic.riders.id_at(0), MonotonicTime.distant_past())
  }
}

// Returns the scan that a job is riding, or none if it's reading alone or has had all its blocks.
pub fn Scanner.lane_of(self, job: Job) -> Lane? { @traffic.lane_of(job.id) }

// The claims above are written in these terms.

// Whether the job is a current one, and has yet to get this block.
pub spec fn Scanner.owes(self, job: Job, block: Int) -> Bool {
  @pass_of(job) is some(pass) and pass.needs(block)
}

// A request is refused only if its range isn't in the file, and the job is then none. Otherwise the
// job is owed just that range, has all of its allowance, is thrifty or sequential if it asked to
// be, and is counted.
internal spec fn Scanner.admits(self, joined: Job?, request: Request, before: Summary) -> Bool {
  end = request.end_block else @block_count
  is_in_file = 0 <= request.first_block <= end <= @block_count
  job = joined else return not is_in_file and @summary == before
  allowance = @allowance_of(job) else return false
  is_in_file
    and @summary.jobs == before.jobs + 1
    and @summary == Summary { ..before, jobs: @summary.jobs }
    and @blocks_given(job) == 0
    and @traffic.thrift_of(job.id)
      == (if request.is_thrifty { Thrift.thrifty } else { Thrift.ordinary })
    and @traffic.is_sequential(job.id) == request.is_sequential
    and (@never_wraps(job) or not request.is_sequential)
    and allowance.limit == request.allowance
    and allowance.spent == 0s
    and allowance.since is none
    and every block: Int { @owes(job, block) == (request.first_block <= block < end) }
}

// A job gets only a block that it's owed, and is then no longer owed it. It's done only when it's
// owed nothing. Nothing else changes what any job is owed. The step is none if the call failed.
internal spec fn Scanner.accounts_for(self, step: Step?, job: Job, before: Scanner<F>) -> Bool {
  leaves_others_alone = every other: Job { other == job or @is_unchanged(other, before) }
  leaves_others_alone and match step {
    :block(given) => before.owes(job, given.number) and every block: Int {
      @owes(job, block) == (before.owes(job, block) and block != given.number)
    }
    :done(_) => @pass_of(job) is none and every block: Int { not before.owes(job, block) }
    :wait(_) | none => @pass_of(job) == before.pass_of(job)
  }
}

internal spec fn Scanner.never_wraps(self, job: Job) -> Bool {
  @pass_of(job) is some(pass) and pass.never_wraps()
}

// A job that was never going to wrap still isn't, unless it has gone.
internal spec fn Scanner.adds_no_wrap(self, before: Scanner<F>) -> Bool {
  every job: Job {
    if before.never_wraps(job) and @has(job) { @never_wraps(job) }
  }
}

// Such a job gets the lowest block that it's owed.
internal spec fn Scanner.is_in_order(self, step: Step, job: Job) -> Bool {
  if @never_wraps(job) and step is :block(given) {
    every block in 0..given.number { not @owes(job, block) }
  }
}

// A wait is charged from now until the job next asks, and has to fit in what's left. The job's
// report has the total.
internal spec fn Scanner.charges_for(
  self,
  step: Step?,
  job: Job,
  before: Scanner<F>,
  now: MonotonicTime,
) -> Bool {
  earlier = before.allowance_of(job) else return step is none
  if step is :done(report) { return report.held_back == spent_by(earlier, now) }
  allowance = @allowance_of(job) else return false
  allowance.limit == earlier.limit
    and allowance.spent == spent_by(earlier, now)
    and if step is :wait(time) {
      allowance.since == now and 0s < time <= allowance.limit - allowance.spent
    } else {
      allowance.since is none
    }
}

// Each block that's handed out is counted once for the summary, and once for the job's report.
internal spec fn Scanner.counts(self, step: Step?, job: Job, before: Scanner<F>) -> Bool {
  given = Int(step is :block(_))
  @summary.jobs == before.summary.jobs
    and @summary.blocks_delivered == before.summary.blocks_delivered + given
    and 0 <= @summary.disk_reads - before.summary.disk_reads <= given
    and if step is :done(report) {
      report.blocks == before.blocks_given(job)
    } else {
      @blocks_given(job) == before.blocks_given(job) + given
    }
}

// A job whose way is clear doesn't wait, and nobody changes scans for it. Its block is only read if
// the scan doesn't have it, and the scan then keeps it for the others.
internal spec fn Scanner.shares(self, step: Step?, job: Job, before: Scanner<F>) -> Bool {
  lane = before.traffic.clear_lane(job.id) else return true
  pass = before.pass_of(job) else return false
  earlier = before.traffic.scan_of(lane)
  if step is none { return not earlier.has(pass.next()) }
  step is :block(_)
    and @pass_of(job) == pass.advanced()
    and (@summary.disk_reads == before.summary.disk_reads or not earlier.has(pass.next()))
    and @traffic.scan_of(lane).has_added(pass.next(), earlier)
    and @lane_of(job) == (if pass.advanced().is_done() { none } else { some(lane) })
    and every other: Job { other == job or @lane_of(other) == before.lane_of(other) }
}

// A job waits only for one that's further back, and a sequential one only where that's worth it. A
// wait changes nobody's place in the line.
internal spec fn Scanner.waits_in_line(self, job: Job, before: Scanner<F>) -> Bool {
  before.is_ahead(job)
    and before.traffic.is_worth_waiting(job.id)
    and @traffic.has_same_order(before.traffic)
}

internal spec fn Scanner.keeps_thrift(self, step: Step?, job: Job, before: Scanner<F>) -> Bool {
  if step is :done(_) {
    @summary == before.summary
  } else {
    @traffic.keeps_thrift(job.id, step is :wait(_), before.traffic)
  }
}

internal spec fn Scanner.waits_it_out(self, step: Step?, job: Job, now: MonotonicTime) -> Bool {
  @traffic.waits_it_out(job.id, if step is :wait(time) { time } else { none }, now)
}

internal spec fn Scanner.should_wait(self, job: Job, now: MonotonicTime) -> Bool {
  @traffic.should_wait(job.id, now)
}

internal spec fn Scanner.is_ahead(self, job: Job) -> Bool { @traffic.is_ahead(job.id) }

internal spec fn Scanner.hindmost(self) -> Job? { Job { id: try @traffic.hindmost() } }

internal spec fn Scanner.has(self, job: Job) -> Bool { @pass_of(job) is not none }

// Whether the job has got just this far, and is on the first scan unless that's the end.
internal spec fn Scanner.is_at(self, job: Job, pass: Pass) -> Bool {
  @pass_of(job) == pass
    and if pass.is_done() { @lane_of(job) is none } else { @lane_of(job) == :first_scan }
}

// Where a job with this request would start, if no scan has begun.
internal spec fn Scanner.starting_place(self, request: Request) -> Pass? {
  end = request.end_block else @block_count
  @traffic.starting_place(request.first_block, end, request.is_sequential)
}

// Whether the first scan has the block for its riders.
internal spec fn Scanner.has_ready(self, block: Int) -> Bool {
  @traffic.scan_of(:first_scan).has(block)
}

internal spec fn Scanner.is_clear(self, job: Job) -> Bool {
  @traffic.clear_lane(job.id) == :first_scan
}

// Jobs that are all at one place aren't in each other's way, and nor are any that have finished.
internal proof fn level_jobs_are_clear<F: Source>(scanner: Scanner<F>, job: Job, pass: Pass) {
  require scanner.is_at(job, pass), not pass.is_done()
  require every other: Job { scanner.lane_of(other) is none or scanner.is_at(other, pass) }
  claim scanner.is_clear(job)

  riders = scanner.traffic.riders
  prove every at, rider in riders.values {
    rider.lane is none or (rider.lane == :first_scan and rider.pass == pass)
  } by {
    prove scanner.lane_of(Job { id: riders.id_at(at) }) == rider.lane
  }
}

// Wrong bytes can only come from a read that succeeds, and gives wrong bytes.
internal spec fn Scanner.keeps_bytes(self, step: Step?, before: Scanner<F>) -> Bool {
  every contents: List<u8> {
    if before.matches(contents) {
      if step is :block(block) and not block.matches(contents, @block_size) {
        @summary.disk_reads > before.summary.disk_reads
      } else {
        @matches(contents)
      }
    }
  }
}

// Whether every block in the rings is right for a file with these contents. The other buffers are
// emptied before each use, so it doesn't matter what they hold.
internal spec fn Scanner.matches(self, contents: [u8]) -> Bool {
  every lane: Lane {
    every kept in @traffic.scan_of(lane).ring { kept.matches(contents, @block_size) }
  }
}

spec fn Scanner.ring_buffer_count(self) -> Int {
  @traffic.scan_of(:first_scan).ring.size + @traffic.scan_of(:second_scan).ring.size
}

spec fn Scanner.blocks_given(self, job: Job) -> Int { @pass_of(job)?.seen else 0 }

internal spec fn Scanner.pass_of(self, job: Job) -> Pass? { @traffic.pass_of(job.id) }

spec fn Scanner.allowance_of(self, job: Job) -> Budget? { @traffic.allowance_of(job.id) }

internal spec fn Scanner.is_unchanged(self, job: Job, before: Scanner<F>) -> Bool {
  @traffic.is_unchanged(job.id, before.traffic)
}

spec fn Scanner.is_gathered(self, job: Job, before: Scanner<F>) -> Bool {
  @traffic.is_gathered(job.id, before.traffic)
}

spec fn spent_by(allowance: Budget, now: MonotonicTime) -> Duration {
  allowance.spent + max(now - (allowance.since else now), 0s)
}
