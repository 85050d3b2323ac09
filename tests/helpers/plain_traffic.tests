// A slow, plain model of traffic.stet, for same_answers.tests to compare it with. Each job has its
// own buffer, and each search goes through all the riders.
//
// It has the rules of the caller's own loop, for ordinary, thrifty and sequential jobs. It lacks
// what only `ride` uses: the rule for slow jobs, and the timing of scans for jobs that sleep.
//
// Change it when one of its rules does. Don't merge it with the code, or one slip would change
// both.

import idmap { Id, IdMap }
import ../../budget { Budget, Limit }
import ../../buffer { Buffer }
import ../../pass { Pass }
import ../../scan { RingSize, Scan }
import ../../traffic { Lane }

fn other_lane(lane: Lane) -> Lane {
  if lane is :first_scan { :second_scan } else { :first_scan }
}

pub type Rider {
  pub readonly pass: Pass,
  pub readonly allowance: Budget,  // It runs while the job is held back.
  pub readonly lane: Lane?,        // With none, the job reads alone.
  patience: Budget,                // It runs while the job holds a leader back.
  own_buffer: Buffer,              // For the blocks that it reads alone.
  is_thrifty: Bool,                // It stops being so when it runs out.
  has_run_out: Bool = false,
  is_sequential: Bool,
  first: Size,
}

// Where a job is to get its next block.
pub type Route = scan(Lane) | alone

pub type Decision = go(Route) | wait(Duration)

type Group {
  scan: Scan,
  size: Size,        // How many riders the scan has.
  patience: Budget,  // It runs while the scan stands still, and a job is waiting for it to arrive.

  // The rider that was last found in someone's way. Many jobs may be waiting for it, and trying it
  // first saves each of them a search through all the riders.
  suspect: Id<Rider>? = none,
}

pub type Traffic {
  pub readonly riders: IdMap<Rider>,
  pub readonly laggards_moved: Size,
  pub readonly ran_out: Size,
  groups: [Group; 2],
  patience: Limit,
}

pub fn Traffic.new(block_count: Size, ring_size: RingSize, patience: Limit) -> Traffic {
  group = Group { scan: Scan.new(block_count, ring_size), size: 0, patience: Budget.new(patience) }
  Traffic { riders: IdMap.new(), laggards_moved: 0, ran_out: 0, groups: [group, group], patience }
}

fn Traffic.group(self, lane: Lane) -> edit Group { @groups[Int(lane)] }

pub fn Traffic.join(
  edit self,
  first: Size,
  end: Size,
  allowance: Limit,
  is_thrifty: Bool,
  is_sequential: Bool,
) -> Id<Rider> {
  lane = @lane_to_join(first, end)
  start_together = @riders.values.filter(each => not each.pass.is_done()).all(each => {
    each.is_thrifty and each.lane == lane and each.pass.seen == 0 and each.allowance.since is none
  })

  if is_thrifty and is_sequential and start_together and first < @group(lane).scan.position < end {
    @group(lane).scan.skip_to(0)
    @riders.each((_, edit each) => {
      if each.pass.seen == 0 { each.pass = Pass.new(each.first, each.pass.end, 0) }
    })
  }

  id = @riders.add(Rider {
    pass: Pass.new(first, end, if is_sequential { first } else { @group(lane).boarding_point() }),
    allowance: Budget.new(allowance),
    lane: none,
    patience: Budget.new(@patience),
    own_buffer: Buffer.new(),
    is_thrifty,
    is_sequential,
    first,
  })

  if first < end { @move(id, lane) }
  id
}

// A new job prefers a scan that's under way in its range, and then the one with more riders.
fn Traffic.lane_to_join(self, first: Size, end: Size) -> Lane {
  if @group(:second_scan).appeal(first, end) > @group(:first_scan).appeal(first, end) {
    :second_scan
  } else {
    :first_scan
  }
}

fn Group.appeal(self, first: Size, end: Size) -> (Bool, Size) {
  (@size > 0 and first <= @boarding_point() < end, @size)
}

// A new job starts with the block that was read last. If it started with the one after, jobs that
// join together would each push the scan on, and be spread over the whole ring from the outset.
fn Group.boarding_point(self) -> Size {
  if @size > 0 and @scan.latest_block() is some(block) { block } else { @scan.position }
}

pub fn Traffic.leave(edit self, id: Id<Rider>, now: MonotonicTime) -> Rider? {
  var rider = try @riders.remove(id)
  if rider.lane is some(lane) { @group(lane).size -= 1 }
  rider.allowance.stop(now)
  rider
}

// Records that a job has been given its next block. After the last, the scan goes on without it.
pub fn Traffic.advance(edit self, id: Id<Rider>) {
  edit pass = @riders.at(id).pass
  pass.advance()
  if pass.is_done() { @move(id, none) }
}

pub fn Traffic.buffer_for(edit self, id: Id<Rider>, route: Route, block: Size) -> edit Buffer {
  match route {
    :scan(lane) => @group(lane).scan.buffer_for(block)
    :alone => @riders.at(id).own_buffer
  }
}

// Says where a job gets its next block, or how long it should wait for the others.
pub fn Traffic.decide(edit self, id: Id<Rider>, now: MonotonicTime) -> Decision {
  edit rider = @riders.at(id)
  rider.allowance.stop(now)
  rider.patience.stop(now)
  block = rider.pass.next()
  allowance_left = rider.allowance.left(now)
  own = rider.lane
  is_thrifty = rider.is_thrifty

  if own is some(lane) and @group(lane).scan.covers(block) { return @board(id, lane, block) }

  // A scan that's passing has the block for free. The job stays with it unless it's already near
  // the back, or a laggard that has just been moved would come straight back.
  for lane in Lane.all {
    group = @group(lane)
    if group.size == 0 or not group.scan.covers(block) { continue }
    if is_thrifty and not group.scan.has_read(block) { continue }
    if is_thrifty
        and @riders.values.any(each => each.lane == lane and each.has_run_out)
        and @riders.values.count(each => each.lane == own and each.is_thrifty) > 1 {
      return :go(:scan(lane))
    }

    return if group.scan.is_near_back(block) { :go(:scan(lane)) } else { @board(id, lane, block) }
  }

  lane = own else return @find_scan(id, block)
  if not @would_strand_any(lane, block) { return @board(id, lane, block) }

  if is_thrifty {
    // The job itself is one of those that need the block.
    if @riders.values.count(each => each.lane == lane and each.pass.needs(block)) == 1 {
      @riders.at(id).patience.reset()
      return :go(:alone)
    }

    if allowance_left > 0s {
      @riders.at(id).allowance.start(now)
      return :wait(allowance_left)
    }

    @riders.at(id).is_thrifty = false
    @riders.at(id).has_run_out = true
    @ran_out += 1
  }

  is_leader = block == @group(lane).scan.position
  patience_left = if is_leader {
    @blame_laggards(lane, now)
  } else {
    @await_scan(id, lane, block, now)
  }

  time = min(allowance_left, patience_left)
  if time > 0s {
    @riders.at(id).allowance.start(now)
    return :wait(time)
  }

  if @riders.at(id).has_run_out and @would_split_thrifty(lane) { return @find_scan(id, block) }
  if is_leader and @move_laggards(lane) { @board(id, lane, block) } else { @find_scan(id, block) }
}

fn Traffic.board(edit self, id: Id<Rider>, lane: Lane, block: Size) -> Decision {
  if @riders.at(id).lane != lane { @move(id, lane) }

  // A job that has caught up is forgiven, so only one that stays behind is a persistent laggard.
  edit group = @group(lane)
  if not group.scan.is_near_back(block) { @riders.at(id).patience.reset() }
  if not group.scan.covers(block) { group.patience.reset() }
  :go(:scan(lane))
}

// Takes a job off its scan, if it has one. It boards a scan that's about to reach its block, or
// else takes a free one, or else reads alone.
fn Traffic.find_scan(edit self, id: Id<Rider>, block: Size) -> Decision {
  @move(id, none)
  for lane in Lane.all {
    group = @group(lane)
    if group.size > 0 and group.scan.is_near(block) and not @would_strand_any(lane, block) {
      return @board(id, lane, block)
    }
  }

  for lane in Lane.all {
    if @group(lane).size == 0 { return @board(id, lane, block) }
  }

  :go(:alone)
}

// Charges the riders at the very back for holding up a leader. Returns how much longer one of them
// may do so, which is 0s once all of them count as persistent.
fn Traffic.blame_laggards(edit self, lane: Lane, now: MonotonicTime) -> Duration {
  block = @group(lane).scan.position
  if @stranded_suspect(lane, block) is some(rider) and rider.patience.is_running() {
    left = rider.patience.left(now)
    if left > 0s { return left }
  }

  edit group = @groups[Int(lane)]
  var longest = 0s
  @riders.each((id, edit rider) => {
    if not rider.is_stranded(lane, group.scan, block) { return }
    rider.patience.start(now)
    if rider.patience.left(now) >= longest {
      longest = rider.patience.left(now)
      group.suspect = id
    }
  })

  longest
}

// Returns how long a job whose block is further on should wait for the scan to get there. That
// saves a read only if the scan is moving, and one of the riders on their way is worth it.
fn Traffic.await_scan(
  edit self,
  id: Id<Rider>,
  lane: Lane,
  block: Size,
  now: MonotonicTime,
) -> Duration {
  job = @riders.at(id)
  is_shared = @stranded_suspect(lane, block) is some(suspect) and job.would_wait_for(suspect)
  edit group = @groups[Int(lane)]
  if not is_shared {
    found = @riders.values.find_where(rider => {
      rider.is_stranded(lane, group.scan, block) and job.would_wait_for(rider)
    })

    group.suspect = @riders.id_at(found else return 0s)
  }

  group.patience.start(now)
  group.patience.left(now)
}

// The other has to need this job's next block. If this job is sequential, the other must, on
// reaching that block, still need at least half of the blocks that this one has left.
fn Rider.would_wait_for(self, other: Rider) -> Bool {
  if not other.pass.needs(@pass.next()) { return false }
  if not @is_sequential { return true }
  var arrived = other.pass
  while arrived.next() != @pass.next() { arrived.advance() }
  left = List.filled_by(@pass.end - @first, i => @first + i).filter(block => @pass.needs(block))
  2 * left.count(block => arrived.needs(block)) >= left.size
}

// Moves the riders near the back of a scan to the other scan. But if that's in use, they may well
// end up reading alone. Then this does nothing and returns false if they outnumber the rest.
fn Traffic.move_laggards(edit self, lane: Lane) -> Bool {
  scan = @group(lane).scan
  var laggards = List<(Int, Id<Rider>)>()
  for at, rider in @riders.values {
    if rider.lane == lane and scan.is_near_back(rider.pass.next()) {
      laggards.push((scan.lead(rider.pass.next()), @riders.id_at(at)))
    }
  }

  if @group(other_lane(lane)).size > 0 and 2 * laggards.size > @group(lane).size { return false }

  // The hindmost goes first, so that a free scan starts where that one is.
  laggards.sort_by(((lead, _)) => lead)
  for (_, id) in laggards { @move(id, other_lane(lane)) }
  @laggards_moved += laggards.size
  true
}

// Whether some of the scan's thrifty riders are near its back, and some aren't.
fn Traffic.would_split_thrifty(self, lane: Lane) -> Bool {
  thrifty = @riders.values.filter(rider => rider.lane == lane and rider.is_thrifty)
  is_behind = thrifty.map(rider => @group(lane).scan.is_near_back(rider.pass.next()))
  is_behind.has(true) and is_behind.has(false)
}

// Puts a job on a scan, or on neither. A scan that had no riders goes straight to the job.
fn Traffic.move(edit self, id: Id<Rider>, to: Lane?) {
  edit rider = @riders.at(id)
  if rider.lane is some(lane) { @groups[Int(lane)].size -= 1 }
  rider.lane = to
  rider.patience.reset()

  edit group = @groups[Int(to else return)]
  if group.size == 0 {
    group.scan.skip_to(rider.pass.next())
    group.patience.reset()
  }

  group.size += 1
}

fn Traffic.would_strand_any(self, lane: Lane, block: Size) -> Bool {
  scan = @group(lane).scan
  @stranded_suspect(lane, block) is not none
    or @riders.values.any(rider => rider.is_stranded(lane, scan, block))
}

fn Traffic.stranded_suspect(self, lane: Lane, block: Size) -> read Rider? {
  group = @group(lane)
  rider = try @riders.get(try group.suspect)
  if rider.is_stranded(lane, group.scan, block) { rider } else { none }
}

// Whether this job rides that scan, and would be left behind if the scan went on to the block.
fn Rider.is_stranded(self, lane: Lane, scan: Scan, block: Size) -> Bool {
  @lane == lane
    and scan.lead(block) - scan.lead(@pass.next()) >= scan.reach
    and not scan.covers(block)
}
