// Decides which scan each job rides, which jobs wait, and which read alone.
//
// A scan moves when the job at its front asks for a block. If that would leave other riders behind,
// the job waits for them while it can, and after that the group splits. A thrifty job can wait for
// all of its allowance, but only does so for a block that it would share.

import idmap { Id, IdMap }
import ./budget { Budget, Limit }
import ./buffer { Buffer }
import ./pace { Pace }
import ./pass { Pass }
import ./scan { RingSize, Scan }
import ./stretch { Stretch, no_block }

pub type Lane = first_scan | second_scan

fn Lane.other(self) -> Lane {
  if self is :first_scan { :second_scan } else { :first_scan }
}

// A thrifty job that has run out of allowance acts as an ordinary one.
pub type Thrift = ordinary | thrifty | ran_out

pub type Rider {
  pub readonly pass: Pass,
  pub readonly allowance: Budget,  // It runs while the job is held back.
  pub readonly lane: Lane?,        // With none, the job reads alone.
  patience: Budget,                // It runs while the job holds an ordinary leader back.
  thrift: Thrift,
  is_sequential: Bool,

  // Only `ride` can time a job, and sets these.
  pace: Pace? = none,
  is_slow: Bool = false,  // Whether it has long been much slower than another, and a bottleneck.
}

// Such a rider is a persistent laggard to this leader, however often it has caught up.
fn Rider.is_outpaced_by(self, leader: Pace?, disk: Pace) -> Bool {
  @is_slow
    and @pace is some(own)
    and leader is some(quicker)
    and own.is_much_slower_than(quicker, disk)
}

// Where a job is to get its next block.
pub type Route = scan(Lane) | alone

pub type Decision = go(Route) | wait(Duration)

// Why a job is waiting: fetching its block would leave one rider behind, and one needs that block
// too. Only a thrifty job can have two different riders here.
pub data Hold { block: Size, in_way: Id<Rider>, sharer: Id<Rider> }

type Group {
  scan: Scan,
  size: Size,        // How many riders the scan has.
  patience: Budget,  // It runs while the scan stands still, and a job is waiting for it to arrive.

  // The block that each job needs next, in the order of `riders.values`, or no_block if the job
  // isn't on this scan. Searching these is many times faster than searching the riders.
  next_blocks: List<Int> = [],

  // The rider that was last found in someone's way. Many jobs may be waiting for it, and trying it
  // first saves each of them a search through all the riders.
  suspect: Id<Rider>? = none,

  // Until this time, a job may be waiting for the scan to arrive without asking after each block.
  awaited_until: MonotonicTime = MonotonicTime.distant_past(),
}

pub type Traffic {
  pub readonly riders: IdMap<Rider>,
  pub readonly laggards_moved: Size,
  pub readonly ran_out: Size,
  pub readonly patience: Limit,
  pub readonly disk_pace: Pace,  // What one read has lately taken. Only `ride` times them.
  groups: [Group; 2],

  // Jobs that read alone take turns with this, so it stays in the processor's cache.
  spare: Buffer,
}
  claim @groups[0].lists(@riders.values, :first_scan)
  claim @groups[1].lists(@riders.values, :second_scan)
  claim @groups[1].scan.block_count == @block_count()
  claim every rider in @riders.values { rider.pass.end <= @block_count() }
  claim every method except [group, buffer_for] {
    every lane: Lane {
      identical(@scan_of(lane).ring, (old self).scan_of(lane).ring)
    }
  }

// Whether the group's size and its list of next blocks are right for the riders in its lane, none
// of which has had all its blocks.
spec fn Group.lists(self, riders: [Rider], lane: Lane) -> Bool {
  @size == riders.count(rider => rider.lane == lane)
    and @next_blocks.size == riders.size
    and every at, rider in riders {
      if rider.lane == lane {
        not rider.pass.is_done() and @next_blocks[at] == rider.pass.next()
      } else {
        @next_blocks[at] == no_block
      }
    }
}

pub fn Traffic.new(block_count: Size, ring_size: RingSize, patience: Limit) -> Traffic {
  group = Group { scan: Scan.new(block_count, ring_size), size: 0, patience: Budget.new(patience) }
  Traffic {
    riders: IdMap.new(),
    laggards_moved: 0,
    ran_out: 0,
    groups: [group, group],
    patience,
    disk_pace: Pace { nanos_per_block: 0 },
    spare: Buffer.new(),
  }
}

fn Traffic.group(self, lane: Lane) -> edit Group { @groups[Int(lane)] }

pub fn Traffic.lane_of(self, id: Id<Rider>) -> Lane? { (try @riders.get(id)).lane }

pub fn Traffic.is_thrifty(self, id: Id<Rider>) -> Bool { @riders.at(id).thrift is :thrifty }

pub fn Traffic.set_pace(edit self, id: Id<Rider>, pace: Pace, is_slow: Bool) {
  edit rider = @riders.at(id)
  rider.pace = pace
  rider.is_slow = is_slow
}

pub fn Traffic.set_disk_pace(edit self, pace: Pace) { @disk_pace = pace }

pub fn Traffic.next_block_of(self, id: Id<Rider>) -> Size? {
  pass = (try @riders.get(id)).pass
  if pass.is_done() { none } else { pass.next() }
}

// Returns none for a scan that has no riders.
pub fn Traffic.position_of(self, lane: Lane) -> Size? {
  if @group(lane).size > 0 { @group(lane).scan.position } else { none }
}

// Whether the block is in the scan's window, or is the next that it will read.
pub fn Traffic.has_reached(self, lane: Lane, block: Size) -> Bool {
  @group(lane).scan.lead(block) <= 0
}

// Whether the job has been told to wait, but not for a scan to arrive.
pub fn Traffic.is_held_up(self, id: Id<Rider>) -> Bool {
  rider = @riders.at(id)
  rider.allowance.is_running()
    and rider.lane is some(lane)
    and @has_reached(lane, rider.pass.next())
}

// Once a rider has had this block, it isn't left behind by a fetch of the one that's returned.
pub fn Traffic.block_freed_by(self, block: Size) -> Size {
  scan = @groups[0].scan
  (block + scan.reach) % scan.block_count
}

pub fn Traffic.join(
  edit self,
  first: Size,
  end: Size,
  allowance: Limit,
  is_thrifty: Bool,
  is_sequential: Bool,
) -> Id<Rider> {
  require end <= @groups[0].scan.block_count
  claim every other: Id<Rider> {
    other == result or @lane_of(other) == (old self).lane_of(other)
  }

  claim if (old self).starting_place(first, end, is_sequential) is some(pass) {
    @starting_place(first, end, is_sequential) == pass
      and @pass_of(result) == pass
      and if first < end { @lane_of(result) == :first_scan } else { @lane_of(result) is none }
  }

  lane = @lane_to_join(first, end)
  if is_thrifty and is_sequential and first < @group(lane).scan.position < end {
    @gather_at_front(lane)
  }

  id = @riders.add(Rider {
    pass: Pass.new(first, end, if is_sequential { first } else { @group(lane).boarding_point() }),
    allowance: Budget.new(allowance),
    lane: none,
    patience: Budget.new(@patience),
    thrift: if is_thrifty { :thrifty } else { :ordinary },
    is_sequential,
  })

  for edit group in @groups { group.next_blocks.push(no_block) }
  if first < end { @move(id, lane) }
  id
}

// Thrifty jobs that start together must cost one pass, which can't begin inside a sequential job's
// range. So if they're still to start, this takes them to block 0, which is inside nobody's.
fn Traffic.gather_at_front(edit self, lane: Lane) {
  claim every id: Id<Rider> { @is_unchanged(id, old self) or @is_gathered(id, old self) }

  if not @riders.values.all(rider => rider.pass.is_done() or rider.can_gather(lane)) { return }

  edit group = @groups[Int(lane)]
  group.scan.skip_to(0)
  for at in 0..@riders.size() {
    invariant every other, before in (old @riders).values {
      @riders.values[other].pass
        == if other < at and not before.pass.is_done() {
          before.pass.from_front()
        } else {
          some(before.pass)
        }
    }

    edit rider = @riders.at(@riders.id_at(at))
    if rider.pass.is_done() { continue }
    rider.pass.start_from_front()
    group.next_blocks[at] = rider.pass.next()
  }
}

// A job that's waiting has to keep its place. A join wakes nobody, so if that put it at the back,
// the others would wait for it while it slept.
fn Rider.can_gather(self, lane: Lane) -> Bool {
  @lane == lane and @thrift is :thrifty and @pass.seen == 0 and not @allowance.is_running()
}

// A new job prefers a scan that's under way in its range, and then the one with more riders.
fn Traffic.lane_to_join(self, first: Size, end: Size) -> Lane {
  if @group(:second_scan).appeal(first, end) > @group(:first_scan).appeal(first, end) {
    :second_scan
  } else {
    :first_scan
  }
}

fn Group.appeal(self, first: Size, end: Size) -> (Bool, Size) {
  (@size > 0 and first <= @boarding_point() < end, @size)
}

// A new job starts with the block that was read last. If it started with the one after, jobs that
// join together would each push the scan on, and be spread over the whole ring from the outset.
fn Group.boarding_point(self) -> Size {
  if @size > 0 and @scan.latest_block() is some(block) { block } else { @scan.position }
}

pub fn Traffic.leave(edit self, id: Id<Rider>, now: MonotonicTime) -> Rider? {
  claim result?.pass == (old self).pass_of(id), @pass_of(id) is none
  claim every other: Id<Rider> { other == id or @is_unchanged(other, old self) }

  if not @riders.has(id) { return none }

  // An IdMap fills the gap with its last value too.
  at = @riders.position_of(id)
  for edit group in @groups { _ = group.next_blocks.swap_remove(at) }
  var rider = try @riders.remove(id)
  prove every lane: Lane {
    @riders.values.count(other => other.lane == lane) + Int(rider.lane == lane)
      == (old @riders).values.count(other => other.lane == lane)
  }

  if rider.lane is some(lane) { @group(lane).size -= 1 }
  rider.allowance.stop(now)
  rider
}

// Records that a job has been given its next block. After the last, the scan goes on without it.
pub fn Traffic.advance(edit self, id: Id<Rider>) {
  claim every other: Id<Rider> { other == id or @is_unchanged(other, old self) }
  claim @allowance_of(id) == (old self).allowance_of(id)
  claim @thrift_of(id) == (old self).thrift_of(id)
  claim @has_same_scans(old self)
  claim every other: Id<Rider> {
    @lane_of(other)
      == if other == id and @pass_of(id) is some(pass) and pass.is_done() {
        none
      } else {
        (old self).lane_of(other)
      }
  }

  claim (old self).pass_of(id) is some(pass)
    and not pass.is_done()
    and @pass_of(id) == pass.advanced()

  at = @riders.position_of(id)
  edit rider = @riders.at(id)
  rider.pass.advance()
  if rider.pass.is_done() {
    rider.get_off(edit @groups, at)
  } else if rider.lane is some(lane) {
    @groups[Int(lane)].next_blocks[at] = rider.pass.next()
  }
}

pub fn Traffic.buffer_for(edit self, route: Route, block: Size) -> edit Buffer {
  match route {
    :scan(lane) => @group(lane).scan.buffer_for(block)
    :alone => {
      @spare.forget()  // Only scans share reads.
      @spare
    }
  }
}

// Does what `decide` would in its commonest case, which needs no clock: no time is being charged to
// the job, and its block is in its scan's window. Otherwise this does nothing and returns none.
pub fn Traffic.follow(edit self, id: Id<Rider>) -> Route? {
  claim every other: Id<Rider> { @is_unchanged(other, old self) }
  claim @laggards_moved == old @laggards_moved and @ran_out == old @ran_out
  claim if result is not none { @keeps_thrift(id, false, old self) }
  claim if result is not none {
    @allowance_of(id) is some(allowance) and allowance.since is none
  }

  claim if result is none {
    identical(self, old self)
  } else {
    every now: MonotonicTime { not (old self).should_wait(id, now) }
  }

  claim if result is some(route) {
    (old self).clear_lane(id) is some(lane)
      and route == :scan(lane)
      and @has_same_lanes(old self)
      and @has_same_scans(old self)
  }

  rider = @riders.at(id)
  if rider.allowance.is_running() or rider.patience.is_running() { return none }
  (lane, block) = (try rider.lane, rider.pass.next())
  if not @group(lane).scan.covers(block) { return none }
  _ = @ride(id, lane, block)
  :scan(lane)
}

// Says where a job gets its next block, or how long it should wait for the others.
pub fn Traffic.decide(edit self, id: Id<Rider>, now: MonotonicTime) -> Decision {
  claim @pass_of(id) == (old self).pass_of(id)
  claim every other: Id<Rider> { other == id or @is_unchanged(other, old self) }
  claim if result is :wait(_) {
    @laggards_moved == old @laggards_moved and @ran_out == old @ran_out
  }

  claim @keeps_thrift(id, result is :wait(_), old self)
  claim if @thrift_of(id) == :thrifty
      and (old self).would_strand(id)
      and result is :go(:scan(lane)) {
    @pass_of(id) is some(pass) and @scan_of(lane).has(pass.next())
  }

  claim (old self).waits_it_out(id, if result is :wait(time) { time } else { none }, now)
  claim if result is :wait(_) { (old self).is_ahead(id) and @has_same_order(old self) }
  claim if result is :wait(_) { (old self).is_worth_waiting(id) }
  claim if (old self).should_wait(id, now) { result is :wait(_) }
  claim if (old self).clear_lane(id) is some(lane) {
    result == :go(:scan(lane)) and @has_same_lanes(old self) and @has_same_scans(old self)
  }

  claim if (old self).allowance_of(id) is some(before) {
    @allowance_of(id) is some(after)
      and after.limit == before.limit
      and after.spent == before.spent + max(now - (before.since else now), 0s)
      and if result is :wait(time) {
        after.since == now and 0s < time <= after.limit - after.spent
      } else {
        after.since is none
      }
  }

  edit rider = @riders.at(id)
  rider.allowance.stop(now)
  rider.patience.stop(now)
  block = rider.pass.next()
  allowance_left = rider.allowance.left(now)
  own = rider.lane
  is_thrifty = rider.thrift is :thrifty

  prove @has_same_lanes(old self) and @has_same_scans(old self)
  if own is some(lane) and @group(lane).scan.covers(block) { return @ride(id, lane, block) }

  // A scan that's passing has the block for free. The job stays with it unless it's already near
  // the back, or a laggard that has just been moved would come straight back.
  for lane in Lane.all {
    group = @group(lane)
    if group.size == 0 or not group.scan.covers(block) { continue }
    if is_thrifty and not group.scan.has_read(block) { continue }
    keeps_off = group.scan.is_near_back(block) or (is_thrifty and @would_part_thrifty(lane))
    return if keeps_off { :go(:scan(lane)) } else { @ride(id, lane, block) }
  }

  lane = own else return @find_scan(id, block)
  stranded = @group(lane).scan.stranded_by(block)
  if not @has_rider_in(lane, stranded) { return @ride(id, lane, block) }

  // A rider that would be stranded is further back than this one.
  prove any other in @group(lane).next_blocks {
    other != no_block and @scan_of(lane).lead(other) < @scan_of(lane).lead(block)
  }

  prove (old self).would_strand(id) and (old self).clear_lane(id) is none
  prove @is_wanted(id, lane, block) == (old self).is_wanted(id, lane, block)
  prove if is_thrifty { (old self).should_hold(id) == @is_wanted(id, lane, block) }
  if is_thrifty and @be_thrifty(id, lane, block, now) is some(decision) { return decision }

  is_leader = block == @group(lane).scan.position
  patience_left = if is_leader {
    @blame_laggards(lane, stranded, @riders.at(id).pace, now)
  } else {
    @await_scan(lane, stranded, block, @riders.at(id).least_to_share(), now)
  }

  time = min(allowance_left, patience_left)
  if time > 0s {
    @riders.at(id).allowance.start(now)
    return :wait(time)
  }

  has_run_out = @riders.at(id).thrift is :ran_out
  if is_leader and @move_laggards(lane, @riders.at(id).pace, has_run_out) {
    @ride(id, lane, block)
  } else {
    @find_scan(id, block)
  }
}

// For a job that has just been told to wait this long, and won't ask again after each block.
pub fn Traffic.put_to_sleep(edit self, id: Id<Rider>, time: Duration) -> Hold {
  rider = @riders.at(id)
  lane = rider.lane else panic("a job waits only on a scan")
  block = rider.pass.next()
  in_way = @rider_in(lane, @group(lane).scan.stranded_by(block)) else panic("it waits for a rider")
  if rider.thrift is :thrifty {
    sharer = @another_needing(id, lane, block) else panic("it waits to share its block")
    return Hold { block, in_way, sharer }
  }

  edit group = @groups[Int(lane)]
  if block != group.scan.position and rider.allowance.since is some(now) {
    group.awaited_until = max(group.awaited_until, now + time)
  }

  Hold { block, in_way, sharer: in_way }
}

// A job that asked after each block would restart a scan's patience as soon as that had moved. This
// does so for the jobs that sleep.
pub fn Traffic.time_awaited_scans(edit self, now: MonotonicTime) {
  for edit group in @groups {
    if now < group.awaited_until { group.patience.start(now) }
  }
}

fn Traffic.ride(edit self, id: Id<Rider>, lane: Lane, block: Size) -> Decision {
  claim result == :go(:scan(lane)) and @lane_of(id) == lane
  claim every other: Id<Rider> { @is_unchanged(other, old self) }
  claim every other: Id<Rider> { other == id or @lane_of(other) == (old self).lane_of(other) }
  claim if (old self).groups[Int(lane)].size > 0 { @has_same_scans(old self) }

  if @riders.at(id).lane != lane { @move(id, lane) }

  // A job that has caught up is forgiven, so only one that stays behind is a persistent laggard.
  edit group = @group(lane)
  if not group.scan.is_near_back(block) { @riders.at(id).patience.reset() }
  if not group.scan.covers(block) { group.patience.reset() }
  :go(:scan(lane))
}

// Takes a job off its scan, if it has one. It boards a scan that's about to reach its block, or
// else takes a free one, or else reads alone.
fn Traffic.find_scan(edit self, id: Id<Rider>, block: Size) -> Decision {
  claim result is :go(_)
  claim every other: Id<Rider> { @is_unchanged(other, old self) }
  claim every other: Id<Rider> { other == id or @lane_of(other) == (old self).lane_of(other) }

  @move(id, none)
  for lane in Lane.all {
    group = @group(lane)
    if group.size > 0
        and group.scan.is_near(block)
        and not @has_rider_in(lane, group.scan.stranded_by(block)) {
      return @ride(id, lane, block)
    }
  }

  for lane in Lane.all {
    if @group(lane).size == 0 { return @ride(id, lane, block) }
  }

  :go(:alone)
}

// Decides for a thrifty job that would leave a rider behind, or returns none if the job runs out.
fn Traffic.be_thrifty(
  edit self,
  id: Id<Rider>,
  lane: Lane,
  block: Size,
  now: MonotonicTime,
) -> Decision? {
  is_shared = @another_needing(id, lane, block) is not none
  edit rider = @riders.at(id)

  // It stays on its scan while it reads alone, since it may yet come to blocks that others need.
  if not is_shared {
    rider.patience.reset()
    return :go(:alone)
  }

  time = rider.allowance.left(now)
  if time > 0s {
    rider.allowance.start(now)
    return :wait(time)
  }

  rider.thrift = :ran_out
  @ran_out += 1
  none
}

// Finds one of the scan's riders, other than this one, that has yet to get the block.
fn Traffic.another_needing(self, id: Id<Rider>, lane: Lane, block: Size) -> Id<Rider>? {
  claim (result is not none) == @is_wanted(id, lane, block)

  own = @riders.position_of(id)
  for at, rider in @riders.values {
    if rider.pass.needs(block) and rider.lane == lane and at != own { return @riders.id_at(at) }
  }

  none
}

// Whether a thrifty job that changed to this scan would be leaving other thrifty jobs, to follow
// one that has run out. It would then be making reads for itself once that one had finished.
fn Traffic.would_part_thrifty(self, lane: Lane) -> Bool {
  @ran_out > 0 and @count_on(lane, :ran_out) > 0 and @count_on(lane.other(), :thrifty) > 1
}

fn Traffic.count_on(self, lane: Lane, thrift: Thrift) -> Size {
  @riders.values.count(rider => rider.lane == lane and rider.thrift == thrift)
}

// Charges the riders at the very back for holding up a leader. Returns how much longer one of them
// may do so, which is 0s once all of them count as persistent. It's inline to keep waits cheap.
inline fn Traffic.blame_laggards(
  edit self,
  lane: Lane,
  stranded: Stretch,
  leader: Pace?,
  now: MonotonicTime,
) -> Duration {
  claim every id: Id<Rider> { @is_unchanged(id, old self) }
  claim if (old self).has_patience_for(lane, stranded, leader, now) { result > 0s }

  if @suspect_in(lane, stranded) is some(rider)
      and rider.patience.is_running()
      and not rider.is_outpaced_by(leader, @disk_pace) {
    left = rider.patience.left(now)
    if left > 0s { return left }
  }

  edit group = @groups[Int(lane)]
  var longest = 0s, searched: Size = 0
  while stranded.find(group.next_blocks[searched..], _ => true) is some(skipped) {
    invariant every at, rider in (old @riders).values {
      @riders.values[at].patience.left(now) == rider.patience.left(now)
        and @riders.values[at].is_outpaced_by(leader, @disk_pace)
          == rider.is_outpaced_by(leader, @disk_pace)
        and if at < searched
            and stranded.has(group.next_blocks[at])
            and not rider.is_outpaced_by(leader, @disk_pace) {
              longest >= rider.patience.left(now)
            }
    }

    id = @riders.id_at(searched + skipped)
    searched += skipped + 1
    edit rider = @riders.at(id)
    if rider.is_outpaced_by(leader, @disk_pace) { continue }
    rider.patience.start(now)
    if rider.patience.left(now) >= longest {
      longest = rider.patience.left(now)
      group.suspect = id
    }
  }

  longest
}

// Returns how long a job whose block is further on should wait for the scan to get there. That
// pays only if the scan is moving, and one of the riders on their way will share enough blocks.
fn Traffic.await_scan(
  edit self,
  lane: Lane,
  stranded: Stretch,
  block: Size,
  enough: Size,
  now: MonotonicTime,
) -> Duration {
  claim if result > 0s {
    any rider in (old @riders).values {
      rider.lane == lane
        and stranded.has(rider.pass.next())
        and rider.pass.needs_all(block, block + enough)
    }
  }

  is_shared =
    @suspect_in(lane, stranded) is some(suspect) and suspect.pass.run_from(block) >= enough
  edit group = @groups[Int(lane)]
  if not is_shared {
    found =
      stranded.find(group.next_blocks, at => @riders.values[at].pass.run_from(block) >= enough)
    group.suspect = @riders.id_at(found else return 0s)
  }

  group.patience.start(now)
  group.patience.left(now)
}

// How many blocks make it worth waiting for a scan. A sequential job that has just missed one would
// wait a whole pass, so it wants half of those that it has left.
fn Rider.least_to_share(self) -> Size {
  if @is_sequential { (@pass.end - @pass.next()).ceil_div(2) } else { 1 }
}

// Moves the riders near the back of a scan to the other scan. But if that's in use, they may well
// end up reading alone. Then this does nothing and returns false if they outnumber the rest. It
// does the same for a leader that has run out, if the move would part the scan's thrifty riders.
fn Traffic.move_laggards(edit self, lane: Lane, leader: Pace?, has_run_out: Bool) -> Bool {
  claim every id: Id<Rider> { @is_unchanged(id, old self) }

  scan = @group(lane).scan
  var laggards = List<(Int, Id<Rider>)>()
  for at, rider in @riders.values {
    if rider.lane == lane and scan.is_near_back(rider.pass.next()) {
      laggards.push((scan.lead(rider.pass.next()), @riders.id_at(at)))
    }
  }

  // If it's a slow job that's in the way, the others near the back may just be waiting their turn.
  if laggards.any(
    ((lead, id)) => lead == -scan.reach and @riders.at(id).is_outpaced_by(leader, @disk_pace)
  ) {
    laggards.retain(
      ((lead, id)) => lead == -scan.reach or @riders.at(id).is_outpaced_by(leader, @disk_pace)
    )
  }

  if @group(lane.other()).size > 0 and 2 * laggards.size > @group(lane).size { return false }
  if has_run_out {
    thrifty_laggards = laggards.count(((_, id)) => @riders.at(id).thrift is :thrifty)
    if 0 < thrifty_laggards < @count_on(lane, :thrifty) { return false }
  }

  // The hindmost goes first, so that a free scan starts where that one is.
  laggards.sort_by(((lead, _)) => lead)
  for (_, id) in laggards { @move(id, lane.other()) }
  @laggards_moved += laggards.size
  true
}

// Puts a job on a scan, or on neither. A scan that had no riders goes straight to the job.
fn Traffic.move(edit self, id: Id<Rider>, to: Lane?) {
  at = @riders.position_of(id)
  edit rider = @riders.at(id)
  rider.get_off(edit @groups, at)
  rider.lane = to

  edit group = @groups[Int(to else return)]
  if group.size == 0 {
    group.scan.skip_to(rider.pass.next())
    group.patience.reset()
  }

  group.size += 1
  group.next_blocks[at] = rider.pass.next()
}

// Takes a rider off its scan, if it has one. `at` is its position in `riders.values`.
inline fn Rider.get_off(edit self, edit groups: [Group; 2], at: Size) {
  if @lane.take() is some(lane) {
    groups[Int(lane)].size -= 1
    groups[Int(lane)].next_blocks[at] = no_block
  }

  @patience.reset()
}

// Whether the next block of any of a scan's riders is in the stretch.
fn Traffic.has_rider_in(self, lane: Lane, blocks: Stretch) -> Bool {
  claim result
    == any rider in @riders.values { rider.lane == lane and blocks.has(rider.pass.next()) }

  @rider_in(lane, blocks) is not none
}

// The suspect comes first, since it's the rider that an ordinary job's wait depends on.
fn Traffic.rider_in(self, lane: Lane, blocks: Stretch) -> Id<Rider>? {
  if @suspect_in(lane, blocks) is not none { return @group(lane).suspect }
  @riders.id_at(try blocks.find(@group(lane).next_blocks, _ => true))
}

fn Traffic.suspect_in(self, lane: Lane, blocks: Stretch) -> read Rider? {
  rider = try @riders.get(try @group(lane).suspect)
  if rider.lane == lane and blocks.has(rider.pass.next()) { rider } else { none }
}

pub spec fn Traffic.pass_of(self, id: Id<Rider>) -> Pass? { (try @riders.get(id)).pass }

pub spec fn Traffic.allowance_of(self, id: Id<Rider>) -> Budget? { (try @riders.get(id)).allowance }

pub spec fn Traffic.thrift_of(self, id: Id<Rider>) -> Thrift? { (try @riders.get(id)).thrift }

pub spec fn Traffic.is_sequential(self, id: Id<Rider>) -> Bool {
  @riders.get(id) is some(rider) and rider.is_sequential
}

// Whether a job has the blocks, allowance and kind that it had before, whichever scan it's on.
pub spec fn Traffic.is_unchanged(self, id: Id<Rider>, before: Traffic) -> Bool {
  @pass_of(id) == before.pass_of(id)
    and @allowance_of(id) == before.allowance_of(id)
    and @thrift_of(id) == before.thrift_of(id)
    and @is_sequential(id) == before.is_sequential(id)
}

// Whether a thrifty job that had had no block, and wasn't waiting, now starts at the beginning of
// its range, and is otherwise as it was.
pub spec fn Traffic.is_gathered(self, id: Id<Rider>, before: Traffic) -> Bool {
  pass = before.pass_of(id) else return false
  allowance = before.allowance_of(id) else return false
  pass.from_front() is some(from_front)
    and @pass_of(id) == from_front
    and @allowance_of(id) == allowance
    and allowance.since is none
    and before.thrift_of(id) == :thrifty
    and @thrift_of(id) == :thrifty
}

pub spec fn Traffic.scan_of(self, lane: Lane) -> Scan { @groups[Int(lane)].scan }

pub spec fn Traffic.block_count(self) -> Int { @groups[0].scan.block_count }

// Where a job with this range would start, or none if a scan has begun.
pub spec fn Traffic.starting_place(self, first: Int, end: Int, is_sequential: Bool) -> Pass? {
  scan = @scan_of(:first_scan)
  has_begun = @groups[1].size > 0 or any kept in scan.ring { not kept.is_empty() }
  if has_begun or not 0 <= first <= end <= @block_count() { return none }
  Pass.new(first, end, if is_sequential { first } else { scan.position })
}

// Returns the job's scan, if that can give it its next block without leaving anyone behind, and the
// job has no reason to change to the other.
pub spec fn Traffic.clear_lane(self, id: Id<Rider>) -> Lane? {
  rider = try @riders.get(id)
  lane = try rider.lane
  (scan, block) = (@scan_of(lane), rider.pass.next())
  keeps_everyone = every other in @riders.values {
    if other.lane == lane { scan.lead(other.pass.next()) > scan.lead(block) - scan.reach }
  }

  if scan.covers(block) or (keeps_everyone and not @is_passing(lane.other(), block)) {
    lane
  } else {
    none
  }
}

pub spec fn Traffic.has_same_lanes(self, before: Traffic) -> Bool {
  every id: Id<Rider> { @lane_of(id) == before.lane_of(id) }
}

pub spec fn Traffic.has_same_scans(self, before: Traffic) -> Bool {
  every lane: Lane { identical(@scan_of(lane), before.scan_of(lane)) }
}

// Whether an ordinary job leads its scan and has some allowance left, and would leave behind a
// rider that isn't yet a persistent laggard. But it needn't wait if the other scan has come by.
pub spec fn Traffic.should_wait(self, id: Id<Rider>, now: MonotonicTime) -> Bool {
  rider = @riders.get(id) else return false
  lane = rider.lane else return false
  block = rider.pass.next()
  rider.thrift is not :thrifty
    and block == @scan_of(lane).position
    and rider.allowance.left(now) > 0s
    and @has_patience_for(lane, @scan_of(lane).stranded_by(block), rider.pace, now)
    and not @is_passing(lane.other(), block)
}

// An ordinary sequential job waits for a scan to come around only if one rider that's further back
// still needs at least the first half of the blocks that the job has left.
pub spec fn Traffic.is_worth_waiting(self, id: Id<Rider>) -> Bool {
  rider = @riders.get(id) else return false
  lane = rider.lane else return false
  (scan, block) = (@scan_of(lane), rider.pass.next())
  if not rider.is_sequential or rider.thrift is :thrifty or block == scan.position { return true }
  any other in @riders.values {
    other.lane == lane
      and scan.lead(other.pass.next()) < scan.lead(block)
      and other.pass.needs_all(block, block + (rider.pass.end - block).ceil_div(2))
  }
}

spec fn Traffic.has_patience_for(
  self,
  lane: Lane,
  stranded: Stretch,
  leader: Pace?,
  now: MonotonicTime,
) -> Bool {
  any rider in @riders.values {
    rider.lane == lane
      and stranded.has(rider.pass.next())
      and rider.patience.left(now) > 0s
      and not rider.is_outpaced_by(leader, @disk_pace)
  }
}

spec fn Traffic.is_passing(self, lane: Lane, block: Size) -> Bool {
  @groups[Int(lane)].size > 0 and @scan_of(lane).covers(block)
}

// Whether the job is thrifty, and fetching its next block would leave a rider of its scan behind,
// and another rider needs that block too. But it needn't wait if the other scan has the block for
// it.
pub spec fn Traffic.should_hold(self, id: Id<Rider>) -> Bool {
  rider = @riders.get(id) else return false
  lane = rider.lane else return false
  block = rider.pass.next()
  rider.thrift is :thrifty
    and @would_strand(id)
    and @is_wanted(id, lane, block)
    and not (@is_passing(lane.other(), block) and @scan_of(lane.other()).has(block))
}

spec fn Traffic.would_strand(self, id: Id<Rider>) -> Bool {
  rider = @riders.get(id) else return false
  lane = rider.lane else return false
  scan = @scan_of(lane)
  any other in @riders.values {
    other.lane == lane and scan.lead(other.pass.next()) <= scan.lead(rider.pass.next()) - scan.reach
  }
}

spec fn Traffic.is_wanted(self, id: Id<Rider>, lane: Lane, block: Size) -> Bool {
  any at, other in @riders.values {
    @riders.id_at(at) != id and other.lane == lane and other.pass.needs(block)
  }
}

// A thrifty job waits or runs out just when it should hold back. It's counted if it runs out, which
// can happen only once, and until then it moves nobody and leaves nobody behind.
pub spec fn Traffic.keeps_thrift(self, id: Id<Rider>, waits: Bool, before: Traffic) -> Bool {
  runs_out = before.should_hold(id) and not waits
  @thrift_of(id) == (if runs_out { some(Thrift.ran_out) } else { before.thrift_of(id) })
    and @ran_out == before.ran_out + Int(runs_out)
    and if @thrift_of(id) == :thrifty {
      waits == before.should_hold(id)
        and @laggards_moved == before.laggards_moved
        and every other: Id<Rider> { other == id or @lane_of(other) == before.lane_of(other) }
        and if before.would_strand(id) { @has_same_scans(before) }
    }
}

// A job that should hold back is told to wait for all that's left of its allowance, if any is.
pub spec fn Traffic.waits_it_out(self, id: Id<Rider>, wait: Duration?, now: MonotonicTime) -> Bool {
  allowance = @allowance_of(id) else return true
  left = allowance.left(now)
  if @should_hold(id) {
    wait == if left > 0s { some(left) } else { none }
  }
}

// Whether the job is on a scan, and another of its riders is further back.
pub spec fn Traffic.is_ahead(self, id: Id<Rider>) -> Bool {
  rider = @riders.get(id) else return false
  lane = rider.lane else return false
  group = @groups[Int(lane)]
  any block in group.next_blocks {
    block != no_block and group.scan.lead(block) < group.scan.lead(rider.pass.next())
  }
}

// Whether the same jobs are ahead of others as before.
pub spec fn Traffic.has_same_order(self, before: Traffic) -> Bool {
  every id: Id<Rider> { @is_ahead(id) == before.is_ahead(id) }
}

// Though a scan is a circle, some job is always ahead of no other.
pub spec fn Traffic.hindmost(self) -> Id<Rider>? {
  claim if result is some(id) {
    @pass_of(id) is not none and not @is_ahead(id)
  } else {
    every id: Id<Rider> { @pass_of(id) is none }
  }

  riders = @riders.values
  if riders.is_empty() { return none }
  var last = 0
  for at, rider in riders {
    invariant 0 <= last < riders.size
    invariant every earlier in 0..at { @lead_of(riders[last]) <= @lead_of(riders[earlier]) }

    if @lead_of(rider) < @lead_of(riders[last]) { last = at }
  }

  @riders.id_at(last)
}

spec fn Traffic.lead_of(self, rider: Rider) -> Int {
  if rider.lane is some(lane) and not rider.pass.is_done() {
    @scan_of(lane).lead(rider.pass.next())
  } else {
    0
  }
}
