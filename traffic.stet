// Decides which scan each job rides, which jobs wait, and which read alone.
//
// A scan moves when the job at its front, a leader, asks for a block. `decide` says what happens if
// that would leave other riders behind, and each of its rules has a part:
//
// - routes: a job that doesn't wait takes its block from a scan if it can, or else reads alone.
// - laggards: an ordinary leader waits briefly, and then moves the riders at the back. It doesn't
//   wait for one that `ride` has found to be too slow for it (pacing/pace.stet).
// - awaiting: an ordinary job waits for its scan to arrive if that would save reads. A sequential
//   one does so only to share half of its blocks.
// - thrift: a thrifty job can wait for all of its allowance, for a block that it would share.
//
// joining starts a new job where its scan is, or a sequential one at the front of its range. groups
// keeps track of each scan's riders, and terms has the words that the claims use.

part traffic/awaiting, traffic/groups, traffic/joining, traffic/laggards, traffic/routes
part traffic/terms, traffic/thrift

import idmap { Id, IdMap }
import ./budget { Budget, Limit }
import ./buffer { Buffer }
import ./pacing/pace { Pace, Rating }
import ./pass { Pass }
import ./scan { RingSize, Scan }
import ./stretch { Stretch, no_block }

pub type Lane = first_scan | second_scan

fn Lane.other(self) -> Lane {
  if self is :first_scan { :second_scan } else { :first_scan }
}

pub type Rider {
  pub readonly pass: Pass,
  pub readonly allowance: Budget,  // It runs while the job is held back.
  pub readonly lane: Lane?,        // With none, the job reads alone.
  patience: Budget,                // It runs while the job holds an ordinary leader back.
  thrift: Thrift,
  is_sequential: Bool,
  rating: Rating = Rating {},
}

// Where a job is to get its next block.
pub type Route = scan(Lane) | alone

pub type Decision = go(Route) | wait(Duration, Hold)

// Why a job is waiting: fetching its block would leave one rider behind, and one needs that block
// too. Only a thrifty job can have two different riders here.
pub data Hold { cause: Cause, block: Size, in_way: Id<Rider>, sharer: Id<Rider> }

// The rule that has a job wait.
pub type Cause = laggard | scan_to_arrive(Lane) | thrift

// A job's scan can't fetch its next block without leaving behind the riders that still need one of
// the `stranded` blocks, such as `in_way`. That's the scan's suspect, if it's one of them.
data Jam { lane: Lane, block: Size, stranded: Stretch, in_way: Id<Rider> }

pub type Traffic {
  pub readonly riders: IdMap<Rider>,
  pub readonly laggards_moved: Size,
  pub readonly ran_out: Size,
  pub readonly patience: Limit,
  pub readonly disk_pace: Pace,  // What one read has lately taken. Only `ride` times them.
  groups: [Group; 2],

  // Jobs that read alone take turns with this, so it stays in the processor's cache.
  spare: Buffer,
}
  claim @groups[0].lists(@riders.values, :first_scan)
  claim @groups[1].lists(@riders.values, :second_scan)
  claim @groups[1].scan.block_count == @block_count()
  claim every rider in @riders.values { rider.pass.end <= @block_count() }
  claim every method except [group, buffer_for] {
    every lane: Lane {
      identical(@scan_of(lane).ring, (old self).scan_of(lane).ring)
    }
  }

pub fn Traffic.new(block_count: Size, ring_size: RingSize, patience: Limit) -> Traffic {
  group = Group { scan: Scan.new(block_count, ring_size), size: 0, patience: Budget.new(patience) }
  Traffic {
    riders: IdMap.new(),
    laggards_moved: 0,
    ran_out: 0,
    groups: [group, group],
    patience,
    disk_pace: Pace { nanos_per_block: 0 },
    spare: Buffer.new(),
  }
}

pub fn Traffic.lane_of(self, id: Id<Rider>) -> Lane? { (try @riders.get(id)).lane }

pub fn Traffic.set_rating(edit self, id: Id<Rider>, rating: Rating) {
  @riders.at(id).rating = rating
}

pub fn Traffic.set_disk_pace(edit self, pace: Pace) { @disk_pace = pace }

pub fn Traffic.next_block_of(self, id: Id<Rider>) -> Size? {
  pass = (try @riders.get(id)).pass
  if pass.is_done() { none } else { pass.next() }
}

// Returns none for a scan that has no riders.
pub fn Traffic.position_of(self, lane: Lane) -> Size? {
  if @group(lane).size > 0 { @group(lane).scan.position } else { none }
}

// Whether the block is in the scan's window, or is the next that it will read.
pub fn Traffic.has_reached(self, lane: Lane, block: Size) -> Bool {
  @group(lane).scan.lead(block) <= 0
}

// Whether the job has been told to wait, but not for a scan to arrive.
pub fn Traffic.is_held_up(self, id: Id<Rider>) -> Bool {
  rider = @riders.at(id)
  rider.allowance.is_running()
    and rider.lane is some(lane)
    and @has_reached(lane, rider.pass.next())
}

// Once a rider has had this block, it isn't left behind by a fetch of the one that's returned.
pub fn Traffic.block_freed_by(self, block: Size) -> Size {
  scan = @groups[0].scan
  (block + scan.reach) % scan.block_count
}

// Does what `decide` would in its commonest case, which needs no clock: no time is being charged to
// the job, and its block is in its scan's window. Otherwise this does nothing and returns none.
pub fn Traffic.follow(edit self, id: Id<Rider>) -> Route? {
  claim every other: Id<Rider> { @is_unchanged(other, old self) }
  claim @laggards_moved == old @laggards_moved and @ran_out == old @ran_out
  claim if result is not none { @keeps_thrift(id, false, old self) }
  claim if result is not none {
    @allowance_of(id) is some(allowance) and allowance.since is none
  }

  claim if result is none {
    identical(self, old self)
  } else {
    every now: MonotonicTime { not (old self).should_wait(id, now) }
  }

  claim if result is some(route) {
    (old self).clear_lane(id) is some(lane)
      and route == :scan(lane)
      and @has_same_lanes(old self)
      and @has_same_scans(old self)
  }

  rider = @riders.at(id)
  if rider.allowance.is_running() or rider.patience.is_running() { return none }
  (lane, block) = (try rider.lane, rider.pass.next())
  if not @group(lane).scan.covers(block) { return none }
  _ = @board(id, lane, block)
  :scan(lane)
}

// Says where a job gets its next block, or how long it should wait for the others, and why. Several
// of the rules that it calls are inline, since a job may ask many times for one block.
pub fn Traffic.decide(edit self, id: Id<Rider>, now: MonotonicTime) -> Decision {
  claim @pass_of(id) == (old self).pass_of(id)
  claim every other: Id<Rider> { other == id or @is_unchanged(other, old self) }
  claim if result is :wait(_, _) {
    @laggards_moved == old @laggards_moved and @ran_out == old @ran_out
  }

  claim @keeps_thrift(id, result is :wait(_, _), old self)
  claim if @thrift_of(id) == :thrifty
      and (old self).would_strand(id)
      and result is :go(:scan(lane)) {
    @pass_of(id) is some(pass) and @scan_of(lane).has(pass.next())
  }

  claim (old self).waits_it_out(id, if result is :wait(time, _) { time } else { none }, now)
  claim if result is :wait(_, _) { (old self).is_ahead(id) and @has_same_order(old self) }
  claim if result is :wait(_, _) { (old self).is_worth_waiting(id) }
  claim if (old self).should_wait(id, now) { result is :wait(_, _) }
  claim if (old self).clear_lane(id) is some(lane) {
    result == :go(:scan(lane)) and @has_same_lanes(old self) and @has_same_scans(old self)
  }

  claim if (old self).allowance_of(id) is some(before) {
    @allowance_of(id) is some(after)
      and after.limit == before.limit
      and after.spent == before.spent + max(now - (before.since else now), 0s)
      and if result is :wait(time, _) {
        after.since == now and 0s < time <= after.limit - after.spent
      } else {
        after.since is none
      }
  }

  edit rider = @riders.at(id)
  rider.allowance.stop(now)
  rider.patience.stop(now)
  (own, block) = (rider.lane, rider.pass.next())
  is_thrifty = rider.thrift is :thrifty

  prove @has_same_lanes(old self) and @has_same_scans(old self)
  if own is some(lane) and @group(lane).scan.covers(block) { return :go(@board(id, lane, block)) }
  if @passing_lane(block, is_thrifty) is some(lane) {
    return :go(@take_in_passing(id, lane, block))
  }

  lane = own else return :go(@find_scan(id, block))
  stranded = @group(lane).scan.stranded_by(block)
  in_way = @rider_in(lane, stranded) else return :go(@board(id, lane, block))

  // A rider that would be stranded is further back than this one.
  prove any other in @group(lane).next_blocks {
    other != no_block and @scan_of(lane).lead(other) < @scan_of(lane).lead(block)
  }

  prove (old self).would_strand(id) and (old self).clear_lane(id) is none
  prove @is_wanted(id, lane, block) == (old self).is_wanted(id, lane, block)
  prove if is_thrifty { (old self).should_hold(id) == @is_wanted(id, lane, block) }
  jam = Jam { lane, block, stranded, in_way }
  if is_thrifty and @be_thrifty(id, jam, now) is some(decision) { return decision }
  is_leader = block == @group(lane).scan.position
  on_its_scan = if is_leader { @wait_or_split(id, jam, now) } else { @await_scan(id, jam, now) }
  on_its_scan else :go(@find_scan(id, block))
}

// Has the job wait this long, or for what's left of its allowance if that's less. Returns none if
// there's no time to wait.
fn Rider.hold_back(edit self, longest: Duration, hold: Hold, now: MonotonicTime) -> Decision? {
  time = min(@allowance.left(now), longest)
  if time <= 0s { return none }
  @allowance.start(now)
  :wait(time, hold)
}
