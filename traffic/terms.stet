// The terms that the claims about traffic are written in. Many look like copies of the code that
// they check. Keep them apart from it, or one slip would change both.

part of traffic

pub spec fn Traffic.pass_of(self, id: Id<Rider>) -> Pass? { (try @riders.get(id)).pass }

pub spec fn Traffic.allowance_of(self, id: Id<Rider>) -> Budget? { (try @riders.get(id)).allowance }

pub spec fn Traffic.thrift_of(self, id: Id<Rider>) -> Thrift? { (try @riders.get(id)).thrift }

pub spec fn Traffic.is_sequential(self, id: Id<Rider>) -> Bool {
  @riders.get(id) is some(rider) and rider.is_sequential
}

// Whether a job has the blocks, allowance and kind that it had before, whichever scan it's on.
pub spec fn Traffic.is_unchanged(self, id: Id<Rider>, before: Traffic) -> Bool {
  @pass_of(id) == before.pass_of(id)
    and @allowance_of(id) == before.allowance_of(id)
    and @thrift_of(id) == before.thrift_of(id)
    and @is_sequential(id) == before.is_sequential(id)
}

// Whether a thrifty job that had had no block, and wasn't waiting, now starts at the beginning of
// its range, and is otherwise as it was.
pub spec fn Traffic.is_gathered(self, id: Id<Rider>, before: Traffic) -> Bool {
  pass = before.pass_of(id) else return false
  allowance = before.allowance_of(id) else return false
  pass.from_front() is some(from_front)
    and @pass_of(id) == from_front
    and @allowance_of(id) == allowance
    and allowance.since is none
    and before.thrift_of(id) == :thrifty
    and @thrift_of(id) == :thrifty
}

pub spec fn Traffic.scan_of(self, lane: Lane) -> Scan { @groups[Int(lane)].scan }

pub spec fn Traffic.block_count(self) -> Int { @groups[0].scan.block_count }

// Where a job with this range would start, or none if a scan has begun.
pub spec fn Traffic.starting_place(self, first: Int, end: Int, is_sequential: Bool) -> Pass? {
  scan = @scan_of(:first_scan)
  has_begun = @groups[1].size > 0 or any kept in scan.ring { not kept.is_empty() }
  if has_begun or not 0 <= first <= end <= @block_count() { return none }
  Pass.new(first, end, if is_sequential { first } else { scan.position })
}

// Returns the job's scan, if that can give it its next block without leaving anyone behind, and the
// job has no reason to change to the other.
pub spec fn Traffic.clear_lane(self, id: Id<Rider>) -> Lane? {
  rider = try @riders.get(id)
  lane = try rider.lane
  (scan, block) = (@scan_of(lane), rider.pass.next())
  keeps_everyone = every other in @riders.values {
    if other.lane == lane { scan.lead(other.pass.next()) > scan.lead(block) - scan.reach }
  }

  if scan.covers(block) or (keeps_everyone and not @is_passing(lane.other(), block)) {
    lane
  } else {
    none
  }
}

pub spec fn Traffic.has_same_lanes(self, before: Traffic) -> Bool {
  every id: Id<Rider> { @lane_of(id) == before.lane_of(id) }
}

pub spec fn Traffic.has_same_scans(self, before: Traffic) -> Bool {
  every lane: Lane { identical(@scan_of(lane), before.scan_of(lane)) }
}

// Whether an ordinary job leads its scan and has some allowance left, and would leave behind a
// rider that isn't yet a persistent laggard. But it needn't wait if the other scan has come by.
pub spec fn Traffic.should_wait(self, id: Id<Rider>, now: MonotonicTime) -> Bool {
  rider = @riders.get(id) else return false
  lane = rider.lane else return false
  block = rider.pass.next()
  rider.thrift is not :thrifty
    and block == @scan_of(lane).position
    and rider.allowance.left(now) > 0s
    and @has_patience_for(lane, @scan_of(lane).stranded_by(block), rider.rating.pace, now)
    and not @is_passing(lane.other(), block)
}

// An ordinary sequential job waits for a scan to come around only if one rider that's further back
// still needs at least the first half of the blocks that the job has left.
pub spec fn Traffic.is_worth_waiting(self, id: Id<Rider>) -> Bool {
  rider = @riders.get(id) else return false
  lane = rider.lane else return false
  (scan, block) = (@scan_of(lane), rider.pass.next())
  if not rider.is_sequential or rider.thrift is :thrifty or block == scan.position { return true }
  any other in @riders.values {
    other.lane == lane
      and scan.lead(other.pass.next()) < scan.lead(block)
      and other.pass.needs_all(block, block + (rider.pass.end - block).ceil_div(2))
  }
}

spec fn Traffic.has_patience_for(
  self,
  lane: Lane,
  stranded: Stretch,
  leader: Pace?,
  now: MonotonicTime,
) -> Bool {
  any rider in @riders.values {
    rider.lane == lane
      and stranded.has(rider.pass.next())
      and rider.patience.left(now) > 0s
      and not rider.rating.is_outpaced_by(leader, @disk_pace)
  }
}

spec fn Traffic.is_passing(self, lane: Lane, block: Size) -> Bool {
  @groups[Int(lane)].size > 0 and @scan_of(lane).covers(block)
}

// Whether the job is thrifty, and fetching its next block would leave a rider of its scan behind,
// and another rider needs that block too. But it needn't wait if the other scan has the block for
// it.
pub spec fn Traffic.should_hold(self, id: Id<Rider>) -> Bool {
  rider = @riders.get(id) else return false
  lane = rider.lane else return false
  block = rider.pass.next()
  rider.thrift is :thrifty
    and @would_strand(id)
    and @is_wanted(id, lane, block)
    and not (@is_passing(lane.other(), block) and @scan_of(lane.other()).has(block))
}

spec fn Traffic.would_strand(self, id: Id<Rider>) -> Bool {
  rider = @riders.get(id) else return false
  lane = rider.lane else return false
  scan = @scan_of(lane)
  any other in @riders.values {
    other.lane == lane and scan.lead(other.pass.next()) <= scan.lead(rider.pass.next()) - scan.reach
  }
}

spec fn Traffic.is_wanted(self, id: Id<Rider>, lane: Lane, block: Size) -> Bool {
  any at, other in @riders.values {
    @riders.id_at(at) != id and other.lane == lane and other.pass.needs(block)
  }
}

// A thrifty job waits or runs out just when it should hold back. It's counted if it runs out, which
// can happen only once, and until then it moves nobody and leaves nobody behind.
pub spec fn Traffic.keeps_thrift(self, id: Id<Rider>, waits: Bool, before: Traffic) -> Bool {
  runs_out = before.should_hold(id) and not waits
  @thrift_of(id) == (if runs_out { some(Thrift.ran_out) } else { before.thrift_of(id) })
    and @ran_out == before.ran_out + Int(runs_out)
    and if @thrift_of(id) == :thrifty {
      waits == before.should_hold(id)
        and @laggards_moved == before.laggards_moved
        and every other: Id<Rider> { other == id or @lane_of(other) == before.lane_of(other) }
        and if before.would_strand(id) { @has_same_scans(before) }
    }
}

// A job that should hold back is told to wait for all that's left of its allowance, if any is.
pub spec fn Traffic.waits_it_out(self, id: Id<Rider>, wait: Duration?, now: MonotonicTime) -> Bool {
  allowance = @allowance_of(id) else return true
  left = allowance.left(now)
  if @should_hold(id) {
    wait == if left > 0s { some(left) } else { none }
  }
}

// Whether the job is on a scan, and another of its riders is further back.
pub spec fn Traffic.is_ahead(self, id: Id<Rider>) -> Bool {
  rider = @riders.get(id) else return false
  lane = rider.lane else return false
  group = @groups[Int(lane)]
  any block in group.next_blocks {
    block != no_block and group.scan.lead(block) < group.scan.lead(rider.pass.next())
  }
}

// Whether the same jobs are ahead of others as before.
pub spec fn Traffic.has_same_order(self, before: Traffic) -> Bool {
  every id: Id<Rider> { @is_ahead(id) == before.is_ahead(id) }
}

// Though a scan is a circle, some job is always ahead of no other.
pub spec fn Traffic.hindmost(self) -> Id<Rider>? {
  claim if result is some(id) {
    @pass_of(id) is not none and not @is_ahead(id)
  } else {
    every id: Id<Rider> { @pass_of(id) is none }
  }

  riders = @riders.values
  if riders.is_empty() { return none }
  var last = 0
  for at, rider in riders {
    invariant 0 <= last < riders.size
    invariant every earlier in 0..at { @lead_of(riders[last]) <= @lead_of(riders[earlier]) }

    if @lead_of(rider) < @lead_of(riders[last]) { last = at }
  }

  @riders.id_at(last)
}

spec fn Traffic.lead_of(self, rider: Rider) -> Int {
  if rider.lane is some(lane) and not rider.pass.is_done() {
    @scan_of(lane).lead(rider.pass.next())
  } else {
    0
  }
}
