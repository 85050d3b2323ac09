// Which scan gives a job its block, when the job needn't wait or won't.

part of traffic

// Has a job take its block from this scan, and puts it on the scan if it isn't there already.
fn Traffic.board(edit self, id: Id<Rider>, lane: Lane, block: Size) -> Route {
  claim result == :scan(lane) and @lane_of(id) == lane
  claim every other: Id<Rider> { @is_unchanged(other, old self) }
  claim every other: Id<Rider> { other == id or @lane_of(other) == (old self).lane_of(other) }
  claim if (old self).groups[Int(lane)].size > 0 { @has_same_scans(old self) }

  if @riders.at(id).lane != lane { @move(id, lane) }

  // A job that has caught up is forgiven, so only one that stays behind is a persistent laggard.
  edit group = @group(lane)
  if not group.scan.is_near_back(block) { @riders.at(id).patience.reset() }
  if not group.scan.covers(block) { group.patience.reset() }
  :scan(lane)
}

// Finds a scan that's passing the block. A thrifty job doesn't pay for one that the scan skipped.
fn Traffic.passing_lane(self, block: Size, is_thrifty: Bool) -> Lane? {
  for lane in Lane.all {
    group = @group(lane)
    if group.size == 0 or not group.scan.covers(block) { continue }
    if not is_thrifty or group.scan.has_read(block) { return lane }
  }

  none
}

// A job stays with a scan that's passing unless it's already near the back, or a laggard that has
// just been moved would come straight back.
fn Traffic.take_in_passing(edit self, id: Id<Rider>, lane: Lane, block: Size) -> Route {
  keeps_off = @group(lane).scan.is_near_back(block) or @would_desert_thrifty(id, lane)
  if keeps_off { :scan(lane) } else { @board(id, lane, block) }
}

// Takes a job off its scan, if it has one. It boards a scan that's about to reach its block, or
// else takes a free one, or else reads alone.
inline fn Traffic.find_scan(edit self, id: Id<Rider>, block: Size) -> Route {
  claim every other: Id<Rider> { @is_unchanged(other, old self) }
  claim every other: Id<Rider> { other == id or @lane_of(other) == (old self).lane_of(other) }

  @move(id, none)
  for lane in Lane.all {
    group = @group(lane)
    if group.size > 0
        and group.scan.is_near(block)
        and @rider_in(lane, group.scan.stranded_by(block)) is none {
      return @board(id, lane, block)
    }
  }

  for lane in Lane.all {
    if @group(lane).size == 0 { return @board(id, lane, block) }
  }

  :alone
}

pub fn Traffic.buffer_for(edit self, route: Route, block: Size) -> edit Buffer {
  match route {
    :scan(lane) => @group(lane).scan.buffer_for(block)
    :alone => {
      @spare.forget()  // Only scans share reads.
      @spare
    }
  }
}
