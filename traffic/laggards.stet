// An ordinary leader waits for the riders at the back of its scan while it has allowance and they
// have patience, unless they're too slow for it. After that the group splits.

part of traffic

// Decides for an ordinary leader, or returns none if it has to leave its scan.
inline fn Traffic.wait_or_split(
  edit self,
  id: Id<Rider>,
  jam: Jam,
  now: MonotonicTime,
) -> Decision? {
  Blame { laggard, patience_left } = @blame_laggards(jam, @riders.at(id).rating.pace, now)
  hold = Hold { cause: :laggard, block: jam.block, in_way: laggard, sharer: laggard }
  if @riders.at(id).hold_back(patience_left, hold, now) is some(wait) { return wait }
  laggards = try @laggards_to_move(id, jam.lane)
  @move_laggards(laggards, jam.lane.other())
  :go(@board(id, jam.lane, jam.block))
}

// The laggard that may hold a leader up for longest. It has 0s left once all are persistent.
data Blame { laggard: Id<Rider>, patience_left: Duration }

// Charges the riders at the very back for holding up a leader.
inline fn Traffic.blame_laggards(edit self, jam: Jam, leader: Pace?, now: MonotonicTime) -> Blame {
  claim every id: Id<Rider> { @is_unchanged(id, old self) }
  claim if (old self).has_patience_for(jam.lane, jam.stranded, leader, now) {
    result.patience_left > 0s
  }

  Jam { lane, stranded, in_way, .. } = jam
  edit group = @groups[Int(lane)]
  if group.suspect == in_way {
    suspect = @riders.at(in_way)
    if suspect.patience.is_running() and not suspect.rating.is_outpaced_by(leader, @disk_pace) {
      patience_left = suspect.patience.left(now)
      if patience_left > 0s { return Blame { laggard: in_way, patience_left } }
    }
  }

  var laggard = in_way, longest = 0s, searched: Size = 0
  while stranded.find(group.next_blocks[searched..], _ => true) is some(skipped) {
    invariant every at, rider in (old @riders).values {
      @riders.values[at].patience.left(now) == rider.patience.left(now)
        and @riders.values[at].rating.is_outpaced_by(leader, @disk_pace)
          == rider.rating.is_outpaced_by(leader, @disk_pace)
        and if at < searched
            and stranded.has(group.next_blocks[at])
            and not rider.rating.is_outpaced_by(leader, @disk_pace) {
              longest >= rider.patience.left(now)
            }
    }

    id = @riders.id_at(searched + skipped)
    searched += skipped + 1
    edit rider = @riders.at(id)
    if rider.rating.is_outpaced_by(leader, @disk_pace) { continue }
    rider.patience.start(now)
    if rider.patience.left(now) >= longest {
      longest = rider.patience.left(now)
      laggard = id
      group.suspect = id
    }
  }

  Blame { laggard, patience_left: longest }
}

data Laggard { id: Id<Rider>, lead: Int }

// Says whom a leader that won't wait moves, or returns none if it should leave the scan itself.
fn Traffic.laggards_to_move(self, leader: Id<Rider>, lane: Lane) -> List<Laggard>? {
  var laggards = @riders_near_back(lane)
  @spare_the_quick(edit laggards, leader, lane)
  if @would_crowd_other_scan(laggards, lane) or @would_split_thrifty(laggards, leader, lane) {
    return none
  }

  laggards
}

fn Traffic.riders_near_back(self, lane: Lane) -> List<Laggard> {
  scan = @group(lane).scan
  var laggards = List<Laggard>()
  for at, rider in @riders.values {
    if rider.lane == lane and scan.is_near_back(rider.pass.next()) {
      laggards.push(Laggard { id: @riders.id_at(at), lead: scan.lead(rider.pass.next()) })
    }
  }

  laggards
}

// If it's a slow job that's in the way, the others near the back may just be waiting their turn. So
// they stay, unless they're slow or in the way too.
fn Traffic.spare_the_quick(self, edit laggards: List<Laggard>, leader: Id<Rider>, lane: Lane) {
  (very_back, pace) = (-@group(lane).scan.reach, @riders.at(leader).rating.pace)
  if laggards.any(each => each.lead == very_back and @is_outpaced(each.id, pace)) {
    laggards.retain(each => each.lead == very_back or @is_outpaced(each.id, pace))
  }
}

fn Traffic.is_outpaced(self, id: Id<Rider>, leader: Pace?) -> Bool {
  @riders.at(id).rating.is_outpaced_by(leader, @disk_pace)
}

// If the other scan is in use, the laggards may well end up reading alone. That costs too much if
// they outnumber the rest.
fn Traffic.would_crowd_other_scan(self, laggards: [Laggard], lane: Lane) -> Bool {
  @group(lane.other()).size > 0 and 2 * laggards.size > @group(lane).size
}

fn Traffic.move_laggards(edit self, take laggards: List<Laggard>, to: Lane) {
  claim every id: Id<Rider> { @is_unchanged(id, old self) }

  // The hindmost goes first, so that a free scan starts where that one is.
  laggards.sort_by(laggard => laggard.lead)
  for laggard in laggards { @move(laggard.id, to) }
  @laggards_moved += laggards.size
}
