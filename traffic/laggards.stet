// An ordinary leader waits for the riders at the back of its scan while it has allowance and they
// have patience. After that the group splits.

part of traffic

// Decides for an ordinary job at the front of its scan.
fn Traffic.wait_or_split(edit self, id: Id<Rider>, jam: Jam, now: MonotonicTime) -> Decision {
  Blame { laggard, patience_left } = @blame_laggards(jam, @riders.at(id).pace, now)
  hold = Hold { cause: :laggard, block: jam.block, in_way: laggard, sharer: laggard }
  if @riders.at(id).hold_back(patience_left, hold, now) is some(wait) { return wait }

  has_run_out = @riders.at(id).thrift is :ran_out
  if @move_laggards(jam.lane, @riders.at(id).pace, has_run_out) {
    @board(id, jam.lane, jam.block)
  } else {
    @find_scan(id, jam.block)
  }
}

// The laggard that may hold a leader up for longest. It has 0s left once all are persistent.
data Blame { laggard: Id<Rider>, patience_left: Duration }

// Charges the riders at the very back for holding up a leader. It's inline to keep waits cheap.
inline fn Traffic.blame_laggards(edit self, jam: Jam, leader: Pace?, now: MonotonicTime) -> Blame {
  claim every id: Id<Rider> { @is_unchanged(id, old self) }
  claim if (old self).has_patience_for(jam.lane, jam.stranded, leader, now) {
    result.patience_left > 0s
  }

  Jam { lane, stranded, in_way, .. } = jam
  edit group = @groups[Int(lane)]
  if group.suspect == in_way {
    suspect = @riders.at(in_way)
    if suspect.patience.is_running() and not suspect.is_outpaced_by(leader, @disk_pace) {
      patience_left = suspect.patience.left(now)
      if patience_left > 0s { return Blame { laggard: in_way, patience_left } }
    }
  }

  var laggard = in_way, longest = 0s, searched: Size = 0
  while stranded.find(group.next_blocks[searched..], _ => true) is some(skipped) {
    invariant every at, rider in (old @riders).values {
      @riders.values[at].patience.left(now) == rider.patience.left(now)
        and @riders.values[at].is_outpaced_by(leader, @disk_pace)
          == rider.is_outpaced_by(leader, @disk_pace)
        and if at < searched
            and stranded.has(group.next_blocks[at])
            and not rider.is_outpaced_by(leader, @disk_pace) {
              longest >= rider.patience.left(now)
            }
    }

    id = @riders.id_at(searched + skipped)
    searched += skipped + 1
    edit rider = @riders.at(id)
    if rider.is_outpaced_by(leader, @disk_pace) { continue }
    rider.patience.start(now)
    if rider.patience.left(now) >= longest {
      longest = rider.patience.left(now)
      laggard = id
      group.suspect = id
    }
  }

  Blame { laggard, patience_left: longest }
}

// Moves the riders near the back of a scan to the other scan. But if that's in use, they may well
// end up reading alone. Then this does nothing and returns false if they outnumber the rest. It
// does the same for a leader that has run out, if the move would part the scan's thrifty riders.
fn Traffic.move_laggards(edit self, lane: Lane, leader: Pace?, has_run_out: Bool) -> Bool {
  claim every id: Id<Rider> { @is_unchanged(id, old self) }

  scan = @group(lane).scan
  var laggards = List<(Int, Id<Rider>)>()
  for at, rider in @riders.values {
    if rider.lane == lane and scan.is_near_back(rider.pass.next()) {
      laggards.push((scan.lead(rider.pass.next()), @riders.id_at(at)))
    }
  }

  // If it's a slow job that's in the way, the others near the back may just be waiting their turn.
  if laggards.any(
    ((lead, id)) => lead == -scan.reach and @riders.at(id).is_outpaced_by(leader, @disk_pace)
  ) {
    laggards.retain(
      ((lead, id)) => lead == -scan.reach or @riders.at(id).is_outpaced_by(leader, @disk_pace)
    )
  }

  if @group(lane.other()).size > 0 and 2 * laggards.size > @group(lane).size { return false }
  if has_run_out {
    thrifty_laggards = laggards.count(((_, id)) => @riders.at(id).thrift is :thrifty)
    if 0 < thrifty_laggards < @count_on(lane, :thrifty) { return false }
  }

  // The hindmost goes first, so that a free scan starts where that one is.
  laggards.sort_by(((lead, _)) => lead)
  for (_, id) in laggards { @move(id, lane.other()) }
  @laggards_moved += laggards.size
  true
}
