// An ordinary leader waits for the riders at the back of its scan while it has allowance and they
// have patience. After that the group splits.

part of traffic

// Decides for an ordinary job at the front of its scan.
fn Traffic.wait_or_split(edit self, id: Id<Rider>, jam: Jam, now: MonotonicTime) -> Decision {
  patience_left = @blame_laggards(jam.lane, jam.stranded, @riders.at(id).pace, now)
  if @riders.at(id).hold_back(patience_left, now) is some(wait) { return wait }

  has_run_out = @riders.at(id).thrift is :ran_out
  if @move_laggards(jam.lane, @riders.at(id).pace, has_run_out) {
    @board(id, jam.lane, jam.block)
  } else {
    @find_scan(id, jam.block)
  }
}

// Charges the riders at the very back for holding up a leader. Returns how much longer one of them
// may do so, which is 0s once all of them count as persistent. It's inline to keep waits cheap.
inline fn Traffic.blame_laggards(
  edit self,
  lane: Lane,
  stranded: Stretch,
  leader: Pace?,
  now: MonotonicTime,
) -> Duration {
  claim every id: Id<Rider> { @is_unchanged(id, old self) }
  claim if (old self).has_patience_for(lane, stranded, leader, now) { result > 0s }

  if @suspect_in(lane, stranded) is some(rider)
      and rider.patience.is_running()
      and not rider.is_outpaced_by(leader, @disk_pace) {
    left = rider.patience.left(now)
    if left > 0s { return left }
  }

  edit group = @groups[Int(lane)]
  var longest = 0s, searched: Size = 0
  while stranded.find(group.next_blocks[searched..], _ => true) is some(skipped) {
    invariant every at, rider in (old @riders).values {
      @riders.values[at].patience.left(now) == rider.patience.left(now)
        and @riders.values[at].is_outpaced_by(leader, @disk_pace)
          == rider.is_outpaced_by(leader, @disk_pace)
        and if at < searched
            and stranded.has(group.next_blocks[at])
            and not rider.is_outpaced_by(leader, @disk_pace) {
              longest >= rider.patience.left(now)
            }
    }

    id = @riders.id_at(searched + skipped)
    searched += skipped + 1
    edit rider = @riders.at(id)
    if rider.is_outpaced_by(leader, @disk_pace) { continue }
    rider.patience.start(now)
    if rider.patience.left(now) >= longest {
      longest = rider.patience.left(now)
      group.suspect = id
    }
  }

  longest
}

// Moves the riders near the back of a scan to the other scan. But if that's in use, they may well
// end up reading alone. Then this does nothing and returns false if they outnumber the rest. It
// does the same for a leader that has run out, if the move would part the scan's thrifty riders.
fn Traffic.move_laggards(edit self, lane: Lane, leader: Pace?, has_run_out: Bool) -> Bool {
  claim every id: Id<Rider> { @is_unchanged(id, old self) }

  scan = @group(lane).scan
  var laggards = List<(Int, Id<Rider>)>()
  for at, rider in @riders.values {
    if rider.lane == lane and scan.is_near_back(rider.pass.next()) {
      laggards.push((scan.lead(rider.pass.next()), @riders.id_at(at)))
    }
  }

  // If it's a slow job that's in the way, the others near the back may just be waiting their turn.
  if laggards.any(
    ((lead, id)) => lead == -scan.reach and @riders.at(id).is_outpaced_by(leader, @disk_pace)
  ) {
    laggards.retain(
      ((lead, id)) => lead == -scan.reach or @riders.at(id).is_outpaced_by(leader, @disk_pace)
    )
  }

  if @group(lane.other()).size > 0 and 2 * laggards.size > @group(lane).size { return false }
  if has_run_out {
    thrifty_laggards = laggards.count(((_, id)) => @riders.at(id).thrift is :thrifty)
    if 0 < thrifty_laggards < @count_on(lane, :thrifty) { return false }
  }

  // The hindmost goes first, so that a free scan starts where that one is.
  laggards.sort_by(((lead, _)) => lead)
  for (_, id) in laggards { @move(id, lane.other()) }
  @laggards_moved += laggards.size
  true
}
