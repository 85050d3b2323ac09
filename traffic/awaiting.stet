// An ordinary job whose next block is further on than its scan waits for the scan to get there, so
// long as that's likely to save reads.

part of traffic

// Waiting pays only if the scan is moving, and one of the riders on their way will share enough
// blocks. Returns none if the job shouldn't wait.
inline fn Traffic.await_scan(edit self, id: Id<Rider>, jam: Jam, now: MonotonicTime) -> Decision? {
  sharer = try @sharer_on_its_way(jam, @riders.at(id).least_to_share())
  edit group = @groups[Int(jam.lane)]
  group.suspect = sharer
  group.patience.start(now)
  hold = Hold { cause: :scan_to_arrive(jam.lane), block: jam.block, in_way: sharer, sharer }
  @riders.at(id).hold_back(group.patience.left(now), hold, now)
}

// Finds a rider that would be left behind, and will get enough blocks in a row from the job's on.
fn Traffic.sharer_on_its_way(self, jam: Jam, enough: Size) -> Id<Rider>? {
  claim if result is not none {
    any rider in @riders.values {
      rider.lane == jam.lane
        and jam.stranded.has(rider.pass.next())
        and rider.pass.needs_all(jam.block, jam.block + enough)
    }
  }

  Jam { lane, block, stranded, .. } = jam
  if @suspect_in(lane, stranded) is some(suspect) and suspect.pass.run_from(block) >= enough {
    return @group(lane).suspect
  }

  found =
    stranded.find(@group(lane).next_blocks, at => @riders.values[at].pass.run_from(block) >= enough)
  @riders.id_at(try found)
}

// How many blocks make it worth waiting for a scan. A sequential job that has just missed one would
// wait a whole pass, so it wants half of those that it has left.
fn Rider.least_to_share(self) -> Size {
  if @is_sequential { (@pass.end - @pass.next()).ceil_div(2) } else { 1 }
}

// For a job that has just been told to wait this long, and won't ask again after each block.
pub fn Traffic.put_to_sleep(edit self, id: Id<Rider>, time: Duration, cause: Cause) {
  if cause is :scan_to_arrive(lane) and @riders.at(id).allowance.since is some(now) {
    edit group = @group(lane)
    group.awaited_until = max(group.awaited_until, now + time)
  }
}

// A job that asked after each block would restart a scan's patience as soon as that had moved. This
// does so for the jobs that sleep.
pub fn Traffic.time_awaited_scans(edit self, now: MonotonicTime) {
  for edit group in @groups {
    if now < group.awaited_until { group.patience.start(now) }
  }
}
