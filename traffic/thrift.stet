// A thrifty job can wait for all of its allowance, but only does so for a block that it would
// share. Thrifty jobs are gathered as they start, and kept together when one of them runs out.

part of traffic

// A job that has run out goes on like an ordinary one with no allowance, except that it mustn't
// part the jobs that are still thrifty. It doesn't move just some of them (`would_split_thrifty`),
// and they don't leave each other to follow it (`would_desert_thrifty`).
pub type Thrift = ordinary | thrifty | ran_out

pub fn Traffic.is_thrifty(self, id: Id<Rider>) -> Bool { @riders.at(id).thrift is :thrifty }

// Decides for a thrifty job that would leave a rider behind, or returns none if the job runs out.
inline fn Traffic.be_thrifty(edit self, id: Id<Rider>, jam: Jam, now: MonotonicTime) -> Decision? {
  Jam { lane, block, in_way, .. } = jam
  sharer = @another_needing(id, lane, block) else {
    // It stays on its scan while it reads alone, since it may yet come to blocks that others need.
    @riders.at(id).patience.reset()
    return :go(:alone)
  }

  edit rider = @riders.at(id)
  hold = Hold { cause: :thrift, block, in_way, sharer }
  if rider.hold_back(rider.allowance.left(now), hold, now) is some(wait) { return wait }
  rider.thrift = :ran_out
  @ran_out += 1
  none
}

// Finds one of the scan's riders, other than this one, that has yet to get the block.
fn Traffic.another_needing(self, id: Id<Rider>, lane: Lane, block: Size) -> Id<Rider>? {
  claim (result is not none) == @is_wanted(id, lane, block)

  own = @riders.position_of(id)
  for at, rider in @riders.values {
    if rider.pass.needs(block) and rider.lane == lane and at != own { return @riders.id_at(at) }
  }

  none
}

// Thrifty jobs that start together must cost one pass, which can't begin inside a sequential job's
// range. So if they're still to start, this takes them to block 0, which is inside nobody's.
fn Traffic.gather_at_front(edit self, lane: Lane) {
  claim every id: Id<Rider> { @is_unchanged(id, old self) or @is_gathered(id, old self) }

  if not @riders.values.all(rider => rider.pass.is_done() or rider.can_gather(lane)) { return }

  edit group = @groups[Int(lane)]
  group.scan.skip_to(0)
  for at in 0..@riders.size() {
    invariant every other, before in (old @riders).values {
      @riders.values[other].pass
        == if other < at and not before.pass.is_done() {
          before.pass.from_front()
        } else {
          some(before.pass)
        }
    }

    edit rider = @riders.at(@riders.id_at(at))
    if rider.pass.is_done() { continue }
    rider.pass.start_from_front()
    group.next_blocks[at] = rider.pass.next()
  }
}

// A job that's waiting has to keep its place. A join wakes nobody, so if that put it at the back,
// the others would wait for it while it slept.
fn Rider.can_gather(self, lane: Lane) -> Bool {
  @lane == lane and @thrift is :thrifty and @pass.seen == 0 and not @allowance.is_running()
}

// Whether the job is thrifty, and by changing to this scan would be leaving other thrifty jobs, to
// follow one that has run out. It would then be making reads for itself once that one had finished.
fn Traffic.would_desert_thrifty(self, id: Id<Rider>, lane: Lane) -> Bool {
  @ran_out > 0
    and @is_thrifty(id)
    and @count_on(lane, :ran_out) > 0
    and @count_on(lane.other(), :thrifty) > 1
}

// Whether the leader has run out, and would move some of the scan's thrifty riders but not others.
fn Traffic.would_split_thrifty(self, laggards: [Laggard], leader: Id<Rider>, lane: Lane) -> Bool {
  @riders.at(leader).thrift is :ran_out
    and 0 < laggards.count(laggard => @is_thrifty(laggard.id)) < @count_on(lane, :thrifty)
}

fn Traffic.count_on(self, lane: Lane, thrift: Thrift) -> Size {
  @riders.values.count(rider => rider.lane == lane and rider.thrift == thrift)
}
