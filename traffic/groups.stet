// Keeps track of each scan's riders, so that those in a stretch of blocks are quick to find.

part of traffic

type Group {
  scan: Scan,
  size: Size,        // How many riders the scan has.
  patience: Budget,  // It runs while the scan stands still, and a job is waiting for it to arrive.

  // The block that each job needs next, in the order of `riders.values`, or no_block if the job
  // isn't on this scan. Searching these is many times faster than searching the riders.
  next_blocks: List<Int> = [],

  // The rider that was last found in someone's way. Many jobs may be waiting for it, and trying it
  // first saves each of them a search through all the riders.
  suspect: Id<Rider>? = none,

  // Until this time, a job may be waiting for the scan to arrive without asking after each block.
  awaited_until: MonotonicTime = MonotonicTime.distant_past(),
}

// Whether the group's size and its list of next blocks are right for the riders in its lane, none
// of which has had all its blocks.
spec fn Group.lists(self, riders: [Rider], lane: Lane) -> Bool {
  @size == riders.count(rider => rider.lane == lane)
    and @next_blocks.size == riders.size
    and every at, rider in riders {
      if rider.lane == lane {
        not rider.pass.is_done() and @next_blocks[at] == rider.pass.next()
      } else {
        @next_blocks[at] == no_block
      }
    }
}

fn Traffic.group(self, lane: Lane) -> edit Group { @groups[Int(lane)] }

// Puts a job on a scan, or on neither. A scan that had no riders goes straight to the job.
fn Traffic.move(edit self, id: Id<Rider>, to: Lane?) {
  at = @riders.position_of(id)
  edit rider = @riders.at(id)
  rider.get_off(edit @groups, at)
  rider.lane = to

  edit group = @groups[Int(to else return)]
  if group.size == 0 {
    group.scan.skip_to(rider.pass.next())
    group.patience.reset()
  }

  group.size += 1
  group.next_blocks[at] = rider.pass.next()
}

// Takes a rider off its scan, if it has one. `at` is its position in `riders.values`.
inline fn Rider.get_off(edit self, edit groups: [Group; 2], at: Size) {
  if @lane.take() is some(lane) {
    groups[Int(lane)].size -= 1
    groups[Int(lane)].next_blocks[at] = no_block
  }

  @patience.reset()
}

// Finds one of a scan's riders whose next block is in the stretch.
fn Traffic.rider_in(self, lane: Lane, blocks: Stretch) -> Id<Rider>? {
  claim (result is not none)
    == any rider in @riders.values { rider.lane == lane and blocks.has(rider.pass.next()) }

  if @suspect_in(lane, blocks) is not none { return @group(lane).suspect }
  @riders.id_at(try blocks.find(@group(lane).next_blocks, _ => true))
}

fn Traffic.suspect_in(self, lane: Lane, blocks: Stretch) -> read Rider? {
  rider = try @riders.get(try @group(lane).suspect)
  if rider.lane == lane and blocks.has(rider.pass.next()) { rider } else { none }
}
