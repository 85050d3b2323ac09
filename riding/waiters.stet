// Wakes a waiting job only when it may be able to go on, so that the blocks which others get
// meanwhile cost it nothing.
//
// A job waits because of one or two riders, which its `Hold` names. It has to go on waiting until a
// scan or a rider comes within reach of its block, or one of those riders stops going straight on.

import idmap { Id }
import tasks { Notify }
import ../traffic { Hold, Lane, Rider, Traffic }

// A waiting job asks again when any of these is woken.
pub data Cues { block: Notify, in_way: Notify, sharer: Notify }

// A rider that a job has waited for, and the scan that it was on.
type Awaited { key: Notify, lane: Lane? }

// A key is removed as it's woken.
pub type Waiters {
  by_block: Map<Size, Notify>,  // If this is empty, nobody is waiting.
  by_rider: Map<Id<Rider>, Awaited>,

  // The traffic as it was last seen.
  positions: [Size?; 2],
  laggards_moved: Size,
}
  claim every method { @forgets_nobody(old self) }

// No key is dropped or replaced without being woken.
spec fn Waiters.forgets_nobody(self, before: Waiters) -> Bool {
  keeps_blocks = every block, key in before.by_block {
    @by_block.get(block) == key or wake(key) called
  }

  keeps_blocks and every id, awaited in before.by_rider {
    @by_rider.get(id)?.key == awaited.key or wake(awaited.key) called
  }
}

pub fn Waiters.new() -> Waiters {
  Waiters { by_block: Map(), by_rider: Map(), positions: [none, none], laggards_moved: 0 }
}

pub fn Waiters.add(edit self, traffic: Traffic, hold: Hold) -> Cues uses tasks {
  @catch_up(traffic)
  Cues {
    block: @by_block.get_or_insert_by(hold.block, () => Notify.new()),
    in_way: @key_for(traffic, hold.in_way),
    sharer: @key_for(traffic, hold.sharer),
  }
}

fn Waiters.key_for(edit self, traffic: Traffic, id: Id<Rider>) -> Notify uses tasks {
  edit awaited = @by_rider.get_or_insert_by(id, () => Awaited { key: Notify.new(), lane: none })
  awaited.lane = traffic.lane_of(id)
  awaited.key
}

// Call this when a rider has been given a block.
pub fn Waiters.note_block(edit self, traffic: Traffic, id: Id<Rider>, block: Size) uses tasks {
  if @by_block.is_empty() { return }
  @wake_block(block)
  @wake_block(traffic.block_freed_by(block))
  if @by_rider.get(id) is some(awaited)
      and (traffic.lane_of(id) != awaited.lane or traffic.next_block_of(id) != block + 1) {
    @wake_rider(id)
  }

  @catch_up(traffic)
}

// Call this when a rider has gone, with the block that it would have had next.
pub fn Waiters.note_gone(edit self, traffic: Traffic, id: Id<Rider>, next_block: Size?) uses tasks {
  if next_block is some(block) { @wake_block(block) }  // It may have left a key there.
  @wake_rider(id)
  @catch_up(traffic)
}

// Wakes the jobs that a scan has reached, and those whose riders were moved as laggards.
fn Waiters.catch_up(edit self, traffic: Traffic) uses tasks {
  for lane in Lane.all {
    before = replace(edit @positions[Int(lane)], traffic.position_of(lane))
    position = traffic.position_of(lane) else continue
    if before == position { continue }
    if before is some(passed) and position == passed + 1 {
      @wake_block(position)  // Those jobs are now leaders, whose waits have other limits.
    } else {
      reached = @by_block.filter_map((block, _) => if traffic.has_reached(lane, block) {
        block
      } else {
        none
      })

      for block in reached { @wake_block(block) }
    }
  }

  if replace(edit @laggards_moved, traffic.laggards_moved) != traffic.laggards_moved {
    moved = @by_rider.filter_map((id, awaited) => if traffic.lane_of(id) != awaited.lane {
      id
    } else {
      none
    })

    for id in moved { @wake_rider(id) }
  }
}

fn Waiters.wake_block(edit self, block: Size) uses tasks {
  if @by_block.swap_remove(block) is some(key) { wake(key) }
}

fn Waiters.wake_rider(edit self, id: Id<Rider>) uses tasks {
  if @by_rider.swap_remove(id) is some(awaited) { wake(awaited.key) }
}

// This is here because a claim can't ask about the calls of a function in `tasks`.
fn wake(key: Notify) uses tasks { key.wake_all() }
