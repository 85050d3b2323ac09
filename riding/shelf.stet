// Where a job leaves its warm buffer while it waits, so that the next job on that core can use it,
// and a crowd of waiting jobs takes no more memory than a few.

import tasks { UnitId }
import ../buffer { Buffer }

// A job that finds none of its own here just makes a new one.
const capacity = 16

// Oldest first. A package can't ask which core it's on, but a unit of work stays on one.
pub type Shelf { buffers: List<(UnitId, Buffer)> }
  claim @buffers.size <= capacity

pub fn Shelf.new() -> Shelf { Shelf { buffers: [] } }

pub fn Shelf.put(edit self, unit: UnitId, take buffer: Buffer) {
  if @buffers.size == capacity { _ = @buffers.remove(0) }
  @buffers.push((unit, buffer))
}

pub fn Shelf.take_for(edit self, unit: UnitId) -> Buffer {
  at = @buffers.find_last_where(((owner, _)) => owner == unit) else return Buffer.new()
  @buffers.remove(at).1
}
