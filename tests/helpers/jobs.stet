// What both tests and scripts use to run jobs. A script can't import a .tests file.

import carousel { Block, SimulatedFile }
import cores
import tasks

// What a job's `visit` fails with.
pub data GaveUp {}

pub type Placement = one_core | several_cores

// Runs a job for each item, all at once.
pub fn Placement.map<T, R: Copy + Owned, E: Copy>(
  self,
  items: [T],
  job: concurrent fn(T) -> R fails E,
) -> List<R> fails E {
  match self {
    :one_core => tasks.map(items, job)
    :several_cores => cores.map(items, job)
  }
}

// Looks at just three bytes, which keeps large blocks quick.
pub fn spot_check_bytes(block: Block) {
  bytes = block.bytes()
  for at in [0, bytes.size / 2, bytes.size - 1] {
    if bytes[at] != SimulatedFile.byte_at(block.offset + at) { panic("a block has wrong bytes") }
  }
}
