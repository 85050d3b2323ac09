// The buffers that jobs carry when they run on several cores.
//
// Reads are made under the lock, and one is slow if other cores have the buffer in their caches. So
// a job that runs in parallel with others reads into a buffer that it brings, and is left with the
// ring's old one. Unless that's empty, it warms it outside the lock for next time.

part of riding

// No other task of this core can run between the two calls, so any change came from another core.
fn look_for_other_cores<F: Source>(scans: port SharedScanner<F>) {
  before = scans.summary().blocks_delivered
  if scans.summary().blocks_delivered != before { scans.mark_parallel() }
}

internal fn SharedScanner.mark_parallel(edit self) { @is_parallel = true }

// In an `isolated` call, warming a buffer copies it, which counts toward that call's limit on
// memory. A package can't tell whether it's in one, so only the caller can choose to warm them.
fn SharedScanner.hand_back(self, take buffer: Buffer?) -> Buffer? {
  if not @scanner.warms_buffers and edit buffer is some(cold) { cold.forget() }
  buffer
}

fn SharedScanner.shelve(edit self, take buffer: Buffer?) uses tasks {
  if take buffer is some(idle) { @shelf.put(tasks.current_unit(), idle) }
}
