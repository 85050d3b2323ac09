// For tests that make each of a scanner's calls themselves.

import carousel { Job, Request, Scanner, Settings }
import ../../file { Source }
import ./common { WatchedFile, at }

// Its blocks are one byte long, so the offsets that were read are also block numbers.
pub fn scanner_of(block_count: Size, fails_at: [Size] = []) -> Scanner<WatchedFile> {
  Scanner.new(
    WatchedFile { byte_count: block_count, fails_at },
    Settings { block_size: 1, ring_size: 5 },
  )
}

// Asks for up to `count` blocks, and returns the numbers of those that came without a wait.
pub fn take_blocks<F: Source>(
  edit scanner: Scanner<F>,
  job: Job,
  count: Size,
  time: Duration = 0s,
) -> List<Int> {
  var numbers = List<Int>()
  while numbers.size < count and scanner.next(job, at(time)) is :block(block) {
    numbers.push(block.number)
  }

  numbers
}

// Does the same for a new job.
pub fn join_and_take<F: Source>(
  edit scanner: Scanner<F>,
  request: Request,
  count: Size,
  time: Duration = 0s,
) -> List<Int> {
  job = scanner.join(request)
  take_blocks(edit scanner, job, count, time)
}
