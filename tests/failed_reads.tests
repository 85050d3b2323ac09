// A read that fails is seen only by the job that made it, and loses nobody a block.

import carousel { Summary }
import ./helpers/common { ReadError, at, patient }
import ./helpers/stepping { scanner_of, take_blocks }

test "a job loses nothing to a failed read" {
  var scanner = scanner_of(3, fails_at: [2])
  job = scanner.join(patient)
  _ = take_blocks(edit scanner, job, 1)
  expect scanner.next(job, at(0s)) fails ReadError { offset: 1 }
  expect take_blocks(edit scanner, job, 3) == [1, 2]
  expect scanner.summary == Summary { jobs: 1, blocks_delivered: 3, disk_reads: 3 }
}
