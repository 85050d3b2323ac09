// When an ordinary job waits for a scan to reach its range, and when it gives up.

import carousel { Request }
import ./helpers/common { at, patient }
import ./helpers/stepping { scanner_of, take_blocks }

test "a job waits for the scan to reach its range only if that would save reads" {
  var scanner = scanner_of(100)
  first_half = scanner.join(Request { allowance: 1h, end_block: 50 })
  inside = scanner.join(Request { allowance: 1h, first_block: 40, end_block: 42 })
  outside = scanner.join(Request { allowance: 1h, first_block: 80, end_block: 82 })
  expect take_blocks(edit scanner, inside, 2) == []
  expect take_blocks(edit scanner, outside, 2) == [80, 81]
  _ = take_blocks(edit scanner, first_half, 42)
  expect take_blocks(edit scanner, inside, 2) == [40, 41]
  expect scanner.summary.reads_saved() == 2
}

test "a job stops waiting for a scan that isn't moving" {
  var scanner = scanner_of(100)
  _ = scanner.join(patient)
  waiter = scanner.join(Request { allowance: 1h, first_block: 40 })
  expect scanner.next(waiter, at(0s)) is :wait(time) and time == 1s
  expect take_blocks(edit scanner, waiter, 2, 1s) == [40, 41]
}
