// A job that has gone holds nobody up, whether it finished, left, failed or was stopped.

import carousel { Request, UnknownJob }
import ./helpers/common { at, patient }
import ./helpers/stepping { scanner_of, take_blocks }

test "a job that leaves causes no more reads, and is forgotten" {
  var scanner = scanner_of(100)
  quitter = scanner.join(patient)
  stayer = scanner.join(Request { allowance: 1h, first_block: 50, end_block: 52 })
  _ = take_blocks(edit scanner, quitter, 2)
  expect scanner.leave(quitter, at(0s)).blocks == 2
  _ = take_blocks(edit scanner, stayer, 2)
  expect scanner.file.reads == [0, 1, 50, 51]

  _ = scanner.join(patient)
  expect scanner.next(quitter, at(0s)) fails UnknownJob {}
  expect scanner.leave(quitter, at(0s)) fails UnknownJob {}
}

test "nobody waits for a job that has finished or left" {
  var scanner = scanner_of(100)
  leader = scanner.join(patient)
  short = scanner.join(Request { allowance: 1h, end_block: 1 })
  quitter = scanner.join(patient)
  _ = take_blocks(edit scanner, leader, 9)
  _ = take_blocks(edit scanner, short, 1)
  _ = scanner.leave(quitter, at(0s))
  expect take_blocks(edit scanner, leader, 100).size == 96
}
