// A job gets just its range, with the file's bytes, and a range that isn't in the file is refused.

import carousel { BadRange, Report, Request, Scanner, Settings, SimulatedFile, UnknownJob }
import ./helpers/common { at, file_bytes, patient, sequential }
import ./helpers/stepping { scanner_of }

test "blocks have the file's bytes, and the last may be short" {
  var scanner = Scanner.new(SimulatedFile.new(250), Settings { block_size: 100 })
  job = scanner.join(patient)
  for (offset, size) in [(0, 100), (100, 100), (200, 50)] {
    expect scanner.next(job, at(0s)) is :block(block)
      and block.offset == offset
      and block.bytes() == file_bytes(offset, size)
  }

  expect scanner.next(job, at(0s)) is :done(_)
}

test "an empty range or file is done at once" {
  block_count = each(0, 9)
  var scanner = scanner_of(block_count)
  job = scanner.join(Request { ..each(patient, sequential), first_block: block_count })
  expect scanner.next(job, at(0s)) is :done(Report { blocks: 0, .. }) and scanner.file.reads == []
}

test "a range that isn't in the file is refused" {
  var scanner = scanner_of(10)
  (first_block, end_block) = each((-1, 5), (6, 5), (0, 11), (11, 11))
  request = each(patient, sequential)
  expect scanner.join(Request { ..request, first_block, end_block }) fails BadRange {
    block_count: 10,
    ..,
  }

  expect scanner.summary.jobs == 0
}

test "a refusal says what was wrong" {
  var scanner = Scanner.new(SimulatedFile.new(1000), Settings { block_size: 100 })
  text = {
    _ = scanner.join(Request { ..patient, first_block: 6, end_block: 5 })
    "it joined"
  } catch failure {
    "{failure}"
  }

  expect text == "blocks 6..5 aren't a range within the file's 0..10"
  expect "{UnknownJob {}}" == "the job has already finished or left"
}
