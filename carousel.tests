import ./helpers { ReadError, WatchedFile, file_bytes }

type Tested = Scanner<WatchedFile>

// Its blocks are one byte long, so the offsets that were read are also block numbers.
fn scanner_of(block_count: Size) -> Tested {
  Scanner.new(WatchedFile { byte_count: block_count }, Settings { block_size: 1, ring_size: 5 })
}

// Asks for up to `count` blocks, and returns the numbers of those that came without a wait.
fn Scanner.take_blocks(edit self, job: Job, count: Size) -> List<Int> {
  var numbers = List<Int>()
  while numbers.size < count and @next(job) is :block(block) { numbers.push(block.number) }
  numbers
}

test "ten jobs cost one pass" {
  var scanner = scanner_of(100)
  jobs = List.filled_by(10, _ => scanner.join(Request {}))
  for number in 0..100 {
    for job in jobs { expect scanner.take_blocks(job, 1) == [number] }
  }

  expect scanner.file.reads == List.filled_by(100, number => number)
  expect "{scanner.summary}" == """
    jobs              10
    blocks delivered  1,000
    disk reads        100
    reads saved       900
    """
}

test "a late job joins where the scan is, and wraps around for the rest" {
  var scanner = scanner_of(10)
  early = scanner.join(Request {})
  _ = scanner.take_blocks(early, 7)
  late = scanner.join(Request {})
  expect scanner.take_blocks(early, 9) == [7, 8, 9]
  expect scanner.take_blocks(late, 10) == [7, 8, 9, 0, 1, 2, 3, 4, 5, 6]
  expect scanner.next(late) is :done(Report { blocks: 10, .. })
  expect scanner.summary.reads_saved() == 3
}

test "blocks that nobody needs are skipped" {
  var scanner = scanner_of(1 << 56)
  near = scanner.join(Request { first_block: 10, end_block: 12 })
  far = scanner.join(Request { first_block: (1 << 56) - 1 })
  for job in [near, far] { _ = scanner.take_blocks(job, 2) }
  expect scanner.file.reads == [10, 11, (1 << 56) - 1]
}

test "a job that leaves causes no more reads, and is forgotten" {
  var scanner = scanner_of(100)
  quitter = scanner.join(Request {})
  stayer = scanner.join(Request { first_block: 50, end_block: 52 })
  _ = scanner.take_blocks(quitter, 2)
  expect scanner.leave(quitter).blocks == 2
  _ = scanner.take_blocks(stayer, 2)
  expect scanner.file.reads == [0, 1, 50, 51]

  _ = scanner.join(Request {})
  expect scanner.next(quitter) fails UnknownJob {}
  expect scanner.leave(quitter) fails UnknownJob {}
}

test "blocks have the file's bytes, and the last may be short" {
  var scanner = Scanner.new(SimulatedFile.new(250), Settings { block_size: 100 })
  job = scanner.join(Request {})
  for (offset, size) in [(0, 100), (100, 100), (200, 50)] {
    expect scanner.next(job) is :block(block)
      and block.offset == offset
      and block.bytes() == file_bytes(offset, size)
  }

  expect scanner.next(job) is :done(_)
}

test "an empty range or file is done at once" {
  block_count = each(0, 9)
  var scanner = scanner_of(block_count)
  job = scanner.join(Request { first_block: block_count })
  expect scanner.next(job) is :done(Report { blocks: 0, .. }) and scanner.file.reads == []
}

test "a range that isn't in the file is refused" {
  var scanner = scanner_of(10)
  (first_block, end_block) = each((-1, 5), (6, 5), (0, 11), (11, 11))
  expect scanner.join(Request { first_block, end_block }) fails BadRange { block_count: 10, .. }
  expect scanner.summary.jobs == 0
}

test "a job loses nothing to a failed read" {
  var scanner = scanner_of(3)
  job = scanner.join(Request {})
  _ = scanner.take_blocks(job, 1)
  scanner.file.is_broken = true
  expect scanner.next(job) fails ReadError { offset: 1 }
  scanner.file.is_broken = false
  expect scanner.take_blocks(job, 3) == [1, 2]
  expect scanner.summary == Summary { jobs: 1, blocks_delivered: 3, disk_reads: 3 }
}
