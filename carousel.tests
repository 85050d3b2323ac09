import sim
import ./tests/helpers/common {
  ReadError, WatchedFile, at, file_bytes, patient, sequential, thrifty,
}
import ./tests/helpers/stepping { join_and_take, scanner_of, take_blocks }

test "ten jobs cost one pass" {
  var scanner = scanner_of(100)
  jobs = List.filled_by(10, _ => scanner.join(patient))
  for number in 0..100 {
    for job in jobs { expect take_blocks(edit scanner, job, 1) == [number] }
  }

  expect scanner.file.reads == List.filled_by(100, number => number)
  expect "{scanner.summary}" == """
    jobs              10
    laggards moved    0
    blocks delivered  1,000
    disk reads        100
    reads saved       900
    """
}

test "a late job joins where the scan is, and wraps around for the rest" {
  var scanner = scanner_of(10)
  early = scanner.join(patient)
  _ = take_blocks(edit scanner, early, 7)
  late = scanner.join(patient)
  expect take_blocks(edit scanner, early, 9) == [7, 8, 9]
  expect take_blocks(edit scanner, late, 10) == [6, 7, 8, 9, 0, 1, 2, 3, 4, 5]
  expect scanner.next(late, at(0s)) is :done(Report { blocks: 10, .. })
  expect scanner.summary.reads_saved() == 4
}

test "jobs that each take a block as they join stay together" {
  var scanner = scanner_of(100)
  for _ in 0..10 { expect join_and_take(edit scanner, patient, 1) == [0] }
  expect scanner.file.reads == [0]
}

test "blocks that nobody needs are skipped" {
  var scanner = scanner_of(1 << 56)
  near = scanner.join(Request { allowance: 1h, first_block: 10, end_block: 12 })
  far = scanner.join(Request { allowance: 1h, first_block: (1 << 56) - 1 })
  for job in [near, far] { _ = take_blocks(edit scanner, job, 2) }
  expect scanner.file.reads == [10, 11, (1 << 56) - 1]
}

test "a job that leaves causes no more reads, and is forgotten" {
  var scanner = scanner_of(100)
  quitter = scanner.join(patient)
  stayer = scanner.join(Request { allowance: 1h, first_block: 50, end_block: 52 })
  _ = take_blocks(edit scanner, quitter, 2)
  expect scanner.leave(quitter, at(0s)).blocks == 2
  _ = take_blocks(edit scanner, stayer, 2)
  expect scanner.file.reads == [0, 1, 50, 51]

  _ = scanner.join(patient)
  expect scanner.next(quitter, at(0s)) fails UnknownJob {}
  expect scanner.leave(quitter, at(0s)) fails UnknownJob {}
}

test "blocks have the file's bytes, and the last may be short" {
  var scanner = Scanner.new(SimulatedFile.new(250), Settings { block_size: 100 })
  job = scanner.join(patient)
  for (offset, size) in [(0, 100), (100, 100), (200, 50)] {
    expect scanner.next(job, at(0s)) is :block(block)
      and block.offset == offset
      and block.bytes() == file_bytes(offset, size)
  }

  expect scanner.next(job, at(0s)) is :done(_)
}

test "an empty range or file is done at once" {
  block_count = each(0, 9)
  var scanner = scanner_of(block_count)
  job = scanner.join(Request { ..each(patient, sequential), first_block: block_count })
  expect scanner.next(job, at(0s)) is :done(Report { blocks: 0, .. }) and scanner.file.reads == []
}

test "a range that isn't in the file is refused" {
  var scanner = scanner_of(10)
  (first_block, end_block) = each((-1, 5), (6, 5), (0, 11), (11, 11))
  request = each(patient, sequential)
  expect scanner.join(Request { ..request, first_block, end_block }) fails BadRange {
    block_count: 10,
    ..,
  }

  expect scanner.summary.jobs == 0
}

test "a refusal says what was wrong" {
  var scanner = Scanner.new(SimulatedFile.new(1000), Settings { block_size: 100 })
  text = {
    _ = scanner.join(Request { ..patient, first_block: 6, end_block: 5 })
    "it joined"
  } catch failure {
    "{failure}"
  }

  expect text == "blocks 6..5 aren't a range within the file's 0..10"
  expect "{UnknownJob {}}" == "the job has already finished or left"
}

test "a job loses nothing to a failed read" {
  var scanner = scanner_of(3)
  job = scanner.join(patient)
  _ = take_blocks(edit scanner, job, 1)
  scanner.file.is_broken = true
  expect scanner.next(job, at(0s)) fails ReadError { offset: 1 }
  scanner.file.is_broken = false
  expect take_blocks(edit scanner, job, 3) == [1, 2]
  expect scanner.summary == Summary { jobs: 1, blocks_delivered: 3, disk_reads: 3 }
}

test "a leader waits for a laggard, and goes on as soon as that moves" {
  var scanner = scanner_of(100)
  leader = scanner.join(Request { allowance: 50ms })
  laggard = scanner.join(patient)
  expect take_blocks(edit scanner, leader, 9) == [0, 1, 2, 3]
  expect scanner.next(leader, at(10ms)) is :wait(time) and time == 40ms
  expect take_blocks(edit scanner, laggard, 2, 20ms) == [0, 1]
  expect take_blocks(edit scanner, leader, 9, 20ms) == [4, 5]
  expect scanner.leave(leader, at(25ms)) == Report { blocks: 6, held_back: 25ms }
  expect scanner.summary.disk_reads == 6
}

test "an allowance is for all of a job's waits together" {
  var scanner = scanner_of(100)
  leader = scanner.join(Request { allowance: 50ms })
  laggard = scanner.join(patient)
  _ = take_blocks(edit scanner, leader, 9)
  _ = take_blocks(edit scanner, laggard, 1, 30ms)
  expect take_blocks(edit scanner, leader, 1, 30ms) == [4]
  expect scanner.next(leader, at(40ms)) is :wait(time) and time == 20ms
  expect take_blocks(edit scanner, leader, 95, 60ms).size == 95
  expect scanner.next(leader, at(1s)) is :done(report) and report.held_back == 50ms
}

test "a job with no allowance never waits" {
  var scanner = scanner_of(100)
  _ = scanner.join(patient)
  expect join_and_take(edit scanner, Request { allowance: 0s }, 100).size == 100
}

test "nobody waits for a job that has finished or left" {
  var scanner = scanner_of(100)
  leader = scanner.join(patient)
  short = scanner.join(Request { allowance: 1h, end_block: 1 })
  quitter = scanner.join(patient)
  _ = take_blocks(edit scanner, leader, 9)
  _ = take_blocks(edit scanner, short, 1)
  _ = scanner.leave(quitter, at(0s))
  expect take_blocks(edit scanner, leader, 100).size == 96
}

test "a job waits for the scan to reach its range only if that would save reads" {
  var scanner = scanner_of(100)
  first_half = scanner.join(Request { allowance: 1h, end_block: 50 })
  inside = scanner.join(Request { allowance: 1h, first_block: 40, end_block: 42 })
  outside = scanner.join(Request { allowance: 1h, first_block: 80, end_block: 82 })
  expect take_blocks(edit scanner, inside, 2) == []
  expect take_blocks(edit scanner, outside, 2) == [80, 81]
  _ = take_blocks(edit scanner, first_half, 42)
  expect take_blocks(edit scanner, inside, 2) == [40, 41]
  expect scanner.summary.reads_saved() == 2
}

test "a persistent laggard is moved to the second scan, and carries on where it was" {
  var scanner = scanner_of(100)
  leader = scanner.join(patient)
  laggard = scanner.join(patient)
  _ = take_blocks(edit scanner, leader, 9)
  _ = take_blocks(edit scanner, laggard, 1, 600ms)
  expect take_blocks(edit scanner, leader, 1, 600ms) == [4]
  expect scanner.next(leader, at(600ms)) is :wait(time) and time == 400ms
  expect take_blocks(edit scanner, leader, 20, 1s).size == 20
  expect scanner.lane_of(leader) == :first_scan and scanner.lane_of(laggard) == :second_scan
  expect take_blocks(edit scanner, laggard, 3, 1s) == [1, 2, 3]
  expect scanner.summary.laggards_moved == 1
}

test "a job that stumbles but catches up is never moved" {
  var scanner = scanner_of(100)
  leader = scanner.join(patient)
  stumbler = scanner.join(patient)
  for round in 0..20 {
    expect take_blocks(edit scanner, leader, 9, round * 900ms).size == 4
    expect take_blocks(edit scanner, stumbler, 4, (round + 1) * 900ms).size == 4
  }

  expect scanner.summary.laggards_moved == 0 and scanner.summary.disk_reads == 80
}

test "laggards share the second scan" {
  var scanner = scanner_of(100)
  laggards = List.filled_by(3, _ => scanner.join(patient))
  _ = join_and_take(edit scanner, Request { allowance: 0s }, 50)
  for number in 0..10 {
    for job in laggards { expect take_blocks(edit scanner, job, 1) == [number] }
  }

  expect scanner.summary.laggards_moved == 3 and scanner.summary.disk_reads == 60
}

test "a job that catches up with the other scan merges with it" {
  var scanner = scanner_of(100)
  laggard = scanner.join(patient)
  leader = scanner.join(Request { allowance: 0s })
  _ = take_blocks(edit scanner, leader, 20)
  _ = take_blocks(edit scanner, laggard, 20)
  expect scanner.lane_of(laggard) == :first_scan and scanner.summary.reads_saved() == 4
}

test "when both scans are in use, a lone leader goes instead of the group behind it" {
  var scanner = scanner_of(100)
  elsewhere = scanner.join(Request { allowance: 0s, first_block: 90 })
  group = List.filled_by(3, _ => scanner.join(Request { allowance: 0s, end_block: 50 }))
  for job in group { _ = take_blocks(edit scanner, job, 1) }
  leader = scanner.join(Request { allowance: 0s, end_block: 50 })
  expect take_blocks(edit scanner, leader, 20).size == 20
  expect scanner.lane_of(leader) is none and scanner.summary.laggards_moved == 0

  // It takes a scan as soon as one is free.
  _ = scanner.leave(elsewhere, at(0s))
  _ = take_blocks(edit scanner, leader, 1)
  expect scanner.lane_of(leader) is not none
}

test "a new job joins the scan that's in its range" {
  var scanner = scanner_of(100)
  laggard = scanner.join(patient)
  _ = join_and_take(edit scanner, Request { allowance: 0s }, 60)
  _ = take_blocks(edit scanner, laggard, 10)
  expect join_and_take(edit scanner, Request { allowance: 1h, end_block: 50 }, 1) == [9]
  expect join_and_take(edit scanner, Request { allowance: 1h, first_block: 50 }, 1) == [59]
}

test "a job stops waiting for a scan that isn't moving" {
  var scanner = scanner_of(100)
  _ = scanner.join(patient)
  waiter = scanner.join(Request { allowance: 1h, first_block: 40 })
  expect scanner.next(waiter, at(0s)) is :wait(time) and time == 1s
  expect take_blocks(edit scanner, waiter, 2, 1s) == [40, 41]
}

test "jobs that read alone don't each take a buffer" {
  block_size = 16 << 10
  var scanner = Scanner.new(SimulatedFile.new(10_000 * block_size), Settings { block_size })
  jobs = List.filled_by(20, i => scanner.join(Request { allowance: 0s, first_block: 100 * i }))
  allocated = sim.bytes_allocated(() => {
    for job in jobs { _ = take_blocks(edit scanner, job, 1) }
  })

  expect allocated < 4 * block_size
  expect jobs.count(job => scanner.lane_of(job) is none) == 18
}

test "what's in a buffer that a job brings is never handed out" {
  var other_file = SimulatedFile.new(100), used = Buffer.new()
  _ = used.fetch(edit other_file, 0, 7, 100)

  var scanner = scanner_of(100), brought: Buffer? = used
  job = scanner.join(patient)
  expect scanner.next_using(job, () => at(0s), () => {}, edit brought) is :block(block)
    and block.bytes() == file_bytes(0, 1)
  expect scanner.file.reads == [0] and scanner.summary.disk_reads == 1
}

test "an allowance and a patience can be as long as forever" {
  settings = Settings { block_size: 1, ring_size: 5, patience: forever }
  var scanner = Scanner.new(WatchedFile { byte_count: 100 }, settings)
  leader = scanner.join(Request { allowance: forever })
  laggard = scanner.join(Request { allowance: forever })
  decade = 3650 * 24h
  expect take_blocks(edit scanner, leader, 9) == [0, 1, 2, 3]
  expect take_blocks(edit scanner, leader, 9, decade) == []
  expect take_blocks(edit scanner, laggard, 1, decade) == [0]
  expect take_blocks(edit scanner, leader, 9, decade) == [4]
  expect scanner.leave(leader, at(decade)) == Report { blocks: 5, held_back: decade }
}

test "a laggard's patience runs until it next asks, even if the leader has gone" {
  var scanner = scanner_of(100)
  leader = scanner.join(patient)
  laggard = scanner.join(patient)
  _ = take_blocks(edit scanner, leader, 9)
  expect scanner.leave(leader, at(10ms)).held_back == 10ms
  expect join_and_take(edit scanner, patient, 9, 1s).size == 9
  expect scanner.lane_of(laggard) == :second_scan
}

test "a thrifty job outwaits the scanner's patience, and goes on as soon as it can" {
  var scanner = scanner_of(100)
  other = scanner.join(each(patient, thrifty))
  first_block = each(4, 40)  // It leads the group, or its range is further on.
  waiter = scanner.join(Request { ..thrifty, first_block })
  expect scanner.next(waiter, at(0s)) is :wait(time) and time == 1h
  expect scanner.next(waiter, at(20m)) is :wait(time) and time == 40m
  _ = take_blocks(edit scanner, other, first_block - 4, 20m)
  expect take_blocks(edit scanner, waiter, 9, 20m) == []
  _ = take_blocks(edit scanner, other, 1, 20m)
  expect take_blocks(edit scanner, waiter, 9, 20m) == [first_block]
  expect scanner.summary.laggards_moved == 0
}

test "a thrifty job waits even if the rider in its way isn't the one that needs its block" {
  var scanner = scanner_of(100)
  in_the_way = scanner.join(Request { ..thrifty, end_block: 10 })
  pair = List.filled_by(2, _ => scanner.join(Request { ..thrifty, first_block: 50 }))
  expect take_blocks(edit scanner, pair[0], 1) == []
  _ = take_blocks(edit scanner, in_the_way, 10)
  for job in pair { expect take_blocks(edit scanner, job, 2) == [50, 51] }
  expect scanner.summary.reads_saved() == 2
}

test "a thrifty job gets a block that only it needs at once, and pushes none out" {
  var scanner = scanner_of(100)
  laggard = scanner.join(Request { allowance: 1h, end_block: 4 })
  leader = scanner.join(thrifty)
  expect take_blocks(edit scanner, leader, 50).size == 50
  expect take_blocks(edit scanner, laggard, 9) == [0, 1, 2, 3]
  expect scanner.summary.reads_saved() == 4 and scanner.summary.laggards_moved == 0
}

test "a thrifty job that has read alone waits when it comes to blocks that another needs" {
  var scanner = scanner_of(100)
  _ = scanner.join(Request { ..thrifty, end_block: 10 })
  early = scanner.join(Request { ..thrifty, first_block: 40 })
  _ = scanner.join(Request { ..thrifty, first_block: 43 })
  expect take_blocks(edit scanner, early, 9) == [40, 41, 42]
}

test "a thrifty job doesn't pay for a block that the other scan skipped" {
  var scanner = scanner_of(100)
  _ = scanner.join(thrifty)
  waiter = scanner.join(Request { ..thrifty, first_block: 48 })
  _ = join_and_take(edit scanner, Request { allowance: 0s, first_block: 50 }, 1)
  expect take_blocks(edit scanner, waiter, 1) == [] and scanner.file.reads == [50]
}

test "a thrifty job's wait doesn't use up the patience that an ordinary job then gives" {
  var scanner = scanner_of(100)
  laggard = scanner.join(thrifty)
  _ = join_and_take(edit scanner, thrifty, 9)
  urgent = scanner.join(patient)
  expect take_blocks(edit scanner, urgent, 1, 1m) == [3]
  expect scanner.next(urgent, at(1m)) is :wait(time) and time == 1s
  expect take_blocks(edit scanner, urgent, 1, 61s) == [4]
    and scanner.lane_of(laggard) == :second_scan
}

test "a thrifty job that's moved is counted, and stays thrifty" {
  var scanner = scanner_of(100)
  laggards = List.filled_by(2, _ => scanner.join(thrifty))
  _ = join_and_take(edit scanner, Request { allowance: 0s }, 50)
  expect scanner.summary.laggards_moved == 2 and scanner.lane_of(laggards[0]) == :second_scan
  expect take_blocks(edit scanner, laggards[0], 9) == [0, 1, 2, 3]
  expect scanner.next(laggards[0], at(1m)) is :wait(time) and time == 59m
}

test "a thrifty job is counted once, when it would first have waited with no allowance left" {
  var scanner = scanner_of(100)
  allowance = each(0s, 5ms)
  laggard = scanner.join(patient)
  leader = scanner.join(Request { ..thrifty, allowance })
  expect take_blocks(edit scanner, leader, 4).size == 4
  if allowance > 0s {
    expect scanner.next(leader, at(0s)) is :wait(time) and time == allowance
  }

  _ = take_blocks(edit scanner, laggard, 1, allowance)
  expect take_blocks(edit scanner, leader, 1, allowance) == [4] and scanner.summary.ran_out == 0
  expect take_blocks(edit scanner, leader, 1, allowance) == [5] and scanner.summary.ran_out == 1
  expect scanner.lane_of(laggard) == :second_scan

  // It leaves a second job behind.
  _ = scanner.join(Request { allowance: 1h, first_block: 5 })
  expect take_blocks(edit scanner, leader, 50, allowance).size == 50
  expect scanner.summary.laggards_moved == 2 and scanner.summary.ran_out == 1
}

test "a thrifty job with no allowance doesn't run out over blocks that only it needs" {
  var scanner = scanner_of(100)
  _ = scanner.join(Request { ..thrifty, end_block: 10 })
  _ = scanner.join(Request { ..thrifty, first_block: 50 })
  job = scanner.join(Request { ..thrifty, allowance: 0s, first_block: 40 })
  expect take_blocks(edit scanner, job, 10).size == 10 and scanner.summary.ran_out == 0
  expect take_blocks(edit scanner, job, 1) == [50] and scanner.summary.ran_out == 1
}

test "a job that runs out is counted even if its read then fails" {
  var scanner = scanner_of(100)
  _ = scanner.join(patient)
  job = scanner.join(Request { ..thrifty, allowance: 0s, first_block: 40 })
  scanner.file.is_broken = true
  expect scanner.next(job, at(0s)) fails ReadError { offset: 40 }
  expect scanner.summary.ran_out == 1
}

test "a thrifty job's allowance can be as long as forever" {
  var scanner = scanner_of(100)
  _ = scanner.join(patient)
  leader = scanner.join(Request { ..thrifty, allowance: forever })
  expect take_blocks(edit scanner, leader, 9) == [0, 1, 2, 3]
  expect take_blocks(edit scanner, leader, 9, 3650 * 24h) == [] and scanner.summary.ran_out == 0
}

expect "{Summary { jobs: 2000, blocks_delivered: 5, disk_reads: 4, ran_out: 1200 }}" == """
  jobs              2,000
  laggards moved    0
  blocks delivered  5
  disk reads        4
  reads saved       1
  ran out           1,200
  """

test "a sequential job keeps its place when a read fails" {
  var scanner = scanner_of(20)
  _ = join_and_take(edit scanner, patient, 10)
  job = scanner.join(Request { ..sequential, end_block: 12, is_thrifty: each(false, true) })
  for number in 0..3 {
    scanner.file.is_broken = true
    expect scanner.next(job, at(0s)) fails ReadError { .. }
    scanner.file.is_broken = false
    expect take_blocks(edit scanner, job, 1) == [number]
  }

  expect take_blocks(edit scanner, job, 20) == [3, 4, 5, 6, 7, 8, 9, 10, 11]
}

test "a sequential laggard is waited for, moved and counted, and carries on where it was" {
  var scanner = scanner_of(100)
  leader = scanner.join(patient)
  _ = take_blocks(edit scanner, leader, 3)
  laggard = scanner.join(sequential)
  expect take_blocks(edit scanner, leader, 9) == [3]
  expect take_blocks(edit scanner, leader, 20, 1s).size == 20
  expect scanner.lane_of(laggard) == :second_scan and scanner.summary.laggards_moved == 1
  expect take_blocks(edit scanner, laggard, 3, 1s) == [0, 1, 2]
}

test "a sequential job changes where another starts only if both are thrifty" {
  var scanner = scanner_of(100)
  _ = join_and_take(edit scanner, Request { ..patient, end_block: 30 }, 30)
  (request, is_thrifty) = (each(patient, thrifty), each(false, true))
  other = scanner.join(request)
  _ = scanner.join(Request { ..sequential, is_thrifty })
  expect take_blocks(edit scanner, other, 1)
    == [if request.is_thrifty and is_thrifty { 0 } else { 30 }]
}

test "a sequential job doesn't put a thrifty one that's waiting in the others' way" {
  var scanner = scanner_of(100)
  first = scanner.join(Request { ..thrifty, first_block: 50 })
  pair = List.filled_by(2, _ => scanner.join(Request { ..thrifty, end_block: 10 }))
  for job in pair { expect scanner.next(job, at(0s)) is :wait(_) }
  _ = scanner.join(Request { ..sequential, first_block: 40, is_thrifty: true })
  expect take_blocks(edit scanner, first, 50).size == 50
}
