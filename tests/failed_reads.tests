// A read that fails is seen only by the job that made it, and loses nobody a block.

import carousel { Request, Scanner, Settings, Summary }
import tasks
import ../riding { ride, share }
import ./helpers/common { ReadError, WatchedFile, at, patient }
import ./helpers/rides { Scans, ride_range, scans_of }
import ./helpers/stepping { scanner_of, take_blocks }

test "a job loses nothing to a failed read" {
  var scanner = scanner_of(3, fails_at: [2])
  job = scanner.join(patient)
  _ = take_blocks(edit scanner, job, 1)
  expect scanner.next(job, at(0s)) fails ReadError { offset: 1 }
  expect take_blocks(edit scanner, job, 3) == [1, 2]
  expect scanner.summary == Summary { jobs: 1, blocks_delivered: 3, disk_reads: 3 }
}

test "a failed read fails the job that made it" {
  with Scans = scans_of(10, fails_every: 3) {
    expect ride(Scans, patient, _ => {}) fails ReadError { offset: 8 }
    expect ride_range(Request { allowance: 1h, end_block: 2 }, 10, 0ms).held_back == 0s
  }
}

// The blocks that a job got, and the offset of the read that then failed.
data Trip { blocks: List<Int> = [], failed_at: Size? = none }

fn ride_until_failure() -> Trip {
  var trip = Trip {}
  _ = ride(Scans, patient, block => trip.blocks.push(block.number)) catch ReadError(failure) {
    trip.failed_at = failure.offset
  }

  trip
}

test "one failed read fails just one of the jobs that ride together" {
  file = WatchedFile { byte_count: 10_000, fails_at: [51] }
  with Scans = share(Scanner.new(file, Settings { block_size: 100 })) {
    trips = tasks.map_index(3, _ => ride_until_failure())
    whole = Trip { blocks: List.filled_by(100, number => number) }
    cut_short = Trip { blocks: List.filled_by(50, number => number), failed_at: 5000 }
    expect trips.sorted_by(trip => trip.blocks.size) == [cut_short, whole, whole]
    expect Scans.summary() == Summary { jobs: 3, blocks_delivered: 250, disk_reads: 100 }
  }
}
