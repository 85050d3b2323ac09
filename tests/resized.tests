// A scanner keeps to the size that its file had when it was made.

import carousel { Block, Request, Scanner, Settings, SimulatedFile }
import tasks
import ../file { Source }
import ./helpers/common { ReadError, at, file_bytes }
import ../riding { SharedScanner, ride, share }

// A file that takes a new size after some reads, and fails any read past its present end.
data ResizedFile {
  byte_count: Size,
  new_byte_count: Size,
  reads_left: Int,
  restored_after: Size? = none,  // It goes back to its old size once this many reads have failed.
  failures: Size = 0,
}

ResizedFile is Source {
  fn size(self) -> Size { @byte_count }

  fn read(edit self, offset: Size, edit buffer: [u8]) fails ReadError {
    if offset + buffer.size > @byte_count {
      @failures += 1
      if @failures == @restored_after { swap(edit @byte_count, edit @new_byte_count) }
      fail ReadError { offset }
    }

    var whole = SimulatedFile.new(@byte_count)
    whole.read(offset, edit buffer)
    @reads_left -= 1
    if @reads_left == 0 { swap(edit @byte_count, edit @new_byte_count) }
  }
}

shared port Scans = SharedScanner<ResizedFile>

// The length of each block that a job got, and the offset of the read that then failed.
data Trip { lengths: List<Int> = [], failed_at: Size? = none }

fn run_job() -> Trip {
  var trip = Trip {}
  _ = ride(Scans, Request { allowance: 1h, is_sequential: true }, block => {
    expect block.number == trip.lengths.size
    trip.lengths.push(block.bytes().size)
  }) catch ReadError(failure) {
    trip.failed_at = failure.offset
  }

  trip
}

fn two_trips(new_byte_count: Size) -> List<Trip> {
  source = ResizedFile { byte_count: 10_050, new_byte_count, reads_left: 10 }
  with Scans = share(Scanner.new(source, Settings { block_size: 100 })) {
    tasks.map_index(2, _ => tasks.isolated(() => run_job()))
  }
}

test "jobs get the blocks that are left of a file that's cut short, and then its failure" {
  size = each(5000, 10_000)
  trip = Trip { lengths: List.filled(size / 100, 100), failed_at: size }
  expect two_trips(size) == [trip, trip]
}

test "jobs get nothing of what a file has grown by" {
  trip = Trip { lengths: List.filled(100, 100) + [50] }
  expect two_trips(20_000) == [trip, trip]
}

test "a sequential job goes on from where it was once a file that was cut short is restored" {
  source = ResizedFile {
    byte_count: 10_050,
    new_byte_count: 5000,
    reads_left: 50,
    restored_after: 2,
  }

  var scanner = Scanner.new(source, Settings { block_size: 100 }), blocks = List<Block>()
  job = scanner.join(Request { allowance: 1h, is_sequential: true })
  while scanner.next(job, at(0s)) is :block(block) {
    blocks.push(block)
    if blocks.size != 50 { continue }
    for _ in 0..2 {
      expect scanner.next(job, at(0s)) fails ReadError { offset: 5000 }
    }
  }

  expect blocks.map(block => Int(block.number)) == List.filled_by(101, number => number)
  expect blocks.flat_map(block => copy block.bytes()) == file_bytes(0, 10_050)
  expect blocks[100].bytes().size == 50 and scanner.summary.disk_reads == 101
}
