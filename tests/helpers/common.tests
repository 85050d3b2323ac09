// What tests of every kind use.

import carousel { Block, Request, SimulatedFile }
import ../../file { Source }

pub const patient = Request { allowance: 1h }
pub const thrifty = Request { allowance: 1h, is_thrifty: true }
pub const sequential = Request { allowance: 1h, is_sequential: true }

pub data ReadError { offset: Size }

// A simulated file that lists the offsets that were read, and can be made to fail.
pub data WatchedFile {
  byte_count: Size,
  reads: List<Int> = [],
  is_broken: Bool = false,
  fails_every: Size? = none,  // With 3, every third attempt fails.
  fails_at: List<Size> = [],  // With [3], just the third attempt fails.
  attempts: Size = 0,
}

pub WatchedFile is Source {
  fn size(self) -> Size { @byte_count }

  fn read(edit self, offset: Size, edit buffer: [u8]) fails ReadError {
    @attempts += 1
    if @is_broken or @fails_at.has(@attempts) or (@fails_every is some(n) and @attempts % n == 0) {
      buffer.fill(0xee)
      fail ReadError { offset }
    }

    var file = SimulatedFile.new(@byte_count)
    file.read(offset, edit buffer)
    @reads.push(offset)
  }
}

pub fn file_bytes(offset: Size, size: Size) -> List<u8> {
  List.filled_by(size, at => SimulatedFile.byte_at(offset + at))
}

// Whether a block has the offset, the length and the bytes that its number calls for.
pub fn has_file_bytes(block: Block, block_size: Size, file_size: Size) -> Bool {
  offset = block.number * block_size
  block.offset == offset
    and block.bytes() == file_bytes(offset, min(block_size, file_size - offset))
}

// The time that's this long after a test began.
pub fn at(elapsed: Duration) -> MonotonicTime { MonotonicTime.distant_past() + elapsed }
