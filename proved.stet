// This file is only here for its proofs, and the package's users can't import it. It states the
// rule about reads from the disk's side, with a file that lists every read that's asked of it.

import ./carousel { Job, Request, Scanner, Settings }
import ./file { Source }

pub type LoggedFile { byte_count: Size, offsets: List<Int>, is_broken: Bool }

pub data ReadError {}

pub LoggedFile is Source {
  fn size(self) -> Size { @byte_count }

  fn read(edit self, offset: Size, edit _buffer: [u8]) fails ReadError {
    @offsets.push(offset)
    if @is_broken { fail ReadError {} }
  }
}

// The only read that a call makes is of the block that it then hands to a job which was owed it,
// and the summary counts both.
pub fn ask(edit scanner: Scanner<LoggedFile>, job: Job, now: MonotonicTime) -> Int? {
  spec before = old scanner

  claim if succeeds {
    scanner.file.offsets == before.file.offsets
      or (result is some(number)
        and before.owes(job, number)
        and scanner.file.offsets == before.file.offsets + [number * before.block_size])
  }

  claim if succeeds {
    scanner.summary.disk_reads - before.summary.disk_reads
      == scanner.file.offsets.size - before.file.offsets.size
  }

  claim if succeeds {
    scanner.summary.blocks_delivered == before.summary.blocks_delivered + Int(result is not none)
  }

  // A job that's owed a block is refused only if the disk fails, and that read was for the job too.
  claim if fails and not before.file.is_broken {
    every number: Int { not before.owes(job, number) }
  }

  claim if fails and scanner.file.offsets != before.file.offsets {
    scanner.file.offsets.size == before.file.offsets.size + 1
      and scanner.file.offsets.last() is some(offset)
      and before.owes(job, offset / before.block_size)
  }

  if scanner.next(job, now) is :block(block) { block.number } else { none }
}

// Starting a scanner, joining it and leaving it read nothing.
pub fn start(take file: LoggedFile, settings: Settings) -> Scanner<LoggedFile> {
  claim result.file.offsets == old file.offsets and result.summary.disk_reads == 0

  Scanner.new(file, settings)
}

pub fn join(edit scanner: Scanner<LoggedFile>, request: Request) -> Job {
  claim scanner.file.offsets == old scanner.file.offsets

  scanner.join(request)
}

pub fn leave(edit scanner: Scanner<LoggedFile>, job: Job, now: MonotonicTime) {
  claim scanner.file.offsets == old scanner.file.offsets

  _ = scanner.leave(job, now)
}
