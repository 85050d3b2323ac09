import ./tests/helpers/common { WatchedFile }

// Fetches these blocks from a file whose blocks are one byte long, and returns the ones it read.
fn reads_for(block_count: Size, ring_size: RingSize, blocks: [Size]) -> List<Int> {
  var scan = Scan.new(block_count, ring_size), file = WatchedFile { byte_count: block_count }
  for block in blocks {
    _ = scan.buffer_for(block).fetch(edit file, block, 1, file.size()) catch _ {
      panic("it isn't broken")
    }
  }

  file.reads
}

test "the window keeps the last blocks, even across the end of the file" {
  expect reads_for(9, 4, [0, 1, 2, 0, 1, 2]) == [0, 1, 2]
  expect reads_for(9, 4, [7, 8, 0, 7, 8, 0]) == [7, 8, 0]
  expect reads_for(9, 4, [0, 1, 2, 3, 4, 0]) == [0, 1, 2, 3, 4, 0]
}

test "a block that was skipped is read only if it's asked for" {
  expect reads_for(99, 4, [0, 50, 52, 50]) == [0, 50, 52]
  expect reads_for(99, 4, [0, 50, 52, 51, 50, 52]) == [0, 50, 52, 51]
}

test "a file that fits in the ring is read once" {
  expect reads_for(1, 2, [0, 0, 0]) == [0]
  expect reads_for(3, each(3, 4, 16), [0, 1, 2, 0, 2, 1, 0, 1, 2]) == [0, 1, 2]
}

fn Scan.would_strand(self, block: Size, other: Size) -> Bool { @stranded_by(block).has(other) }

test "a block is stranded when the scan gets a whole window past it" {
  var scan = Scan.new(100, 4)
  scan.skip_to(1)
  expect [97, 98, 0, 1, 2].map(block => scan.lead(block)) == [96, -3, -1, 0, 1]
  expect scan.would_strand(1, 98) and not scan.would_strand(1, 99)
  expect scan.would_strand(50, 47) and not scan.would_strand(50, 48)
  expect not scan.would_strand(50, 60) and not scan.would_strand(0, 98)
}
