// The memory that blocks are read into, and the read-only blocks that jobs get from it.

import cpu/simd512
import ./file { Source }

const cache_line_size = 64

// One block of the file. It shares its bytes with every other job that was given it, and they stay
// the same for as long as it's kept.
pub type Block { pub readonly number: Size, pub readonly offset: Size, contents: Frozen<List<u8>> }

// Only the file's last block can be shorter than the block size.
pub inline fn Block.bytes(self) -> [u8] {
  // Most of a job's time goes in its own loop over these bytes. Once this is inlined, that loop
  // gets a version for AVX-512 too.
  simd512.enable()
  @contents.value
}

// Holds at most one block. It takes no memory for bytes until the first is loaded.
pub type Buffer { number: Size?, contents: Frozen<List<u8>> }

pub fn Buffer.new() -> Buffer { Buffer { number: none, contents: Frozen.of(List<u8>()) } }

pub fn Buffer.holds(self, number: Size) -> Bool { @number == number }

pub fn Buffer.is_empty(self) -> Bool { @number is none }

// Makes the next fetch read its block, into the same memory.
pub fn Buffer.forget(edit self) { @number = none }

// Empties the buffer, and takes its memory out of the other cores' caches, so that this core can
// fill it quickly. That can take twenty times as long as the filling itself.
pub fn Buffer.warm(edit self) {
  @forget()
  @contents.edit_value(bytes => {
    for at in 0..bytes.size by cache_line_size { bytes[at] = 0 }
  })
}

// Returns the block, and reads it from the file only if the buffer doesn't hold it already.
pub fn Buffer.fetch<F: Source>(
  edit self,
  edit file: F,
  number: Size,
  block_size: Size,
  file_size: Size,
) -> Block fails F.Failure {
  claim if succeeds {
    result.number == number and result.offset == number * block_size
  }

  claim if succeeds {
    @number == number and identical(@contents, result.contents)
  } else {
    @is_empty()
  }

  claim if (old self).holds(number) {
    succeeds and identical(self, old self) and identical(file, old file)
  }

  offset: Size = number * block_size
  if not @holds(number) {
    size = min(block_size, file_size - offset)
    @number = none  // A read that fails may leave half of one block and half of another.

    // This reuses the memory, unless a job has kept the old block. Then that job keeps the memory.
    @contents.edit_value(bytes => {
      bytes.grow_to(size, 0)
      bytes.truncate(size)
      file.read(offset, edit bytes)
    })

    @number = number
  }

  Block { number, offset, contents: @contents }
}

// Whether the buffer is empty, or really has the block that it says it has, of a file with these
// contents.
pub spec fn Buffer.matches(self, contents: [u8], block_size: Int) -> Bool {
  number = @number else return true
  is_block_of(contents, number * block_size, block_size, @contents.value)
}

pub spec fn Block.matches(self, contents: [u8], block_size: Int) -> Bool {
  @offset == @number * block_size and is_block_of(contents, @offset, block_size, @bytes())
}

spec fn is_block_of(contents: [u8], offset: Int, block_size: Int, bytes: [u8]) -> Bool {
  opaque
  end = min(offset + block_size, contents.size)
  0 <= offset <= end and bytes == contents[offset..end]
}
