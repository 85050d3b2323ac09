// What a scanner reads: any Source, such as the simulated file here.

pub module

import cpu/simd512

const multiplier: u64 = 0x9e37_79b9_7f4a_7c15

// A file whose bytes aren't overwritten while it's being scanned.
pub trait Source: Owned {
  type Failure

  // In bytes. A scanner asks once, as it's made, and keeps to that size.
  size(self) -> Size

  // Fills the whole buffer with the bytes at this offset, or fails, as it must if the file has been
  // cut short and no longer has them.
  nonblocking read(edit self, offset: Size, edit buffer: [u8]) fails Self.Failure
}

// A file of any size that takes no space. Its bytes look random, but depend only on their offset.
pub type SimulatedFile { byte_count: Size }

pub fn SimulatedFile.new(size: Size) -> SimulatedFile { SimulatedFile { byte_count: size } }

// The byte that every simulated file has at this offset, for checking what a job was given.
pub fn SimulatedFile.byte_at(offset: Size) -> u8 {
  u8.wrap(word_at(offset / 8) >> (8 * (offset % 8)))
}

pub SimulatedFile is Source {
  fn size(self) -> Size { @byte_count }

  fn read(edit self, offset: Size, edit buffer: [u8]) {
    claim every at, byte in buffer { byte == SimulatedFile.byte_at(offset + at) }

    if offset + buffer.size > @byte_count { panic("read past the end of a simulated file") }

    // Only the ragged edges go a byte at a time.
    words_start = min(offset.round_up(8) - offset, buffer.size)
    words_end = buffer.size - (buffer.size - words_start) % 8
    for at in 0..words_start { buffer[at] = SimulatedFile.byte_at(offset + at) }
    fill_words(edit buffer[words_start..words_end], (offset + words_start) / 8)
    for at in words_end..buffer.size { buffer[at] = SimulatedFile.byte_at(offset + at) }
  }
}

// Stores `word_at` of each index in turn. Each product is the one before it plus the multiplier,
// and vectors add much faster than they multiply.
simd fn fill_words(edit buffer: [u8], first_word: Size) {
  proved require 8 * first_word + buffer.size <= 1 << 56
  claim every at in 0..buffer.size / 8 * 8 {
    buffer[at] == SimulatedFile.byte_at(8 * first_word + at)
  }

  simd512.enable()
  var product = product_at(first_word)
  for i in 0..buffer.size / 8 {
    invariant product == product_at(first_word + i)
    invariant every at in 0..8 * i { buffer[at] == SimulatedFile.byte_at(8 * first_word + at) }

    buffer.store_le64(8 * i, mix(product))
    product = product +% multiplier
  }
}

// Both steps can be undone, so no two words of a file are alike.
fn word_at(index: Int) -> u64 { mix(product_at(index)) }

fn product_at(index: Int) -> u64 { u64(index + 1) *% multiplier }

fn mix(product: u64) -> u64 { product ^ (product >> 32) }
