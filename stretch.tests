test "a stretch wraps around the end of the file" {
  (first, size, block) = (each(0..6), each(0..=6), each(0..6))
  stretch = Stretch.new(first, size, 6)
  expect stretch.has(block) == ((block - first).floor_mod(6) < size)
  expect not stretch.has(no_block)
}

test "a search finds what a plain loop does" (first: u8, size: u8, count: u8, step: u8) {
  stretch = Stretch.new(first, size, 256)
  blocks = List.filled_by(count, i => if i % 5 == 0 { no_block } else { i * step % 256 })
  expected = List.filled_by(count, i => i).filter(i => stretch.has(blocks[i]))

  var visited = List<Int>()
  _ = stretch.find(blocks, at => {
    visited.push(at)
    false
  })

  expect visited == expected
  expect stretch.find(blocks, at => at > 20) == expected.first_where(at => at > 20)
}
