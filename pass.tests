fn trip(first: Size, end: Size, position: Size) -> List<Int> {
  var pass = Pass.new(first, end, position), blocks = List<Int>()
  while not pass.is_done() {
    blocks.push(pass.next())
    pass.advance()
  }

  blocks
}

test trip {
  0, 4, 0 => [0, 1, 2, 3]
  0, 4, 3 => [3, 0, 1, 2]
  2, 6, 4 => [4, 5, 2, 3]
  2, 6, 1 => [2, 3, 4, 5]
  2, 6, 6 => [2, 3, 4, 5]
  3, 3, 3 => []
}

test "a pass works at the far end of the largest file" {
  end = 1 << 56
  expect trip(end - 3, end, end - 1) == [end - 1, end - 3, end - 2]
}
