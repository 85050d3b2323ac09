fn bytes_at(offset: Size, size: Size) -> List<u8> {
  var file = SimulatedFile.new(1 << 56), buffer = List.filled(size, u8(0))
  file.read(offset, edit buffer)
  buffer
}

test "a read gives the same bytes however it's aligned" {
  offset = each(0, 1 << 40, (1 << 56) - 40) + each(0..9)
  size = each(0..32)
  expect bytes_at(offset, size) == List.filled_by(size, at => SimulatedFile.byte_at(offset + at))
}

test "no two blocks are alike" {
  expect Set.of(List.filled_by(1000, block => bytes_at(8 * block, 8))).size == 1000
}

test "a long read gives the bytes that byte_at does" (start: Size, length: u16) {
  size = Int(length) % 1200
  offset = min(start, (1 << 56) - size)
  expect bytes_at(offset, size) == List.filled_by(size, at => SimulatedFile.byte_at(offset + at))
}

test "the file's contents never change from one version to the next" {
  expect bytes_at(0, 8).le64(0) == 0x9e37_79b9_e17d_05ac
  expect bytes_at(1 << 35, 8).le64(0) == 0x1d81_f5ce_62cb_89db
}
