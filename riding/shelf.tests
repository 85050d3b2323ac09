import ../tests/helpers/common { WatchedFile }

fn buffer_with(block: Size) -> Buffer {
  var file = WatchedFile { byte_count: 100 }, buffer = Buffer.new()
  _ = buffer.fetch(edit file, block, 1, file.size())
  buffer
}

test "a unit gets back only its own buffers, and each of them once" {
  (mine, other) = (tasks.current_unit(), tasks.isolated(() => tasks.current_unit()))
  var shelf = Shelf.new()
  shelf.put(mine, buffer_with(1))
  shelf.put(other, buffer_with(2))
  expect shelf.take_for(mine).holds(1)
  expect shelf.take_for(mine).is_empty()
  expect shelf.take_for(other).holds(2)
}

test "only the newest 16 are kept" {
  unit = tasks.current_unit()
  var shelf = Shelf.new()
  for block in 0..40 { shelf.put(unit, buffer_with(block)) }
  for block in reverse 24..40 { expect shelf.take_for(unit).holds(block) }
  expect shelf.take_for(unit).is_empty()
}
