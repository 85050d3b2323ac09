import ./tests/helpers/common { ReadError, WatchedFile, file_bytes }

test "a block is read once, however often it's fetched" {
  var file = WatchedFile { byte_count: 25 }, buffer = Buffer.new()
  for _ in 0..3 {
    expect buffer.fetch(edit file, 1, 10, file.size()).bytes() == file_bytes(10, 10)
  }

  expect file.reads == [10]
}

test "the last block is short, and the one after it isn't" {
  var file = WatchedFile { byte_count: 25 }, buffer = Buffer.new()
  expect buffer.fetch(edit file, 2, 10, file.size()).bytes() == file_bytes(20, 5)
  expect buffer.fetch(edit file, 0, 10, file.size()).bytes() == file_bytes(0, 10)
}

test "a block that's kept doesn't change when its buffer is reused" {
  var file = WatchedFile { byte_count: 25 }, buffer = Buffer.new()
  kept = buffer.fetch(edit file, 0, 10, file.size())
  expect buffer.fetch(edit file, 1, 10, file.size()).bytes() == file_bytes(10, 10)
  expect kept.bytes() == file_bytes(0, 10)
}

test "what a failed read left behind is never handed out" {
  var file = WatchedFile { byte_count: 25 }, buffer = Buffer.new()
  _ = buffer.fetch(edit file, 0, 10, file.size())
  file.is_broken = true
  expect buffer.fetch(edit file, 1, 10, file.size()) fails ReadError { offset: 10 }
  file.is_broken = false
  number = each(0, 1)
  expect buffer.fetch(edit file, number, 10, file.size()).bytes() == file_bytes(10 * number, 10)
}

test "warming a buffer empties it, and leaves a block that's kept alone" {
  var file = WatchedFile { byte_count: 200 }, buffer = Buffer.new()
  kept = buffer.fetch(edit file, 0, 200, file.size())
  buffer.warm()
  expect kept.bytes() == file_bytes(0, 200)
  expect buffer.fetch(edit file, 0, 200, file.size()).bytes() == file_bytes(0, 200)
}
