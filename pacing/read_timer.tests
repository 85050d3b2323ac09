import ../tests/helpers/common { at }

test "the disk's pace is that of its first read, and then the average of each lap alone" {
  var timer = ReadTimer.new(1s)
  expect timer.add_read(at(0s), at(9ms)) == Pace { nanos_per_block: 9_000_000 }
  expect timer.add_read(at(107ms), at(108ms)) is none
  expect timer.add_read(at(109ms), at(109ms)) == Pace { nanos_per_block: 500_000 }
}
