import ../tests/helpers/common { at }

test "a job is a bottleneck if it works for half of the time, or always keeps a rival from its core" {
  (time, stalls, is_bottleneck) = each((49ms, 99, false), (50ms, 0, true), (1ms, 100, true))
  lap = Lap {
    length: 100ms,
    began: at(0s),
    ended: at(100ms),
    work: Work { time, blocks: 100 },
    stalls,
  }

  expect lap.was_bottleneck() == is_bottleneck
}

test "a lap is a tenth of the patience, from 1 ms to 100 ms" {
  (patience, length) = each((0s, 1ms), (200ms, 20ms), (forever, 100ms))
  var stopwatch = Stopwatch.new(patience, at(0s))
  expect stopwatch.add(at(0s), at(0s), false) is not none
  expect stopwatch.add(at(0s), at(length - 1us), false) is none
  expect stopwatch.add(at(length - 1us), at(length), false)?.work
    == Work { time: length, blocks: 2 }
}
