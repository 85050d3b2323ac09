import ../carousel { Request, Scanner, SimulatedFile }
import ../tests/helpers/common { at }
import ./stopwatch { Stopwatch }

// Two jobs take turns on one core for three seconds. Returns when the second was first a laggard.
fn first_lag(visit_time: fn(Size, Int) -> Duration) -> Duration? {
  var scanner = Scanner.new(SimulatedFile.new(1 << 30)), standings = Standings.new(1s)
  jobs = List.filled_by(2, _ => scanner.join(Request { allowance: 1h }))
  var stopwatches = List.filled(2, Stopwatch.new(1s, at(0s))), now = 0s, block = 0
  while now < 3s {
    for turn, job in jobs {
      start = now
      now += visit_time(turn, block)
      lap = stopwatches[turn].add(at(start), at(now), true) else continue
      standing = standings.add_lap(scanner.traffic, job, lap)
      if turn == 1 and standing.is_slow and not standing.rivals.is_empty() { return now }
    }

    now += 100us  // For the core's other tasks. Reads take no time here.
    block += 1
  }

  none
}

test "a much slower job is found after the scanner's patience" {
  expect first_lag((turn, _) => if turn == 0 { 3us } else { 30us }) is some(time)
    and 900ms <= time <= 1100ms
}

test "a job that turns slow later is found a patience after that" {
  expect first_lag((turn, block) => if turn == 1 and block > 10_000 { 1ms } else { 3us })
      is some(time)
    and 1900ms <= time <= 2200ms
}

test "a hiccup doesn't make a job slow" {
  expect first_lag((turn, block) => if turn == 1 and block == 1000 { 500ms } else { 3us }) is none
}

test "uneven work doesn't make a job slow if the other job does it too" {
  gap = each(10, 1000, 5000)
  expect first_lag((_, block) => if block % gap == 5 { 400ms } else { 3us }) is none
}

test "a time that the clock can hardly measure doesn't make a job slow" {
  expect first_lag((turn, _) => turn * 1us) is none
}
