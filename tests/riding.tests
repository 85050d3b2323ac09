import carousel { BadRange, Block, Request, Scanner, Settings, SimulatedFile, Summary }
import cores
import sim
import tasks
import ../riding { Canceled, ride, share }
import ./helpers/common { ReadError, WatchedFile, file_bytes, patient }
import ./helpers/rides { CoreScans, Scans, ride_range, ride_settings, scans_of }

data Broken {}

test "jobs that start at different times share all that's left of the pass" {
  sim.set_max_delay(0ms)
  with Scans = scans_of(200) {
    tasks.each_index(10, i => {
      _ = tasks.sleep(i * 10ms)
      _ = ride_range(patient, 200, 1ms)
    })

    // The last job joins just as block 90 is due, so it has missed 89 blocks or 90.
    expect Scans.summary().blocks_delivered == 2000 and 289 <= Scans.summary().disk_reads <= 290
  }
}

test "jobs that start together share every read, even if they never wait for anything else" {
  sim.set_max_delay(0ms)
  with Scans = scans_of(50) {
    tasks.each_index(10, _ => {
      _ = ride(Scans, patient, _ => {})
    })

    expect Scans.summary().blocks_delivered == 500 and Scans.summary().disk_reads == 50
  }
}

test "two speeds cost two passes, and the fast jobs lose only the scanner's patience" {
  sim.set_max_delay(0ms)
  fast_count = each(1, 5, 9)
  with Scans = scans_of(200) {
    reports =
      tasks.map_index(10, i => ride_range(patient, 200, if i < fast_count { 1ms } else { 10ms }))
    expect reports.all(report => report.held_back <= 100ms)
    expect Scans.summary().laggards_moved == 10 - fast_count and Scans.summary().disk_reads <= 400
  }
}

test "each job's time is its own work and at most its allowance" {
  sim.set_max_delay(0ms)
  allowance = each(0s, 7ms, 150ms)
  with Scans = scans_of(100) {
    tasks.each_index(6, i => {
      start = Clock.monotonic()
      pace = (1 + i * i) * 1ms
      report = ride_range(Request { allowance, first_block: 10 * (i % 3) }, 100, pace)
      expect Clock.monotonic() - start == report.blocks * pace + report.held_back
      expect report.held_back <= allowance
    })
  }
}

test "every job gets its range, in whatever order the tasks run" {
  simulate(only: [], () => {
    with Scans = scans_of(30) {
      tasks.each_index(4, i => {
        _ = ride_range(Request { allowance: i * 20ms, first_block: 5 * i }, 30, Sim.below(9) * 1ms)
      })
    }
  })
}

test "jobs on several cores get their ranges" {
  simulate(only: [], () => {
    with CoreScans = share(Scanner.new(SimulatedFile.new(80), ride_settings)) {
      trips = cores.map([0, 1, 2], _ => {
        var seen = List<Int>()
        _ = ride(CoreScans, patient, block => seen.push(block.number))
        seen.sorted()
      })

      expect trips.all(seen => seen == List.filled_by(20, number => number))
    }
  })
}

test "blocks that jobs keep have the file's bytes, though their cores trade buffers with the ring" {
  chosen = Settings { ..ride_settings, warms_buffers: each(false, true) }
  simulate(only: [], () => {
    with CoreScans = share(Scanner.new(SimulatedFile.new(4 * 80), chosen)) {
      _ = cores.map([1h, 1h, 0s, 0s], allowance => {
        var kept = List<Block>()
        _ = ride(CoreScans, Request { allowance }, block => {
          expect block.bytes() == file_bytes(block.offset, 4)
          if block.number % 3 == 0 { kept.push(block) }
        })

        expect kept.all(block => block.bytes() == file_bytes(block.offset, 4))
      })

      expect CoreScans.summary().blocks_delivered == 4 * 80
    }
  })
}

test "a job that fails leaves, and holds nobody up" {
  sim.set_max_delay(0ms)
  with Scans = scans_of(50) {
    _ = tasks.all(
      () => {
        expect ride(Scans, patient, _ => {
          _ = tasks.sleep(20ms)
          fail Broken {}
        }) fails Broken {}
      },
      () => { expect ride_range(patient, 50, 0ms).held_back == 20ms },
    )
  }
}

test "a failed read fails the job that made it" {
  with Scans = share(Scanner.new(WatchedFile { byte_count: 40, fails_every: 3 }, ride_settings)) {
    expect ride(Scans, patient, _ => {}) fails ReadError { offset: 8 }
    expect ride_range(Request { allowance: 1h, end_block: 2 }, 10, 0ms).held_back == 0s
  }
}

test "a job that's canceled fails, and holds nobody up" {
  sim.set_max_delay(0ms)
  with Scans = scans_of(50) {
    _ = tasks.within(5ms, () => {
      expect ride(Scans, patient, _ => { _ = tasks.sleep(1ms) }) fails Canceled {}
    })

    expect ride_range(patient, 50, 0ms).held_back == 0s
  }
}

// Runs a job whose task panics when it has held its first block for 20ms.
fn run_and_panic() {
  sim.allow_panics(1)
  expect tasks.isolated(() => ride(Scans, patient, _ => {
    _ = tasks.sleep(20ms)
    panic("a bug in a report")
  })) fails tasks.StopReport { .. }
}

test "a job whose task panics holds nobody up after that" {
  sim.set_max_delay(0ms)
  with Scans = scans_of(50) {
    (_, survivor) = tasks.all(() => run_and_panic(), () => ride_range(patient, 50, 0ms))
    expect survivor.held_back == 20ms and Scans.summary().laggards_moved == 0
  }
}

test "a job whose task panics is removed, even if nobody is waiting for it" {
  sim.set_max_delay(0ms)
  request = Request { allowance: each(0s, 1h) }
  with Scans = scans_of(50) {
    (_, survivor) = tasks.all(() => run_and_panic(), () => ride_range(request, 50, 10ms))
    expect survivor.held_back == 0s and Scans.summary().laggards_moved == 0
  }
}

test "a job that's stuck behind another waits only for its allowance's whole milliseconds" {
  sim.set_max_delay(0ms)
  (allowance, waited) = each((1us, 0ms), (999us, 0ms), (1ms, 1ms), (1999us, 1ms), (30ms, 30ms))
  with Scans = scans_of(50) {
    (_, leader) =
      tasks.all(() => ride_range(patient, 50, 1s), () => ride_range(Request { allowance }, 50, 0ms))
    expect leader.held_back == waited
  }
}

test "jobs on several cores get the file's bytes when all are isolated" {
  chosen = Settings { ..ride_settings, warms_buffers: each(false, true) }
  simulate(only: [], () => {
    with CoreScans = share(Scanner.new(SimulatedFile.new(4 * 40), chosen)) {
      reports = cores.map([1h, 1h, 0s], allowance => tasks.isolated(() => {
        ride(CoreScans, Request { allowance }, block => {
          expect block.bytes() == file_bytes(4 * block.number, 4)
        })
      }))

      expect reports.all(report => report.blocks == 40)
    }
  })
}

test "a job that was left on the scanner before it was shared holds nobody up" {
  sim.set_max_delay(0ms)
  var scanner = Scanner.new(WatchedFile { byte_count: 4 * 50 }, ride_settings)
  _ = scanner.join(patient)
  with Scans = share(scanner) {
    expect ride_range(patient, 50, 0ms).held_back == 0s and Scans.summary().laggards_moved == 0
  }
}

test "thrifty jobs of mixed speeds share one pass, as tasks or on several cores" {
  sim.set_max_delay(0ms)
  (on_cores, gap) = (each(false, true), each(0ms, 16ms))
  chosen = Settings { ..ride_settings, ring_size: 16 }
  with CoreScans = share(Scanner.new(SimulatedFile.new(4 * 10_000), chosen)) {
    turns = [0, 1, 2, 3]
    trips = if on_cores {
      cores.map(turns, turn => run_thrifty(turn * gap, (1 + turn) * 1ms))
    } else {
      tasks.map(turns, turn => run_thrifty(turn * gap, (1 + turn) * 1ms))
    }

    expect trips.all(seen => seen.sorted() == List.filled_by(1000, number => number))
    expect CoreScans.summary().laggards_moved == 0 and CoreScans.summary().disk_reads <= 1100
  }
}

// Returns the blocks that the job got.
fn run_thrifty(delay: Duration, pace: Duration) -> List<Int> {
  _ = tasks.sleep(delay)
  var seen = List<Int>()
  _ = ride(CoreScans, Request { allowance: 1h, end_block: 1000, is_thrifty: true }, block => {
    seen.push(block.number)
    _ = tasks.sleep(pace)
  })

  seen
}

test "a thrifty job that's stuck behind another waits for its allowance, and then runs out" {
  sim.set_max_delay(0ms)
  (allowance, waited) = each((0s, 0ms), (999us, 0ms), (1999us, 1ms), (5s, 5s))
  with Scans = scans_of(50) {
    request = Request { allowance, is_thrifty: true }
    (_, leader) = tasks.all(() => ride_range(patient, 50, 1m), () => ride_range(request, 50, 0ms))
    expect leader.held_back == waited and Scans.summary().ran_out == 1
  }
}

test "sequential jobs get their bytes in order, in whatever order the tasks or cores run" {
  on_cores = each(false, true)
  simulate(only: [], () => {
    with CoreScans = share(Scanner.new(SimulatedFile.new(4 * 30), ride_settings)) {
      requests = [
        patient,
        Request { ..patient, is_sequential: true },
        Request { ..patient, first_block: 5, is_thrifty: true, is_sequential: true },
        Request { allowance: 0s, first_block: 10, is_sequential: true },
      ]

      _ = if on_cores { cores.map(requests, check_order) } else { tasks.map(requests, check_order) }
    }
  })
}

// A sequential job joins once the others are under way.
fn check_order(request: Request) {
  if request.is_sequential { _ = tasks.sleep(12ms) }
  var bytes = List<u8>()
  _ = ride(CoreScans, request, block => {
    bytes.extend(block.bytes())
    _ = tasks.sleep(1ms)
  })

  offset = 4 * request.first_block
  if request.is_sequential { expect bytes == file_bytes(offset, 4 * 30 - offset) }
}

test "a job that sleeps gives up on a scan just when that has stood still for the patience" {
  sim.set_max_delay(0ms)
  last_block = each(30, 130, 250)
  with Scans = scans_of(500) {
    (_, waiter) = tasks.all(
      () => ride(Scans, patient, block => {
        _ = tasks.sleep(if block.number == last_block { 1m } else { 1ms })
      }),
      () => {
        _ = tasks.sleep(10ms)
        tasks.within(1h, () => ride_range(Request { ..patient, first_block: 490 }, 500, 0ms))
      },
    )

    expect waiter is :whole(report)
      and 10ms + report.held_back == last_block * 1ms + ride_settings.patience
  }
}

test "a job that's woken doesn't seem to its caller to have been interrupted" {
  sim.set_max_delay(0ms)
  with Scans = scans_of(20) {
    (_, leader) = tasks.all(
      () => ride_range(patient, 20, 1ms),
      () => tasks.within(1h, () => ride_range(patient, 20, 0ms)),
    )
    expect leader is :whole(report) and report.held_back > 0s
  }
}

test "a job that sleeps until it's a leader starts the laggard's patience at once" {
  sim.set_max_delay(0ms)
  plans = [
    (patient, 1m),
    (Request { ..patient, end_block: 8 }, 1ms),
    (Request { ..patient, first_block: 8 }, 0ms),
  ]
  with Scans = scans_of(50) {
    reports = tasks.map(plans, ((request, pace)) => ride_range(request, 50, pace))
    expect reports[2].held_back == 7ms + ride_settings.patience
  }
}

expect "{Canceled {}}" == "the job was canceled before it finished"

test "`ride` refuses a range that isn't in the file, and counts no job" {
  with Scans = share(Scanner.new(WatchedFile { byte_count: 1000 }, Settings { block_size: 100 })) {
    var visits = 0
    request = Request { ..patient, first_block: 6, end_block: 5 }
    expect ride(Scans, request, _ => { visits += 1 }) fails BadRange {
      first_block: 6,
      end_block: 5,
      block_count: 10,
    }

    expect visits == 0 and Scans.summary() == Summary {}
  }
}

test "a ride of an empty file visits nothing, and counts as a job" {
  with Scans = share(Scanner.new(WatchedFile { byte_count: 0 }, Settings { block_size: 100 })) {
    var visits = 0
    expect ride(Scans, patient, _ => { visits += 1 }).blocks == 0
    expect visits == 0 and Scans.summary() == Summary { jobs: 1 }
  }
}

// The blocks that a job got, and the offset of the read that then failed.
data Trip { blocks: List<Int> = [], failed_at: Size? = none }

fn ride_until_failure() -> Trip {
  var trip = Trip {}
  _ = ride(Scans, patient, block => trip.blocks.push(block.number)) catch ReadError(failure) {
    trip.failed_at = failure.offset
  }

  trip
}

test "one failed read fails just one of the jobs that ride together" {
  file = WatchedFile { byte_count: 10_000, fails_at: [51] }
  with Scans = share(Scanner.new(file, Settings { block_size: 100 })) {
    trips = tasks.map_index(3, _ => ride_until_failure())
    whole = Trip { blocks: List.filled_by(100, number => number) }
    cut_short = Trip { blocks: List.filled_by(50, number => number), failed_at: 5000 }
    expect trips.sorted_by(trip => trip.blocks.size) == [cut_short, whole, whole]
    expect Scans.summary() == Summary { jobs: 3, blocks_delivered: 250, disk_reads: 100 }
  }
}

test "a job that calls `ride` in its own visit is a laggard to the inner job" {
  sim.set_max_delay(0ms)
  with Scans =
      share(Scanner.new(WatchedFile { byte_count: 10_000 }, Settings { block_size: 100 })) {
    var outer = List<Int>(), inner = List<Int>()
    _ = ride(Scans, patient, block => {
      outer.push(block.number)
      if block.number == 0 {
        expect ride(Scans, patient, other => inner.push(other.number)).held_back == 1s
      }
    })

    expect outer == List.filled_by(100, number => number) and inner == outer
    expect Scans.summary().laggards_moved == 1 and Scans.summary().disk_reads == 199
  }
}
