// A job gets just its range, with the file's bytes, and a range that isn't in the file is refused.

import carousel {
  BadRange, Block, Report, Request, Scanner, Settings, SimulatedFile, Summary, UnknownJob,
}
import cores
import sim
import tasks
import ../riding { ride, share }
import ./helpers/common { at, file_bytes, has_file_bytes, patient, sequential }
import ./helpers/rides { CoreScans, Scans, ride_range, ride_settings, scans_of }
import ./helpers/stepping { scanner_of }

test "blocks have the file's bytes, and the last may be short" {
  var scanner = Scanner.new(SimulatedFile.new(250), Settings { block_size: 100 })
  job = scanner.join(patient)
  for (offset, size) in [(0, 100), (100, 100), (200, 50)] {
    expect scanner.next(job, at(0s)) is :block(block)
      and block.offset == offset
      and block.bytes() == file_bytes(offset, size)
  }

  expect scanner.next(job, at(0s)) is :done(_)
}

test "an empty range or file is done at once" {
  block_count = each(0, 9)
  var scanner = scanner_of(block_count)
  job = scanner.join(Request { ..each(patient, sequential), first_block: block_count })
  expect scanner.next(job, at(0s)) is :done(Report { blocks: 0, .. }) and scanner.file.reads == []
}

test "a range that isn't in the file is refused" {
  var scanner = scanner_of(10)
  (first_block, end_block) = each((-1, 5), (6, 5), (0, 11), (11, 11))
  request = each(patient, sequential)
  expect scanner.join(Request { ..request, first_block, end_block }) fails BadRange {
    block_count: 10,
    ..,
  }

  expect scanner.summary.jobs == 0
}

test "a refusal says what was wrong" {
  var scanner = Scanner.new(SimulatedFile.new(1000), Settings { block_size: 100 })
  text = {
    _ = scanner.join(Request { ..patient, first_block: 6, end_block: 5 })
    "it joined"
  } catch failure {
    "{failure}"
  }

  expect text == "blocks 6..5 aren't a range within the file's 0..10"
  expect "{UnknownJob {}}" == "the job has already finished or left"
}

test "`ride` refuses a range that isn't in the file, and counts no job" {
  with Scans = scans_of(10, Settings { block_size: 100 }) {
    var visits = 0
    request = Request { ..patient, first_block: 6, end_block: 5 }
    expect ride(Scans, request, _ => { visits += 1 }) fails BadRange {
      first_block: 6,
      end_block: 5,
      block_count: 10,
    }

    expect visits == 0 and Scans.summary() == Summary {}
  }
}

test "a ride of an empty file visits nothing, and counts as a job" {
  with Scans = scans_of(0, Settings { block_size: 100 }) {
    var visits = 0
    expect ride(Scans, patient, _ => { visits += 1 }).blocks == 0
    expect visits == 0 and Scans.summary() == Summary { jobs: 1 }
  }
}

test "every job gets its range, in whatever order the tasks run" {
  simulate(only: [], () => {
    with Scans = scans_of(30) {
      tasks.each_index(4, i => {
        _ = ride_range(Request { allowance: i * 20ms, first_block: 5 * i }, 30, Sim.below(9) * 1ms)
      })
    }
  })
}

test "jobs on several cores get their ranges" {
  simulate(only: [], () => {
    with CoreScans = share(Scanner.new(SimulatedFile.new(80), ride_settings)) {
      trips = cores.map([0, 1, 2], _ => {
        var seen = List<Int>()
        _ = ride(CoreScans, patient, block => seen.push(block.number))
        seen.sorted()
      })

      expect trips.all(seen => seen == List.filled_by(20, number => number))
    }
  })
}

test "blocks that jobs keep have the file's bytes, though their cores trade buffers with the ring" {
  chosen = Settings { ..ride_settings, warms_buffers: each(false, true) }
  simulate(only: [], () => {
    with CoreScans = share(Scanner.new(SimulatedFile.new(4 * 80), chosen)) {
      _ = cores.map([1h, 1h, 0s, 0s], allowance => {
        var kept = List<Block>()
        _ = ride(CoreScans, Request { allowance }, block => {
          expect has_file_bytes(block, 4, 4 * 80)
          if block.number % 3 == 0 { kept.push(block) }
        })

        expect kept.all(block => has_file_bytes(block, 4, 4 * 80))
      })

      expect CoreScans.summary().blocks_delivered == 4 * 80
    }
  })
}

test "jobs on several cores get the file's bytes when all are isolated" {
  chosen = Settings { ..ride_settings, warms_buffers: each(false, true) }
  simulate(only: [], () => {
    with CoreScans = share(Scanner.new(SimulatedFile.new(4 * 40), chosen)) {
      reports = cores.map([1h, 1h, 0s], allowance => tasks.isolated(() => {
        ride(CoreScans, Request { allowance }, block => { expect has_file_bytes(block, 4, 4 * 40) })
      }))

      expect reports.all(report => report.blocks == 40)
    }
  })
}
