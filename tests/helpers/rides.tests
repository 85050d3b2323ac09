// For tests that run jobs under `ride`, on the simulated clock.

import carousel { Report, Request, Scanner, Settings, SimulatedFile }
import tasks
import ../../riding { SharedScanner, ride, share }
import ./common { WatchedFile, has_file_bytes }

pub shared port Scans = SharedScanner<WatchedFile>
pub locked port CoreScans = SharedScanner<SimulatedFile>

pub const ride_settings = Settings { block_size: 4, ring_size: 8, patience: 100ms }

pub fn scans_of(
  block_count: Size,
  settings: Settings = ride_settings,
  fails_every: Size? = none,
) -> SharedScanner<WatchedFile> {
  file = WatchedFile { byte_count: block_count * settings.block_size, fails_every }
  share(Scanner.new(file, settings))
}

// Runs a job that takes `pace` for each block, and checks that it got exactly its range.
pub fn ride_range(request: Request, block_count: Size, pace: Duration) -> Report {
  var seen = List<Int>()
  report = ride(Scans, request, block => {
    expect has_file_bytes(block, 4, 4 * block_count)
    seen.push(block.number)
    _ = tasks.sleep(pace)
  })

  first = request.first_block
  expect seen.sorted()
    == List.filled_by((request.end_block else block_count) - first, i => first + i)
  report
}
