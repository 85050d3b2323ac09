// Times the scanner: first on a huge file, and then on tiny blocks, where only its own work shows.

import carousel { Request, Scanner, Settings, SimulatedFile, Summary }
import cores
import tasks
import ../file { Source }
import ../riding { SharedScanner }

shared port TaskScans = SharedScanner<SimulatedFile>
locked port CoreScans = SharedScanner<SimulatedFile>

const request = Request { allowance: 1h }

fn scanner_of(block_count: Size, block_size: Size) -> Scanner<SimulatedFile> {
  Scanner.new(SimulatedFile.new(block_count * block_size), Settings { block_size, patience: 1h })
}

// The last job gets one turn in `slowdown`, so with more than 1 the others keep being told to wait.
fn in_turn(job_count: Size, block_count: Size, block_size: Size, slowdown: Size = 1) -> Summary {
  var scanner = scanner_of(block_count, block_size)
  jobs = List.filled_by(job_count, _ => scanner.join(request))
  var is_done = List.filled(job_count, false), running = job_count, round = 0
  now = Clock.monotonic()
  while running > 0 {
    for i, job in jobs {
      if is_done[i] or (i == job_count - 1 and round % slowdown != 0) { continue }
      if scanner.next(job, now) is :done(_) {
        is_done[i] = true
        running -= 1
      }
    }

    round += 1
  }

  scanner.summary
}

// The plain way: each job reads the whole file for itself.
fn unshared(job_count: Size, block_count: Size, block_size: Size) -> Summary {
  var source = SimulatedFile.new(block_count * block_size), buffer = List.filled(block_size, u8(0))
  for _ in 0..job_count {
    for block in 0..block_count {
      source.read(block * block_size, edit buffer)
      if buffer[0] != SimulatedFile.byte_at(block * block_size) { panic("a read went wrong") }
    }
  }

  reads = job_count * block_count
  Summary { jobs: job_count, blocks_delivered: reads, disk_reads: reads }
}

fn as_tasks(job_count: Size, block_count: Size, block_size: Size) -> Summary {
  with TaskScans = riding.share(scanner_of(block_count, block_size)) {
    tasks.each_index(job_count, _ => {
      _ = riding.ride(TaskScans, request, _ => {})
    })

    TaskScans.summary()
  }
}

fn on_cores(job_count: Size, block_count: Size, block_size: Size) -> Summary {
  with CoreScans = riding.share(scanner_of(block_count, block_size)) {
    _ = cores.map(List.filled(job_count, request), each => riding.ride(CoreScans, each, _ => {}))
    CoreScans.summary()
  }
}

fn measure<E>(name: Str, run: fn() -> Summary fails E) fails E {
  start = Clock.monotonic()
  summary = run()
  time = Clock.monotonic() - start
  Console.print(
    "{name.pad_end(40)} {time.ms().with_commas().pad_start(6)} ms"
      + " {"{1000 * time.micros() / summary.blocks_delivered}".pad_start(6)} ns a block"
      + " {summary.disk_reads.with_commas().pad_start(11)} reads"
  )
}

fn main() {
  measure("64 GiB, 10 jobs, unshared", () => unshared(10, 1 << 20, 64 << 10))
  measure("64 GiB, 10 jobs in turn", () => in_turn(10, 1 << 20, 64 << 10))
  measure("64 GiB, 10 tasks", () => as_tasks(10, 1 << 20, 64 << 10))
  measure("64 GiB, 4 cores", () => on_cores(4, 1 << 20, 64 << 10))
  for job_count in [10, 1000, 10_000] {
    blocks = 10_000_000 / job_count
    measure("8-byte blocks, {job_count} jobs in turn", () => in_turn(job_count, blocks, 8))
    measure("8-byte blocks, {job_count} jobs, one slow", () => in_turn(job_count, blocks, 8, 2))
    measure("8-byte blocks, {job_count} tasks", () => as_tasks(job_count, blocks, 8))
  }
}
