// `ride`'s side of the rule for slow jobs. It times each visit, and has a slow job share its core.

part of riding

// A job that's free to go on may spend one turn on waking, and one on looking for a cancel.
const most_idle_turns = 3

// A slow job that gets its turn late may make up this much time.
const most_credit = 100ms

// What a job knows of its own speed.
type Pacer {
  stopwatch: Stopwatch,
  standing: Standing = Standing {},
  stalled: Job? = none,  // The quickest rival that got no block during this job's last visit.

  // When the other jobs could each have had as much of the core as this one.
  turn_at: MonotonicTime = MonotonicTime.distant_past(),
}

// Times a visit. Tasks get equal turns however long a turn is, so a slow job first lets the others
// on its core have their share.
fn Pacer.visit_in_turn<F: Source, E>(
  edit self,
  scans: port SharedScanner<F>,
  job: Job,
  block: Block,
  visit: fn(Block) fails E,
) fails E {
  if @stalled.take() is some(rival) and @standing.is_slow { @give_way(scans, rival) }

  counts = @standing.rivals.map(rival => scans.blocks_given(rival))
  start = Clock.monotonic()
  visit(block)
  end = Clock.monotonic()
  for at, rival in reverse @standing.rivals {
    if scans.blocks_given(rival) == counts[at] { @stalled = rival }
  }

  is_stall = @stalled is not none
  if @stopwatch.add(start, end, is_stall) is some(lap) {
    @standing = scans.end_lap(job, lap)

    // If its rival has finished, another quick job needs a turn to take that one's place.
    if @standing.is_slow { _ = tasks.sleep(0s) }
  }

  @turn_at = if is_stall and @standing.is_slow {
    max(@turn_at, start - most_credit) + (end - start) * scans.job_count()
  } else {
    end
  }
}

// Lets the core's other tasks run until it's this job's turn, or the rival gets no more blocks.
fn Pacer.give_way<F: Source>(edit self, scans: port SharedScanner<F>, rival: Job) {
  var idle_turns = 0
  while idle_turns < most_idle_turns and Clock.monotonic() <= @turn_at {
    count = scans.blocks_given(rival)
    if tasks.sleep(0s) is not :woke { break }
    idle_turns = if scans.blocks_given(rival) == count { idle_turns + 1 } else { 0 }
  }

  @turn_at = min(@turn_at, Clock.monotonic())
}

internal fn SharedScanner.end_lap(edit self, job: Job, lap: Lap) -> Standing {
  claim every other: Job { @scanner.is_unchanged(other, old @scanner) }
  claim @scanner.summary == old @scanner.summary

  standing = @standings.add_lap(@scanner.traffic, job, lap)
  is_slow_bottleneck = standing.is_slow and lap.was_bottleneck()
  @scanner.set_rating(job, Rating { pace: lap.recent.pace(), is_slow_bottleneck })
  standing
}

internal fn SharedScanner.patience(self) -> Duration { @standings.patience }

internal fn SharedScanner.job_count(self) -> Size { @owners.size }

internal fn SharedScanner.blocks_given(self, job: Job) -> Size? {
  (try @scanner.traffic.riders.get(job.id)).pass.seen
}
