// Compares the jobs' paces, and finds those that stay much slower than an ordinary job.

import ../carousel { Job, Lane }
import ./pace { Pace }
import ./stopwatch { Lap }
import ../traffic { Traffic }

pub data Standing {
  rivals: List<Job> = [],  // Ordinary jobs that are much quicker, the quickest first.
  is_slow: Bool = false,
}

type Pacesetter { job: Job, pace: Pace, timed_at: MonotonicTime }

// A job is slow from when this comes to the scanner's patience until it has been worked off.
data Penalty { time: Duration = 0s, is_slow: Bool = false }

pub type Standings {
  pub readonly patience: Duration,

  // The quickest ordinary job of each scan, and of those that read alone.
  pacesetters: Map<Lane?, Pacesetter>,

  // A lap that's much slower than a pacesetter adds to a job's penalty, and any other takes from
  // it.
  penalties: Map<Job, Penalty>,
}

pub fn Standings.new(patience: Duration) -> Standings {
  Standings { patience, pacesetters: Map(), penalties: Map() }
}

pub fn Standings.add_lap(edit self, traffic: Traffic, job: Job, lap: Lap) -> Standing {
  claim every other: Job { other == job or (old self).knows(other) or not @knows(other) }

  // One that has long had no blocks makes room for another, unless that's the laggards' doing.
  @pacesetters.retain((_, other) => {
    is_current = lap.began - other.timed_at <= @patience or traffic.is_held_up(other.job.id)
    other.job != job and is_current
  })

  (pace, lane) = (lap.recent.pace(), traffic.lane_of(job.id))
  is_beaten =
    @pacesetters.get(lane) is some(other) and other.pace.nanos_per_block < pace.nanos_per_block
  if not traffic.is_thrifty(job.id) and not is_beaten {
    @pacesetters[lane] = Pacesetter { job, pace, timed_at: lap.ended }
  }

  // A penalty goes by single laps, so one hiccup can't fill it. Rivals go by many, so jobs that do
  // the same uneven work aren't each other's.
  others = @pacesetters.values()
    .filter(other => other.job != job)
    .sorted_by(other => other.pace.nanos_per_block)
  edit penalty = @penalties.get_or_insert(job, Penalty {})
  if others.any(other => lap.work.pace().is_much_slower_than(other.pace, traffic.disk_pace)) {
    penalty.time = min(penalty.time + lap.penalty(), @patience)
    if penalty.time == @patience { penalty.is_slow = true }
  } else {
    penalty.time -= lap.credit()
    if penalty.time <= 0s { penalty = Penalty {} }
  }

  rivals = others.filter(other => pace.is_much_slower_than(other.pace, traffic.disk_pace))
  Standing { rivals: rivals.map(rival => rival.job), is_slow: penalty.is_slow }
}

pub fn Standings.forget(edit self, job: Job) {
  claim every other: Job {
    (other != job and (old self).knows(other)) or not @knows(other)
  }

  @pacesetters.retain((_, other) => other.job != job)
  _ = @penalties.swap_remove(job)
}

pub spec fn Standings.knows(self, job: Job) -> Bool {
  @penalties.has(job) or any _, pacesetter in @pacesetters { pacesetter.job == job }
}
