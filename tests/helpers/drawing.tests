// Draws the ranges, jobs and calls of the random tests.

import carousel { Request }
import random

// For a test that takes ranges as parameters, so that they shrink. The edges come in either order.
pub const small_block_count = 12
pub type Edge = Int where 0 <= it <= small_block_count
pub data Edges { one: Edge = 0, other: Edge = small_block_count }

pub fn Edges.first(self) -> Int { min(@one, @other) }

pub fn Edges.end(self) -> Int { max(@one, @other) }

// How many ranges in 100 are the whole file, and how many are three blocks at most. The rest are
// between any two points.
pub data Ranges { whole: Size = 0, short: Size = 0 }

// Returns an ordinary job's request.
pub fn Ranges.draw(self, edit rng: random.Rng, block_count: Size, allowance: Duration) -> Request {
  (a, b) = (rng.below(block_count + 1), rng.below(block_count + 1))
  choice = rng.below(100)
  (first_block, end_block) = if choice < @whole {
    (0, block_count)
  } else if choice < @whole + @short {
    (a, min(a + 3, block_count))
  } else {
    (min(a, b), max(a, b))
  }

  Request { allowance, first_block, end_block }
}

// Which kinds of job a random run has. Only the last two have sequential ones.
pub type Kinds = ordinary | mixed | thrifty | mixed_some_sequential | thrifty_some_sequential

// Makes the request thrifty, sequential, both or neither.
pub fn Kinds.draw(self, edit rng: random.Rng, request: Request) -> Request {
  is_thrifty = match self {
    :ordinary => false
    :mixed | :mixed_some_sequential => rng.below(2) == 0
    :thrifty | :thrifty_some_sequential => true
  }

  is_sequential = self is :mixed_some_sequential | :thrifty_some_sequential and rng.below(2) == 0
  Request { ..request, is_thrifty, is_sequential }
}

// The next thing that a random run does. A job is given by its place, the oldest first.
pub type Action = join(Request) | leave(Size) | pause(Duration) | ask(Size)

// How many actions in 100 are joins, and how many are pauses. One is a leave, and the rest ask.
pub data Odds {
  joins: Size,
  pauses: Size,
  pauses_when_full: Bool = false,  // Whether a join that there's no room for pauses, or asks.
  older_leave_more: Bool = false,
}

pub data Driver {
  block_count: Size,
  max_jobs: Size,
  kinds: Kinds,
  ranges: Ranges,
  allowances: [Duration; 5],
  odds: Odds,
}

pub fn Driver.draw(self, edit rng: random.Rng, job_count: Size) -> Action {
  Odds { joins, pauses, pauses_when_full, older_leave_more } = @odds
  choice = rng.below(100)
  if job_count == 0 or (choice < joins and job_count < @max_jobs) {
    allowance = @allowances[rng.below(@allowances.size)]
    request = @ranges.draw(edit rng, @block_count, allowance)
    return :join(@kinds.draw(edit rng, request))
  }

  if joins < choice <= joins + pauses or (choice < joins and pauses_when_full) {
    return :pause(rng.below(4) * 1ms)
  }

  // Older jobs are asked more often, so that some lead and some lag.
  any_job = rng.below(job_count)
  older_job = min(any_job, rng.below(job_count))
  if choice != joins { return :ask(older_job) }
  :leave(if older_leave_more { older_job } else { any_job })
}
