// An amount of time that's used up in spells, as a job's allowance is by its waits.

pub type Limit = Duration where it >= 0s

// `spent` leaves out the spell that's under way, which began at `since`.
pub type Budget {
  pub readonly limit: Limit,
  pub readonly spent: Duration,
  pub readonly since: MonotonicTime?,
}

pub fn Budget.new(limit: Limit) -> Budget { Budget { limit, spent: 0s, since: none } }

// Begins a spell, unless one is under way.
pub fn Budget.start(edit self, now: MonotonicTime) {
  if @since is none { @since = now }
}

pub fn Budget.is_running(self) -> Bool { @since is not none }

pub fn Budget.stop(edit self, now: MonotonicTime) {
  @spent = @spent_by(now)
  @since = none
}

pub fn Budget.reset(edit self) { self = Budget.new(@limit) }

// This is negative if a spell ran over.
pub fn Budget.left(self, now: MonotonicTime) -> Duration { @limit - @spent_by(now) }

// Two cores can read the clock in one order and reach the scanner in the other, so `now` may be a
// little before the spell began. That mustn't give any time back.
fn Budget.spent_by(self, now: MonotonicTime) -> Duration {
  if @since is some(since) and now > since { @spent + (now - since) } else { @spent }
}
