// Stands for work that holds up its whole core. A test on a simulated clock provides its own.

pub port Core {
  compute_for(time: Duration)
}

data RealCore {}

RealCore is Core {
  fn compute_for(self, time: Duration) {
    end = Clock.monotonic() + time
    while Clock.monotonic() < end {}
  }
}

default Core = RealCore {}
