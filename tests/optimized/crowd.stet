// Runs the same jobs on 64 scanners and then all on one, and checks that they take about as long.
// They'd take up to 64 times as long if each went through all the other jobs of its scanner.

import carousel { Request, Scanner, Settings, SimulatedFile }
import runtime
import tasks
import ../../riding { SharedScanner }
import ../helpers/jobs { GaveUp }

shared port Scans = SharedScanner<SimulatedFile>

const settings = Settings { block_size: 1, ring_size: 4, patience: 1h }
const job_count = 32_000
const most_growth = 5

// What all the jobs of a crowd do.
type Habit = finishes | waits_for_one | gives_up | is_isolated

// Holds each job at its first block until all have one, so that there are as many tasks either way.
type Gate { arrived: Int = 0, opened: tasks.Notify }

shared port Start = Gate { arrive, is_open }

fn Gate.arrive(edit self) -> tasks.Notify {
  @arrived += 1
  if @arrived == job_count { @opened.wake_all() }
  @opened
}

fn Gate.is_open(self) -> Bool { @arrived >= job_count }

fn run_job(habit: Habit, is_first: Bool) {
  _ = riding.ride(Scans, Request { allowance: 1h }, _ => {
    _ = Start.arrive().wait_until(() => Start.is_open())
    if habit is :waits_for_one and is_first { _ = tasks.sleep(0s) }
    if habit is :gives_up { fail GaveUp {} }
  }) catch GaveUp(_) {}
}

fn run_crowd(habit: Habit, size: Size) {
  with Scans = riding.share(Scanner.new(SimulatedFile.new(2 * settings.ring_size), settings)) {
    tasks.each_index(size, i => if habit is :is_isolated {
      tasks.isolated(() => run_job(habit, i == 0))
    } else {
      run_job(habit, i == 0)
    })
  }
}

fn cpu_micros() -> Int {
  runtime.read(:cpu_micros) else panic("a native program knows its time")
}

// The best of three tries, since a busy machine can only make one slower.
fn time_jobs(habit: Habit, crowd_count: Size) -> Duration {
  times = List.filled_by(3, _ => {
    start = cpu_micros()
    with Start = Gate { opened: tasks.Notify.new() } {
      tasks.each_index(crowd_count, _ => run_crowd(habit, job_count / crowd_count))
    }

    (cpu_micros() - start) * 1us
  })

  times.min() else panic("there are tries")
}

fn main() {
  var has_grown = false
  for habit in Habit.all {
    (apart, together) = (time_jobs(habit, 64), time_jobs(habit, 1))
    Console.print("{habit}: {apart} in 64 crowds, and {together} in one")
    if together > most_growth * apart { has_grown = true }
  }

  if has_grown { panic("each job costs more in a larger crowd") }
}
