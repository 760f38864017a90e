// Helps the scripts time a call without depending on how fast or busy the machine is.
import random

const usual_tries = 30

// Times some work that's the same each time, and stops trying once it's been quick enough. Only the
// quickest try counts, which a busy machine doesn't affect. It gives up after a minute, so that
// work that's far too slow is soon reported.
pub fn least_time(
  quick_enough: Duration,
  work: fn() -> Int,
  tries: Size = usual_tries,
) -> Duration {
  first_started = Clock.monotonic()
  var least = 1h
  for _ in 0..tries {
    started = Clock.monotonic()
    if work() < 0 {
      panic("the answer is only read so that the work isn't skipped")
    }

    least = min(least, Clock.monotonic() - started)
    if least <= quick_enough or Clock.monotonic() - first_started > 1m { break }
  }

  least
}

// Panics unless a job can be done within its budget, and returns the time that it took.
pub fn check_time(
  job: Str,
  budget: Duration,
  work: fn() -> Int,
  tries: Size = usual_tries,
) -> ignorable Duration {
  time = least_time(budget, work, tries)
  if time > budget {
    panic("{job} is too slow: it took {time}, and may take {budget}")
  }

  time
}

// Does the same, and prints the time.
pub fn check_and_print_time(
  job: Str,
  budget: Duration,
  work: fn() -> Int,
  tries: Size = usual_tries,
) {
  Console.print("{job}: {check_time(job, budget, work, tries)}, and may take {budget}")
}

// The clock counts whole microseconds, so a fast machine could read 0 and allow no time at all.
pub fn time_to_sort(size: Size) -> Duration {
  var rng = random.new(size)
  max(least_time(0s, () => List.filled_by(size, at => (rng.below(size), at)).sorted()[0].1), 1us)
}
