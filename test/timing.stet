// Helps the scripts time a call without depending on how fast or busy the machine is.
import random

// Times some work that's the same each time, and stops trying once it's been quick enough. Only the
// quickest try counts, which a busy machine doesn't affect. It gives up after a minute, so that
// work that's far too slow is soon reported.
pub fn least_time(quick_enough: Duration, work: fn() -> Int, tries: Size = 30) -> Duration {
  first_started = Clock.monotonic()
  var least = 1h
  for _ in 0..tries {
    started = Clock.monotonic()
    if work() < 0 {
      panic("the answer is only read so that the work isn't skipped")
    }

    least = min(least, Clock.monotonic() - started)
    if least <= quick_enough or Clock.monotonic() - first_started > 1m { break }
  }

  least
}

// The clock counts whole microseconds, so a fast machine could read 0 and allow no time at all.
pub fn time_to_sort(size: Size) -> Duration {
  var rng = random.new(size)
  max(least_time(0s, () => List.filled_by(size, at => (rng.below(size), at)).sorted()[0].1), 1us)
}
