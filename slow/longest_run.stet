// Edits one spot of the longest run again and again. It needs 20 GB, so it isn't in test/. Build it
// with `stet build slow/longest_run.stet -o tmp/longest_run`.
import pairseq { Pair, Sequence, max_input_size }

fn set_and_remove_a_barrier(edit sequence: Sequence<u8>) {
  sequence.add_barrier(1000)
  sequence.remove_barrier(1000)
  if sequence.count(Pair { left: 0, right: 0 }) != 1_073_741_823 { panic("the run is miscounted") }
}

fn main() {
  var sequence = Sequence<u8>.new(List.filled(max_input_size, u8('a')))

  // The first edit walks the run.
  set_and_remove_a_barrier(edit sequence)
  started = Clock.monotonic()
  var time = 0s
  for _ in 1..2000 {
    set_and_remove_a_barrier(edit sequence)
    time = Clock.monotonic() - started
    if time > 1s { panic("an edit of the longest run is too slow") }
  }

  Console.print("1,999 more barriers: {time.micros()} us")
}
