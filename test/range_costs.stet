// Checks `fuse_range` on a long input, and times it there against a short one. An argument sets
// the long input's size, which has to be a multiple of 4.
import pairseq { Piece, Sequence, Symbol }
import ./helpers { number_argument }
import ./timing { check_and_print_time, least_time }

const short_size = 64

// The same calls may take this many times as long in the long input. The logarithm alone makes that
// up to 10, and a scan of one bit for each item would make it thousands.
const allowance = 50

// A shorter time than this is too close to the clock's step to compare with.
const least_standard = 10us

fn started(input: [Int]) -> Sequence<Int> {
  Sequence<Int>.new(input) catch _ { panic("the input is short enough") }
}

fn counting(size: Size) -> Sequence<Int> { started(List.filled_by(size, at => at)) }

fn fuse(edit sequence: Sequence<Int>, start: Size, end: Size) -> ignorable Symbol {
  piece = sequence.fuse_range(start, end) catch _ { panic("a good stretch was refused") }
  if piece.start != start or piece.end != end { panic("the piece doesn't cover the stretch") }
  piece.symbol
}

// The whole input's symbol is nested as deep as the input is long.
fn fuse_whole_and_in_parts(size: Size) -> Int {
  var sequence = counting(size)
  if fuse(edit sequence, 0, size) != Symbol(2 * size - 2) or sequence.size != 1 {
    panic("the whole input wasn't fused from the left")
  }

  if fuse(edit sequence, 1, 2) != Symbol(1) or sequence.size != size {
    panic("the whole input wasn't split again")
  }

  sequence = counting(size)
  for start in 0..size by 4 { fuse(edit sequence, start, start + 3) }
  last = Piece { symbol: Symbol(size + size / 2 - 1), start: size - 4, end: size - 1 }
  if sequence.piece_at(size - 4) != last or sequence.size != size / 2 {
    panic("the short stretches weren't fused")
  }

  sequence.size
}

// A million items may take five seconds.
fn time_long_input(size: Size) {
  check_and_print_time("{size} items", 5us * size, () => fuse_whole_and_in_parts(size), tries: 10)
}

// In each of these, a call makes the same number of splits and fusions whatever the input's size.
type Job = in_the_middle | in_a_run | already_one_piece | end_of_a_long_piece | far_barrier

fn Job.prepare(self, size: Size) -> Sequence<Int> {
  var sequence = if self is :in_a_run { started(List.filled(size, 0)) } else { counting(size) }
  match self {
    :in_the_middle | :in_a_run => {}
    :already_one_piece | :end_of_a_long_piece => fuse(edit sequence, 0, size)
    :far_barrier => sequence.add_barrier(size - 1) catch _ { panic("no piece is fused") }
  }

  sequence
}

fn Job.run(self, edit sequence: Sequence<Int>) -> Int {
  size = sequence.input_size()
  for step in 0..1000 {
    shift = step % 3
    match self {
      :in_the_middle | :in_a_run => fuse(edit sequence, size / 2 + shift, size / 2 + shift + 4)
      :already_one_piece => fuse(edit sequence, 0, size)
      :end_of_a_long_piece => fuse(edit sequence, 0, size - shift)
      :far_barrier => {
        _ = sequence.fuse_range(shift, size) catch _ { continue }
        panic("a barrier was crossed")
      }
    }
  }

  sequence.size
}

fn Job.compare(self, size: Size) {
  var short = @prepare(short_size), long = @prepare(size)
  budget = max(least_time(0s, () => @run(edit short)), least_standard) * allowance
  check_and_print_time(@name, budget, () => @run(edit long))
}

fn main() {
  size = number_argument(usual: 1_000_000)

  time_long_input(size)
  for job in Job.all { job.compare(size) }
}
