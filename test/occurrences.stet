// Finding a pair's occurrences has to take about as long as sorting that many, however many places
// the pair has left. An argument sets the number of drawn jobs.
import pairseq { Pair, Sequence }
import random
import ./helpers { number_argument }
import ./timing { check_time, time_to_sort }

// Finding them may take this many times as long as sorting `count + overhead` numbers.
const allowance = 20
const overhead = 100

fn time_finding(sequence: Sequence<Int>, pair: Pair) {
  count = sequence.count(pair)
  budget = time_to_sort(count + overhead) * allowance
  check_time("finding {count} occurrences", budget, () => sequence.occurrences(pair).size)
}

// Fusing `bc` in "abcd abcd … ab" takes away every `ab` but the last.
fn find_the_one_that_is_left() {
  var sequence = Sequence<Int>.new(List.filled_by(4_000_002, at => at % 4))
  sequence.fuse_all(Pair { left: 1, right: 2 })

  pair = Pair { left: 0, right: 1 }
  if sequence.occurrences(pair) != [4_000_000] { panic("only the last occurrence should be left") }
  time_finding(sequence, pair)
}

// The ways for a pair to lose an occurrence.
type Loss =
  | fence
  | fuse_it
  | fuse_before
  | fuse_after
  | split_it
  | fuse_everywhere
  | split_everywhere

// The input is one short phrase, which may be a run, over and over. A few stray items interrupt it.
fn drawn_sequence(edit rng: random.Rng) -> Sequence<Int> {
  phrase = List.filled_by(1 + rng.below(5), _ => rng.below(4))
  var input = phrase.repeat(1_000_000 / phrase.size)
  for _ in 0..rng.below(1 << rng.below(8)) { input[rng.below(input.size)] = rng.below(8) }

  var sequence = Sequence<Int>.new(input)
  for _ in 0..rng.below(2) { fuse_a_top_pair(edit sequence, edit rng) }
  sequence
}

fn fuse_a_top_pair(edit sequence: Sequence<Int>, edit rng: random.Rng) {
  if rng.choice(sequence.ranked(3)) is some(top) { sequence.fuse_all(top.pair) }
}

// Takes away most of a pair's occurrences, or of those of the pairs beside it.
fn lose(edit sequence: Sequence<Int>, pair: Pair, loss: Loss, edit rng: random.Rng) {
  if loss == :fuse_everywhere { return fuse_a_top_pair(edit sequence, edit rng) }
  if loss == :split_everywhere {
    sequence.split_all(if rng.below(2) == 0 { pair.left } else { pair.right })
    return
  }

  starts = sequence.occurrences(pair)
  for start in starts[min(1 + rng.below(1 << rng.below(10)), starts.size)..] {
    seam = sequence.piece_at(start)?.end else panic("an occurrence is inside the input")
    match loss {
      :fence => sequence.add_barrier(seam) catch _ {}
      :fuse_it => _ = sequence.fuse_at(start) catch _ {}
      :fuse_before => _ = sequence.fuse_at(start - 1) catch _ {}
      :fuse_after => _ = sequence.fuse_at(seam) catch _ {}
      else => _ = sequence.split_at(start) catch _ {}
    }
  }
}

fn run_job(seed: Int) {
  var rng = random.new(seed), once_common = Set<Pair>()
  var sequence = drawn_sequence(edit rng)
  for stretch in 0..3 {
    top = sequence.ranked(5).map(each => each.pair)
    once_common.extend(top)
    loss = Loss.all[if stretch == 0 { seed % Loss.all.size } else { rng.below(Loss.all.size) }]
    lose(edit sequence, top.first() else return, loss, edit rng)

    // Timing a pair that's still common would take long, and show little.
    for pair in once_common {
      if sequence.count(pair) <= 2000 { time_finding(sequence, pair) }
    }
  }
}

fn main() {
  jobs = number_argument(usual: 28)

  for seed in 0..jobs { run_job(seed) }
  find_the_one_that_is_left()
  Console.print("{jobs} jobs found their occurrences without scanning")
}
