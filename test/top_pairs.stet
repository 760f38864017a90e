// Times jobs that keep asking for the top few pairs, and checks their answers.
import pairseq { Pair, PairCount, Sequence, Symbol }

// Each job takes a fraction of a second, so this leaves room for a slow machine.
const time_limit = 10s

const phrase_size = 100_000

type Timer { job: Text, started: MonotonicTime }

fn Timer.new(job: Str) -> Timer { Timer { job, started: Clock.monotonic() } }

fn Timer.check(self) {
  if Clock.monotonic() - @started > time_limit { panic("asking for the top pairs has stalled") }
}

fn Timer.report(self) {
  Console.print("{@job}: {(Clock.monotonic() - @started).ms()} ms")
}

fn pair_count(left: Symbol, right: Symbol, count: Size) -> PairCount {
  PairCount { pair: Pair { left, right }, count }
}

type Fusing = everywhere | spot_by_spot

// The input is some runs of seven, whose pairs are the commonest, and then a long phrase twice.
// This passes over the runs' pairs, and fuses the next best for as long as it repeats.
fn pass_over(runs: Size, fusing: Fusing) -> Sequence<Int> {
  timer = Timer.new("passing over {runs}, fusing {fusing.name}")
  phrase = List.filled_by(phrase_size, at => at + 1)
  var sequence = Sequence<Int>.new(List.filled_by(7 * runs, at => -(at / 7)) + phrase + phrase)
  passed = List.filled_by(runs, run => pair_count(Symbol(run), Symbol(run), 3))

  var fusions = 0
  loop {
    timer.check()
    top = sequence.ranked(runs + 1)
    if top[..runs] != passed { panic("the runs' pairs should stay on top") }
    if top[runs].count < 2 { break }

    match fusing {
      :everywhere => sequence.fuse_all(top[runs].pair)
      :spot_by_spot => for start in sequence.occurrences(top[runs].pair) { sequence.fuse_at(start) }
    }

    fusions += 1
  }

  if fusions != phrase_size - 1 or sequence.size != 7 * runs + 2 {
    panic("each phrase should have become one piece")
  }

  if sequence.commonest() != passed[0] { panic("two zeros should be the commonest pair") }
  timer.report()
  sequence
}

// Fuses the pair of zeros that was passed over.
fn fuse_zeros(edit sequence: Sequence<Int>) {
  sequence.fuse_all(Pair { left: 0, right: 0 })
  pieces = sequence.pieces()
  if pieces.map(piece => Int(piece.end)) != [2, 4, 6, 7, 100_007, 200_007] {
    panic("the zeros should have fused from the left")
  }

  if sequence.ranked(10).map(top => Int(top.count)) != [1, 1, 1, 1] {
    panic("four pairs should each occur once")
  }

  if sequence.commonest() != pair_count(0, pieces[4].symbol, 1) {
    panic("the single zero and the phrase should be the commonest pair")
  }
}

// Asks for more pairs than are left, of the many that there once were.
fn ask_for_more_than_are_left() {
  var sequence = Sequence<Int>.new(List.filled_by(500_000, at => at))
  for position in 3..500_000 { sequence.add_barrier(position) }

  timer = Timer.new("asking for ten of two pairs")
  for _ in 0..10_000 {
    timer.check()
    if sequence.ranked(10) != [pair_count(0, 1, 1), pair_count(1, 2, 1)] {
      panic("two pairs should be left")
    }
  }

  timer.report()
}

fn main() {
  var sequence = pass_over(1, :everywhere)
  fuse_zeros(edit sequence)
  _ = pass_over(10, :everywhere)
  _ = pass_over(200, :everywhere)
  _ = pass_over(200, :spot_by_spot)
  ask_for_more_than_are_left()
}
