// Times the package on large inputs, and checks its answers. An argument sets their size.
import pairseq { Pair, Sequence, Symbol }
import random
import ./helpers { number_argument, recount }

// Returns made-up words, of which a few are much commoner than the rest.
fn prose(size: Size) -> List<u8> {
  var rng = random.new(1), text = List<u8>()
  words =
    List.filled_by(1 << 14, _ => List.filled_by(2 + rng.below(8), _ => u8(97 + rng.below(26))))
  while text.size < size {
    text.extend(words[rng.below(2 << rng.below(14))])
    text.push(' ')
  }

  text.truncate(size)
  text
}

// Has as many different pairs as bytes allow, and little to fuse.
fn noise(size: Size) -> List<u8> {
  var rng = random.new(2)
  List.filled_by(size, _ => u8(rng.below(256)))
}

fn long_run(size: Size) -> List<u8> { List.filled(size, u8('a')) }

// Fuses until no pair repeats, and then splits it all back.
fn time_round_trip(name: Str, input: [u8]) {
  started = Clock.monotonic()
  var sequence = Sequence<u8>.new(input)
  indexed = Clock.monotonic()

  ranked = sequence.ranked(input.size)
  if ranked != recount(sequence) { panic("indexing miscounted") }

  ranked_at = Clock.monotonic()
  var rules = List<Symbol>()
  while sequence.commonest() is some(top) and top.count > 1 {
    rules.push(sequence.fuse_all(top.pair) else panic("the commonest pair occurs"))
  }

  fused = Clock.monotonic()
  size = sequence.size
  if sequence.pieces().flat_map(piece => sequence.expand(piece.symbol)) != input {
    panic("the symbols don't stand for the input")
  }

  if sequence.ranked(size) != recount(sequence) { panic("fusing miscounted") }

  checked = Clock.monotonic()
  for symbol in reverse rules { sequence.split_all(symbol) }
  split = Clock.monotonic()
  if sequence.ranked(input.size) != ranked { panic("splitting didn't restore the counts") }

  Console.print(
    "{name}: {rules.size} rules leave {size} pieces. Indexed in "
      + "{(indexed - started).ms()} ms, fused in {(fused - ranked_at).ms()} ms, "
      + "split in {(split - checked).ms()} ms"
  )
}

// Edits the middle of one long run, which would take hours if an edit had to walk the run.
fn time_edits_in_a_run(size: Size) {
  var sequence = Sequence<u8>.new(long_run(size)), rng = random.new(3)
  twins = Pair { left: 0, right: 0 }
  started = Clock.monotonic()
  for _ in 0..size / 4 {
    at = rng.below(size - 1)
    sequence.add_barrier(at)
    if sequence.count(twins) != at / 2 + (size - at) / 2 { panic("a barrier miscounted") }
    sequence.remove_barrier(at)

    sequence.fuse_at(at)
    if sequence.count(twins) != at / 2 + (size - at - 2) / 2 { panic("a fusion miscounted") }
    sequence.split_at(at)
  }

  Console.print("{size} edits in one run: {(Clock.monotonic() - started).ms()} ms")
}

fn main() {
  size = number_argument(usual: 1_000_000)

  time_round_trip("prose", prose(size))
  time_round_trip("noise", noise(size))
  time_round_trip("one run", long_run(size))
  time_edits_in_a_run(size)
}
