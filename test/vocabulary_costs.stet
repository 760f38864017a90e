// Times what a vocabulary's users rely on being quick, each against a job that should take as long.
import pairseq { Meaning, Pair, Sequence, Symbol, Vocabulary }
import random
import ./timing { check_and_print_time, least_time }

// A job may take this many times as long as the one that it's compared with.
const allowance = 3

// A busy machine pauses nearly every try of a job that takes a few milliseconds.
const most_tries = 3000

fn compare(name: Str, standard: fn() -> Int, job: fn() -> Int) {
  check_and_print_time(name, least_time(0s, standard) * allowance, job, most_tries)
}

fn fused(left: Int, right: Int) -> Meaning<Int> {
  :fused(Pair { left: Symbol(left), right: Symbol(right) })
}

fn built(meanings: [Meaning<Int>]) -> Vocabulary<Int> {
  Vocabulary<Int>.new(meanings) catch _ { panic("the list has no bad entry") }
}

fn started(vocabulary: Vocabulary<Int>, input: [Int]) -> Sequence<Int> {
  Sequence<Int>.with_vocabulary(vocabulary, input) catch _ { panic("the input is short enough") }
}

// Has four rules for the items 0 and 1. Between each and the next come `padding` rules for the item
// 2, and as many other items.
fn padded(padding: Size) -> Vocabulary<Int> {
  var meanings: List<Meaning<Int>> = [:item(0), :item(1), :item(2)], latest = 0, unrelated = 2
  for _ in 0..4 {
    for _ in 0..padding {
      meanings.extend([fused(unrelated, 2), :item(meanings.size)])
      unrelated = meanings.size - 2
    }

    meanings.push(fused(latest, 1))
    latest = meanings.size - 1
  }

  built(meanings)
}

// Encodes a short input that has new items, and encodes it again after a split.
fn encode_short_inputs(vocabulary: Vocabulary<Int>) -> Int {
  for _ in 0..200 {
    var sequence = started(vocabulary, [0, 1, 1, 1, 1, -1, 0, 1, 1, 1, 1, -2])
    if sequence.apply_rules() != 8 or sequence.split_all(sequence.pieces()[0].symbol) != 2 {
      panic("the rules weren't applied")
    }

    if sequence.apply_rules() != 2 { panic("the last rule wasn't applied again") }
  }

  0
}

// Every call on a sequence, except for `vocabulary()`, which has to list all the symbols.
type Call =
  | fuse_at
  | fuse_range
  | fuse_all
  | apply_rules
  | split_at
  | split_all
  | add_barrier
  | remove_barrier
  | read_pairs
  | read_symbols
  | decode
  | refuse_to_decode

fn make_call(edit sequence: Sequence<Int>, call: Call, position: Int) -> Int {
  piece = sequence.piece_at(position) else panic("the position is inside the input")
  top = sequence.commonest() else return 0
  match call {
    :fuse_at => sequence.fuse_at(position).end
    :fuse_range => sequence.fuse_range(position / 2, position).end
    :fuse_all => Int(sequence.fuse_all(top.pair) else 0)
    :apply_rules => sequence.apply_rules()
    :split_at => sequence.split_at(position).0.end
    :split_all => sequence.split_all(piece.symbol)
    :add_barrier => {
      sequence.add_barrier(position)
      0
    }
    :remove_barrier => Int(sequence.remove_barrier(position))
    :read_pairs => sequence.ranked(3).sum(each => sequence.count(each.pair))
      + sequence.occurrences(top.pair).size
    :read_symbols => match sequence.meaning(piece.symbol) {
      :item(item) => Int(sequence.symbol_of(item) else 0)
      :fused(_) => sequence.expand(piece.symbol).size
    }
    :decode => sequence.decode(sequence.pieces().map(each => each.symbol)).size
    :refuse_to_decode => sequence.decode([piece.symbol, Symbol(sequence.alphabet_size())]).size
  }
}

// Makes drawn calls on drawn short inputs, most of which have new items.
fn make_drawn_calls(vocabulary: Vocabulary<Int>) -> Int {
  var rng = random.new(1), total = 0
  for _ in 0..20 {
    input = List.filled_by(2 + rng.below(20), _ => min(rng.below(6) - 2, 1))
    var sequence = started(vocabulary, input)
    for _ in 0..20 {
      call = Call.all[rng.below(Call.all.size)]
      total += make_call(edit sequence, call, rng.below(input.size)) catch _ { 0 }
    }
  }

  total
}

// Each list has 100,000 entries. In the first they stand for two items each, and in the second for
// over 2^30.
fn time_hostile_list() {
  items = List.filled_by(50_000, item => Meaning.item(item))
  narrow = items + List.filled_by(50_000, item => fused(0, item))
  doublings =
    List.filled_by(30, n => if n == 0 { fused(0, 0) } else { fused(49_999 + n, 49_999 + n) })
  wide = items + doublings + List.filled_by(49_970, item => fused(50_029, item))
  compare("a list of wide symbols", () => built(narrow).size(), () => built(wide).size())
}

// Each list is just over its limit. The first stands for 100,000 items, and the second for 100
// million.
fn time_refusals() {
  vocabulary = built([Meaning.item(0)] + List.filled_by(10, n => fused(n, n)))
  (narrow, wide) = (List.filled(100_000, Symbol(0)), List.filled(100_000, Symbol(10)))
  compare(
    "refusing wide symbols",
    () => refuse(vocabulary, narrow, narrow.size - 1),
    () => refuse(vocabulary, wide, (wide.size << 10) - 1),
  )
}

fn refuse(vocabulary: Vocabulary<Int>, symbols: [Symbol], limit: Int) -> Int {
  _ = vocabulary.decode(symbols, limit) catch _ { return 0 }
  panic("the symbols should be over the limit")
}

fn main() {
  (small, large) = (padded(0), padded(100_000))
  compare("a large vocabulary", () => encode_short_inputs(small), () => encode_short_inputs(large))
  compare("drawn calls", () => make_drawn_calls(small), () => make_drawn_calls(large))
  time_hostile_list()
  time_refusals()
}
