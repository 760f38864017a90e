// Makes the same calls on a sequence and on the model, and compares all that a caller can see.
import pairseq { Pair, PairCount, Sequence, Symbol }
import random
import ./helpers { symbols_of }
import ./model { Model, Tree }

// `fuse_all` and `split_all` name their pair or symbol by the position of one occurrence.
type Step =
  | fuse_at(Int)
  | fuse_range(Int, Int)
  | fuse_all(Int)
  | split_at(Int)
  | split_all(Int)
  | add_barrier(Int)
  | remove_barrier(Int)

fn tree_of(sequence: Sequence<u8>, symbol: Symbol) -> Tree {
  match sequence.meaning(symbol) {
    :item(item) => :leaf(item)
    :fused(pair) => :node(tree_of(sequence, pair.left), tree_of(sequence, pair.right))
  }
}

// Takes a step, and returns false if it's refused or there's nothing for it to do.
fn take_step(edit sequence: Sequence<u8>, step: Step) -> Bool {
  match step {
    :fuse_at(position) => _ = sequence.fuse_at(position) catch _ { return false }
    :fuse_range(start, end) => {
      piece = sequence.fuse_range(start, end) catch _ { return false }
      expect piece.start == start and piece.end == end and sequence.piece_at(start) == piece
    }
    :fuse_all(position) => {
      left = sequence.piece_at(position) else return false
      right = sequence.piece_at(left.end) else return false
      return sequence.fuse_all(Pair { left: left.symbol, right: right.symbol }) is not none
    }
    :split_at(position) => _ = sequence.split_at(position) catch _ { return false }
    :split_all(position) => {
      piece = sequence.piece_at(position) else return false
      return sequence.split_all(piece.symbol) > 0
    }
    :add_barrier(position) => sequence.add_barrier(position) catch _ { return false }
    :remove_barrier(position) => return sequence.remove_barrier(position)
  }

  true
}

fn take_model_step(edit model: Model, step: Step) -> Bool {
  match step {
    :fuse_at(position) => model.fuse_at(position)
    :fuse_range(start, end) => model.fuse_range(start, end)
    :fuse_all(position) => {
      index = model.index_at(position) else return false
      index + 1 < model.trees.size and model.fuse_all(model.trees[index], model.trees[index + 1])
    }
    :split_at(position) => model.split_at(position)
    :split_all(position) => {
      index = model.index_at(position) else return false
      model.split_all(model.trees[index])
    }
    :add_barrier(position) => model.add_barrier(position)
    :remove_barrier(position) => model.remove_barrier(position)
  }
}

fn expect_same_pieces(sequence: Sequence<u8>, model: Model, input: [u8]) {
  pieces = sequence.pieces()
  expect pieces.map(piece => tree_of(sequence, piece.symbol)) == model.trees
  expect sequence.size == pieces.size

  var covered = 0
  for piece in pieces {
    expect piece.start == covered
    expect sequence.expand(piece.symbol) == input[piece.start..piece.end]
    for position in piece.start..piece.end { expect sequence.piece_at(position) == piece }
    for inside in piece.start + 1..piece.end { expect not sequence.has_barrier(inside) }
    covered = piece.end
  }

  expect covered == input.size
  for boundary in 0..=input.size {
    expect sequence.has_barrier(boundary) == model.barriers.has(boundary)
  }
}

fn neighbors(sequence: Sequence<u8>) -> List<Pair> {
  symbols = symbols_of(sequence)
  List.filled_by(max(symbols.size - 1, 0), at => Pair { left: symbols[at], right: symbols[at + 1] })
}

fn expect_same_pairs(sequence: Sequence<u8>, model: Model, pairs: Set<Pair>) {
  var ranked = List<PairCount>()
  for pair in pairs {
    found = model.occurrences(tree_of(sequence, pair.left), tree_of(sequence, pair.right))
    expect sequence.count(pair) == found.size
    expect sequence.occurrences(pair).map(start => Int(start)) == found.map(at => model.start(at))
    if not found.is_empty() { ranked.push(PairCount { pair, count: found.size }) }
  }

  ranked.sort_by(each => (-each.count, Int(each.pair.left), Int(each.pair.right)))
  expect sequence.ranked(sequence.size) == ranked
  expect sequence.commonest() == ranked.first()
}

fn expect_agreement(input: [u8], steps: [Step]) {
  var sequence = Sequence<u8>.new(input), model = Model.new(input)

  // This keeps the pairs that have gone too, whose counts have to be 0.
  var pairs = Set.of(neighbors(sequence))
  expect_same_pairs(sequence, model, pairs)
  for step in steps {
    alphabet_size = sequence.alphabet_size()
    is_allowed = take_model_step(edit model, step)
    expect take_step(edit sequence, step) == is_allowed
    if not is_allowed { expect sequence.alphabet_size() == alphabet_size }
    expect_same_pieces(sequence, model, input)

    pairs.extend(neighbors(sequence))
    expect_same_pairs(sequence, model, pairs)
  }
}

// Returns runs of a few short phrases, so that fused pieces form runs too.
fn repetitive_input(edit rng: random.Rng, size: Size) -> List<u8> {
  phrases = ["a", "a", "b", "c", "ab", "aab"]
  var input = List<u8>()
  while input.size < size { input.extend(phrases[rng.below(6)].repeat(1 + rng.below(9))) }
  input.truncate(size)
  input
}

// Its position may be just outside the input.
fn random_step(edit rng: random.Rng, input_size: Size) -> Step {
  position = rng.below(input_size + 3) - 1
  match rng.below(9) {
    0..=1 => :fuse_at(position)
    2 => :fuse_all(position)
    3 => :split_at(position)
    4 => :split_all(position)
    5 => :add_barrier(position)
    6 => :fuse_range(position, position - 1 + rng.below(12))
    else => :remove_barrier(position)
  }
}

test "random edits of a repetitive input agree with the model" (seed: u64) {
  var rng = random.new(seed)
  input = repetitive_input(edit rng, rng.below(30))
  expect_agreement(input, List.filled_by(40, _ => random_step(edit rng, input.size)))
}

// The model recounts every pair after every step, so it's only quick at small sizes.
type ShortInput = List<u8> where it.size <= 24
type FewSteps = List<Step> where it.size <= 32

test "any edits of any input agree with the model" (input: ShortInput, steps: FewSteps) {
  expect_agreement(input, steps)
}

// Its runs and pieces are long enough to cross the 64-bit words that keep track of them.
test "edits of long runs agree with the model" {
  set_time_limit(120s)
  var rng = random.new(each(0..4))
  input = concat(["a".repeat(150), "ab".repeat(70), repetitive_input(edit rng, 40)])
  expect_agreement(input, List.filled_by(40, _ => random_step(edit rng, input.size)))
}
