import ./tests/helpers { letters }

// Returns each piece's letters, with spaces between the pieces.
fn spelled(sequence: Sequence<u8>) -> Text {
  sequence.pieces().map(piece => sequence.expand(piece.symbol).utf8_lossy()).join(" ")
}

fn pair_of(sequence: Sequence<u8>, left: u8, right: u8) -> Pair {
  Pair {
    left: sequence.symbol_of(left) else panic("the input has that letter"),
    right: sequence.symbol_of(right) else panic("the input has that letter"),
  }
}

test "a fused piece is found at each of its original positions" {
  var sequence = letters("banana")
  sequence.fuse_at(1)
  fused = sequence.fuse_at(2)
  expect spelled(sequence) == "b ana n a"
  expect (fused.start, fused.end) == (1, 4)
  expect sequence.piece_at(each(1..4)) == fused
  expect sequence.size == 4 and sequence.input_size() == 6
}

test "a split undoes one fusion, whatever was fused since" {
  var sequence = letters("abcde")
  for position in [1, 3, 0] { sequence.fuse_at(position) }
  expect spelled(sequence) == "abc de"
  sequence.split_at(2)
  expect spelled(sequence) == "a bc de"
  sequence.split_at(1)
  expect spelled(sequence) == "a b c de"
}

test "a position outside the input is refused" {
  var sequence = letters("ab")
  position = each(Int.min_value(), -1, 2, Int.max_value())
  expect sequence.piece_at(position) is none
  expect sequence.fuse_at(position) fails :out_of_range
  expect sequence.split_at(position) fails :out_of_range
}

test "the last piece can't fuse, and an item can't split" {
  var sequence = letters("ab")
  expect sequence.fuse_at(1) fails :no_neighbor
  expect sequence.split_at(0) fails :not_fused
  expect spelled(sequence) == "a b" and sequence.alphabet_size() == 2
}

test "a refusal explains itself" {
  expect "{Refusal.barrier}" == "there's a barrier between the two symbols"
}

test "an empty input has no pieces" {
  sequence = letters("")
  expect sequence.size == 0 and sequence.pieces().is_empty() and sequence.piece_at(0) is none
}

test "nothing fuses across a barrier until it's removed" {
  var sequence = letters("abcd")
  sequence.add_barrier(2)
  sequence.fuse_at(0)
  expect sequence.fuse_at(0) fails :barrier
  expect sequence.remove_barrier(2) and not sequence.remove_barrier(2)
  sequence.fuse_at(0)
  expect spelled(sequence) == "abc d"
}

test "a barrier can't go inside a piece, or outside the input" {
  var sequence = letters("abc")
  sequence.fuse_at(0)
  expect sequence.add_barrier(1) fails :inside_symbol
  expect sequence.add_barrier(each(-1, 4)) fails :out_of_range
  expect sequence.add_barrier(each(0, 2, 3)) succeeds
  expect not sequence.has_barrier(1)
}

test "the items can be words" {
  var sequence = Sequence<Text>.new(["to", "be", "or"])
  be = sequence.symbol_of("be") else panic("it's in the input")
  expect sequence.meaning(be) == :item("be") and sequence.symbol_of("not") is none
  fused = sequence.fuse_at(0).symbol
  expect sequence.meaning(fused) is :fused(pair) and pair.right == be
  expect sequence.expand(fused) == ["to", "be"]
}

test "a run's pairs are counted from the left, without overlaps" {
  var sequence = letters("aaaaabaa")
  twins = pair_of(sequence, 'a', 'a')
  expect sequence.count(twins) == 3 and sequence.occurrences(twins) == [0, 2, 6]
  sequence.add_barrier(1)
  expect sequence.count(twins) == 3 and sequence.occurrences(twins) == [1, 3, 6]
  sequence.fuse_at(2)
  expect sequence.count(twins) == 1 and sequence.occurrences(twins) == [6]
}

test "a pair of unknown symbols never occurs" {
  sequence = letters("ab")
  unknown = Pair { left: 7, right: 0xffff_ffff }
  expect sequence.count(unknown) == 0 and sequence.occurrences(unknown).is_empty()
}

test "the commonest pair follows the edits, and a tie goes to the earlier symbols" {
  var sequence = letters("abcabcbc")
  expect sequence.commonest() == PairCount { pair: pair_of(sequence, 'b', 'c'), count: 3 }
  sequence.add_barrier(7)
  expect sequence.commonest() == PairCount { pair: pair_of(sequence, 'a', 'b'), count: 2 }
  expect sequence.ranked(3).map(each => each.count) == [2, 2, 1]
}

test "without neighbors there's no commonest pair" {
  expect letters(each("", "a")).commonest() is none
  var sequence = letters("aa")
  sequence.add_barrier(1)
  expect sequence.commonest() is none and sequence.ranked(5).is_empty()
}

test "a pair fuses everywhere from the left, but not across a barrier" {
  var sequence = letters("aaaaabaaaa")
  sequence.add_barrier(7)
  twins = pair_of(sequence, 'a', 'a')
  fused = sequence.fuse_all(twins) else panic("the pair occurs")
  expect spelled(sequence) == "aa aa a b a aa a"
  expect sequence.count(twins) == 0 and sequence.count(Pair { left: fused, right: fused }) == 1
}

test "fusing a pair that doesn't occur makes no symbol" {
  var sequence = letters("ab")
  expect sequence.fuse_all(each(pair_of(sequence, 'b', 'a'), Pair { left: 7, right: 9 })) is none
  expect sequence.alphabet_size() == 2
}

test "a symbol splits everywhere, except inside a larger one" {
  var sequence = letters("abcabab")
  fused = sequence.fuse_all(pair_of(sequence, 'a', 'b')) else panic("the pair occurs")
  sequence.fuse_at(0)
  expect sequence.split_all(fused) == 2 and spelled(sequence) == "abc a b a b"
  sequence.split_at(0)
  expect sequence.split_all(fused) == 1 and spelled(sequence) == "a b c a b a b"
  expect sequence.split_all(each(fused, Symbol(0), Symbol(99))) == 0
}
