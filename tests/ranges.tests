// Makes one piece of a chosen stretch.
import pairseq { Pair, PairCount, Piece, Sequence }
import ./helpers { abc_vocabulary, fused, letters, piece, started, symbols_of, train, trained_abc }

fn expect_unchanged(sequence: Sequence<u8>, earlier: Sequence<u8>) {
  expect sequence.pieces() == earlier.pieces() and sequence.ranked(99) == earlier.ranked(99)
  expect sequence.alphabet_size() == earlier.alphabet_size()
}

test "a stretch is fused from the left, and only at its own spot" {
  var sequence = letters("abcabc")
  expect sequence.fuse_range(1, 4) == piece(4, 1, 4) and symbols_of(sequence) == [0, 4, 1, 2]
  expect sequence.meaning(3) == fused(1, 2) and sequence.meaning(4) == fused(3, 0)
  expect sequence.split_at(1) == (piece(3, 1, 3), piece(0, 3, 4))
}

test "the pieces at a stretch's ends are split, and no further than they have to be" {
  var sequence = trained_abc()
  expect sequence.fuse_range(1, 5) == piece(6, 1, 5)
  expect sequence.pieces() == [piece(0, 0, 1), piece(6, 1, 5), piece(2, 5, 6), piece(4, 6, 9)]
  expect sequence.meaning(5) == fused(1, 2) and sequence.meaning(6) == fused(5, 3)
}

test "a stretch that's a piece already, or a part of one, makes no symbol" {
  var sequence = trained_abc()
  expect sequence.fuse_range(3, 6) == piece(4, 3, 6)
  expect_unchanged(sequence, trained_abc())
  expect sequence.fuse_range(4, 5) == piece(1, 4, 5) and symbols_of(sequence) == [4, 0, 1, 2, 4]
  expect sequence.alphabet_size() == 5
}

test "a stretch's pairs fuse into a vocabulary's symbols" {
  var sequence = started(abc_vocabulary(), "cabcab")
  expect sequence.fuse_range(1, 4) == piece(4, 1, 4) and symbols_of(sequence) == [2, 4, 0, 1]
  expect sequence.alphabet_size() == 5
}

test "a stretch in the middle of a run leaves the counts right" {
  var sequence = letters("aaaaaaaaa")
  expect sequence.fuse_range(3, 6) == piece(2, 3, 6) and sequence.meaning(2) == fused(1, 0)
  expect symbols_of(sequence) == [0, 0, 0, 2, 0, 0, 0]
  expect sequence.ranked(9) == [
    PairCount { pair: Pair { left: 0, right: 0 }, count: 2 },
    PairCount { pair: Pair { left: 0, right: 2 }, count: 1 },
    PairCount { pair: Pair { left: 2, right: 0 }, count: 1 },
  ]
}

test "a marker that was made one piece is found in the next input, if no rule hides it" {
  var sequence = letters("x<end>y")
  expect sequence.fuse_range(1, 6) == piece(10, 1, 6)
  var next = started(sequence.vocabulary(), "<end>xy<end>")
  expect next.apply_rules() == 8 and symbols_of(next) == [10, 0, 6, 10]
}

test "a rule from training can hide a marker" {
  var sequence = letters("x<end>y>y>y")
  train(edit sequence)
  sequence.fuse_range(1, 6)
  var next = started(sequence.vocabulary(), "x<end>y")
  next.apply_rules()
  expect symbols_of(next).map(symbol => next.expand(symbol).utf8_lossy()) == ["x", "<end", ">y"]
}

// Makes one piece of a phrase, and keeps it from fusing with its neighbors.
fn mark(edit sequence: Sequence<u8>, start: Size, end: Size) -> ignorable Piece {
  marked = sequence.fuse_range(start, end)
  for position in [start, end] { sequence.add_barrier(position) }
  marked
}

test "one phrase can hide another, unless they're marked in each input" {
  var sequence = letters("Ann Joanna JoAnn")
  expect sequence.fuse_range(0, 3).symbol == 7 and sequence.fuse_range(11, 16).symbol == 11

  var unmarked = started(sequence.vocabulary(), "JoAnn Ann")
  expect unmarked.apply_rules() == 5 and symbols_of(unmarked) == [8, 7, 2, 7]

  var marked = started(sequence.vocabulary(), "JoAnn Ann")
  mark(edit marked, 0, 5)
  mark(edit marked, 6, 9)
  expect marked.apply_rules() == 0 and symbols_of(marked) == [11, 2, 7]
  expect marked.alphabet_size() == 12
}

// With only two letters, the rules often overlap the phrase.
type Letter = u8 where 'a' <= it <= 'b'
type Word = List<Letter> where 1 <= it.size <= 12

test "a phrase that's marked in each input is one piece, and keeps its symbol" (
  before: Word,
  phrase: Word,
  after: Word,
) {
  var training = Sequence<u8>.new((before + phrase + after).map(letter => u8(letter)))
  marked = mark(edit training, before.size, before.size + phrase.size)
  train(edit training, least_count: 1)
  expect training.piece_at(before.size) == marked

  input = (after + phrase + before).map(letter => u8(letter))
  var next = Sequence<u8>.with_vocabulary(training.vocabulary(), input)
  mark(edit next, after.size, after.size + phrase.size)
  next.apply_rules()
  expect next.piece_at(after.size) == piece(marked.symbol, after.size, after.size + phrase.size)
}

test "a stretch that's empty, runs backwards or reaches outside the input is refused" {
  var sequence = letters("abc"), empty = letters("")
  expect sequence.fuse_range(1, 1) fails :empty_range
  expect sequence.fuse_range(2, 1) fails :backward_range
  expect sequence.fuse_range(each(-1, Int.min_value()), 2) fails :out_of_range
  expect sequence.fuse_range(1, each(4, Int.max_value())) fails :out_of_range
  expect_unchanged(sequence, letters("abc"))
  expect empty.fuse_range(0, 0) fails :empty_range
}

test "a stretch that's wrong in several ways is refused for the first" {
  var sequence = letters("abc")
  sequence.add_barrier(1)
  expect sequence.fuse_range(7, 7) fails :empty_range
  expect sequence.fuse_range(Int.max_value(), Int.min_value()) fails :backward_range
  expect sequence.fuse_range(0, 4) fails :out_of_range
}

test "a barrier inside a stretch is refused before anything is split or fused" {
  var sequence = trained_abc()
  sequence.add_barrier(6)
  before = sequence
  expect sequence.fuse_range(each(0..6), each(7..=9)) fails :barrier
  expect_unchanged(sequence, before)
  expect sequence.has_barrier(6)
}

test "a stretch may start and end at barriers" {
  var sequence = letters("abcde")
  for position in [1, 4] { sequence.add_barrier(position) }
  expect sequence.fuse_range(1, 4) == piece(6, 1, 4)
  expect sequence.has_barrier(1) and sequence.has_barrier(4) and sequence.commonest() is none
}
