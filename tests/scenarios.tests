// Short series of mixed calls, with the exact answers that callers rely on.
import pairseq { Pair, PairCount, Refusal, Vocabulary }
import ./helpers { abc_vocabulary, items, letters, piece, started, symbols_of, trained_abc }

fn once(pair: Pair) -> PairCount { PairCount { pair, count: 1 } }

test "a barrier at either end has no effect, and one that's set twice is removed once" {
  var sequence = letters("abab")
  ab = Pair { left: 0, right: 1 }
  for position in [0, 4] { sequence.add_barrier(position) }
  expect sequence.count(ab) == 2

  for _ in 0..2 { sequence.add_barrier(1) }
  expect sequence.count(ab) == 1
  expect sequence.remove_barrier(1) and sequence.count(ab) == 2 and sequence.size == 4
  expect not sequence.remove_barrier(1)

  outside = each(-1, 5)
  expect not sequence.has_barrier(outside) and not sequence.remove_barrier(outside)
}

test "neighbors in a run that aren't a counted pair fuse into that pair's symbol" {
  var sequence = letters("aaaaaa")
  twins = Pair { left: 0, right: 0 }
  expect sequence.occurrences(twins) == [0, 2, 4]
  expect sequence.fuse_at(1) == piece(1, 1, 3) and sequence.occurrences(twins) == [3]
  expect sequence.fuse_all(twins) == 1 and symbols_of(sequence) == [0, 1, 1, 0]
  expect sequence.ranked(9) == [
    once(Pair { left: 0, right: 1 }),
    once(Pair { left: 1, right: 0 }),
    once(Pair { left: 1, right: 1 }),
  ]
}

test "a vocabulary's symbol is the same at one spot, everywhere and by the rules" {
  var sequence = started(abc_vocabulary(), "ababab")
  expect sequence.fuse_at(2) == piece(3, 2, 4)
  expect sequence.fuse_all(Pair { left: 0, right: 1 }) == 3 and symbols_of(sequence) == [3, 3, 3]
  expect sequence.occurrences(Pair { left: 3, right: 3 }) == [0]
  expect sequence.split_all(3) == 3
  expect sequence.apply_rules() == 3 and symbols_of(sequence) == [3, 3, 3]
  expect sequence.alphabet_size() == 5
}

test "one phrase can get two symbols, whose pairs are counted apart" {
  var sequence = letters("abc abc")
  expect sequence.fuse_range(5, 7).symbol == 4
  expect sequence.fuse_range(0, 3).symbol == 6
  expect sequence.fuse_range(4, 7).symbol == 7
  expect sequence.expand(6) == "abc".bytes and sequence.expand(7) == "abc".bytes
  expect sequence.ranked(9) == [once(Pair { left: 3, right: 7 }), once(Pair { left: 6, right: 3 })]
}

test "two sequences give one number to different new items, and each decodes its own" {
  vocabulary = Vocabulary<u8>.new(items("ab"))
  (first, second) = (started(vocabulary, "ax"), started(vocabulary, "ay"))
  expect symbols_of(first) == [0, 2] and symbols_of(second) == [0, 2]
  expect first.decode([0, 2]) == "ax".bytes and second.decode([0, 2]) == "ay".bytes
  expect vocabulary.decode([0, 2]) fails :unknown_symbol(1)
}

test "a sequence and its copy are edited apart" {
  var original = trained_abc()
  var duplicate = copy original
  expect duplicate.split_all(4) == 3
  duplicate.add_barrier(5)
  expect duplicate.fuse_at(2).symbol == 5 and duplicate.expand(5) == "cab".bytes
  expect symbols_of(duplicate) == [3, 5, 2, 3, 2]

  expect symbols_of(original) == [4, 4, 4] and original.alphabet_size() == 5
  for position in 0..=9 { expect not original.has_barrier(position) }
  expect original.fuse_at(0).symbol == 5 and original.expand(5) == "abcabc".bytes
  expect duplicate.expand(5) == "cab".bytes
}

fn refusal_of(call: fn() fails Refusal) -> Text {
  call() catch refusal { return "{refusal}" }
  panic("the call should be refused")
}

test "each refusal has its own words" {
  var sequence = letters("ab")
  expect refusal_of(() => { sequence.fuse_at(2) }) == "the position is outside the input"
  expect refusal_of(() => { sequence.fuse_at(1) }) == "the last symbol has no neighbor to fuse with"
  expect refusal_of(() => { sequence.split_at(0) })
    == "the symbol is a single item, so it can't be split"
  expect refusal_of(() => { sequence.fuse_range(1, 1) }) == "the range is empty"
  expect refusal_of(() => { sequence.fuse_range(2, 1) }) == "the range ends before it starts"

  sequence.fuse_at(0)
  expect refusal_of(() => sequence.add_barrier(1))
    == "a barrier can't go inside a fused symbol, so split that first"
}
