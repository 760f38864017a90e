// Rules about several calls together, which are proved of the real calls.
import ./core/sequence {
  fusing_on_the_way, one_piece_is_the_end, searching_the_coverings, splitting_on_the_way,
}
import ./pairseq { Sequence, Symbol, Vocabulary }

// Splitting a fusion gives back the two pieces that went into it, and leaves the rest as it was.
pub fn splitting_undoes_fusing(take sequence: Sequence<Int>, position: Int) -> ProofOnly<Bool> {
  claim succeeds and result

  spec before = sequence
  fused = sequence.fuse_at(position) catch _ { return proof_only(true) }
  prove sequence.covering(position) == fused
  prove sequence.listed().get(Int(fused.symbol)) is some(:fused(_))
  sequence.split_at(position)
  proof_only(
    every at: Int {
      sequence.covering(at) == before.covering(at)
        and sequence.has_barrier(at) == before.has_barrier(at)
    }
  )
}

// Whichever pair is fused, the items on either side of a barrier stay in different pieces.
pub fn a_barrier_keeps_items_apart(
  take sequence: Sequence<Int>,
  position: Size,
  pair: pairseq.Pair,
) -> Bool {
  claim result

  sequence.add_barrier(position) catch _ { return true }
  _ = sequence.fuse_all(pair) catch _ { none }
  piece = sequence.piece_at(position) else return true
  piece.start == position
}

// Equal items have one symbol, and so do all the fusions of a pair. Otherwise a repeat's
// occurrences would be shared out among several counts.
pub proof fn no_two_symbols_mean_the_same(sequence: Sequence<Int>, first: Symbol, second: Symbol) {
  require Int(first) < sequence.alphabet_size(), Int(second) < sequence.alphabet_size()
  claim if sequence.meaning(first) == sequence.meaning(second) { first == second }
}

// A pair that has been fused before fuses into the same symbol again, whatever happened since.
pub fn a_pair_keeps_its_symbol(take sequence: Sequence<Int>, symbol: Symbol) -> Bool {
  require Int(symbol) < sequence.alphabet_size()
  claim result

  :fused(pair) = sequence.meaning(symbol) else return true
  again = (sequence.fuse_all(pair) catch _ { none }) else return true
  again == symbol
}

// A symbol has the same number and meaning in a sequence that's started from its vocabulary, also
// after that has been saved and loaded.
pub fn a_symbol_keeps_its_meaning(trained: Sequence<Int>, input: [Int], symbol: Symbol) -> Bool {
  require Int(symbol) < trained.alphabet_size()
  claim result

  vocabulary = Vocabulary<Int>.new(trained.vocabulary().meanings()) catch _ { return false }
  var sequence = Sequence<Int>.with_vocabulary(vocabulary, input) catch _ { return true }
  sequence.apply_rules()
  Int(symbol) < sequence.alphabet_size() and sequence.meaning(symbol) == trained.meaning(symbol)
}

// With no limit, both a sequence and its vocabulary decode its pieces to exactly its input.
pub fn decoding_gives_the_input(sequence: Sequence<Int>) -> ProofOnly<Bool> {
  claim succeeds and result

  pieces = sequence.pieces()
  vocabulary = sequence.vocabulary()
  symbols = pieces.map(piece => piece.symbol)
  prove every count in 0..pieces.size + 1 {
    symbols[..count].flat_map(symbol => vocabulary.items_of(symbol))
      == sequence.input()[..if count == 0 { 0 } else { pieces[count - 1].end }]
  }

  items = vocabulary.decode(symbols)
  own_items = sequence.decode(symbols)
  proof_only(items == sequence.input() and own_items == sequence.input())
}

// A sequence decodes just as its vocabulary would, with the same items or the same refusal.
pub fn a_sequence_decodes_as_its_vocabulary(
  sequence: Sequence<Int>,
  symbols: [Symbol],
  limit: Int,
) -> Bool {
  require limit >= 0
  claim result

  vocabulary = sequence.vocabulary()
  own: Decoded = :items(sequence.decode(symbols, limit)) catch refusal { :refused(refusal) }
  its: Decoded = :items(vocabulary.decode(symbols, limit)) catch refusal { :refused(refusal) }
  own == its
}

type Decoded = items(List<Int>) | refused(pairseq.DecodeRefusal)

// Applying the rules gives just what fusing each rule's pair everywhere, in order, gives.
pub fn applying_is_fusing_in_order(sequence: Sequence<Int>) -> ProofOnly<Bool> {
  claim succeeds and result

  var applied = sequence, by_hand = sequence
  applied.apply_rules()
  for number in 0..sequence.alphabet_size() {
    invariant by_hand.coverings() == sequence.after_rules(number)
    invariant by_hand.listed() == sequence.listed()

    if sequence.meaning(Symbol(number)) is :fused(pair) {
      proof searching_the_coverings(sequence, by_hand, pair, 0)
      by_hand.fuse_all(pair)
    }
  }

  proof_only(every at: Int { applied.covering(at) == by_hand.covering(at) })
}

// Making one piece of a stretch gives just what splitting and fusing it one call at a time gives.
// The counts and the ranking follow from the pieces and the barriers.
pub fn a_range_is_fused_as_if_by_hand(
  sequence: Sequence<Int>,
  start: Int,
  end: Int,
) -> ProofOnly<Bool> {
  claim succeeds and result

  var at_once = sequence, by_hand = sequence
  piece = at_once.fuse_range(start, end) catch _ { return proof_only(true) }

  while by_hand.piece_at(start) is some(whole) and whole.start < start {
    invariant by_hand.would_end_like(sequence, start, end) and has_barriers_of(by_hand, sequence)

    spec before = by_hand
    prove by_hand.listed().get(Int(whole.symbol)) is some(:fused(_))
    by_hand.split_at(start)
    proof splitting_on_the_way(before, by_hand, start, end)
  }

  while by_hand.piece_at(end) is some(whole) and whole.start < end {
    invariant by_hand.would_end_like(sequence, start, end) and has_barriers_of(by_hand, sequence)
    invariant by_hand.is_edge(start)

    spec before = by_hand
    prove by_hand.listed().get(Int(whole.symbol)) is some(:fused(_))
    by_hand.split_at(end)
    proof splitting_on_the_way(before, by_hand, start, end)
  }

  while by_hand.piece_at(start) is some(first) and first.end < end {
    invariant by_hand.would_end_like(sequence, start, end) and has_barriers_of(by_hand, sequence)
    invariant by_hand.is_edge(start) and by_hand.is_edge(end)

    spec before = by_hand
    by_hand.fuse_at(start) catch :out_of_symbols { return proof_only(true) }
    proof fusing_on_the_way(before, by_hand, start, end)
  }

  proof one_piece_is_the_end(by_hand, start, end)
  proof_only(
    by_hand.covering(start) == piece
      and at_once.coverings() == by_hand.coverings()
      and at_once.listed() == by_hand.listed()
      and has_barriers_of(at_once, by_hand)
  )
}

spec fn has_barriers_of(sequence: Sequence<Int>, other: Sequence<Int>) -> Bool {
  sequence.input_size() == other.input_size()
    and every at: Int { sequence.has_barrier(at) == other.has_barrier(at) }
}
