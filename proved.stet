// Rules about several calls together, which are proved of the real calls.
import ./pairseq { Sequence, Symbol }

// Splitting a fusion gives back the two pieces that went into it, and leaves the rest as it was.
pub fn splitting_undoes_fusing(take sequence: Sequence<Int>, position: Int) -> ProofOnly<Bool> {
  claim succeeds and result

  spec before = sequence
  _ = sequence.fuse_at(position) catch _ { return proof_only(true) }
  sequence.split_at(position)
  proof_only(
    every at: Int {
      sequence.covering(at) == before.covering(at)
        and sequence.has_barrier(at) == before.has_barrier(at)
    }
  )
}

// Whichever pair is fused, the items on either side of a barrier stay in different pieces.
pub fn a_barrier_keeps_items_apart(
  take sequence: Sequence<Int>,
  position: Size,
  pair: pairseq.Pair,
) -> Bool {
  claim result

  sequence.add_barrier(position) catch _ { return true }
  _ = sequence.fuse_all(pair) catch _ { none }
  piece = sequence.piece_at(position) else return true
  piece.start == position
}

// Equal items have one symbol, and so do all the fusions of a pair. Otherwise a repeat's
// occurrences would be shared out among several counts.
pub proof fn no_two_symbols_mean_the_same(sequence: Sequence<Int>, first: Symbol, second: Symbol) {
  require Int(first) < sequence.alphabet_size(), Int(second) < sequence.alphabet_size()
  claim if sequence.meaning(first) == sequence.meaning(second) { first == second }
}

// A pair that has been fused before fuses into the same symbol again, whatever happened since.
pub fn a_pair_keeps_its_symbol(take sequence: Sequence<Int>, symbol: Symbol) -> Bool {
  require Int(symbol) < sequence.alphabet_size()
  claim result

  :fused(pair) = sequence.meaning(symbol) else return true
  again = (sequence.fuse_all(pair) catch _ { none }) else return true
  again == symbol
}
