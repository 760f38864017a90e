// Rules about several calls together, which are proved of the real calls.
import ./pairseq { Sequence }

// Splitting a fusion gives back the two pieces that went into it, and leaves the rest as it was.
pub fn splitting_undoes_fusing(take sequence: Sequence<Int>, position: Int) -> ProofOnly<Bool> {
  claim succeeds and result

  spec before = sequence
  _ = sequence.fuse_at(position) catch _ { return proof_only(true) }
  sequence.split_at(position)
  proof_only(
    every at: Int {
      sequence.covering(at) == before.covering(at)
        and sequence.has_barrier(at) == before.has_barrier(at)
    }
  )
}

// Whichever pair is fused, the items on either side of a barrier stay in different pieces.
pub fn a_barrier_keeps_items_apart(
  take sequence: Sequence<Int>,
  position: Size,
  pair: pairseq.Pair,
) -> Bool {
  claim result

  sequence.add_barrier(position) catch _ { return true }
  _ = sequence.fuse_all(pair) catch _ { none }
  piece = sequence.piece_at(position) else return true
  piece.start == position
}
