// Shows that each of `fuse_range`'s edits, made by hand, leaves it with just the rest to make.
part of sequence

pub proof fn splitting_on_the_way<T: Key + Copy + Owned>(
  before: Sequence<T>,
  now: Sequence<T>,
  start: Int,
  end: Int,
) {
  spec boundary = if before.is_edge(start) { end } else { start }

  require 0 <= start < end <= before.input_size(), not before.is_edge(boundary)
  require now.picture() == before.picture().after_split(boundary)

  claim now.would_end_like(before, start, end)
  claim if before.is_edge(start) { now.is_edge(start) }

  prove now.picture().after_splits(boundary) == before.picture().after_splits(boundary)
  if before.is_edge(start) {
    prove now.is_edge(start)
    edges_need_no_splits(before, start)
    edges_need_no_splits(now, start)
  }
}

pub proof fn fusing_on_the_way<T: Key + Copy + Owned>(
  before: Sequence<T>,
  now: Sequence<T>,
  start: Int,
  end: Int,
) {
  require before.is_edge(start), before.is_edge(end), now.is_edge(start), now.is_edge(end)
  require before.covering(start) is some(left)
    and now.covering(start) is some(fused)
    and left.end < fused.end <= end
  require now.picture() == before.picture().after_fusion(start)
  claim now.would_end_like(before, start, end)

  edges_need_no_splits(before, start)
}

pub proof fn one_piece_is_the_end<T: Key + Copy + Owned>(
  sequence: Sequence<T>,
  start: Int,
  end: Int,
) {
  require sequence.is_edge(start), sequence.is_edge(end)
  require sequence.covering(start) is some(piece) and piece.end >= end
  claim sequence.after_fusing_range(start, end) == sequence.picture()
}

proof fn edges_need_no_splits<T: Key + Copy + Owned>(sequence: Sequence<T>, boundary: Int) {
  require sequence.is_edge(boundary)
  claim sequence.picture().after_splits(boundary) == sequence.picture()
}
