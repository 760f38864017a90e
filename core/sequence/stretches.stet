// Makes one piece of a stretch, for `fuse_range`.
part of sequence

// Makes the edits of `fuse_range`. If the symbols run out, it leaves them half done.
fn Sequence.split_and_fuse(edit self, start: Size, end: Size) -> Piece fails Refusal {
  proved require start < end <= @input_size()
  proved require every inside in start + 1..end { not @has_barrier(inside) }
  claim @has_only_been_edited(old self) and @has_only_changed(start, end, old self)
  claim if succeeds { @picture() == (old self).after_fusing_range(start, end) }
  claim if succeeds {
    result.start == start
      and result.end == end
      and @covering(start) == result
      and @items_of(result.symbol) == @input()[start..end]
  } else {
    (fails :out_of_symbols) and (old self).alphabet_size() + (end - start - 1) > promised_symbols()
  }

  @make_edge(start)
  @make_edge(end)
  prove @is_edge(start) and @is_edge(end)
  var piece = @piece_from(start, @end_of(start))
  while piece.end < end {
    invariant @has_only_been_edited(old self) and @has_only_changed(start, end, old self)
    invariant @covering(start) == piece
      and piece.start == start
      and piece.end <= end
      and @is_edge(end)
    invariant @alphabet_size() <= (old self).alphabet_size() + (piece.end - start - 1)
    invariant @picture().after_fusions(start, end) == (old self).after_fusing_range(start, end)

    proof pieces_have_ranges(self, @index.tiling.pieces[piece.end])
    piece = @fuse_at(start)
  }

  proof pieces_stand_for_their_items(self, piece)
  piece
}

// Splits the piece that a boundary falls inside, for as long as it falls inside one.
fn Sequence.make_edge(edit self, boundary: Size) fails Refusal {
  proved require boundary <= @input_size()
  claim succeeds
    and @has_only_been_edited(old self)
    and @alphabet_size() == (old self).alphabet_size()
  claim @has_only_changed(boundary, boundary, old self)
  claim @picture() == (old self).picture().after_splits(boundary)
  claim every at: Int {
    if at == boundary or (old self).is_edge(at) { @is_edge(at) }
  }

  while not @layout.is_edge(boundary) {
    invariant @has_only_been_edited(old self) and @alphabet_size() == (old self).alphabet_size()
    invariant @has_only_changed(boundary, boundary, old self)
    invariant @picture().after_splits(boundary) == (old self).picture().after_splits(boundary)
    invariant every at: Int {
      if (old self).is_edge(at) { @is_edge(at) }
    }

    @split_at(boundary)
  }
}
