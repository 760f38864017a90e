// Reads, fuses and splits the pieces at one spot, and keeps the sequence's parts in step.
part of sequence

inline fn Sequence.start_of(self, position: Size) -> Size {
  claim @covering(position)?.start == result

  start = @layout.start_of(position)
  prove @is_edge(@index.tiling.pieces[position].start)
  start
}

inline fn Sequence.end_of(self, position: Size) -> Size {
  claim @covering(position)?.end == result

  end = @layout.end_of(position)
  proof pieces_have_ranges(self, @index.tiling.pieces[position])
  end
}

inline fn Sequence.piece_from(self, start: Size, end: Size) -> Piece {
  proved require @covering(start) is some(piece) and piece.start == start and piece.end == end
  claim @covering(start) == result and @has_range_of(result)

  proof pieces_have_ranges(self, @index.tiling.pieces[start])
  Piece { symbol: @index.symbol(start, end), start, end }
}

// Returns the symbol that a pair fuses into, or none if the symbols have run out.
inline fn Sequence.symbol_for(edit self, pair: Pair) -> Symbol? {
  claim @grammar.extends(old @grammar) and @index.has_the_pairs_of(old @index)
  claim @original == old @original and @has_barriers_of(old self)
  claim every known: Symbol {
    if (old @grammar).is_fusion_of(known, pair) {
      result == known and identical(@grammar, old @grammar)
    }
  }

  claim if result is some(symbol) {
    @grammar.is_fusion_of(symbol, pair)
      and @has_only_made(symbol, old self)
      and (Int(symbol) < (old self).alphabet_size()
        or (@index.has_no_piece_of(symbol) and @index.can_log_pairs_of(symbol)))
  } else {
    identical(self, old self) and @alphabet_size() == promised_symbols()
  }

  symbol = try @grammar.fuse(pair)
  @index.learn_widths(proof_only(@grammar.widths()))
  symbol
}

// Puts a piece in place of the two that meet at a seam.
fn Sequence.fuse(edit self, fused: Piece, seam: Size, is_only_piece: Bool = false) {
  proved require not @has_barrier(seam) and @index.tiling.can_fuse(fused, seam)
  proved require @index.tiling.pair_at(seam) is some(pair)
    and @grammar.is_fusion_of(fused.symbol, pair)
  proved require @placed.has(fused.symbol)
    and (not is_only_piece or @index.has_no_piece_of(fused.symbol))
  claim @index.tiling == (old @index.tiling).with_piece(fused) and @has_barriers_of(old self)

  proof fusing_tiles(@index.tiling, fused, seam)

  @list_start(fused.symbol, fused.start)
  @layout.join(seam)
  @index.fuse(fused, seam, is_only_piece)
  @size -= 1
  proof losing_edges(old @index.tiling, @index.tiling, [seam], @layout.input_size)
}

// Puts a piece's parts in its place, and returns them.
fn Sequence.split(edit self, whole: Piece, parts: Pair) -> (Piece, Piece) {
  proved require @covering(whole.start) == whole and @grammar.is_fusion_of(whole.symbol, parts)
  claim old @starts is not none or @starts is none
  claim @size == old @size + 1
  claim result.0.symbol == parts.left and result.0.start == whole.start
  claim result.1.symbol == parts.right and result.1.end == whole.end
  claim (old @index.tiling).can_split(result.0, result.1) and @has_barriers_of(old self)
  claim @index.tiling == (old @index.tiling).with_piece(result.0).with_piece(result.1)

  seam = whole.start + @grammar.left_width(whole.symbol)
  left = Piece { symbol: parts.left, start: whole.start, end: seam }
  right = Piece { symbol: parts.right, start: seam, end: whole.end }
  proof splitting_tiles(@index.tiling, left, right)
  for symbol in [parts.left, parts.right] { @placed.add(symbol) }
  @list_start(parts.left, whole.start)
  @list_start(parts.right, seam)
  @layout.cut(seam)
  @index.split(left, right)
  @size += 1
  proof losing_edges(@index.tiling, old @index.tiling, [seam], @layout.input_size)
  (left, right)
}
