// Says what splits and fusions at one spot do to a sequence's pieces and symbols. It's all for
// claims, and none of it runs. An edit that can't be made leaves the picture as it is.
import ./grammar { Meaning }
import ./promised_limits { promised_symbols }
import ./symbols { Pair, Piece, Symbol }

// It has the piece that covers each position, and each symbol's meaning and number of items.
pub spec data Picture<T: Key + Copy + Owned> {
  coverings: [Piece],
  listed: [Meaning<T>],
  widths: [Int],
}

// Splits the piece that covers a position into its two parts.
internal spec fn Picture.after_split(self, position: Int) -> Picture<T> {
  Piece { symbol, start, end } = @coverings.get(position) else return self
  some(:fused(pair)) = @listed.get(Int(symbol)) else return self
  left_width = @widths.get(Int(pair.left)) else return self
  seam = start + left_width
  if not start < seam < end { return self }

  @with_piece(Piece { symbol: pair.left, start, end: seam })
    .with_piece(Piece { symbol: pair.right, start: seam, end })
}

// Fuses the piece that covers a position with the next. A new pair takes the next number.
internal spec fn Picture.after_fusion(self, position: Int) -> Picture<T> {
  left = @coverings.get(position) else return self
  right = @coverings.get(left.end) else return self
  meaning: Meaning<T> = :fused(Pair { left: left.symbol, right: right.symbol })
  number = @listed.find(meaning) else @listed.size
  if number >= promised_symbols() { return self }

  fused = @with_piece(Piece { symbol: Symbol(number), start: left.start, end: right.end })
  if number < @listed.size { return fused }

  Picture { ..fused, listed: @listed + [meaning], widths: @widths + [right.end - left.start] }
}

// Splits the piece that a boundary falls inside, for as long as it falls inside one.
internal spec fn Picture.after_splits(self, boundary: Int) -> Picture<T> {
  decreases @width_at(boundary)

  piece = @coverings.get(boundary) else return self
  next = @after_split(boundary)
  if piece.start == boundary or next.width_at(boundary) >= @width_at(boundary) { return self }

  next.after_splits(boundary)
}

// Fuses the piece at `start` with the next, for as long as it stops short of `end`.
internal spec fn Picture.after_fusions(self, start: Int, end: Int) -> Picture<T> {
  decreases max(end - @end_at(start), 0)

  next = @after_fusion(start)
  if @end_at(start) >= end or next.end_at(start) <= @end_at(start) { return self }

  next.after_fusions(start, end)
}

spec fn Picture.with_piece(self, piece: Piece) -> Picture<T> {
  coverings = range_list(0, @coverings.size)
    .map(at => if piece.start <= at < piece.end { piece } else { @coverings[at] })
  Picture { ..self, coverings }
}

spec fn Picture.width_at(self, position: Int) -> Int {
  if @coverings.get(position) is some(piece) { max(piece.end - piece.start, 0) } else { 0 }
}

spec fn Picture.end_at(self, position: Int) -> Int { @coverings.get(position)?.end else 0 }
