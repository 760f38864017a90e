// Defines the terms that a sequence's claims are written in. None of it runs.
part of sequence

// The items that the sequence was made from.
pub spec fn Sequence.input(self) -> [T] { @original.map(number => @grammar.item(number)) }

// What `piece_at` returns.
pub spec fn Sequence.covering(self, position: Int) -> Piece? { @index.tiling.pieces.get(position) }

// What `piece_at` returns for each position in turn.
pub spec fn Sequence.coverings(self) -> [Piece] { @index.tiling.pieces }

// What `meaning` returns for each symbol in turn.
pub spec fn Sequence.listed(self) -> [Meaning<T>] { @grammar.listed() }

// What `expand` returns.
pub spec fn Sequence.items_of(self, symbol: Symbol) -> [T] { @grammar.items_of(symbol) }

// Goes through the pieces from left to right, and returns where a pair's occurrences start. After
// each one it goes on from its end, so they don't overlap.
pub spec fn Sequence.search(self, pair: Pair) -> [Int] { @search_from(0, pair) }

pub spec fn Sequence.search_from(self, from: Int, pair: Pair) -> [Int] {
  decreases max(@input_size() - from, 0)

  left = @covering(from) else return []
  right = @covering(left.end) else return []
  if left.symbol == pair.left and right.symbol == pair.right and not @has_barrier(left.end) {
    [from] + @search_from(right.end, pair)
  } else {
    @search_from(left.end, pair)
  }
}

// What would cover each position if I went through the symbols below `end`, from the lowest up, and
// fused each fused one's pair everywhere.
pub spec fn Sequence.after_rules(self, end: Int) -> [Piece] {
  decreases max(end, 0)

  if not 0 < end <= @alphabet_size() { return @coverings() }
  (symbol, before) = (Symbol(end - 1), @after_rules(end - 1))
  pair = @grammar.parts_of(symbol) else return before
  fused_at(@search_in(before, 0, pair), symbol, before)
}

// What `search_from` would find if these pieces covered the positions.
pub spec fn Sequence.search_in(self, coverings: [Piece], from: Int, pair: Pair) -> [Int] {
  decreases max(coverings.size - from, 0)

  left = coverings.get(from) else return []
  right = coverings.get(left.end) else return []
  if not from < left.end < right.end { return [] }
  if left.symbol == pair.left and right.symbol == pair.right and not @has_barrier(left.end) {
    [from] + @search_in(coverings, right.end, pair)
  } else {
    @search_in(coverings, left.end, pair)
  }
}

// What covers each position once the piece at each of some starts has been fused with the next.
pub spec fn fused_at(starts: [Int], symbol: Symbol, coverings: [Piece]) -> [Piece] {
  coverings.map(piece => {
    if starts.has(piece.start) and coverings.get(piece.end) is some(right) {
      Piece { symbol, start: piece.start, end: right.end }
    } else if coverings.get(piece.start - 1) is some(left) and starts.has(left.start) {
      Piece { symbol, start: left.start, end: piece.end }
    } else {
      piece
    }
  })
}

spec fn Sequence.picture(self) -> Picture<T> {
  Picture { coverings: @coverings(), listed: @listed(), widths: @grammar.widths() }
}

// What there would be if I split the pieces that either end of a range falls inside, and then fused
// the range's pieces from the left.
spec fn Sequence.after_fusing_range(self, start: Int, end: Int) -> Picture<T> {
  @picture().after_splits(start).after_splits(end).after_fusions(start, end)
}

// Whether making one piece of a range would leave two sequences with the same pieces and symbols.
pub spec fn Sequence.would_end_like(self, other: Sequence<T>, start: Int, end: Int) -> Bool {
  @after_fusing_range(start, end) == other.after_fusing_range(start, end)
}

// Whether these are the commonest `limit` of the pairs that occur, in order and with their counts.
pub spec fn Sequence.are_commonest(self, top: [PairCount], limit: Int) -> Bool {
  top.size <= limit
    and (every each in top { each.count > 0 and each.count == @search(each.pair).size })
    and (every j in 0..top.size {
      every i in 0..j { top[i].comes_before(top[j].pair, top[j].count) }
    })
    and every pair: Pair {
      count = @search(pair).size
      count == 0
        or top.any(each => each.pair == pair)
        or (top.size == limit and every each in top { each.comes_before(pair, count) })
    }
}

// Whether each position is in the piece that it was, or in a part of one that had this symbol.
pub spec fn Sequence.has_only_split(self, symbol: Symbol, earlier: Sequence<T>) -> Bool {
  every at in 0..earlier.input_size() {
    @covering(at) is some(piece)
      and earlier.covering(at) is some(whole)
      and (piece == whole or (whole.symbol == symbol and @is_part_of(piece, whole)))
  }
}

// Whether each piece that ended by `start`, or started from `end` on, is still there.
pub spec fn Sequence.has_only_changed(self, start: Int, end: Int, earlier: Sequence<T>) -> Bool {
  every at: Int {
    if earlier.covering(at) is some(piece) and (piece.end <= start or piece.start >= end) {
      @covering(at) == piece
    }
  }
}

// Whether a symbol is one that there was, or else has the next number, and no other has been made.
pub spec fn Sequence.has_only_made(self, symbol: Symbol, earlier: Sequence<T>) -> Bool {
  Int(symbol) <= earlier.alphabet_size()
    and @alphabet_size() == max(earlier.alphabet_size(), Int(symbol) + 1)
}

// Whether a piece is one of the two that were fused to make another.
pub spec fn Sequence.is_part_of(self, part: Piece, whole: Piece) -> Bool {
  pair = @grammar.parts_of(whole.symbol) else return false
  (part.symbol == pair.left and part.start == whole.start)
    or (part.symbol == pair.right and part.end == whole.end)
}

// Whether a piece starts or ends just before this position.
pub spec fn Sequence.is_edge(self, position: Int) -> Bool { @layout.is_edge(position) }

// Whether a piece's range runs from one edge to the next.
pub spec fn Sequence.has_range_of(self, piece: Piece) -> Bool {
  piece.start < piece.end
    and @is_edge(piece.start)
    and @is_edge(piece.end)
    and every inside in piece.start + 1..piece.end { not @is_edge(inside) }
}

// Whether the ranges run from 0 to `end`, with each starting where the one before it ends.
pub spec fn covers_up_to(pieces: [Piece], end: Int) -> Bool {
  if pieces.is_empty() { return end == 0 }

  pieces[0].start == 0
    and pieces[pieces.size - 1].end == end
    and every i in 1..pieces.size { pieces[i].start == pieces[i - 1].end }
}
