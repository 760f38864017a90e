// Keeps the lists of where each symbol's pieces start, for `split_all`.
part of sequence

// Records a new piece for `split_all`. If most of what's listed is out of date, it's all dropped.
fn Sequence.list_start(edit self, symbol: Symbol, start: Size) {
  claim is_listed(symbol, start, @starts, @grammar) and (old @starts is not none or @starts is none)
  claim every each: Symbol {
    every at: Size {
      if is_listed(each, at, old @starts, @grammar) { is_listed(each, at, @starts, @grammar) }
    }
  }

  most_starts = @most_starts()
  edit starts = @starts else return
  if @grammar.parts(symbol) is not none { starts.add(symbol, start) }
  if starts.size > most_starts { @starts = none }
}

// Records a new piece of one symbol at each of some starts.
inline fn Sequence.list_starts(edit self, symbol: Symbol, starts: [Size]) {
  claim every start in starts { is_listed(symbol, start, @starts, @grammar) }
  claim identical(self, Sequence { ..old self, starts: @starts })

  for start in starts { @list_start(symbol, start) }
}

// With more starts than this, most are out of date, since there's at most one piece for each item.
fn Sequence.most_starts(self) -> Int { 2 * @input_size() }

// Lists where each fused piece starts.
fn Sequence.list_pieces(self) -> PieceStarts {
  claim every piece in @index.tiling.pieces {
    is_listed(piece.symbol, piece.start, result, @grammar)
  }

  var starts = PieceStarts.new()
  pieces = @pieces()
  for at, piece in pieces {
    invariant every each in @index.tiling.pieces[..if at == 0 { 0 } else { pieces[at - 1].end }] {
      is_listed(each.symbol, each.start, starts, @grammar)
    }

    if piece.end - piece.start > 1 { starts.add(piece.symbol, piece.start) }
  }

  starts
}
