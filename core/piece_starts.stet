// Lists where each symbol's pieces start. A start stays listed after its piece has gone.
import ./symbols { Symbol }

pub type PieceStarts { by_symbol: Map<Symbol, List<u32>> = Map(), pub readonly size: Size = 0 }

internal fn PieceStarts.new() -> PieceStarts { PieceStarts {} }

internal fn PieceStarts.add(edit self, symbol: Symbol, start: Size) {
  claim @has(symbol, start)
  claim every each: Symbol {
    every at: Size {
      if (old self).has(each, at) { @has(each, at) }
    }
  }

  @by_symbol.get_or_insert(symbol, []).push(u32(start))
  @size += 1
}

// Returns a symbol's starts in no order, and forgets them.
internal fn PieceStarts.remove_all(edit self, symbol: Symbol) -> List<u32> {
  claim every at: Size {
    if (old self).has(symbol, at) { result.any(start => start == at) }
  }

  claim every each: Symbol {
    every at: Size {
      if each != symbol and (old self).has(each, at) { @has(each, at) }
    }
  }

  starts = @by_symbol.swap_remove(symbol) else return []
  @size -= starts.size
  starts
}

internal spec fn PieceStarts.has(self, symbol: Symbol, start: Int) -> Bool {
  opaque
  @by_symbol.get(symbol) is some(starts) and starts.any(each => each == start)
}
