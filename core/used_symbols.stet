// Remembers which of a vocabulary's symbols a sequence has used, since the others can be fused as
// quickly as new ones. The sequence's own symbols were all used as they were made.
import ./symbols { Symbol }

pub type UsedSymbols { pub readonly vocabulary_size: Size, symbols: Set<Symbol> = Set() }

internal fn UsedSymbols.new(vocabulary_size: Size) -> UsedSymbols {
  UsedSymbols { vocabulary_size }
}

// Records that a symbol is used, and returns true if it wasn't before.
internal inline fn UsedSymbols.add(edit self, symbol: Symbol) -> ignorable Bool {
  claim result == not (old self).has(symbol)
  claim every each: Symbol { @has(each) == (each == symbol or (old self).has(each)) }

  Int(symbol) < @vocabulary_size and @symbols.add(symbol)
}

internal spec fn UsedSymbols.has(self, symbol: Symbol) -> Bool {
  Int(symbol) >= @vocabulary_size or @symbols.has(symbol)
}
