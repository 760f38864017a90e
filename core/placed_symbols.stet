// Remembers which of a vocabulary's symbols have ever been placed in a sequence, as the symbol of a
// fused piece. The others can be fused as quickly as ones that have just been made. A sequence's
// own symbols were all placed as they were made.
import ./symbols { Symbol }

pub type PlacedSymbols { pub readonly vocabulary_size: Size, symbols: Set<Symbol> = Set() }

internal fn PlacedSymbols.new(vocabulary_size: Size) -> PlacedSymbols {
  PlacedSymbols { vocabulary_size }
}

// Records that a symbol has been placed, and returns true if it never was before.
internal inline fn PlacedSymbols.add(edit self, symbol: Symbol) -> ignorable Bool {
  claim result == not (old self).has(symbol)
  claim every each: Symbol { @has(each) == (each == symbol or (old self).has(each)) }

  Int(symbol) < @vocabulary_size and @symbols.add(symbol)
}

internal spec fn PlacedSymbols.has(self, symbol: Symbol) -> Bool {
  Int(symbol) >= @vocabulary_size or @symbols.has(symbol)
}
