// Keeps the rules that may be left to apply, so that applying them all needn't visit the others.
import ./grammar { Grammar }
import ./symbols { Pair, Symbol }

// A rule goes by its fused symbol, and may be here more than once.
pub type Agenda { symbols: Heap<Symbol> = Heap() }

internal fn Agenda.new() -> Agenda { Agenda {} }

// Adds the rule of each pair that has one.
internal fn Agenda.add<T: Key + Copy + Owned>(edit self, pairs: [Pair], grammar: Grammar<T>) {
  for pair in pairs { grammar.prefetch_symbol(pair) }

  for pair in pairs {
    if grammar.find(pair) is some(symbol) { @symbols.push(symbol, is_lower) }
  }
}

// Removes the lowest symbol.
internal fn Agenda.pop(edit self) -> Symbol? { @symbols.pop(is_lower) }

internal fn Agenda.size(self) -> Size { @symbols.size }

// Returns the lowest few symbols, and keeps them.
internal fn Agenda.lowest(edit self, count: Size) -> List<Symbol> {
  var lowest = List<Symbol>()
  while lowest.size < count and @symbols.pop(is_lower) is some(symbol) { lowest.push(symbol) }
  for symbol in lowest { @symbols.push(symbol, is_lower) }

  lowest
}

fn is_lower(a: Symbol, b: Symbol) -> Bool { a < b }
