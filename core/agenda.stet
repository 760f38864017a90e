// Keeps the rules that may be left to apply, so that applying them all needn't visit the others.
import ./grammar { Grammar }
import ./symbols { Pair, Symbol }

// A rule goes by its fused symbol, and may be here more than once.
pub type Agenda { symbols: Heap<Symbol> = Heap() }
  claim is_heap(@symbols.items(), is_lower)

internal fn Agenda.new() -> Agenda {
  claim every symbol: Symbol { not result.has(symbol) }

  Agenda {}
}

// Adds the rule of each pair that has one.
internal fn Agenda.add<T: Key + Copy + Owned>(edit self, pairs: [Pair], grammar: Grammar<T>) {
  claim @has_rules_of(pairs, grammar) and every symbol: Symbol {
    if (old self).has(symbol) { @has(symbol) }
  }

  for pair in pairs { grammar.prefetch_symbol(pair) }

  for at, pair in pairs {
    invariant @has_rules_of(pairs[..at], grammar)

    if grammar.find(pair) is some(symbol) { @push(symbol) }
  }
}

// Removes the lowest symbol.
internal fn Agenda.pop(edit self) -> Symbol? {
  claim every symbol: Symbol {
    if (old self).has(symbol) {
      result is some(lowest) and lowest <= symbol and (lowest == symbol or @has(symbol))
    }
  }

  @symbols.pop(is_lower)
}

internal fn Agenda.size(self) -> Size { @symbols.size }

// Returns the lowest few symbols, and keeps them.
internal fn Agenda.lowest(edit self, count: Size) -> List<Symbol> {
  claim every symbol: Symbol {
    if (old self).has(symbol) { @has(symbol) }
  }

  var lowest = List<Symbol>()
  while lowest.size < count { lowest.push(@pop() else break) }

  for at, symbol in lowest {
    invariant every each: Symbol {
      if (old self).has(each) { @has(each) or lowest[at..].has(each) }
    }

    @push(symbol)
  }

  lowest
}

inline fn Agenda.push(edit self, symbol: Symbol) {
  claim every each: Symbol {
    if each == symbol or (old self).has(each) { @has(each) }
  }

  @symbols.push(symbol, is_lower)
}

fn is_lower(a: Symbol, b: Symbol) -> Bool { a < b }

// The claims above are written in terms of these definitions.

internal spec fn Agenda.has(self, symbol: Symbol) -> Bool { @symbols.items().has(symbol) }

internal spec fn Agenda.has_rules_of<T: Key + Copy + Owned>(
  self,
  pairs: [Pair],
  grammar: Grammar<T>,
) -> Bool {
  every symbol: Symbol {
    if grammar.parts_of(symbol) is some(pair) and pairs.has(pair) { @has(symbol) }
  }
}

internal spec fn Agenda.has_rule_of<T: Key + Copy + Owned>(
  self,
  pair: Pair,
  grammar: Grammar<T>,
) -> Bool {
  every symbol: Symbol {
    if grammar.is_fusion_of(symbol, pair) { @has(symbol) }
  }
}
