// The vocabulary, with every call that a user can make and what each is proved to do. The claims
// take their limit from promised_limits.stet, which says why that isn't `max_input_size`.
import ./grammar {
  BadEntry, DecodeRefusal, Grammar, Meaning, are_sound_below, flat_lists_are_sound,
}
import ./promised_limits { promised_items }
import ./symbols { Symbol, max_input_size }

// Some symbols, with their numbers and meanings. It never changes, and its copies share its memory.
pub type Vocabulary<T: Key + Copy + Owned> { internal readonly grammar: Grammar<T> }
  claim @grammar.is_flat()

// Returns the vocabulary whose symbols have these meanings, in order of number.
pub fn Vocabulary.new(meanings: [Meaning<T>]) -> Vocabulary<T> fails BadEntry {
  claim if succeeds {
    result.listed() == meanings and are_sound_below(meanings, meanings.size)
  }

  claim if fails BadEntry(bad) { bad.is_first_in(meanings) }

  Vocabulary { grammar: Grammar<T>.listing(meanings) }
}

internal fn Vocabulary.empty() -> Vocabulary<T> { Vocabulary { grammar: Grammar<T>.empty() } }

// Returns the vocabulary that has all of a grammar's symbols.
internal fn Vocabulary.of(grammar: Grammar<T>) -> Vocabulary<T> {
  claim result.listed() == grammar.listed()

  Vocabulary { grammar: grammar.flattened() }
}

// Returns the symbols' meanings in order of number, which is all that has to be saved.
pub fn Vocabulary.meanings(self) -> List<Meaning<T>> {
  claim result == @listed()

  // The list is never refused when it's loaded.
  claim are_sound_below(result, result.size)

  proof flat_lists_are_sound(@grammar)
  @grammar.meanings()
}

// Returns the number of symbols.
pub fn Vocabulary.size(self) -> Size {
  claim result == @listed().size

  @grammar.size()
}

// Returns an item's symbol, or none if it has none.
pub fn Vocabulary.symbol_of(self, item: T) -> Symbol? {
  claim every symbol: Symbol {
    (result == symbol) == (@listed().get(Int(symbol)) == :item(item))
  }

  @grammar.symbol_of(item)
}

// Returns the item that a symbol stands for, or the pair that was fused into it.
pub fn Vocabulary.meaning(self, symbol: Symbol) -> Meaning<T> {
  require Int(symbol) < @size()
  claim result == @listed()[Int(symbol)]
  claim match result {
    :item(item) => @items_of(symbol) == [item]
    :fused(pair) => @items_of(symbol) == @items_of(pair.left) + @items_of(pair.right)
  }

  @grammar.meaning(symbol)
}

// Returns the items that some symbols stand for, in order. It refuses to make more than `limit` of
// them, or more than `max_input_size`.
pub fn Vocabulary.decode(self, symbols: [Symbol], limit: Int = max_input_size) -> List<T>
    fails DecodeRefusal {
  require limit >= 0
  spec items = symbols.flat_map(symbol => @items_of(symbol))
  claim if symbols.find_where(symbol => Int(symbol) >= @size()) is some(first) {
    fails :unknown_symbol(place) and place == first
  } else if items.size > limit or items.size > promised_items() {
    fails :too_long
  } else {
    succeeds and result == items
  }

  // It never gives more items than the limit, and a refusal builds none.
  claim if succeeds { result.size <= limit }
  claim if fails {
    Grammar.expand_all never called and Grammar.next_item never called
  }

  @grammar.decode(symbols, limit)
}

// The claims above are written in terms of these definitions.

// What `meanings` returns.
pub spec fn Vocabulary.listed(self) -> [Meaning<T>] { @grammar.listed() }

// The items that a symbol stands for.
pub spec fn Vocabulary.items_of(self, symbol: Symbol) -> [T] { @grammar.items_of(symbol) }
