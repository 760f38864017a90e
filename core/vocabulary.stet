// The vocabulary, with every call that a user can make and what each is proved to do.
import ./grammar { BadEntry, Grammar, Meaning }
import ./symbols { Symbol, max_input_size }

// Why some symbols weren't decoded. `unknown_symbol` has that symbol's place in the list, from 0.
pub type DecodeRefusal = unknown_symbol(Size) | too_long

DecodeRefusal is Shown {
  fn text(self) -> Text {
    match self {
      :unknown_symbol(place) => "the symbol at place {place} isn't in the vocabulary"
      :too_long => "the symbols stand for more than max_input_size items"
    }
  }
}

// Some symbols, with their numbers and meanings. It never changes, and its copies share its memory.
pub type Vocabulary<T: Key + Copy + Owned> { internal grammar: Grammar<T> }

// Returns the vocabulary whose symbols have these meanings, in order of number.
pub fn Vocabulary.new(meanings: [Meaning<T>]) -> Vocabulary<T> fails BadEntry {
  Vocabulary { grammar: Grammar<T>.listing(meanings) }
}

internal fn Vocabulary.empty() -> Vocabulary<T> { Vocabulary { grammar: Grammar<T>.empty() } }

// Returns the vocabulary that has all of a grammar's symbols.
internal fn Vocabulary.of(grammar: Grammar<T>) -> Vocabulary<T> {
  Vocabulary { grammar: grammar.flattened() }
}

// Returns the symbols' meanings in order of number, which is all that has to be saved.
pub fn Vocabulary.meanings(self) -> List<Meaning<T>> { @grammar.meanings() }

// Returns the number of symbols.
pub fn Vocabulary.size(self) -> Size { @grammar.size() }

// Returns an item's symbol, or none if it has none.
pub fn Vocabulary.symbol_of(self, item: T) -> Symbol? { @grammar.symbol_of(item) }

// Returns the item that a symbol stands for, or the pair that was fused into it.
pub fn Vocabulary.meaning(self, symbol: Symbol) -> Meaning<T> {
  require Int(symbol) < @size()

  @grammar.meaning(symbol)
}

// Returns the items that some symbols stand for, in order.
pub fn Vocabulary.decode(self, symbols: [Symbol]) -> List<T> fails DecodeRefusal {
  if symbols.find_where(symbol => Int(symbol) >= @size()) is some(place) {
    fail :unknown_symbol(place)
  }

  var width: Size = 0
  for symbol in symbols {
    width += @grammar.width(symbol)
    if width > max_input_size { fail :too_long }
  }

  @grammar.expand_all(symbols, width)
}
