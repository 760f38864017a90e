// The vocabulary, with every call that a user can make and what each is proved to do.
import ./grammar { BadEntry, Grammar, Meaning }
import ./symbols { Symbol }

// Some symbols, with their numbers and meanings. It never changes, and its copies share its memory.
pub type Vocabulary<T: Key + Copy + Owned> { grammar: Grammar<T> }

// Returns the vocabulary whose symbols have these meanings, in order of number.
pub fn Vocabulary.new(meanings: [Meaning<T>]) -> Vocabulary<T> fails BadEntry {
  Vocabulary { grammar: Grammar<T>.listing(meanings) }
}

// Returns the symbols' meanings in order of number, which is all that has to be saved.
pub fn Vocabulary.meanings(self) -> List<Meaning<T>> { @grammar.meanings() }

// Returns the number of symbols.
pub fn Vocabulary.size(self) -> Size { @grammar.size() }

// Returns an item's symbol, or none if it has none.
pub fn Vocabulary.symbol_of(self, item: T) -> Symbol? { @grammar.symbol_of(item) }

// Returns the item that a symbol stands for, or the pair that was fused into it.
pub fn Vocabulary.meaning(self, symbol: Symbol) -> Meaning<T> {
  require Int(symbol) < @size()

  @grammar.meaning(symbol)
}
