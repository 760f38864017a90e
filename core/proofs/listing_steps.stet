// Ties a grammar to the list of its meanings.
part of grammar

// A glossary finds the flaw that the next entry of its list has.
proof fn flaws_are_found<T: Key + Copy + Owned>(
  glossary: Glossary<T>,
  meanings: [Meaning<T>],
  number: Int,
) {
  require 0 <= number < meanings.size, glossary.lists(meanings[..number])
  claim (any earlier in 0..number { meanings[earlier] == meanings[number] })
    == match meanings[number] {
      :item(item) => glossary.items.has(item)
      :fused(pair) => any entry in glossary.entries { entry.parts() == pair }
    }
}

// Symbols that have the same meanings stand for the same items.
internal proof fn meanings_decide_items<T: Key + Copy + Owned>(
  first: Grammar<T>,
  second: Grammar<T>,
  symbol: Symbol,
) {
  require first.listed().is_prefix_of(second.listed()), Int(symbol) < first.size()
  decreases Int(symbol)
  claim first.items_of(symbol) == second.items_of(symbol)

  prove first.listed()[Int(symbol)] == second.listed()[Int(symbol)]

  if first.parts_of(symbol) is some(pair) {
    fusions_join_their_items(first, symbol, pair)
    fusions_join_their_items(second, symbol, pair)
    meanings_decide_items(first, second, pair.left)
    meanings_decide_items(first, second, pair.right)
  }
}

// A list that was built from can be built from again.
internal proof fn flat_lists_are_sound<T: Key + Copy + Owned>(grammar: Grammar<T>) {
  require grammar.is_flat()
  claim are_sound_below(grammar.listed(), grammar.size())

  prove every number in 0..grammar.size() { flaw_in(grammar.listed(), number) is none } by {
    widths_are_listed(grammar, Symbol(number))
  }
}

proof fn widths_are_listed<T: Key + Copy + Owned>(grammar: Grammar<T>, symbol: Symbol) {
  require Int(symbol) < grammar.size()
  decreases Int(symbol)
  claim width_in(grammar.listed(), Int(symbol)) == grammar.word_of(symbol).size

  if grammar.parts_of(symbol) is some(pair) {
    widths_are_listed(grammar, pair.left)
    widths_are_listed(grammar, pair.right)
  }
}
