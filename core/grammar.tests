import ./numbering { number_items }

// Returns the grammar of an input, and its items' symbols.
fn grammar_of<T: Key + Copy + Owned>(input: [T]) -> (Grammar<T>, List<Symbol>) {
  (items, numbers) = number_items(input)
  (grammar, symbols) = Grammar<T>.empty().with_items(items) else panic("there are numbers left")
  (grammar, numbers.map(number => symbols[number]))
}

test "items are numbered as they first appear" {
  (grammar, symbols) = grammar_of("banana".bytes)
  expect symbols.map(symbol => Int(symbol)) == [0, 1, 2, 1, 2, 1]
  expect grammar.size() == 3
  expect grammar.symbol_of('n') == Symbol(2) and grammar.symbol_of('x') is none
  expect grammar.meaning(2) == :item('n')
}

test "a pair always fuses into the same symbol" {
  var grammar = grammar_of("ban".bytes).0
  expect grammar.fuse(Pair { left: 1, right: 2 }) == Symbol(3)
  expect grammar.fuse(Pair { left: 0, right: 3 }) == Symbol(4)
  expect grammar.fuse(Pair { left: 1, right: 2 }) == Symbol(3)
  expect grammar.size() == 5
  expect grammar.meaning(4) == :fused(Pair { left: 0, right: 3 })
  expect grammar.width(4) == 3 and grammar.expand(4) == "ban".bytes
}

test "a deeply nested symbol expands without overflowing the stack" {
  var grammar = grammar_of("a".bytes).0, symbol = Symbol(0)
  for _ in 0..200_000 {
    symbol = grammar.fuse(Pair { left: symbol, right: 0 }) else panic("there are numbers left")
  }

  expect grammar.expand(symbol) == List.filled(200_001, u8('a'))
}

test "a symbol expands whether or not its spelling fits, for any size of alphabet" {
  input = List.filled_by(each(1, 2, 3, 256, 257), number => number)
  last = input.size - 1
  var grammar = grammar_of(input).0, symbol = Symbol(0), items: List<Int> = [0]
  for width in 2..140 {
    item = if width % 3 == 0 { 0 } else { last }
    pair = if width % 2 == 0 {
      Pair { left: symbol, right: Symbol(item) }
    } else {
      Pair { left: Symbol(item), right: symbol }
    }

    symbol = grammar.fuse(pair) else panic("there are numbers left")
    items.insert(if width % 2 == 0 { items.size } else { 0 }, item)
    expect grammar.expand(symbol) == items and grammar.fuse(pair) == symbol
  }
}
