// Numbers the symbols, and remembers what each stands for. A pair always fuses into the same
// symbol, so a symbol alone says how to split it, and how many items it covers.
import ./symbols { Pair, Symbol }

pub type Meaning<T> = item(T) | fused(Pair)

// An item's symbol is its position in `items`. The rules' symbols come after those, in order.
// A rule's value is the number of items that its symbol covers.
pub type Grammar<T: Key + Copy + Owned> { items: Map<T, ()>, rules: Map<Pair, u32> }

// Returns the grammar of an input, and the input as symbols.
pub fn Grammar.of(input: [T]) -> (Grammar<T>, List<Symbol>) {
  var items = Map<T, ()>()
  symbols = input.map(item => Symbol(items.position_or_insert(item, ())))
  (Grammar { items, rules: Map() }, symbols)
}

pub fn Grammar.size(self) -> Size { @items.size + @rules.size }

pub fn Grammar.symbol_of(self, item: T) -> Symbol? { Symbol(try @items.position(item)) }

pub fn Grammar.meaning(self, symbol: Symbol) -> Meaning<T> {
  if @parts(symbol) is some(pair) { :fused(pair) } else { :item(@items.key_at(Int(symbol))) }
}

// Returns the two symbols that were fused into this one, or none if it's an item's.
pub fn Grammar.parts(self, symbol: Symbol) -> Pair? {
  if Int(symbol) < @items.size { none } else { @rules.key_at(Int(symbol) - @items.size) }
}

// Returns the number of items that a symbol covers.
pub fn Grammar.width(self, symbol: Symbol) -> Size {
  if Int(symbol) < @items.size { 1 } else { @rules.value_at(Int(symbol) - @items.size) }
}

// Returns the symbol that a pair fuses into, which is new the first time. Returns none if it would
// be new and the numbers have run out.
pub fn Grammar.fuse(edit self, pair: Pair) -> Symbol? {
  symbol = try Symbol.of(@items.size + (@rules.position(pair) else @rules.size))
  width = @width(pair.left) + @width(pair.right)
  @rules[pair] = u32(width)
  symbol
}

// Returns the items that a symbol stands for. It keeps its own stack, since fusions can be nested
// as deep as the input is long.
pub fn Grammar.expand(self, symbol: Symbol) -> List<T> {
  var items = List<T>(), pending: List<Symbol> = [symbol]
  while pending.pop() is some(next) {
    match @meaning(next) {
      :item(item) => items.push(item)
      :fused(pair) => pending.extend([pair.right, pair.left])
    }
  }

  items
}
