// Numbers the symbols, and remembers what each stands for. A pair always fuses into the same
// symbol, so a symbol alone says how to split it, and how many items it covers.
import ./numbering { number_items }
import ./pair_table { PairTable }
import ./symbols { Pair, Symbol }

pub type Meaning<T> = item(T) | fused(Pair)

// A rule's symbol covers `width` items. If their symbols fit in `spelling`, they're packed there
// from the low bits up, so that expanding it doesn't have to visit its parts.
type Rule { spelling: i128, pair: Pair, width: u32, left_width: u32 }

const spelling_bits = 127

// An item's symbol is its position in `items`. The rules' symbols come after those, in order.
pub type Grammar<T: Key + Copy + Owned> {
  items: Map<T, ()>,
  bits_per_item: Int where 1 <= it <= 32,
  rules: List<Rule> = [],
  rule_numbers: PairTable = PairTable.new(0),
}

// Returns the grammar of an input, and the numbers of its items' symbols.
pub fn Grammar.of(input: [T]) -> (Grammar<T>, List<u32>) {
  (items, symbols) = number_items(input)
  bits_per_item = u32(max(items.size - 1, 1)).bit_width()
  (Grammar { items, bits_per_item }, symbols)
}

pub fn Grammar.size(self) -> Size { @items.size + @rules.size }

pub fn Grammar.symbol_of(self, item: T) -> Symbol? { Symbol(try @items.position(item)) }

pub fn Grammar.meaning(self, symbol: Symbol) -> Meaning<T> {
  if @parts(symbol) is some(pair) { :fused(pair) } else { :item(@items.key_at(Int(symbol))) }
}

// Returns the two symbols that were fused into this one, or none if it's an item's.
pub fn Grammar.parts(self, symbol: Symbol) -> Pair? {
  if Int(symbol) < @items.size { none } else { @rule(symbol).pair }
}

// Returns the number of items that a symbol covers.
pub fn Grammar.width(self, symbol: Symbol) -> Size {
  if Int(symbol) < @items.size { 1 } else { @rule(symbol).width }
}

// Returns the number of items that a fused symbol's left part covers.
pub fn Grammar.left_width(self, symbol: Symbol) -> Size { @rule(symbol).left_width }

// Returns the symbol that a pair fuses into, which is new the first time. Returns none if it would
// be new and the numbers have run out.
pub fn Grammar.fuse(edit self, pair: Pair) -> Symbol? {
  // The newest symbol can't be a part of any other.
  if pair.newer() < @size() - 1 {
    known = @rule_numbers.find(pair, number => @rules[number].pair == pair)
    if known is some(number) { return Symbol(@items.size + number) }
  }

  symbol = try Symbol.of(@size())
  @add_rule(pair)
  symbol
}

// Asks for the memory that fusing a pair reads.
pub inline fn Grammar.prefetch(self, pair: Pair) {
  @prefetch_rule(pair.left)
  @prefetch_rule(pair.right)
  @rule_numbers.prefetch(pair)
}

// Returns the items that a symbol stands for.
pub inline fn Grammar.expand(self, symbol: Symbol) -> List<T> {
  width = @width(symbol)
  if not @is_spelled(width) { return @expand_parts(symbol) }

  var rest = @spelling(symbol)
  List.filled_by(width, _ => @next_item(edit rest))
}

fn Grammar.rule(self, symbol: Symbol) -> read Rule { @rules[Int(symbol) - @items.size] }

inline fn Grammar.prefetch_rule(self, symbol: Symbol) {
  @rules.prefetch(max(Int(symbol) - @items.size, 0))
}

fn Grammar.is_spelled(self, width: Size) -> Bool { width * @bits_per_item <= spelling_bits }

fn Grammar.spelling(self, symbol: Symbol) -> i128 {
  if Int(symbol) < @items.size { i128(symbol) } else { @rule(symbol).spelling }
}

fn Grammar.add_rule(edit self, pair: Pair) {
  left_width = @width(pair.left)
  width = left_width + @width(pair.right)
  spelling: i128 = if @is_spelled(width) {
    @spelling(pair.left) | (@spelling(pair.right) << (left_width * @bits_per_item))
  } else {
    0
  }

  if @rule_numbers.is_full() {
    @rule_numbers = PairTable.new(3 * @rules.size)
    for number, rule in @rules { @rule_numbers.add(rule.pair, u32(number)) }
  }

  @rule_numbers.add(pair, u32(@rules.size))
  @rules.push(Rule { spelling, pair, width: u32(width), left_width: u32(left_width) })
}

// Removes the first item from a spelling, and returns it.
inline fn Grammar.next_item(self, edit spelling: i128) -> T {
  number = u64.wrap(spelling) & ((u64(1) << @bits_per_item) - 1)
  spelling >>= @bits_per_item
  @items.key_at(Int(number))
}

// Expands a symbol that has no spelling. It keeps its own stack, since fusions can be nested as
// deep as the input is long.
fn Grammar.expand_parts(self, symbol: Symbol) -> List<T> {
  var items = List<T>(), pending = List<Symbol>(), next = symbol
  items.reserve_exact(@width(symbol))
  pending.reserve(16)
  loop {
    while not @is_spelled(@width(next)) {
      pair = @rule(next).pair
      @prefetch_rule(pair.right)
      pending.push(pair.right)
      next = pair.left
    }

    var rest = @spelling(next)
    for _ in 0..@width(next) { items.push(@next_item(edit rest)) }

    next = pending.pop() else return items
  }
}
