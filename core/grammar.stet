// Numbers the symbols, and remembers what each stands for. A pair always fuses into the same
// symbol, so a symbol alone says how to split it, and how many items it covers.
part proofs/spelling

import ./numbering { number_items }
import ./pair_table { PairTable }
import ./symbols { Pair, Symbol }

pub type Meaning<T> = item(T) | fused(Pair)

// A rule's symbol covers `width` items. If their symbols fit in `spelling`, they're packed there
// from the low bits up, so that expanding it doesn't have to visit its parts.
type Rule { spelling: i128, pair: Pair, width: u32, left_width: u32 }

const spelling_bits = 127

// An item's symbol is its position in `items`. The rules' symbols come after those, in order.
pub type Grammar<T: Key + Copy + Owned> {
  items: Map<T, ()>,
  bits_per_item: Int where 1 <= it <= 32,
  rules: List<Rule> = [],
  rule_numbers: PairTable = PairTable.new(0),
  // For each symbol, the symbols of the items that it stands for.
  pub readonly words: ProofOnly<List<List<Int>>>,
}
  claim @words.size == @items.size + @rules.size <= 1 << 32 and @items.size <= 1 << @bits_per_item
  claim every word in @words {
    word.size > 0 and every item in word { 0 <= item < @items.size }
  }
  claim every item in 0..@items.size { @words[item] == [item] }
  claim every number, rule in @rules {
    rule.describes(@items.size + number, @words, @bits_per_item)
  }
  claim every number, rule in @rules { @rule_numbers.id_of(rule.pair) is some(id) and id == number }

// Returns the grammar of an input, and the numbers of its items' symbols.
internal fn Grammar.of(input: [T]) -> (Grammar<T>, List<u32>) {
  claim result.1.size == input.size
  claim every word in result.0.words { word.size == 1 }
  claim every number in result.1 { result.0.word_of(Symbol(number)) == [Int(number)] }
  claim result.0.is_word(result.1.map(number => Int(number)))
  claim every at, number in result.1 { result.0.item(number) == input[at] }

  (items, symbols) = number_items(input)
  bits_per_item = u32(max(items.size - 1, 1)).bit_width()
  words: ProofOnly<List<List<Int>>> = proof_only(range_list(0, items.size).map(item => [item]))
  (Grammar { items, bits_per_item, words }, symbols)
}

internal fn Grammar.size(self) -> Size { @items.size + @rules.size }

internal fn Grammar.symbol_of(self, item: T) -> Symbol? { Symbol(try @items.position(item)) }

internal fn Grammar.meaning(self, symbol: Symbol) -> Meaning<T> {
  if @parts(symbol) is some(pair) { :fused(pair) } else { :item(@items.key_at(Int(symbol))) }
}

// Returns the two symbols that were fused into this one, or none if it's an item's.
internal fn Grammar.parts(self, symbol: Symbol) -> Pair? {
  claim Int(symbol) < @size() and (result is none) == (@words[Int(symbol)].size == 1)
  claim if result is some(pair) { @is_fusion_of(symbol, pair) }

  if Int(symbol) < @items.size { none } else { @rule(symbol).pair }
}

// Returns the number of items that a symbol covers.
internal fn Grammar.width(self, symbol: Symbol) -> Size {
  claim Int(symbol) < @size() and result == @words[Int(symbol)].size

  if Int(symbol) < @items.size { 1 } else { @rule(symbol).width }
}

// Returns the number of items that a fused symbol's left part covers.
internal fn Grammar.left_width(self, symbol: Symbol) -> Size { @rule(symbol).left_width }

// Returns the symbol that a pair fuses into, which is new the first time. Returns none if it would
// be new and the numbers have run out.
internal fn Grammar.fuse(edit self, pair: Pair) -> Symbol? {
  claim if result is some(symbol) {
    @is_fusion_of(symbol, pair)
      and @size() == max((old self).size(), Int(symbol) + 1)
      and Int(symbol) <= (old self).size()
  } else {
    identical(self, old self)
  }

  claim @extends(old self)
  claim every number, rule in old @rules {
    if rule.pair == pair {
      result is some(symbol) and Int(symbol) == @items.size + number
    }
  }

  // The newest symbol can't be a part of any other.
  if pair.newer() < @size() - 1 {
    known = @rule_numbers.find(pair, number => @rules[number].pair == pair)
    if known is some(number) { return Symbol(@items.size + number) }
  }

  symbol = try Symbol.of(@size())
  @add_rule(pair)
  symbol
}

// Asks for the memory that fusing a pair reads.
internal inline fn Grammar.prefetch(self, pair: Pair) {
  @prefetch_rule(pair.left)
  @prefetch_rule(pair.right)
  @rule_numbers.prefetch(pair)
}

// Returns the items that a symbol stands for.
internal inline fn Grammar.expand(self, symbol: Symbol) -> List<T> {
  claim result == @items_of(symbol)

  width = @width(symbol)
  if not @is_spelled(width) { return @expand_parts(symbol) }

  spec word = @words[Int(symbol)]
  var rest = @spelling(symbol)
  List.filled_by(width, at => {
    invariant rest == packed(word[at..], @bits_per_item)

    proof packed_front(word[at..], @bits_per_item)
    @next_item(edit rest)
  })
}

fn Grammar.rule(self, symbol: Symbol) -> read Rule { @rules[Int(symbol) - @items.size] }

inline fn Grammar.prefetch_rule(self, symbol: Symbol) {
  @rules.prefetch(max(Int(symbol) - @items.size, 0))
}

fn Grammar.is_spelled(self, width: Size) -> Bool { width * @bits_per_item <= spelling_bits }

fn Grammar.spelling(self, symbol: Symbol) -> i128 {
  claim Int(symbol) < @size()
  claim if @words[Int(symbol)].size * @bits_per_item <= spelling_bits {
    result == packed(@words[Int(symbol)], @bits_per_item)
  }

  if Int(symbol) < @items.size { i128(symbol) } else { @rule(symbol).spelling }
}

fn Grammar.add_rule(edit self, pair: Pair) {
  proved require @size() < 1 << 32 and every rule in @rules { rule.pair != pair }
  claim @extends(old self) and @size() == (old self).size() + 1
  claim @is_fusion_of(Symbol((old self).size()), pair)

  left_width = @width(pair.left)
  width = left_width + @width(pair.right)
  spelling: i128 = if @is_spelled(width) { @joined_spelling(pair, left_width) } else { 0 }
  if @rule_numbers.is_full() { @rule_numbers = table_of(@rules) }

  @rule_numbers.add(pair, u32(@rules.size))
  @rules.push(Rule { spelling, pair, width: u32(width), left_width: u32(left_width) })
  @words = proof_only(@words + [@words[Int(pair.left)] + @words[Int(pair.right)]])
}

inline fn Grammar.joined_spelling(self, pair: Pair, left_width: Size) -> i128 {
  proved require pair.newer() < @size()
  spec left = @words[Int(pair.left)]
  spec right = @words[Int(pair.right)]
  proved require left_width == left.size
  proved require (left.size + right.size) * @bits_per_item <= spelling_bits
  claim result == packed(left + right, @bits_per_item)

  proof packed_join(left, right, @bits_per_item)
  @spelling(pair.left) + (@spelling(pair.right) << (left_width * @bits_per_item))
}

// Returns a table of the rules' numbers, with room for twice as many more.
fn table_of(rules: [Rule]) -> PairTable {
  proved require every j in 0..rules.size {
    every i in 0..j { rules[i].pair != rules[j].pair }
  }

  claim every number, rule in rules { result.id_of(rule.pair) is some(id) and id == number }

  var table = PairTable.new(3 * rules.size)
  for number, rule in rules { table.add(rule.pair, u32(number)) }

  table
}

// Removes the first item from a spelling, and returns it.
inline fn Grammar.next_item(self, edit spelling: i128) -> T {
  proved require spelling >= 0
  claim spelling == old spelling / (1 << @bits_per_item)
  claim @items.entry_list().get(old spelling % (1 << @bits_per_item))?.key == result

  number = u64.wrap(spelling) & ((u64(1) << @bits_per_item) - 1)
  spelling >>= @bits_per_item
  @items.key_at(Int(number))
}

// Expands a symbol that has no spelling. It keeps its own stack, since fusions can be nested as
// deep as the input is long.
fn Grammar.expand_parts(self, symbol: Symbol) -> List<T> {
  claim result == @items_of(symbol)

  var items = List<T>(), pending = List<Symbol>(), next = symbol
  items.reserve_exact(@width(symbol))
  pending.reserve(16)
  loop {
    invariant items + @items_of(next) + @items_to_come(pending) == @items_of(symbol)

    while not @is_spelled(@width(next)) {
      invariant items + @items_of(next) + @items_to_come(pending) == @items_of(symbol)

      pair = @rule(next).pair
      @prefetch_rule(pair.right)
      prove @items_of(next) == @items_of(pair.left) + @items_of(pair.right)
      pending.push(pair.right)
      next = pair.left
    }

    @push_spelled(edit items, next)
    next = pending.pop() else return items
  }
}

// Adds the items of a symbol that has a spelling to a list.
inline fn Grammar.push_spelled(self, edit items: List<T>, symbol: Symbol) {
  proved require Int(symbol) < @size()
  proved require @words[Int(symbol)].size * @bits_per_item <= spelling_bits
  claim items == old items + @items_of(symbol)

  spec word = @words[Int(symbol)]
  var rest = @spelling(symbol)
  for at in 0..@width(symbol) {
    invariant rest == packed(word[at..], @bits_per_item)
    invariant items == old items + @items_of(symbol)[..at]

    proof packed_front(word[at..], @bits_per_item)
    items.push(@next_item(edit rest))
  }
}

// The claims above are written in terms of these definitions.

// The items that a symbol stands for.
internal spec fn Grammar.items_of(self, symbol: Symbol) -> [T] {
  claim result.size == @word_of(symbol).size

  word = @words.get(Int(symbol)) else return []
  word.map(number => @item(number))
}

internal spec fn Grammar.word_of(self, symbol: Symbol) -> [Int] { @words.get(Int(symbol)) else [] }

internal spec fn Grammar.item(self, number: Int) -> T {
  require 0 <= number < @items.size

  @items.entry_list()[number].key
}

internal spec fn Grammar.is_word(self, word: [Int]) -> Bool {
  every item in word { 0 <= item < @items.size }
}

internal spec fn Grammar.widths(self) -> [Int] { @words.map(word => word.size) }

internal spec fn Grammar.parts_of(self, symbol: Symbol) -> Pair? {
  @rules.get(Int(symbol) - @items.size)?.pair
}

internal spec fn Grammar.is_fusion_of(self, symbol: Symbol, pair: Pair) -> Bool {
  @parts_of(symbol) == pair
}

// Whether each of an earlier grammar's symbols still means the same.
internal spec fn Grammar.extends(self, earlier: Grammar<T>) -> Bool {
  identical(@items, earlier.items)
    and earlier.rules.is_prefix_of(@rules)
    and earlier.words.is_prefix_of(@words)
}

// The items of a stack of symbols, from its top down.
spec fn Grammar.items_to_come(self, pending: [Symbol]) -> [T] {
  top = pending.last() else return []
  @items_of(top) + @items_to_come(pending[..pending.size - 1])
}

internal proof fn fusions_join_their_items<T: Key + Copy + Owned>(
  grammar: Grammar<T>,
  symbol: Symbol,
  pair: Pair,
) {
  require grammar.is_fusion_of(symbol, pair)
  claim pair.newer() < Int(symbol) < grammar.size()
  claim grammar.word_of(symbol) == grammar.word_of(pair.left) + grammar.word_of(pair.right)
}

spec fn Rule.describes(self, symbol: Int, words: [List<Int>], bits_per_item: Int) -> Bool {
  @pair.newer() < symbol < words.size
    and words[symbol] == words[Int(@pair.left)] + words[Int(@pair.right)]
    and @width == words[symbol].size
    and @left_width == words[Int(@pair.left)].size
    and (@width * bits_per_item > spelling_bits
      or @spelling == packed(words[symbol], bits_per_item))
}
