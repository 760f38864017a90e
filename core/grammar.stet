// Numbers the symbols, and remembers what each stands for. A pair always fuses into the same
// symbol, so a symbol alone says how to split it, and how many items it covers.
part decoding, entries, glossary, proofs/listing_steps, proofs/spelling

import ./hashing { hash_multiplier }
import ./numbering { keys_of }
import ./pair_table { PairTable }
import ./promised_limits { promised_items, promised_symbols }
import ./symbols { Pair, Symbol, max_alphabet_size, max_input_size }
import ./word_bits { is_set, with_bit }

pub type Meaning<T> = item(T) | fused(Pair)

// The first symbols are those of `base`. Then comes one for each of `items`, and then one for each
// of `rules`. The items also have numbers of their own, with those of `base` first.
pub type Grammar<T: Key + Copy + Owned> {
  base: Frozen<Glossary<T>>,
  items: Map<T, ()> = Map(),
  packing: Packing,
  rules: List<Entry> = [],
  rule_numbers: PairTable = PairTable.new(0),
  // For each symbol, the numbers of the items that it stands for.
  pub readonly words: ProofOnly<List<List<Int>>>,
}
  claim @words.size == @size() <= 1 << 32 and @all_items().size <= 1 << @packing.bits
  claim every word in @words { word.size > 0 and @is_word(word) }
  claim @base.words.is_prefix_of(@words) and every number in 0..@items.size {
    @words[@base.size() + number] == [@base.items.size + number]
  }
  claim every number, rule in @rules {
    rule.width > 1 and rule.describes(@first_rule() + number, @words, @packing)
  }
  claim every number, rule in @rules { @rule_numbers.id_of(rule.pair) is some(id) and id == number }
  claim @base.agrees_with(@packing) and every item, _ in @items { not @base.items.has(item) }
  claim every rule in @rules {
    every entry in @base.entries { entry.parts() != rule.pair }
  }

internal fn Grammar.empty() -> Grammar<T> {
  claim result.is_flat() and result.size() == 0

  Grammar<T>.over(Glossary<T> { packing: Packing.of(0), fused_symbols: PairTable.new(0) })
}

// Returns the grammar whose symbols have these meanings, and are all in its base.
internal fn Grammar.listing(meanings: [Meaning<T>]) -> Grammar<T> fails BadEntry {
  claim if succeeds {
    result.is_flat() and result.listed() == meanings and are_sound_below(meanings, meanings.size)
  }

  claim if fails BadEntry(bad) { bad.is_first_in(meanings) }

  Grammar<T>.over(Glossary<T>.new(meanings))
}

// Returns a grammar that has the same symbols, all in its base.
internal fn Grammar.flattened(self) -> Grammar<T> {
  claim result.is_flat() and result.listed() == @listed()

  if @size() == @base.size() { return self }

  Grammar<T>.listing(@meanings()) catch _ { panic("a grammar has no bad entry") }
}

// Returns a grammar that shares this one's base, and has symbols for some items too. Also returns
// each of those items' symbols. Returns none if the numbers would run out.
internal fn Grammar.with_items(self, take items: Map<T, ()>) -> (Grammar<T>, List<Symbol>)? {
  proved require @is_flat()
  claim if result is some((grammar, symbols)) {
    @listed().is_prefix_of(grammar.listed())
      and symbols.size == (old items).size
      and (every number, symbol in symbols {
        grammar.items_of(symbol) == [keys_of(old items)[number]]
      })
      and every number in @size()..grammar.size() {
        grammar.listed()[number] is :item(item) and (old items).has(item)
      }
  } else {
    @size() + (old items).size > 1 << 32
  }

  (new_items, symbols) = try @base.symbols_for(items)
  packing = @base.packing_with(new_items.size)
  words: ProofOnly<List<List<Int>>> =
    proof_only(@base.words + range_list(0, new_items.size).map(new => [@base.items.size + new]))
  (Grammar { base: @base, items: new_items, packing, words }, symbols)
}

internal fn Grammar.size(self) -> Size { @first_rule() + @rules.size }

internal fn Grammar.symbol_of(self, item: T) -> Symbol? {
  claim if result is some(symbol) { @items_of(symbol) == [item] }
  claim every symbol: Symbol {
    if @items_of(symbol) == [item] { result == symbol }
  }

  @base.items.get(item) else Symbol(@base.size() + try @items.position(item))
}

internal fn Grammar.meaning(self, symbol: Symbol) -> Meaning<T> {
  claim Int(symbol) < @size() and result == @meaning_of(symbol)

  if @parts(symbol) is some(pair) { :fused(pair) } else { :item(@item_at(Int(@spelling(symbol)))) }
}

internal fn Grammar.meanings(self) -> List<Meaning<T>> {
  claim result == @listed()

  List.filled_by(@size(), number => @meaning(Symbol(number)))
}

// Returns the two symbols that were fused into this one, or none if it's an item's.
internal fn Grammar.parts(self, symbol: Symbol) -> Pair? {
  claim Int(symbol) < @size() and (result is none) == (@words[Int(symbol)].size == 1)
  claim if result is some(pair) { @is_fusion_of(symbol, pair) }

  @entry(symbol).parts()
}

// Returns the number of items that a symbol covers.
internal fn Grammar.width(self, symbol: Symbol) -> Size {
  claim Int(symbol) < @size() and result == @words[Int(symbol)].size

  @entry(symbol).width
}

// Returns the number of items that a fused symbol's left part covers.
internal fn Grammar.left_width(self, symbol: Symbol) -> Size { @entry(symbol).left_width }

// Returns the symbol that a pair fuses into, if it has one yet.
internal inline fn Grammar.find(self, pair: Pair) -> Symbol? {
  claim every symbol: Symbol { @is_fusion_of(symbol, pair) == (result == symbol) }

  if @base.find(pair) is some(symbol) { return symbol }

  // The newest symbol can't be a part of any other.
  if @rules.is_empty() or pair.newer() >= @size() - 1 { return none }

  Symbol(@first_rule() + try @rule_numbers.find(pair, number => @rules[number].pair == pair))
}

// Returns the symbol that a pair fuses into, which is new the first time. Returns none if it would
// be new and the numbers have run out.
internal fn Grammar.fuse(edit self, pair: Pair) -> Symbol? {
  claim if result is some(symbol) {
    @is_fusion_of(symbol, pair)
      and @size() == max((old self).size(), Int(symbol) + 1)
      and Int(symbol) <= (old self).size()
  } else {
    identical(self, old self)
  }

  claim @extends(old self)
  claim every symbol: Symbol {
    if (old self).is_fusion_of(symbol, pair) { result == symbol and identical(self, old self) }
  }

  if @find(pair) is some(known) { return known }

  symbol = try Symbol.of(@size())
  @add_rule(pair)
  symbol
}

// Asks for the memory that fusing a pair reads.
internal inline fn Grammar.prefetch(self, pair: Pair) {
  @prefetch_entry(pair.left)
  @prefetch_entry(pair.right)
  @prefetch_symbol(pair)
}

// Asks for the memory that `find` reads first.
internal inline fn Grammar.prefetch_symbol(self, pair: Pair) {
  if @base.may_have(pair) { @base.fused_symbols.prefetch(pair) }
  @rule_numbers.prefetch(pair)
}

// Returns the items that a symbol stands for.
internal inline fn Grammar.expand(self, symbol: Symbol) -> List<T> {
  claim result == @items_of(symbol)

  entry = @entry(symbol)
  if not @is_spelled(entry.width) { return @expand_parts(symbol) }

  spec word = @words[Int(symbol)]
  var rest = entry.spelling
  List.filled_by(entry.width, at => {
    invariant rest == packed(word[at..], @packing.bits)

    proof packed_front(word[at..], @packing.bits)
    @next_item(edit rest)
  })
}

// Returns the items that some symbols stand for, of which there are `width` in all.
fn Grammar.expand_all(self, symbols: [Symbol], width: Size) -> List<T> {
  claim result == symbols.flat_map(symbol => @items_of(symbol))

  var items = List<T>(), pending = List<Symbol>()
  items.reserve_exact(width)
  for symbol in symbols { @push_items(edit items, symbol, edit pending) }

  items
}

fn Grammar.over(take base: Glossary<T>) -> Grammar<T> {
  Grammar { packing: base.packing, words: base.words, base: Frozen.of(base) }
}

fn Grammar.first_rule(self) -> Size { @base.size() + @items.size }

inline fn Grammar.entry(self, symbol: Symbol) -> Entry {
  claim result.describes(Int(symbol), @words, @packing) and result.parts() == @parts_of(symbol)

  if Int(symbol) >= @first_rule() { return @rules[Int(symbol) - @first_rule()] }
  if Int(symbol) < @base.size() { return @base.entries[Int(symbol)] }

  Entry.of_item(@base.items.size + Int(symbol) - @base.size())
}

inline fn Grammar.prefetch_entry(self, symbol: Symbol) {
  if Int(symbol) < @base.size() { return @base.entries.prefetch(Int(symbol)) }

  @rules.prefetch(max(Int(symbol) - @first_rule(), 0))
}

// Returns the item that has a number.
inline fn Grammar.item_at(self, number: Int) -> read T {
  claim @all_items().get(number) == result

  known = @base.items.size
  if number < known { @base.items.key_at(number) } else { @items.key_at(number - known) }
}

fn Grammar.is_spelled(self, width: Size) -> Bool { width <= @packing.max_width }

fn Grammar.spelling(self, symbol: Symbol) -> i128 {
  claim Int(symbol) < @size()
  claim if @words[Int(symbol)].size <= @packing.max_width {
    result == packed(@words[Int(symbol)], @packing.bits)
  }

  @entry(symbol).spelling
}

fn Grammar.add_rule(edit self, pair: Pair) {
  proved require @size() < 1 << 32 and every symbol: Symbol { not @is_fusion_of(symbol, pair) }
  claim @extends(old self) and @size() == (old self).size() + 1
  claim @is_fusion_of(Symbol((old self).size()), pair)

  rule = Entry.of_pair(pair, @entry(pair.left), @entry(pair.right), @packing)
  proof packed_join(@words[Int(pair.left)], @words[Int(pair.right)], @packing.bits)
  if @rule_numbers.is_full() { @rule_numbers = table_of(@rules) }

  @rule_numbers.add(pair, u32(@rules.size))
  @rules.push(rule)
  @words = proof_only(@words + [@words[Int(pair.left)] + @words[Int(pair.right)]])
}

// Returns a table of the rules' numbers, with room for twice as many more.
fn table_of(rules: [Entry]) -> PairTable {
  proved require every j in 0..rules.size {
    every i in 0..j { rules[i].pair != rules[j].pair }
  }

  claim every number, rule in rules { result.id_of(rule.pair) is some(id) and id == number }

  var table = PairTable.new(3 * rules.size)
  for number, rule in rules { table.add(rule.pair, u32(number)) }

  table
}

// Removes the first item from a spelling, and returns it.
inline fn Grammar.next_item(self, edit spelling: i128) -> T {
  proved require spelling >= 0
  claim spelling == old spelling / (1 << @packing.bits)
  claim @all_items().get(old spelling % (1 << @packing.bits)) == result

  number = u64.wrap(spelling) & ((u64(1) << @packing.bits) - 1)
  spelling >>= @packing.bits
  @item_at(Int(number))
}

// Expands a symbol that has no spelling.
fn Grammar.expand_parts(self, symbol: Symbol) -> List<T> {
  claim result == @items_of(symbol)

  var items = List<T>(), pending = List<Symbol>()
  items.reserve_exact(@width(symbol))
  pending.reserve(16)
  @push_items(edit items, symbol, edit pending)
  items
}

// Adds a symbol's items to a list. It keeps its own stack in `pending`, since fusions can be nested
// as deep as the input is long.
inline fn Grammar.push_items(
  self,
  edit items: List<T>,
  symbol: Symbol,
  edit pending: List<Symbol>,
) {
  proved require pending.is_empty()
  claim items == old items + @items_of(symbol) and pending.is_empty()

  spec all = items + @items_of(symbol)
  var next = symbol
  loop {
    invariant items + @items_of(next) + @items_to_come(pending) == all

    while not @is_spelled(@width(next)) {
      invariant items + @items_of(next) + @items_to_come(pending) == all

      pair = @entry(next).pair
      @prefetch_entry(pair.right)
      prove @items_of(next) == @items_of(pair.left) + @items_of(pair.right)
      pending.push(pair.right)
      next = pair.left
    }

    @push_spelled(edit items, next)
    next = pending.pop() else return
  }
}

// Adds the items of a symbol that has a spelling to a list.
inline fn Grammar.push_spelled(self, edit items: List<T>, symbol: Symbol) {
  proved require Int(symbol) < @size()
  proved require @words[Int(symbol)].size <= @packing.max_width
  claim items == old items + @items_of(symbol)

  spec word = @words[Int(symbol)]
  var rest = @spelling(symbol)
  for at in 0..@width(symbol) {
    invariant rest == packed(word[at..], @packing.bits)

    proof packed_front(word[at..], @packing.bits)
    items.push(@next_item(edit rest))
  }
}

// The claims above are written in terms of these definitions.

// The items that a symbol stands for.
internal spec fn Grammar.items_of(self, symbol: Symbol) -> [T] {
  claim result.size == @word_of(symbol).size

  word = @words.get(Int(symbol)) else return []
  word.map(number => @item(number))
}

// All the symbols' meanings, in order of number.
internal spec fn Grammar.listed(self) -> [Meaning<T>] {
  claim result.size == @size()
  claim every number, meaning in result { meaning == @meaning_of(Symbol(number)) }

  range_list(0, @size()).map(number => @meaning_of(Symbol(number)))
}

internal spec fn Grammar.meaning_of(self, symbol: Symbol) -> Meaning<T> {
  require Int(symbol) < @size()

  if @parts_of(symbol) is some(pair) { :fused(pair) } else { :item(@item(@words[Int(symbol)][0])) }
}

// Whether all its symbols are in its base.
internal spec fn Grammar.is_flat(self) -> Bool { @size() == @base.size() }

internal spec fn Grammar.word_of(self, symbol: Symbol) -> [Int] { @words.get(Int(symbol)) else [] }

internal spec fn Grammar.item(self, number: Int) -> T {
  require 0 <= number < @all_items().size

  @all_items()[number]
}

// The items in the order of their numbers.
spec fn Grammar.all_items(self) -> [T] {
  @base.items.entry_list().map(entry => entry.key) + @items.entry_list().map(entry => entry.key)
}

internal spec fn Grammar.is_word(self, word: [Int]) -> Bool {
  every item in word { 0 <= item < @all_items().size }
}

internal spec fn Grammar.widths(self) -> [Int] { @words.map(word => word.size) }

internal spec fn Grammar.parts_of(self, symbol: Symbol) -> Pair? {
  entry = try (@base.entries.get(Int(symbol)) else @rules.get(Int(symbol) - @first_rule()))
  entry.parts()
}

internal spec fn Grammar.is_fusion_of(self, symbol: Symbol, pair: Pair) -> Bool {
  @parts_of(symbol) == pair
}

// Whether each of an earlier grammar's symbols still means the same.
internal spec fn Grammar.extends(self, earlier: Grammar<T>) -> Bool {
  identical(@base, earlier.base)
    and identical(@items, earlier.items)
    and earlier.rules.is_prefix_of(@rules)
    and earlier.words.is_prefix_of(@words)
}

// The items of a stack of symbols, from its top down.
spec fn Grammar.items_to_come(self, pending: [Symbol]) -> [T] {
  top = pending.last() else return []
  @items_of(top) + @items_to_come(pending[..pending.size - 1])
}

internal proof fn fusions_join_their_items<T: Key + Copy + Owned>(
  grammar: Grammar<T>,
  symbol: Symbol,
  pair: Pair,
) {
  require grammar.is_fusion_of(symbol, pair)
  claim pair.newer() < Int(symbol) < grammar.size()
  claim grammar.word_of(symbol) == grammar.word_of(pair.left) + grammar.word_of(pair.right)
}
