// A fixed list of symbols, in which items and pairs may be mixed. Any number of grammars can share
// one, and each numbers its own symbols after it.
part of grammar

// Why an entry in a list of meanings is bad.
pub table Flaw   | message: Str {
  not_earlier    | "it names a symbol that isn't earlier than itself"
  repeat         | "it repeats an earlier entry"
  too_long       | "it stands for more than max_input_size items"
  out_of_symbols | "all 2^32 symbols have been used"
}

// The first bad entry in a list of meanings. Its number is its place in the list, from 0.
pub data BadEntry { number: Size, reason: Flaw }

BadEntry is Shown {
  fn text(self) -> Text { "entry {@number} is refused, since {@reason.message}" }
}

type Glossary<T: Key + Copy + Owned> {
  // An item's number is its position here, and needn't be its symbol.
  items: Map<T, Symbol> = Map(),
  packing: Packing,
  entries: List<Entry> = [],
  fused_symbols: PairTable,
  // For each symbol, a bit for each pair whose newer symbol it is. Most pairs have no rule, and
  // this can usually tell without a lookup in the table, which would miss the cache.
  pair_bits: List<u64> = [],
  words: ProofOnly<List<List<Int>>> = proof_only([]),
}
  claim @words.size == @entries.size <= 1 << 32 and @pair_bits.size == @entries.size
  claim @items.size <= @entries.size and @items.size <= 1 << @packing.bits
  claim every word in @words {
    0 < word.size < 1 << 31 and every item in word { 0 <= item < @items.size }
  }
  claim every symbol, entry in @entries { entry.describes(symbol, @words, @packing) }
  claim every symbol, entry in @entries {
    if entry.width > 1 {
      @fused_symbols.id_of(entry.pair) is some(id) and id == symbol and @may_have(entry.pair)
    } else {
      @items.entry_list().get(@words[symbol][0]) is some(item) and Int(item.value) == symbol
    }
  }
  claim every number, item in @items.entry_list() { @words.get(Int(item.value)) == [number] }

fn Glossary.new(meanings: [Meaning<T>]) -> Glossary<T> fails BadEntry {
  claim if succeeds {
    result.lists(meanings) and are_sound_below(meanings, meanings.size)
  }

  claim if fails BadEntry(bad) { bad.is_first_in(meanings) }

  item_count = meanings.count(meaning => meaning is :item(_))
  var glossary = Glossary<T> {
    packing: Packing.of(min(item_count, 1 << 32)),
    fused_symbols: PairTable.new(2 * (meanings.size - item_count)),
  }

  glossary.entries.reserve_exact(meanings.size)
  for number, meaning in meanings {
    invariant glossary.lists(meanings[..number]) and are_sound_below(meanings, number)
    invariant every symbol, entry in glossary.entries { entry.width == width_in(meanings, symbol) }
    invariant glossary.items.size == meanings[..number].count(each => each is :item(_))
    invariant min(item_count, 1 << 32) <= 1 << glossary.packing.bits

    proof flaws_are_found(glossary, meanings, number)
    if glossary.flaw(meaning) is some(reason) { fail BadEntry { number, reason } }

    match meaning {
      :item(item) => glossary.add_item(item)
      :fused(pair) => glossary.add_rule(pair)
    }
  }

  glossary
}

fn Glossary.size(self) -> Size { @entries.size }

// Returns the symbol that a pair fuses into, if it has one.
inline fn Glossary.find(self, pair: Pair) -> Symbol? {
  claim if result is some(symbol) { @parts_of(symbol) == pair }
  claim every symbol, entry in @entries {
    if entry.parts() == pair { result is some(found) and Int(found) == symbol }
  }

  if not @may_have(pair) { return none }

  Symbol(try @fused_symbols.find(pair, symbol => @entries.get(symbol)?.parts() == pair))
}

inline fn Glossary.may_have(self, pair: Pair) -> Bool {
  @pair_bits.get(pair.newer()) is some(bits) and is_set(bits, bit_for(pair))
}

fn bit_for(pair: Pair) -> Int { Int((pair.bits() *% hash_multiplier) >> 58) }

// Returns the items that it lacks, and each item's symbol if those take the next numbers. Returns
// none if the numbers would run out.
fn Glossary.symbols_for(self, take items: Map<T, ()>) -> (Map<T, ()>, List<Symbol>)? {
  require items.size <= 1 << 32
  claim if result is some((lacked, symbols)) {
    @size() + lacked.size <= 1 << 32
      and symbols.size == (old items).size
      and (every item, _ in lacked { (old items).has(item) and not @items.has(item) })
      and every number, symbol in symbols { @gives(keys_of(old items)[number], symbol, lacked) }
  } else {
    @size() + (old items).size > 1 << 32
  }

  if @size() == 0 {
    symbols = List.filled_by(items.size, number => Symbol(number))
    return (items, symbols)
  }

  var lacked = Map<T, ()>(), symbols = List<Symbol>()
  symbols.reserve_exact(items.size)
  for number in 0..items.size {
    invariant symbols.size == number and lacked.size <= number and @size() + lacked.size <= 1 << 32

    item = items.key_at(number)
    symbols.push(@items.get(item) else try Symbol.of(@size() + lacked.position_or_insert(item, ())))
  }

  (lacked, symbols)
}

// Returns a packing that has room for some more items, and agrees with the entries' spellings. If
// those are packed too tightly, only single items are spelled, since packing them all again would
// take time in proportion to the glossary.
fn Glossary.packing_with(self, more_items: Size) -> Packing {
  claim @items.size + more_items <= 1 << result.bits and @agrees_with(result)

  needed = Packing.of(@items.size + more_items)
  if @size() == 0 { return needed }

  if needed.bits <= @packing.bits { @packing } else { Packing { bits: needed.bits, max_width: 1 } }
}

// Returns the reason why the next symbol can't have this meaning, if there is one.
fn Glossary.flaw(self, meaning: Meaning<T>) -> Flaw? {
  match meaning {
    :item(item) if @items.has(item) => :repeat
    :fused(pair) if pair.newer() >= @size() => :not_earlier
    :fused(pair) if @find(pair) is not none => :repeat
    :fused(pair) if @width(pair.left) + @width(pair.right) > max_input_size => :too_long
    else => if @size() == max_alphabet_size { :out_of_symbols } else { none }
  }
}

fn Glossary.width(self, symbol: Symbol) -> Size { @entries[Int(symbol)].width }

fn Glossary.add_item(edit self, item: T) {
  proved require not @items.has(item) and @items.size < 1 << @packing.bits
  claim @has_added(:item(item), old self) and @items.size == old @items.size + 1

  number = @items.size
  @items[item] = Symbol(@size())
  @entries.push(Entry.of_item(number))
  @pair_bits.push(0)
  @words = proof_only(@words + [[number]])
}

fn Glossary.add_rule(edit self, pair: Pair) {
  proved require @size() < 1 << 32 and every entry in @entries { entry.parts() != pair }
  proved require pair.newer() < @size() and @width(pair.left) + @width(pair.right) <= max_input_size
  claim @has_added(:fused(pair), old self) and @items.size == old @items.size

  rule = Entry.of_pair(pair, @entries[Int(pair.left)], @entries[Int(pair.right)], @packing)
  proof packed_join(@words[Int(pair.left)], @words[Int(pair.right)], @packing.bits)
  @fused_symbols.add(pair, u32(@size()))
  @entries.push(rule)
  @pair_bits[pair.newer()] = with_bit(@pair_bits[pair.newer()], bit_for(pair))
  @pair_bits.push(0)
  @words = proof_only(@words + [@words[Int(pair.left)] + @words[Int(pair.right)]])
}

// The claims above are written in terms of these definitions.

// The number of items that an entry in a list of meanings stands for.
internal spec fn width_in<T: Key + Copy + Owned>(meanings: [Meaning<T>], number: Int) -> Int {
  decreases max(number, 0)

  if meanings.get(number) is some(:fused(pair)) and pair.newer() < number {
    width_in(meanings, Int(pair.left)) + width_in(meanings, Int(pair.right))
  } else {
    1
  }
}

// What's wrong with an entry in a list of meanings, if anything is.
internal spec fn flaw_in<T: Key + Copy + Owned>(meanings: [Meaning<T>], number: Int) -> Flaw? {
  meaning = try meanings.get(number)
  if meaning is :fused(pair) and max(Int(pair.left), Int(pair.right)) >= number {
    return :not_earlier
  }

  if any earlier in 0..number { meanings[earlier] == meaning } { return :repeat }
  if width_in(meanings, number) > promised_items() { return :too_long }

  if number >= promised_symbols() { :out_of_symbols } else { none }
}

internal spec fn are_sound_below<T: Key + Copy + Owned>(meanings: [Meaning<T>], end: Int) -> Bool {
  every number in 0..end { flaw_in(meanings, number) is none }
}

internal spec fn BadEntry.is_first_in<T: Key + Copy + Owned>(self, meanings: [Meaning<T>]) -> Bool {
  flaw_in(meanings, @number) == @reason and are_sound_below(meanings, @number)
}

spec fn Glossary.parts_of(self, symbol: Symbol) -> Pair? { (try @entries.get(Int(symbol))).parts() }

spec fn Glossary.means(self, symbol: Int, meaning: Meaning<T>) -> Bool {
  match meaning {
    :item(item) => @items.get(item) is some(found) and Int(found) == symbol
    :fused(pair) => @entries.get(symbol) is some(entry) and entry.parts() == pair
  }
}

spec fn Glossary.lists(self, meanings: [Meaning<T>]) -> Bool {
  @size() == meanings.size and every symbol, meaning in meanings { @means(symbol, meaning) }
}

spec fn Glossary.has_added(self, meaning: Meaning<T>, earlier: Glossary<T>) -> Bool {
  @size() == earlier.size() + 1
    and @means(earlier.size(), meaning)
    and earlier.entries.is_prefix_of(@entries)
    and (every item, symbol in earlier.items { @items.get(item) == symbol })
    and @packing == earlier.packing
}

// Whether this is an item's symbol, if those that it lacks take the next numbers.
spec fn Glossary.gives(self, item: T, symbol: Symbol, lacked: Map<T, ()>) -> Bool {
  @items.get(item) == symbol or keys_of(lacked).get(Int(symbol) - @size()) == item
}

// Whether each spelling that a packing would read is right here.
spec fn Glossary.agrees_with(self, packing: Packing) -> Bool {
  @size() == 0 or packing == @packing or packing.max_width == 1
}
