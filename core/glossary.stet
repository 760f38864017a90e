// A fixed list of symbols, in which items and pairs may be mixed. Any number of grammars can share
// one, and each numbers its own symbols after it.
part of grammar

// Why an entry in a list of meanings is bad.
pub table Flaw   | message: Str {
  not_earlier    | "it names a symbol that isn't earlier than itself"
  repeat         | "it repeats an earlier entry"
  too_long       | "it stands for more than max_input_size items"
  out_of_symbols | "all 2^32 symbols have been used"
}

// The first bad entry in a list of meanings. Its number is its place in the list, from 0.
pub data BadEntry { number: Size, reason: Flaw }

BadEntry is Shown {
  fn text(self) -> Text { "entry {@number} is refused, since {@reason.message}" }
}

type Glossary<T: Key + Copy + Owned> {
  // An item's number is its position here, and needn't be its symbol.
  items: Map<T, Symbol> = Map(),
  packing: Packing,
  entries: List<Entry> = [],
  fused_symbols: PairTable,
  // For each symbol, a bit for each pair whose newer symbol it is. Most pairs have no rule, and
  // this can usually tell without a lookup in the table, which would miss the cache.
  pair_bits: List<u64> = [],
  words: ProofOnly<List<List<Int>>> = proof_only([]),
}

fn Glossary.new(meanings: [Meaning<T>]) -> Glossary<T> fails BadEntry {
  item_count = meanings.count(meaning => meaning is :item(_))
  var glossary = Glossary<T> {
    packing: Packing.of(min(item_count, 1 << 32)),
    fused_symbols: PairTable.new(2 * (meanings.size - item_count)),
  }

  glossary.entries.reserve_exact(meanings.size)
  for number, meaning in meanings {
    if glossary.flaw(meaning) is some(reason) { fail BadEntry { number, reason } }

    match meaning {
      :item(item) => glossary.add_item(item)
      :fused(pair) => glossary.add_rule(pair)
    }
  }

  glossary
}

fn Glossary.size(self) -> Size { @entries.size }

// Returns the symbol that a pair fuses into, if it has one.
inline fn Glossary.find(self, pair: Pair) -> Symbol? {
  if not @may_have(pair) { return none }

  Symbol(try @fused_symbols.find(pair, symbol => @entries[symbol].parts() == pair))
}

inline fn Glossary.may_have(self, pair: Pair) -> Bool {
  @pair_bits.get(pair.newer()) is some(bits) and is_set(bits, bit_for(pair))
}

fn bit_for(pair: Pair) -> Int { Int((pair.bits() *% 0x9e37_79b9_7f4a_7c15) >> 58) }

// Returns the items that it lacks, and each item's symbol if those take the next numbers. Returns
// none if the numbers would run out.
fn Glossary.symbols_for(self, take items: Map<T, ()>) -> (Map<T, ()>, List<Symbol>)? {
  if @size() == 0 {
    symbols = List.filled_by(items.size, number => Symbol(number))
    return (items, symbols)
  }

  var lacked = Map<T, ()>(), symbols = List<Symbol>()
  symbols.reserve_exact(items.size)
  for number in 0..items.size {
    item = items.key_at(number)
    symbols.push(@items.get(item) else try Symbol.of(@size() + lacked.position_or_insert(item, ())))
  }

  (lacked, symbols)
}

// Returns a packing that has room for some more items, and agrees with the entries' spellings. If
// those are packed too tightly, only single items are spelled, since packing them all again would
// take time in proportion to the glossary.
fn Glossary.packing_with(self, more_items: Size) -> Packing {
  needed = Packing.of(@items.size + more_items)
  if @size() == 0 { return needed }

  if needed.bits <= @packing.bits { @packing } else { Packing { bits: needed.bits, max_width: 1 } }
}

// Returns the reason why the next symbol can't have this meaning, if there is one.
fn Glossary.flaw(self, meaning: Meaning<T>) -> Flaw? {
  match meaning {
    :item(item) if @items.has(item) => :repeat
    :fused(pair) if pair.newer() >= @size() => :not_earlier
    :fused(pair) if @find(pair) is not none => :repeat
    :fused(pair) if @width(pair.left) + @width(pair.right) > max_input_size => :too_long
    else => if @size() == 1 << 32 { :out_of_symbols } else { none }
  }
}

fn Glossary.width(self, symbol: Symbol) -> Size { @entries[Int(symbol)].width }

fn Glossary.add_item(edit self, item: T) {
  number = @items.size
  @items[item] = Symbol(@size())
  @entries.push(Entry.of_item(number))
  @pair_bits.push(0)
  @words = proof_only(@words + [[number]])
}

fn Glossary.add_rule(edit self, pair: Pair) {
  @fused_symbols.add(pair, u32(@size()))
  @entries.push(Entry.of_pair(pair, @entries[Int(pair.left)], @entries[Int(pair.right)], @packing))
  @pair_bits[pair.newer()] = with_bit(@pair_bits[pair.newer()], bit_for(pair))
  @pair_bits.push(0)
  @words = proof_only(@words + [@words[Int(pair.left)] + @words[Int(pair.right)]])
}
