// Lists the ids of the pairs that each new symbol made, in the order of the symbols. Adding one
// here is much cheaper than adding it to a PairTable, and most pairs are gone before anyone looks
// them up. Like the table, it only offers candidates.
import ./symbols { Pair, Symbol }

// A lookup reads all of a symbol's tags, so a symbol shouldn't log more than this on each side.
pub const max_logged_pairs = 512

pub type PairLog {
  // The entries for the symbol `first_symbol + n` end at `ends[n]`.
  first_symbol: Size = 0,
  ends: List<u32> = [],
  tags: List<u8> = [],
  pub readonly ids: List<u32> = [],
}

pub fn PairLog.new() -> PairLog { PairLog {} }

pub inline fn PairLog.add(edit self, pair: Pair, id: u32) {
  @tags.push(tag_of(pair))
  @ids.push(id)
}

// Records that the pairs since the last call were made by this symbol, which is the newest.
pub inline fn PairLog.finish(edit self, symbol: Symbol) {
  if @ends.is_empty() { @first_symbol = Int(symbol) }
  @ends.grow_to(Int(symbol) - @first_symbol, @ends.last() else 0)
  @ends.push(u32(@ids.size))
}

// Returns an id that was added with this pair, and that `has_pair` accepts.
pub inline fn PairLog.find(self, pair: Pair, has_pair: fn(u32) -> Bool) -> u32? {
  number = Int(max(pair.left, pair.right)) - @first_symbol
  end = try @ends.get(number)
  var at = Int(@ends.get(number - 1) else 0)
  while @tags[at..end].find(tag_of(pair)) is some(offset) {
    at += offset + 1
    if has_pair(@ids[at - 1]) { return @ids[at - 1] }
  }

  none
}

fn tag_of(pair: Pair) -> u8 { u8((pair.bits() *% 0x9e37_79b9_7f4a_7c15) >> 56) }
