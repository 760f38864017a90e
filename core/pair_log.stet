// Lists the ids of the pairs that each new symbol made, in the order of the symbols. Adding one
// here is much cheaper than adding it to a PairTable, and most pairs are gone before anyone looks
// them up. Like the table, it only offers candidates.
import ./hashing { hash_multiplier }
import ./symbols { Pair, Symbol }

// A lookup reads all of a symbol's tags, so a symbol shouldn't log more than this on each side.
pub const max_logged_pairs = 512

pub type PairLog {
  // The entries for the symbol `first_symbol + n` end at `ends[n]`.
  first_symbol: Size = 0,
  ends: List<u32> = [],
  tags: List<u8> = [],
  pub readonly ids: List<u32> = [],
  pub readonly pairs: ProofOnly<List<Pair>> = proof_only([]),
}
  claim @tags.size == @ids.size and @pairs.size == @ids.size and @finished() <= @ids.size
  claim every at, pair in @pairs { @tags[at] == tag_of(pair) }
  claim every at in 0..@finished() { is_among(at, @ends, @pairs[at].newer() - @first_symbol) }

internal fn PairLog.new() -> PairLog {
  claim result.is_fresh()

  PairLog {}
}

internal inline fn PairLog.add(edit self, pair: Pair, id: u32) {
  claim @ids == old @ids + [id] and @pairs == old @pairs + [pair]
  claim @finished() == (old self).finished() and @next_symbol() == (old self).next_symbol()

  @tags.push(tag_of(pair))
  @ids.push(id)
  @pairs = proof_only(@pairs + [pair])
}

// Records that the pairs since the last call were made by this symbol, which is the newest.
internal inline fn PairLog.finish(edit self, symbol: Symbol) {
  proved require Int(symbol) >= @next_symbol()
  proved require every at in @finished()..@ids.size { @pairs[at].newer() == Int(symbol) }
  claim @ids == old @ids and @pairs == old @pairs
  claim @finished() == @ids.size and @next_symbol() == Int(symbol) + 1

  if @ends.is_empty() { @first_symbol = Int(symbol) }
  @ends.grow_to(Int(symbol) - @first_symbol, @ends.last() else 0)
  @ends.push(u32(@ids.size))
}

// Returns an id that was added with this pair, and that `has_pair` accepts.
internal inline fn PairLog.find(self, pair: Pair, has_pair: fn(u32) -> Bool) -> u32? {
  claim if result is some(id) { has_pair(id) }
  claim every at in 0..@finished() {
    if @pairs[at] == pair and has_pair(@ids[at]) { result is not none }
  }

  number = pair.newer() - @first_symbol
  end = try @ends.get(number)
  var at = Int(@ends.get(number - 1) else 0)
  while @tags[at..end].find(tag_of(pair)) is some(offset) {
    at += offset + 1
    if has_pair(@ids[at - 1]) { return @ids[at - 1] }
  }

  none
}

fn tag_of(pair: Pair) -> u8 { u8((pair.bits() *% hash_multiplier) >> 56) }

// The number of entries whose symbol is known, which are the ones that `find` sees.
internal spec fn PairLog.finished(self) -> Int { @ends.last() else 0 }

// The least symbol that may be finished next.
internal spec fn PairLog.next_symbol(self) -> Int { @first_symbol + @ends.size }

internal spec fn PairLog.is_fresh(self) -> Bool { @ids.is_empty() and @next_symbol() == 0 }

// Whether an entry is one of those for the symbol that has this place in `ends`.
spec fn is_among(at: Int, ends: [u32], number: Int) -> Bool {
  0 <= number < ends.size and at < ends[number] and (number == 0 or ends[number - 1] <= at)
}
