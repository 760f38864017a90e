// A rank holds a pair, its count and its id in one number, and the commonest pair has the greatest.
// Ties go by the symbols, so that the order doesn't depend on the edits that led to it.
import ./symbols { Pair, Symbol }

pub data PairCount { pair: Pair, count: Size }

pub type Rank = i128

// Every pair that occurs has at least this rank, and a pair whose count is 0 has less.
pub const least_rank: Rank = 1 << 96

internal inline fn rank_of(pair: Pair, count: u32, id: u32) -> Rank {
  claim id_of(result) == id and pair_of(result) == pair and count_of(result) == count
  claim if count < 1 << 31 { result == rank_value(pair, count, id) }

  high = (u64(count) << 32) | u64(~u32(pair.left))
  low = (u64(~u32(pair.right)) << 32) | u64(id)
  (i128(high) <<% 64) | i128(low)
}

internal fn is_greater(a: Rank, b: Rank) -> Bool { a > b }

internal inline fn id_of(rank: Rank) -> u32 { u32.wrap(rank) }

internal inline fn count_of(rank: Rank) -> u32 { u32.wrap(rank >> 96) }

internal inline fn pair_of(rank: Rank) -> Pair {
  Pair { left: Symbol(~u32.wrap(rank >> 64)), right: Symbol(~u32.wrap(rank >> 32)) }
}

internal fn pair_count_of(rank: Rank) -> PairCount {
  PairCount { pair: pair_of(rank), count: count_of(rank) }
}

// What a rank comes to, if its count is below 2^31.
internal spec fn rank_value(pair: Pair, count: u32, id: u32) -> Int {
  (count << 96)
    + ((0xffff_ffff - Int(pair.left)) << 64)
    + ((0xffff_ffff - Int(pair.right)) << 32)
    + id
}

// Whether each rank is greater than all those after it.
internal spec fn is_falling(ranks: [Rank]) -> Bool {
  every j in 0..ranks.size {
    every i in 0..j { ranks[i] > ranks[j] }
  }
}

internal spec fn has_distinct_ids(ranks: [Rank]) -> Bool { ranks.all_distinct(rank => id_of(rank)) }

// Whether one pair ranks above another.
internal spec fn PairCount.comes_before(self, pair: Pair, count: Int) -> Bool {
  if @count != count { return @count > count }
  if @pair.left != pair.left { @pair.left < pair.left } else { @pair.right < pair.right }
}
