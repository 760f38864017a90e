// Ranks pairs by their counts, but only keeps the best of them in order.
//
// The leaders are in a short sorted list, and the next few percent of the pairs wait in bags. The
// rest aren't kept at all, and are found again when the bags run low. So most changes to a count
// cost two comparisons.
//
// Reading can't tidy anything, so whatever it passed over, it would pass over again on every call.
// That's why each rank that's kept is current, and enough are kept whichever pairs have changed.
//
// Some methods read the pairs' current ranks, by `rank_at(id)` for ids below `id_count`.
import ./rank_bags { RankBags, is_read }
import ./ranks { Rank, count_of, has_distinct_ids, id_of, is_falling, is_greater, least_rank }

// Leaders are chosen a bag at a time, but no more are taken once they have this many occurrences.
const enough_occurrences = 2000

const max_leaders = 160

pub type Ranking {
  // All the ranks from `leaders_floor` up, with the greatest last.
  pub readonly leaders: List<Rank> = [],
  leaders_floor: Rank = i128.max_value(),
  // All the other ranks from `floor` up.
  waiting: RankBags = RankBags.new(),
  floor: Rank = i128.max_value(),
}

// Returns a ranking that finds its pairs when it's first settled.
internal fn Ranking.new() -> Ranking {
  claim result.is_valid() and every rank: Rank { not result.has(rank) }
  claim every rank: Rank { result.would_keep(rank) == (rank == i128.max_value()) }

  Ranking {}
}

// Returns the greatest rank, or none if there are no leaders. Once the ranking has been settled,
// that means that there are no pairs.
internal fn Ranking.first(self) -> Rank? {
  proved require @is_valid()
  claim if result is some(first) {
    @has(first) and @would_keep(first) and first >= least_rank and every rank: Rank {
      if @has(rank) { rank <= first }
    }
  }

  @leaders.last()
}

// Returns at most `limit` ranks, from the greatest down.
internal fn Ranking.top(self, limit: Size, id_count: Size, rank_at: fn(Int) -> Rank) -> List<Rank> {
  proved require @tracks(id_count, rank_at)
  claim are_greatest(result, limit, id_count, rank_at)

  if limit <= @size() or @floor == least_rank {
    var top = @leaders.last_items(limit).reversed()
    prove every at, rank in @leaders {
      if at >= @leaders.size - top.size { top[@leaders.size - 1 - at] == rank }
    }

    @waiting.read_top(edit top, limit)
    prove every rank in top { @has(rank) and rank >= @floor }
    return top
  }

  // This reads every id, but there are at most 64 of those for each rank that's asked for.
  var top = greatest_ranks(limit, id_count, rank_at).0
  top.sort_with(is_greater)
  top.truncate(limit)
  top
}

internal inline fn Ranking.add(edit self, rank: Rank) {
  proved require @is_valid() and not @has_id(id_of(rank)) and rank < i128.max_value()
  claim @is_valid() and @keeps_same_range(old self)
  claim every each: Rank {
    @has(each) == ((old self).has(each) or (each == rank and @would_keep(rank)))
  }

  if rank >= @floor { @insert(rank) }
}

// Changes a pair's rank. Either rank may be that of a count of 0.
internal inline fn Ranking.change(edit self, from: Rank, to: Rank) {
  proved require @is_valid() and id_of(to) == id_of(from) and to < i128.max_value()
  proved require if @would_keep(from) { @has(from) } else { not @has_id(id_of(from)) }
  claim @is_valid() and @keeps_same_range(old self)
  claim every each: Rank {
    @has(each)
      == if id_of(each) == id_of(to) {
        each == to and @would_keep(to)
      } else {
        (old self).has(each)
      }
  }

  if from >= @floor { @change_kept(from, to) } else { @add(to) }
}

// Asks for the memory that a change to this id's rank reads first.
internal inline fn Ranking.prefetch(self, id: u32) { @waiting.prefetch(id) }

// Puts the ranking in order after some changes, with at least `wanted` leaders if there are that
// many pairs. Returns true if it had to choose more.
internal inline fn Ranking.settle(
  edit self,
  wanted: Size,
  id_count: Size,
  rank_at: fn(Int) -> Rank,
) -> ignorable Bool {
  proved require @tracks(id_count, rank_at)
  claim @tracks(id_count, rank_at)

  if @needs_refill(id_count) { @refill(id_count, rank_at) }
  if @leaders.size >= wanted { return false }

  @choose_leaders(wanted)
  true
}

fn Ranking.size(self) -> Size { @leaders.size + @waiting.size }

fn Ranking.insert(edit self, rank: Rank) {
  proved require @is_valid() and not @has_id(id_of(rank)) and @floor <= rank < i128.max_value()
  claim @is_valid() and @floor == old @floor
  claim every each: Rank { @has(each) == (each == rank or (old self).has(each)) }

  if rank < @leaders_floor { return @waiting.add(rank) }

  insert_in_order(edit @leaders, rank)
  if @leaders.size > max_leaders { @demote(max_leaders / 4) }
}

inline fn insert_in_order(edit ranks: List<Rank>, rank: Rank) {
  proved require is_rising(ranks) and not ranks.has(rank)
  claim is_rising(ranks)
    and every each: Rank { ranks.has(each) == (each == rank or (old ranks).has(each)) }

  ranks.push(rank)
  var place = ranks.size - 1
  while place > 0 and ranks[place - 1] > rank {
    ranks[place] = ranks[place - 1]
    place -= 1
  }

  ranks[place] = rank
}

fn Ranking.change_kept(edit self, from: Rank, to: Rank) {
  proved require @is_valid() and @has(from) and id_of(to) == id_of(from) and to < i128.max_value()
  claim @is_valid() and @floor == old @floor
  claim every each: Rank {
    @has(each)
      == if id_of(each) == id_of(to) { each == to and to >= @floor } else { (old self).has(each) }
  }

  if from < @leaders_floor {
    if @floor <= to < @leaders_floor { return @waiting.change(from, to) }
    @waiting.remove(from)
  } else if @leaders.last() == from {
    @leaders.pop()
  } else {
    @leaders.remove(@leaders.find_last(from) else panic("a rank above the floor is a leader"))
  }

  prove every each: Rank { @has(each) == (each != from and (old self).has(each)) }
  @add(to)
}

// Makes a bag of the lowest leaders.
fn Ranking.demote(edit self, count: Size) {
  proved require @is_valid() and count > 0
  claim @is_valid()
    and @floor == old @floor
    and every rank: Rank { @has(rank) == (old self).has(rank) }

  @waiting.push(@leaders_floor, copy @leaders[..count])
  @leaders_floor = @leaders[count - 1] + 1
  @leaders.remove_range(0, count)
}

fn Ranking.choose_leaders(edit self, wanted: Size) {
  proved require @is_valid()
  claim @is_valid()
    and @floor == old @floor
    and every rank: Rank { @has(rank) == (old self).has(rank) }

  while @leaders.size < wanted {
    invariant @is_valid() and @floor == old @floor

    (floor, ranks) = @waiting.pop() else return
    @leaders = sorted_before(ranks, @leaders)
    @leaders_floor = floor
  }

  var kept = 0, occurrences = 0
  for rank in reverse @leaders {
    if kept >= wanted and occurrences >= enough_occurrences { break }
    kept += 1
    occurrences += count_of(rank)
  }

  if kept < @leaders.size { @demote(@leaders.size - kept) }
}

inline fn sorted_before(ranks: [Rank], greater: [Rank]) -> List<Rank> {
  proved require has_distinct_ids(ranks) and is_rising(greater)
  proved require every rank in ranks {
    every each in greater { rank < each }
  }

  claim is_rising(result)
    and every rank: Rank { result.has(rank) == (ranks.has(rank) or greater.has(rank)) }

  ranks.sorted() + greater
}

// Returns true if so many ranks are kept that changes are slow, or so few that `top` would be. A
// refill leaves a number that's far from both limits.
inline fn Ranking.needs_refill(self, id_count: Size) -> Bool {
  @size() > id_count / 4 + 4096 or (@size() < id_count / 64 + 512 and @floor > least_rank)
}

// test/crafted_inputs.stet has the size of the bag that this makes of 400,000 pairs, so work that
// out again if the numbers here or in `greatest_ranks` change.
fn Ranking.refill(edit self, id_count: Size, rank_at: fn(Int) -> Rank) {
  proved require has_own_ids(id_count, rank_at)
  claim @tracks(id_count, rank_at)

  (ranks, floor) = greatest_ranks(id_count / 20 + 1024, id_count, rank_at)
  self = Ranking { floor }
  @waiting.push(floor, ranks)
}

// Returns all the ranks from some floor up, in no order, and that floor. There are from `wanted` to
// three times as many, unless fewer pairs occur, and then the floor is `least_rank`.
fn greatest_ranks(wanted: Size, id_count: Size, rank_at: fn(Int) -> Rank) -> (List<Rank>, Rank) {
  proved require has_own_ids(id_count, rank_at)
  claim least_rank <= result.1 and (result.0.size >= wanted or result.1 == least_rank)
  claim are_all_from(result.1, result.0, id_count, rank_at)

  // A sample suggests a floor. If that's too high, the next try goes twice as far down.
  stride = wanted / 64 + 1
  var sample = List.filled_by(id_count / stride, number => rank_at(number * stride))
  sample.sort_with(is_greater)
  var depth = wanted / stride * 5 / 4 + 1
  loop {
    floor = max(sample.get(depth) else least_rank, least_rank)
    var ranks = List<Rank>()
    for id in 0..id_count {
      invariant are_all_from(floor, ranks, id, rank_at)

      rank = rank_at(id)
      if rank >= floor { ranks.push(rank) }
    }

    if ranks.size > 3 * wanted {
      ranks.sort_with(is_greater)
      ranks.truncate(wanted + 1)
      return (ranks, ranks[wanted])
    }

    if ranks.size >= wanted or floor == least_rank { return (ranks, floor) }
    depth *= 2
  }
}

// The claims above are written in terms of these definitions.

internal spec fn Ranking.has(self, rank: Rank) -> Bool { @leaders.has(rank) or @waiting.has(rank) }

internal spec fn Ranking.has_id(self, id: u32) -> Bool {
  @leaders.any(rank => id_of(rank) == id) or @waiting.has_id(id)
}

internal spec fn Ranking.would_keep(self, rank: Rank) -> Bool { rank >= @floor }

internal spec fn Ranking.keeps_same_range(self, other: Ranking) -> Bool { @floor == other.floor }

internal spec fn Ranking.is_valid(self) -> Bool {
  least_rank <= @floor <= @leaders_floor
    and is_rising(@leaders)
    and (every rank in @leaders { @leaders_floor <= rank < i128.max_value() })
    and @waiting.is_valid()
    and @waiting.is_below(@leaders_floor)
    and (@waiting.lowest_floor() else @leaders_floor) == @floor
    and has_distinct_ids(@leaders)
    and every rank in @leaders { not @waiting.has_id(id_of(rank)) }
}

// Whether it has just the current ranks, from its floor up.
internal spec fn Ranking.tracks(self, id_count: Size, rank_at: fn(Int) -> Rank) -> Bool {
  @is_valid()
    and has_own_ids(id_count, rank_at)
    and (every id in 0..id_count {
      if rank_at(id) >= @floor { @has(rank_at(id)) }
    })
    and every rank: Rank {
      if @has(rank) { is_current(rank, id_count, rank_at) }
    }
}

// Whether these are the greatest `limit` ranks of the pairs that occur, from the top down.
internal spec fn are_greatest(
  top: [Rank],
  limit: Int,
  id_count: Size,
  rank_at: fn(Int) -> Rank,
) -> Bool {
  top.size <= limit
    and is_falling(top)
    and (every rank in top { rank >= least_rank and is_current(rank, id_count, rank_at) })
    and every id in 0..id_count {
      if rank_at(id) >= least_rank { is_read(rank_at(id), top, limit) }
    }
}

spec fn is_current(rank: Rank, id_count: Size, rank_at: fn(Int) -> Rank) -> Bool {
  id_of(rank) < id_count and rank_at(id_of(rank)) == rank
}

spec fn has_own_ids(id_count: Size, rank_at: fn(Int) -> Rank) -> Bool {
  0 <= id_count <= 1 << 32
    and every id in 0..id_count { id_of(rank_at(id)) == id and rank_at(id) < i128.max_value() }
}

// Whether these are all the current ranks from a floor up, once each.
spec fn are_all_from(floor: Rank, ranks: [Rank], id_count: Size, rank_at: fn(Int) -> Rank) -> Bool {
  id_count <= 1 << 32
    and has_distinct_ids(ranks)
    and (every rank in ranks { rank >= floor and is_current(rank, id_count, rank_at) })
    and every id in 0..id_count {
      if rank_at(id) >= floor { ranks.has(rank_at(id)) }
    }
}

spec fn is_rising(ranks: [Rank]) -> Bool {
  every j in 0..ranks.size {
    every i in 0..j { ranks[i] < ranks[j] }
  }
}

internal proof fn ids_have_kept_ranks(ranking: Ranking, id: u32) {
  require ranking.is_valid()
  claim ranking.has_id(id) == any rank: Rank { ranking.has(rank) and id_of(rank) == id }
  claim every rank: Rank {
    if ranking.has(rank) { ranking.would_keep(rank) }
  }

  if ranking.waiting.rank_with_id(id) is some(rank) { prove ranking.has(rank) }
  if ranking.leaders.first_where(rank => id_of(rank) == id) is some(rank) {
    prove ranking.has(rank)
  }
}
