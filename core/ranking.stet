// Ranks pairs by their counts, but only keeps the best of them in order.
//
// The leaders are in a short sorted list. The next few percent of the pairs wait in bags, where a
// rank isn't lowered until its turn comes. The rest aren't kept at all, and are found again when
// the bags run low. So most changes to a count cost one comparison.
//
// Some methods read the pairs' current ranks, by `rank_at(id)` for ids below `id_count`.
import ./rank_bags { RankBags }
import ./ranks { Rank, count_of, id_of, least_rank, pair_of }

// Leaders are chosen a bag at a time, but no more are taken once they have this many occurrences.
const enough_occurrences = 2000

const max_leaders = 160

pub type Ranking {
  // All the ranks from `leaders_floor` up, with the greatest last.
  pub readonly leaders: List<Rank> = [],
  leaders_floor: Rank = i128.max_value(),
  // For each other pair from `floor` up, these have its rank or a greater one that it used to have.
  // They may have more than one, and some for pairs that have gone.
  waiting: RankBags = RankBags.new(),
  floor: Rank = i128.max_value(),
}

// Returns a ranking that finds its pairs when it's first settled.
pub fn Ranking.new() -> Ranking { Ranking {} }

// Returns the greatest rank, if the ranking has been settled since it last changed.
pub fn Ranking.first(self) -> Rank? { @leaders.last() }

// Returns at most `limit` ranks, from the greatest down.
pub fn Ranking.top(self, limit: Size, id_count: Size, rank_at: fn(Int) -> Rank) -> List<Rank> {
  var top = @leaders.last_items(limit).reversed()

  // A rank that has fallen is held back until the bag that it now belongs in has been read.
  var held = Heap<Rank>()
  for place in reverse 0..@waiting.floors.size {
    if top.size == limit or (limit > @size() and @floor > least_rank) { break }

    for listed in @waiting.ranks_in(place) {
      if current_rank(listed, rank_at) is some(rank) { held.push(rank, is_greater) }
    }

    while top.size < limit and held.peek() is some(rank) and rank >= @waiting.floors[place] {
      if top.last() != rank { top.push(rank) }
      _ = held.pop(is_greater)
    }
  }

  if top.size == limit or @floor == least_rank { return top }

  top = greatest_ranks(limit, id_count, rank_at).0
  top.sort_with(is_greater)
  top.truncate(limit)
  top
}

pub inline fn Ranking.add(edit self, rank: Rank) {
  if rank >= @floor { @insert(rank) }
}

// Changes a pair's rank. Either rank may be that of a count of 0.
pub inline fn Ranking.change(edit self, from: Rank, to: Rank) {
  if from >= @leaders_floor { @change_leader(from, to) } else if to > from { @add(to) }
}

// Puts the ranking in order after some changes, with at least `wanted` leaders if there are that
// many pairs. Returns true if it had to choose more.
pub inline fn Ranking.settle(
  edit self,
  wanted: Size,
  id_count: Size,
  rank_at: fn(Int) -> Rank,
) -> ignorable Bool {
  if @leaders.size >= wanted and @waiting.size <= id_count / 2 + 1024 { return false }

  @choose_leaders(wanted, id_count, rank_at)
  true
}

fn Ranking.size(self) -> Size { @leaders.size + @waiting.size }

fn Ranking.insert(edit self, rank: Rank) {
  if rank < @leaders_floor { return @waiting.add(rank) }

  @leaders.push(rank)
  var place = @leaders.size - 1
  while place > 0 and @leaders[place - 1] > rank {
    @leaders[place] = @leaders[place - 1]
    place -= 1
  }

  @leaders[place] = rank
  if @leaders.size > max_leaders { @demote(max_leaders / 4) }
}

fn Ranking.change_leader(edit self, from: Rank, to: Rank) {
  if @leaders.last() == from {
    @leaders.pop()
  } else {
    @leaders.remove(@leaders.find_last(from) else panic("a rank above the floor is a leader"))
  }

  @add(to)
}

// Makes a bag of the lowest leaders.
fn Ranking.demote(edit self, count: Size) {
  @waiting.push(@leaders_floor, copy @leaders[..count])
  @leaders_floor = @leaders[count - 1] + 1
  @leaders.remove_range(0, count)
}

fn Ranking.choose_leaders(edit self, wanted: Size, id_count: Size, rank_at: fn(Int) -> Rank) {
  if @waiting.size > id_count / 2 + 1024 { @refill(id_count, rank_at) }

  while @leaders.size < wanted {
    if @floor > least_rank and @waiting.size <= id_count / 256 { @refill(id_count, rank_at) }

    (floor, listed) = @waiting.pop() else return
    @promote(floor, listed, rank_at)
  }

  var kept = 0, occurrences = 0
  for rank in reverse @leaders {
    if kept >= wanted and occurrences >= enough_occurrences { break }
    kept += 1
    occurrences += count_of(rank)
  }

  if kept < @leaders.size { @demote(@leaders.size - kept) }
}

// Makes leaders of the ranks that were in the top bag, unless they've fallen below its floor.
fn Ranking.promote(edit self, floor: Rank, listed: [Rank], rank_at: fn(Int) -> Rank) {
  // This loop has no branch, so its reads overlap.
  var ranks = listed.map(rank => rank_at(id_of(rank)))

  var kept = 0
  for at in 0..ranks.size {
    rank = current_rank(listed[at], _ => ranks[at]) else continue
    if rank >= floor {
      ranks[kept] = rank
      kept += 1
    } else if rank >= @floor {
      @waiting.add(rank)
    }
  }

  ranks.truncate(kept)
  ranks.sort()
  ranks.dedup()
  ranks.extend(@leaders)
  @leaders = ranks
  @leaders_floor = floor
}

fn Ranking.refill(edit self, id_count: Size, rank_at: fn(Int) -> Rank) {
  (ranks, floor) = greatest_ranks(id_count / 10 + 128, id_count, rank_at)
  self = Ranking { floor }
  @waiting.push(floor, ranks)
}

// Returns the rank that a waiting one has become. Returns none if its pair has gone, or has risen
// and so been added again.
inline fn current_rank(listed: Rank, rank_at: fn(Int) -> Rank) -> Rank? {
  rank = rank_at(id_of(listed))
  if least_rank <= rank <= listed and pair_of(rank) == pair_of(listed) { rank } else { none }
}

fn is_greater(a: Rank, b: Rank) -> Bool { a > b }

// Returns all the ranks from some floor up, in no order, and that floor. There are from `wanted` to
// three times as many, unless fewer pairs occur, and then the floor is `least_rank`.
fn greatest_ranks(wanted: Size, id_count: Size, rank_at: fn(Int) -> Rank) -> (List<Rank>, Rank) {
  // A sample suggests a floor. If that's too high, the next try goes twice as far down.
  stride = wanted / 64 + 1
  var sample = List.filled_by(id_count / stride, number => rank_at(number * stride))
  sample.sort_with(is_greater)
  var depth = wanted / stride * 5 / 4 + 1
  loop {
    floor = max(sample.get(depth) else least_rank, least_rank)
    var ranks = List<Rank>()
    for id in 0..id_count {
      rank = rank_at(id)
      if rank >= floor { ranks.push(rank) }
    }

    if ranks.size > 3 * wanted {
      ranks.sort_with(is_greater)
      ranks.truncate(wanted + 1)
      return (ranks, ranks[wanted])
    }

    if ranks.size >= wanted or floor == least_rank { return (ranks, floor) }
    depth *= 2
  }
}
