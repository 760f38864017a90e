// Ranks pairs by their counts, but only keeps the best of them in order.
//
// The leaders are in a short sorted list, and the next few percent of the pairs wait in bags. The
// rest aren't kept at all, and are found again when the bags run low. So most changes to a count
// cost two comparisons.
//
// Reading can't tidy anything, so whatever it passed over, it would pass over again on every call.
// That's why each rank that's kept is current, and enough are kept whichever pairs have changed.
//
// Some methods read the pairs' current ranks, by `rank_at(id)` for ids below `id_count`.
import ./rank_bags { RankBags }
import ./ranks { Rank, count_of, is_greater, least_rank }

// Leaders are chosen a bag at a time, but no more are taken once they have this many occurrences.
const enough_occurrences = 2000

const max_leaders = 160

pub type Ranking {
  // All the ranks from `leaders_floor` up, with the greatest last.
  pub readonly leaders: List<Rank> = [],
  leaders_floor: Rank = i128.max_value(),
  // All the other ranks from `floor` up.
  waiting: RankBags = RankBags.new(),
  floor: Rank = i128.max_value(),
}

// Returns a ranking that finds its pairs when it's first settled.
pub fn Ranking.new() -> Ranking { Ranking {} }

// Returns the greatest rank, if the ranking has been settled since it last changed.
pub fn Ranking.first(self) -> Rank? { @leaders.last() }

// Returns at most `limit` ranks, from the greatest down.
pub fn Ranking.top(self, limit: Size, id_count: Size, rank_at: fn(Int) -> Rank) -> List<Rank> {
  if limit <= @size() or @floor == least_rank {
    var top = @leaders.last_items(limit).reversed()
    @waiting.read_top(edit top, limit)
    return top
  }

  // This reads every id, but there are at most 64 of those for each rank that's asked for.
  var top = greatest_ranks(limit, id_count, rank_at).0
  top.sort_with(is_greater)
  top.truncate(limit)
  top
}

pub inline fn Ranking.add(edit self, rank: Rank) {
  if rank >= @floor { @insert(rank) }
}

// Changes a pair's rank. Either rank may be that of a count of 0.
pub inline fn Ranking.change(edit self, from: Rank, to: Rank) {
  if from >= @floor { @change_kept(from, to) } else { @add(to) }
}

// Asks for the memory that a change to this id's rank reads first.
pub inline fn Ranking.prefetch(self, id: u32) { @waiting.prefetch(id) }

// Puts the ranking in order after some changes, with at least `wanted` leaders if there are that
// many pairs. Returns true if it had to choose more.
pub inline fn Ranking.settle(
  edit self,
  wanted: Size,
  id_count: Size,
  rank_at: fn(Int) -> Rank,
) -> ignorable Bool {
  if @needs_refill(id_count) { @refill(id_count, rank_at) }
  if @leaders.size >= wanted { return false }

  @choose_leaders(wanted)
  true
}

fn Ranking.size(self) -> Size { @leaders.size + @waiting.size }

fn Ranking.insert(edit self, rank: Rank) {
  if rank < @leaders_floor { return @waiting.add(rank) }

  @leaders.push(rank)
  var place = @leaders.size - 1
  while place > 0 and @leaders[place - 1] > rank {
    @leaders[place] = @leaders[place - 1]
    place -= 1
  }

  @leaders[place] = rank
  if @leaders.size > max_leaders { @demote(max_leaders / 4) }
}

fn Ranking.change_kept(edit self, from: Rank, to: Rank) {
  if from < @leaders_floor {
    if @floor <= to < @leaders_floor { return @waiting.change(from, to) }
    @waiting.remove(from)
  } else if @leaders.last() == from {
    @leaders.pop()
  } else {
    @leaders.remove(@leaders.find_last(from) else panic("a rank above the floor is a leader"))
  }

  @add(to)
}

// Makes a bag of the lowest leaders.
fn Ranking.demote(edit self, count: Size) {
  @waiting.push(@leaders_floor, copy @leaders[..count])
  @leaders_floor = @leaders[count - 1] + 1
  @leaders.remove_range(0, count)
}

fn Ranking.choose_leaders(edit self, wanted: Size) {
  while @leaders.size < wanted {
    (floor, ranks) = @waiting.pop() else return
    @leaders = ranks.sorted() + @leaders
    @leaders_floor = floor
  }

  var kept = 0, occurrences = 0
  for rank in reverse @leaders {
    if kept >= wanted and occurrences >= enough_occurrences { break }
    kept += 1
    occurrences += count_of(rank)
  }

  if kept < @leaders.size { @demote(@leaders.size - kept) }
}

// Returns true if so many ranks are kept that changes are slow, or so few that `top` would be. A
// refill leaves a number that's far from both limits.
inline fn Ranking.needs_refill(self, id_count: Size) -> Bool {
  @size() > id_count / 4 + 4096 or (@size() < id_count / 64 + 512 and @floor > least_rank)
}

fn Ranking.refill(edit self, id_count: Size, rank_at: fn(Int) -> Rank) {
  (ranks, floor) = greatest_ranks(id_count / 20 + 1024, id_count, rank_at)
  self = Ranking { floor }
  @waiting.push(floor, ranks)
}

// Returns all the ranks from some floor up, in no order, and that floor. There are from `wanted` to
// three times as many, unless fewer pairs occur, and then the floor is `least_rank`.
fn greatest_ranks(wanted: Size, id_count: Size, rank_at: fn(Int) -> Rank) -> (List<Rank>, Rank) {
  // A sample suggests a floor. If that's too high, the next try goes twice as far down.
  stride = wanted / 64 + 1
  var sample = List.filled_by(id_count / stride, number => rank_at(number * stride))
  sample.sort_with(is_greater)
  var depth = wanted / stride * 5 / 4 + 1
  loop {
    floor = max(sample.get(depth) else least_rank, least_rank)
    var ranks = List<Rank>()
    for id in 0..id_count {
      rank = rank_at(id)
      if rank >= floor { ranks.push(rank) }
    }

    if ranks.size > 3 * wanted {
      ranks.sort_with(is_greater)
      ranks.truncate(wanted + 1)
      return (ranks, ranks[wanted])
    }

    if ranks.size >= wanted or floor == least_rank { return (ranks, floor) }
    depth *= 2
  }
}
