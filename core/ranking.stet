// Ranks pairs by their counts, but only keeps the best of them in order.
//
// The very best are in a short sorted list, and the next few percent are in a heap. Most pairs are
// in neither, so a change to their counts costs one comparison. When the heap runs low, `settle`
// fills it again from all the pairs, which it reads by `rank_at(id)` for each id below `id_count`.
import hint
import ./rank_heap { RankHeap }
import ./ranks { Rank, count_of, id_of, least_rank }

// Leaders come from the heap this many at a time, or fewer if they have this many occurrences.
const batch_size = 24
const batch_occurrences = 1000

const max_leaders = 96

pub type Ranking {
  // All the ranks from `leaders_floor` up, with the greatest last.
  pub readonly leaders: List<Rank> = [],
  leaders_floor: Rank = i128.max_value(),
  // All the other ranks from `heap_floor` up.
  heap: RankHeap = RankHeap.new(),
  heap_floor: Rank = i128.max_value(),
}

// Returns a ranking that finds its pairs when it's first settled.
pub fn Ranking.new() -> Ranking { Ranking {} }

// Returns the greatest rank, if the ranking has been settled since it last changed.
pub fn Ranking.first(self) -> Rank? { @leaders.last() }

// Returns at most `limit` ranks, from the greatest down.
pub fn Ranking.top(self, limit: Size, id_count: Size, rank_at: fn(Int) -> Rank) -> List<Rank> {
  var top = List<Rank>()
  if limit > @size() and @heap_floor > least_rank {
    top = greatest_ranks(limit, id_count, rank_at).0
    top.sort_with((a, b) => a > b)
    top.truncate(limit)
    return top
  }

  top = @leaders.last_items(limit).reversed()
  top.append(@heap.top(limit - top.size))
  top
}

pub inline fn Ranking.add(edit self, rank: Rank) {
  if rank >= @heap_floor { @insert(rank) }
}

// Changes a pair's rank. Either rank may be that of a count of 0.
pub inline fn Ranking.change(edit self, from: Rank, to: Rank) {
  if from >= @heap_floor { @replace(from, to) } else { @add(to) }
}

// Puts the ranking in order after some changes. Returns true if it has chosen new leaders.
pub inline fn Ranking.settle(
  edit self,
  id_count: Size,
  rank_at: fn(Int) -> Rank,
) -> ignorable Bool {
  is_low = @heap_floor > least_rank and @size() <= id_count / 256
  if is_low or @size() > id_count / 4 + 1024 { @refill(id_count, rank_at) }
  if not @leaders.is_empty() { return false }

  @choose_leaders()
  true
}

fn Ranking.size(self) -> Size { @leaders.size + @heap.size() }

fn Ranking.insert(edit self, rank: Rank) {
  if rank < @leaders_floor { return @heap.add(rank) }

  @leaders.push(rank)
  var place = @leaders.size - 1
  while place > 0 and @leaders[place - 1] > rank {
    @leaders[place] = @leaders[place - 1]
    place -= 1
  }

  @leaders[place] = rank
  if @leaders.size > max_leaders {
    for demoted in @leaders[..max_leaders / 2] { @heap.add(demoted) }
    @leaders.remove_range(0, max_leaders / 2)
    @leaders_floor = @leaders[0]
  }
}

fn Ranking.replace(edit self, from: Rank, to: Rank) {
  if from >= @leaders_floor {
    @leaders.remove(@leaders.find_last(from) else panic("a rank above the floor is a leader"))
  } else if @heap_floor <= to <= from {
    return @heap.lower(to)
  } else {
    @heap.remove(id_of(from))
  }

  @add(to)
}

fn Ranking.choose_leaders(edit self) {
  var occurrences = 0
  while @leaders.size < batch_size and occurrences < batch_occurrences {
    rank = @heap.pop() else break
    @leaders.push(rank)
    occurrences += count_of(rank)
  }

  @leaders.reverse()

  // A leader stays one for as long as it's ahead of all the others.
  @leaders_floor = if @heap.first() is some(next) { next + 1 } else { @heap_floor }
}

fn Ranking.refill(edit self, id_count: Size, rank_at: fn(Int) -> Rank) {
  hint.no_inline()
  (ranks, floor) = greatest_ranks(id_count / 20 + 128, id_count, rank_at)
  @leaders.clear()
  @leaders_floor = i128.max_value()
  @heap.clear()
  @heap_floor = floor
  for rank in ranks { @heap.add(rank) }
}

// Returns all the ranks from some floor up, in no order, and that floor. There are from `wanted` to
// three times as many, unless fewer pairs occur, and then the floor is `least_rank`.
fn greatest_ranks(wanted: Size, id_count: Size, rank_at: fn(Int) -> Rank) -> (List<Rank>, Rank) {
  // A sample suggests a floor. If that's too high, the next try goes twice as far down.
  stride = wanted / 64 + 1
  var sample = List.filled_by(id_count / stride, number => rank_at(number * stride))
  sample.sort_with((a, b) => a > b)
  var depth = wanted / stride * 5 / 4 + 1
  loop {
    floor = max(sample.get(depth) else least_rank, least_rank)
    var ranks = List<Rank>()
    for id in 0..id_count {
      rank = rank_at(id)
      if rank >= floor { ranks.push(rank) }
    }

    if ranks.size > 3 * wanted {
      ranks.sort_with((a, b) => a > b)
      ranks.truncate(wanted + 1)
      return (ranks, ranks[wanted])
    }

    if ranks.size >= wanted or floor == least_rank { return (ranks, floor) }
    depth *= 2
  }
}
