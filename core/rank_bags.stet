// Holds ranks in bags, each of which has a range of ranks in no order. No bag is much larger than
// all those above it, so reading the greatest ranks only takes a few times as many. Unlike a heap,
// this changes a rank without following a chain of reads.
import random
import ./ranks { Rank, id_of, is_greater }

// A balanced bag has at most `small_bag` ranks, and `growth` more for each rank that's above it.
const small_bag = 64
const growth = 4

// The bags are balanced again once more than this many ranks have come or gone.
const max_moves = 32

const sample_size = 7

pub type RankBags {
  // Each bag's range starts at its floor, and ends at the next one. The greatest ranks are last.
  floors: List<Rank> = [],
  bags: List<List<Rank>> = [],
  // For each id that has a rank here, this is where that is in its bag.
  slots: List<u32> = [],
  pub readonly size: Size = 0,
  moves: Size = 0,
}

pub fn RankBags.new() -> RankBags { RankBags {} }

// Adds the greatest ranks to a list, from the top down, until the list has `limit`.
pub fn RankBags.read_top(self, edit top: List<Rank>, limit: Size) {
  for bag in reverse @bags {
    if top.size >= limit { break }

    var heap = Heap.of(bag, is_greater)
    while top.size < limit and heap.pop(is_greater) is some(rank) { top.push(rank) }
  }
}

// Adds a bag whose range is above all the others.
pub fn RankBags.push(edit self, floor: Rank, take ranks: List<Rank>) {
  for slot, rank in ranks { @set_slot(rank, slot) }

  size = ranks.size
  @floors.push(floor)
  @bags.push(ranks)
  @resize(size)
}

// Removes the top bag, which is small. Returns its floor and its ranks.
pub fn RankBags.pop(edit self) -> (Rank, List<Rank>)? {
  floor = try @floors.pop()
  bag = try @bags.pop()
  @resize(-bag.size)
  (floor, bag)
}

// Adds a rank, which can't be below the lowest floor or have the id of one that's here.
pub fn RankBags.add(edit self, rank: Rank) {
  @put(rank, @place_of(rank))
  @resize(1)
}

// Removes a rank, which has to be here.
pub fn RankBags.remove(edit self, rank: Rank) {
  // `swap_remove` would read the old rank, which is seldom in the cache.
  edit bag = @bags[@place_of(rank)]
  slot = @slots[id_of(rank)]
  last = bag[bag.size - 1]
  @slots[id_of(last)] = slot
  bag[slot] = last
  bag.pop()
  @resize(-1)
}

// Replaces a rank that's here by one with the same id, which can't be below the lowest floor.
pub fn RankBags.change(edit self, from: Rank, to: Rank) {
  place = @place_of(from)
  if to >= @floors[place] and (place == @bags.size - 1 or to < @floors[place + 1]) {
    @bags[place][@slots[id_of(from)]] = to
  } else {
    @remove(from)
    @add(to)
  }
}

pub inline fn RankBags.prefetch(self, id: u32) { @slots.prefetch(id) }

// Returns the place of the last floor that a rank reaches. There are few floors, and counting them
// needs no branch on the comparisons, which would be guesses.
inline fn RankBags.place_of(self, rank: Rank) -> Size {
  @floors.sum(floor => Int(rank >= floor)) - 1
}

inline fn RankBags.put(edit self, rank: Rank, place: Size) {
  @set_slot(rank, @bags[place].size)
  @bags[place].push(rank)
}

inline fn RankBags.set_slot(edit self, rank: Rank, slot: Size) {
  @slots.grow_to(Int(id_of(rank)) + 1, 0)
  @slots[id_of(rank)] = u32(slot)
}

// Records that some ranks have come or gone.
inline fn RankBags.resize(edit self, change: Int) {
  @size += change
  @moves += change.abs()
  if @moves > max_moves { @balance() }
}

// Divides the bags that are too large, and merges small ones so that there are few. The two limits
// are far apart, so it takes many moves before either step is undone.
fn RankBags.balance(edit self) {
  var above = 0, place = @bags.size - 1
  while place >= 0 {
    size = @bags[place].size
    if size > small_bag + growth * above {
      @divide(place)
      place += 1
    } else if place > 0 and size + @bags[place - 1].size <= above {
      place -= 1
      @merge(place)
    } else {
      above += size
      place -= 1
    }
  }

  @moves = 0
}

// Divides a bag in two, near its middle rank.
fn RankBags.divide(edit self, place: Size) {
  edit bag = @bags[place]
  floor = middle_rank(bag)

  // To save a branch, each rank is written to both parts, and only one of them moves on.
  var upper = List.filled(bag.size, Rank(0)), lower_size = 0, upper_size = 0
  for at in 0..bag.size {
    rank = bag[at]
    is_upper = Int(rank >= floor)
    bag[lower_size] = rank
    upper[upper_size] = rank
    @slots[id_of(rank)] = u32(lower_size + (upper_size - lower_size) * is_upper)
    upper_size += is_upper
    lower_size += 1 - is_upper
  }

  bag.truncate(lower_size)
  upper.truncate(upper_size)
  @floors.insert(place + 1, floor)
  @bags.insert(place + 1, upper)
}

// Returns the median of a sample, so some ranks are above it and some below. The sample is taken
// from different places each time, so that a pattern in the ranks can't keep misleading it.
fn middle_rank(ranks: [Rank]) -> Rank {
  stride = ranks.size / sample_size
  var rng = random.new(ranks.size), sample = [Rank(0); sample_size]
  for number, edit rank in sample { rank = ranks[number * stride + rng.below(stride)] }

  sample.sort()
  sample[sample_size / 2]
}

// Merges a bag with the one above it, by moving the ranks of whichever has fewer.
fn RankBags.merge(edit self, place: Size) {
  @floors.remove(place + 1)
  var moved = @bags.remove(place + 1)
  if moved.size > @bags[place].size { swap(edit moved, edit @bags[place]) }
  for rank in moved { @put(rank, place) }
}
