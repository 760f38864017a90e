// Holds ranks in bags, each of which has a range of ranks in no order. No bag is much larger than
// all those above it, so reading the greatest ranks only takes a few times as many. Unlike a heap,
// this changes a rank without following a chain of reads.
import random
import ./ranks { Rank, has_distinct_ids, id_of, is_falling, is_greater }

// A balanced bag has at most `small_bag` ranks, and `growth` more for each rank that's above it.
// test/crafted_inputs.stet has a copy of `small_bag`.
const small_bag = 64
const growth = 4

// The bags are balanced again once more than this many ranks have come or gone.
const max_moves = 32

// test/crafted_inputs.stet copies this and the way that `sampled_median` draws, to find
// ranks that mislead the sample. If either changes alone, that script still passes, but tests
// nothing.
const sample_size = 7

pub type RankBags {
  // Each bag's range starts at its floor, and ends at the next one. The greatest ranks are last.
  floors: List<Rank> = [],
  bags: List<List<Rank>> = [],
  // For each id that has a rank here, this is where that is in its bag.
  slots: List<u32> = [],
  pub readonly size: Size = 0,
  moves: Size = 0,
}

internal fn RankBags.new() -> RankBags {
  claim result.is_valid() and result.lowest_floor() is none

  RankBags {}
}

// Adds the greatest ranks to a list, from the top down, until the list has `limit`.
internal fn RankBags.read_top(self, edit top: List<Rank>, limit: Size) {
  proved require @is_valid() and is_falling(top) and top.size <= limit
  proved require every above in top { @is_below(above) }
  claim (old top).is_prefix_of(top) and top.size == min(limit, old top.size + @size)
  claim is_falling(top) and every at in old top.size..top.size { @has(top[at]) }
  claim every rank: Rank {
    if @has(rank) { is_read(rank, top, limit) }
  }

  for place, bag in reverse @bags {
    invariant top.size == min(limit, old top.size + @bags[place..].sum(each => each.size))
    invariant every lower in 0..place {
      every rank in @bags[lower] {
        every above in top { rank < above }
      }
    }

    if top.size >= limit { break }

    read_bag(bag, edit top, limit)
  }
}

inline fn read_bag(bag: [Rank], edit top: List<Rank>, limit: Size) {
  proved require bag.all_distinct(rank => rank) and is_falling(top) and top.size <= limit
  proved require every rank in bag {
    every above in top { rank < above }
  }

  claim (old top).is_prefix_of(top) and top.size == min(limit, old top.size + bag.size)
  claim is_falling(top) and every at in old top.size..top.size { bag.has(top[at]) }
  claim every rank in bag { is_read(rank, top, limit) }

  var heap = Heap.of(bag, is_greater)
  while top.size < limit {
    invariant top.size + heap.size == old top.size + bag.size
    invariant is_heap(heap.items(), is_greater) and heap.items().all_distinct(rank => rank)
    invariant every rank in heap.items() {
      bag.has(rank) and every above in top { rank < above }
    }

    invariant every rank in bag { top.has(rank) or heap.items().has(rank) }

    top.push(heap.pop(is_greater) else break)
  }
}

// Adds a bag whose range is above all the others.
internal fn RankBags.push(edit self, floor: Rank, take ranks: List<Rank>) {
  proved require @is_valid() and @is_below(floor) and has_distinct_ids(ranks)
  proved require every rank in ranks { rank >= floor and not @has_id(id_of(rank)) }
  claim @is_valid() and @size == old @size + ranks.size
  claim @lowest_floor() == ((old self).lowest_floor() else floor)
  claim every rank: Rank { @has(rank) == ((old self).has(rank) or ranks.has(rank)) }
  claim every high: Rank {
    if floor <= high and ranks.all(rank => rank < high) { @is_below(high) }
  }

  for slot, rank in ranks {
    invariant has_slots(ranks[..slot], @slots) and every bag in @bags { has_slots(bag, @slots) }

    @set_slot(rank, slot)
  }

  size = ranks.size
  @floors.push(floor)
  @bags.push(ranks)
  @resize(size)
}

// Removes the top bag, which is small. Returns its floor and its ranks.
internal fn RankBags.pop(edit self) -> (Rank, List<Rank>)? {
  proved require @is_valid()
  claim @is_valid() and (result is none) == ((old self).lowest_floor() is none)
  claim if result is some((floor, ranks)) {
    @size == old @size - ranks.size
      and @is_below(floor)
      and (@lowest_floor() else floor) == (old self).lowest_floor()
      and has_distinct_ids(ranks)
      and ranks.all(rank => rank >= floor)
      and (every rank: Rank { (old self).has(rank) == (@has(rank) or ranks.has(rank)) })
      and every high: Rank {
        if (old self).is_below(high) { floor <= high }
      }
  } else {
    identical(self, old self)
  }

  floor = try @floors.pop()
  bag = try @bags.pop()
  @resize(-bag.size)
  (floor, bag)
}

// Adds a rank, which can't be below the lowest floor or have the id of one that's here.
internal fn RankBags.add(edit self, rank: Rank) {
  proved require @is_valid() and not @has_id(id_of(rank))
  claim @is_valid() and @lowest_floor() == (old self).lowest_floor()
  claim every each: Rank { @has(each) == (each == rank or (old self).has(each)) }
  claim every high: Rank {
    if (old self).is_below(high) and rank < high { @is_below(high) }
  }

  @put(rank, @place_of(rank))
  @resize(1)
}

// Removes a rank, which has to be here.
internal fn RankBags.remove(edit self, rank: Rank) {
  proved require @is_valid() and @has(rank)
  claim not @has_id(id_of(rank))
  claim @is_valid() and @lowest_floor() == (old self).lowest_floor()
  claim every each: Rank { @has(each) == (each != rank and (old self).has(each)) }
  claim every high: Rank {
    if (old self).is_below(high) { @is_below(high) }
  }

  // `swap_remove` would read the old rank, which is seldom in the cache.
  edit bag = @bags[@place_of(rank)]
  slot = @slots[id_of(rank)]
  last = bag[bag.size - 1]
  @slots[id_of(last)] = slot
  bag[slot] = last
  bag.pop()
  prove not @has_id(id_of(rank))
  @resize(-1)
}

// Replaces a rank that's here by one with the same id, which can't be below the lowest floor.
internal fn RankBags.change(edit self, from: Rank, to: Rank) {
  proved require @is_valid() and @has(from) and id_of(to) == id_of(from)
  claim @is_valid() and @lowest_floor() == (old self).lowest_floor()
  claim every each: Rank {
    @has(each) == (each == to or (each != from and (old self).has(each)))
  }

  claim every bag in @bags {
    every rank in bag { rank == to or (old self).has(rank) }
  }

  claim every high: Rank {
    if (old self).is_below(high) and to < high { @is_below(high) }
  }

  place = @place_of(from)
  if to >= @floors[place] and (place == @bags.size - 1 or to < @floors[place + 1]) {
    @bags[place][@slots[id_of(from)]] = to
  } else {
    @remove(from)
    @add(to)
  }
}

internal inline fn RankBags.prefetch(self, id: u32) { @slots.prefetch(id) }

// Returns the place of the last floor that a rank reaches. There are few floors, and counting them
// needs no branch on the comparisons, which would be guesses.
inline fn RankBags.place_of(self, rank: Rank) -> Size {
  proved require are_rising(@floors)
  claim result < @floors.size
    and every place, floor in @floors { (rank >= floor) == (place <= result) }

  proof reached_floors_come_first(@floors, rank)
  @floors.sum(floor => Int(rank >= floor)) - 1
}

proof fn reached_floors_come_first(floors: [Rank], rank: Rank) {
  require are_rising(floors)

  spec reached = floors.sum(floor => Int(rank >= floor))
  claim 0 <= reached <= floors.size
    and every place, floor in floors { (rank >= floor) == (place < reached) }

  if not floors.is_empty() { reached_floors_come_first(floors[..floors.size - 1], rank) }
}

inline fn RankBags.put(edit self, rank: Rank, place: Size) {
  proved require @is_in_order() and not @has_id(id_of(rank)) and is_in_range(rank, @floors, place)
  claim @is_in_order() and @floors == old @floors and @size == old @size
  claim @bags == (old @bags).with_item_at(place, (old @bags)[place] + [rank])
  claim every each: Rank { @has(each) == (each == rank or (old self).has(each)) }

  @set_slot(rank, @bags[place].size)
  @bags[place].push(rank)
}

inline fn RankBags.set_slot(edit self, rank: Rank, slot: Size) {
  @slots.grow_to(Int(id_of(rank)) + 1, 0)
  @slots[id_of(rank)] = u32(slot)
}

// Records that some ranks have come or gone.
inline fn RankBags.resize(edit self, change: Int) {
  proved require @is_in_order() and @size + change == @bags.sum(bag => bag.size)
  claim @rearranges(old self) and @size == old @size + change

  @size += change
  @moves += change.abs()
  if @moves > max_moves { @balance() }
}

// Divides the bags that are too large, and merges small ones so that there are few. The two limits
// are far apart, so it takes many moves before either step is undone.
fn RankBags.balance(edit self) {
  proved require @is_valid()
  claim @rearranges(old self) and @size == old @size

  var above = 0, place = @bags.size - 1
  while place >= 0 {
    size = @bags[place].size
    if size > small_bag + growth * above {
      @divide(place)
      place += 1
    } else if place > 0 and size + @bags[place - 1].size <= above {
      place -= 1
      @merge(place)
    } else {
      above += size
      place -= 1
    }
  }

  @moves = 0
}

// Divides a bag in two, near its middle rank.
fn RankBags.divide(edit self, place: Size) {
  proved require @is_valid()
  claim @rearranges(old self) and @size == old @size

  // No order of the ranks can make a bag take many divisions to become small.
  claim min(@bags[place].size, @bags[place + 1].size) >= (old @bags)[place].size / 16

  floor = middle_rank(@bags[place])
  upper = split_off_upper(edit @bags[place], floor, edit @slots)
  @floors.insert(place + 1, floor)
  @bags.insert(place + 1, upper)
  prove every at, bag in old @bags { at == place or bag == @bags[at + Int(at > place)] }
  prove every rank in (old @bags)[place] { @bags[place].has(rank) or @bags[place + 1].has(rank) }
}

// Removes the ranks from a floor up, and returns them.
inline fn split_off_upper(edit bag: List<Rank>, floor: Rank, edit slots: List<u32>) -> List<Rank> {
  proved require has_slots(bag, slots)
  claim has_slots(bag, slots)
    and has_slots(result, slots)
    and bag.size + result.size == old bag.size
  claim bag.size == (old bag).count(rank => rank < floor)
  claim every rank in bag { rank < floor and (old bag).has(rank) }
  claim every rank in result { rank >= floor and (old bag).has(rank) }
  claim every rank in old bag { bag.has(rank) or result.has(rank) }
  claim slots.size == old slots.size
  claim every id, slot in slots {
    slot == (old slots)[id] or (old bag).any(rank => id_of(rank) == id)
  }

  // To save a branch, each rank is written to both parts, and only one of them moves on.
  var upper = List.filled(bag.size, Rank(0)), lower_size = 0, upper_size = 0
  for at in 0..bag.size {
    // Each rank so far is in one of the two parts.
    invariant 0 <= lower_size and 0 <= upper_size and lower_size + upper_size == at
    invariant every rank in bag[..lower_size] { rank < floor and (old bag)[..at].has(rank) }
    invariant every rank in upper[..upper_size] { rank >= floor and (old bag)[..at].has(rank) }

    rank = bag[at]
    is_upper = Int(rank >= floor)
    bag[lower_size] = rank
    upper[upper_size] = rank
    slots[id_of(rank)] = u32(lower_size + (upper_size - lower_size) * is_upper)
    upper_size += is_upper
    lower_size += 1 - is_upper
  }

  bag.truncate(lower_size)
  upper.truncate(upper_size)
  upper
}

// Returns a rank that isn't near either end of the ranks' order. A sample nearly always finds one,
// but an input can be made to mislead it.
fn middle_rank(ranks: [Rank]) -> Rank {
  proved require ranks.all_distinct(rank => rank)
  claim ranks.has(result)
  claim min(ranks.count(rank => rank < result), ranks.count(rank => rank >= result))
    >= ranks.size / 16

  guess = sampled_median(ranks)
  below = ranks.count(rank => rank < guess)
  if min(below, ranks.size - below) >= ranks.size / 16 { return guess }

  sorted = ranks.sorted()
  sorted[ranks.size / 2]
}

// The sample is taken from different places each time, so that a pattern in the ranks can't keep
// misleading it.
fn sampled_median(ranks: [Rank]) -> Rank {
  claim ranks.has(result)

  stride = ranks.size / sample_size
  var rng = random.new(ranks.size), sample = [Rank(0); sample_size]
  for number in 0..sample_size {
    invariant every earlier in 0..number { ranks.has(sample[earlier]) }

    sample[number] = ranks[number * stride + rng.below(stride)]
  }

  sample.sort()
  sample[sample_size / 2]
}

// Merges a bag with the one above it, by moving the ranks of whichever has fewer.
fn RankBags.merge(edit self, place: Size) {
  proved require @is_valid()
  claim @rearranges(old self) and @size == old @size

  @floors.remove(place + 1)
  var moved = @bags.remove(place + 1)
  if moved.size > @bags[place].size { swap(edit moved, edit @bags[place]) }

  prove has_slots(moved, @slots)
  spec kept = self
  for at, rank in moved {
    invariant @bags.sum(bag => bag.size) + moved.size - at == @size
    invariant every later in at..moved.size { not @has_id(id_of(moved[later])) }
    invariant every each: Rank { @has(each) == (kept.has(each) or moved[..at].has(each)) }

    @put(rank, place)
  }
}

// The claims above are written in terms of these definitions.

internal spec fn RankBags.has(self, rank: Rank) -> Bool {
  any bag in @bags { bag.has(rank) }
}

internal spec fn RankBags.has_id(self, id: u32) -> Bool {
  any bag in @bags {
    any rank in bag { id_of(rank) == id }
  }
}

// The rank here that has an id.
internal spec fn RankBags.rank_with_id(self, id: u32) -> Rank? {
  claim if result is some(rank) { @has(rank) and id_of(rank) == id } else { not @has_id(id) }

  bag = try @bags.first_where(bag => bag.any(rank => id_of(rank) == id))
  bag.first_where(rank => id_of(rank) == id)
}

internal spec fn RankBags.lowest_floor(self) -> Rank? { @floors.first() }

// Whether a bag could go on top with this floor.
internal spec fn RankBags.is_below(self, high: Rank) -> Bool {
  (every floor in @floors { floor <= high }) and every bag in @bags {
    every rank in bag { rank < high }
  }
}

internal spec fn RankBags.is_valid(self) -> Bool {
  @is_in_order() and @size == @bags.sum(bag => bag.size)
}

// Whether a list of the greatest ranks has this one, or is full of greater ones.
internal spec fn is_read(rank: Rank, top: [Rank], limit: Int) -> Bool {
  top.has(rank) or (top.size == limit and every above in top { rank < above })
}

// Whether each rank is in the right bag, at the slot that's recorded for it.
spec fn RankBags.is_in_order(self) -> Bool {
  @floors.size == @bags.size
    and are_rising(@floors)
    and (every place, bag in @bags {
      has_slots(bag, @slots) and every rank in bag { is_in_range(rank, @floors, place) }
    })
    and every j in 0..@bags.size {
      every i in 0..j {
        every a in @bags[i] {
          every b in @bags[j] { id_of(a) != id_of(b) }
        }
      }
    }
}

// Whether these bags are valid, and only differ from others in how the ranks are divided.
spec fn RankBags.rearranges(self, other: RankBags) -> Bool {
  @is_valid()
    and @lowest_floor() == other.lowest_floor()
    and (every rank: Rank { @has(rank) == other.has(rank) })
    and (every bag in @bags {
      every rank in bag { other.has(rank) }
    })
    and every high: Rank {
      if other.is_below(high) { @is_below(high) }
    }
}

spec fn are_rising(floors: [Rank]) -> Bool {
  every j in 0..floors.size {
    every i in 0..j { floors[i] <= floors[j] }
  }
}

spec fn is_in_range(rank: Rank, floors: [Rank], place: Int) -> Bool {
  0 <= place < floors.size
    and floors[place] <= rank
    and (place + 1 == floors.size or rank < floors[place + 1])
}

spec fn has_slots(bag: [Rank], slots: [u32]) -> Bool {
  every slot, rank in bag { id_of(rank) < slots.size and slots[id_of(rank)] == slot }
}
