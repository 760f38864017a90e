// A heap of ranks that knows where each one's id is, so that any of them can change or be removed.
import ./ranks { Rank, id_of }

// This many children fill a cache line.
const arity = 4

pub type RankHeap {
  // No rank is greater than its parent, which is at (place - 1) / arity.
  ranks: List<Rank> = [],
  // The place of each id that's in the heap. The other ids' places mean nothing.
  places: List<u32> = [],
}

pub fn RankHeap.new() -> RankHeap { RankHeap {} }

pub fn RankHeap.size(self) -> Size { @ranks.size }

pub fn RankHeap.first(self) -> Rank? { @ranks.first() }

// Returns at most `limit` ranks, from the greatest down. It only looks at those and their children.
pub fn RankHeap.top(self, limit: Size) -> List<Rank> {
  var top = List<Rank>(), candidates = Heap<Rank>()
  if limit > 0 and @first() is some(root) { candidates.push(root, is_greater) }

  while top.size < limit and candidates.pop(is_greater) is some(rank) {
    top.push(rank)
    first_child = arity * Int(@places[id_of(rank)]) + 1
    for child in first_child..min(first_child + arity, @ranks.size) {
      candidates.push(@ranks[child], is_greater)
    }
  }

  top
}

pub fn RankHeap.clear(edit self) { @ranks.clear() }

pub fn RankHeap.add(edit self, rank: Rank) {
  if Int(id_of(rank)) >= @places.size { @places.grow_to(Int(id_of(rank)) + 1024, 0) }
  @ranks.push(rank)
  @sift_up(@ranks.size - 1, rank)
}

// Lowers the rank of an id that's in the heap.
pub inline fn RankHeap.lower(edit self, rank: Rank) { @sift_down(@places[id_of(rank)], rank) }

pub fn RankHeap.remove(edit self, id: u32) { @remove_at(@places[id]) }

pub fn RankHeap.pop(edit self) -> Rank? {
  first = try @first()
  @remove_at(0)
  first
}

fn RankHeap.remove_at(edit self, place: Size) {
  last = @ranks.pop() else panic("the place is in the heap")
  if place == @ranks.size { return }

  if last > @ranks[place] { @sift_up(place, last) } else { @sift_down(place, last) }
}

// These put a rank in place of the one at `start`, and move it to where it belongs.
inline fn RankHeap.sift_up(edit self, start: Size, rank: Rank) {
  var place = start
  while place > 0 and rank > @ranks[(place - 1) / arity] {
    parent = (place - 1) / arity
    @put(place, @ranks[parent])
    place = parent
  }

  @put(place, rank)
}

inline fn RankHeap.sift_down(edit self, start: Size, rank: Rank) {
  var place = start
  while arity * place + 1 < @ranks.size {
    child = @greatest_from(arity * place + 1)
    if rank > @ranks[child] { break }

    @put(place, @ranks[child])
    place = child
  }

  @put(place, rank)
}

// Returns the place of the greatest of some siblings. It avoids branches, which would be guesses.
inline fn RankHeap.greatest_from(self, first: Size) -> Size {
  if first + arity > @ranks.size {
    return first + (@ranks[first..].find_max_by(rank => rank) else panic("there's a first child"))
  }

  siblings = @ranks[first..first + arity]
  left = Int(siblings[1] > siblings[0])
  right = 2 + Int(siblings[3] > siblings[2])
  first + left + (right - left) * Int(siblings[right] > siblings[left])
}

inline fn RankHeap.put(edit self, place: Size, rank: Rank) {
  @ranks[place] = rank
  @places[id_of(rank)] = u32(place)
}

fn is_greater(a: Rank, b: Rank) -> Bool { a > b }
