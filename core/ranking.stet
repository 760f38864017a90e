// Ranks pairs by their counts. It's a binary heap that knows where each pair's id is, so that any
// count can change in logarithmic time.
import ./symbols { Pair }

pub data PairCount { pair: Pair, count: Size }

type Entry { count: u32, pair: Pair, id: u32 }

const unranked: u32 = 0xffff_ffff

pub type Ranking {
  // No entry outranks its parent, which is at (place - 1) / 2.
  heap: List<Entry>,
  // Each id's place in the heap, or `unranked`.
  places: List<u32>,
}

pub fn Ranking.new() -> Ranking { Ranking { heap: [], places: [] } }

pub fn Ranking.first(self) -> PairCount? { @heap.first().map(entry => entry.pair_count()) }

// Returns at most `limit` pairs, from the first down. It only looks at those and their children.
pub fn Ranking.top(self, limit: Size) -> List<PairCount> {
  var top = List<PairCount>(), candidates = Heap<Entry>()
  if @heap.first() is some(root) { candidates.push(root, outranks) }

  while top.size < limit and candidates.pop(outranks) is some(entry) {
    top.push(entry.pair_count())
    place = Int(@places[entry.id])
    for child in [2 * place + 1, 2 * place + 2] {
      if @heap.get(child) is some(candidate) { candidates.push(candidate, outranks) }
    }
  }

  top
}

// Adds a pair, or changes its count. Ids index a list, so they should be small.
pub fn Ranking.set(edit self, id: u32, pair: Pair, count: u32) {
  entry = Entry { count, pair, id }
  @places.grow_to(Int(id) + 1, unranked)
  if @places[id] == unranked {
    @places[id] = u32(@heap.size)
    @heap.push(entry)
  }

  @sift(@places[id], entry)
}

// Removes a pair, if it's ranked.
pub fn Ranking.remove(edit self, id: u32) {
  if id >= @places.size or @places[id] == unranked { return }

  place = replace(edit @places[id], unranked)
  last = @heap.pop() else panic("a ranked pair is in the heap")
  if last.id != id { @sift(place, last) }
}

// Puts an entry in place of the one at `start`, and moves it up or down to where it belongs.
fn Ranking.sift(edit self, start: Size, entry: Entry) {
  var place = start
  while place > 0 and outranks(entry, @heap[(place - 1) / 2]) {
    parent = (place - 1) / 2
    @put(place, @heap[parent])
    place = parent
  }

  while @best_child(place) is some(child) and outranks(@heap[child], entry) {
    @put(place, @heap[child])
    place = child
  }

  @put(place, entry)
}

fn Ranking.best_child(self, place: Size) -> Size? {
  left = 2 * place + 1
  if left >= @heap.size { return none }
  if left + 1 < @heap.size and outranks(@heap[left + 1], @heap[left]) { left + 1 } else { left }
}

fn Ranking.put(edit self, place: Size, entry: Entry) {
  @heap[place] = entry
  @places[entry.id] = u32(place)
}

fn Entry.pair_count(self) -> PairCount { PairCount { pair: @pair, count: @count } }

// Ties go by the symbols, so that the order doesn't depend on the edits that led to it.
fn outranks(a: Entry, b: Entry) -> Bool {
  if a.count != b.count { return a.count > b.count }
  if a.pair.left != b.pair.left { return a.pair.left < b.pair.left }
  a.pair.right < b.pair.right
}
