// Holds the current symbols, and for each pair of neighbors, its count and the seams where it is.
// Call `settle` after each edit, or each series of them, before reading the ranking.
part building, fusing, prefetching

import parallel
import ./cells { Cells, is_seam, wall }
import ./large_lists
import ./layout { Layout }
import ./neighbors { Neighbors }
import ./pair_log { PairLog, max_logged_pairs }
import ./pair_table { PairTable }
import ./ranking { Ranking }
import ./ranks { Rank, id_of, pair_of, rank_of }
import ./runs { Runs, count_twins }
import ./seam_lists { SeamList, SeamLists }
import ./symbols { Pair, Symbol }

// In a run of one symbol, `seams` has the occurrences that overlap too, and `count` doesn't.
type Tally { pair: Pair, count: u32 = 0, seams: SeamList = SeamList.empty() }

pub type PairIndex {
  cells: Cells,
  runs: Runs,
  // A pair's id is the index of its tally. It's free once the count is 0.
  tallies: List<Tally>,
  free_ids: List<u32>,
  // The number of cells that hold an id.
  seam_count: Size,
  // Each pair that occurs is in at least one of these two.
  ids: PairTable = PairTable.new(0),
  logged_ids: PairLog = PairLog.new(),
  lists: SeamLists = SeamLists.new([]),
  ranking: Ranking = Ranking.new(),
  // Scratch space for `fuse_all`.
  lefts: Neighbors = Neighbors.new(),
  rights: Neighbors = Neighbors.new(),
}

// Returns the symbol of the piece that has this range.
pub inline fn PairIndex.symbol(self, start: Size, end: Size) -> Symbol {
  at = start + Int(end - start > 1)
  if @cells.id(at) is some(id) { @tallies[id].pair.right } else { @cells.symbol(at) }
}

// Asks for the memory that a lookup or an edit at this position reads first.
pub inline fn PairIndex.prefetch(self, position: Int) {
  @cells.values.prefetch(position - 4)
  @cells.values.prefetch(position + 4)
}

// Asks for the tally of the pair at a boundary, and its place in the ranking.
pub inline fn PairIndex.prefetch_tally(self, boundary: Size) {
  value = @cells.values[boundary]
  id = value * u32(value < wall)
  @tallies.prefetch(id)
  @ranking.prefetch(id)
}

pub fn PairIndex.count(self, pair: Pair) -> Size {
  id = @find(pair) else return 0
  @tallies[id].count
}

// Returns every seam that's between this pair, from left to right, even where they overlap.
pub fn PairIndex.seams(self, pair: Pair) -> List<u32> {
  claim every seam in result { @has_pair_at(seam) }

  id = @find(pair) else return []
  if id >= wall { panic("ids are below the walls") }
  @lists.current(@tallies[id].seams, id, @cells.values)
}

pub fn PairIndex.first(self) -> Rank? { @ranking.first() }

// Returns at most `limit` ranks, from the greatest down.
pub fn PairIndex.top(self, limit: Size) -> List<Rank> {
  @ranking.top(limit, @tallies.size, id => @tallies[id].rank(u32(id)))
}

// Counts the pair that now meets at a wall. `width` only matters if its symbols are twins, and is
// the number of items that each covers. `is_new` says that the pair has never occurred.
pub fn PairIndex.link(edit self, seam: Size, pair: Pair, width: Size, is_new: Bool = false) {
  claim every at: Int {
    if @has_pair_at(at) { at == seam or (old self).has_pair_at(at) }
  }

  if not is_new and not @logged_ids.ids.is_empty() { @empty_log() }
  id = (if is_new { none } else { @find_in_table(pair) }) else @add_tally(pair)
  @cells.values[seam] = id
  @seam_count += 1
  gained = if pair.is_twins() { @runs.pairs_across(seam, width, id, @cells.values) } else { 1 }
  @lists.add(edit @tallies[id].seams, u32(seam))
  @recount(id, gained)
  edit tally = @tallies[id]
  if tally.seams.is_bloated(tally.count) { @lists.prune(edit tally.seams, id, @cells.values) }
}

// Makes a wall of a boundary, and stops counting any pair that met there.
pub inline fn PairIndex.unlink(edit self, seam: Size, width: fn() -> Size) {
  claim every at: Int {
    @has_pair_at(at) == (at != seam and (old self).has_pair_at(at))
  }

  id = @cells.id(seam) else return
  pair = @tallies[id].pair
  @cells.set_wall(seam, pair.right)
  @seam_count -= 1
  var lost = 1
  if pair.is_twins() {
    @runs.mark(seam)
    lost = @runs.pairs_across(seam, width(), id, @cells.values)
  }

  @recount(id, -lost)
}

// Puts one symbol in place of the two that meet at a seam. `is_new` says that it has never been in
// the sequence.
pub fn PairIndex.fuse(edit self, start: Size, seam: Size, end: Size, fused: Symbol, is_new: Bool) {
  claim every at: Int {
    if @has_pair_at(at) { (old self).has_pair_at(at) }
  }

  before = @pair_at(start).map(pair => Pair { left: pair.left, right: fused })
  after = @pair_at(end).map(pair => Pair { left: fused, right: pair.right })
  if not is_new { @prefetch_pairs([before, after]) }

  @unlink(start, () => seam - start)
  @unlink(seam, () => end - seam)
  @unlink(end, () => end - seam)
  @cells.set_wall(start + 1, fused)
  if before is some(pair) { @link(start, pair, end - start, is_new) }
  if after is some(pair) { @link(end, pair, end - start, is_new) }
}

// Puts a symbol's parts back in its place.
pub fn PairIndex.split(edit self, start: Size, seam: Size, end: Size, parts: Pair) {
  claim every at: Int {
    if @has_pair_at(at) { at == seam or (old self).has_pair_at(at) }
  }

  before = @pair_at(start).map(pair => Pair { left: pair.left, right: parts.left })
  after = @pair_at(end).map(pair => Pair { left: parts.right, right: pair.right })
  @prefetch_pairs([before, parts, after])

  @unlink(start, () => end - start)
  @unlink(end, () => end - start)
  @runs.mark(seam)

  // If the right part is a fused one, its own wall still has its symbol.
  @cells.set_wall(start + Int(seam - start > 1), parts.left)
  if before is some(pair) { @link(start, pair, seam - start) }
  @link(seam, parts, end - seam)
  if after is some(pair) { @link(end, pair, end - seam) }
}

// Clears away what edits have left behind, if it has piled up.
pub inline fn PairIndex.tidy(edit self) {
  if @ids.is_full() { @rebuild_ids() }
  if @lists.is_wasteful(@seam_count, @cells.values.size) { @rebuild_lists() }
}

// Tidies, and brings the ranking up to date. Returns true if it had to choose more leaders, of
// which it keeps at least `leaders`.
pub inline fn PairIndex.settle(edit self, leaders: Size = 1) -> ignorable Bool {
  @tidy()
  @ranking.settle(leaders, @tallies.size, id => @tallies[id].rank(u32(id)))
}

inline fn PairIndex.pair_at(self, boundary: Size) -> Pair? {
  @tallies[try @cells.id(boundary)].pair
}

// Looks some pairs up side by side, so that their waits for memory overlap.
inline fn PairIndex.prefetch_pairs<n>(self, pairs: [Pair?; n]) {
  for each in pairs {
    if each is some(pair) { @ids.prefetch(pair) }
  }

  for each in pairs {
    if each is some(pair) { @tallies.prefetch(@ids.guess(pair)) }
  }
}

fn PairIndex.find(self, pair: Pair) -> u32? {
  @find_in_table(pair) else @logged_ids.find(pair, id => @tallies[id].is_for(pair))
}

inline fn PairIndex.find_in_table(self, pair: Pair) -> u32? {
  @ids.find(pair, id => @tallies[id].is_for(pair))
}

// Gives an id to a pair that doesn't occur yet.
fn PairIndex.add_tally(edit self, pair: Pair) -> u32 {
  id = take_id(edit @tallies, edit @free_ids)
  @tallies[id] = Tally { pair }
  @ids.add(pair, id)
  id
}

inline fn take_id(edit tallies: List<Tally>, edit free_ids: List<u32>) -> u32 {
  if free_ids.pop() is some(id) { return id }

  tallies.push(Tally { pair: Pair { left: 0, right: 0 } })
  u32(tallies.size - 1)
}

// Adds to a pair's count, once its cells have changed.
inline fn PairIndex.recount(edit self, id: u32, change: Int) {
  edit tally = @tallies[id]
  from = tally.rank(id)
  tally.count = u32(tally.count + change)
  @ranking.change(from, tally.rank(id))
  if tally.count == 0 { @free_ids.push(id) }
}

inline fn Tally.is_for(self, pair: Pair) -> Bool { @pair == pair and @count > 0 }

inline fn Tally.rank(self, id: u32) -> Rank { rank_of(@pair, @count, id) }

// Whether a pair is counted at this boundary.
pub spec fn PairIndex.has_pair_at(self, boundary: Int) -> Bool { is_seam(@cells.values, boundary) }

pub spec fn PairIndex.respects_barriers(self, layout: Layout) -> Bool {
  every at: Int {
    if layout.has_barrier(at) { not @has_pair_at(at) }
  }
}
