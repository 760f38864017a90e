// Holds the current symbols, and for each pair of neighbors, its count and the seams where it is.
//
// Every open seam of the layout is linked into its pair's list. To change a piece, unlink the seams
// that it touches, change the layout and the symbols, and then link the seams that are left.
// The ranking lags behind until `rerank`, so a pair only moves once however often its count
// changed.
import ./cells { Cells, SeamList }
import ./layout { Layout }
import ./ranking { Ranking }
import ./ranks { Rank, rank_of }
import ./runs { Runs }
import ./symbols { Pair, Symbol }

// In a run of one symbol, `seams` has the occurrences that overlap too, and `count` doesn't.
type Tally {
  pair: Pair,
  count: u32 = 0,
  ranked_count: u32 = 0,
  seams: SeamList = SeamList.new(),
  is_stale: Bool = false,
}

pub type PairIndex {
  cells: Cells,
  runs: Runs,
  // A pair's id is the index of its tally. It's reused once the pair no longer occurs.
  ids: Map<Pair, u32> = Map(),
  tallies: List<Tally> = [],
  free_ids: List<u32> = [],
  // For each symbol, the seams that it has fused. Those aren't in a pair's list, so their links are
  // free for this one.
  fusions: List<SeamList> = [],
  pub readonly ranking: Ranking = Ranking.new(),
  // The pairs that have changed since they were last ranked.
  stale_ids: List<u32> = [],
}

pub fn PairIndex.new(symbols: [Symbol], layout: Layout) -> PairIndex {
  var index = PairIndex { cells: Cells.new(symbols), runs: Runs.new(symbols.size) }
  for seam in 1..symbols.size { index.link(seam, layout) }
  index.rerank()
  index
}

// Returns the symbol of the piece that starts at this position.
pub fn PairIndex.symbol(self, start: Size) -> Symbol { @cells.symbol(start) }

pub fn PairIndex.count(self, pair: Pair) -> Size {
  id = @ids.get(pair) else return 0
  @tallies[id].count
}

// Returns every seam that's between this pair, from left to right, even where they overlap.
pub fn PairIndex.seams(self, pair: Pair) -> List<Size> {
  id = @ids.get(pair) else return []
  @cells.seams(@tallies[id].seams)
}

// Returns the seams that are fused by this symbol, from left to right, even where it has since
// become part of a larger one.
pub fn PairIndex.fused_seams(self, symbol: Symbol) -> List<Size> {
  seams = @fusions.get(Int(symbol)) else return []
  @cells.seams(seams)
}

// Counts the pair at a boundary, if that's an open seam.
pub fn PairIndex.link(edit self, seam: Size, layout: Layout) {
  if not layout.is_open_seam(seam) { return }

  start = layout.start_of(seam - 1)
  pair = Pair { left: @symbol(start), right: @symbol(seam) }
  gained = if pair.left == pair.right { @runs.join(seam, seam - start) } else { 1 }

  id = @id_for(pair)
  edit tally = @tallies[id]
  tally.count += u32(gained)
  @cells.add(edit tally.seams, id, seam)
  @mark_stale(id)
}

// Stops counting the pair at a boundary, if that's an open seam.
pub fn PairIndex.unlink(edit self, seam: Size, layout: Layout) {
  if not layout.is_open_seam(seam) { return }

  id = @cells.list_id(seam)
  edit tally = @tallies[id]
  pair = tally.pair
  lost = if pair.left == pair.right { @runs.cut(seam, layout.end_of(seam) - seam) } else { 1 }

  tally.count -= u32(lost)
  @cells.remove(edit tally.seams, seam)
  @mark_stale(id)
}

// Puts one symbol in place of the two that meet at a seam.
pub fn PairIndex.fuse(edit self, start: Size, seam: Size, fused: Symbol) {
  @cells.set_symbol(start, fused)
  @runs.fuse(seam)
  @fusions.grow_to(Int(fused) + 1, SeamList.new())
  @cells.add(edit @fusions[Int(fused)], u32(fused), seam)
}

// Puts a symbol's parts back in its place.
pub fn PairIndex.split(edit self, start: Size, seam: Size, parts: Pair) {
  @cells.remove(edit @fusions[@cells.list_id(seam)], seam)
  @cells.set_symbol(start, parts.left)
  @cells.set_symbol(seam, parts.right)
  @runs.split(seam)
}

// Brings the ranking up to date, and forgets the pairs that no longer occur.
pub fn PairIndex.rerank(edit self) {
  while @stale_ids.pop() is some(id) {
    edit tally = @tallies[id]
    tally.is_stale = false
    @ranking.change(rank_of(tally.pair, tally.ranked_count, id), tally.rank(id))
    tally.ranked_count = tally.count
    if tally.count == 0 {
      @ids.swap_remove(tally.pair)
      @free_ids.push(id)
    }
  }

  @ranking.settle(@tallies.size, id => @tallies[id].rank(u32(id)))
}

// Returns at most `limit` ranks, from the greatest down.
pub fn PairIndex.top(self, limit: Size) -> List<Rank> {
  @ranking.top(limit, @tallies.size, id => @tallies[id].rank(u32(id)))
}

fn Tally.rank(self, id: u32) -> Rank { rank_of(@pair, @count, id) }

fn PairIndex.mark_stale(edit self, id: u32) {
  if @tallies[id].is_stale { return }

  @tallies[id].is_stale = true
  @stale_ids.push(id)
}

// Returns a pair's id, and gives it an empty tally if it had none.
fn PairIndex.id_for(edit self, pair: Pair) -> u32 {
  @ids.get_or_insert_by(pair, () => {
    if @free_ids.pop() is some(id) {
      @tallies[id] = Tally { pair }
      return id
    }

    @tallies.push(Tally { pair })
    u32(@tallies.size - 1)
  })
}
