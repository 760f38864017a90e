// Holds the pieces' symbols, and for each pair of neighbors, its count and the seams where it is.
// Call `settle` after each edit, or each series of them, to keep the ranking quick to read.
part building, fusing, moving, preparing, rewriting, upkeep
part proofs/index_rules, proofs/building_steps, proofs/rewriting_steps, proofs/moving_steps

import parallel
import ./cells { Cells, is_seam, wall }
import ./counting {
  agree_on, are_seams_of, count_is_kept, counted, counted_are_listed, each_seam_is_counted, holds,
  is_counted, is_rising, joining_runs, losing_seams, nothing_between, overlaps_are_left_out,
  pairs_lost, run_after, run_before, seams_are_counted, true_count, without_overlaps,
}
import ./grammar { Grammar }
import ./large_lists
import ./layout { Layout }
import ./neighbors { Group, Neighbors }
import ./pair_log { PairLog, max_logged_pairs }
import ./pair_table { PairTable }
import ./rank_bags { is_read }
import ./ranking { Ranking, ids_have_kept_ranks }
import ./ranks { PairCount, Rank, id_of, least_rank, pair_count_of, pair_of, rank_of }
import ./runs { Runs, count_twins }
import ./seam_lists {
  SeamList, SeamLists, extending_keeps_lists, linked, max_blocks_size, new_room_is_apart,
}
import ./symbols { Pair, Piece, Symbol }
import ./tiling {
  Tiling, counted_are_found, counted_unless_taken, found_are_apart, fusing_the_next, fusing_tiles,
  run_after_is_whole, run_before_is_whole, seams_are_spaced, splitting_tiles,
}

// In a run of one symbol, `seams` has the occurrences that overlap too, and `count` doesn't.
type Tally { pair: Pair, count: u32 = 0, seams: SeamList = SeamList.empty() }

pub type PairIndex {
  cells: Cells,
  runs: Runs,
  // A pair's id is the index of its tally. It's free once the count is 0.
  tallies: List<Tally>,
  free_ids: List<u32>,
  // The number of cells that hold an id.
  seam_count: Size,
  // Each pair that occurs is in at least one of these two.
  ids: PairTable = PairTable.new(0),
  logged_ids: PairLog = PairLog.new(),
  lists: SeamLists = SeamLists.new([]),
  // The ids whose counts have fallen far below the lengths of their lists, for `tidy` to prune.
  dwindled_ids: List<u32> = [],
  ranking: Ranking = Ranking.new(),
  // Scratch space for `fuse_all`.
  lefts: Neighbors = Neighbors.new(),
  rights: Neighbors = Neighbors.new(),
  // The pairs that the latest `fuse_all` made.
  pub readonly made_pairs: List<Pair> = [],
  // What all of that stands for.
  pub readonly tiling: ProofOnly<Tiling>,
}

// Returns the symbol of the piece that has this range.
internal inline fn PairIndex.symbol(self, start: Size, end: Size) -> Symbol {
  claim if @is_valid()
      and @tiling.pieces.get(start) is some(piece)
      and piece.start == start
      and piece.end == end {
    result == piece.symbol
  }

  at = label_place(start, end)
  if @cells.id(at) is some(id) { @tallies[id].pair.right } else { @cells.symbol(at) }
}

// Asks for the memory that a lookup or an edit at this position reads first.
internal inline fn PairIndex.prefetch(self, position: Int) {
  @cells.values.prefetch(position - 4)
  @cells.values.prefetch(position + 4)
}

// Asks for the tally of the pair at a boundary, and its place in the ranking.
internal inline fn PairIndex.prefetch_tally(self, boundary: Size) {
  value = @cells.values[boundary]
  id = value * u32(value < wall)
  @tallies.prefetch(id)
  @ranking.prefetch(id)
}

internal fn PairIndex.count(self, pair: Pair) -> Size {
  proved require @is_valid()
  claim result == @found(pair).size
  claim every at: Int {
    if @has_pair_at(at) and @tiling.pair_at(at) == pair { result > 0 }
  }

  proof tallies_are_found(self, pair)
  id = @find(pair) else return 0
  @tallies[id].count
}

// Returns every seam that's between this pair, from left to right, even where they overlap.
internal fn PairIndex.seams(self, pair: Pair) -> List<u32> {
  proved require @is_valid()
  claim without_overlaps(result, @tiling.width(pair.left) + @tiling.width(pair.right))
    == @found(pair)

  proof tallies_are_found(self, pair)
  id = @find(pair) else return []
  seams = @lists.current(@tallies[id].seams, id, @cells.values)
  proof {
    seams_are_counted(@cells.values, id, @tiling.step(pair))
    seams_are_spaced(@tiling, pair, id, @cells.values)
    overlaps_are_left_out(
      seams,
      @cells.values,
      id,
      @tiling.step(pair),
      @tiling.width(pair.left) + @tiling.width(pair.right),
    )
  }

  seams
}

// Returns the commonest pair. Once the index has been settled, there's a leader if there's a pair.
internal fn PairIndex.commonest(self) -> PairCount? {
  proved require @is_valid()
  claim @are_commonest(if result is some(first) { [first] } else { [] }, 1)

  first = @ranking.first() else return @ranked(1).first()
  proof ranks_are_counts(self, [first], 1)
  pair_count_of(first)
}

// Returns at most `limit` pairs, from the commonest down.
internal fn PairIndex.ranked(self, limit: Size) -> List<PairCount> {
  proved require @is_valid()
  claim @are_commonest(result, limit)

  top = top_ranks(@ranking, @tallies, limit)
  proof ranks_are_counts(self, top, limit)
  top.map(pair_count_of)
}

// Returns all the pairs that occur, in no order.
internal fn PairIndex.pairs(self) -> List<Pair> {
  proved require @is_valid()
  claim every at: Int {
    if @counted_pair(at) is some(pair) { result.has(pair) }
  }

  @tallies.filter_map(tally => if tally.count > 0 { tally.pair } else { none })
}

// Returns the pairs at both ends of some pieces, which each cover `width` items.
internal fn PairIndex.pairs_around(self, starts: [Size], width: Size) -> List<Pair> {
  proved require @is_valid()
  claim every start in starts { @are_listed_around(start, width, result) }

  var pairs = List<Pair>()
  for start in starts {
    if @pair_at(start) is some(pair) { pairs.push(pair) }
    if @pair_at(start + width) is some(pair) { pairs.push(pair) }
  }

  pairs
}

internal inline fn PairIndex.has_twins_at(self, boundary: Size) -> Bool {
  @pair_at(boundary) is some(pair) and pair.is_twins()
}

// Counts the pair that now meets at a wall. `width` only matters if its symbols are twins, and is
// the number of items that each covers. `is_first_of_pair` says that the pair occurs nowhere else,
// which saves looking it up.
internal fn PairIndex.link(
  edit self,
  seam: Size,
  pair: Pair,
  width: Size,
  is_first_of_pair: Bool = false,
) {
  proved require @is_valid() and @tiling.pair_at(seam) == pair and not @has_pair_at(seam)
  proved require width == @tiling.width(pair.left) or not pair.is_twins()
  proved require not is_first_of_pair
    or every at in 0..@tiling.size() { not (@has_pair_at(at) and @tiling.pair_at(at) == pair) }
  claim @is_valid() and @tiling == old @tiling
  claim every at: Int {
    @has_pair_at(at) == (at == seam or (old self).has_pair_at(at))
  }

  // An edit only goes through a pair's whole list when most of that is out of date.
  claim before PairIndex.prune(index, id) { index.tallies[id].is_worth_pruning() }

  proof every_tally_has_a_seam(self)
  if not is_first_of_pair and not @logged_ids.ids.is_empty() { @empty_log() }
  id = (if is_first_of_pair { none } else { @find_in_table(pair) }) else @add_tally(pair)
  spec opened = self
  prove @is_consistent(id) and @tallies[id].pair == pair and @counts(@cells.values)
  proof seams_are_counted(@cells.values, id, @tiling.step(pair))
  @cells.values[seam] = id
  @seam_count += 1
  proof joining_runs(opened.cells.values, @cells.values, id, @tiling.step(pair), seam)
  proof seams_are_counted(@cells.values, id, @tiling.step(pair))
  prove @tiling.is_id_of(pair, id, @cells.values)
  gained = pairs_across(edit @runs, seam, pair, width, id, @cells.values, @tiling)
  @list_seam(id, u32(seam))
  @recount(id, gained)
  proof other_counts_are_kept(opened, self, opened.cells.values, @cells.values, id, id)
  if @tallies[id].is_bloated() { @prune(id) }
}

// Makes a wall of a boundary, and stops counting any pair that met there. `width` is as for `link`.
internal inline fn PairIndex.unlink(edit self, seam: Size, width: Size) {
  proved require @is_valid()
  proved require if @has_pair_at(seam) and @tiling.pair_at(seam) is some(pair) and pair.is_twins() {
    width == @tiling.width(pair.left)
  }

  claim @is_valid() and @tiling == old @tiling
  claim every at: Int {
    @has_pair_at(at) == (at != seam and (old self).has_pair_at(at))
  }

  id = @cells.id(seam) else return
  pair = @tallies[id].pair
  @cells.set_wall(seam, pair.right)
  @seam_count -= 1
  if pair.is_twins() { @runs.mark(seam) }
  proof joining_runs(@cells.values, old @cells.values, id, @tiling.step(pair), seam)
  proof seams_are_counted(@cells.values, id, @tiling.step(pair))
  prove @tiling.is_id_of(pair, id, @cells.values)
  lost = pairs_across(edit @runs, seam, pair, width, id, @cells.values, @tiling)
  @recount(id, -lost)
  proof other_counts_are_kept(old self, self, old @cells.values, @cells.values, id, id)
}

// Puts one piece in place of the two that meet at a seam. `is_only_piece` says that no other piece
// has its symbol, so the pairs that it makes occur nowhere else.
internal fn PairIndex.fuse(edit self, fused: Piece, seam: Size, is_only_piece: Bool) {
  proved require @is_valid() and @tiling.can_fuse(fused, seam)
  proved require not is_only_piece or @has_no_piece_of(fused.symbol)
  claim @is_valid() and @tiling == (old @tiling).with_piece(fused)
  claim every at: Int {
    @has_pair_at(at) == (at != seam and (old self).has_pair_at(at))
  }

  Piece { symbol, start, end } = fused
  before = @pair_at(start).map(pair => Pair { left: pair.left, right: symbol })
  after = @pair_at(end).map(pair => Pair { left: symbol, right: pair.right })
  if not is_only_piece { @prefetch_pairs([before, after]) }

  proof fusing_tiles(@tiling, fused, seam)
  @unlink(start, seam - start)
  @unlink(seam, end - seam)
  @unlink(end, end - seam)
  @label_fused(fused, seam)
  if before is some(pair) {
    @link(start, pair, end - start, is_first_of_pair: is_only_piece)
  }

  if after is some(pair) {
    @link(end, pair, end - start, is_first_of_pair: is_only_piece)
  }
}

// Puts a piece's parts back in its place.
internal fn PairIndex.split(edit self, left: Piece, right: Piece) {
  proved require @is_valid() and @tiling.can_split(left, right)
  claim @is_valid() and @tiling == (old @tiling).with_piece(left).with_piece(right)
  claim every at: Int {
    @has_pair_at(at) == (at == left.end or (old self).has_pair_at(at))
  }

  (start, seam, end) = (left.start, left.end, right.end)
  parts = Pair { left: left.symbol, right: right.symbol }
  before = @pair_at(start).map(pair => Pair { left: pair.left, right: parts.left })
  after = @pair_at(end).map(pair => Pair { left: parts.right, right: pair.right })
  @prefetch_pairs([before, parts, after])

  proof splitting_tiles(@tiling, left, right)
  @unlink(start, end - start)
  @unlink(end, end - start)
  @label_parts(left, right)
  if before is some(pair) { @link(start, pair, seam - start) }
  @link(seam, parts, end - seam)
  if after is some(pair) { @link(end, pair, end - seam) }
}

// Tidies, and brings the ranking up to date. Returns true if it had to choose more leaders, of
// which it keeps at least `leaders`.
internal inline fn PairIndex.settle(edit self, leaders: Size = 1) -> ignorable Bool {
  proved require @is_valid()
  claim @is_valid() and @stands_for_the_same_as(old self)

  @tidy()
  settle_ranks(edit @ranking, @tallies, leaders)
}

// Keeps no ranks until the index is next settled, which saves work in a long series of edits.
internal fn PairIndex.forget_ranks(edit self) {
  proved require @is_valid()
  claim @is_valid() and @stands_for_the_same_as(old self)

  @ranking = Ranking.new()
}

// Tells the proofs how wide the symbols are, once there may be a new one.
internal inline fn PairIndex.learn_widths(edit self, widths: ProofOnly<List<Int>>) {
  proved require @is_valid() and @tiling.widths.is_prefix_of(widths)
  claim @is_valid() and @tiling == Tiling { pieces: old @tiling.pieces, widths }
  claim @has_the_pairs_of(old self)
  claim every symbol: Symbol {
    if Int(symbol) >= old @tiling.widths.size {
      @has_no_piece_of(symbol) and @logged_ids.next_symbol() <= Int(symbol)
    }
  }

  @tiling = proof_only(Tiling { pieces: @tiling.pieces, widths })
}

inline fn top_ranks(ranking: Ranking, tallies: [Tally], limit: Size) -> List<Rank> {
  proved require ranks_are_current(ranking, tallies)
  claim are_top_ranks(result, limit, tallies)

  ranking.top(limit, tallies.size, id => rank_in(tallies, id))
}

inline fn settle_ranks(edit ranking: Ranking, tallies: [Tally], leaders: Size) -> Bool {
  proved require ranks_are_current(ranking, tallies)
  claim ranks_are_current(ranking, tallies)

  ranking.settle(leaders, tallies.size, id => rank_in(tallies, id))
}

// An id that has no tally ranks below every pair.
inline fn rank_in(tallies: [Tally], id: Int) -> Rank {
  tallies.get(id).map(tally => tally.rank(u32.wrap(id))) else 0
}

// These two put new pieces between two walls.

inline fn PairIndex.label_fused(edit self, fused: Piece, seam: Size) {
  proved require @is_valid() and @tiling.can_fuse(fused, seam)
  proved require not (@has_pair_at(fused.start) or @has_pair_at(seam) or @has_pair_at(fused.end))
  claim @is_valid() and @tiling == (old @tiling).with_piece(fused)
  claim every at: Int { @has_pair_at(at) == (old self).has_pair_at(at) }

  proof fusing_tiles(@tiling, fused, seam)
  @cells.set_wall(fused.start + 1, fused.symbol)
  @tiling = proof_only(@tiling.with_piece(fused))
  proof other_counts_are_kept(old self, self, old @cells.values, @cells.values, -1, -1)
}

inline fn PairIndex.label_parts(edit self, left: Piece, right: Piece) {
  proved require @is_valid() and @tiling.can_split(left, right)
  proved require not (@has_pair_at(left.start) or @has_pair_at(right.end))
  claim @is_valid() and @tiling == (old @tiling).with_piece(left).with_piece(right)
  claim every at: Int { @has_pair_at(at) == (old self).has_pair_at(at) }

  proof splitting_tiles(@tiling, left, right)
  @runs.mark(left.end)
  @cells.set_wall(label_place(left.start, left.end), left.symbol)
  @cells.set_wall(label_place(right.start, right.end), right.symbol)
  @tiling = proof_only(@tiling.with_piece(left).with_piece(right))
  proof other_counts_are_kept(old self, self, old @cells.values, @cells.values, -1, -1)
}

// Returns the boundary that has the symbol of the piece with this range.
inline fn label_place(start: Size, end: Size) -> Size { start + Int(end - start > 1) }

// Returns how many more occurrences a pair has with a seam than without it.
inline fn pairs_across(
  edit runs: Runs,
  seam: Size,
  pair: Pair,
  width: Size,
  id: u32,
  cells: [u32],
  tiling: ProofOnly<Tiling>,
) -> Size {
  spec step = tiling.step(pair)
  proved require tiling.is_valid()
    and tiling.is_id_of(pair, id, cells)
    and tiling.pair_at(seam) == pair
  proved require (width == step or not pair.is_twins()) and runs_are_marked(runs, cells, tiling)
  claim runs_are_marked(runs, cells, tiling)
  claim result
    == Int(run_before(cells, id, step, seam) % 2 == 1 and run_after(cells, id, step, seam) % 2 == 1)

  if not pair.is_twins() { return 1 }

  proof run_before_is_whole(tiling, pair, id, cells, seam)
  proof run_after_is_whole(tiling, pair, id, cells, seam)
  runs.pairs_across(seam, width, id, cells)
}

inline fn PairIndex.list_seam(edit self, id: u32, seam: u32) {
  proved require @is_consistent(id) and id < @tallies.size
  claim @is_consistent(id) and @only_changes_list(id, old self)
  claim @lists.seams(@tallies[id].seams) == [seam] + (old @lists).seams((old @tallies)[id].seams)

  @lists.add(edit @tallies[id].seams, seam)
  proof extending_keeps_lists(@lists, old @lists)
}

inline fn PairIndex.pair_at(self, boundary: Size) -> Pair? {
  claim if @is_valid() {
    result == if @has_pair_at(boundary) { @tiling.pair_at(boundary) } else { none }
  }

  @tallies[try @cells.id(boundary)].pair
}

// Looks some pairs up side by side, so that their waits for memory overlap.
inline fn PairIndex.prefetch_pairs<n>(self, pairs: [Pair?; n]) {
  for each in pairs {
    if each is some(pair) { @ids.prefetch(pair) }
  }

  for each in pairs {
    if each is some(pair) { @tallies.prefetch(@ids.guess(pair)) }
  }
}

fn PairIndex.find(self, pair: Pair) -> u32? {
  proved require @is_consistent(-1) and @logged_ids.finished() == @logged_ids.ids.size
  claim is_id_for(result, pair, @tallies)

  @find_in_table(pair) else @logged_ids.find(pair, id => has_pair(@tallies, id, pair))
}

inline fn PairIndex.find_in_table(self, pair: Pair) -> u32? {
  claim if result is some(id) { has_pair(@tallies, id, pair) }
  claim if @ids.id_of(pair) is some(id) and has_pair(@tallies, id, pair) { result is not none }

  @ids.find(pair, id => has_pair(@tallies, id, pair))
}

inline fn has_pair(tallies: [Tally], id: u32, pair: Pair) -> Bool {
  tallies.get(id) is some(tally) and tally.is_for(pair)
}

// Gives an id to a pair that doesn't occur yet.
fn PairIndex.add_tally(edit self, pair: Pair) -> u32 {
  proved require @is_consistent(-1) and @counts(@cells.values) and is_id_for(none, pair, @tallies)
  proved require pair.newer() < @tiling.widths.size
  claim @is_consistent(result) and @counts(@cells.values) and result < @tallies.size
  claim @tallies[result] == Tally { pair }
  claim every id, tally in old @tallies {
    if id == result { tally.count == 0 } else { @tallies.get(id) == tally }
  }

  claim identical(self, PairIndex { ..old self, tallies: @tallies, free_ids: @free_ids, ids: @ids })

  id = take_id(edit @tallies, edit @free_ids)
  @tallies[id] = Tally { pair }
  @ids.add(pair, id)
  id
}

inline fn take_id(edit tallies: List<Tally>, edit free_ids: List<u32>) -> u32 {
  proved require ids_are_free(free_ids, tallies)
  claim ids_are_free(free_ids, tallies)
    and not free_ids.has(result)
    and free_ids.is_prefix_of(old free_ids)
  claim result < tallies.size and tallies[result].count == 0 and (old tallies).is_prefix_of(tallies)
  claim if result < old tallies.size {
    (old free_ids).has(result) and tallies.size == old tallies.size
  } else {
    tallies.size == old tallies.size + 1
  }

  if free_ids.pop() is some(id) { return id }
  if tallies.size >= wall { panic("an id has to be told from a wall") }

  tallies.push(Tally { pair: Pair { left: 0, right: 0 } })
  u32(tallies.size - 1)
}

// Adds to a pair's count, once its cells have changed.
inline fn PairIndex.recount(edit self, id: u32, change: Int) {
  proved require @is_consistent(id) and id < @tallies.size and @tallies[id].count + change < 1 << 31
  claim @is_consistent(-1) and @tallies.size == old @tallies.size
  claim every each, tally in old @tallies {
    now = @tallies[each]
    now.pair == tally.pair
      and now.seams == tally.seams
      and now.count == tally.count + if each == id { change } else { 0 }
  }

  claim every free in @free_ids { free == id or (old @free_ids).has(free) }
  claim identical(self, PairIndex {
    ..old self,
    tallies: @tallies,
    free_ids: @free_ids,
    dwindled_ids: @dwindled_ids,
    ranking: @ranking,
  })

  proof only_current_ranks_are_kept(@ranking, @tallies, id)
  edit tally = @tallies[id]
  from = tally.rank(id)
  tally.count = u32(tally.count + change)
  @ranking.change(from, tally.rank(id))
  if tally.count == 0 { @free_ids.push(id) }
  if tally.has_dwindled() { @dwindled_ids.push(id) }
}

inline fn Tally.is_for(self, pair: Pair) -> Bool { @pair == pair and @count > 0 }

inline fn Tally.rank(self, id: u32) -> Rank { rank_of(@pair, @count, id) }

// Whether a pair is counted at this boundary.
internal spec fn PairIndex.has_pair_at(self, boundary: Int) -> Bool {
  is_seam(@cells.values, boundary)
}

// The pair that's counted at a boundary, if one is.
internal spec fn PairIndex.counted_pair(self, boundary: Int) -> Pair? {
  if @has_pair_at(boundary) { @tiling.pair_at(boundary) } else { none }
}

// Whether `made_pairs` has each pair that's counted and has this symbol.
internal spec fn PairIndex.has_listed_pairs_of(self, symbol: Symbol) -> Bool {
  every at: Int {
    if @counted_pair(at) is some(pair) and pair.has(symbol) { @made_pairs.has(pair) }
  }
}

internal spec fn PairIndex.are_listed_around(self, start: Int, width: Int, pairs: [Pair]) -> Bool {
  (if @counted_pair(start) is some(pair) { pairs.has(pair) })
    and (if @counted_pair(start + width) is some(pair) { pairs.has(pair) })
}

// Whether a layout has the same ranges, and has a barrier wherever two pieces aren't a pair.
internal spec fn PairIndex.matches(self, layout: Layout) -> Bool {
  @tiling.is_valid()
    and layout.input_size == @tiling.size()
    and (every at: Int { layout.is_edge(at) == @tiling.is_edge(at) })
    and every at: Int {
      @has_pair_at(at) == (@tiling.pair_at(at) is not none and not layout.has_barrier(at))
    }
}

internal spec fn PairIndex.has_no_piece_of(self, symbol: Symbol) -> Bool {
  every piece in @tiling.pieces { piece.symbol != symbol }
}

// Whether a symbol is the last that there is, and no pair has been logged with it.
internal spec fn PairIndex.can_log_pairs_of(self, symbol: Symbol) -> Bool {
  @logged_ids.next_symbol() <= Int(symbol) and @tiling.widths.size == Int(symbol) + 1
}

// The seams of a pair's occurrences, taken from left to right without overlaps.
internal spec fn PairIndex.found(self, pair: Pair) -> [Int] { @found_from(0, pair) }

internal spec fn PairIndex.found_from(self, from: Int, pair: Pair) -> [Int] {
  @tiling.found_from(from, pair, @cells.values)
}

// Whether these are the commonest `limit` of the pairs that occur, in order and with their counts.
internal spec fn PairIndex.are_commonest(self, top: [PairCount], limit: Int) -> Bool {
  top.size <= limit
    and (every each in top { each.count > 0 and each.count == @found(each.pair).size })
    and (every j in 0..top.size {
      every i in 0..j { top[i].comes_before(top[j].pair, top[j].count) }
    })
    and every pair: Pair {
      count = @found(pair).size
      count == 0
        or top.any(each => each.pair == pair)
        or (top.size == limit and every each in top { each.comes_before(pair, count) })
    }
}

internal spec fn PairIndex.stands_for_the_same_as(self, other: PairIndex) -> Bool {
  @tiling == other.tiling and @cells == other.cells
}

internal spec fn PairIndex.has_the_pairs_of(self, other: PairIndex) -> Bool {
  @tiling.pieces == other.tiling.pieces and @cells == other.cells and @tallies == other.tallies
}
