// Fuses all of a pair's occurrences at once, into a symbol that no piece in the sequence has. All
// the pairs that this makes are new, so none has to be looked up, and each list is written once.
// It has two halves, which are in rewriting.stet and moving.stet.
part of pair_index

// The numbers of items that a pair's symbols cover.
pub data Widths { left: u32, right: u32 }

type Side = left | right

// The pair that's being fused, which has this id, and the symbol that it's fused into.
type Fusion {
  id: u32,
  symbol: Symbol,
  widths: Widths,
  is_just_made: Bool,
  // The proofs also need the pair itself, and some of the index as it was.
  pair: ProofOnly<Pair>,
  cells: ProofOnly<List<u32>>,
  tiling: ProofOnly<Tiling>,
  tallies: ProofOnly<List<Tally>>,
}

internal inline fn widths_in<T: Key + Copy + Owned>(grammar: Grammar<T>, pair: Pair) -> Widths {
  claim result.left == grammar.widths()[Int(pair.left)]
    and result.right == grammar.widths()[Int(pair.right)]

  Widths { left: u32(grammar.width(pair.left)), right: u32(grammar.width(pair.right)) }
}

// Returns a pair's id, or none if it doesn't occur.
internal inline fn PairIndex.id(self, pair: Pair) -> u32? {
  proved require @is_valid()
  claim if result is some(id) { @has_id(pair, id) } else { @found(pair).is_empty() }

  proof tallies_are_found(self, pair)
  if @ranking.first() is some(rank) and pair_of(rank) == pair { id_of(rank) } else { @find(pair) }
}

// Returns true if the pair repeats, and the labels, ids and blocks that `fuse_all` needs fit in 32
// bits.
internal fn PairIndex.can_fuse_all(self, id: u32, alphabet_size: Size) -> Bool {
  count = Int(@tallies[id].count)
  count > 1
    and alphabet_size <= wall
    and @tallies.size + 2 * count < wall
    and @lists.has_room_for(2 * count)
}

// Returns the number of occurrences that it fused, and leaves the pairs that come of it in
// `made_pairs`. `is_just_made` says that the symbol has only now been made.
internal fn PairIndex.fuse_all(
  edit self,
  id: u32,
  fused: Symbol,
  widths: Widths,
  alphabet_size: Size,
  is_just_made: Bool,
  edit layout: Layout,
) -> Size {
  spec pair = old @pair_with_id(id)
  proved require @is_valid() and @matches(layout) and @has_id(pair, id)
  proved require @has_no_piece_of(fused) and Int(fused) < @tiling.widths.size <= wall
  proved require not is_just_made or @can_log_pairs_of(fused)
  proved require widths.left == @tiling.width(pair.left)
    and widths.right == @tiling.width(pair.right)
  proved require @tiling.width(fused) == widths.left + widths.right
  claim @is_valid() and @matches(layout) and result == (old self).found(pair).size
  claim @tiling.has_fused(old @tiling, (old self).found(pair), pair, fused)
  claim every at: Int { layout.has_barrier(at) == (old layout).has_barrier(at) }
  claim @has_listed_pairs_of(fused)

  proof tallies_are_found(self, pair)
  count = Int(@tallies[id].count)
  block = @trim_list(id, widths, layout)
  @made_pairs.clear()

  spec start = self
  fusion = @fusion_of(id, fused, widths, is_just_made)
  proof starting_a_fusion(self, fusion)
  plan = @rewrite_cells(fusion, alphabet_size, edit layout)

  spec rewritten = self
  @drop_tally(id, block)
  proof between_the_halves(start, rewritten, self, fusion, plan)

  // Where two occurrences touch, the seam moved on the right of one and then the left of the other.
  @move_groups(:right, fusion, plan)
  @move_groups(:left, fusion, plan)
  prove runs_are_marked(@runs, @cells.values, @tiling)

  if is_just_made { @logged_ids.finish(fused) }
  count
}

// Makes a block of a pair's list, without its broken seams. Returns all the room that the block
// has.
inline fn PairIndex.trim_list(edit self, id: u32, widths: Widths, layout: Layout) -> SeamList {
  spec was = (old @tallies)[id]
  proved require @is_valid() and @matches(layout) and id < @tallies.size and was.count > 0
  proved require widths.left == @tiling.width(was.pair.left)
    and widths.right == @tiling.width(was.pair.right)
  claim @is_valid() and @only_changes_list(id, old self) and @owns_block(id, result)

  if not @tallies[id].seams.is_block() { @prune(id) }
  block = @tallies[id].seams
  @drop_broken_seams(id, widths, layout)
  block
}

// Drops the seams whose pieces have since fused with others. The layout can tell, and is much
// smaller than the cells, so it's quicker to read at random.
inline fn PairIndex.drop_broken_seams(edit self, id: u32, widths: Widths, layout: Layout) {
  spec was = (old @tallies)[id]
  proved require @is_valid()
    and @matches(layout)
    and id < @tallies.size
    and was.count > 0
    and was.seams.size < linked
  proved require widths.left == @tiling.width(was.pair.left)
    and widths.right == @tiling.width(was.pair.right)
  claim @is_valid() and @only_changes_list(id, old self)
  claim @tallies[id].seams.size < linked and @lists.has_block_of(was.seams)

  edit tally = @tallies[id]
  if tally.seams.length() == tally.count { return }

  prove every at, cell in @cells.values {
    cell != id or (layout.is_edge(at - widths.left) and layout.is_edge(at + widths.right))
  }

  @lists.retain(
    edit tally.seams,
    later => layout.prefetch(later),
    seam => layout.are_edges(seam - widths.left, seam + widths.right),
  )

  proof keeping_the_current_seams(
    (old @lists).seams(was.seams),
    @lists.seams(@tallies[id].seams),
    id,
    @cells.values,
  )

  prove lists_are_apart(@lists, @tallies, -1)
}

inline fn PairIndex.fusion_of(
  self,
  id: u32,
  symbol: Symbol,
  widths: Widths,
  is_just_made: Bool,
) -> Fusion {
  Fusion {
    id,
    symbol,
    widths,
    is_just_made,
    pair: proof_only(@pair_with_id(id)),
    cells: proof_only(@cells.values),
    tiling: @tiling,
    tallies: proof_only(@tallies),
  }
}

// Takes away all of the fused pair's count, and frees its block.
inline fn PairIndex.drop_tally(edit self, id: u32, block: SeamList) {
  proved require @is_consistent(id) and id < @tallies.size and @owns_block(id, block)
  claim @has_dropped(id, old self)

  count = Int(@tallies[id].count)
  @seam_count -= count
  @recount(id, -count)
  @lists.release(block)
}

// The claims above are written in terms of these definitions.

internal spec fn PairIndex.has_id(self, pair: Pair, id: u32) -> Bool {
  is_id_for(id, pair, @tallies) and not @found(pair).is_empty()
}

internal spec fn PairIndex.pair_with_id(self, id: u32) -> Pair {
  @tallies.get(id)?.pair else Pair { left: 0, right: 0 }
}

// Whether a block is in use, and no tally but this id's has any of it.
spec fn PairIndex.owns_block(self, id: u32, block: SeamList) -> Bool {
  @lists.has_block_of(block) and every each, tally in @tallies {
    each == id or tally.count == 0 or @lists.base(tally.seams).is_apart_from(block)
  }
}
