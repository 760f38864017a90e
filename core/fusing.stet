// Fuses all of a pair's occurrences at once, into a symbol that has never been in the sequence. All
// the pairs that this makes are new, so none has to be looked up, and each list is written once.
part of pair_index

// The numbers of items that a pair's symbols cover.
pub data Widths { left: u32, right: u32 }

type Side = left | right

// Returns a pair's id, or none if it doesn't occur.
pub inline fn PairIndex.id(self, pair: Pair) -> u32? {
  proved require @is_valid()
  claim if result is some(id) { @has_id(pair, id) } else { @found(pair).is_empty() }

  proof tallies_are_found(self, pair)
  if @ranking.first() is some(rank) and pair_of(rank) == pair { id_of(rank) } else { @find(pair) }
}

// Returns true if the pair repeats, and the label, ids and blocks that `fuse_all` needs fit in 32
// bits.
pub fn PairIndex.can_fuse_all(self, id: u32, fused: Symbol) -> Bool {
  count = Int(@tallies[id].count)
  count > 1
    and u32(fused) < wall
    and @tallies.size + 2 * count < wall
    and @lists.has_room_for(2 * count)
}

// Returns the number of occurrences that it fused.
pub fn PairIndex.fuse_all(
  edit self,
  id: u32,
  fused: Symbol,
  widths: Widths,
  edit layout: Layout,
) -> Size {
  spec pair = old @pair_with_id(id)
  proved require @is_valid() and @matches(layout) and @has_id(pair, id)
  proved require @is_unused(fused) and u32(fused) < wall and @tiling.widths.size == Int(fused) + 1
  proved require widths.left == @tiling.width(pair.left)
    and widths.right == @tiling.width(pair.right)
  proved require @tiling.width(fused) == widths.left + widths.right
  claim @is_valid() and @matches(layout) and result == (old self).found(pair).size
  claim @tiling.has_fused(old @tiling, (old self).found(pair), pair, fused)
  claim every at: Int { layout.has_barrier(at) == (old layout).has_barrier(at) }

  count = Int(@tallies[id].count)
  if not @tallies[id].seams.is_block() { @prune(id) }
  whole_block = @tallies[id].seams
  @drop_broken_seams(id, widths, layout)

  // Each group has a different neighbor.
  most_groups = min(count, Int(fused) + 1)
  @lefts.prepare(count, most_groups)
  @rights.prepare(count, most_groups)
  seams = @lists.seams_in_block(@tallies[id].seams)
  fusion: ProofOnly<Fusion> = proof_only(
    Fusion { id, pair, symbol: fused, cells: @cells.values, tiling: @tiling, tallies: @tallies }
  )
  var plan: ProofOnly<Plan> =
    proof_only(Plan { tiling: @tiling, pairs: pairs_in_use(@tallies, @tallies.size) })
  rewrite_cells(
    seams,
    id,
    wall | u32(fused),
    widths,
    edit @cells.values,
    edit layout,
    edit @lefts,
    edit @rights,
    @ranking,
    edit @tallies,
    edit @free_ids,
    fusion,
    edit plan,
  )
  @seam_count -= count
  @recount(id, -count)
  @lists.release(whole_block)

  // Where two occurrences touch, the seam moved on the right of one and then the left of the other.
  @move_groups(:right, fused, widths)
  @move_groups(:left, fused, widths)
  @logged_ids.finish(fused)
  count
}

// Drops the seams whose symbols have since fused with others. The layout can tell, and is much
// smaller than the cells, so it's quicker to read at random.
inline fn PairIndex.drop_broken_seams(edit self, id: u32, widths: Widths, layout: Layout) {
  spec was = (old @tallies)[id]
  proved require @is_valid()
    and @matches(layout)
    and id < @tallies.size
    and was.count > 0
    and was.seams.size < linked
  proved require widths.left == @tiling.width(was.pair.left)
    and widths.right == @tiling.width(was.pair.right)
  claim @is_valid() and @only_changes_list(id, old self)
  claim @tallies[id].seams.size < linked and @lists.has_block_of(was.seams)

  edit tally = @tallies[id]
  if tally.seams.length() == tally.count { return }

  prove every at, cell in @cells.values {
    cell != id or (layout.is_edge(at - widths.left) and layout.is_edge(at + widths.right))
  }

  @lists.retain(
    edit tally.seams,
    later => layout.prefetch(later),
    seam => layout.are_edges(seam - widths.left, seam + widths.right),
  )
}

// Fuses a pair's occurrences in the cells and the layout, and groups the seams on either side.
fn rewrite_cells(
  seams: [u32],
  id: u32,
  label: u32,
  widths: Widths,
  edit cells: [u32],
  edit layout: Layout,
  edit lefts: Neighbors,
  edit rights: Neighbors,
  ranking: Ranking,
  edit tallies: List<Tally>,
  edit free_ids: List<u32>,
  fusion: ProofOnly<Fusion>,
  edit plan: ProofOnly<Plan>,
) {
  proved require fusion.is_valid()
    and id == fusion.id
    and label == wall + u32(fusion.symbol)
    and fusion.has_widths(widths)
  proved require is_rising(seams) and every at, cell in fusion.cells {
    cell != id or any seam in seams { seam == at }
  }

  proved require plan.tiling == fusion.tiling
    and fusion.has_reached(plan, cells, lefts, rights, tallies, free_ids)
  proved require has_edges_of(layout, plan.tiling)
    and every at: Int { not (layout.has_barrier(at) and is_seam(fusion.cells, at)) }
  claim fusion.is_done_below(cells.size, plan.tiling)
    and fusion.has_reached(plan, cells, lefts, rights, tallies, free_ids)
  claim has_edges_of(layout, plan.tiling) and has_same_barriers(layout, old layout)

  for seam in seams.first_items(lookahead) { prefetch_occurrence(seam, widths, cells, layout) }

  spec step = fusion.tiling.step(fusion.pair)
  spec var reached = 0
  for at, seam in seams {
    invariant reached == (if at == 0 { 0 } else { seams[at - 1] + 1 }) and reached <= cells.size
    invariant fusion.is_done_below(reached, plan.tiling)
      and fusion.has_reached(plan, cells, lefts, rights, tallies, free_ids)
    invariant has_edges_of(layout, plan.tiling) and has_same_barriers(layout, old layout)

    if at + lookahead < seams.size {
      prefetch_occurrence(seams[at + lookahead], widths, cells, layout)
    }

    is_current = cells[seam] == id
    proof nothing_between(fusion.cells, id, step, reached, seam)
    proof reaching_a_seam(fusion, plan.tiling, seam)
    proof fusing_changes_pairs(fusion, plan.tiling, seam)
    prove is_current == fusion.is_fused_at(seam)
    spec reached = seam + 1
    if not is_current { continue }

    layout.join(seam)
    rewrite_occurrence(
      seam,
      label,
      widths,
      edit cells,
      edit lefts,
      edit rights,
      ranking,
      edit tallies,
      edit free_ids,
      fusion,
      edit plan,
    )
  }

  proof nothing_between(fusion.cells, id, step, reached, cells.size)
}

inline fn rewrite_occurrence(
  seam: u32,
  label: u32,
  widths: Widths,
  edit cells: [u32],
  edit lefts: Neighbors,
  edit rights: Neighbors,
  ranking: Ranking,
  edit tallies: List<Tally>,
  edit free_ids: List<u32>,
  fusion: ProofOnly<Fusion>,
  edit plan: ProofOnly<Plan>,
) {
  proved require fusion.is_valid()
    and label == wall + u32(fusion.symbol)
    and fusion.has_widths(widths)
  proved require fusion.is_fused_at(seam) and fusion.is_done_below(seam, plan.tiling)
  proved require fusion.has_reached(plan, cells, lefts, rights, tallies, free_ids)
  claim fusion.is_done_below(seam + 1, plan.tiling)
    and fusion.has_reached(plan, cells, lefts, rights, tallies, free_ids)
  claim every at: Int {
    plan.tiling.is_edge(at) == (at != seam and (old plan).tiling.is_edge(at))
  }

  start = seam - widths.left
  end = seam + widths.right
  spec fused = Piece { symbol: fusion.symbol, start, end }
  proof {
    reaching_a_seam(fusion, plan.tiling, seam)
    fusing_changes_pairs(fusion, plan.tiling, seam)
    fusing_the_next(plan.tiling, fusion.tiling, fusion.seams_below(seam), fusion.pair, fused, seam)
    fusing_tiles(plan.tiling, fused, seam)
  }

  prove every at, _ in lefts.sources { at < start }
  prove every at, _ in rights.sources { at <= start }
  before = cells[start]
  cells[seam] = wall
  cells[Int(start) + 1] = label
  if before < wall {
    cells[start] = move_seam(
      :left,
      start,
      before,
      edit lefts,
      ranking,
      edit tallies,
      edit free_ids,
      fusion,
      edit plan,
    )
  }

  after = cells[end]
  if after < wall {
    cells[end] = move_seam(
      :right,
      end,
      after,
      edit rights,
      ranking,
      edit tallies,
      edit free_ids,
      fusion,
      edit plan,
    )
  }

  plan = proof_only(Plan { tiling: plan.tiling.with_piece(fused), pairs: plan.pairs })
  prove every at, cell in cells {
    fusion.is_rewritten_at(at, cell, plan.tiling, lefts, rights)
  } by {
    prove fusion.is_rewritten_at(at, (old cells)[at], (old plan).tiling, old lefts, old rights)
    cases at < start, at == start, at < end, at == end
  }
}

inline fn prefetch_occurrence(seam: Int, widths: Widths, cells: [u32], layout: Layout) {
  cells.prefetch(seam - widths.left)
  cells.prefetch(seam)
  cells.prefetch(seam + widths.right)
  layout.prefetch(seam)
}

// Adds a seam to its group, and returns the id of the pair that it's moving to.
inline fn move_seam(
  side: Side,
  seam: u32,
  old_id: u32,
  edit neighbors: Neighbors,
  ranking: Ranking,
  edit tallies: List<Tally>,
  edit free_ids: List<u32>,
  fusion: ProofOnly<Fusion>,
  edit plan: ProofOnly<Plan>,
) -> u32 {
  proved require fusion.is_valid() and fusion.has_taken(plan.pairs, tallies, free_ids)
  proved require neighbors.is_filling() and fusion.has_groups(side, neighbors, plan.pairs)
  proved require plan.pairs.get(old_id) is some(pair) and fusion.is_beside(side, pair)
  proved require every earlier, _ in neighbors.sources { earlier < seam }
  claim fusion.has_taken(plan.pairs, tallies, free_ids)
    and fusion.has_groups(side, neighbors, plan.pairs)
  claim plan.tiling == old plan.tiling and fusion.only_adds(side, plan.pairs, old plan.pairs)
  claim neighbors.has_added(seam, old_id, result, old neighbors)
  claim ((old neighbors).new_id_of(old_id) else result) == result

  slot = neighbors.slot_for(old_id)
  if not neighbors.is_vacant(slot) { return neighbors.add(slot, seam, old_id) }

  spec new_pair = side.with_inner(plan.pairs[old_id], fusion.symbol)
  prove every _, pair in plan.pairs { pair != new_pair }
  tallies.prefetch(old_id)
  ranking.prefetch(old_id)
  new_id = take_id(edit tallies, edit free_ids)
  neighbors.start_group(slot, seam, old_id, new_id)
  plan = proof_only(Plan { tiling: plan.tiling, pairs: plan.pairs.with_entry(new_id, new_pair) })
  new_id
}

// Moves each group on one side from its old pair to its new one.
inline fn PairIndex.move_groups(edit self, side: Side, fused: Symbol, widths: Widths) {
  @write_lists(side)
  is_logged = @neighbors(side).size() <= max_logged_pairs
  while @neighbors(side).pop() is some(group) {
    old_pair = @tallies[group.old_id].pair
    pair = match side {
      :left => Pair { left: old_pair.left, right: fused }
      :right => Pair { left: fused, right: old_pair.right }
    }

    seams = SeamList.of(group.head, group.size)
    var tally = Tally { pair, count: group.size, seams }
    if pair.is_twins() and seams.is_block() {
      tally.count = u32(count_twins(@lists.seams_in_block(seams), widths.left + widths.right))
    }

    @tallies[group.new_id] = tally
    if is_logged { @logged_ids.add(pair, group.new_id) } else { @ids.add(pair, group.new_id) }
    @ranking.add(tally.rank(group.new_id))
    if old_pair.is_twins() {
      @shorten_runs(group.old_id, seams, side, widths)
    } else {
      @recount(group.old_id, -Int(group.size))
    }
  }
}

inline fn PairIndex.neighbors(self, side: Side) -> edit Neighbors {
  if side == :left { @lefts } else { @rights }
}

inline fn PairIndex.write_lists(edit self, side: Side) {
  edit neighbors = if side == :left { @lefts } else { @rights }
  neighbors.write_lists(edit @lists)
}

// Recounts a pair of twins whose runs have lost a symbol at each of some seams.
fn PairIndex.shorten_runs(edit self, twins: u32, seams: SeamList, side: Side, widths: Widths) {
  // If the twins are the pair that was fused, they have no count left.
  has_count = @tallies[twins].count > 0
  var lost = 0
  for index in 0..seams.size {
    seam = @lists.seam_at(seams, index)
    @runs.mark(seam)
    if not has_count { continue }

    length = match side {
      :left => @runs.length_before(seam, widths.left, twins, @cells.values)
      :right => @runs.length_after(seam, widths.right, twins, @cells.values)
    }

    lost += length % 2
  }

  if has_count { @recount(twins, -lost) }
}

// The claims above are written in terms of these definitions.

pub spec fn PairIndex.has_id(self, pair: Pair, id: u32) -> Bool {
  is_id_for(id, pair, @tallies) and not @found(pair).is_empty()
}

pub spec fn PairIndex.pair_with_id(self, id: u32) -> Pair {
  @tallies.get(id)?.pair else Pair { left: 0, right: 0 }
}
