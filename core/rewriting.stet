// The first half of `fuse_all`, which goes through the occurrences. It fuses each in the cells and
// the layout, and sorts the seams beside them into groups, but leaves the counts for later.
part of pair_index

// The pair's list has to be a block. Returns what the proof of the second half needs to know.
fn PairIndex.rewrite_cells(
  edit self,
  fusion: Fusion,
  alphabet_size: Size,
  edit layout: Layout,
) -> ProofOnly<Plan> {
  proved require @is_valid() and @matches(layout) and fusion.is_start_of(self) and fusion.is_valid()
  claim @has_rewritten(old self, fusion, result)
  claim has_edges_of(layout, @tiling) and has_same_barriers(layout, old layout)

  var plan: ProofOnly<Plan> =
    proof_only(Plan { tiling: @tiling, pairs: pairs_in_use(@tallies, @tallies.size) })
  prove fusion.has_taken(plan.pairs, @tallies, @free_ids)

  // Each group has a different neighbor.
  count = Int(@tallies[fusion.id].count)
  most_groups = min(count, alphabet_size)
  @lefts.prepare(count, most_groups)
  @rights.prepare(count, most_groups)

  list = @tallies[fusion.id].seams
  @rewrite_list(list, fusion, edit layout, edit plan)
  @tiling = proof_only(plan.tiling)
  plan
}

// Rewrites the occurrence at each of a block's seams, unless that has gone or overlaps the last.
inline fn PairIndex.rewrite_list(
  edit self,
  list: SeamList,
  fusion: Fusion,
  edit layout: Layout,
  edit plan: ProofOnly<Plan>,
) {
  spec seams = (old @lists).seams(list)
  proved require fusion.is_valid() and plan.tiling == fusion.tiling and @has_reached(fusion, plan)
  proved require @lists.is_sound(list) and @lists.lists_all(list, fusion.id, fusion.cells)
  proved require has_edges_of(layout, plan.tiling)
    and every at: Int { not (layout.has_barrier(at) and is_seam(fusion.cells, at)) }
  claim fusion.is_done_below(@cells.values.size, plan.tiling) and @has_reached(fusion, plan)
  claim has_edges_of(layout, plan.tiling) and has_same_barriers(layout, old layout)

  for seam in @lists.seams_in_block(list).first_items(lookahead) {
    prefetch_occurrence(seam, fusion.widths, @cells.values, layout)
  }

  spec var reached = 0
  for at in 0..list.size {
    invariant reached == (if at == 0 { 0 } else { seams[at - 1] + 1 })
      and reached <= @cells.values.size
    invariant fusion.is_done_below(reached, plan.tiling) and @has_reached(fusion, plan)
    invariant has_edges_of(layout, plan.tiling) and has_same_barriers(layout, old layout)

    // This is looked up each time, since `self` can't be edited while it's borrowed.
    block = @lists.seams_in_block(list)
    if at + lookahead < block.size {
      prefetch_occurrence(block[at + lookahead], fusion.widths, @cells.values, layout)
    }

    seam = block[at]
    is_current = @cells.values[seam] == fusion.id
    proof nothing_between(fusion.cells, fusion.id, fusion.tiling.step(fusion.pair), reached, seam)
    proof reaching_a_seam(fusion, plan.tiling, seam)
    proof fusing_changes_pairs(fusion, plan.tiling, seam)
    prove is_current == fusion.is_fused_at(seam)
    spec reached = seam + 1
    if not is_current { continue }

    layout.join(seam)
    @rewrite_occurrence(seam, fusion, edit plan)
  }

  proof nothing_between(
    fusion.cells,
    fusion.id,
    fusion.tiling.step(fusion.pair),
    reached,
    @cells.values.size,
  )
}

// Labels one occurrence's piece, and moves the seams at its two ends.
inline fn PairIndex.rewrite_occurrence(
  edit self,
  seam: u32,
  fusion: Fusion,
  edit plan: ProofOnly<Plan>,
) {
  proved require fusion.is_valid() and fusion.is_fused_at(seam)
  proved require fusion.is_done_below(seam, plan.tiling) and @has_reached(fusion, plan)
  claim fusion.is_done_below(seam + 1, plan.tiling) and @has_reached(fusion, plan)
  claim every at: Int {
    plan.tiling.is_edge(at) == (at != seam and (old plan).tiling.is_edge(at))
  }

  start = seam - fusion.widths.left
  end = seam + fusion.widths.right
  spec fused = Piece { symbol: fusion.symbol, start, end }
  proof {
    reaching_a_seam(fusion, plan.tiling, seam)
    fusing_changes_pairs(fusion, plan.tiling, seam)
    fusing_the_next(plan.tiling, fusion.tiling, fusion.seams_below(seam), fusion.pair, fused, seam)
    fusing_tiles(plan.tiling, fused, seam)
  }

  prove every at, _ in @lefts.sources { at < start }
  prove every at, _ in @rights.sources { at <= start }
  before = @cells.values[start]
  after = @cells.values[end]
  @cells.values[seam] = wall
  @cells.values[Int(start) + 1] = wall | u32(fusion.symbol)
  if before < wall {
    @cells.values[start] = @move_seam(:left, start, before, fusion, edit plan)
  }

  proof groups_are_kept(fusion, :right, @rights, plan.pairs, old plan.pairs)
  spec middle = plan
  if after < wall {
    @cells.values[end] = @move_seam(:right, end, after, fusion, edit plan)
  }

  proof groups_are_kept(fusion, :left, @lefts, plan.pairs, middle.pairs)
  plan = proof_only(Plan { tiling: plan.tiling.with_piece(fused), pairs: plan.pairs })
  prove every at, cell in @cells.values {
    fusion.is_rewritten_at(at, cell, plan.tiling, @lefts, @rights)
  } by {
    prove fusion.is_rewritten_at(
      at,
      (old @cells.values)[at],
      (old plan).tiling,
      old @lefts,
      old @rights,
    )
    cases at < start, at == start, at < end, at == end
  }

  prove fusion.is_rewritten(plan.tiling, @cells.values, @lefts, @rights)
}

// Adds a seam to its group, and returns the id of the pair that it's moving to.
inline fn PairIndex.move_seam(
  edit self,
  side: Side,
  seam: u32,
  old_id: u32,
  fusion: Fusion,
  edit plan: ProofOnly<Plan>,
) -> u32 {
  spec earlier = (old self).side(side)
  proved require fusion.is_valid() and fusion.has_taken(plan.pairs, @tallies, @free_ids)
  proved require earlier.is_filling() and fusion.has_groups(side, earlier, plan.pairs)
  proved require plan.pairs.get(old_id) is some(pair) and fusion.is_beside(side, pair)
  proved require every at, _ in earlier.sources { at < seam }
  claim fusion.has_taken(plan.pairs, @tallies, @free_ids)
    and fusion.has_groups(side, @side(side), plan.pairs)
  claim plan.tiling == old plan.tiling and fusion.only_adds(side, plan.pairs, old plan.pairs)
  claim @side(side).has_added(seam, old_id, result, earlier)
    and identical(@side(side.opposite()), (old self).side(side.opposite()))
  claim (earlier.new_id_of(old_id) else result) == result

  edit neighbors = if side == :left { @lefts } else { @rights }
  slot = neighbors.slot_for(old_id)
  if not neighbors.is_vacant(slot) { return neighbors.add(slot, seam, old_id) }

  spec new_pair = side.with_inner(plan.pairs[old_id], fusion.symbol)
  prove every _, pair in plan.pairs { pair != new_pair }
  @tallies.prefetch(old_id)
  @ranking.prefetch(old_id)
  new_id = take_id(edit @tallies, edit @free_ids)
  neighbors.start_group(slot, seam, old_id, new_id)
  plan = proof_only(Plan { tiling: plan.tiling, pairs: plan.pairs.with_entry(new_id, new_pair) })
  new_id
}

inline fn prefetch_occurrence(seam: Int, widths: Widths, cells: [u32], layout: Layout) {
  cells.prefetch(seam - widths.left)
  cells.prefetch(seam)
  cells.prefetch(seam + widths.right)
  layout.prefetch(seam)
}
