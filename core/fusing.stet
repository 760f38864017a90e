// Fuses all of a pair's occurrences at once, into a symbol that no piece in the sequence has. All
// the pairs that this makes are new, so none has to be looked up, and each list is written once.
part of pair_index

// The numbers of items that a pair's symbols cover.
pub data Widths { left: u32, right: u32 }

type Side = left | right

internal inline fn widths_in<T: Key + Copy + Owned>(grammar: Grammar<T>, pair: Pair) -> Widths {
  claim result.left == grammar.widths()[Int(pair.left)]
    and result.right == grammar.widths()[Int(pair.right)]

  Widths { left: u32(grammar.width(pair.left)), right: u32(grammar.width(pair.right)) }
}

// Returns a pair's id, or none if it doesn't occur.
internal inline fn PairIndex.id(self, pair: Pair) -> u32? {
  proved require @is_valid()
  claim if result is some(id) { @has_id(pair, id) } else { @found(pair).is_empty() }

  proof tallies_are_found(self, pair)
  if @ranking.first() is some(rank) and pair_of(rank) == pair { id_of(rank) } else { @find(pair) }
}

// Returns true if the pair repeats, and the labels, ids and blocks that `fuse_all` needs fit in 32
// bits.
internal fn PairIndex.can_fuse_all(self, id: u32, alphabet_size: Size) -> Bool {
  count = Int(@tallies[id].count)
  count > 1
    and alphabet_size <= wall
    and @tallies.size + 2 * count < wall
    and @lists.has_room_for(2 * count)
}

// Returns the number of occurrences that it fused, and leaves the pairs that come of it in
// `made_pairs`. `is_just_made` says that the symbol has only now been made.
internal fn PairIndex.fuse_all(
  edit self,
  id: u32,
  fused: Symbol,
  widths: Widths,
  alphabet_size: Size,
  is_just_made: Bool,
  edit layout: Layout,
) -> Size {
  spec pair = old @pair_with_id(id)
  proved require @is_valid() and @matches(layout) and @has_id(pair, id)
  proved require @has_no_piece_of(fused) and Int(fused) < @tiling.widths.size <= wall
  proved require not is_just_made or @can_log_pairs_of(fused)
  proved require widths.left == @tiling.width(pair.left)
    and widths.right == @tiling.width(pair.right)
  proved require @tiling.width(fused) == widths.left + widths.right
  claim @is_valid() and @matches(layout) and result == (old self).found(pair).size
  claim @tiling.has_fused(old @tiling, (old self).found(pair), pair, fused)
  claim every at: Int { layout.has_barrier(at) == (old layout).has_barrier(at) }
  claim @has_listed_pairs_of(fused)

  proof tallies_are_found(self, pair)
  @made_pairs.clear()
  count = Int(@tallies[id].count)
  if not @tallies[id].seams.is_block() { @prune(id) }
  whole_block = @tallies[id].seams
  @drop_broken_seams(id, widths, layout)
  prove every each, tally in @tallies {
    each == id or tally.count == 0 or @lists.base(tally.seams).is_apart_from(whole_block)
  }

  fusion: ProofOnly<Fusion> = proof_only(
    Fusion {
      id,
      pair,
      symbol: fused,
      is_just_made,
      cells: @cells.values,
      tiling: @tiling,
      tallies: @tallies,
    }
  )
  var plan: ProofOnly<Plan> =
    proof_only(Plan { tiling: @tiling, pairs: pairs_in_use(@tallies, @tallies.size) })
  proof starting_a_fusion(self, fusion)
  spec start = self
  @rewrite(id, fused, widths, alphabet_size, edit layout, fusion, edit plan)
  spec (lefts, rights, cells) = (@lefts, @rights, @cells.values)
  proof after_rewriting(fusion, plan, cells, lefts, rights)
  proof marks_after_rewriting(fusion, plan, cells, lefts, rights, @runs)
  proof labels_after_rewriting(fusion, plan.tiling, start.cells, @cells, lefts, rights)

  @seam_count -= count
  @recount(id, -count)
  spec recounted = self
  @lists.release(whole_block)
  prove every tally in @tallies {
    tally.count == 0 or @lists.keeps(recounted.lists, tally.seams)
  }

  spec between = fusion.before_moving(lefts, cells)
  proof other_counts_are_kept(
    start,
    self,
    fusion.cells,
    fusion.before_moving(rights, between),
    id,
    -1,
  )
  prove @is_moving(fusion, plan, fusion.before_moving(rights, between))
  prove every each, planned in plan.pairs { not planned.has(fused) or @is_reserved(each) }

  // Where two occurrences touch, the seam moved on the right of one and then the left of the other.
  @move_groups(:right, fused, widths, is_just_made, fusion, plan, proof_only(between))
  @move_groups(:left, fused, widths, is_just_made, fusion, plan, proof_only(cells))
  prove runs_are_marked(@runs, cells, @tiling)
  prove every at: Int {
    @has_pair_at(at) == ((old self).has_pair_at(at) and @tiling.pair_at(at) is not none)
  }

  proof fusing_changes_pairs(fusion, @tiling, cells.size)
  prove every at in 0..cells.size {
    @tiling.pair_at(at) is none or fusion.tiling.pair_at(at) is not none
  } by {
    prove fusion.has_changed_at(at, @tiling, cells.size)
  }

  if is_just_made { @logged_ids.finish(fused) }
  count
}

// Fuses the occurrences in the cells and the layout, and leaves the tallies as they were.
inline fn PairIndex.rewrite(
  edit self,
  id: u32,
  fused: Symbol,
  widths: Widths,
  alphabet_size: Size,
  edit layout: Layout,
  fusion: ProofOnly<Fusion>,
  edit plan: ProofOnly<Plan>,
) {
  proved require @is_valid() and @matches(layout) and fusion.is_start_of(self) and fusion.is_valid()
  proved require id == fusion.id and fused == fusion.symbol and fusion.has_widths(widths)
  proved require plan.tiling == @tiling and fusion.has_taken(plan.pairs, @tallies, @free_ids)
  proved require every _, pair in plan.pairs { not pair.has(fused) }
  claim fusion.is_done_below(@cells.values.size, plan.tiling) and @tiling == plan.tiling
  claim fusion.has_reached(plan, @cells.values, @lefts, @rights, @tallies, @free_ids)
  claim has_edges_of(layout, @tiling) and has_same_barriers(layout, old layout)
  claim @is_consistent(id) and @cells.has_only_low_symbols()
  claim identical(self, PairIndex {
    ..old self,
    cells: @cells,
    tallies: @tallies,
    free_ids: @free_ids,
    lefts: @lefts,
    rights: @rights,
    tiling: @tiling,
  })

  // Each group has a different neighbor.
  count = Int(@tallies[id].count)
  most_groups = min(count, alphabet_size)
  @lefts.prepare(count, most_groups)
  @rights.prepare(count, most_groups)
  prove fusion.is_rewritten(plan.tiling, @cells.values, @lefts, @rights)
  seams = @lists.seams_in_block(@tallies[id].seams)
  prove seams == @lists.seams(@tallies[id].seams)
    and @lists.lists_all(@tallies[id].seams, id, @cells.values)
  rewrite_cells(
    seams,
    id,
    wall | u32(fused),
    widths,
    edit @cells.values,
    edit layout,
    edit @lefts,
    edit @rights,
    @ranking,
    edit @tallies,
    edit @free_ids,
    fusion,
    edit plan,
  )
  @tiling = proof_only(plan.tiling)
}

// Drops the seams whose pieces have since fused with others. The layout can tell, and is much
// smaller than the cells, so it's quicker to read at random.
inline fn PairIndex.drop_broken_seams(edit self, id: u32, widths: Widths, layout: Layout) {
  spec was = (old @tallies)[id]
  proved require @is_valid()
    and @matches(layout)
    and id < @tallies.size
    and was.count > 0
    and was.seams.size < linked
  proved require widths.left == @tiling.width(was.pair.left)
    and widths.right == @tiling.width(was.pair.right)
  claim @is_valid() and @only_changes_list(id, old self)
  claim @tallies[id].seams.size < linked and @lists.has_block_of(was.seams)

  edit tally = @tallies[id]
  if tally.seams.length() == tally.count { return }

  prove every at, cell in @cells.values {
    cell != id or (layout.is_edge(at - widths.left) and layout.is_edge(at + widths.right))
  }

  @lists.retain(
    edit tally.seams,
    later => layout.prefetch(later),
    seam => layout.are_edges(seam - widths.left, seam + widths.right),
  )
  prove every seam in (old @lists).seams(was.seams) {
    not holds(@cells.values, seam, id) or @lists.seams(@tallies[id].seams).has(seam)
  }

  proof keeping_the_current_seams(
    (old @lists).seams(was.seams),
    @lists.seams(@tallies[id].seams),
    id,
    @cells.values,
  )
  prove every each, other in old @tallies {
    each == id or other.count == 0 or @lists.keeps(old @lists, other.seams)
  }

  prove lists_are_apart(@lists, @tallies, -1)
  proof other_counts_are_kept(old self, self, @cells.values, @cells.values, id, -1)
}

// Fuses a pair's occurrences in the cells and the layout, and groups the seams on either side.
fn rewrite_cells(
  seams: [u32],
  id: u32,
  label: u32,
  widths: Widths,
  edit cells: [u32],
  edit layout: Layout,
  edit lefts: Neighbors,
  edit rights: Neighbors,
  ranking: Ranking,
  edit tallies: List<Tally>,
  edit free_ids: List<u32>,
  fusion: ProofOnly<Fusion>,
  edit plan: ProofOnly<Plan>,
) {
  proved require fusion.is_valid()
    and id == fusion.id
    and label == wall + u32(fusion.symbol)
    and fusion.has_widths(widths)
  proved require is_rising(seams) and every at, cell in fusion.cells {
    cell != id or any seam in seams { seam == at }
  }

  proved require plan.tiling == fusion.tiling
    and fusion.has_reached(plan, cells, lefts, rights, tallies, free_ids)
  proved require has_edges_of(layout, plan.tiling)
    and every at: Int { not (layout.has_barrier(at) and is_seam(fusion.cells, at)) }
  claim fusion.is_done_below(cells.size, plan.tiling)
    and fusion.has_reached(plan, cells, lefts, rights, tallies, free_ids)
  claim has_edges_of(layout, plan.tiling) and has_same_barriers(layout, old layout)

  for seam in seams.first_items(lookahead) { prefetch_occurrence(seam, widths, cells, layout) }

  spec step = fusion.tiling.step(fusion.pair)
  spec var reached = 0
  for at, seam in seams {
    invariant reached == (if at == 0 { 0 } else { seams[at - 1] + 1 }) and reached <= cells.size
    invariant fusion.is_done_below(reached, plan.tiling)
      and fusion.has_reached(plan, cells, lefts, rights, tallies, free_ids)
    invariant has_edges_of(layout, plan.tiling) and has_same_barriers(layout, old layout)

    if at + lookahead < seams.size {
      prefetch_occurrence(seams[at + lookahead], widths, cells, layout)
    }

    is_current = cells[seam] == id
    proof nothing_between(fusion.cells, id, step, reached, seam)
    proof reaching_a_seam(fusion, plan.tiling, seam)
    proof fusing_changes_pairs(fusion, plan.tiling, seam)
    prove is_current == fusion.is_fused_at(seam)
    spec reached = seam + 1
    if not is_current { continue }

    layout.join(seam)
    rewrite_occurrence(
      seam,
      label,
      widths,
      edit cells,
      edit lefts,
      edit rights,
      ranking,
      edit tallies,
      edit free_ids,
      fusion,
      edit plan,
    )
  }

  proof nothing_between(fusion.cells, id, step, reached, cells.size)
}

// Labels one occurrence's piece, and moves the seams at its two ends.
inline fn rewrite_occurrence(
  seam: u32,
  label: u32,
  widths: Widths,
  edit cells: [u32],
  edit lefts: Neighbors,
  edit rights: Neighbors,
  ranking: Ranking,
  edit tallies: List<Tally>,
  edit free_ids: List<u32>,
  fusion: ProofOnly<Fusion>,
  edit plan: ProofOnly<Plan>,
) {
  proved require fusion.is_valid()
    and label == wall + u32(fusion.symbol)
    and fusion.has_widths(widths)
  proved require fusion.is_fused_at(seam) and fusion.is_done_below(seam, plan.tiling)
  proved require fusion.has_reached(plan, cells, lefts, rights, tallies, free_ids)
  claim fusion.is_done_below(seam + 1, plan.tiling)
    and fusion.has_reached(plan, cells, lefts, rights, tallies, free_ids)
  claim every at: Int {
    plan.tiling.is_edge(at) == (at != seam and (old plan).tiling.is_edge(at))
  }

  start = seam - widths.left
  end = seam + widths.right
  spec fused = Piece { symbol: fusion.symbol, start, end }
  proof {
    reaching_a_seam(fusion, plan.tiling, seam)
    fusing_changes_pairs(fusion, plan.tiling, seam)
    fusing_the_next(plan.tiling, fusion.tiling, fusion.seams_below(seam), fusion.pair, fused, seam)
    fusing_tiles(plan.tiling, fused, seam)
  }

  prove every at, _ in lefts.sources { at < start }
  prove every at, _ in rights.sources { at <= start }
  before = cells[start]
  cells[seam] = wall
  cells[Int(start) + 1] = label
  if before < wall {
    cells[start] = move_seam(
      :left,
      start,
      before,
      edit lefts,
      ranking,
      edit tallies,
      edit free_ids,
      fusion,
      edit plan,
    )
  }

  proof groups_are_kept(fusion, :right, rights, plan.pairs, old plan.pairs)
  spec middle = plan
  after = cells[end]
  if after < wall {
    cells[end] = move_seam(
      :right,
      end,
      after,
      edit rights,
      ranking,
      edit tallies,
      edit free_ids,
      fusion,
      edit plan,
    )
  }

  proof groups_are_kept(fusion, :left, lefts, plan.pairs, middle.pairs)
  plan = proof_only(Plan { tiling: plan.tiling.with_piece(fused), pairs: plan.pairs })
  prove every at, cell in cells {
    fusion.is_rewritten_at(at, cell, plan.tiling, lefts, rights)
  } by {
    prove fusion.is_rewritten_at(at, (old cells)[at], (old plan).tiling, old lefts, old rights)
    cases at < start, at == start, at < end, at == end
  }

  prove fusion.is_rewritten(plan.tiling, cells, lefts, rights)
}

inline fn prefetch_occurrence(seam: Int, widths: Widths, cells: [u32], layout: Layout) {
  cells.prefetch(seam - widths.left)
  cells.prefetch(seam)
  cells.prefetch(seam + widths.right)
  layout.prefetch(seam)
}

// Adds a seam to its group, and returns the id of the pair that it's moving to.
inline fn move_seam(
  side: Side,
  seam: u32,
  old_id: u32,
  edit neighbors: Neighbors,
  ranking: Ranking,
  edit tallies: List<Tally>,
  edit free_ids: List<u32>,
  fusion: ProofOnly<Fusion>,
  edit plan: ProofOnly<Plan>,
) -> u32 {
  proved require fusion.is_valid() and fusion.has_taken(plan.pairs, tallies, free_ids)
  proved require neighbors.is_filling() and fusion.has_groups(side, neighbors, plan.pairs)
  proved require plan.pairs.get(old_id) is some(pair) and fusion.is_beside(side, pair)
  proved require every earlier, _ in neighbors.sources { earlier < seam }
  claim fusion.has_taken(plan.pairs, tallies, free_ids)
    and fusion.has_groups(side, neighbors, plan.pairs)
  claim plan.tiling == old plan.tiling and fusion.only_adds(side, plan.pairs, old plan.pairs)
  claim neighbors.has_added(seam, old_id, result, old neighbors)
  claim ((old neighbors).new_id_of(old_id) else result) == result

  slot = neighbors.slot_for(old_id)
  if not neighbors.is_vacant(slot) { return neighbors.add(slot, seam, old_id) }

  spec new_pair = side.with_inner(plan.pairs[old_id], fusion.symbol)
  prove every _, pair in plan.pairs { pair != new_pair }
  tallies.prefetch(old_id)
  ranking.prefetch(old_id)
  new_id = take_id(edit tallies, edit free_ids)
  neighbors.start_group(slot, seam, old_id, new_id)
  plan = proof_only(Plan { tiling: plan.tiling, pairs: plan.pairs.with_entry(new_id, new_pair) })
  new_id
}

// Moves each group on one side from its old pair to its new one.
inline fn PairIndex.move_groups(
  edit self,
  side: Side,
  fused: Symbol,
  widths: Widths,
  is_just_made: Bool,
  fusion: ProofOnly<Fusion>,
  plan: ProofOnly<Plan>,
  after: ProofOnly<List<u32>>,
) {
  spec neighbors = (old self).side(side)
  proved require fused == fusion.symbol and fusion.has_widths(widths) and neighbors.is_filling()
  proved require fusion.has_planned(plan, @cells.values) and @tiling == plan.tiling
  proved require @is_moving(fusion, plan, fusion.before_moving(neighbors, after))
  proved require fusion.can_move(side, neighbors, plan, after, @cells.values)
  proved require every at, cell in after { cell >= wall or is_seam(@cells.values, at) }
  proved require every id, pair in plan.pairs {
    not fusion.is_made_on(side, pair) or @is_reserved(id)
  }

  proved require is_just_made == fusion.is_just_made and are_made(@tallies, fused, @made_pairs)
  claim are_made(@tallies, fused, @made_pairs)
  claim @is_moving(fusion, plan, after) and @side(side).is_empty()
  claim @has_only_moved(side, old self, fusion, plan)
  claim every at, _ in neighbors.sources {
    if neighbors.new_id_of(neighbors.sources[at]) is not none
        and plan.was_in_a_run(at, neighbors)
        and @tiling.ends_run(at, @cells.values) {
      @runs.has_mark(at)
    }
  }

  @write_lists(side, fusion, plan, proof_only(fusion.before_moving(neighbors, after)))
  prove fusion.before_moving(@side(side), after) == fusion.before_moving(neighbors, after)

  // The log finds a pair by its newer symbol, so it only takes those of the newest.
  is_logged = is_just_made
    and (if side == :left { @lefts.size() } else { @rights.size() }) <= max_logged_pairs
  loop {
    spec waiting = @side(side)

    invariant @is_moving(fusion, plan, fusion.before_moving(waiting, after))
    invariant @has_only_moved(side, old self, fusion, plan)
    invariant are_made(@tallies, fused, @made_pairs)
    invariant waiting.is_written_to(@lists) and waiting.sources == neighbors.sources
    invariant every old_id: u32 {
      if waiting.group_of(old_id) is some(group) {
        neighbors.new_id_of(old_id) == group.new_id
          and @is_reserved(group.new_id)
          and @has_no_list_in(group.list())
      }
    }

    invariant every at, old_id in neighbors.sources {
      if neighbors.new_id_of(old_id) is not none
          and waiting.new_id_of(old_id) is none
          and plan.was_in_a_run(at, neighbors)
          and @tiling.ends_run(at, @cells.values) {
        @runs.has_mark(at)
      }
    }

    spec popped_from = @side(side)
    spec before = fusion.before_moving(popped_from, after)
    group = @pop_group(side, fusion, plan, proof_only(before)) else break
    spec change = CellChange { before, after: fusion.before_moving(@side(side), after) }
    proof popping_a_group(
      fusion,
      plan,
      side,
      neighbors,
      popped_from,
      @side(side),
      group,
      @lists,
      after,
      @cells.values,
    )
    @move_group(group, side, fused, widths, is_logged, fusion, plan, proof_only(change))
    @made_pairs.push(@tallies[group.new_id].pair)
  }

  prove fusion.before_moving(@side(side), after) == after
}

inline fn PairIndex.pop_group(
  edit self,
  side: Side,
  fusion: ProofOnly<Fusion>,
  plan: ProofOnly<Plan>,
  counted_cells: ProofOnly<List<u32>>,
) -> Group? {
  spec waiting = (old self).side(side)
  proved require @is_moving(fusion, plan, counted_cells)
  claim @is_moving(fusion, plan, counted_cells)
    and identical(@side(side.opposite()), (old self).side(side.opposite()))
  claim identical(self, PairIndex { ..old self, lefts: @lefts, rights: @rights })
  claim @side(side).is_left_by(result, waiting)

  if side == :left { @lefts.pop() } else { @rights.pop() }
}

// Gives a group's new pair its tally, and takes the group's occurrences from its old pair's count.
inline fn PairIndex.move_group(
  edit self,
  group: Group,
  side: Side,
  fused: Symbol,
  widths: Widths,
  is_logged: Bool,
  fusion: ProofOnly<Fusion>,
  plan: ProofOnly<Plan>,
  change: ProofOnly<CellChange>,
) {
  spec moved = (old @lists).seams(group.list())
  proved require fused == fusion.symbol
    and fusion.has_widths(widths)
    and @is_moving(fusion, plan, change.before)
    and (fusion.is_just_made or not is_logged)
  proved require 0 < group.size < linked
    and @lists.is_sound(group.list())
    and @has_no_list_in(group.list())
    and @is_reserved(group.new_id)
  proved require fusion.is_change_of(change, group, moved)
    and change.before.size == @cells.values.size
  proved require every at, cell in change.before { cell >= wall or is_seam(@cells.values, at) }
  proved require plan.pairs.get(group.old_id) is some(was)
    and fusion.is_beside(side, was)
    and plan.pairs.get(group.new_id) == side.with_inner(was, fused)
    and (not side.with_inner(was, fused).is_twins()
      or agree_on(group.new_id, change.after, @cells.values))
    and (group.old_id == fusion.id
      or not was.is_twins()
      or (agree_on(group.old_id, change.after, @cells.values)
        and fusion.shortens_runs(moved, side, was, @tiling)))
  claim @is_moving(fusion, plan, change.after)
    and @tiling.keeps_marks(@runs, old @runs, @cells.values)
  claim identical(self, PairIndex {
    ..old self,
    tallies: @tallies,
    free_ids: @free_ids,
    ids: @ids,
    logged_ids: @logged_ids,
    dwindled_ids: @dwindled_ids,
    ranking: @ranking,
    runs: @runs,
  })

  claim every id, tally in @tallies {
    id == group.new_id or tally.count == 0 or has_pair(old @tallies, u32(id), tally.pair)
  }

  claim every id: u32 {
    if id != group.new_id and (old self).is_reserved(id) { @is_reserved(id) }
  }

  claim every list: SeamList {
    if (old self).has_no_list_in(list) and group.list().is_apart_from(list) {
      @has_no_list_in(list)
    }
  }

  claim if plan.pairs.get(group.old_id) is some(was) and was.is_twins() {
    every seam in moved {
      if @tiling.ends_run(seam, @cells.values) { @runs.has_mark(seam) }
    }
  }

  prove group.old_id == fusion.id
    or (change.before[moved[0]] == group.old_id and @tallies[group.old_id].count > 0)
  old_pair = @tallies[group.old_id].pair
  prove old_pair == plan.pairs[group.old_id] and old_pair.newer() < @tiling.widths.size
  pair = match side {
    :left => Pair { left: old_pair.left, right: fused }
    :right => Pair { left: fused, right: old_pair.right }
  }

  seams = SeamList.of(group.head, group.size)
  proof planned_ids_are_unique(fusion, plan, @cells.values, group.new_id)
  proof if pair.is_twins() {
    count_is_kept(change.after, @cells.values, group.new_id, @tiling.step(pair))
  }

  count = count_list(
    @lists,
    seams,
    pair,
    widths.left + widths.right,
    proof_only(
      Counted {
        id: group.new_id,
        cells: if pair.is_twins() { @cells.values } else { change.after },
        tiling: @tiling,
      }
    ),
  )
  @open_tally(group.new_id, Tally { pair, count, seams }, is_logged)

  proof if group.old_id != fusion.id {
    moving_a_group(fusion, plan, change, group, moved, side, @cells.values)
    planned_ids_are_unique(fusion, plan, @cells.values, group.old_id)
    seams_are_counted(change.after, group.old_id, @tiling.step(old_pair))
  }

  // If the old pair is the one that was fused, it has no count left.
  has_count = @tallies[group.old_id].count > 0
  lost = if old_pair.is_twins() {
    width = if side == :left { widths.left } else { widths.right }
    shorten_runs(
      edit @runs,
      @lists,
      seams,
      side,
      width,
      if has_count { group.old_id } else { none },
      @cells.values,
      proof_only(old_pair),
      @tiling,
    )
  } else {
    Int(group.size)
  }

  if has_count { @recount(group.old_id, -lost) }
  proof other_counts_are_kept(
    old self,
    self,
    change.before,
    change.after,
    group.new_id,
    if has_count { Int(group.old_id) } else { -1 },
  )
}

// Gives a new pair its tally.
inline fn PairIndex.open_tally(edit self, id: u32, tally: Tally, is_logged: Bool) {
  proved require @is_consistent(-1) and @is_reserved(id) and is_id_for(none, tally.pair, @tallies)
  proved require 0 < tally.count < linked and tally.pair.newer() < @tiling.widths.size
  proved require tally.seams.size < linked
    and @lists.is_sound(tally.seams)
    and @has_no_list_in(tally.seams)
  claim @is_consistent(-1) and @tallies == (old @tallies).with_item_at(id, tally)
  claim identical(self, PairIndex {
    ..old self,
    tallies: @tallies,
    ids: @ids,
    logged_ids: @logged_ids,
    ranking: @ranking,
  })

  claim @logged_ids.pairs
    == if is_logged { old @logged_ids.pairs + [tally.pair] } else { old @logged_ids.pairs }
  claim @logged_ids.finished() == (old @logged_ids).finished()
    and @logged_ids.next_symbol() == (old @logged_ids).next_symbol()

  proof only_current_ranks_are_kept(@ranking, @tallies, id)
  @tallies[id] = tally
  if is_logged { @logged_ids.add(tally.pair, id) } else { @ids.add(tally.pair, id) }
  @ranking.add(tally.rank(id))
}

inline fn PairIndex.write_lists(
  edit self,
  side: Side,
  fusion: ProofOnly<Fusion>,
  plan: ProofOnly<Plan>,
  counted_cells: ProofOnly<List<u32>>,
) {
  spec filled = (old self).side(side)
  proved require @is_moving(fusion, plan, counted_cells) and filled.is_filling()
  claim @is_moving(fusion, plan, counted_cells)
    and identical(@side(side.opposite()), (old self).side(side.opposite()))
  claim identical(self, PairIndex { ..old self, lefts: @lefts, rights: @rights, lists: @lists })
  claim @side(side).is_written_to(@lists) and @side(side).sources == filled.sources
  claim every old_id: u32 { @side(side).new_id_of(old_id) == filled.new_id_of(old_id) }
  claim every old_id: u32 {
    if @side(side).group_of(old_id) is some(group) { @has_no_list_in(group.list()) }
  }

  if side == :left { @lefts.write_lists(edit @lists) } else { @rights.write_lists(edit @lists) }
  proof extending_keeps_lists(@lists, old @lists)
  prove every old_id: u32 {
    if @side(side).group_of(old_id) is some(group) { @has_no_list_in(group.list()) }
  } by {
    if @side(side).group_of(old_id) is some(group) { new_room_is_apart(old @lists, group.list()) }
  }
}

// Marks some seams, at each of which a run has lost a piece. Returns how many pairs that costs the
// id `twins`, if there is one.
fn shorten_runs(
  edit runs: Runs,
  lists: SeamLists,
  seams: SeamList,
  side: Side,
  width: u32,
  twins: u32?,
  cells: [u32],
  pair: ProofOnly<Pair>,
  tiling: ProofOnly<Tiling>,
) -> Int {
  spec moved = lists.seams(seams)
  proved require seams.size < linked and lists.is_sound(seams) and tiling.is_valid()
  proved require if twins is some(id) {
    pair.is_twins()
      and width == tiling.step(pair)
      and tiling.is_id_of(pair, id, cells)
      and (every seam in moved {
        tiling.pair_at(seam) is some(now) and side.outer(now) == pair.left
      })
      and every at in 0..=tiling.size() {
        if tiling.ends_run(at, cells)
            and tiling.pieces.get(if side == :left { at } else { at - 1 })?.symbol == pair.left {
          runs.has_mark(at)
        }
      }
  }

  claim if twins is some(id) { result == pairs_lost(cells, id, width, moved, side == :left) }
  claim tiling.keeps_marks(runs, old runs, cells)
  claim every seam in moved {
    if tiling.ends_run(seam, cells) { runs.has_mark(seam) }
  }

  var lost = 0
  for index in 0..seams.size {
    invariant if twins is some(id) {
      lost == pairs_lost(cells, id, width, moved[..index], side == :left)
    }

    invariant tiling.keeps_marks(runs, old runs, cells)

    seam = lists.seam_at(seams, index)
    runs.mark(seam)
    id = twins else continue
    proof if side == :left {
      run_before_is_whole(tiling, pair, id, cells, seam)
    } else {
      run_after_is_whole(tiling, pair, id, cells, seam)
    }

    length = match side {
      :left => runs.length_before(seam, width, id, cells)
      :right => runs.length_after(seam, width, id, cells)
    }

    lost += length % 2
  }

  lost
}

// The claims above are written in terms of these definitions.

internal spec fn PairIndex.has_id(self, pair: Pair, id: u32) -> Bool {
  is_id_for(id, pair, @tallies) and not @found(pair).is_empty()
}

internal spec fn PairIndex.pair_with_id(self, id: u32) -> Pair {
  @tallies.get(id)?.pair else Pair { left: 0, right: 0 }
}
