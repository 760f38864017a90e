// Fuses all of a pair's occurrences at once, into a symbol that no piece in the sequence has. All
// the pairs that this makes are new, so none has to be looked up, and each list is written once.
part of pair_index

// The numbers of items that a pair's symbols cover.
pub data Widths { left: u32, right: u32 }

type Side = left | right

// The pair that's being fused, which has this id, and the symbol that it's fused into.
type Fusion {
  id: u32,
  symbol: Symbol,
  widths: Widths,
  is_just_made: Bool,
  // The proofs also need the pair itself, and some of the index as it was.
  pair: ProofOnly<Pair>,
  cells: ProofOnly<List<u32>>,
  tiling: ProofOnly<Tiling>,
  tallies: ProofOnly<List<Tally>>,
}

internal inline fn widths_in<T: Key + Copy + Owned>(grammar: Grammar<T>, pair: Pair) -> Widths {
  claim result.left == grammar.widths()[Int(pair.left)]
    and result.right == grammar.widths()[Int(pair.right)]

  Widths { left: u32(grammar.width(pair.left)), right: u32(grammar.width(pair.right)) }
}

// Returns a pair's id, or none if it doesn't occur.
internal inline fn PairIndex.id(self, pair: Pair) -> u32? {
  proved require @is_valid()
  claim if result is some(id) { @has_id(pair, id) } else { @found(pair).is_empty() }

  proof tallies_are_found(self, pair)
  if @ranking.first() is some(rank) and pair_of(rank) == pair { id_of(rank) } else { @find(pair) }
}

// Returns true if the pair repeats, and the labels, ids and blocks that `fuse_all` needs fit in 32
// bits.
internal fn PairIndex.can_fuse_all(self, id: u32, alphabet_size: Size) -> Bool {
  count = Int(@tallies[id].count)
  count > 1
    and alphabet_size <= wall
    and @tallies.size + 2 * count < wall
    and @lists.has_room_for(2 * count)
}

// Returns the number of occurrences that it fused, and leaves the pairs that come of it in
// `made_pairs`. `is_just_made` says that the symbol has only now been made.
internal fn PairIndex.fuse_all(
  edit self,
  id: u32,
  fused: Symbol,
  widths: Widths,
  alphabet_size: Size,
  is_just_made: Bool,
  edit layout: Layout,
) -> Size {
  spec pair = old @pair_with_id(id)
  proved require @is_valid() and @matches(layout) and @has_id(pair, id)
  proved require @has_no_piece_of(fused) and Int(fused) < @tiling.widths.size <= wall
  proved require not is_just_made or @can_log_pairs_of(fused)
  proved require widths.left == @tiling.width(pair.left)
    and widths.right == @tiling.width(pair.right)
  proved require @tiling.width(fused) == widths.left + widths.right
  claim @is_valid() and @matches(layout) and result == (old self).found(pair).size
  claim @tiling.has_fused(old @tiling, (old self).found(pair), pair, fused)
  claim every at: Int { layout.has_barrier(at) == (old layout).has_barrier(at) }
  claim @has_listed_pairs_of(fused)

  proof tallies_are_found(self, pair)
  @made_pairs.clear()
  count = Int(@tallies[id].count)
  if not @tallies[id].seams.is_block() { @prune(id) }
  whole_block = @tallies[id].seams
  @drop_broken_seams(id, widths, layout)
  prove every each, tally in @tallies {
    each == id or tally.count == 0 or @lists.base(tally.seams).is_apart_from(whole_block)
  }

  fusion = Fusion {
    id,
    symbol: fused,
    widths,
    is_just_made,
    pair: proof_only(pair),
    cells: proof_only(@cells.values),
    tiling: @tiling,
    tallies: proof_only(@tallies),
  }

  proof starting_a_fusion(self, fusion)
  spec start = self
  plan = @rewrite_cells(fusion, alphabet_size, edit layout)
  spec (lefts, rights, cells) = (@lefts, @rights, @cells.values)
  proof after_rewriting(fusion, plan, cells, lefts, rights)
  proof marks_after_rewriting(fusion, plan, cells, lefts, rights, @runs)
  proof labels_after_rewriting(fusion, plan.tiling, start.cells, @cells, lefts, rights)

  @seam_count -= count
  @recount(id, -count)
  spec recounted = self
  @lists.release(whole_block)
  prove every tally in @tallies {
    tally.count == 0 or @lists.keeps(recounted.lists, tally.seams)
  }

  spec between = fusion.before_moving(lefts, cells)
  proof other_counts_are_kept(
    start,
    self,
    fusion.cells,
    fusion.before_moving(rights, between),
    id,
    -1,
  )
  prove @is_moving(fusion, plan, fusion.before_moving(rights, between))
  prove every each, planned in plan.pairs { not planned.has(fused) or @is_reserved(each) }

  // Where two occurrences touch, the seam moved on the right of one and then the left of the other.
  @move_groups(:right, fusion, plan, proof_only(between))
  @move_groups(:left, fusion, plan, proof_only(cells))
  prove runs_are_marked(@runs, cells, @tiling)
  prove every at: Int {
    @has_pair_at(at) == ((old self).has_pair_at(at) and @tiling.pair_at(at) is not none)
  }

  proof fusing_changes_pairs(fusion, @tiling, cells.size)
  prove every at in 0..cells.size {
    @tiling.pair_at(at) is none or fusion.tiling.pair_at(at) is not none
  } by {
    prove fusion.has_changed_at(at, @tiling, cells.size)
  }

  if is_just_made { @logged_ids.finish(fused) }
  count
}

// Drops the seams whose pieces have since fused with others. The layout can tell, and is much
// smaller than the cells, so it's quicker to read at random.
inline fn PairIndex.drop_broken_seams(edit self, id: u32, widths: Widths, layout: Layout) {
  spec was = (old @tallies)[id]
  proved require @is_valid()
    and @matches(layout)
    and id < @tallies.size
    and was.count > 0
    and was.seams.size < linked
  proved require widths.left == @tiling.width(was.pair.left)
    and widths.right == @tiling.width(was.pair.right)
  claim @is_valid() and @only_changes_list(id, old self)
  claim @tallies[id].seams.size < linked and @lists.has_block_of(was.seams)

  edit tally = @tallies[id]
  if tally.seams.length() == tally.count { return }

  prove every at, cell in @cells.values {
    cell != id or (layout.is_edge(at - widths.left) and layout.is_edge(at + widths.right))
  }

  @lists.retain(
    edit tally.seams,
    later => layout.prefetch(later),
    seam => layout.are_edges(seam - widths.left, seam + widths.right),
  )
  prove every seam in (old @lists).seams(was.seams) {
    not holds(@cells.values, seam, id) or @lists.seams(@tallies[id].seams).has(seam)
  }

  proof keeping_the_current_seams(
    (old @lists).seams(was.seams),
    @lists.seams(@tallies[id].seams),
    id,
    @cells.values,
  )
  prove every each, other in old @tallies {
    each == id or other.count == 0 or @lists.keeps(old @lists, other.seams)
  }

  prove lists_are_apart(@lists, @tallies, -1)
  proof other_counts_are_kept(old self, self, @cells.values, @cells.values, id, -1)
}

// Moves each group on one side from its old pair to its new one.
inline fn PairIndex.move_groups(
  edit self,
  side: Side,
  fusion: Fusion,
  plan: ProofOnly<Plan>,
  after: ProofOnly<List<u32>>,
) {
  spec neighbors = (old self).side(side)
  proved require neighbors.is_filling()
  proved require fusion.has_planned(plan, @cells.values) and @tiling == plan.tiling
  proved require @is_moving(fusion, plan, fusion.before_moving(neighbors, after))
  proved require fusion.can_move(side, neighbors, plan, after, @cells.values)
  proved require every at, cell in after { cell >= wall or is_seam(@cells.values, at) }
  proved require every id, pair in plan.pairs {
    not fusion.is_made_on(side, pair) or @is_reserved(id)
  }

  proved require are_made(@tallies, fusion.symbol, @made_pairs)
  claim are_made(@tallies, fusion.symbol, @made_pairs)
  claim @is_moving(fusion, plan, after) and @side(side).is_empty()
  claim @has_only_moved(side, old self, fusion, plan)
  claim every at, _ in neighbors.sources {
    if neighbors.new_id_of(neighbors.sources[at]) is not none
        and plan.was_in_a_run(at, neighbors)
        and @tiling.ends_run(at, @cells.values) {
      @runs.has_mark(at)
    }
  }

  @write_lists(side, fusion, plan, proof_only(fusion.before_moving(neighbors, after)))
  prove fusion.before_moving(@side(side), after) == fusion.before_moving(neighbors, after)

  // The log finds a pair by its newer symbol, so it only takes those of the newest.
  is_logged = fusion.is_just_made
    and (if side == :left { @lefts.size() } else { @rights.size() }) <= max_logged_pairs
  loop {
    spec waiting = @side(side)

    invariant @is_moving(fusion, plan, fusion.before_moving(waiting, after))
    invariant @has_only_moved(side, old self, fusion, plan)
    invariant are_made(@tallies, fusion.symbol, @made_pairs)
    invariant waiting.is_written_to(@lists) and waiting.sources == neighbors.sources
    invariant every old_id: u32 {
      if waiting.group_of(old_id) is some(group) {
        neighbors.new_id_of(old_id) == group.new_id
          and @is_reserved(group.new_id)
          and @has_no_list_in(group.list())
      }
    }

    invariant every at, old_id in neighbors.sources {
      if neighbors.new_id_of(old_id) is not none
          and waiting.new_id_of(old_id) is none
          and plan.was_in_a_run(at, neighbors)
          and @tiling.ends_run(at, @cells.values) {
        @runs.has_mark(at)
      }
    }

    spec popped_from = @side(side)
    spec before = fusion.before_moving(popped_from, after)
    group = @pop_group(side, fusion, plan, proof_only(before)) else break
    spec change = CellChange { before, after: fusion.before_moving(@side(side), after) }
    proof popping_a_group(
      fusion,
      plan,
      side,
      neighbors,
      popped_from,
      @side(side),
      group,
      @lists,
      after,
      @cells.values,
    )
    @move_group(group, side, is_logged, fusion, plan, proof_only(change))
    @made_pairs.push(@tallies[group.new_id].pair)
  }

  prove fusion.before_moving(@side(side), after) == after
}

inline fn PairIndex.pop_group(
  edit self,
  side: Side,
  fusion: Fusion,
  plan: ProofOnly<Plan>,
  counted_cells: ProofOnly<List<u32>>,
) -> Group? {
  spec waiting = (old self).side(side)
  proved require @is_moving(fusion, plan, counted_cells)
  claim @is_moving(fusion, plan, counted_cells)
    and identical(@side(side.opposite()), (old self).side(side.opposite()))
  claim identical(self, PairIndex { ..old self, lefts: @lefts, rights: @rights })
  claim @side(side).is_left_by(result, waiting)

  if side == :left { @lefts.pop() } else { @rights.pop() }
}

// Gives a group's new pair its tally, and takes the group's occurrences from its old pair's count.
inline fn PairIndex.move_group(
  edit self,
  group: Group,
  side: Side,
  is_logged: Bool,
  fusion: Fusion,
  plan: ProofOnly<Plan>,
  change: ProofOnly<CellChange>,
) {
  spec moved = (old @lists).seams(group.list())
  proved require @is_moving(fusion, plan, change.before) and (fusion.is_just_made or not is_logged)
  proved require 0 < group.size < linked
    and @lists.is_sound(group.list())
    and @has_no_list_in(group.list())
    and @is_reserved(group.new_id)
  proved require fusion.is_change_of(change, group, moved)
    and change.before.size == @cells.values.size
  proved require every at, cell in change.before { cell >= wall or is_seam(@cells.values, at) }
  proved require plan.pairs.get(group.old_id) is some(was)
    and fusion.is_beside(side, was)
    and plan.pairs.get(group.new_id) == side.with_inner(was, fusion.symbol)
    and (not side.with_inner(was, fusion.symbol).is_twins()
      or agree_on(group.new_id, change.after, @cells.values))
    and (group.old_id == fusion.id
      or not was.is_twins()
      or (agree_on(group.old_id, change.after, @cells.values)
        and fusion.shortens_runs(moved, side, was, @tiling)))
  claim @is_moving(fusion, plan, change.after)
    and @tiling.keeps_marks(@runs, old @runs, @cells.values)
  claim identical(self, PairIndex {
    ..old self,
    tallies: @tallies,
    free_ids: @free_ids,
    ids: @ids,
    logged_ids: @logged_ids,
    dwindled_ids: @dwindled_ids,
    ranking: @ranking,
    runs: @runs,
  })

  claim every id, tally in @tallies {
    id == group.new_id or tally.count == 0 or has_pair(old @tallies, u32(id), tally.pair)
  }

  claim every id: u32 {
    if id != group.new_id and (old self).is_reserved(id) { @is_reserved(id) }
  }

  claim every list: SeamList {
    if (old self).has_no_list_in(list) and group.list().is_apart_from(list) {
      @has_no_list_in(list)
    }
  }

  claim if plan.pairs.get(group.old_id) is some(was) and was.is_twins() {
    every seam in moved {
      if @tiling.ends_run(seam, @cells.values) { @runs.has_mark(seam) }
    }
  }

  prove group.old_id == fusion.id
    or (change.before[moved[0]] == group.old_id and @tallies[group.old_id].count > 0)
  old_pair = @tallies[group.old_id].pair
  prove old_pair == plan.pairs[group.old_id] and old_pair.newer() < @tiling.widths.size
  pair = match side {
    :left => Pair { left: old_pair.left, right: fusion.symbol }
    :right => Pair { left: fusion.symbol, right: old_pair.right }
  }

  seams = SeamList.of(group.head, group.size)
  proof planned_ids_are_unique(fusion, plan, @cells.values, group.new_id)
  proof if pair.is_twins() {
    count_is_kept(change.after, @cells.values, group.new_id, @tiling.step(pair))
  }

  count = count_list(
    @lists,
    seams,
    pair,
    fusion.widths.left + fusion.widths.right,
    proof_only(
      Counted {
        id: group.new_id,
        cells: if pair.is_twins() { @cells.values } else { change.after },
        tiling: @tiling,
      }
    ),
  )
  @open_tally(group.new_id, Tally { pair, count, seams }, is_logged)

  proof if group.old_id != fusion.id {
    moving_a_group(fusion, plan, change, group, moved, side, @cells.values)
    planned_ids_are_unique(fusion, plan, @cells.values, group.old_id)
    seams_are_counted(change.after, group.old_id, @tiling.step(old_pair))
  }

  // If the old pair is the one that was fused, it has no count left.
  has_count = @tallies[group.old_id].count > 0
  lost = if old_pair.is_twins() {
    width = if side == :left { fusion.widths.left } else { fusion.widths.right }
    shorten_runs(
      edit @runs,
      @lists,
      seams,
      side,
      width,
      if has_count { group.old_id } else { none },
      @cells.values,
      proof_only(old_pair),
      @tiling,
    )
  } else {
    Int(group.size)
  }

  if has_count { @recount(group.old_id, -lost) }
  proof other_counts_are_kept(
    old self,
    self,
    change.before,
    change.after,
    group.new_id,
    if has_count { Int(group.old_id) } else { -1 },
  )
}

// Gives a new pair its tally.
inline fn PairIndex.open_tally(edit self, id: u32, tally: Tally, is_logged: Bool) {
  proved require @is_consistent(-1) and @is_reserved(id) and is_id_for(none, tally.pair, @tallies)
  proved require 0 < tally.count < linked and tally.pair.newer() < @tiling.widths.size
  proved require tally.seams.size < linked
    and @lists.is_sound(tally.seams)
    and @has_no_list_in(tally.seams)
  claim @is_consistent(-1) and @tallies == (old @tallies).with_item_at(id, tally)
  claim identical(self, PairIndex {
    ..old self,
    tallies: @tallies,
    ids: @ids,
    logged_ids: @logged_ids,
    ranking: @ranking,
  })

  claim @logged_ids.pairs
    == if is_logged { old @logged_ids.pairs + [tally.pair] } else { old @logged_ids.pairs }
  claim @logged_ids.finished() == (old @logged_ids).finished()
    and @logged_ids.next_symbol() == (old @logged_ids).next_symbol()

  proof only_current_ranks_are_kept(@ranking, @tallies, id)
  @tallies[id] = tally
  if is_logged { @logged_ids.add(tally.pair, id) } else { @ids.add(tally.pair, id) }
  @ranking.add(tally.rank(id))
}

inline fn PairIndex.write_lists(
  edit self,
  side: Side,
  fusion: Fusion,
  plan: ProofOnly<Plan>,
  counted_cells: ProofOnly<List<u32>>,
) {
  spec filled = (old self).side(side)
  proved require @is_moving(fusion, plan, counted_cells) and filled.is_filling()
  claim @is_moving(fusion, plan, counted_cells)
    and identical(@side(side.opposite()), (old self).side(side.opposite()))
  claim identical(self, PairIndex { ..old self, lefts: @lefts, rights: @rights, lists: @lists })
  claim @side(side).is_written_to(@lists) and @side(side).sources == filled.sources
  claim every old_id: u32 { @side(side).new_id_of(old_id) == filled.new_id_of(old_id) }
  claim every old_id: u32 {
    if @side(side).group_of(old_id) is some(group) { @has_no_list_in(group.list()) }
  }

  if side == :left { @lefts.write_lists(edit @lists) } else { @rights.write_lists(edit @lists) }
  proof extending_keeps_lists(@lists, old @lists)
  prove every old_id: u32 {
    if @side(side).group_of(old_id) is some(group) { @has_no_list_in(group.list()) }
  } by {
    if @side(side).group_of(old_id) is some(group) { new_room_is_apart(old @lists, group.list()) }
  }
}

// Marks some seams, at each of which a run has lost a piece. Returns how many pairs that costs the
// id `twins`, if there is one.
fn shorten_runs(
  edit runs: Runs,
  lists: SeamLists,
  seams: SeamList,
  side: Side,
  width: u32,
  twins: u32?,
  cells: [u32],
  pair: ProofOnly<Pair>,
  tiling: ProofOnly<Tiling>,
) -> Int {
  spec moved = lists.seams(seams)
  proved require seams.size < linked and lists.is_sound(seams) and tiling.is_valid()
  proved require if twins is some(id) {
    pair.is_twins()
      and width == tiling.step(pair)
      and tiling.is_id_of(pair, id, cells)
      and (every seam in moved {
        tiling.pair_at(seam) is some(now) and side.outer(now) == pair.left
      })
      and every at in 0..=tiling.size() {
        if tiling.ends_run(at, cells)
            and tiling.pieces.get(if side == :left { at } else { at - 1 })?.symbol == pair.left {
          runs.has_mark(at)
        }
      }
  }

  claim if twins is some(id) { result == pairs_lost(cells, id, width, moved, side == :left) }
  claim tiling.keeps_marks(runs, old runs, cells)
  claim every seam in moved {
    if tiling.ends_run(seam, cells) { runs.has_mark(seam) }
  }

  var lost = 0
  for index in 0..seams.size {
    invariant if twins is some(id) {
      lost == pairs_lost(cells, id, width, moved[..index], side == :left)
    }

    invariant tiling.keeps_marks(runs, old runs, cells)

    seam = lists.seam_at(seams, index)
    runs.mark(seam)
    id = twins else continue
    proof if side == :left {
      run_before_is_whole(tiling, pair, id, cells, seam)
    } else {
      run_after_is_whole(tiling, pair, id, cells, seam)
    }

    length = match side {
      :left => runs.length_before(seam, width, id, cells)
      :right => runs.length_after(seam, width, id, cells)
    }

    lost += length % 2
  }

  lost
}

// The claims above are written in terms of these definitions.

internal spec fn PairIndex.has_id(self, pair: Pair, id: u32) -> Bool {
  is_id_for(id, pair, @tallies) and not @found(pair).is_empty()
}

internal spec fn PairIndex.pair_with_id(self, id: u32) -> Pair {
  @tallies.get(id)?.pair else Pair { left: 0, right: 0 }
}
