// The second half of `fuse_all`, which goes through the groups of seams beside the occurrences.
// Each group leaves its old pair for a new one, which has the fused symbol.
part of pair_index

// Moves each group on one side from its old pair to its new one.
inline fn PairIndex.move_groups(edit self, side: Side, fusion: Fusion, plan: ProofOnly<Plan>) {
  spec neighbors = (old self).side(side)
  spec after = (old self).after_moving(side, fusion)
  proved require neighbors.is_filling()
  proved require fusion.has_planned(plan, @cells.values) and @tiling == plan.tiling
  proved require @is_moving(fusion, plan, fusion.before_moving(neighbors, after))
  proved require fusion.can_move(side, neighbors, plan, after, @cells.values)
  proved require every at, cell in after { cell >= wall or is_seam(@cells.values, at) }
  proved require every id, pair in plan.pairs {
    not fusion.is_made_on(side, pair) or @is_reserved(id)
  }

  proved require are_made(@tallies, fusion.symbol, @made_pairs)
  claim are_made(@tallies, fusion.symbol, @made_pairs)
  claim @is_moving(fusion, plan, after) and @side(side).is_empty()
  claim @has_only_moved(side, old self, fusion, plan)
  claim every at, _ in neighbors.sources {
    if neighbors.new_id_of(neighbors.sources[at]) is not none
        and plan.was_in_a_run(at, neighbors)
        and @tiling.ends_run(at, @cells.values) {
      @runs.has_mark(at)
    }
  }

  @write_lists(side, fusion, plan, proof_only(fusion.before_moving(neighbors, after)))
  prove fusion.before_moving(@side(side), after) == fusion.before_moving(neighbors, after)

  // The log finds a pair by its newer symbol, so it only takes those of the newest.
  is_logged = fusion.is_just_made
    and (if side == :left { @lefts.size() } else { @rights.size() }) <= max_logged_pairs
  loop {
    spec waiting = @side(side)

    invariant @is_moving(fusion, plan, fusion.before_moving(waiting, after))
    invariant @has_only_moved(side, old self, fusion, plan)
    invariant are_made(@tallies, fusion.symbol, @made_pairs)
    invariant waiting.is_written_to(@lists) and waiting.sources == neighbors.sources
    invariant every old_id: u32 {
      if waiting.group_of(old_id) is some(group) {
        neighbors.new_id_of(old_id) == group.new_id
          and @is_reserved(group.new_id)
          and @has_no_list_in(group.list())
      }
    }

    invariant every at, old_id in neighbors.sources {
      if neighbors.new_id_of(old_id) is not none
          and waiting.new_id_of(old_id) is none
          and plan.was_in_a_run(at, neighbors)
          and @tiling.ends_run(at, @cells.values) {
        @runs.has_mark(at)
      }
    }

    spec popped_from = @side(side)
    spec before = fusion.before_moving(popped_from, after)
    group = @pop_group(side, fusion, plan, proof_only(before)) else break
    spec change = CellChange { before, after: fusion.before_moving(@side(side), after) }
    proof popping_a_group(
      fusion,
      plan,
      side,
      neighbors,
      popped_from,
      @side(side),
      group,
      @lists,
      after,
      @cells.values,
    )
    new_pair = @move_group(group, side, is_logged, fusion, plan, proof_only(change))
    @made_pairs.push(new_pair)
  }

  prove fusion.before_moving(@side(side), after) == after
}

inline fn PairIndex.write_lists(
  edit self,
  side: Side,
  fusion: Fusion,
  plan: ProofOnly<Plan>,
  counted_cells: ProofOnly<List<u32>>,
) {
  spec filled = (old self).side(side)
  proved require @is_moving(fusion, plan, counted_cells) and filled.is_filling()
  claim @is_moving(fusion, plan, counted_cells)
    and identical(@side(side.opposite()), (old self).side(side.opposite()))
  claim identical(self, PairIndex { ..old self, lefts: @lefts, rights: @rights, lists: @lists })
  claim @side(side).is_written_to(@lists) and @side(side).sources == filled.sources
  claim every old_id: u32 { @side(side).new_id_of(old_id) == filled.new_id_of(old_id) }
  claim every old_id: u32 {
    if @side(side).group_of(old_id) is some(group) { @has_no_list_in(group.list()) }
  }

  if side == :left { @lefts.write_lists(edit @lists) } else { @rights.write_lists(edit @lists) }
  proof extending_keeps_lists(@lists, old @lists)
  prove every old_id: u32 {
    if @side(side).group_of(old_id) is some(group) { @has_no_list_in(group.list()) }
  } by {
    if @side(side).group_of(old_id) is some(group) { new_room_is_apart(old @lists, group.list()) }
  }
}

inline fn PairIndex.pop_group(
  edit self,
  side: Side,
  fusion: Fusion,
  plan: ProofOnly<Plan>,
  counted_cells: ProofOnly<List<u32>>,
) -> Group? {
  spec waiting = (old self).side(side)
  proved require @is_moving(fusion, plan, counted_cells)
  claim @is_moving(fusion, plan, counted_cells)
    and identical(@side(side.opposite()), (old self).side(side.opposite()))
  claim identical(self, PairIndex { ..old self, lefts: @lefts, rights: @rights })
  claim @side(side).is_left_by(result, waiting)

  if side == :left { @lefts.pop() } else { @rights.pop() }
}

// Gives a group's new pair its tally, and takes the group's occurrences from its old pair's count.
// Returns the new pair.
inline fn PairIndex.move_group(
  edit self,
  group: Group,
  side: Side,
  is_logged: Bool,
  fusion: Fusion,
  plan: ProofOnly<Plan>,
  change: ProofOnly<CellChange>,
) -> Pair {
  proved require @can_move_group(group, side, fusion, plan, change)
  proved require fusion.is_just_made or not is_logged
  claim @is_moving(fusion, plan, change.after) and @has_moved_group(group, plan, old self)
  claim @tallies.get(group.new_id)?.pair == result

  proof starting_a_move(self, group, side, fusion, plan, change)
  old_pair = @tallies[group.old_id].pair
  pair = match side {
    :left => Pair { left: old_pair.left, right: fusion.symbol }
    :right => Pair { left: fusion.symbol, right: old_pair.right }
  }

  seams = SeamList.of(group.head, group.size)
  width = fusion.widths.left + fusion.widths.right
  count = count_list(@lists, seams, pair, width, proof_only(@counted_for(group, pair, change)))
  @open_tally(group.new_id, Tally { pair, count, seams }, is_logged)

  // If the old pair is the one that was fused, it has no count left.
  has_count = @tallies[group.old_id].count > 0
  lost = if old_pair.is_twins() {
    twin_width = if side == :left { fusion.widths.left } else { fusion.widths.right }
    twins = if has_count { some(group.old_id) } else { none }
    @shorten_runs(seams, side, twin_width, twins, proof_only(old_pair))
  } else {
    Int(group.size)
  }

  if has_count { @recount(group.old_id, -lost) }
  spec recounted = if has_count { Int(group.old_id) } else { -1 }
  proof other_counts_are_kept(old self, self, change.before, change.after, group.new_id, recounted)
  pair
}

// Gives a new pair its tally.
inline fn PairIndex.open_tally(edit self, id: u32, tally: Tally, is_logged: Bool) {
  proved require @is_consistent(-1) and @is_reserved(id) and is_id_for(none, tally.pair, @tallies)
  proved require 0 < tally.count < linked and tally.pair.newer() < @tiling.widths.size
  proved require tally.seams.size < linked
    and @lists.is_sound(tally.seams)
    and @has_no_list_in(tally.seams)
  claim @is_consistent(-1) and @tallies == (old @tallies).with_item_at(id, tally)
  claim identical(self, PairIndex {
    ..old self,
    tallies: @tallies,
    ids: @ids,
    logged_ids: @logged_ids,
    ranking: @ranking,
  })

  claim @logged_ids.pairs
    == if is_logged { old @logged_ids.pairs + [tally.pair] } else { old @logged_ids.pairs }
  claim @logged_ids.finished() == (old @logged_ids).finished()
    and @logged_ids.next_symbol() == (old @logged_ids).next_symbol()

  proof only_current_ranks_are_kept(@ranking, @tallies, id)
  @tallies[id] = tally
  if is_logged { @logged_ids.add(tally.pair, id) } else { @ids.add(tally.pair, id) }
  @ranking.add(tally.rank(id))
}

// Marks some seams, at each of which a run has lost a piece. Returns how many pairs that costs the
// id `twins`, if there is one.
fn PairIndex.shorten_runs(
  edit self,
  seams: SeamList,
  side: Side,
  width: u32,
  twins: u32?,
  pair: ProofOnly<Pair>,
) -> Int {
  spec moved = (old @lists).seams(seams)
  proved require seams.size < linked and @lists.is_sound(seams) and @tiling.is_valid()
  proved require if twins is some(id) {
    pair.is_twins()
      and width == @tiling.step(pair)
      and @tiling.is_id_of(pair, id, @cells.values)
      and (every seam in moved {
        @tiling.pair_at(seam) is some(now) and side.outer(now) == pair.left
      })
      and every at in 0..=@tiling.size() {
        if @tiling.ends_run(at, @cells.values)
            and @tiling.pieces.get(if side == :left { at } else { at - 1 })?.symbol == pair.left {
          @runs.has_mark(at)
        }
      }
  }

  claim if twins is some(id) {
    result == pairs_lost(@cells.values, id, width, moved, side == :left)
  }

  claim @tiling.keeps_marks(@runs, old @runs, @cells.values)
  claim every seam in moved {
    if @tiling.ends_run(seam, @cells.values) { @runs.has_mark(seam) }
  }

  var lost = 0
  for index in 0..seams.size {
    invariant if twins is some(id) {
      lost == pairs_lost(@cells.values, id, width, moved[..index], side == :left)
    }

    invariant @tiling.keeps_marks(@runs, old @runs, @cells.values)

    seam = @lists.seam_at(seams, index)
    @runs.mark(seam)
    id = twins else continue
    proof if side == :left {
      run_before_is_whole(@tiling, pair, id, @cells.values, seam)
    } else {
      run_after_is_whole(@tiling, pair, id, @cells.values, seam)
    }

    length = match side {
      :left => @runs.length_before(seam, width, id, @cells.values)
      :right => @runs.length_after(seam, width, id, @cells.values)
    }

    lost += length % 2
  }

  lost
}
