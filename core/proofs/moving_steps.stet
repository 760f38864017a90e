// Describes the second half of `fuse_all`, which brings the tallies up to date a group at a time.
part of pair_index

// The cells as the tallies count them, while some groups have yet to move. Their seams still have
// their old ids, except that those of the fused pair are no longer counted.
spec fn Fusion.before_moving(self, neighbors: Neighbors, cells: [u32]) -> [u32] {
  opaque

  claim result.size == cells.size
    and every at, cell in result { cell == @cell_before_moving(at, neighbors, cells[at]) }

  range_list(0, cells.size).map(at => @cell_before_moving(at, neighbors, cells[at]))
}

spec fn Fusion.cell_before_moving(self, at: Int, neighbors: Neighbors, cell: u32) -> u32 {
  old_id = neighbors.sources.get(at) else return cell
  if neighbors.new_id_of(old_id) is none { cell } else if old_id == @id { wall } else { old_id }
}

// The cells as the tallies count them once a side's groups have moved. The right side's go first.
spec fn PairIndex.after_moving(self, side: Side, fusion: Fusion) -> [u32] {
  if side == :right { fusion.before_moving(@lefts, @cells.values) } else { @cells.values }
}

// Whether each cell's id is that of its pair.
spec fn Fusion.has_planned(self, plan: Plan, cells: [u32]) -> Bool {
  @is_valid()
    and @is_named_by(plan.pairs)
    and plan.tiling.is_valid()
    and plan.tiling.widths == @tiling.widths
    and cells.size == plan.tiling.size() + 1
    and every at, cell in cells {
      cell >= wall
        or (cell != @id and plan.pairs.get(cell) is some(pair) and plan.tiling.pair_at(at) == pair)
    }
}

// Whether moving a side's groups leads to the cells `after`. The real ones are `cells`.
spec fn Fusion.can_move(
  self,
  side: Side,
  neighbors: Neighbors,
  plan: Plan,
  after: [u32],
  cells: [u32],
) -> Bool {
  after.size == cells.size
    and (side == :right or after == cells)
    and (every at, old_id in neighbors.sources {
      is_seam(cells, at)
        and plan.tiling.pair_at(at) is some(now)
        and side.inner(now) == @symbol
        and plan.pairs.get(old_id) is some(was)
        and @is_beside(side, was)
        and (old_id == @id or not was.is_twins() or side.outer(now) == was.left)
    })
    and every old_id: u32 {
      if neighbors.new_id_of(old_id) is some(new_id) {
        plan.pairs.get(old_id) is some(was)
          and @is_beside(side, was)
          and plan.pairs.get(new_id) == side.with_inner(was, @symbol)
          and (every at, cell in after {
            (cell == new_id) == (neighbors.sources.get(at) == old_id)
          })
          and (old_id == @id or not was.is_twins() or agree_on(old_id, after, cells))
      }
    }
}

// Whether the runs that an occurrence's pieces were in have a mark at their other ends.
spec fn Fusion.has_far_marks(self, runs: Runs, tiling: Tiling, cells: [u32]) -> Bool {
  @pair.is_twins() or every at in 0..=tiling.size() {
    if tiling.ends_run(at, cells)
        and (tiling.pieces.get(at)?.symbol == @pair.left
          or tiling.pieces.get(at - 1)?.symbol == @pair.right) {
      runs.has_mark(at)
    }
  }
}

// Whether a seam that's in a group was inside a run.
spec fn Plan.was_in_a_run(self, at: Int, neighbors: Neighbors) -> Bool {
  neighbors.sources.get(at) is some(old_id) and @pairs.get(old_id) is some(pair) and pair.is_twins()
}

// All that holds between one group and the next.
spec fn PairIndex.is_moving(self, fusion: Fusion, plan: Plan, counted_cells: [u32]) -> Bool {
  opaque
  @is_consistent(-1)
    and @counts(counted_cells)
    and @tiling == plan.tiling
    and fusion.has_planned(plan, @cells.values)
    and fusion.has_far_marks(@runs, @tiling, @cells.values)
    and fusion.id < @tallies.size
    and @tallies[fusion.id].count == 0
    and (every id, tally in @tallies {
      (tally.count == 0 and id != fusion.id) or plan.pairs.get(u32(id)) == tally.pair
    })
    and @logged_ids.next_symbol() <= @tiling.widths.size - Int(fusion.is_just_made)
    and every at in @logged_ids.finished()..@logged_ids.ids.size {
      fusion.is_just_made and @logged_ids.pairs[at].newer() == Int(fusion.symbol)
    }
}

// Whether each pair that has a tally and has this symbol is listed.
spec fn are_made(tallies: [Tally], symbol: Symbol, pairs: [Pair]) -> Bool {
  every tally in tallies {
    tally.count == 0 or not tally.pair.has(symbol) or pairs.has(tally.pair)
  }
}

// Whether an id has been taken for a pair that has no tally yet.
spec fn PairIndex.is_reserved(self, id: u32) -> Bool {
  id < @tallies.size and @tallies[id].count == 0 and not @free_ids.has(id)
}

// Whether no tally's block overlaps this list's.
spec fn PairIndex.has_no_list_in(self, list: SeamList) -> Bool {
  every tally in @tallies {
    tally.count == 0 or @lists.base(tally.seams).is_apart_from(list)
  }
}

spec fn PairIndex.side(self, side: Side) -> Neighbors {
  if side == :left { @lefts } else { @rights }
}

spec fn Side.opposite(self) -> Side {
  if self == :left { :right } else { :left }
}

// Whether moving one side's groups has left alone all that the other side's rely on.
spec fn PairIndex.has_only_moved(
  self,
  side: Side,
  earlier: PairIndex,
  fusion: Fusion,
  plan: Plan,
) -> Bool {
  identical(@cells, earlier.cells)
    and @tiling == earlier.tiling
    and identical(@side(side.opposite()), earlier.side(side.opposite()))
    and @tiling.keeps_marks(@runs, earlier.runs, @cells.values)
    and every id, pair in plan.pairs {
      fusion.is_made_on(side, pair) or @is_reserved(id) or not earlier.is_reserved(id)
    }
}

// The cells as the tallies count them before one group has moved, and after.
spec data CellChange { before: [u32], after: [u32] }

// Whether this is what moving a group does, and its list has just the seams that change.
spec fn Fusion.is_change_of(self, change: CellChange, group: Group, seams: [u32]) -> Bool {
  change.before.size == change.after.size
    and are_seams_of(seams, group.new_id, change.after)
    and every at, cell in change.after {
      change.before[at]
        == if cell != group.new_id {
          cell
        } else if group.old_id == @id {
          wall
        } else {
          group.old_id
        }
    }
}

// Whether each of some seams has a fused piece on one side, and one of the twins on the other.
spec fn Fusion.shortens_runs(self, seams: [u32], side: Side, twins: Pair, tiling: Tiling) -> Bool {
  every seam in seams { tiling.pair_at(seam) == side.with_inner(twins, @symbol) }
}

// Whether a group has just been taken off those that are waiting, and `change` is what moving it
// does.
spec fn PairIndex.can_move_group(
  self,
  group: Group,
  side: Side,
  fusion: Fusion,
  plan: Plan,
  change: CellChange,
) -> Bool {
  seams = @lists.seams(group.list())
  was = plan.pairs.get(group.old_id) else return false
  @is_moving(fusion, plan, change.before)
    and 0 < group.size < linked
    and @lists.is_sound(group.list())
    and @has_no_list_in(group.list())
    and @is_reserved(group.new_id)
    and fusion.is_change_of(change, group, seams)
    and change.before.size == @cells.values.size
    and (every at, cell in change.before { cell >= wall or is_seam(@cells.values, at) })
    and fusion.is_beside(side, was)
    and plan.pairs.get(group.new_id) == side.with_inner(was, fusion.symbol)
    and (not side.with_inner(was, fusion.symbol).is_twins()
      or agree_on(group.new_id, change.after, @cells.values))
    and (group.old_id == fusion.id
      or not was.is_twins()
      or (agree_on(group.old_id, change.after, @cells.values)
        and fusion.shortens_runs(seams, side, was, @tiling)))
}

// Whether moving a group has marked the runs that it shortened, and left alone all that the other
// groups rely on.
spec fn PairIndex.has_moved_group(self, group: Group, plan: Plan, earlier: PairIndex) -> Bool {
  identical(self, PairIndex {
    ..earlier,
    tallies: @tallies,
    free_ids: @free_ids,
    ids: @ids,
    logged_ids: @logged_ids,
    dwindled_ids: @dwindled_ids,
    ranking: @ranking,
    runs: @runs,
  })
    and @tallies.size <= wall
    and @tiling.keeps_marks(@runs, earlier.runs, @cells.values)
    and (every id, tally in @tallies {
      id == group.new_id or tally.count == 0 or has_pair(earlier.tallies, u32(id), tally.pair)
    })
    and (every id: u32 {
      if id != group.new_id and earlier.is_reserved(id) { @is_reserved(id) }
    })
    and (every list: SeamList {
      if earlier.has_no_list_in(list) and group.list().is_apart_from(list) { @has_no_list_in(list) }
    })
    and if plan.pairs.get(group.old_id) is some(was) and was.is_twins() {
      every seam in earlier.lists.seams(group.list()) {
        if @tiling.ends_run(seam, @cells.values) { @runs.has_mark(seam) }
      }
    }
}

// The cells that a group's new pair is counted in. Twins are counted in the real ones, since their
// count depends on the pieces.
spec fn PairIndex.counted_for(self, group: Group, pair: Pair, change: CellChange) -> Counted {
  cells = if pair.is_twins() { @cells.values } else { change.after }
  Counted { id: group.new_id, cells, tiling: @tiling }
}

// What a group's move does to the true counts of its new pair and its old one.
proof fn starting_a_move(
  index: PairIndex,
  group: Group,
  side: Side,
  fusion: Fusion,
  plan: Plan,
  change: CellChange,
) {
  require index.can_move_group(group, side, fusion, plan, change)

  spec (cells, tiling) = (index.cells.values, index.tiling)
  spec seams = index.lists.seams(group.list())
  spec was = plan.pairs[group.old_id]
  spec pair = side.with_inner(was, fusion.symbol)
  claim index.tallies.get(group.old_id)?.pair == was and was.newer() < tiling.widths.size
  claim (index.tallies[group.old_id].count > 0) == (group.old_id != fusion.id)
  claim tiling.is_id_of(pair, group.new_id, cells) and tiling.is_id_of(was, group.old_id, cells)
  claim if pair.is_twins() {
    true_count(change.after, group.new_id, tiling.step(pair))
      == true_count(cells, group.new_id, tiling.step(pair))
  }

  claim if group.old_id != fusion.id {
    step = tiling.step(was)
    left = true_count(change.after, group.old_id, step)
    lost = if was.is_twins() {
      pairs_lost(cells, group.old_id, step, seams, side == :left)
    } else {
      seams.size
    }

    true_count(change.before, group.old_id, step) == left + lost
      and (left > 0) == change.after.has(group.old_id)
  }

  planned_ids_are_unique(fusion, plan, cells, group.new_id)
  if pair.is_twins() {
    count_is_kept(change.after, cells, group.new_id, tiling.step(pair))
  }

  if group.old_id != fusion.id {
    moving_a_group(fusion, plan, change, group, seams, side, cells)
    seams_are_counted(change.after, group.old_id, tiling.step(was))
  }
}

// Taking a group off those that are waiting makes its move. `all` are the groups that there were.
proof fn popping_a_group(
  fusion: Fusion,
  plan: Plan,
  side: Side,
  all: Neighbors,
  waiting: Neighbors,
  left: Neighbors,
  group: Group,
  lists: SeamLists,
  after: [u32],
  cells: [u32],
) {
  require fusion.has_planned(plan, cells), fusion.can_move(side, all, plan, after, cells)
  require left.is_left_by(group, waiting),
    waiting.is_written_to(lists),
    waiting.sources == all.sources
  require every old_id: u32 {
    if waiting.group_of(old_id) is some(each) { all.new_id_of(old_id) == each.new_id }
  }

  spec change = CellChange {
    before: fusion.before_moving(waiting, after),
    after: fusion.before_moving(left, after),
  }

  claim fusion.is_change_of(change, group, lists.seams(group.list()))
  claim every at, cell in change.after { (cell == group.new_id) == (after[at] == group.new_id) }
  claim group.old_id == fusion.id
    or not plan.pairs[group.old_id].is_twins()
    or agree_on(group.old_id, change.after, cells)

  prove group.is_written_to(lists, all.sources) and all.new_id_of(group.old_id) == group.new_id
  prove every seam in lists.seams(group.list()) {
    all.sources.get(seam) == group.old_id and seam < after.size
  }

  prove every at, cell in change.after {
    (cell == group.new_id) == (all.sources.get(at) == group.old_id)
  }
}

// A move takes its seams from the old pair's count.
proof fn moving_a_group(
  fusion: Fusion,
  plan: Plan,
  change: CellChange,
  group: Group,
  seams: [u32],
  side: Side,
  cells: [u32],
) {
  require fusion.has_planned(plan, cells),
    fusion.is_change_of(change, group, seams),
    group.old_id != fusion.id,
    group.old_id != group.new_id
  require plan.pairs.has(group.old_id), change.before.size == cells.size
  require every at, cell in change.before { cell >= wall or is_seam(cells, at) }

  spec pair = plan.pairs[group.old_id]
  spec step = plan.tiling.step(pair)

  require not pair.is_twins()
    or (agree_on(group.old_id, change.after, cells)
      and fusion.shortens_runs(seams, side, pair, plan.tiling)
      and fusion.is_beside(side, pair))

  claim true_count(change.before, group.old_id, step)
    == true_count(change.after, group.old_id, step)
      + if pair.is_twins() {
        pairs_lost(cells, group.old_id, step, seams, side == :left)
      } else {
        seams.size
      }

  if pair.is_twins() {
    // The boundary that's a step away from each seam is inside the fused piece.
    prove every seam in seams {
      not is_seam(cells, if side == :left { seam + step } else { seam - step })
    }

    losing_seams(change.before, cells, group.old_id, step, seams, side == :left)
    count_is_kept(change.after, cells, group.old_id, step)
  } else {
    losing_seams(change.before, change.after, group.old_id, 0, seams, true)
  }
}

proof fn planned_ids_are_unique(fusion: Fusion, plan: Plan, cells: [u32], id: u32) {
  require fusion.has_planned(plan, cells), plan.pairs.has(id)
  claim plan.tiling.is_id_of(plan.pairs[id], id, cells)
}

// Whether it's an earlier index in which one id has lost its count and its block.
spec fn PairIndex.has_dropped(self, id: u32, earlier: PairIndex) -> Bool {
  @is_consistent(-1)
    and @tallies.size == earlier.tallies.size
    and (every each, was in earlier.tallies {
      if each == id {
        @tallies[each].pair == was.pair and @tallies[each].count == 0
      } else {
        @tallies[each] == was and (was.count == 0 or @lists.keeps(earlier.lists, was.seams))
      }
    })
    and (every free in @free_ids { free == id or earlier.free_ids.has(free) })
    and identical(self, PairIndex {
      ..earlier,
      tallies: @tallies,
      free_ids: @free_ids,
      seam_count: @seam_count,
      lists: @lists,
      dwindled_ids: @dwindled_ids,
      ranking: @ranking,
    })
}

// Rewriting the cells and dropping the fused pair's tally leaves the groups ready to move. It also
// leaves all that moving them doesn't touch as it has to be in the end.
proof fn between_the_halves(
  start: PairIndex,
  rewritten: PairIndex,
  now: PairIndex,
  fusion: Fusion,
  plan: Plan,
) {
  require start.is_valid(), fusion.is_start_of(start), fusion.is_valid()
  require not fusion.is_just_made or start.can_log_pairs_of(fusion.symbol)
  require rewritten.has_rewritten(start, fusion, plan), now.has_dropped(fusion.id, rewritten)

  spec (lefts, rights, cells) = (now.lefts, now.rights, now.cells.values)
  spec between = fusion.before_moving(lefts, cells)
  claim now.is_moving(fusion, plan, fusion.before_moving(rights, between))
  claim fusion.has_planned(plan, cells)
  claim fusion.can_move(:right, rights, plan, between, cells)
  claim fusion.can_move(:left, lefts, plan, cells, cells)
  claim every at, cell in between { cell >= wall or is_seam(cells, at) }
  claim every id, pair in plan.pairs { not pair.has(fusion.symbol) or now.is_reserved(id) }
  claim every tally in now.tallies { tally.count == 0 or not tally.pair.has(fusion.symbol) }

  claim walls_have_labels(now.cells, plan.tiling)
  claim every at: Int {
    is_seam(cells, at) == (is_seam(fusion.cells, at) and plan.tiling.pair_at(at) is not none)
  }

  claim every at in 0..cells.size {
    plan.tiling.pair_at(at) is none or fusion.tiling.pair_at(at) is not none
  } by {
    fusing_changes_pairs(fusion, plan.tiling, cells.size)
    prove fusion.has_changed_at(at, plan.tiling, cells.size)
  }

  claim every at in 0..cells.size {
    if plan.tiling.ends_run(at, cells) {
      now.runs.has_mark(at) or plan.was_in_a_run(at, lefts) or plan.was_in_a_run(at, rights)
    }
  }

  after_rewriting(fusion, plan, cells, lefts, rights)
  marks_after_rewriting(fusion, plan, cells, lefts, rights, now.runs)
  labels_after_rewriting(fusion, plan.tiling, start.cells, now.cells, lefts, rights)
  counted_cells = fusion.before_moving(rights, between)
  other_counts_are_kept(start, now, fusion.cells, counted_cells, fusion.id, -1)
}

// Once the cells are rewritten, moving the right side's groups and then the left's leads from the
// old cells to the new.
proof fn after_rewriting(
  fusion: Fusion,
  plan: Plan,
  cells: [u32],
  lefts: Neighbors,
  rights: Neighbors,
) {
  require fusion.is_valid(),
    fusion.is_done_below(cells.size, plan.tiling),
    fusion.is_named_by(plan.pairs)
  require fusion.has_groups(:left, lefts, plan.pairs), fusion.has_groups(:right, rights, plan.pairs)
  require fusion.is_rewritten(plan.tiling, cells, lefts, rights)

  spec between = fusion.before_moving(lefts, cells)
  claim fusion.has_planned(plan, cells)
  claim fusion.can_move(:left, lefts, plan, cells, cells)
  claim fusion.can_move(:right, rights, plan, between, cells)
  claim every at, cell in fusion.before_moving(rights, between) {
    if fusion.cells[at] == fusion.id or fusion.cells[at] >= wall {
      cell >= wall
    } else {
      cell == fusion.cells[at]
    }
  }

  claim every at: Int {
    is_seam(cells, at) == (is_seam(fusion.cells, at) and plan.tiling.pair_at(at) is not none)
  }

  claim every at, cell in between { cell >= wall or is_seam(cells, at) }

  fusing_changes_pairs(fusion, plan.tiling, cells.size)
  prove every at, cell in fusion.cells {
    cell != fusion.id
      or plan.tiling.pair_at(at) is none
      or plan.tiling.pieces[at - 1].symbol == fusion.symbol
  } by {
    no_occurrence_is_left(fusion, plan.tiling, at)
  }

  prove every at in 0..cells.size { fusion.is_renamed_at(at, plan, cells, lefts, rights) } by {
    prove fusion.is_rewritten_at(at, cells[at], plan.tiling, lefts, rights)
      and fusion.has_changed_at(at, plan.tiling, cells.size)
  }
}

// The pairs of the ids that a boundary has had.
spec fn Fusion.is_renamed_at(
  self,
  at: Int,
  plan: Plan,
  cells: [u32],
  lefts: Neighbors,
  rights: Neighbors,
) -> Bool {
  cell = cells.get(at) else return false
  if cell >= wall {
    return not lefts.sources.has(at) and not rights.sources.has(at)
  }

  now = plan.tiling.pair_at(at) else return false
  between = lefts.sources.get(at) else cell
  was = rights.sources.get(at) else between
  plan.pairs.get(cell) == now
    and lefts.sources.has(at) == (now.right == @symbol)
    and rights.sources.has(at) == (now.left == @symbol)
    and plan.pairs.get(between)
      == (if now.right == @symbol { Side.left.with_inner(now, @pair.left) } else { now })
    and plan.pairs.get(was) == @tiling.pair_at(at)
    and @cells.get(at) == was
    and between != @id
}

proof fn no_occurrence_is_left(fusion: Fusion, tiling: Tiling, seam: Int) {
  require fusion.is_valid(),
    fusion.is_done_below(fusion.cells.size, tiling),
    holds(fusion.cells, seam, fusion.id)
  claim tiling.pair_at(seam) is none or tiling.pieces[seam - 1].symbol == fusion.symbol

  counted_are_listed(fusion.cells, fusion.id, fusion.tiling.step(fusion.pair), fusion.cells.size)
}

// The only ends of runs that have no mark yet are seams that have left a run.
proof fn marks_after_rewriting(
  fusion: Fusion,
  plan: Plan,
  cells: [u32],
  lefts: Neighbors,
  rights: Neighbors,
  runs: Runs,
) {
  require fusion.is_valid(),
    fusion.is_done_below(cells.size, plan.tiling),
    fusion.is_named_by(plan.pairs)
  require fusion.is_rewritten(plan.tiling, cells, lefts, rights),
    runs_are_marked(runs, fusion.cells, fusion.tiling)
  claim fusion.has_far_marks(runs, plan.tiling, cells)
  claim every at in 0..cells.size {
    if plan.tiling.ends_run(at, cells) {
      runs.has_mark(at) or plan.was_in_a_run(at, lefts) or plan.was_in_a_run(at, rights)
    }
  }

  fusing_changes_pairs(fusion, plan.tiling, cells.size)
}

proof fn labels_after_rewriting(
  fusion: Fusion,
  tiling: Tiling,
  earlier: Cells,
  cells: Cells,
  lefts: Neighbors,
  rights: Neighbors,
) {
  require fusion.is_valid(),
    fusion.is_done_below(cells.values.size, tiling),
    fusion.is_rewritten(tiling, cells.values, lefts, rights)
  require earlier.values == fusion.cells,
    walls_have_labels(earlier, fusion.tiling),
    cells.has_only_low_symbols()
  require every at: Int {
    is_seam(cells.values, at) == (is_seam(fusion.cells, at) and tiling.pair_at(at) is not none)
  }

  claim walls_have_labels(cells, tiling)
}
