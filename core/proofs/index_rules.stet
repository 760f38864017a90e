// Says what it takes for the parts of the index to agree with each other, and with its tiling.
part of pair_index

pub spec fn PairIndex.is_valid(self) -> Bool {
  opaque
  @is_consistent(-1)
    and @counts(@cells.values)
    and @tiling.is_valid()
    and cells_have_pairs(@cells.values, @tallies, @tiling)
    and walls_have_labels(@cells, @tiling)
    and runs_are_marked(@runs, @cells.values, @tiling)
    and @logged_ids.finished() == @logged_ids.ids.size
    and @logged_ids.next_symbol() <= @tiling.widths.size
    and @lefts.is_empty()
    and @rights.is_empty()
}

// Whether the tallies agree with the table, the lists and the ranking. `opened` is an id that's in
// use even if its count is 0, or -1.
spec fn PairIndex.is_consistent(self, opened: Int) -> Bool {
  ids_are_free(@free_ids, @tallies)
    and (every free in @free_ids { free != opened })
    and pairs_are_distinct(@tallies, opened)
    and (every id, tally in @tallies {
      if tally.is_in_use(id, opened) { tally.pair.newer() < @tiling.widths.size }
    })
    and are_findable(@ids, @logged_ids, @tallies, opened)
    and lists_are_apart(@lists, @tallies, opened)
    and ranks_are_current(@ranking, @tallies)
}

// Whether the tallies and their lists would be right for these cells.
spec fn PairIndex.counts(self, cells: [u32]) -> Bool {
  (every cell in cells {
    cell >= wall or (cell < @tallies.size and @tallies[cell].count > 0)
  })
    and @tallies.size <= wall
    and every id, tally in @tallies { tally.count == 0 or @is_tally_of(u32(id), cells) }
}

spec fn PairIndex.is_tally_of(self, id: u32, cells: [u32]) -> Bool {
  tally = @tallies.get(id) else return false
  tally.count == true_count(cells, id, @tiling.step(tally.pair))
    and @lists.lists_all(tally.seams, id, cells)
}

spec fn Tally.is_in_use(self, id: Int, opened: Int) -> Bool { @count > 0 or id == opened }

spec fn ids_are_free(free_ids: [u32], tallies: [Tally]) -> Bool {
  tallies.size <= wall
    and free_ids.all_distinct(id => id)
    and every id in free_ids { id < tallies.size and tallies[id].count == 0 }
}

spec fn pairs_are_distinct(tallies: [Tally], opened: Int) -> Bool {
  every i, a in tallies {
    every j, b in tallies {
      i == j or a.pair != b.pair or not (a.is_in_use(i, opened) and b.is_in_use(j, opened))
    }
  }
}

spec fn is_in_table(ids: PairTable, pair: Pair, id: Int) -> Bool {
  ids.id_of(pair) is some(found) and found == id
}

spec fn are_findable(ids: PairTable, log: PairLog, tallies: [Tally], opened: Int) -> Bool {
  every id, tally in tallies {
    not tally.is_in_use(id, opened)
      or is_in_table(ids, tally.pair, id)
      or any at in 0..log.ids.size { log.ids[at] == id and log.pairs.get(at) == tally.pair }
  }
}

spec fn lists_are_apart(lists: SeamLists, tallies: [Tally], opened: Int) -> Bool {
  every i, a in tallies {
    if a.is_in_use(i, opened) {
      lists.is_sound(a.seams) and every j, b in tallies {
        i == j
          or not b.is_in_use(j, opened)
          or lists.base(a.seams).is_apart_from(lists.base(b.seams))
      }
    }
  }
}

spec fn ranks_are_current(ranking: Ranking, tallies: [Tally]) -> Bool {
  ranking.is_valid()
    and tallies.size <= wall
    and (every id, tally in tallies {
      tally.count < 1 << 31
        and (ranking.has(tally.rank(u32(id))) or not ranking.would_keep(tally.rank(u32(id))))
    })
    and every rank: Rank {
      if ranking.has(rank) { is_rank_in(tallies, rank) }
    }
}

spec fn is_rank_in(tallies: [Tally], rank: Rank) -> Bool {
  id_of(rank) < tallies.size and tallies[id_of(rank)].rank(id_of(rank)) == rank
}

spec fn are_top_ranks(top: [Rank], limit: Int, tallies: [Tally]) -> Bool {
  top.size <= limit
    and tallies.size <= wall
    and ranks.is_falling(top)
    and (every rank in top { rank >= least_rank and is_rank_in(tallies, rank) })
    and every id, tally in tallies { tally.count == 0 or is_read(tally.rank(u32(id)), top, limit) }
}

spec fn cells_have_pairs(cells: [u32], tallies: [Tally], tiling: Tiling) -> Bool {
  cells.size == tiling.size() + 1 and every at, cell in cells {
    cell >= wall or (cell < tallies.size and tiling.pair_at(at) == tallies[cell].pair)
  }
}

spec fn walls_have_labels(cells: Cells, tiling: Tiling) -> Bool {
  (tiling.widths.size > wall or cells.has_only_low_symbols()) and every piece in tiling.pieces {
    place = piece.start + Int(piece.end - piece.start > 1)
    is_seam(cells.values, place) or cells.label_at(place) == Int(piece.symbol)
  }
}

spec fn runs_are_marked(runs: Runs, cells: [u32], tiling: Tiling) -> Bool {
  every at in 0..=tiling.size() {
    if tiling.ends_run(at, cells) { runs.has_mark(at) }
  }
}

// Whether this is a pair's id, or is none and the pair has no id.
spec fn is_id_for(id: u32?, pair: Pair, tallies: [Tally]) -> Bool {
  if id is some(found) {
    found < tallies.size and tallies[found].is_for(pair)
  } else {
    every tally in tallies { not tally.is_for(pair) }
  }
}

spec fn PairIndex.only_changes_list(self, id: u32, earlier: PairIndex) -> Bool {
  self == PairIndex { ..earlier, lists: @lists, tallies: @tallies }
    and @tallies.size == earlier.tallies.size
    and every each, was in earlier.tallies {
      now = @tallies[each]
      now.pair == was.pair
        and now.count == was.count
        and (each == id
          or (now.seams == was.seams
            and (was.count == 0 or @lists.keeps(earlier.lists, was.seams))))
    }
}

// If only two ids' cells and tallies have changed, only those two need to be checked.
proof fn other_counts_are_kept(
  before: PairIndex,
  after: PairIndex,
  was: [u32],
  now: [u32],
  first: Int,
  second: Int,
) {
  require before.counts(was),
    before.tiling.widths == after.tiling.widths,
    before.tallies.size <= after.tallies.size <= wall
  require every id in before.tallies.size..after.tallies.size { after.tallies[id].count == 0 }
  require was.size == now.size,
    every at, cell in now {
      cell == was[at]
        or ((cell >= wall or cell == first or cell == second)
          and (was[at] >= wall or was[at] == first or was[at] == second))
    }

  require every id, tally in before.tallies {
    id == first
      or id == second
      or (after.tallies[id] == tally
        and (tally.count == 0 or after.lists.seams(tally.seams) == before.lists.seams(tally.seams)))
  }

  require after.has_tally_for(first, now), after.has_tally_for(second, now)
  claim after.counts(now)

  prove every id, tally in after.tallies {
    tally.count == 0 or after.is_tally_of(u32(id), now)
  } by {
    if id != first and id != second {
      count_is_kept(was, now, u32(id), after.tiling.step(tally.pair))
    }
  }
}

spec fn PairIndex.has_tally_for(self, id: Int, cells: [u32]) -> Bool {
  id == -1
    or (0 <= id < @tallies.size <= wall
      and if @tallies[id].count == 0 {
        not cells.has(u32(id))
      } else {
        @is_tally_of(u32(id), cells)
      })
}

proof fn every_tally_has_a_seam(index: PairIndex) {
  require index.counts(index.cells.values)
  claim every id, tally in index.tallies { tally.count == 0 or index.cells.values.has(u32(id)) }
}

// A pair's tally has what a search from the left would find, and a pair with no tally isn't found.
proof fn tallies_are_found(index: PairIndex, pair: Pair) {
  require index.is_valid()

  spec cells = index.cells.values
  claim every id, tally in index.tallies {
    if tally.is_for(pair) {
      index.tiling.is_id_of(pair, u32(id), cells)
        and index.found(pair) == counted(cells, u32(id), index.tiling.step(pair), cells.size)
        and index.found(pair).size == tally.count
    }
  }

  claim index.found(pair).is_empty() or index.tallies.any(tally => tally.is_for(pair))

  if index.tallies.find_where(tally => tally.is_for(pair)) is some(id) {
    counted_are_found(index.tiling, pair, u32(id), cells, 0)
  } else {
    nothing_is_found(index.tiling, pair, cells, 0)
  }
}

// What a search finds are counted pairs, and no two of them overlap.
pub proof fn found_are_pairs(index: PairIndex, pair: Pair) {
  require index.tiling.is_valid()

  spec found = index.found(pair)
  spec span = index.tiling.width(pair.left) + index.tiling.width(pair.right)
  claim every seam in found {
    index.has_pair_at(seam) and index.tiling.pair_at(seam) == pair
  }

  claim every j in 0..found.size {
    every i in 0..j { found[i] + span <= found[j] }
  }

  found_are_apart(index.tiling, 0, pair, index.cells.values)
}

// Each seam of a pair is found, unless its left piece belongs to the occurrence before.
pub proof fn no_seam_is_missed(index: PairIndex, pair: Pair) {
  require index.tiling.is_valid()
  claim every at: Int {
    if index.counted_pair(at) == pair {
      index.found(pair).has(at) or index.found(pair).has(index.tiling.pieces[at - 1].start)
    }
  }

  none_is_missed_from(index.tiling, pair, index.cells.values, 0)
}

proof fn none_is_missed_from(tiling: Tiling, pair: Pair, cells: [u32], position: Int) {
  require tiling.is_valid(), tiling.is_edge(position)
  decreases tiling.size() - position

  spec found = tiling.found_from(position, pair, cells)
  claim every at in position + 1..tiling.size() {
    if is_seam(cells, at) and tiling.pair_at(at) == pair {
      found.has(at) or found.has(tiling.pieces[at - 1].start)
    }
  }

  if tiling.pieces.get(position) is some(left) and tiling.pieces.get(left.end) is some(right) {
    none_is_missed_from(tiling, pair, cells, left.end)
    none_is_missed_from(tiling, pair, cells, right.end)
  }
}

proof fn nothing_is_found(tiling: Tiling, pair: Pair, cells: [u32], position: Int) {
  require every at in 0..cells.size { not (is_seam(cells, at) and tiling.pair_at(at) == pair) }
  decreases max(tiling.size() - position, 0)
  claim tiling.found_from(position, pair, cells).is_empty()

  if tiling.pieces.get(position) is some(left) and left.end > position {
    nothing_is_found(tiling, pair, cells, left.end)
  }
}

proof fn only_current_ranks_are_kept(ranking: Ranking, tallies: [Tally], id: u32) {
  require ranks_are_current(ranking, tallies), id < tallies.size
  claim ranking.has_id(id) == ranking.would_keep(tallies[id].rank(id))

  ids_have_kept_ranks(ranking, id)
}

// The greatest ranks are those of the commonest pairs.
proof fn ranks_are_counts(index: PairIndex, top: [Rank], limit: Int) {
  require index.is_valid(), are_top_ranks(top, limit, index.tallies)

  spec counts = top.map(rank => pair_count_of(rank))
  claim index.are_commonest(counts, limit)

  prove every at, rank in top {
    index.tallies[id_of(rank)].is_for(counts[at].pair)
      and counts[at].count == index.tallies[id_of(rank)].count
  }

  prove every each in counts { each.count == index.found(each.pair).size } by {
    tallies_are_found(index, each.pair)
  }

  prove every j in 0..top.size {
    every i in 0..j { counts[i].comes_before(counts[j].pair, counts[j].count) }
  }

  prove every pair: Pair {
    count = index.found(pair).size
    count == 0
      or counts.any(each => each.pair == pair)
      or (counts.size == limit and every each in counts { each.comes_before(pair, count) })
  } by {
    tallies_are_found(index, pair)
    if index.tallies.find_where(tally => tally.is_for(pair)) is some(id) {
      rank = index.tallies[id].rank(u32(id))
      if top.find(rank) is some(at) {
        prove counts[at].pair == pair
      } else {
        prove every at, above in top { counts[at].comes_before(pair, index.tallies[id].count) }
      }
    }
  }
}
