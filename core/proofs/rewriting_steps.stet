// Describes the first half of `fuse_all`, which rewrites the cells and leaves the tallies for
// later.
part of pair_index

// `pairs` has the pair of each id that was in use or has been taken since.
spec data Plan { tiling: Tiling, pairs: SpecMap<u32, Pair> }

spec fn Fusion.is_valid(self) -> Bool {
  @tiling.is_valid()
    and cells_have_pairs(@cells, @tallies, @tiling)
    and (every cell in @cells {
      cell >= wall or (cell < @tallies.size and @tallies[cell].count > 0)
    })
    and @id < @tallies.size <= wall
    and @tallies[@id].is_for(@pair)
    and @tiling.is_id_of(@pair, @id, @cells)
    and @cells.has(@id)
    and (every piece in @tiling.pieces { piece.symbol != @symbol })
    and (every tally in @tallies {
      tally.count == 0 or (not tally.pair.has(@symbol) and tally.pair.newer() < @tiling.widths.size)
    })
    and Int(@symbol) < @tiling.widths.size <= wall
    and (not @is_just_made or @tiling.widths.size == Int(@symbol) + 1)
    and @widths.left == @tiling.width(@pair.left)
    and @widths.right == @tiling.width(@pair.right)
    and @tiling.width(@symbol) == @widths.left + @widths.right
}

spec fn Fusion.is_fused_at(self, seam: Int) -> Bool {
  is_counted(@cells, @id, @tiling.step(@pair), seam)
}

spec fn Fusion.seams_below(self, end: Int) -> [Int] {
  counted(@cells, @id, @tiling.step(@pair), end)
}

spec fn Fusion.is_done_below(self, end: Int, tiling: Tiling) -> Bool {
  tiling.has_fused(@tiling, @seams_below(end), @pair, @symbol)
}

// The symbol of a neighboring pair that's in the occurrence, and the one that's outside it.
spec fn Side.inner(self, pair: Pair) -> Symbol {
  if self == :left { pair.right } else { pair.left }
}

spec fn Side.outer(self, pair: Pair) -> Symbol {
  if self == :left { pair.left } else { pair.right }
}

spec fn Side.with_inner(self, pair: Pair, symbol: Symbol) -> Pair {
  if self == :left {
    Pair { left: pair.left, right: symbol }
  } else {
    Pair { left: symbol, right: pair.right }
  }
}

// Whether a pair could be on this side of an occurrence when that's reached.
spec fn Fusion.is_beside(self, side: Side, pair: Pair) -> Bool {
  if side == :left {
    pair.right == @pair.left
  } else {
    pair.left == @pair.right and pair.right != @symbol
  }
}

// Whether a pair is one that this side's groups move to.
spec fn Fusion.is_made_on(self, side: Side, pair: Pair) -> Bool {
  if side == :left { pair.right == @symbol } else { pair.left == @symbol and pair.right != @symbol }
}

// Whether the old ids keep their pairs, the others' have the new symbol, and no two have the same.
spec fn Fusion.is_named_by(self, pairs: SpecMap<u32, Pair>) -> Bool {
  @tallies.size <= wall
    and (every id, tally in @tallies { tally.count == 0 or pairs.get(u32(id)) == tally.pair })
    and (every id, pair in pairs {
      id < wall
        and pair.newer() < @tiling.widths.size
        and ((id < @tallies.size and @tallies[id].count > 0) or pair.has(@symbol))
    })
    and every i, a in pairs {
      every j, b in pairs { i == j or a != b }
    }
}

// Whether the tallies have only changed by having ids taken for these pairs.
spec fn Fusion.has_taken(
  self,
  pairs: SpecMap<u32, Pair>,
  tallies: [Tally],
  free_ids: [u32],
) -> Bool {
  @is_named_by(pairs)
    and ids_are_free(free_ids, tallies)
    and @tallies.is_prefix_of(tallies)
    and (every id in @tallies.size..tallies.size { tallies[id].count == 0 })
    and (every id, _ in pairs { id < tallies.size })
    and every free in free_ids { not pairs.has(free) }
}

// Whether one side's new pairs are just those that its groups lead to.
spec fn Fusion.has_groups(
  self,
  side: Side,
  neighbors: Neighbors,
  pairs: SpecMap<u32, Pair>,
) -> Bool {
  (every old_id: u32 {
    if neighbors.new_id_of(old_id) is some(new_id) {
      pairs.get(old_id) is some(pair)
        and @is_beside(side, pair)
        and pairs.get(new_id) == side.with_inner(pair, @symbol)
    }
  })
    and every id, pair in pairs {
      if @is_made_on(side, pair) {
        any old_id: u32 { neighbors.new_id_of(old_id) == id }
      }
    }
}

spec fn Fusion.only_adds(
  self,
  side: Side,
  pairs: SpecMap<u32, Pair>,
  earlier: SpecMap<u32, Pair>,
) -> Bool {
  (every id, pair in earlier { pairs.get(id) == pair })
    and every id, pair in pairs { earlier.has(id) or @is_made_on(side, pair) }
}

// Whether the cells and the groups are what fusing the pieces of this tiling leaves.
spec fn Fusion.is_rewritten(
  self,
  tiling: Tiling,
  cells: [u32],
  lefts: Neighbors,
  rights: Neighbors,
) -> Bool {
  cells.size == @cells.size
    and (every at, _ in lefts.sources { 0 <= at < cells.size })
    and (every at, _ in rights.sources { 0 <= at < cells.size })
    and every at, cell in cells { @is_rewritten_at(at, cell, tiling, lefts, rights) }
}

spec fn Fusion.is_rewritten_at(
  self,
  at: Int,
  cell: u32,
  tiling: Tiling,
  lefts: Neighbors,
  rights: Neighbors,
) -> Bool {
  was = @cells.get(at) else return false
  if was < wall and tiling.pair_at(at) is some(pair) {
    // A seam moves on the right of one fused piece, and then on the left of the next.
    between =
      (if pair.left == @symbol { rights.new_id_of(was) } else { some(was) }) else return false
    return rights.sources.get(at) == (if pair.left == @symbol { some(was) } else { none })
      and lefts.sources.get(at) == (if pair.right == @symbol { some(between) } else { none })
      and (if pair.right == @symbol { lefts.new_id_of(between) } else { some(between) }) == cell
  }

  if cell < wall or lefts.sources.has(at) or rights.sources.has(at) { return false }
  if tiling.pieces.get(at) is some(piece) and piece.symbol == @symbol and at > piece.start {
    at > piece.start + 1 or cell == wall + u32(@symbol)
  } else {
    cell == was
  }
}

// All that holds between one occurrence and the next.
spec fn PairIndex.has_reached(self, fusion: Fusion, plan: Plan) -> Bool {
  fusion.has_taken(plan.pairs, @tallies, @free_ids)
    and @lefts.is_filling()
    and @rights.is_filling()
    and fusion.has_groups(:left, @lefts, plan.pairs)
    and fusion.has_groups(:right, @rights, plan.pairs)
    and fusion.is_rewritten(plan.tiling, @cells.values, @lefts, @rights)
}

// Whether it's the index `start`, once all of the occurrences have been rewritten.
spec fn PairIndex.has_rewritten(self, start: PairIndex, fusion: Fusion, plan: Plan) -> Bool {
  fusion.is_done_below(@cells.values.size, plan.tiling)
    and @tiling == plan.tiling
    and @has_reached(fusion, plan)
    and @is_consistent(fusion.id)
    and @cells.has_only_low_symbols()
    and identical(self, PairIndex {
      ..start,
      cells: @cells,
      tallies: @tallies,
      free_ids: @free_ids,
      lefts: @lefts,
      rights: @rights,
      tiling: @tiling,
    })
}

spec fn has_edges_of(layout: Layout, tiling: Tiling) -> Bool {
  layout.input_size == tiling.size() and every at: Int { layout.is_edge(at) == tiling.is_edge(at) }
}

spec fn has_same_barriers(layout: Layout, other: Layout) -> Bool {
  every at: Int { layout.has_barrier(at) == other.has_barrier(at) }
}

// The pairs of the first few ids that are in use.
spec fn pairs_in_use(tallies: [Tally], count: Int) -> SpecMap<u32, Pair> {
  claim every id: u32 {
    result.get(id)
      == if id < count <= tallies.size <= wall and tallies[id].count > 0 {
        tallies[id].pair
      } else {
        none
      }
  }

  if not 0 < count <= tallies.size <= wall { return SpecMap<u32, Pair>() }
  earlier = pairs_in_use(tallies, count - 1)
  if tallies[count - 1].count > 0 {
    earlier.with_entry(u32(count - 1), tallies[count - 1].pair)
  } else {
    earlier
  }
}

spec fn Fusion.is_start_of(self, index: PairIndex) -> Bool {
  @cells == index.cells.values and @tiling == index.tiling and @tallies == index.tallies
}

proof fn starting_a_fusion(index: PairIndex, fusion: Fusion) {
  require index.is_valid(),
    fusion.is_start_of(index),
    is_id_for(fusion.id, fusion.pair, index.tallies)
  require index.has_no_piece_of(fusion.symbol),
    Int(fusion.symbol) < index.tiling.widths.size <= wall,
    not fusion.is_just_made or index.can_log_pairs_of(fusion.symbol)
  require fusion.widths.left == index.tiling.width(fusion.pair.left),
    fusion.widths.right == index.tiling.width(fusion.pair.right),
    index.tiling.width(fusion.symbol) == fusion.widths.left + fusion.widths.right
  claim fusion.is_valid()

  every_tally_has_a_seam(index)
}

proof fn keeping_the_current_seams(seams: [u32], kept: [u32], id: u32, cells: [u32]) {
  require every at in 0..cells.size {
    if cells[at] == id {
      any seam in seams { seam == at }
    }
  }

  require every seam in seams { not holds(cells, seam, id) or kept.has(seam) }
  claim every at in 0..cells.size {
    if cells[at] == id {
      any seam in kept { seam == at }
    }
  }
}

// The pairs that one side adds aren't the other's.
proof fn groups_are_kept(
  fusion: Fusion,
  side: Side,
  neighbors: Neighbors,
  pairs: SpecMap<u32, Pair>,
  earlier: SpecMap<u32, Pair>,
) {
  require fusion.has_groups(side, neighbors, earlier),
    fusion.only_adds(side.opposite(), pairs, earlier)
  claim fusion.has_groups(side, neighbors, pairs)
}

// When a seam is reached, it's one that's counted just if it still has the pair.
proof fn reaching_a_seam(fusion: Fusion, tiling: Tiling, seam: Int) {
  require fusion.is_valid(), fusion.is_done_below(seam, tiling), 0 <= seam < fusion.cells.size

  spec span = fusion.tiling.width(fusion.symbol)
  claim fusion.is_fused_at(seam)
    == (fusion.cells[seam] == fusion.id and tiling.pair_at(seam) == fusion.pair)
  claim if fusion.is_fused_at(seam) {
    every done in fusion.seams_below(seam) { done + span <= seam }
  }

  step = fusion.tiling.step(fusion.pair)
  seams_are_spaced(fusion.tiling, fusion.pair, fusion.id, fusion.cells)
  if fusion.cells[seam] == fusion.id {
    counted_unless_taken(fusion.tiling, fusion.pair, fusion.id, fusion.cells, seam)
    counted_are_listed(fusion.cells, fusion.id, step, seam)
  }
}

// What fusing some occurrences does to the pair at each boundary.
proof fn fusing_changes_pairs(fusion: Fusion, tiling: Tiling, end: Int) {
  require fusion.is_valid(), fusion.is_done_below(end, tiling)
  claim every at in 0..fusion.cells.size { fusion.has_changed_at(at, tiling, end) }
}

spec fn Fusion.has_changed_at(self, at: Int, tiling: Tiling, end: Int) -> Bool {
  if tiling.pair_at(at) is some(now) {
    @tiling.pair_at(at) is some(was)
      and was.left == (if now.left == @symbol { @pair.right } else { now.left })
      and was.right == (if now.right == @symbol { @pair.left } else { now.right })
  } else {
    @tiling.pair_at(at) is none or (@tiling.pair_at(at) == @pair and @seams_below(end).has(at))
  }
}
