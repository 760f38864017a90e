// A rare pair's fusion is a chain of reads that each miss the cache: its tally, its list, its cells
// and its neighbors' tallies. So when the ranking chooses new leaders, which are likely to be fused
// next, each step of that chain is started for all of them together. None of this changes an
// answer.
part of pair_index

// A pair with more seams than this has enough work of its own to hide the waits.
const max_prefetched_seams = 256

internal fn PairIndex.leaders(self) -> [Rank] { @ranking.leaders }

internal inline fn PairIndex.prefetch_leaders<T: Key + Copy + Owned>(
  edit self,
  layout: Layout,
  grammar: Grammar<T>,
) {
  proved require @is_valid() and @matches(layout) and @tiling.widths == grammar.widths()
  claim @is_valid() and @stands_for_the_same_as(old self)

  for rank in @ranking.leaders { @tallies.prefetch(id_of(rank)) }

  for rank in @ranking.leaders {
    seams = @short_block(id_of(rank)) else continue
    for at in 0..seams.size by 16 { seams.prefetch(at) }
    seams.prefetch(seams.size - 1)
  }

  for rank in @ranking.leaders {
    seams = @short_block(id_of(rank)) else continue
    for seam in seams { layout.prefetch(seam) }
  }

  for place in 0..@ranking.leaders.size {
    rank = @ranking.leaders[place]
    if @short_block(id_of(rank)) is none { continue }

    widths = widths_in(grammar, @tallies[id_of(rank)].pair)
    @drop_broken_seams(id_of(rank), widths, layout)
    for seam in @lists.seams_in_block(@tallies[id_of(rank)].seams) {
      prefetch_occurrence(seam, widths, @cells.values, layout)
    }
  }

  for rank in @ranking.leaders {
    seams = @short_block(id_of(rank)) else continue
    widths = widths_in(grammar, pair_of(rank))
    for seam in seams {
      @prefetch_tally(seam - widths.left)
      @prefetch_tally(seam + widths.right)
    }
  }
}

// Returns the seams of a pair that repeats, if they're in a short block.
inline fn PairIndex.short_block(self, id: u32) -> [u32]? {
  Tally { count, seams, .. } = @tallies[id]
  if count < 2 or not seams.is_block() or seams.length() > max_prefetched_seams { return none }

  @lists.seams_in_block(seams)
}
