// A rare pair's fusion is a chain of reads that each miss the cache: its tally, its list, its cells
// and its neighbors' tallies. So when some pairs are likely to be fused next, such as the ranking's
// new leaders, each step of that chain is started for all of them together. That shortens their
// lists on the way, but changes no answer.
part of pair_index

// A pair with more seams than this has enough work of its own to hide the waits.
const max_prefetched_seams = 256

internal fn PairIndex.leaders(self) -> [Rank] { @ranking.leaders }

// Returns the ids of those of some pairs that occur.
internal fn PairIndex.ids_of(self, pairs: [Pair]) -> List<u32> {
  proved require @is_valid()

  for pair in pairs { @ids.prefetch(pair) }
  for pair in pairs { @tallies.prefetch(@ids.guess(pair)) }

  pairs.filter_map(pair => @find(pair))
}

// Drops the broken seams from these pairs' lists, as fusing them would, and asks for the memory
// that their fusions will read.
internal fn PairIndex.prepare_fusions<T: Key + Copy + Owned>(
  edit self,
  ids: [u32],
  layout: Layout,
  grammar: Grammar<T>,
) {
  proved require @is_valid() and @matches(layout) and @tiling.widths == grammar.widths()
  claim @is_valid() and @stands_for_the_same_as(old self)

  for id in ids { @tallies.prefetch(id) }

  for id in ids {
    seams = @short_block(id) else continue
    for at in 0..seams.size by 16 { seams.prefetch(at) }
    seams.prefetch(seams.size - 1)
  }

  for id in ids {
    seams = @short_block(id) else continue
    for seam in seams { layout.prefetch(seam) }
  }

  for id in ids {
    if @short_block(id) is none { continue }

    widths = widths_in(grammar, @tallies[id].pair)
    @drop_broken_seams(id, widths, layout)
    for seam in @lists.seams_in_block(@tallies[id].seams) {
      prefetch_occurrence(seam, widths, @cells.values, layout)
    }
  }

  for id in ids {
    seams = @short_block(id) else continue
    widths = widths_in(grammar, @tallies[id].pair)
    for seam in seams {
      @prefetch_tally(seam - widths.left)
      @prefetch_tally(seam + widths.right)
    }
  }
}

// Returns the seams of a pair that repeats, if they're in a short block.
inline fn PairIndex.short_block(self, id: u32) -> [u32]? {
  Tally { count, seams, .. } = @tallies[id]
  if count < 2 or not seams.is_block() or seams.length() > max_prefetched_seams { return none }

  @lists.seams_in_block(seams)
}
