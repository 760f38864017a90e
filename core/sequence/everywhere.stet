// Fuses a pair everywhere, for `fuse_all` and `apply_rules`.
part of sequence

// Fuses a symbol's pair everywhere, and returns the pairs that this makes.
fn Sequence.apply_rule(edit self, symbol: Symbol) -> List<Pair> {
  claim identical(@grammar, old @grammar)
    and @original == old @original
    and @has_barriers_of(old self)
  claim @has_applied(symbol, old self)
  claim every at: Int {
    (if @is_edge(at) { (old self).is_edge(at) })
      and if @index.counted_pair(at) is some(pair) {
        not @grammar.is_fusion_of(symbol, pair)
          and ((old @index).counted_pair(at) == pair or (pair.has(symbol) and result.has(pair)))
      }
  }

  pair = @grammar.parts(symbol) else panic("a rule's symbol is fused")
  proof searching_finds_the_seams(self, pair)
  proof fusions_join_their_items(@grammar, symbol, pair)
  proof no_seam_is_missed(@index, pair)
  id = @index.id(pair) else return []
  var made: List<Pair>? = []
  @fuse_everywhere(id, pair, symbol, false, edit made)
  proof fusing_is_as_described(
    @index.tiling,
    old @index.tiling,
    (old @index).found(pair),
    (old self).search(pair),
    pair,
    symbol,
  )
  proof fusions_remove_edges(
    @index.tiling,
    old @index.tiling,
    (old @index).found(pair),
    pair,
    symbol,
  )
  @index.tidy()
  made else []
}

// Fuses all the occurrences of the pair that has this id. `is_just_made` says that its symbol has
// just been made. The pairs that come of it are added to `made`, unless that's none.
inline fn Sequence.fuse_everywhere(
  edit self,
  id: u32,
  pair: Pair,
  symbol: Symbol,
  is_just_made: Bool,
  edit made: List<Pair>?,
) {
  spec found = (old self).search(pair)
  proved require @index.has_id(pair, id) and @grammar.is_fusion_of(symbol, pair)
  proved require not is_just_made
    or (@index.has_no_piece_of(symbol) and @index.can_log_pairs_of(symbol) and @placed.has(symbol))
  claim @index.tiling.has_fused(old @index.tiling, (old @index).found(pair), pair, symbol)
  claim identical(@grammar, old @grammar)
    and @original == old @original
    and @has_barriers_of(old self)
  claim (made is none) == (old made is none)
  claim if made is some(pairs) {
    every at: Int {
      if @index.counted_pair(at) is some(now) {
        (old @index).counted_pair(at) == now or pairs.has(now)
      }
    }
  }

  was_never_placed = is_just_made or @placed.add(symbol)
  spec before = self
  proof fusions_join_their_items(@grammar, symbol, pair)
  widths = widths_in(@grammar, pair)
  if was_never_placed and @index.can_fuse_all(id, @alphabet_size()) {
    proof searching_finds_the_seams(self, pair)
    if @starts is not none {
      for at, start in @occurrences(pair) {
        invariant every earlier in found[..at] { is_listed(symbol, earlier, @starts, @grammar) }

        @list_start(symbol, start)
      }
    }

    @size -= @index.fuse_all(
      id,
      symbol,
      widths,
      @alphabet_size(),
      is_just_made,
      edit @layout,
      edit made,
    )
    prove every seam in before.index.found(pair) {
      is_listed(symbol, seam - widths.left, @starts, @grammar)
    }

    proof fusions_remove_edges(
      @index.tiling,
      before.index.tiling,
      before.index.found(pair),
      pair,
      symbol,
    )
    proof losing_edges(
      before.index.tiling,
      @index.tiling,
      before.index.found(pair),
      @layout.input_size,
    )
    proof fusions_spell_the_same(
      @index.tiling,
      before.index.tiling,
      before.index.found(pair),
      @grammar,
      @original,
      pair,
      symbol,
    )
  } else {
    starts = @occurrences(pair)
    @fuse_each(starts, pair, symbol, widths)
    if edit made is some(pairs) {
      @index.list_pairs_around(starts, @grammar.width(symbol), edit pairs)
    }

    proof searching_finds_the_seams(before, pair)
    prove every seam in before.index.found(pair) { starts.has(seam - widths.left) }
  }

  proof pairs_change_beside_fusions(
    @index.tiling,
    before.index.tiling,
    before.index.found(pair),
    pair,
    symbol,
  )
}

// Fuses a pair's occurrences one at a time, given where they start.
inline fn Sequence.fuse_each(
  edit self,
  starts: [Size],
  pair: Pair,
  symbol: Symbol,
  widths: Widths,
) {
  spec before = old @index.tiling
  spec seams = (old @index).found(pair)
  proved require @grammar.is_fusion_of(symbol, pair)
    and @placed.has(symbol)
    and starts == @search(pair)
  proved require widths.left == before.width(pair.left) and widths.right == before.width(pair.right)
  claim @index.tiling.has_fused(before, seams, pair, symbol)
  claim identical(@grammar, old @grammar)
    and @original == old @original
    and @has_barriers_of(old self)

  proof searching_finds_the_seams(self, pair)
  for at, start in starts {
    fused = Piece { symbol, start, end: start + widths.left + widths.right }
    proof fusing_the_next(@index.tiling, before, seams[..at], pair, fused, seams[at])
    @fuse(fused, start + widths.left)
    @index.tidy()
  }
}
