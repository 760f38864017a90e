// Fuses a pair everywhere, for `fuse_all` and `apply_rules`. There are two ways to do that. The
// index can fuse all the occurrences at once if no piece has the fused symbol yet, which is much
// quicker. Otherwise they're fused one by one, as `fuse_at` would.
part of sequence

// The way that a pair was fused. The slower one has where each occurrence started.
type Way = at_once | one_by_one(List<Size>)

// Fuses a symbol's pair everywhere, and adds the rules of the pairs that this makes to the agenda.
fn Sequence.apply_rule(edit self, symbol: Symbol, edit agenda: Agenda) {
  claim @has_the_rest_of(old self) and @has_applied(symbol, old self)
  claim every each: Symbol {
    if (old agenda).has(each) { agenda.has(each) }
  }

  claim every at: Int {
    (if @is_edge(at) { (old self).is_edge(at) })
      and if @index.counted_pair(at) is some(pair) {
        not @grammar.is_fusion_of(symbol, pair)
          and ((old @index).counted_pair(at) == pair
            or (pair.has(symbol) and agenda.has_rule_of(pair, @grammar)))
      }
  }

  pair = @grammar.parts(symbol) else panic("a rule's symbol is fused")
  proof starting_a_rule(self, pair, symbol)
  id = @index.id(pair) else return

  way = @fuse_everywhere(id, pair, symbol, is_just_made: false)
  proof fusing_everywhere(old self, self, pair, symbol)
  match way {
    :at_once => agenda.add(@index.made_pairs, @grammar)
    :one_by_one(starts) => agenda.add(@index.pairs_around(starts, @grammar.width(symbol)), @grammar)
  }

  @index.tidy()
}

// Fuses all the occurrences of the pair that has this id, in the quicker way if it can.
// `is_just_made` says that the caller has only now made its symbol.
inline fn Sequence.fuse_everywhere(
  edit self,
  id: u32,
  pair: Pair,
  symbol: Symbol,
  is_just_made: Bool,
) -> ignorable Way {
  proved require @index.has_id(pair, id) and @grammar.is_fusion_of(symbol, pair)
  proved require not is_just_made
    or (@index.has_no_piece_of(symbol) and @index.can_log_pairs_of(symbol) and @placed.has(symbol))
  claim @has_fused(pair, symbol, old self)
  claim match result {
    :at_once => @index.has_listed_pairs_of(symbol)
    :one_by_one(starts) => starts == (old self).search(pair)
  }

  was_never_placed = is_just_made or @placed.add(symbol)
  if was_never_placed and @index.can_fuse_all(id, @alphabet_size()) {
    @fuse_at_once(id, pair, symbol, is_just_made)
    :at_once
  } else {
    starts = @occurrences(pair)
    @fuse_one_by_one(starts, pair, symbol)
    :one_by_one(starts)
  }
}

// Has the index fuse all of a pair's occurrences, into a symbol that no piece has.
inline fn Sequence.fuse_at_once(
  edit self,
  id: u32,
  pair: Pair,
  symbol: Symbol,
  is_just_made: Bool,
) {
  spec before = old @index.tiling
  spec seams = (old @index).found(pair)
  proved require @index.has_id(pair, id) and @index.can_fuse_all(id, @alphabet_size())
  proved require @grammar.is_fusion_of(symbol, pair) and @placed.has(symbol)
  proved require @index.has_no_piece_of(symbol)
    and (not is_just_made or @index.can_log_pairs_of(symbol))
  claim @has_fused(pair, symbol, old self) and @index.has_listed_pairs_of(symbol)

  proof searching_finds_the_seams(self, pair)
  if @starts is not none { @list_starts(symbol, @occurrences(pair)) }

  widths = widths_in(@grammar, pair)
  @size -= @index.fuse_all(id, symbol, widths, @alphabet_size(), is_just_made, edit @layout)
  prove every seam in seams { is_listed(symbol, seam - widths.left, @starts, @grammar) }
  proof fusions_keep_the_input(@index.tiling, before, seams, @grammar, @original, pair, symbol)
}

// Fuses a pair's occurrences one at a time, given where they start.
inline fn Sequence.fuse_one_by_one(edit self, starts: [Size], pair: Pair, symbol: Symbol) {
  spec before = old @index.tiling
  spec seams = (old @index).found(pair)
  proved require @grammar.is_fusion_of(symbol, pair) and @placed.has(symbol)
  proved require starts == @search(pair)
  claim @has_fused(pair, symbol, old self)

  proof fusions_join_their_items(@grammar, symbol, pair)
  proof searching_finds_the_seams(self, pair)
  widths = widths_in(@grammar, pair)
  for at, start in starts {
    fused = Piece { symbol, start, end: start + widths.left + widths.right }
    proof fusing_the_next(@index.tiling, before, seams[..at], pair, fused, seams[at])
    @fuse(fused, start + widths.left)
    @index.tidy()
  }
}
