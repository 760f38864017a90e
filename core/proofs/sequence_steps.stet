// Ties what the index and the grammar claim to what a sequence does.
part of sequence

// Whether each piece's symbol has the input's item at each of its positions.
spec fn spells(tiling: Tiling, words: [List<Int>], input: [Int]) -> Bool {
  input.size == tiling.size() and every at, piece in tiling.pieces {
    words.get(Int(piece.symbol)) is some(word) and word.get(at - piece.start) == input[at]
  }
}

spec fn Sequence.has_barriers_of(self, other: Sequence<T>) -> Bool {
  every at: Int { @has_barrier(at) == other.has_barrier(at) }
}

// Whether it has an earlier one's input, barriers and meanings.
spec fn Sequence.has_only_been_edited(self, earlier: Sequence<T>) -> Bool {
  @input() == earlier.input()
    and @input_size() == earlier.input_size()
    and @has_barriers_of(earlier)
    and @grammar.extends(earlier.grammar)
}

// Whether it has an earlier one's input, barriers and symbols, so that only its pieces may differ.
spec fn Sequence.has_the_rest_of(self, earlier: Sequence<T>) -> Bool {
  identical(@grammar, earlier.grammar)
    and @original == earlier.original
    and @has_barriers_of(earlier)
}

// Whether it's an earlier one in which just a pair's occurrences have been fused.
spec fn Sequence.has_fused(self, pair: Pair, symbol: Symbol, earlier: Sequence<T>) -> Bool {
  @index.tiling.has_fused(earlier.index.tiling, earlier.index.found(pair), pair, symbol)
    and @has_the_rest_of(earlier)
}

// Whether `split_all` would find a piece. It makes the lists afresh if there are none.
spec fn is_listed<T: Key + Copy + Owned>(
  symbol: Symbol,
  start: Int,
  starts: PieceStarts?,
  grammar: Grammar<T>,
) -> Bool {
  listed = starts else return true
  grammar.word_of(symbol).size == 1 or listed.has(symbol, start)
}

spec fn are_starts_of(starts: [Int], seams: [Int], left_width: Int) -> Bool {
  starts.size == seams.size and every at, start in starts { start + left_width == seams[at] }
}

proof fn pieces_have_ranges<T: Key + Copy + Owned>(sequence: Sequence<T>, piece: Piece) {
  require sequence.covering(piece.start) == piece
  claim sequence.has_range_of(piece)

  prove sequence.covering(piece.end - 1) == piece
}

proof fn pieces_stand_for_their_items<T: Key + Copy + Owned>(sequence: Sequence<T>, piece: Piece) {
  require sequence.covering(piece.start) == piece
  claim sequence.has_range_of(piece)
  claim sequence.items_of(piece.symbol) == sequence.input()[piece.start..piece.end]

  pieces_have_ranges(sequence, piece)
}

// Fusing at some seams takes away just those edges, and the pieces still spell the input.
proof fn fusions_keep_the_input<T: Key + Copy + Owned>(
  tiling: Tiling,
  earlier: Tiling,
  seams: [Int],
  grammar: Grammar<T>,
  input: [Int],
  pair: Pair,
  symbol: Symbol,
) {
  require earlier.is_valid(),
    earlier.widths == grammar.widths(),
    spells(earlier, grammar.words, input)
  require tiling.has_fused(earlier, seams, pair, symbol), grammar.is_fusion_of(symbol, pair)
  require every j in 0..seams.size {
    every i in 0..j { seams[i] < seams[j] }
  }

  claim spells(tiling, grammar.words, input)
  claim tiling.count_below(tiling.size()) + seams.size == earlier.count_below(tiling.size())
  claim every at in 0..tiling.size() {
    tiling.is_edge(at) == (earlier.is_edge(at) and not seams.has(at))
  }

  prove every at, piece in tiling.pieces {
    grammar.word_of(piece.symbol).get(at - piece.start) == input[at]
  }

  fusions_remove_edges(tiling, earlier, seams, pair, symbol)
  losing_edges(earlier, tiling, seams, tiling.size())
}

// A search of the pieces finds the occurrences whose seams the index has.
proof fn searching_finds_the_seams<T: Key + Copy + Owned>(sequence: Sequence<T>, pair: Pair) {
  spec tiling = sequence.index.tiling
  spec seams = sequence.index.found(pair)
  claim are_starts_of(sequence.search(pair), seams, tiling.width(pair.left))
  claim every seam in seams {
    tiling.pair_at(seam) == pair and not sequence.has_barrier(seam)
  }

  claim every j in 0..seams.size {
    every i in 0..j {
      seams[i] + tiling.width(pair.left) + tiling.width(pair.right) <= seams[j]
    }
  }

  searching_from_an_edge(sequence, pair, 0)
  found_are_pairs(sequence.index, pair)
}

proof fn every_search_finds_the_seams<T: Key + Copy + Owned>(sequence: Sequence<T>) {
  claim every pair: Pair {
    sequence.search(pair).size == sequence.index.found(pair).size
  } by {
    searching_from_an_edge(sequence, pair, 0)
  }
}

proof fn searching_from_an_edge<T: Key + Copy + Owned>(
  sequence: Sequence<T>,
  pair: Pair,
  from: Int,
) {
  require sequence.is_edge(from)
  decreases sequence.input_size() - from
  claim are_starts_of(
    sequence.search_from(from, pair),
    sequence.index.found_from(from, pair),
    sequence.index.tiling.width(pair.left),
  )

  if sequence.covering(from) is some(left) and sequence.covering(left.end) is some(right) {
    pieces_have_ranges(sequence, left)
    pieces_have_ranges(sequence, right)
    searching_from_an_edge(sequence, pair, left.end)
    searching_from_an_edge(sequence, pair, right.end)
  }
}
