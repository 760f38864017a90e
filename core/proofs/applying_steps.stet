// Shows that taking just the agenda's rules is the same as taking every rule in order.
part of sequence

// Whether the rule of each pair that occurs is on the agenda, and none of them is below `done`.
spec fn Sequence.has_rules_left(self, done: Int, agenda: Agenda) -> Bool {
  every symbol: Symbol {
    if @can_apply(symbol) { Int(symbol) >= done and agenda.has(symbol) }
  }
}

// Whether a symbol is fused, and its pair occurs.
spec fn Sequence.can_apply(self, symbol: Symbol) -> Bool {
  pair = @grammar.parts_of(symbol) else return false
  any at: Int { @index.counted_pair(at) == pair }
}

spec fn Sequence.has_applied(self, symbol: Symbol, earlier: Sequence<T>) -> Bool {
  pair = @grammar.parts_of(symbol) else return false
  @coverings() == fused_at(earlier.search(pair), symbol, earlier.coverings())
}

proof fn fusing_is_as_described(
  tiling: Tiling,
  earlier: Tiling,
  seams: [Int],
  starts: [Int],
  pair: Pair,
  symbol: Symbol,
) {
  require earlier.is_valid(), tiling.has_fused(earlier, seams, pair, symbol)
  require are_starts_of(starts, seams, earlier.width(pair.left))
  claim tiling.pieces == fused_at(starts, symbol, earlier.pieces)
}

proof fn pairs_change_beside_fusions(
  tiling: Tiling,
  earlier: Tiling,
  seams: [Int],
  pair: Pair,
  symbol: Symbol,
) {
  require earlier.is_valid(), tiling.has_fused(earlier, seams, pair, symbol)
  claim every at: Int {
    if tiling.pair_at(at) is some(now) {
      earlier.pair_at(at) == now
        or (now.has(symbol)
          and (seams.has(at + earlier.width(pair.left))
            or seams.has(at - earlier.width(pair.right))))
    }
  }
}

// What's known of a rule's pair before it's fused.
proof fn starting_a_rule<T: Key + Copy + Owned>(sequence: Sequence<T>, pair: Pair, symbol: Symbol) {
  require sequence.grammar.is_fusion_of(symbol, pair)
  claim if sequence.index.found(pair).is_empty() {
    sequence.has_applied(symbol, sequence)
      and every at: Int { sequence.index.counted_pair(at) != pair }
  }

  searching_finds_the_seams(sequence, pair)
  no_seam_is_missed(sequence.index, pair)
}

// Fusing a pair everywhere leaves none of it, and each pair that it makes is at an end of a fused
// piece.
proof fn fusing_everywhere<T: Key + Copy + Owned>(
  before: Sequence<T>,
  now: Sequence<T>,
  pair: Pair,
  symbol: Symbol,
) {
  require before.grammar.is_fusion_of(symbol, pair), now.has_fused(pair, symbol, before)

  spec starts = before.search(pair)
  claim now.has_applied(symbol, before)
  claim every at: Int {
    if now.is_edge(at) { before.is_edge(at) }
  }

  claim every at: Int {
    if now.index.counted_pair(at) is some(each) {
      each != pair
        and (before.index.counted_pair(at) == each
          or (each.has(symbol)
            and (starts.has(at) or starts.has(at - now.grammar.word_of(symbol).size))))
    }
  }

  (tiling, earlier, seams) = (now.index.tiling, before.index.tiling, before.index.found(pair))
  searching_finds_the_seams(before, pair)
  fusions_join_their_items(before.grammar, symbol, pair)
  no_seam_is_missed(before.index, pair)
  fusing_is_as_described(tiling, earlier, seams, starts, pair, symbol)
  fusions_remove_edges(tiling, earlier, seams, pair, symbol)
  pairs_change_beside_fusions(tiling, earlier, seams, pair, symbol)
  prove every seam in seams { starts.has(seam - earlier.width(pair.left)) }
}

pub proof fn searching_the_coverings<T: Key + Copy + Owned>(
  first: Sequence<T>,
  now: Sequence<T>,
  pair: Pair,
  from: Int,
) {
  require now.has_barriers_of(first)
  decreases max(now.input_size() - from, 0)
  claim now.search_from(from, pair) == first.search_in(now.coverings(), from, pair)

  if now.covering(from) is some(left) and now.covering(left.end) is some(right) {
    searching_the_coverings(first, now, pair, left.end)
    searching_the_coverings(first, now, pair, right.end)
  }
}

// A rule whose pair doesn't occur changes nothing.
proof fn skipping_rules<T: Key + Copy + Owned>(
  first: Sequence<T>,
  now: Sequence<T>,
  done: Int,
  end: Int,
) {
  require identical(now.grammar, first.grammar), now.has_barriers_of(first)
  require 0 <= done <= end <= first.alphabet_size(), now.coverings() == first.after_rules(done)
  require every symbol: Symbol { not (Int(symbol) < end and now.can_apply(symbol)) }
  decreases end
  claim now.coverings() == first.after_rules(end)

  if end > done {
    skipping_rules(first, now, done, end - 1)
    if first.grammar.parts_of(Symbol(end - 1)) is some(pair) {
      searching_the_coverings(first, now, pair, 0)
      idle_rules_find_nothing(now, Symbol(end - 1), pair)
    }
  }
}

proof fn idle_rules_find_nothing<T: Key + Copy + Owned>(
  sequence: Sequence<T>,
  symbol: Symbol,
  pair: Pair,
) {
  require sequence.grammar.is_fusion_of(symbol, pair), not sequence.can_apply(symbol)
  claim sequence.search(pair).is_empty()
  claim fused_at(sequence.search(pair), symbol, sequence.coverings()) == sequence.coverings()

  searching_finds_the_seams(sequence, pair)
}

// Applying the lowest rule on the agenda brings the sequence up to that rule. If the rule was on
// the agenda twice, the second turn changes nothing.
proof fn taking_a_turn<T: Key + Copy + Owned>(
  first: Sequence<T>,
  before: Sequence<T>,
  now: Sequence<T>,
  done: Int,
  symbol: Symbol,
) {
  require identical(before.grammar, first.grammar),
    identical(now.grammar, first.grammar),
    before.has_barriers_of(first)
  require 0 <= done <= first.alphabet_size(), before.coverings() == first.after_rules(done)
  require now.has_applied(symbol, before)
  require every each: Symbol {
    if before.can_apply(each) { Int(each) >= done and each >= symbol }
  }

  claim Int(symbol) < first.alphabet_size()
  claim now.coverings() == first.after_rules(max(done, Int(symbol) + 1))
  claim if Int(symbol) < done { now.coverings() == before.coverings() }

  if first.grammar.parts_of(symbol) is some(pair) {
    if Int(symbol) < done {
      idle_rules_find_nothing(before, symbol, pair)
    } else {
      skipping_rules(first, before, done, Int(symbol))
      searching_the_coverings(first, before, pair, 0)
    }
  }
}
