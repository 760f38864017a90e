// The sequence itself, with every call that a user can make and what each is proved to do.
//
// The claims take their terms from sequence/terms.stet, and their limits from promised_limits.stet,
// which says why those aren't the code's own. The other files in sequence/ have the private
// helpers.
part sequence/terms
part sequence/everywhere, sequence/preparing, sequence/spots, sequence/starts, sequence/stretches
part proofs/applying_steps, proofs/range_steps, proofs/sequence_steps

import ./agenda { Agenda }
import ./counting { without_overlaps }
import ./grammar {
  DecodeRefusal, Grammar, Meaning, fusions_join_their_items, meanings_decide_items,
}
import ./layout { Layout }
import ./numbering { keys_of, number_items }
import ./pair_index { PairIndex, found_are_pairs, no_seam_is_missed, widths_in }
import ./picture { Picture }
import ./piece_starts { PieceStarts }
import ./placed_symbols { PlacedSymbols }
import ./promised_limits { promised_items, promised_symbols }
import ./ranks { PairCount, id_of, pair_of }
import ./symbols { Pair, Piece, Symbol, max_alphabet_size, max_input_size }
import ./tiling {
  Tiling, fusing_the_next, fusing_tiles, fusions_remove_edges, losing_edges,
  one_piece_has_one_start, splitting_tiles,
}
import ./vocabulary { Vocabulary }

// After a fusion or a split at one spot, `ranked` has at least this many pairs in order already.
const ready_ranks = 16

// Why a call was refused. A call that's refused changes nothing.
pub table Refusal | message: Str {
  input_too_long  | "the input has more than max_input_size items"
  out_of_symbols  | "all 2^32 symbols have been used"
  out_of_range    | "the position is outside the input"
  no_neighbor     | "the last symbol has no neighbor to fuse with"
  barrier         | "there's a barrier between the two symbols"
  inside_symbol   | "a barrier can't go inside a fused symbol, so split that first"
  not_fused       | "the symbol is a single item, so it can't be split"
  empty_range     | "the range is empty"
  backward_range  | "the range ends before it starts"
}

Refusal is Shown {
  fn text(self) -> Text { @message }
}

// Every position that a method takes or returns is a position in the original input.
pub type Sequence<T: Key + Copy + Owned> {
  // The number of pieces that there are now.
  pub readonly size: Size,
  grammar: Grammar<T>,
  layout: Layout,
  index: PairIndex,
  placed: PlacedSymbols,
  // Only `split_all` needs this, so it's made when that's first called.
  starts: PieceStarts? = none,
  // The numbers of the input's items.
  original: ProofOnly<List<Int>>,
}
  claim @index.is_valid() and @index.matches(@layout) and @index.tiling.widths == @grammar.widths()
  claim @size == @index.tiling.count_below(@layout.input_size)
  claim @placed.vocabulary_size <= @grammar.size()
  claim every piece in @index.tiling.pieces {
    piece.end - piece.start == 1 or @placed.has(piece.symbol)
  }
  claim every piece in @index.tiling.pieces {
    is_listed(piece.symbol, piece.start, @starts, @grammar)
  }
  claim @grammar.is_word(@original) and spells(@index.tiling, @grammar.words, @original)
  claim every pub method {
    @input() == (old self).input() and @input_size() == (old self).input_size()
  }
  // A symbol keeps its meaning.
  claim every pub method { @grammar.extends(old @grammar) }
  // Only a fusion makes a symbol.
  claim every pub method except [fuse_at, fuse_range, fuse_all] {
    @alphabet_size() == (old self).alphabet_size()
  }
  // A fusion can't get past a barrier by moving it.
  claim every pub method except [add_barrier, remove_barrier] {
    every position: Int { @has_barrier(position) == (old self).has_barrier(position) }
  }

// Returns a sequence that has one piece for each item.
pub fn Sequence.new(input: [T]) -> Sequence<T> fails Refusal {
  claim if input.size > promised_items() { fails :input_too_long } else { succeeds }
  claim if succeeds {
    result.input() == input and result.input_size() == input.size
  }

  claim if succeeds {
    every at: Int { result.is_edge(at) == (0 <= at <= input.size) }
  }

  claim if succeeds {
    every at: Int { not result.has_barrier(at) }
  }

  Sequence<T>.with_vocabulary(Vocabulary<T>.empty(), input)
}

// Returns a sequence that has one piece for each item, and all of a vocabulary's symbols. The items
// that the vocabulary lacks take the next numbers, in the order that they appear.
pub fn Sequence.with_vocabulary(vocabulary: Vocabulary<T>, input: [T]) -> Sequence<T>
    fails Refusal {
  claim if input.size > promised_items() {
    fails :input_too_long
  } else {
    succeeds or ((fails :out_of_symbols) and vocabulary.size() + input.size > promised_symbols())
  }

  claim if succeeds {
    result.input() == input
      and result.input_size() == input.size
      and (every at: Int { result.is_edge(at) == (0 <= at <= input.size) })
      and every at: Int { not result.has_barrier(at) }
  }

  // Each of the vocabulary's symbols keeps its number and its meaning, and the others are items'.
  claim if succeeds {
    vocabulary.listed().is_prefix_of(result.listed())
      and every meaning in result.listed()[vocabulary.size()..] { meaning is :item(_) }
  }

  if input.size > max_input_size { fail :input_too_long }

  (items, numbers) = number_items(input)
  (grammar, symbols) = vocabulary.grammar.with_items(items) else fail :out_of_symbols
  original: ProofOnly<List<Int>> =
    proof_only(numbers.map(number => grammar.word_of(symbols[number])[0]))
  layout = Layout.new(input.size)
  index = PairIndex.new(numbers, symbols, proof_only(grammar.widths()))
  prove every end in 0..input.size + 1 { index.tiling.count_below(end) == end }
  placed = PlacedSymbols.new(vocabulary.size())
  Sequence { size: input.size, grammar, layout, index, placed, original }
}

pub fn Sequence.input_size(self) -> Size { @layout.input_size }

// Returns the piece that covers a position, or none if that's outside the input. A piece's
// neighbors are at `piece.start - 1` and `piece.end`.
pub fn Sequence.piece_at(self, position: Int) -> Piece? {
  claim (result is not none) == (0 <= position < @input_size())
  claim if result is some(piece) { piece.start <= position < piece.end and @has_range_of(piece) }
  claim result == @covering(position)

  if not 0 <= position < @input_size() { return none }

  @index.prefetch(position)
  @piece_from(@start_of(position), @end_of(position))
}

// Returns all the pieces, from left to right.
pub fn Sequence.pieces(self) -> List<Piece> {
  // The ranges cover the input exactly and in order.
  claim covers_up_to(result, @input_size()) and result.size == @size
  claim every piece in result { @has_range_of(piece) and @covering(piece.start) == piece }

  // Each piece's symbol stands for the items in its range.
  claim every piece in result { @items_of(piece.symbol) == @input()[piece.start..piece.end] }

  // Nothing has fused across a barrier.
  claim every piece in result {
    every inside in piece.start + 1..piece.end { not @has_barrier(inside) }
  }

  var pieces = List<Piece>(), position: Size = 0
  pieces.reserve_exact(@size)
  while position < @input_size() {
    // The pieces so far cover the input up to here.
    invariant @is_edge(position) and covers_up_to(pieces, position)
    invariant pieces.size == @index.tiling.count_below(position)
    invariant every piece in pieces { @covering(piece.start) == piece and @has_range_of(piece) }
    decreases @input_size() - position

    piece = @piece_from(position, @end_of(position))
    proof one_piece_has_one_start(@index.tiling, piece, piece.end)
    pieces.push(piece)
    position = piece.end
  }

  prove every piece in pieces { @items_of(piece.symbol) == @input()[piece.start..piece.end] } by {
    pieces_stand_for_their_items(self, piece)
  }

  pieces
}

// Returns the number of symbols that have a meaning, whether or not any piece has them.
pub fn Sequence.alphabet_size(self) -> Size { @grammar.size() }

// Returns all the symbols that have a meaning now. Later edits don't change it.
pub fn Sequence.vocabulary(self) -> Vocabulary<T> {
  claim result.listed() == @listed()
  claim every symbol: Symbol { result.items_of(symbol) == @items_of(symbol) }

  vocabulary = Vocabulary<T>.of(@grammar)
  prove every symbol: Symbol { vocabulary.items_of(symbol) == @items_of(symbol) } by {
    if Int(symbol) < @alphabet_size() {
      meanings_decide_items(@grammar, vocabulary.grammar, symbol)
    }
  }

  vocabulary
}

// Returns an item's symbol, or none if neither the input nor its vocabulary had that item.
pub fn Sequence.symbol_of(self, item: T) -> Symbol? {
  claim if @input().has(item) { result is not none }
  claim every symbol: Symbol {
    (result == symbol) == (@listed().get(Int(symbol)) == :item(item))
  }

  claim if result is some(symbol) {
    Int(symbol) < @alphabet_size() and @items_of(symbol) == [item]
  }

  @grammar.symbol_of(item)
}

// Returns the item that a symbol stands for, or the pair that was fused into it.
pub fn Sequence.meaning(self, symbol: Symbol) -> Meaning<T> {
  require Int(symbol) < @alphabet_size()
  claim result == @listed()[Int(symbol)]
  claim match result {
    :item(item) => @items_of(symbol) == [item]
    :fused(pair) => @items_of(symbol) == @items_of(pair.left) + @items_of(pair.right)
  }

  @grammar.meaning(symbol)
}

// Returns all the items that a symbol stands for.
pub fn Sequence.expand(self, symbol: Symbol) -> List<T> {
  require Int(symbol) < @alphabet_size()
  claim result == @items_of(symbol)

  @grammar.expand(symbol)
}

// Returns the items that some symbols stand for, in order, just as its vocabulary would now.
pub fn Sequence.decode(self, symbols: [Symbol], limit: Int = max_input_size) -> List<T>
    fails DecodeRefusal {
  require limit >= 0
  spec items = symbols.flat_map(symbol => @items_of(symbol))
  claim if symbols.find_where(symbol => Int(symbol) >= @alphabet_size()) is some(first) {
    fails :unknown_symbol(place) and place == first
  } else if items.size > limit or items.size > promised_items() {
    fails :too_long
  } else {
    succeeds and result == items
  }

  // It never gives more items than the limit, and a refusal builds none.
  claim if succeeds { result.size <= limit }
  claim if fails {
    Grammar.expand_all never called and Grammar.next_item never called
  }

  @grammar.decode(symbols, limit)
}

// Returns how often a pair occurs, counted from left to right without overlaps.
pub fn Sequence.count(self, pair: Pair) -> Size {
  claim result == @search(pair).size

  // Two neighbors that could be fused are never overlooked.
  claim every at: Int {
    if @covering(at) is some(left)
        and @covering(left.end) is some(right)
        and not @has_barrier(left.end)
        and pair == Pair { left: left.symbol, right: right.symbol } {
      result > 0
    }
  }

  proof searching_finds_the_seams(self, pair)
  prove every piece in @index.tiling.pieces {
    @covering(piece.end - 1) == piece and @is_edge(piece.end)
  } by {
    pieces_have_ranges(self, piece)
  }

  @index.count(pair)
}

// Returns the pair that occurs most often, or none if there are no pairs. A tie goes to the lower
// left symbol, and then to the lower right one.
pub fn Sequence.commonest(self) -> PairCount? {
  claim @are_commonest(if result is some(top) { [top] } else { [] }, 1)

  // No pair occurs more often.
  claim every pair: Pair { @search(pair).size <= (result?.count else 0) }

  proof every_search_finds_the_seams(self)
  @index.commonest()
}

// Returns the commonest pairs in order, and at most `limit` of them.
pub fn Sequence.ranked(self, limit: Size) -> List<PairCount> {
  claim @are_commonest(result, limit)

  proof every_search_finds_the_seams(self)
  @index.ranked(limit)
}

// Returns where each occurrence that `count` counts starts, from left to right.
pub fn Sequence.occurrences(self, pair: Pair) -> List<Size> {
  claim result == @search(pair)

  // No occurrence has a barrier in its middle, or shares an item with the next.
  claim every start in result { not @has_barrier(start + @items_of(pair.left).size) }
  claim every i in 1..result.size {
    result[i - 1] + @items_of(pair.left).size + @items_of(pair.right).size <= result[i]
  }

  spec (left, right) = (@index.tiling.width(pair.left), @index.tiling.width(pair.right))
  seams = @index.seams(pair)
  var starts = List<Size>(), taken_until = 0
  for at, seam in seams {
    invariant are_starts_of(starts, without_overlaps(seams[..at], left + right), left)
    invariant taken_until == if starts.last() is some(last) { last + left + right } else { 0 }

    start = seam - @grammar.width(pair.left)
    if start < taken_until { continue }

    starts.push(start)
    taken_until = seam + @grammar.width(pair.right)
  }

  proof searching_finds_the_seams(self, pair)
  starts
}

// Fuses the piece that covers a position with the next one, and returns the new piece.
pub fn Sequence.fuse_at(edit self, position: Int) -> ignorable Piece fails Refusal {
  claim if fails { identical(self, old self) }
  claim if fails :out_of_symbols { @alphabet_size() == promised_symbols() }
  claim match (old self).covering(position) {
    none => fails :out_of_range
    some(piece) if piece.end == @input_size() => fails :no_neighbor
    some(piece) if @has_barrier(piece.end) => fails :barrier
    some(_) => (succeeds or fails :out_of_symbols)
  }

  // The two pieces become one, whose symbol means their pair, and no other piece changes.
  claim if succeeds {
    (old self).piece_at(position) is some(left)
      and (old self).covering(left.end) is some(right)
      and result.start == left.start
      and @has_range_of(result)
      and @meaning(result.symbol) == :fused(Pair { left: left.symbol, right: right.symbol })
      and (every at: Int {
        @covering(at) == if left.start <= at < right.end { result } else { (old self).covering(at) }
      })
      and every at: Int { @is_edge(at) == (at != left.end and (old self).is_edge(at)) }
  }

  // A new symbol takes the next number.
  claim if succeeds { @has_only_made(result.symbol, old self) }

  // `fuse_range` is proved from this, which says the same of the whole picture.
  claim if succeeds { @picture() == (old self).picture().after_fusion(position) }

  if not 0 <= position < @input_size() { fail :out_of_range }

  // The layout is read first, since it's the likeliest to be in the cache.
  @index.prefetch(position)
  start = @start_of(position)
  seam = @end_of(position)
  if seam == @input_size() { fail :no_neighbor }
  if @has_barrier(seam) { fail :barrier }

  end = @end_of(seam)
  for boundary in [start, seam, end] { @index.prefetch_tally(boundary) }

  pair = Pair { left: @index.symbol(start, seam), right: @index.symbol(seam, end) }
  prove @index.tiling.pair_at(seam) == pair and @covering(seam - 1) == @covering(position)
  @grammar.prefetch(pair)
  earlier_symbols = @alphabet_size()
  symbol = @symbol_for(pair) else fail :out_of_symbols

  fused = Piece { symbol, start, end }
  @placed.add(symbol)
  @fuse(fused, seam, is_only_piece: Int(symbol) >= earlier_symbols)
  @index.settle(ready_ranks)
  fused
}

// Makes one piece of the input from `start` up to, but not including, `end`, and returns it. It
// splits the pieces that either end falls inside, and then fuses the range's pieces from the left.
pub fn Sequence.fuse_range(edit self, start: Int, end: Int) -> ignorable Piece fails Refusal {
  claim if fails { identical(self, old self) }
  claim if start == end {
    fails :empty_range
  } else if start > end {
    fails :backward_range
  } else if start < 0 or end > @input_size() {
    fails :out_of_range
  } else if any inside in start + 1..end { (old self).has_barrier(inside) } {
    fails :barrier
  } else {
    succeeds
      or ((fails :out_of_symbols) and @alphabet_size() + (end - start - 1) > promised_symbols())
  }

  // The piece covers exactly the range, and stands for its items.
  claim if succeeds {
    result.start == start
      and result.end == end
      and @covering(start) == result
      and @items_of(result.symbol) == @input()[start..end]
  }

  // No piece changes unless it overlaps the range.
  claim @has_only_changed(start, end, old self)

  // It leaves what those splits and fusions would, one at a time.
  claim if succeeds { @picture() == (old self).after_fusing_range(start, end) }

  if start == end { fail :empty_range }
  if start > end { fail :backward_range }
  if start < 0 or end > @input_size() { fail :out_of_range }
  if @layout.has_barrier_between(start, end) { fail :barrier }
  if @alphabet_size() + (end - start - 1) <= max_alphabet_size {
    return @split_and_fuse(start, end)
  }

  // The symbols could run out partway, and a refusal mustn't leave anything changed. It takes over
  // 2^31 symbols to get here.
  var trial = self
  piece = trial.split_and_fuse(start, end)
  self = trial
  piece
}

// Fuses every occurrence of a pair, from left to right. Returns the fused symbol, or none if the
// pair doesn't occur.
pub fn Sequence.fuse_all(edit self, pair: Pair) -> ignorable Symbol? fails Refusal {
  spec found = (old self).search(pair)
  claim if fails {
    (fails :out_of_symbols)
      and identical(self, old self)
      and (old self).alphabet_size() == promised_symbols()
  }

  claim if succeeds { (result is none) == found.is_empty() }
  claim if found.is_empty() { identical(self, old self) }

  // Each occurrence has become a piece, and no other piece has changed.
  claim if succeeds and result is some(symbol) {
    @meaning(symbol) == :fused(pair)
      and (every start in found {
        @covering(start) is some(piece) and piece.start == start and piece.symbol == symbol
      })
      and every at: Int {
        @covering(at) == (old self).covering(at)
          or (@covering(at) is some(piece) and found.has(piece.start))
      }
  }

  // If the pair has a symbol, that's just the step that `apply_rules` takes for it.
  claim every known: Symbol {
    if (old self).listed().get(Int(known)) == :fused(pair) {
      succeeds
        and @listed() == (old self).listed()
        and @coverings() == fused_at(found, known, (old self).coverings())
    }
  }

  // A new symbol takes the next number.
  claim if succeeds and result is some(symbol) { @has_only_made(symbol, old self) }

  proof searching_finds_the_seams(self, pair)
  id = @index.id(pair) else return none
  earlier_symbols = @alphabet_size()
  symbol = @symbol_for(pair) else fail :out_of_symbols

  spec before = self
  @fuse_everywhere(id, pair, symbol, is_just_made: Int(symbol) >= earlier_symbols)
  proof fusing_everywhere(before, self, pair, symbol)
  prove every seam in (old self).index.found(pair) {
    found.has(seam - before.index.tiling.width(pair.left))
  }

  if @index.settle() { @prepare_leaders() }
  symbol
}

// Fuses all that it has symbols for, as if it went through the fused symbols from the lowest to the
// highest, and fused each one's pair everywhere. Returns the number of fusions, counting each spot.
pub fn Sequence.apply_rules(edit self) -> ignorable Size {
  claim @coverings() == (old self).after_rules(@alphabet_size()) and result == old @size - @size

  // Nothing has been split, and no rule's pair is left.
  claim every at: Int {
    if @is_edge(at) { (old self).is_edge(at) }
  }

  claim every symbol: Symbol {
    if @grammar.parts_of(symbol) is some(pair) { @search(pair).is_empty() }
  }

  earlier_size = @size

  // A fusion only makes pairs that have its own symbol, and their rules come after its own. So no
  // rule is added once its turn has passed.
  var agenda = Agenda.new(), turns = 0
  @index.forget_ranks()
  agenda.add(@index.pairs(), @grammar)
  spec var done = 0
  loop {
    invariant @has_the_rest_of(old self)
    invariant 0 <= done <= @alphabet_size() and @coverings() == (old self).after_rules(done)
    invariant @has_rules_left(done, agenda)
    invariant every at: Int {
      if @is_edge(at) { (old self).is_edge(at) }
    }

    symbol = agenda.pop() else break
    spec before = self
    @apply_rule(symbol, edit agenda)
    proof taking_a_turn(old self, before, self, done, symbol)
    spec done = max(done, Int(symbol) + 1)
    turns += 1
    if turns % prepared_rules == 0 and agenda.size() >= long_agenda {
      @prepare_rules(agenda.lowest(prepared_rules))
    }
  }

  @index.settle()
  proof skipping_rules(old self, self, done, @alphabet_size())
  prove every symbol: Symbol {
    if @grammar.parts_of(symbol) is some(pair) { @search(pair).is_empty() }
  } by {
    if @grammar.parts_of(symbol) is some(pair) { idle_rules_find_nothing(self, symbol, pair) }
  }

  earlier_size - @size
}

// Splits the piece that covers a position into the two that were fused to make it, and returns
// them.
pub fn Sequence.split_at(edit self, position: Int) -> ignorable (Piece, Piece) fails Refusal {
  claim if fails { identical(self, old self) }

  // It only refuses a single item.
  claim match (old self).covering(position) {
    none => fails :out_of_range
    some(piece) if (old self).listed().get(Int(piece.symbol)) is some(:fused(_)) => succeeds
    some(_) => fails :not_fused
  }

  // The piece becomes the two that made it, each over its own items, and no other piece changes.
  claim if succeeds {
    (left, right) = result
    (old self).piece_at(position) is some(whole)
      and @meaning(whole.symbol) == :fused(Pair { left: left.symbol, right: right.symbol })
      and left.start == whole.start
      and left.end == right.start
      and right.end == whole.end
      and @items_of(left.symbol) == @input()[left.start..left.end]
      and @items_of(right.symbol) == @input()[right.start..right.end]
      and every at: Int {
        @covering(at)
          == if left.start <= at < left.end {
            left
          } else if right.start <= at < right.end {
            right
          } else {
            (old self).covering(at)
          }
      }
  }

  // `fuse_range` is proved from this, which says the same of the whole picture.
  claim if succeeds { @picture() == (old self).picture().after_split(position) }

  if not 0 <= position < @input_size() { fail :out_of_range }

  // The layout can tell that a piece is a single item, and is the likeliest to be in the cache.
  @index.prefetch(position)
  start = @start_of(position)
  end = @end_of(position)
  if end - start == 1 { fail :not_fused }
  for boundary in [start, end] { @index.prefetch_tally(boundary) }

  whole = @piece_from(start, end)
  parts = @grammar.parts(whole.symbol) else panic("a piece of several items is fused")

  halves = @split(whole, parts)
  @index.settle(ready_ranks)
  proof pieces_stand_for_their_items(self, halves.0)
  proof pieces_stand_for_their_items(self, halves.1)
  halves
}

// Splits every piece that has this symbol into its two parts, and returns how many it split. Where
// the symbol has become part of a larger one, it stays fused.
pub fn Sequence.split_all(edit self, symbol: Symbol) -> ignorable Size {
  // Each piece that it splits becomes the two that made it, and no other piece changes.
  claim @has_only_split(symbol, old self) and @size == old @size + result

  // It misses none.
  claim every at: Int {
    @covering(at)?.symbol != symbol or @items_of(symbol).size == 1
  }

  if Int(symbol) >= @alphabet_size() { return 0 }
  parts = @grammar.parts(symbol) else return 0

  // The lists are out of the sequence for as long as they lack this symbol's pieces.
  var listed = @starts.take() else @list_pieces(), split_count: Size = 0
  starts = listed.remove_all(symbol)
  proof fusions_join_their_items(@grammar, symbol, parts)
  for at, start in starts {
    invariant identical(@grammar, old @grammar) and @original == old @original and @starts is none
    invariant @has_only_split(symbol, old self)
      and @has_barriers_of(old self)
      and @size == old @size + split_count
    invariant every piece in @index.tiling.pieces {
      if piece.symbol == symbol {
        any later in at..starts.size { starts[later] == piece.start }
      } else {
        is_listed(piece.symbol, piece.start, listed, @grammar)
      }
    }

    if starts.get(at + 8) is some(later) { @prefetch(later) }
    whole = @piece_at(start) else panic("a piece starts inside the input")
    if whole.symbol != symbol { continue }

    (left, right) = @split(whole, parts)
    if left.end - left.start > 1 { listed.add(left.symbol, left.start) }
    if right.end - right.start > 1 { listed.add(right.symbol, right.start) }
    @index.tidy()
    split_count += 1
  }

  if listed.size <= @most_starts() { @starts = listed }
  @index.settle()
  split_count
}

// Returns true if there's a barrier just before this position.
pub fn Sequence.has_barrier(self, position: Int) -> Bool { @layout.has_barrier(position) }

// Puts a barrier just before a position, unless there's one already. The two pieces beside it are
// no longer a pair. It may be at either end of the input, where it has no effect.
pub fn Sequence.add_barrier(edit self, position: Int) fails Refusal {
  claim succeeds == (old self).is_edge(position)
  claim if fails {
    if 0 <= position <= @input_size() { fails :inside_symbol } else { fails :out_of_range }
  }

  claim every at: Int { @covering(at) == (old self).covering(at) }
  claim if fails { identical(self, old self) }
  claim if succeeds {
    every at: Int {
      @has_barrier(at) == (at == position or (old self).has_barrier(at))
    }
  }

  if not 0 <= position <= @input_size() { fail :out_of_range }
  if not @layout.is_edge(position) { fail :inside_symbol }

  width = if @index.has_twins_at(position) { @end_of(position) - position } else { 0 }
  @index.unlink(position, width)
  @layout.add_barrier(position)
  @index.settle()
}

// Removes the barrier just before a position, and returns false if there wasn't one.
pub fn Sequence.remove_barrier(edit self, position: Int) -> ignorable Bool {
  claim result == (old self).has_barrier(position)
  claim every at: Int { @covering(at) == (old self).covering(at) }
  claim every at: Int {
    @has_barrier(at) == (at != position and (old self).has_barrier(at))
  }

  if not @has_barrier(position) { return false }

  neighbors = (@piece_at(position - 1), @piece_at(position))
  @layout.remove_barrier(position)
  if neighbors is (some(left), some(right)) {
    @index.link(position, Pair { left: left.symbol, right: right.symbol }, right.end - right.start)
  }

  @index.settle()
  true
}
