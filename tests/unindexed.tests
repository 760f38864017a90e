// A sequence that keeps no index, and scans its pieces to answer each question. Unlike the model,
// it numbers its symbols, and is quick enough for inputs of thousands of items.
import pairseq { Meaning, Pair, PairCount, Piece, Symbol }

pub data Unindexed {
  pieces: List<Piece>,
  // Each symbol's pair, or none for an item's.
  parts: List<Pair?>,
  rules: Map<Pair, Symbol>,
  barriers: List<Bool>,
}

// `known` lists the symbols that it starts with.
pub fn Unindexed.new<T: Key + Copy + Owned>(known: [Meaning<T>], input: [T]) -> Unindexed {
  var meanings = Map.of(known, meaning => (meaning, ())), pieces = List<Piece>()
  for start, item in input {
    symbol = Symbol(meanings.position_or_insert(:item(item), ()))
    pieces.push(Piece { symbol, start, end: start + 1 })
  }

  var parts = List<Pair?>(), rules = Map<Pair, Symbol>()
  for meaning, _ in meanings {
    if meaning is :fused(pair) { rules[pair] = Symbol(parts.size) }
    parts.push(if meaning is :fused(pair) { pair } else { none })
  }

  Unindexed { pieces, parts, rules, barriers: List.filled(input.size + 1, false) }
}

// Returns the pair that a piece makes with the next one.
fn Unindexed.pair_from(self, index: Size) -> Pair? {
  right = try @pieces.get(index + 1)
  if @barriers[right.start] { return none }

  Pair { left: @pieces[index].symbol, right: right.symbol }
}

// Returns where each pair's occurrences start, from left to right without overlaps.
pub fn Unindexed.occurrences(self) -> Map<Pair, List<Size>> {
  var found = Map<Pair, List<Size>>()
  for index, piece in @pieces {
    pair = @pair_from(index) else continue
    edit starts = found.get_or_insert(pair, [])
    if index == 0 or starts.last() != @pieces[index - 1].start { starts.push(piece.start) }
  }

  found
}

pub fn Unindexed.ranked(self) -> List<PairCount> {
  @occurrences()
    .map((pair, starts) => PairCount { pair, count: starts.size })
    .sorted_by(each => (-each.count, Int(each.pair.left), Int(each.pair.right)))
}

fn Unindexed.index_at(self, position: Size) -> Size {
  @pieces.partition_point(piece => piece.end <= position)
}

// Returns the piece that a piece and the next one fuse into.
fn Unindexed.fused(edit self, index: Size, pair: Pair) -> Piece {
  symbol = @rules.get_or_insert(pair, Symbol(@parts.size))
  if Int(symbol) == @parts.size { @parts.push(pair) }
  Piece { symbol, start: @pieces[index].start, end: @pieces[index + 1].end }
}

fn Unindexed.width(self, symbol: Symbol) -> Size {
  pair = @parts[Int(symbol)] else return 1
  @width(pair.left) + @width(pair.right)
}

// An edit that isn't allowed does nothing.
pub fn Unindexed.fuse_at(edit self, position: Size) {
  index = @index_at(position)
  pair = @pair_from(index) else return
  fused = @fused(index, pair)
  @pieces.replace_range(index, index + 2, [fused])
}

pub fn Unindexed.fuse_all(edit self, pair: Pair) {
  var pieces = List<Piece>(), index: Size = 0
  while index < @pieces.size {
    is_occurrence = @pair_from(index) == pair
    pieces.push(if is_occurrence { @fused(index, pair) } else { @pieces[index] })
    index += if is_occurrence { 2 } else { 1 }
  }

  @pieces = pieces
}

// Returns the number of fusions.
pub fn Unindexed.apply_rules(edit self) -> Int {
  size = @pieces.size
  for each in copy @parts {
    if each is some(pair) { @fuse_all(pair) }
  }

  size - @pieces.size
}

pub fn Unindexed.split_at(edit self, position: Size) {
  index = @index_at(position)
  whole = @pieces[index]
  pair = @parts[Int(whole.symbol)] else return
  seam = whole.start + @width(pair.left)
  left = Piece { symbol: pair.left, start: whole.start, end: seam }
  right = Piece { symbol: pair.right, start: seam, end: whole.end }
  @pieces.replace_range(index, index + 1, [left, right])
}

pub fn Unindexed.split_all(edit self, symbol: Symbol) {
  for piece in @pieces.filter(piece => piece.symbol == symbol) { @split_at(piece.start) }
}

// Returns the piece, or none if it isn't allowed.
pub fn Unindexed.fuse_range(edit self, start: Size, end: Size) -> Piece? {
  if end >= @barriers.size or @barriers[start + 1..end].has(true) { return none }

  while @pieces[@index_at(end - 1)].end > end { @split_at(end) }
  while @pieces[@index_at(start)].start < start { @split_at(start) }
  for _ in @index_at(start)..@index_at(end - 1) { @fuse_at(start) }

  @pieces[@index_at(start)]
}

pub fn Unindexed.add_barrier(edit self, position: Size) {
  if @pieces[@index_at(position)].start == position { @barriers[position] = true }
}

pub fn Unindexed.remove_barrier(edit self, position: Size) { @barriers[position] = false }
