// A sequence that keeps no index. Unlike those in tests/, it edits a spot without moving the rest.
import pairseq { Pair, Piece, Symbol }

pub data Plain {
  // Each piece is kept at its start.
  starting: List<Piece?>,
  barriers: List<Bool>,
  item_count: Size,
  rules: Map<Pair, ()> = Map(),
  widths: List<Size>,
}

pub fn Plain.new(input: [Int]) -> Plain {
  var items = Map<Int, ()>(), starting = List<Piece?>()
  for start, item in input {
    symbol = Symbol(items.position_or_insert(item, ()))
    starting.push(Piece { symbol, start, end: start + 1 })
  }

  Plain {
    starting,
    barriers: List.filled(input.size + 1, false),
    item_count: items.size,
    widths: List.filled(items.size, 1),
  }
}

pub fn Plain.piece_at(self, position: Size) -> Piece {
  for start in reverse 0..=position {
    if @starting[start] is some(piece) { return piece }
  }

  panic("a piece starts at 0")
}

// Returns the piece that this one may fuse with.
fn Plain.neighbor(self, piece: Piece) -> Piece? {
  if piece.end == @starting.size or @barriers[piece.end] { none } else { @starting[piece.end] }
}

// Each edit returns false if it isn't allowed.
pub fn Plain.fuse_at(edit self, position: Size) -> ignorable Bool {
  left = @piece_at(position)
  right = @neighbor(left) else return false
  pair = Pair { left: left.symbol, right: right.symbol }
  symbol = Symbol(@item_count + @rules.position_or_insert(pair, ()))
  @widths.grow_to(Int(symbol) + 1, right.end - left.start)
  @starting[left.start] = Piece { symbol, start: left.start, end: right.end }
  @starting[right.start] = none
  true
}

pub fn Plain.split_at(edit self, position: Size) -> ignorable Bool {
  Piece { symbol, start, end } = @piece_at(position)
  if Int(symbol) < @item_count { return false }

  pair = @rules.key_at(Int(symbol) - @item_count)
  seam = start + @widths[Int(pair.left)]
  @starting[start] = Piece { symbol: pair.left, start, end: seam }
  @starting[seam] = Piece { symbol: pair.right, start: seam, end }
  true
}

pub fn Plain.fuse_range(edit self, start: Size, end: Size) -> Bool {
  if end > @starting.size or @barriers[start + 1..end].has(true) { return false }

  while @piece_at(start).start < start { @split_at(start) }
  while @piece_at(end - 1).end > end { @split_at(end) }
  while @piece_at(start).end < end { @fuse_at(start) }

  true
}

pub fn Plain.add_barrier(edit self, position: Size) -> Bool {
  if @starting[position] is none { return false }

  @barriers[position] = true
  true
}

pub fn Plain.fuse_all(edit self, pair: Pair) {
  var start: Size = 0
  while start < @starting.size {
    piece = @piece_at(start)
    if piece.symbol == pair.left and @neighbor(piece)?.symbol == pair.right { @fuse_at(start) }
    start = @piece_at(start).end
  }
}

// Returns how many pieces it split.
pub fn Plain.split_all(edit self, symbol: Symbol) -> Size {
  var count: Size = 0
  for piece in @pieces() {
    if piece.symbol == symbol and @split_at(piece.start) { count += 1 }
  }

  count
}

pub fn Plain.pieces(self) -> List<Piece> { @starting.filter_map(piece => piece) }

// Returns where each pair's occurrences start, from left to right without overlaps.
pub fn Plain.occurrences(self) -> Map<Pair, List<Size>> {
  var found = Map<Pair, List<Size>>(), previous_start: Size = 0
  for piece in @pieces() {
    if @neighbor(piece) is some(right) {
      edit starts = found.get_or_insert(Pair { left: piece.symbol, right: right.symbol }, [])
      if starts.last() != previous_start { starts.push(piece.start) }
    }

    previous_start = piece.start
  }

  found
}
