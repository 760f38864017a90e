// Has a cell for each boundary of the input, which holds the id of the pair that meets there.
//
// A boundary with no pair is a wall: either end of the input, a barrier, or the inside of a piece.
// A fused piece's symbol is in the wall just after its start. A single item's is in the wall at its
// start, or if there's a pair there, is that pair's right.
import bitset { BitSet }
import ./symbols { Symbol }

// Walls have this bit, and ids don't.
pub const wall: u32 = 1 << 31

pub type Cells {
  pub values: List<u32>,
  // A wall has no room for its symbol's top bit. These are the walls where that's set.
  high_symbols: BitSet = BitSet.new(),
}

internal fn Cells.new(take values: List<u32>) -> Cells {
  claim result.values == values and result.has_only_low_symbols()

  Cells { values }
}

// Returns the id of the pair at a boundary, or none at a wall.
internal fn Cells.id(self, boundary: Size) -> u32? {
  value = @values[boundary]
  if value < wall { value } else { none }
}

// Returns the symbol that a wall holds.
internal fn Cells.symbol(self, boundary: Size) -> Symbol {
  claim Int(result) == @label_at(boundary)

  low = @values[boundary] - wall
  Symbol(if @high_symbols.has(boundary) { low + wall } else { low })
}

internal inline fn Cells.set_wall(edit self, boundary: Size, symbol: Symbol) {
  claim @values.size == old @values.size
    and @values[boundary] >= wall
    and @label_at(boundary) == Int(symbol)
  claim every at, value in @values {
    at == boundary or (value == (old @values)[at] and @label_at(at) == (old self).label_at(at))
  }

  claim if u32(symbol) < wall and (old self).has_only_low_symbols() { @has_only_low_symbols() }

  @values[boundary] = wall | u32(symbol)
  if u32(symbol) >= wall { @high_symbols.add(boundary) } else { @high_symbols.remove(boundary) }
}

internal spec fn is_seam(cells: [u32], boundary: Int) -> Bool {
  0 <= boundary < cells.size and cells[boundary] < wall
}

// The number of the symbol that a wall holds.
internal spec fn Cells.label_at(self, boundary: Int) -> Int {
  if not 0 <= boundary < @values.size { return 0 }
  @values[boundary] - if @high_symbols.has(boundary) { 0 } else { Int(wall) }
}

internal spec fn Cells.has_only_low_symbols(self) -> Bool {
  every at: Int { not @high_symbols.has(at) }
}
