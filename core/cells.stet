// Has a cell for each boundary of the input, which holds the id of the pair that meets there.
//
// A boundary with no pair is a wall: either end of the input, a barrier, or the inside of a piece.
// If a piece starts at a wall, the cell holds its symbol. Otherwise its symbol is the pair's right.
import bitset { BitSet }
import ./symbols { Symbol }

// Walls have this bit, and ids don't.
pub const wall: u32 = 1 << 31

pub type Cells {
  pub values: List<u32>,
  // A wall has no room for its symbol's top bit. These are the walls where that's set.
  high_symbols: BitSet = BitSet.new(),
}

pub fn Cells.new(take values: List<u32>) -> Cells { Cells { values } }

// Returns the id of the pair at a boundary, or none at a wall.
pub fn Cells.id(self, boundary: Size) -> u32? {
  value = @values[boundary]
  if value < wall { value } else { none }
}

// Returns the symbol of the piece that starts at a wall.
pub fn Cells.symbol_after_wall(self, start: Size) -> Symbol {
  low = @values[start] - wall
  Symbol(if @high_symbols.has(start) { low + wall } else { low })
}

pub inline fn Cells.set_wall(edit self, start: Size, symbol: Symbol) {
  @values[start] = wall | u32(symbol)
  if u32(symbol) >= wall { @high_symbols.add(start) } else { @high_symbols.remove(start) }
}
