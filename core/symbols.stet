// Positions, symbols and pairs are numbered in 32 bits, which halves the memory that they need.
pub const max_input_size = (1 << 31) - 1
pub const max_alphabet_size = 1 << 32

// A symbol stands for one item of the input, or for a fused pair of symbols. A sequence numbers its
// symbols from 0: first those of any vocabulary that it's started from, then the input's other
// items as they appear, and then each new pair as it's first fused.
pub type Symbol = distinct u32

// Two neighboring symbols.
pub data Pair { left: Symbol, right: Symbol }

// A symbol in its place. It covers the input from `start` up to, but not including, `end`.
pub data Piece { symbol: Symbol, start: Size, end: Size }

internal fn Pair.is_twins(self) -> Bool { @left == @right }

// Returns the number of whichever symbol was made later.
internal fn Pair.newer(self) -> Int { Int(max(@left, @right)) }

// Returns both symbols as one number.
internal fn Pair.bits(self) -> u64 { u64(@left) | (u64(@right) << 32) }

internal spec fn Pair.has(self, symbol: Symbol) -> Bool { @left == symbol or @right == symbol }
