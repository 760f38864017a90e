// Treats a word as a set of the numbers from 0 to 63.

pub type Bit = Int where 0 <= it < 64

internal inline fn is_set(word: u64, bit: Bit) -> Bool {
  claim result == has_bit(word, bit)

  ((word >> bit) & 1) == 1
}

internal inline fn with_bit(word: u64, bit: Bit) -> u64 {
  claim result != 0
  claim every k in 0..64 { has_bit(result, k) == (k == bit or has_bit(word, k)) }

  word | (u64(1) << bit)
}

internal inline fn without_bit(word: u64, bit: Bit) -> u64 {
  claim if word == 0 { result == 0 }
  claim every k in 0..64 { has_bit(result, k) == (k != bit and has_bit(word, k)) }

  word & ~(u64(1) << bit)
}

internal inline fn bits_above(word: u64, bit: Bit) -> u64 {
  claim every k in 0..64 { has_bit(result, k) == (k > bit and has_bit(word, k)) }

  word & (~u64(1) <<% bit)
}

internal inline fn bits_below(word: u64, bit: Bit) -> u64 {
  claim every k in 0..64 { has_bit(result, k) == (k < bit and has_bit(word, k)) }

  word & ((u64(1) << bit) - 1)
}

internal inline fn lowest_bit(word: u64) -> Bit {
  require word != 0
  claim has_bit(word, result)
  claim every k in 0..64 {
    if has_bit(word, k) { result <= k }
  }

  word.trailing_zeros()
}

internal inline fn highest_bit(word: u64) -> Bit {
  require word != 0
  claim has_bit(word, result)
  claim every k in 0..64 {
    if has_bit(word, k) { result >= k }
  }

  63 - word.leading_zeros()
}
