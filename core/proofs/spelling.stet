// Shows that a spelling gives back the items that were packed into it.
part of grammar

// The number that has these digits, of `bits` bits each, with the lowest first.
spec fn packed(digits: [Int], bits: Int) -> Int {
  if digits.is_empty() or bits < 0 { 0 } else { digits[0] + (packed(digits[1..], bits) << bits) }
}

spec fn are_digits(digits: [Int], bits: Int) -> Bool {
  1 <= bits <= 32 and every digit in digits { 0 <= digit < 1 << bits }
}

proof fn packed_join(low: [Int], high: [Int], bits: Int) {
  require bits >= 1
  claim packed(low + high, bits) == packed(low, bits) + (packed(high, bits) << (low.size * bits))

  if not low.is_empty() {
    packed_join(low[1..], high, bits)
    shift_of_sum((low.size - 1) * bits, bits)
  }
}

proof fn packed_front(digits: [Int], bits: Int) {
  require are_digits(digits, bits), not digits.is_empty()
  claim packed(digits, bits) >= 0
  claim packed(digits, bits) % (1 << bits) == digits[0]
  claim packed(digits, bits) / (1 << bits) == packed(digits[1..], bits)
}
