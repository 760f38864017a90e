// What the hashes of pairs and ids have in common.

// This is 2^64 divided by the golden ratio. Multiplying by it spreads nearby numbers evenly over
// the product's high bits. test/crafted_inputs.stet has a copy, which has to change with it.
pub const hash_multiplier: u64 = 0x9e37_79b9_7f4a_7c15
