// The limits that README.md promises, for claims to use. They're written out here, and not taken
// from `max_input_size` or `max_alphabet_size`, which the code uses. If the claims used those too,
// a slip in one would change both the code and its claims, and they'd still be proved.

// The most items that an input may have, a symbol may stand for, or `decode` may return.
internal spec fn promised_items() -> Int { (1 << 31) - 1 }

// The most symbols that a sequence or a vocabulary may have.
internal spec fn promised_symbols() -> Int { 1 << 32 }
