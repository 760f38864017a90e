// A sequence that indexes every adjacent pair of symbols, so that all occurrences of one pair can
// be fused without scanning, while original positions stay addressable.

// core/sequence.stet has its calls, and core/vocabulary.stet has those of its vocabulary.

pub module

// A `proved require` on a `pub` function would have every program that imports this package prove
// the whole index again at each release. So all that has one is `internal` to core/, and `Sequence`
// and `Vocabulary` are there too, to be able to call it.
import ./core/grammar
import ./core/ranks
import ./core/sequence
import ./core/symbols
import ./core/vocabulary

pub type Sequence<T: Key + Copy + Owned> = sequence.Sequence<T>
pub type Refusal = sequence.Refusal
pub type Symbol = symbols.Symbol
pub type Pair = symbols.Pair
pub type Piece = symbols.Piece
pub type PairCount = ranks.PairCount
pub type Meaning<T> = grammar.Meaning<T>
pub type Vocabulary<T: Key + Copy + Owned> = vocabulary.Vocabulary<T>
pub type BadEntry = grammar.BadEntry
pub type Flaw = grammar.Flaw
pub type DecodeRefusal = grammar.DecodeRefusal

pub const max_input_size = symbols.max_input_size

// Whether the ranges run from 0 to `end`, with each starting where the one before it ends.
pub spec fn covers_up_to(pieces: [Piece], end: Int) -> Bool { sequence.covers_up_to(pieces, end) }
