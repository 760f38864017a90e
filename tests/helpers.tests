// Builds the small sequences and vocabularies that the tests start from, and reads them.
import pairseq { Meaning, Pair, Piece, Sequence, Symbol, Vocabulary }

pub fn letters(text: Str) -> Sequence<u8> { Sequence<u8>.new(text.bytes) }

pub fn started(vocabulary: Vocabulary<u8>, text: Str) -> Sequence<u8> {
  Sequence<u8>.with_vocabulary(vocabulary, text.bytes)
}

// Fuses the commonest pair for as long as it occurs at least `least_count` times.
pub fn train(edit sequence: Sequence<u8>, least_count: Size = 2) {
  while sequence.commonest() is some(top) and top.count >= least_count {
    sequence.fuse_all(top.pair)
  }
}

// This is `abcabcabc` after training, whose pieces are 4, 4, 4.
pub fn trained_abc() -> Sequence<u8> {
  var sequence = letters("abcabcabc")
  train(edit sequence)
  sequence
}

// This is a, b, c, (0, 1), (3, 2).
pub fn abc_vocabulary() -> Vocabulary<u8> { trained_abc().vocabulary() }

pub fn items(text: Str) -> List<Meaning<u8>> { text.bytes.map(letter => Meaning.item(letter)) }

pub fn fused(left: Int, right: Int) -> Meaning<u8> {
  :fused(Pair { left: Symbol(left), right: Symbol(right) })
}

pub fn piece(symbol: Symbol, start: Size, end: Size) -> Piece { Piece { symbol, start, end } }

pub fn symbols_of(sequence: Sequence<u8>) -> List<Symbol> {
  sequence.pieces().map(each => each.symbol)
}
