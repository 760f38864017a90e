// Trains on a few megabytes, and checks and times encoding with the vocabulary. An argument names a
// text file to use in place of the sample.
import io
import pairseq { Piece, Sequence, Symbol, Vocabulary }
import parallel
import ./timing { check_and_print_time, least_time }

const book: [u8] = embed "../tests/texts/opticks.txt"

// Encoding may take this many times as long as training. Fusing a spot at a time takes over ten.
const allowance = 3

// Returns the book several times over, each time with its letters shifted further.
fn sample_text() -> List<u8> {
  var text = List<u8>()
  for shift in 0..10 {
    for byte in book {
      text.push(if byte is 'a'..='z' { u8(97 + (byte - 97 + shift) % 26) } else { byte })
    }
  }

  text
}

fn check(is_right: Bool, complaint: Str) {
  if not is_right { panic("{complaint}") }
}

// Returns a sequence that has a barrier before each space and line end.
fn words_of(vocabulary: Vocabulary<u8>, text: [u8]) -> Sequence<u8> {
  var sequence = Sequence<u8>.with_vocabulary(vocabulary, text) catch _ { panic("it's too long") }
  for position, byte in text {
    if byte is ' ' | '\n' {
      sequence.add_barrier(position) catch _ { panic("nothing is fused") }
    }
  }

  sequence
}

fn trained_on(text: [u8]) -> Sequence<u8> {
  var sequence = words_of(Vocabulary<u8>.new([]) catch _ { panic("it has no entry") }, text)
  for _ in 0..32_000 {
    top = sequence.commonest() else break
    if top.count < 2 { break }
    _ = sequence.fuse_all(top.pair) catch _ { panic("there are symbols left") }
  }

  sequence
}

fn encoded(vocabulary: Vocabulary<u8>, text: [u8]) -> Sequence<u8> {
  var sequence = words_of(vocabulary, text)
  check(sequence.apply_rules() == text.size - sequence.size, "the fusions were miscounted")
  sequence
}

// Encodes each line by itself, on several cores that share the vocabulary. A line end goes to the
// line after it.
fn pieces_by_line(vocabulary: Vocabulary<u8>, text: [u8]) -> List<Piece> {
  var bounds: List<Size> = [0]
  for position, byte in text {
    if byte == '\n' { bounds.push(position) }
  }

  bounds.push(text.size)
  lines = parallel.filled_by(bounds.size - 1, line => {
    from = bounds[line]
    encoded(vocabulary, text[from..bounds[line + 1]])
      .pieces()
      .map(piece => Piece { ..piece, start: from + piece.start, end: from + piece.end })
  })

  lines.flat_map(pieces => pieces)
}

fn encode_what_was_trained_on(text: [u8]) {
  trained = trained_on(text)
  vocabulary = Vocabulary<u8>.new(trained.vocabulary().meanings())
  again = encoded(vocabulary, text)
  pieces = trained.pieces()
  check(again.pieces() == pieces, "encoding didn't leave the pieces that training did")
  check(again.ranked(text.size) == trained.ranked(text.size), "encoding miscounted the pairs")
  check(pieces_by_line(vocabulary, text) == pieces, "the lines were encoded differently")
  check(vocabulary.decode(pieces.map(piece => piece.symbol)) == text, "decoding lost the text")

  // Each try takes long enough for a few to do.
  training = least_time(0s, () => trained_on(text).size, 3)
  Console.print("{text.size} bytes, {vocabulary.size()} symbols: trained in {training}")
  check_and_print_time("encoding", training * allowance, () => encoded(vocabulary, text).size)
}

// Trains on the whole numbers below `end`, twice.
fn vocabulary_of_numbers(end: Size) -> Vocabulary<Int> {
  var trained = Sequence<Int>.new(List.filled_by(2 * end, at => at % end))
  while trained.commonest() is some(top) and top.count > 1 { trained.fuse_all(top.pair) }
  check(trained.alphabet_size() == 2 * end - 1, "training left the wrong symbols")
  trained.vocabulary()
}

// Each input has an item that the vocabulary of `item_count` numbers lacks.
fn encode_and_decode_short_inputs(item_count: Size) {
  started = Clock.monotonic()
  vocabulary = vocabulary_of_numbers(item_count)
  input = [0, 1, 2, 3, -1]
  expected = [
    Piece { symbol: Symbol(item_count * 3 / 2), start: 0, end: 4 },
    Piece { symbol: Symbol(vocabulary.size()), start: 4, end: 5 },
  ]
  for _ in 0..100_000 {
    var sequence = Sequence<Int>.with_vocabulary(vocabulary, input)
    check(sequence.apply_rules() == 3 and sequence.pieces() == expected, "an input was misencoded")
    check(sequence.decode(expected.map(piece => piece.symbol)) == input, "an input was misdecoded")
    check(Clock.monotonic() - started < 5s, "short inputs are too slow")
  }

  Console.print("100,000 short inputs, {vocabulary.size()} symbols: {Clock.monotonic() - started}")
}

fn main() {
  for item_count in [100_000, 200_000] { encode_and_decode_short_inputs(item_count) }
  encode_what_was_trained_on(if Env.args() is [file] { io.read("{file}") } else { sample_text() })
}
