// Finds the phrases that a rhyme repeats. A barrier after each line keeps a phrase within one line.
import pairseq { Piece, Sequence }

const rhyme = """
  this is the house that jack built
  this is the malt that lay in the house that jack built
  this is the rat that ate the malt that lay in the house that jack built
  """

fn words_of(text: Str) -> List<Text> { text.words().map(word => Text(word)) }

fn bracketed(sequence: Sequence<Text>, piece: Piece) -> Text {
  words = sequence.expand(piece.symbol)
  if words.size == 1 { words[0] } else { "[{words.join(" ")}]" }
}

fn print_lines(sequence: Sequence<Text>) {
  var line = List<Text>()
  for piece in sequence.pieces() {
    line.push(bracketed(sequence, piece))
    if sequence.has_barrier(piece.end) {
      Console.print("  {line.join(" ")}")
      line.clear()
    }
  }
}

fn main() {
  var sequence = Sequence<Text>.new(words_of(rhyme)), line_end = 0
  for line in rhyme.lines() {
    line_end += line.words().count()
    sequence.add_barrier(line_end)
  }

  while sequence.commonest() is some(top) and top.count > 1 { sequence.fuse_all(top.pair) }
  Console.print("{sequence.input_size()} words became {sequence.size} symbols:")
  print_lines(sequence)

  // Positions are still those of the original words.
  (left, right) = sequence.split_at(12)
  Console.print("Word 12 was in a phrase from {left.start} to {right.end}, which splits in two:")
  print_lines(sequence)
}
