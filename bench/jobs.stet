// Times typical jobs on a text file, as in `jobs compress FILE`. The others are `train`, `phrases`,
// `encode` and `recompress`. It prints a digest of the answers, and logs the time of each part.
import io
import pairseq { Sequence, Vocabulary }
import random

// Collects a job's answers, so that two builds can be compared, and times its parts.
type Report { digest: u64 = 0, lap_start: MonotonicTime }

fn Report.add(edit self, answer: Int) {
  @digest = (@digest.rotate_left(5) ^ u64.wrap(answer)) *% 0x9e37_79b9_7f4a_7c15
}

fn Report.lap(edit self, part_name: Str) {
  now = Clock.monotonic()
  Log.line("{part_name}: {(now - @lap_start).ms()} ms")
  @lap_start = now
}

// A grammar compressor.
fn compress(text: [u8], edit report: Report) {
  var sequence = Sequence<u8>.new(text)
  report.lap("new")
  fuse_repeats(edit sequence, edit report)
  read_out(sequence, edit report, byte => byte)
}

// A tokenizer's training.
fn train(text: [u8], edit report: Report) {
  read_out(trained_on(text, edit report), edit report, byte => byte)
}

fn trained_on(text: [u8], edit report: Report) -> Sequence<u8> {
  var sequence = Sequence<u8>.new(text)
  report.lap("new")
  separate_words(edit sequence, text)
  report.lap("barriers")
  for _ in 0..32_000 {
    top = sequence.commonest() else break
    sequence.fuse_all(top.pair)
  }

  report.lap("fuse")
  sequence
}

fn separate_words(edit sequence: Sequence<u8>, text: [u8]) {
  for position, byte in text {
    if byte is ' ' | '\n' { sequence.add_barrier(position) }
  }
}

// A tokenizer encodes the text that it was trained on, first whole and then a line at a time.
fn encode(text: [u8], edit report: Report) {
  vocabulary = Vocabulary<u8>.new(trained_on(text, edit report).vocabulary().meanings())
  report.lap("save and load")
  var sequence = Sequence<u8>.with_vocabulary(vocabulary, text)
  report.lap("start")
  separate_words(edit sequence, text)
  report.lap("barriers")
  sequence.apply_rules()
  report.lap("apply")
  read_out(sequence, edit report, byte => byte)

  var piece_count = 0
  for line in text.split('\n') {
    var encoded = Sequence<u8>.with_vocabulary(vocabulary, line)
    separate_words(edit encoded, line)
    encoded.apply_rules()
    piece_count += encoded.pieces().size
  }

  report.lap("lines")
  Console.print("{text.split('\n').count()} lines, {piece_count} pieces")
}

// A grammar compressor's rules are applied to the text that they came from, and it's decoded.
fn recompress(text: [u8], edit report: Report) {
  var sequence = Sequence<u8>.new(text)
  report.lap("new")
  fuse_repeats(edit sequence, edit report)
  vocabulary = Vocabulary<u8>.new(sequence.vocabulary().meanings())
  report.lap("save and load")
  sequence = Sequence<u8>.with_vocabulary(vocabulary, text)
  report.lap("start")
  sequence.apply_rules()
  report.lap("apply")
  read_out(sequence, edit report, byte => byte)
  if vocabulary.decode(sequence.pieces().map(piece => piece.symbol)) != text {
    panic("the symbols don't stand for the text")
  }

  report.lap("decode")
}

// A phrase finder.
fn find_phrases(text: Str, edit report: Report) {
  var words = List<Text>(), ends = List<Size>()
  for line in text.split('\n') {
    for word in line.words() {
      words.push(word)
      if word.ends_with(".") { ends.push(words.size) }
    }

    ends.push(words.size)
  }

  report.lap("words")
  var sequence = Sequence<Text>.new(words)
  report.lap("new")
  for end in ends { sequence.add_barrier(end) }
  report.lap("barriers")
  fuse_repeats(edit sequence, edit report)
  if sequence.size > 0 { edit_at_random(edit sequence, edit report) }
  read_out(sequence, edit report, word => word.size)
}

fn fuse_repeats<T: Key + Copy + Owned>(edit sequence: Sequence<T>, edit report: Report) {
  while sequence.commonest() is some(top) and top.count > 1 { sequence.fuse_all(top.pair) }
  report.lap("fuse")
}

fn edit_at_random(edit sequence: Sequence<Text>, edit report: Report) {
  var rng = random.new(1)
  for step in 1..=1_000_000 {
    position = rng.below(sequence.input_size())
    answer: Int = match rng.below(3) {
      0 => sequence.piece_at(position).map(piece => Int(piece.symbol) + piece.start) else -1
      1 => sequence.split_at(position).0.end catch _ { -1 }
      else => sequence.fuse_at(position).end catch _ { -1 }
    }

    report.add(answer)
    if step % 100 != 0 { continue }

    for top in sequence.ranked(10) {
      for number in [Int(top.pair.left), Int(top.pair.right), top.count] { report.add(number) }
    }
  }

  report.lap("edits")
}

fn read_out<T: Key + Copy + Owned>(
  sequence: Sequence<T>,
  edit report: Report,
  number: fn(T) -> Int,
) {
  for piece in sequence.pieces() {
    report.add(Int(piece.symbol))
    report.add(piece.end)
    for item in sequence.expand(piece.symbol) { report.add(number(item)) }
  }

  report.lap("read out")
  Console.print(
    "{sequence.alphabet_size()} symbols, {sequence.size} pieces, {report.digest.hex(16)}"
  )
}

fn main() -> u8 {
  [job, file] = Env.args() else {
    Log.line("usage: jobs compress|train|phrases|encode|recompress FILE")
    return 2
  }

  text = io.read("{file}")
  var report = Report { lap_start: Clock.monotonic() }
  match job {
    "compress" => compress(text, edit report)
    "train" => train(text, edit report)
    "phrases" => find_phrases(text.utf8() else panic("the file should be UTF-8"), edit report)
    "encode" => encode(text, edit report)
    "recompress" => recompress(text, edit report)
    else => panic("the job should be compress, train, phrases, encode or recompress")
  }

  0
}
