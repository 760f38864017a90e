// Times three typical jobs on a text file: `jobs compress FILE`, `jobs train FILE` or
// `jobs phrases FILE`. It prints a digest of the answers, and logs the time of each part.
import io
import pairseq { Sequence }
import random

// Collects a job's answers, so that two builds can be compared, and times its parts.
type Report { digest: u64 = 0, lap_start: MonotonicTime }

fn Report.add(edit self, answer: Int) {
  @digest = (@digest.rotate_left(5) ^ u64.wrap(answer)) *% 0x9e37_79b9_7f4a_7c15
}

fn Report.lap(edit self, part_name: Str) {
  now = Clock.monotonic()
  Log.line("{part_name}: {(now - @lap_start).ms()} ms")
  @lap_start = now
}

// A grammar compressor.
fn compress(text: [u8], edit report: Report) {
  var sequence = Sequence<u8>.new(text)
  report.lap("new")
  fuse_repeats(edit sequence, edit report)
  read_out(sequence, edit report, byte => byte)
}

// A tokenizer's training.
fn train(text: [u8], edit report: Report) {
  var sequence = Sequence<u8>.new(text)
  report.lap("new")
  for position, byte in text {
    if byte is ' ' | '\n' { sequence.add_barrier(position) }
  }

  report.lap("barriers")
  for _ in 0..32_000 {
    top = sequence.commonest() else break
    sequence.fuse_all(top.pair)
  }

  report.lap("fuse")
  read_out(sequence, edit report, byte => byte)
}

// A phrase finder.
fn find_phrases(text: Str, edit report: Report) {
  var words = List<Text>(), ends = List<Size>()
  for line in text.split('\n') {
    for word in line.words() {
      words.push(word)
      if word.ends_with(".") { ends.push(words.size) }
    }

    ends.push(words.size)
  }

  report.lap("words")
  var sequence = Sequence<Text>.new(words)
  report.lap("new")
  for end in ends { sequence.add_barrier(end) }
  report.lap("barriers")
  fuse_repeats(edit sequence, edit report)
  if sequence.size > 0 { edit_at_random(edit sequence, edit report) }
  read_out(sequence, edit report, word => word.size)
}

fn fuse_repeats<T: Key + Copy + Owned>(edit sequence: Sequence<T>, edit report: Report) {
  while sequence.commonest() is some(top) and top.count > 1 { sequence.fuse_all(top.pair) }
  report.lap("fuse")
}

fn edit_at_random(edit sequence: Sequence<Text>, edit report: Report) {
  var rng = random.new(1)
  for step in 1..=1_000_000 {
    position = rng.below(sequence.input_size())
    answer: Int = match rng.below(3) {
      0 => sequence.piece_at(position).map(piece => Int(piece.symbol) + piece.start) else -1
      1 => sequence.split_at(position).0.end catch _ { -1 }
      else => sequence.fuse_at(position).end catch _ { -1 }
    }

    report.add(answer)
    if step % 100 != 0 { continue }

    for top in sequence.ranked(10) {
      for number in [Int(top.pair.left), Int(top.pair.right), top.count] { report.add(number) }
    }
  }

  report.lap("edits")
}

fn read_out<T: Key + Copy + Owned>(
  sequence: Sequence<T>,
  edit report: Report,
  number: fn(T) -> Int,
) {
  for piece in sequence.pieces() {
    report.add(Int(piece.symbol))
    report.add(piece.end)
    for item in sequence.expand(piece.symbol) { report.add(number(item)) }
  }

  report.lap("read out")
  Console.print(
    "{sequence.alphabet_size()} symbols, {sequence.size} pieces, {report.digest.hex(16)}"
  )
}

fn main() -> u8 {
  [job, file] = Env.args() else {
    Log.line("usage: jobs compress|train|phrases FILE")
    return 2
  }

  text = io.read("{file}")
  var report = Report { lap_start: Clock.monotonic() }
  match job {
    "compress" => compress(text, edit report)
    "train" => train(text, edit report)
    "phrases" => find_phrases(text.utf8() else panic("the file should be UTF-8"), edit report)
    else => panic("the job should be compress, train or phrases")
  }

  0
}
