// Runs whole jobs on a sequence and on one with no index, at sizes where the index has to grow,
// tidy its lists and rank its pairs afresh.
import pairseq { Piece, Sequence, Symbol, Vocabulary }
import random
import ./unindexed { Unindexed }

const book: [u8] = embed "texts/opticks.txt"
const source: [u8] = embed "texts/code.txt"

// `Unindexed` would take too long over the whole book.
const prose: [u8] = book[..18_000]

type Both<T: Key + Copy + Owned> { input: List<T>, sequence: Sequence<T>, unindexed: Unindexed }

fn Both.new(input: [T]) -> Both<T> {
  Both { input, sequence: Sequence<T>.new(input), unindexed: Unindexed.new<T>([], input) }
}

// Starts on another input, with this one's vocabulary after it has been saved and loaded.
fn Both.carried_to(self, input: [T]) -> Both<T> {
  saved = @sequence.vocabulary().meanings()
  sequence = Sequence<T>.with_vocabulary(Vocabulary<T>.new(saved), input)
  expect saved == List.filled_by(@unindexed.parts.size, number => sequence.meaning(Symbol(number)))
  expect saved == List.filled_by(@unindexed.parts.size, number => @sequence.meaning(Symbol(number)))
  Both { input, sequence, unindexed: Unindexed.new(saved, input) }
}

fn Both.expect_same(self) {
  pieces = @sequence.pieces()
  expect pieces == @unindexed.pieces and @sequence.size == pieces.size
  expect pieces.flat_map(piece => @sequence.expand(piece.symbol)) == @input
  symbols = pieces.map(piece => piece.symbol)
  expect @sequence.decode(symbols) == @input and @sequence.vocabulary().decode(symbols) == @input
  expect @sequence.alphabet_size() == @unindexed.parts.size

  ranked = @unindexed.ranked()
  expect @sequence.commonest() == ranked.first()
  for limit in [0, 1, 10, 100, 500, @input.size] {
    expect @sequence.ranked(limit) == ranked.first_items(limit)
  }

  occurrences = @unindexed.occurrences()
  for pair, starts in occurrences {
    expect @sequence.count(pair) == starts.size and @sequence.occurrences(pair) == starts
  }

  for pair, _ in @unindexed.rules { expect (@sequence.count(pair) > 0) == occurrences.has(pair) }
}

fn Both.add_barrier(edit self, position: Size) {
  @sequence.add_barrier(position) catch _ {}
  @unindexed.add_barrier(position)
}

fn Both.apply_rules(edit self) {
  expect @sequence.apply_rules() == @unindexed.apply_rules()
  @expect_same()
}

// Fuses the commonest pair for as long as it occurs often enough.
fn Both.fuse_down_to(edit self, least_count: Size) {
  var fusions = 0
  while @sequence.commonest() is some(top) and top.count >= least_count {
    if fusions % 100 == 0 { @expect_same() }
    @sequence.fuse_all(top.pair)
    @unindexed.fuse_all(top.pair)
    fusions += 1
  }

  @expect_same()
}

fn Both.edit_at_random(edit self, edit rng: random.Rng, steps: Size) {
  for step in 0..steps {
    position = Size(rng.below(@input.size))
    match rng.below(42) {
      0..=13 => {
        _ = @sequence.fuse_at(position) catch _ {}
        @unindexed.fuse_at(position)
      }
      14..=31 => {
        _ = @sequence.split_at(position) catch _ {}
        @unindexed.split_at(position)
      }
      32 => @add_barrier(position)
      33..=37 => {
        @sequence.remove_barrier(position)
        @unindexed.remove_barrier(position)
      }
      38 => {
        top = @sequence.ranked(1 + rng.below(20)).last() else continue
        @sequence.fuse_all(top.pair)
        @unindexed.fuse_all(top.pair)
      }
      39..=40 => {
        end = position + 1 + rng.below(1 << rng.below(7))
        piece: Piece? = @sequence.fuse_range(position, end) catch _ { none }
        expect piece == @unindexed.fuse_range(position, end)
      }
      else => {
        piece = @sequence.piece_at(position) else panic("it's inside the input")
        @sequence.split_all(piece.symbol)
        @unindexed.split_all(piece.symbol)
      }
    }

    if step % 250 == 0 { @expect_same() }
  }

  @expect_same()
}

test "real text is compressed, edited and compressed again" {
  set_time_limit(120s)
  var both = Both<u8>.new(each(prose, source)), rng = random.new(1)
  both.fuse_down_to(2)
  both.edit_at_random(edit rng, 6000)
  both.fuse_down_to(1)
}

test "a tokenizer is trained on real text" {
  set_time_limit(120s)
  var both = Both<u8>.new(concat([prose, source]))
  for position, byte in copy both.input {
    if byte is ' ' | '\n' { both.add_barrier(position) }
  }

  both.fuse_down_to(1)
}

test "phrases are found in real text, and edited" {
  set_time_limit(120s)
  words = concat([prose, source, prose]).utf8_lossy().words().map(word => Text(word))
  var both = Both<Text>.new(words), rng = random.new(2)
  for position, word in words[..words.size - 1] {
    if word.ends_with(".") { both.add_barrier(position + 1) }
  }

  both.fuse_down_to(2)
  both.edit_at_random(edit rng, 4000)
}

// Returns runs of short phrases, and some long ones, from an alphabet of any size.
fn generated_input(edit rng: random.Rng) -> List<Int> {
  alphabet_size = 1 + rng.below(2 << rng.below(10))
  size = 1 + rng.below(1500)
  var input = List<Int>()
  while input.size < size {
    phrase = List.filled_by(1 + rng.below(3), _ => rng.below(alphabet_size))
    input.extend(phrase.repeat(1 + rng.below(1 << rng.below(8))))
  }

  input
}

test "generated input is edited and compressed" (seed: u64) {
  var rng = random.new(seed)
  var both = Both<Int>.new(generated_input(edit rng))
  for least_count in [8, 2, 1] {
    both.edit_at_random(edit rng, rng.below(1 << rng.below(10)))
    both.fuse_down_to(least_count)
  }
}

test "a pair with a thousand different neighbors is fused" {
  set_time_limit(120s)
  var both = Both<Int>.new(List.filled_by(3000, at => if at % 3 == 2 { at } else { at % 3 }))
  var rng = random.new(3)
  both.fuse_down_to(2)
  both.edit_at_random(edit rng, 100)
}

test "a tokenizer encodes text that it wasn't trained on, and is trained further" {
  set_time_limit(120s)
  var trained = Both<u8>.new(prose)
  trained.fuse_down_to(2)

  var both = trained.carried_to(source)
  for position, byte in source {
    if byte == '\n' { both.add_barrier(position) }
  }

  both.apply_rules()
  both.fuse_down_to(2)
  both = both.carried_to(concat([source, prose]))
  both.apply_rules()
}

// Each input has parts of the one before, and new items, so its vocabulary mixes items and pairs.
test "rules are carried from input to input, and applied between edits" (seed: u64) {
  set_time_limit(120s)
  var rng = random.new(seed)
  var both = Both<Int>.new(generated_input(edit rng).first_items(150))
  for _ in 0..3 {
    both.fuse_down_to(1 + rng.below(3))
    kept = both.input[rng.below(both.input.size)..].repeat(1 + rng.below(2))
    both = both.carried_to(generated_input(edit rng).first_items(60) + kept.first_items(150))
    for _ in 0..2 {
      if rng.below(3) > 0 { both.edit_at_random(edit rng, rng.below(1 << rng.below(9))) }
      both.apply_rules()
    }
  }
}
