// Makes the same calls on a sequence and on a plain version, on inputs of hundreds of thousands of
// items, and compares all that a caller can see. An argument sets the number of jobs.
import pairseq { PairCount, Piece, Sequence, Symbol }
import random
import ./helpers { number_argument }
import ./plain { Plain }

type Job { rng: random.Rng, input: List<Int>, sequence: Sequence<Int>, plain: Plain }

// The input is long enough for `new` to use several cores. It has scattered items, and runs of
// short phrases, some of which go on for thousands of items.
fn Job.new(seed: Int) -> Job {
  var rng = random.new(seed), input = List<Int>()
  size = 140_000 + rng.below(260_000)
  alphabet_size = [2, 5, 60, 300, 3000, 100_000][seed % 6]
  while input.size < size {
    phrase = List.filled_by(1 + rng.below(3), _ => rng.below(1 + rng.below(alphabet_size)))
    most_repeats = if rng.below(2000) == 0 { 5000 } else { 1 << rng.below(4) }
    input.extend(phrase.repeat(1 + rng.below(most_repeats)))
  }

  Job { rng, input, sequence: Sequence<Int>.new(input), plain: Plain.new(input) }
}

fn Job.check_pieces(self) {
  pieces = @sequence.pieces()
  if pieces != @plain.pieces() or pieces.size != @sequence.size { panic("the pieces are wrong") }

  for piece in pieces {
    if @sequence.expand(piece.symbol) != @input[piece.start..piece.end] {
      panic("a symbol doesn't stand for the items in its range")
    }

    for inside in piece.start + 1..piece.end {
      if @sequence.has_barrier(inside) { panic("a piece has a barrier inside it") }
    }
  }

  for position, has_barrier in @plain.barriers {
    if @sequence.has_barrier(position) != has_barrier { panic("a barrier has come or gone") }
  }
}

fn Job.check_pairs(self) {
  occurrences = @plain.occurrences()
  for pair, starts in occurrences {
    if @sequence.count(pair) != starts.size { panic("a count is wrong") }
    if @sequence.occurrences(pair) != starts { panic("a pair's occurrences are wrong") }
  }

  for pair, _ in @plain.rules {
    is_found = @sequence.count(pair) > 0 or not @sequence.occurrences(pair).is_empty()
    if is_found != occurrences.has(pair) { panic("a pair that has gone is still found") }
  }

  ranked = occurrences
    .map((pair, starts) => PairCount { pair, count: starts.size })
    .sorted_by(each => (-each.count, Int(each.pair.left), Int(each.pair.right)))
  if @sequence.commonest() != ranked.first() { panic("the commonest pair is wrong") }
  for limit in [2, 300, ranked.size + 1] {
    if @sequence.ranked(limit) != ranked.first_items(limit) { panic("the top pairs are wrong") }
  }
}

type Habit = fence | fuse_everywhere | edit_spots | split_everywhere

fn Job.run_stretch(edit self, habit: Habit) {
  match habit {
    :fence => for _ in 0..@input.size >> (3 + @rng.below(8)) { @add_barrier(@any_position()) }
    :fuse_everywhere => for _ in 0..200 { @fuse_a_top_pair() }
    :edit_spots => for _ in 0..@input.size >> @rng.below(6) { @edit_spot(@any_position()) }
    :split_everywhere => for _ in 0..40 { @split_all(@plain.piece_at(@any_position()).symbol) }
  }

  @check_pieces()
  @check_pairs()
}

fn Job.any_position(edit self) -> Size { @rng.below(@input.size) }

fn Job.add_barrier(edit self, position: Size) {
  is_allowed = @plain.add_barrier(position)
  @sequence.add_barrier(position) catch _ { return check_answer(not is_allowed) }
  check_answer(is_allowed)
}

fn Job.fuse_a_top_pair(edit self) {
  top = @sequence.ranked(1 + @rng.below(1 << @rng.below(8))).last() else return
  check_answer(@sequence.fuse_all(top.pair) is not none)
  @plain.fuse_all(top.pair)
}

fn Job.split_all(edit self, symbol: Symbol) {
  check_answer(@sequence.split_all(symbol) == @plain.split_all(symbol))
}

fn Job.edit_spot(edit self, position: Size) {
  match @rng.below(33) {
    0 => @add_barrier(position)
    1..=8 => {
      had_barrier = replace(edit @plain.barriers[position], false)
      check_answer(@sequence.remove_barrier(position) == had_barrier)
    }
    9..=18 => {
      fused: Piece? = @sequence.fuse_at(position) catch _ { none }
      check_answer((fused is not none) == @plain.fuse_at(position))
    }
    19 => {
      end = position + 1 + @rng.below(1 << @rng.below(8))
      piece: Piece? = @sequence.fuse_range(position, end) catch _ { none }
      check_answer(
        piece == if @plain.fuse_range(position, end) { @plain.piece_at(position) } else { none }
      )
    }
    else => {
      halves: (Piece, Piece)? = @sequence.split_at(position) catch _ { none }
      check_answer((halves is not none) == @plain.split_at(position))
    }
  }

  check_answer(@sequence.piece_at(position) == @plain.piece_at(position))
}

fn check_answer(is_right: Bool) {
  if not is_right { panic("a call's answer isn't the plain version's") }
}

fn main() {
  jobs = number_argument(usual: 6)

  for seed in 0..jobs {
    var job = Job.new(seed)
    job.check_pairs()
    for habit in Habit.all { job.run_stretch(habit) }
    for _ in 0..6 {
      job.run_stretch(job.rng.choice(Habit.all) else panic("there are habits"))
    }
  }

  Console.print("{jobs} long jobs agreed with the plain version")
}
