// Makes the same calls on a sequence and on a plain version, on inputs of hundreds of thousands of
// items, and compares all that a caller can see. An argument sets the number of jobs.
import pairseq { Pair, PairCount, Piece, Sequence, Symbol }
import random
import ./helpers { number_argument }

// A sequence that keeps no index. Unlike those in tests/, it edits a spot without moving the rest.
type Plain {
  // Each piece is kept at its start.
  starting: List<Piece?>,
  barriers: List<Bool>,
  item_count: Size,
  rules: Map<Pair, ()> = Map(),
  widths: List<Size>,
}

fn Plain.new(input: [Int]) -> Plain {
  var items = Map<Int, ()>(), starting = List<Piece?>()
  for start, item in input {
    symbol = Symbol(items.position_or_insert(item, ()))
    starting.push(Piece { symbol, start, end: start + 1 })
  }

  Plain {
    starting,
    barriers: List.filled(input.size + 1, false),
    item_count: items.size,
    widths: List.filled(items.size, 1),
  }
}

fn Plain.piece_at(self, position: Size) -> Piece {
  for start in reverse 0..=position {
    if @starting[start] is some(piece) { return piece }
  }

  panic("a piece starts at 0")
}

// Returns the piece that this one may fuse with.
fn Plain.neighbor(self, piece: Piece) -> Piece? {
  if piece.end == @starting.size or @barriers[piece.end] { none } else { @starting[piece.end] }
}

// Each edit returns false if it isn't allowed.
fn Plain.fuse_at(edit self, position: Size) -> ignorable Bool {
  left = @piece_at(position)
  right = @neighbor(left) else return false
  pair = Pair { left: left.symbol, right: right.symbol }
  symbol = Symbol(@item_count + @rules.position_or_insert(pair, ()))
  @widths.grow_to(Int(symbol) + 1, right.end - left.start)
  @starting[left.start] = Piece { symbol, start: left.start, end: right.end }
  @starting[right.start] = none
  true
}

fn Plain.split_at(edit self, position: Size) -> ignorable Bool {
  Piece { symbol, start, end } = @piece_at(position)
  if Int(symbol) < @item_count { return false }

  pair = @rules.key_at(Int(symbol) - @item_count)
  seam = start + @widths[Int(pair.left)]
  @starting[start] = Piece { symbol: pair.left, start, end: seam }
  @starting[seam] = Piece { symbol: pair.right, start: seam, end }
  true
}

fn Plain.fuse_range(edit self, start: Size, end: Size) -> Bool {
  if end > @starting.size or @barriers[start + 1..end].has(true) { return false }

  while @piece_at(start).start < start { @split_at(start) }
  while @piece_at(end - 1).end > end { @split_at(end) }
  while @piece_at(start).end < end { @fuse_at(start) }

  true
}

fn Plain.add_barrier(edit self, position: Size) -> Bool {
  if @starting[position] is none { return false }

  @barriers[position] = true
  true
}

fn Plain.fuse_all(edit self, pair: Pair) {
  var start: Size = 0
  while start < @starting.size {
    piece = @piece_at(start)
    if piece.symbol == pair.left and @neighbor(piece)?.symbol == pair.right { @fuse_at(start) }
    start = @piece_at(start).end
  }
}

// Returns how many pieces it split.
fn Plain.split_all(edit self, symbol: Symbol) -> Size {
  var count: Size = 0
  for piece in @pieces() {
    if piece.symbol == symbol and @split_at(piece.start) { count += 1 }
  }

  count
}

fn Plain.pieces(self) -> List<Piece> { @starting.filter_map(piece => piece) }

// Returns where each pair's occurrences start, from left to right without overlaps.
fn Plain.occurrences(self) -> Map<Pair, List<Size>> {
  var found = Map<Pair, List<Size>>(), previous_start: Size = 0
  for piece in @pieces() {
    if @neighbor(piece) is some(right) {
      edit starts = found.get_or_insert(Pair { left: piece.symbol, right: right.symbol }, [])
      if starts.last() != previous_start { starts.push(piece.start) }
    }

    previous_start = piece.start
  }

  found
}

type Job { rng: random.Rng, input: List<Int>, sequence: Sequence<Int>, plain: Plain }

// The input is long enough for `new` to use several cores. It has scattered items, and runs of
// short phrases, some of which go on for thousands of items.
fn Job.new(seed: Int) -> Job {
  var rng = random.new(seed), input = List<Int>()
  size = 140_000 + rng.below(260_000)
  alphabet_size = [2, 5, 60, 300, 3000, 100_000][seed % 6]
  while input.size < size {
    phrase = List.filled_by(1 + rng.below(3), _ => rng.below(1 + rng.below(alphabet_size)))
    most_repeats = if rng.below(2000) == 0 { 5000 } else { 1 << rng.below(4) }
    input.extend(phrase.repeat(1 + rng.below(most_repeats)))
  }

  Job { rng, input, sequence: Sequence<Int>.new(input), plain: Plain.new(input) }
}

fn Job.check_pieces(self) {
  pieces = @sequence.pieces()
  if pieces != @plain.pieces() or pieces.size != @sequence.size { panic("the pieces are wrong") }

  for piece in pieces {
    if @sequence.expand(piece.symbol) != @input[piece.start..piece.end] {
      panic("a symbol doesn't stand for the items in its range")
    }

    for inside in piece.start + 1..piece.end {
      if @sequence.has_barrier(inside) { panic("a piece has a barrier inside it") }
    }
  }

  for position, has_barrier in @plain.barriers {
    if @sequence.has_barrier(position) != has_barrier { panic("a barrier has come or gone") }
  }
}

fn Job.check_pairs(self) {
  occurrences = @plain.occurrences()
  for pair, starts in occurrences {
    if @sequence.count(pair) != starts.size { panic("a count is wrong") }
    if @sequence.occurrences(pair) != starts { panic("a pair's occurrences are wrong") }
  }

  for pair, _ in @plain.rules {
    is_found = @sequence.count(pair) > 0 or not @sequence.occurrences(pair).is_empty()
    if is_found != occurrences.has(pair) { panic("a pair that has gone is still found") }
  }

  ranked = occurrences
    .map((pair, starts) => PairCount { pair, count: starts.size })
    .sorted_by(each => (-each.count, Int(each.pair.left), Int(each.pair.right)))
  if @sequence.commonest() != ranked.first() { panic("the commonest pair is wrong") }
  for limit in [2, 300, ranked.size + 1] {
    if @sequence.ranked(limit) != ranked.first_items(limit) { panic("the top pairs are wrong") }
  }
}

type Habit = fence | fuse_everywhere | edit_spots | split_everywhere

fn Job.run_stretch(edit self, habit: Habit) {
  match habit {
    :fence => for _ in 0..@input.size >> (3 + @rng.below(8)) { @add_barrier(@any_position()) }
    :fuse_everywhere => for _ in 0..200 { @fuse_a_top_pair() }
    :edit_spots => for _ in 0..@input.size >> @rng.below(6) { @edit_spot(@any_position()) }
    :split_everywhere => for _ in 0..40 { @split_all(@plain.piece_at(@any_position()).symbol) }
  }

  @check_pieces()
  @check_pairs()
}

fn Job.any_position(edit self) -> Size { @rng.below(@input.size) }

fn Job.add_barrier(edit self, position: Size) {
  is_allowed = @plain.add_barrier(position)
  @sequence.add_barrier(position) catch _ { return check_answer(not is_allowed) }
  check_answer(is_allowed)
}

fn Job.fuse_a_top_pair(edit self) {
  top = @sequence.ranked(1 + @rng.below(1 << @rng.below(8))).last() else return
  check_answer(@sequence.fuse_all(top.pair) is not none)
  @plain.fuse_all(top.pair)
}

fn Job.split_all(edit self, symbol: Symbol) {
  check_answer(@sequence.split_all(symbol) == @plain.split_all(symbol))
}

fn Job.edit_spot(edit self, position: Size) {
  match @rng.below(33) {
    0 => @add_barrier(position)
    1..=8 => {
      had_barrier = replace(edit @plain.barriers[position], false)
      check_answer(@sequence.remove_barrier(position) == had_barrier)
    }
    9..=18 => {
      fused: Piece? = @sequence.fuse_at(position) catch _ { none }
      check_answer((fused is not none) == @plain.fuse_at(position))
    }
    19 => {
      end = position + 1 + @rng.below(1 << @rng.below(8))
      piece: Piece? = @sequence.fuse_range(position, end) catch _ { none }
      check_answer(
        piece == if @plain.fuse_range(position, end) { @plain.piece_at(position) } else { none }
      )
    }
    else => {
      halves: (Piece, Piece)? = @sequence.split_at(position) catch _ { none }
      check_answer((halves is not none) == @plain.split_at(position))
    }
  }

  check_answer(@sequence.piece_at(position) == @plain.piece_at(position))
}

fn check_answer(is_right: Bool) {
  if not is_right { panic("a call's answer isn't the plain version's") }
}

fn main() {
  jobs = number_argument(usual: 6)

  for seed in 0..jobs {
    var job = Job.new(seed)
    job.check_pairs()
    for habit in Habit.all { job.run_stretch(habit) }
    for _ in 0..6 {
      job.run_stretch(job.rng.choice(Habit.all) else panic("there are habits"))
    }
  }

  Console.print("{jobs} long jobs agreed with the plain version")
}
