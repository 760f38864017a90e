// A tiling lists the piece that covers each position, and is what the index stands for. It's all
// for proofs, and none of it runs.
import ./cells { is_seam }
import ./counting { are_spaced, counted, holds, is_counted, nothing_between }
import ./runs { Runs, run_end, run_start }
import ./symbols { Pair, Piece, Symbol }

// `widths` has the number of items that each symbol covers.
pub spec data Tiling { pieces: [Piece], widths: [Int] }

internal spec fn Tiling.size(self) -> Int { @pieces.size }

internal spec fn Tiling.is_valid(self) -> Bool {
  @size() < 1 << 31 and every at, piece in @pieces {
    piece.start <= at < piece.end <= @size()
      and @widths.get(Int(piece.symbol)) == piece.end - piece.start
      and every other in piece.start..piece.end { @pieces[other] == piece }
  }
}

internal spec fn Tiling.has(self, piece: Piece) -> Bool { @pieces.get(piece.start) == piece }

internal spec fn Tiling.is_edge(self, at: Int) -> Bool {
  at == @size() or (0 <= at < @size() and @pieces[at].start == at)
}

// The number of pieces that start before a position.
internal spec fn Tiling.count_below(self, end: Int) -> Int {
  if end <= 0 { 0 } else { @count_below(end - 1) + Int(@is_edge(end - 1)) }
}

// The symbols of the pieces that meet at a boundary, if two do.
internal spec fn Tiling.pair_at(self, at: Int) -> Pair? {
  if not 0 < at < @size() or @pieces[at].start != at { return none }
  Pair { left: @pieces[at - 1].symbol, right: @pieces[at].symbol }
}

internal spec fn Tiling.width(self, symbol: Symbol) -> Int { @widths.get(Int(symbol)) else 0 }

// See counting.stet.
internal spec fn Tiling.step(self, pair: Pair) -> Int {
  if pair.is_twins() { @width(pair.left) } else { 0 }
}

internal spec fn Tiling.with_piece(self, piece: Piece) -> Tiling {
  opaque

  claim result.widths == @widths and result.size() == @size()
  claim every at, each in result.pieces {
    each == if piece.start <= at < piece.end { piece } else { @pieces[at] }
  }

  Tiling {
    pieces: range_list(0, @size())
      .map(at => if piece.start <= at < piece.end { piece } else { @pieces[at] }),
    widths: @widths,
  }
}

// Whether a piece would take the place of the two that meet at a seam.
internal spec fn Tiling.can_fuse(self, fused: Piece, seam: Int) -> Bool {
  @pair_at(seam) is not none
    and fused.start == @pieces[seam - 1].start
    and fused.end == @pieces[seam].end
    and @widths.get(Int(fused.symbol)) == fused.end - fused.start
}

// Whether two pieces would take the place of one.
internal spec fn Tiling.can_split(self, left: Piece, right: Piece) -> Bool {
  left.start < left.end
    and left.end == right.start
    and right.start < right.end
    and @pieces.get(left.start) is some(whole)
    and whole.start == left.start
    and whole.end == right.end
    and @widths.get(Int(left.symbol)) == left.end - left.start
    and @widths.get(Int(right.symbol)) == right.end - right.start
}

// Whether this is an earlier tiling in which a pair has been fused at just these seams.
internal spec fn Tiling.has_fused(
  self,
  earlier: Tiling,
  seams: [Int],
  pair: Pair,
  symbol: Symbol,
) -> Bool {
  (left, right) = (earlier.width(pair.left), earlier.width(pair.right))
  @is_valid()
    and @widths == earlier.widths
    and @size() == earlier.size()
    and (every seam in seams {
      earlier.pair_at(seam) == pair
        and @pieces.get(seam) is some(piece)
        and piece.symbol == symbol
        and piece.start == seam - left
        and piece.end == seam + right
    })
    and every at, piece in @pieces {
      piece == earlier.pieces[at] or (piece.symbol == symbol and seams.has(piece.start + left))
    }
}

// Whether the cells have an id just where this pair is counted.
internal spec fn Tiling.is_id_of(self, pair: Pair, id: u32, cells: [u32]) -> Bool {
  cells.size == @size() + 1 and every at, cell in cells {
    (cell == id) == (is_seam(cells, at) and @pair_at(at) == pair)
  }
}

// Whether a run of one symbol starts or ends at a boundary.
internal spec fn Tiling.ends_run(self, at: Int, cells: [u32]) -> Bool {
  @is_edge(at) and not (is_seam(cells, at) and @pair_at(at) is some(pair) and pair.is_twins())
}

// Whether each end of a run that was marked still is.
internal spec fn Tiling.keeps_marks(self, runs: Runs, earlier: Runs, cells: [u32]) -> Bool {
  every at in 0..=@size() {
    if earlier.has_mark(at) and @ends_run(at, cells) { runs.has_mark(at) }
  }
}

// The seams of a pair's occurrences from a position on, taken from left to right without overlaps.
internal spec fn Tiling.found_from(self, position: Int, pair: Pair, cells: [u32]) -> [Int] {
  decreases max(@size() - position, 0)

  left = @pieces.get(position) else return []
  right = @pieces.get(left.end) else return []
  if not position < left.end < right.end { return [] }
  if not is_seam(cells, left.end) or @pair_at(left.end) != pair {
    return @found_from(left.end, pair, cells)
  }

  [Int(left.end)] + @found_from(right.end, pair, cells)
}

internal proof fn fusing_tiles(tiling: Tiling, fused: Piece, seam: Int) {
  require tiling.is_valid(), tiling.can_fuse(fused, seam)

  spec after = tiling.with_piece(fused)
  claim after.is_valid() and fused.start < seam < fused.end <= tiling.size()
  claim every at: Int { after.is_edge(at) == (at != seam and tiling.is_edge(at)) }
  claim tiling.pieces[fused.start] == tiling.pieces[seam - 1]
    and tiling.pieces[fused.end - 1] == tiling.pieces[seam]
  claim tiling.is_edge(fused.end)
}

// A pair's occurrences can be fused one after another, if they don't overlap.
internal proof fn fusing_the_next(
  tiling: Tiling,
  earlier: Tiling,
  seams: [Int],
  pair: Pair,
  fused: Piece,
  seam: Int,
) {
  require earlier.is_valid(),
    tiling.has_fused(earlier, seams, pair, fused.symbol),
    earlier.pair_at(seam) == pair
  require fused.start == seam - earlier.width(pair.left),
    fused.end == seam + earlier.width(pair.right)
  require earlier.widths.get(Int(fused.symbol)) == fused.end - fused.start
  require every done in seams { done + earlier.width(pair.right) <= fused.start }
  claim every at in fused.start..earlier.size() { tiling.pieces[at] == earlier.pieces[at] }
  claim tiling.can_fuse(fused, seam) and tiling.pair_at(seam) == pair
  claim tiling.with_piece(fused).has_fused(earlier, seams + [seam], pair, fused.symbol)
}

// What a search finds are occurrences of its pair, and no two of them overlap.
internal proof fn found_are_apart(tiling: Tiling, position: Int, pair: Pair, cells: [u32]) {
  require tiling.is_valid(), tiling.is_edge(position)
  decreases tiling.size() - position

  spec found = tiling.found_from(position, pair, cells)
  claim every seam in found {
    is_seam(cells, seam)
      and tiling.pair_at(seam) == pair
      and seam - tiling.width(pair.left) >= position
  }

  claim every j in 0..found.size {
    every i in 0..j {
      found[i] + tiling.width(pair.right) + tiling.width(pair.left) <= found[j]
    }
  }

  if tiling.pieces.get(position) is some(left) and tiling.pieces.get(left.end) is some(right) {
    found_are_apart(tiling, left.end, pair, cells)
    found_are_apart(tiling, right.end, pair, cells)
  }
}

internal proof fn splitting_tiles(tiling: Tiling, left: Piece, right: Piece) {
  require tiling.is_valid(), tiling.can_split(left, right)

  spec after = tiling.with_piece(left).with_piece(right)
  claim after.is_valid() and not tiling.is_edge(left.end) and right.end <= tiling.size()
  claim every at: Int { after.is_edge(at) == (at == left.end or tiling.is_edge(at)) }
  claim tiling.pieces[right.end - 1] == tiling.pieces[left.start] and tiling.is_edge(right.end)
}

// Each edge that goes leaves one piece fewer.
internal proof fn losing_edges(before: Tiling, after: Tiling, seams: [Int], end: Int) {
  require every j in 0..seams.size {
    every i in 0..j { seams[i] < seams[j] }
  }

  require every seam in seams { 0 <= seam < end and before.is_edge(seam) }
  require every at in 0..end {
    after.is_edge(at) == (before.is_edge(at) and not seams.has(at))
  }

  decreases max(end, 0)
  claim after.count_below(end) + seams.size == before.count_below(end)

  if end > 0 {
    losing_edges(
      before,
      after,
      if seams.last() == end - 1 { seams[..seams.size - 1] } else { seams },
      end - 1,
    )
  }
}

internal proof fn fusions_remove_edges(
  tiling: Tiling,
  earlier: Tiling,
  seams: [Int],
  pair: Pair,
  symbol: Symbol,
) {
  require earlier.is_valid(), tiling.has_fused(earlier, seams, pair, symbol)
  claim every at in 0..tiling.size() {
    tiling.is_edge(at) == (earlier.is_edge(at) and not seams.has(at))
  }
}

internal proof fn one_piece_has_one_start(tiling: Tiling, piece: Piece, end: Int) {
  require tiling.is_valid(), tiling.has(piece), piece.start < end <= piece.end
  claim tiling.count_below(end) == tiling.count_below(piece.start) + 1

  if end > piece.start + 1 { one_piece_has_one_start(tiling, piece, end - 1) }
}

internal proof fn run_before_is_whole(
  tiling: Tiling,
  twins: Pair,
  id: u32,
  cells: [u32],
  end: Int,
) {
  require tiling.is_valid(), twins.is_twins(), tiling.is_id_of(twins, id, cells)
  require 0 < end <= tiling.size(), tiling.is_edge(end), tiling.pieces[end - 1].symbol == twins.left

  spec step = tiling.step(twins)
  spec start = run_start(cells, id, step, end)
  claim step > 0
    and 0 <= start < end
    and tiling.ends_run(start, cells)
    and tiling.pieces[start].symbol == twins.left
  claim every at in start + 1..end { not tiling.ends_run(at, cells) }

  if holds(cells, end - step, id) { run_before_is_whole(tiling, twins, id, cells, end - step) }
}

internal proof fn run_after_is_whole(
  tiling: Tiling,
  twins: Pair,
  id: u32,
  cells: [u32],
  start: Int,
) {
  require tiling.is_valid(), twins.is_twins(), tiling.is_id_of(twins, id, cells)
  require 0 <= start < tiling.size(),
    tiling.is_edge(start),
    tiling.pieces[start].symbol == twins.left
  decreases tiling.size() - start

  spec step = tiling.step(twins)
  spec end = run_end(cells, id, step, start)
  claim step > 0
    and start < end <= tiling.size()
    and tiling.ends_run(end, cells)
    and tiling.pieces[end - 1].symbol == twins.left
  claim every at in start + 1..end { not tiling.ends_run(at, cells) }

  if holds(cells, start + step, id) { run_after_is_whole(tiling, twins, id, cells, start + step) }
}

internal proof fn seams_are_spaced(tiling: Tiling, pair: Pair, id: u32, cells: [u32]) {
  require tiling.is_valid(), tiling.is_id_of(pair, id, cells), cells.has(id)
  claim tiling.width(pair.left) > 0 and tiling.width(pair.right) > 0
  claim are_spaced(cells, id, tiling.step(pair), tiling.width(pair.left) + tiling.width(pair.right))
}

// A seam is counted unless its left piece belongs to the occurrence before.
internal proof fn counted_unless_taken(
  tiling: Tiling,
  pair: Pair,
  id: u32,
  cells: [u32],
  seam: Int,
) {
  require tiling.is_valid(), tiling.is_id_of(pair, id, cells), holds(cells, seam, id)

  spec step = tiling.step(pair)
  claim tiling.pair_at(seam) == pair
    and tiling.pieces[seam - 1].start == seam - tiling.width(pair.left)
  claim is_counted(cells, id, step, seam)
    == not is_counted(cells, id, step, tiling.pieces[seam - 1].start)
}

// The seams that are counted are the ones that a search from the left finds.
internal proof fn counted_are_found(
  tiling: Tiling,
  pair: Pair,
  id: u32,
  cells: [u32],
  position: Int,
) {
  require tiling.is_valid(), tiling.is_id_of(pair, id, cells), tiling.is_edge(position)

  spec step = tiling.step(pair)

  require not is_counted(cells, id, step, position)
  decreases tiling.size() - position

  claim counted(cells, id, step, cells.size)
    == counted(cells, id, step, position + 1) + tiling.found_from(position, pair, cells)

  if position == tiling.size() or tiling.pieces[position].end == tiling.size() {
    nothing_between(cells, id, step, position + 1, cells.size)
  } else {
    seam = Int(tiling.pieces[position].end)
    end = Int(tiling.pieces[seam].end)
    prove tiling.pieces[seam - 1] == tiling.pieces[position] and tiling.is_edge(seam)
    prove tiling.pieces[end - 1] == tiling.pieces[seam] and tiling.is_edge(end)
    nothing_between(cells, id, step, position + 1, seam)
    if cells[seam] == id {
      nothing_between(cells, id, step, seam + 1, end)
      counted_are_found(tiling, pair, id, cells, end)
    } else {
      counted_are_found(tiling, pair, id, cells, seam)
    }
  }
}
