// Finds how a change to a run of one symbol changes the count of that symbol's pair with itself. A
// run of n pieces has n / 2 pairs that don't overlap. Its pieces are equally wide, so its length
// follows from where it starts and ends.
import ./counting { holds, run_after, run_before, without_overlaps }
import ./position_set { PositionSet }

pub type Runs {
  // Has every boundary where a run starts or ends. A piece with no twin beside it is a run of one.
  // Fusions don't remove theirs. Instead a search removes those that it finds inside a run, so no
  // part of a run is walked twice.
  marks: PositionSet,
}

internal fn Runs.new(input_size: Size) -> Runs {
  claim every at in 0..=input_size { result.has_mark(at) }

  Runs { marks: PositionSet.full(input_size) }
}

// Records that a run may now end at this boundary.
internal fn Runs.mark(edit self, boundary: Size) {
  claim every at: Int { @has_mark(at) == (at == boundary or (old self).has_mark(at)) }

  @marks.add(boundary)
}

// Returns how many more pairs there are if the runs on either side of a seam are one. Their pieces
// each cover `width` items, and the cells between those hold the id `twins`.
internal fn Runs.pairs_across(
  edit self,
  seam: Size,
  width: Size,
  twins: u32,
  cells: [u32],
) -> Size {
  spec start = run_start(cells, twins, width, seam)
  spec end = run_end(cells, twins, width, seam)
  proved require width > 0 and @has_mark(start) and @has_mark(end)
  claim result == Int(
    run_before(cells, twins, width, seam) % 2 == 1 and run_after(cells, twins, width, seam) % 2 == 1
  )
  claim @keeps_marks(old self, start, seam, end)

  pairs_gained(@length_before(seam, width, twins, cells), @length_after(seam, width, twins, cells))
}

// Returns the number of pieces in the run that ends at a boundary.
internal fn Runs.length_before(
  edit self,
  end: Size,
  width: Size,
  twins: u32,
  cells: [u32],
) -> Size {
  spec start = run_start(cells, twins, width, end)
  proved require width > 0 and @has_mark(start)
  claim result == run_before(cells, twins, width, end) and @keeps_marks(old self, start, end, end)

  if cells[end - width] != twins { return 1 }

  loop {
    invariant @keeps_marks(old self, start, end, end)

    mark = @marks.before(end) else panic("the input's start is marked")
    length = u32(end - mark) / u32(width)
    proof steps_back(cells, twins, width, end, length)
    if cells[mark] != twins and length * width == end - mark { return length }
    @marks.remove(mark)
  }
}

// Returns the number of pieces in the run that starts at a boundary.
internal fn Runs.length_after(
  edit self,
  start: Size,
  width: Size,
  twins: u32,
  cells: [u32],
) -> Size {
  spec end = run_end(cells, twins, width, start)
  proved require width > 0 and @has_mark(end)
  claim result == run_after(cells, twins, width, start)
    and @keeps_marks(old self, start, start, end)

  if cells[start + width] != twins { return 1 }

  loop {
    // Only marks inside the run are removed, so the search stops at its end.
    invariant @keeps_marks(old self, start, start, end)

    mark = @marks.after(start) else panic("the input's end is marked")
    length = u32(mark - start) / u32(width)
    proof steps_on(cells, twins, width, start, length)
    if cells[mark] != twins and length * width == mark - start { return length }
    @marks.remove(mark)
  }
}

// Returns how many of a pair of twins' seams, given from left to right, don't overlap.
internal fn count_twins(seams: [u32], width: Size) -> Size {
  claim result == without_overlaps(seams, 2 * width).size

  var count: Size = 0, taken_until = 0
  for at, seam in seams {
    // It has counted the seams so far from the left.
    invariant count == without_overlaps(seams[..at], 2 * width).size
    invariant taken_until
      == if without_overlaps(seams[..at], 2 * width).last() is some(last) {
        last + 2 * width
      } else {
        0
      }

    is_counted = seam >= taken_until
    count += Int(is_counted)
    taken_until = if is_counted { Int(seam) + 2 * width } else { taken_until }
  }

  count
}

// Returns how many more pairs two runs have together than apart. They only gain one if each has a
// piece left over.
fn pairs_gained(left_length: Size, right_length: Size) -> Size {
  claim result == (left_length + right_length) / 2 - left_length / 2 - right_length / 2

  left_length & right_length & 1
}

// The claims above are written in terms of these definitions.

internal spec fn Runs.has_mark(self, boundary: Int) -> Bool { @marks.holds(boundary) }

// Whether it still has an earlier one's marks, apart from those inside two runs that meet at a
// seam.
internal spec fn Runs.keeps_marks(self, earlier: Runs, start: Int, seam: Int, end: Int) -> Bool {
  every at: Int {
    if earlier.has_mark(at) { @has_mark(at) or start < at < seam or seam < at < end }
  }
}

// Where the run that ends at a boundary starts.
internal spec fn run_start(cells: [u32], id: u32, step: Int, end: Int) -> Int {
  decreases max(end, 0)
  claim if step > 0 { result < end and not holds(cells, result, id) }
  claim result == end - run_before(cells, id, step, end) * step

  if step > 0 and holds(cells, end - step, id) {
    run_start(cells, id, step, end - step)
  } else {
    end - step
  }
}

// Where the run that starts at a boundary ends.
internal spec fn run_end(cells: [u32], id: u32, step: Int, start: Int) -> Int {
  decreases max(cells.size - start, 0)
  claim if step > 0 { result > start and not holds(cells, result, id) }
  claim result == start + run_after(cells, id, step, start) * step

  if step > 0 and holds(cells, start + step, id) {
    run_end(cells, id, step, start + step)
  } else {
    start + step
  }
}

proof fn steps_back(cells: [u32], id: u32, step: Int, end: Int, steps: Int) {
  require step > 0
  decreases max(steps, 0)
  claim if 0 < steps < run_before(cells, id, step, end) { holds(cells, end - steps * step, id) }

  if steps > 1 { steps_back(cells, id, step, end - step, steps - 1) }
}

proof fn steps_on(cells: [u32], id: u32, step: Int, start: Int, steps: Int) {
  require step > 0
  decreases max(steps, 0)
  claim if 0 < steps < run_after(cells, id, step, start) { holds(cells, start + steps * step, id) }

  if steps > 1 { steps_on(cells, id, step, start + step, steps - 1) }
}
