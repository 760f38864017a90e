// Finds how a change to a run of one symbol changes the count of that symbol's pair with itself. A
// run of n symbols has n / 2 pairs that don't overlap. Its symbols are equally wide, so its length
// follows from where it starts and ends.
import ./position_set { PositionSet }

pub type Runs {
  // Has every boundary where a run starts or ends. A symbol with no twin beside it is a run of one.
  // Fusions don't remove theirs. Instead a search removes those that it finds inside a run, so no
  // part of a run is walked twice.
  marks: PositionSet,
}

pub fn Runs.new(input_size: Size) -> Runs { Runs { marks: PositionSet.full(input_size) } }

// Records that a run may now end at this boundary.
pub fn Runs.mark(edit self, boundary: Size) { @marks.add(boundary) }

// Returns how many more pairs there are if the runs on either side of a seam are one. Their symbols
// each cover `width` items, and the cells between those hold the id `twins`.
pub fn Runs.pairs_across(edit self, seam: Size, width: Size, twins: u32, cells: [u32]) -> Size {
  pairs_gained(@length_before(seam, width, twins, cells), @length_after(seam, width, twins, cells))
}

// Returns the number of symbols in the run that ends at a boundary.
pub fn Runs.length_before(edit self, end: Size, width: Size, twins: u32, cells: [u32]) -> Size {
  if cells[end - width] != twins { return 1 }

  loop {
    mark = @marks.before(end) else panic("the input's start is marked")
    length = u32(end - mark) / u32(width)
    if cells[mark] != twins and length * width == end - mark { return length }
    @marks.remove(mark)
  }
}

// Returns the number of symbols in the run that starts at a boundary.
pub fn Runs.length_after(edit self, start: Size, width: Size, twins: u32, cells: [u32]) -> Size {
  if cells[start + width] != twins { return 1 }

  loop {
    mark = @marks.after(start) else panic("the input's end is marked")
    length = u32(mark - start) / u32(width)
    if cells[mark] != twins and length * width == mark - start { return length }
    @marks.remove(mark)
  }
}

// Returns how many of a pair of twins' seams, given from left to right, don't overlap.
pub fn count_twins(seams: [u32], width: Size) -> Size {
  var count: Size = 0, overlapping = -1
  for seam in seams {
    is_counted = seam != overlapping
    count += Int(is_counted)
    overlapping = (Int(seam) + width) * Int(is_counted)
  }

  count
}

// Returns how many more pairs two runs have together than apart. They only gain one if each has a
// symbol left over.
fn pairs_gained(left_length: Size, right_length: Size) -> Size {
  claim result == (left_length + right_length) / 2 - left_length / 2 - right_length / 2

  left_length & right_length & 1
}
