// Finds how a change to a run of one symbol changes the count of that symbol's pair with itself. A
// run of n symbols has n / 2 pairs that don't overlap. Its symbols are equally wide, so its length
// follows from where it starts and ends, and it never has to be walked.
import ./position_set { PositionSet }

pub type Runs {
  // The boundaries where a run starts or ends. A symbol with no twin beside it is a run of one.
  edges: PositionSet,
}

// Starts with each item in a run of its own.
pub fn Runs.new(input_size: Size) -> Runs { Runs { edges: PositionSet.full(input_size) } }

// Joins the two runs that meet at a seam, whose symbols each cover `width` items. Returns the
// number of pairs that this gains.
pub fn Runs.join(edit self, seam: Size, width: Size) -> Size {
  @edges.remove(seam)
  @pairs_across(seam, width)
}

// Cuts a run in two at a seam, and returns the number of pairs that this loses.
pub fn Runs.cut(edit self, seam: Size, width: Size) -> Size {
  @edges.add(seam)
  @pairs_across(seam, width)
}

// Records that the two symbols at a seam, each in a run of its own, have become one.
pub fn Runs.fuse(edit self, seam: Size) { @edges.remove(seam) }

// Records that a symbol in a run of its own has become two, which haven't been joined.
pub fn Runs.split(edit self, seam: Size) { @edges.add(seam) }

fn Runs.pairs_across(self, seam: Size, width: Size) -> Size {
  start = @edges.before(seam) else panic("the input's start is an edge")
  end = @edges.after(seam) else panic("the input's end is an edge")
  pairs_gained((seam - start) / width, (end - seam) / width)
}

// Returns how many more pairs two runs have together than apart. They only gain one if each has a
// symbol left over.
fn pairs_gained(left_length: Size, right_length: Size) -> Size {
  claim result == (left_length + right_length) / 2 - left_length / 2 - right_length / 2

  left_length & right_length & 1
}
