// Divides the input into the ranges that the pieces cover, and keeps the barriers between
// them. Boundary n lies just before the item at position n. A seam is a boundary between two
// ranges.
import ./position_set { PositionSet }

pub type Layout {
  pub readonly input_size: Size,
  // The boundaries where a range starts or ends.
  edges: PositionSet,
  // Many sequences never have a barrier, so this is made for the first one.
  barriers: PositionSet? = none,
}
  claim @input_size < @edges.capacity() and @edges.holds(0) and @edges.holds(@input_size)
  claim every boundary: Int {
    if @edges.holds(boundary) { boundary <= @input_size }
  }
  // No range has a barrier inside it.
  claim if @barriers is some(barriers) {
    @input_size < barriers.capacity() and every boundary: Int {
      if barriers.holds(boundary) { @edges.holds(boundary) }
    }
  }

// Returns a layout in which each item has a range of its own.
internal fn Layout.new(input_size: Size) -> Layout {
  Layout { input_size, edges: PositionSet.full(input_size) }
}

// Returns the start of the range that has this position.
internal fn Layout.start_of(self, position: Size) -> Size {
  require position < @input_size
  claim result <= position
    and @is_edge(result)
    and every at in result + 1..=position { not @is_edge(at) }

  @edges.before(position + 1) else panic("the input's start is an edge")
}

// Returns the end of the range that has this position.
internal fn Layout.end_of(self, position: Size) -> Size {
  require position < @input_size
  claim result > position
    and @is_edge(result)
    and every at in position + 1..result { not @is_edge(at) }

  @edges.after(position) else panic("the input's end is an edge")
}

// Returns true if a range starts or ends at this boundary.
internal fn Layout.is_edge(self, boundary: Int) -> Bool {
  0 <= boundary <= @input_size and @edges.has(boundary)
}

// Tests two boundaries of the input without a branch.
internal inline fn Layout.are_edges(self, first: Size, second: Size) -> Bool {
  claim if @is_edge(first) and @is_edge(second) { result }

  @edges.has(first) & @edges.has(second)
}

internal inline fn Layout.prefetch(self, boundary: Size) { @edges.prefetch(boundary) }

internal fn Layout.has_barrier(self, boundary: Int) -> Bool {
  @barriers is some(barriers) and 0 <= boundary <= @input_size and barriers.has(boundary)
}

// Returns true if there's a barrier after `start` and before `end`.
internal fn Layout.has_barrier_between(self, start: Size, end: Size) -> Bool {
  require start <= @input_size
  claim result == any boundary in start + 1..end { @has_barrier(boundary) }

  @barriers is some(barriers) and barriers.after(start) is some(next) and next < end
}

// Makes one range of the two that meet at a seam. Callers prove that it has no barrier, since
// looking for one here would cost a cache miss for each fusion.
internal inline fn Layout.join(edit self, seam: Size) {
  require 0 < seam < @input_size
  proved require not @has_barrier(seam)

  @edges.remove(seam)
}

// Makes two ranges of the one that a boundary is inside.
internal fn Layout.cut(edit self, boundary: Size) {
  require 0 < boundary < @input_size

  @edges.add(boundary)
}

internal fn Layout.add_barrier(edit self, boundary: Size) {
  require @is_edge(boundary)

  edit barriers = @barriers else return @add_first_barrier(boundary)
  barriers.add(boundary)
}

// This is a function of its own to keep `add_barrier` quick.
fn Layout.add_first_barrier(edit self, boundary: Size) {
  proved require @barriers is none and @is_edge(boundary)

  var barriers = PositionSet.empty(@input_size)
  barriers.add(boundary)
  @barriers = barriers
}

internal fn Layout.remove_barrier(edit self, boundary: Size) {
  require boundary <= @input_size

  if edit @barriers is some(barriers) { barriers.remove(boundary) }
}
