// Says what a pair's count should be, given the cells, and how that changes with them. It's all for
// proofs, and none of it runs.
//
// A pair's `step` is how far apart two of its seams are when their occurrences overlap. That's the
// width of its symbol if it's a pair of twins, and 0 for any other pair, which can't overlap
// itself.

internal spec fn holds(cells: [u32], at: Int, id: u32) -> Bool {
  0 <= at < cells.size and cells[at] == id
}

// The number of pieces in the run that ends at a boundary.
internal spec fn run_before(cells: [u32], id: u32, step: Int, end: Int) -> Int {
  decreases max(end, 0)
  claim result >= 1

  if step > 0 and holds(cells, end - step, id) {
    run_before(cells, id, step, end - step) + 1
  } else {
    1
  }
}

// The number of pieces in the run that starts at a boundary.
internal spec fn run_after(cells: [u32], id: u32, step: Int, start: Int) -> Int {
  decreases max(cells.size - start, 0)
  claim result >= 1

  if step > 0 and holds(cells, start + step, id) {
    run_after(cells, id, step, start + step) + 1
  } else {
    1
  }
}

// Every other seam of a run is counted, starting with the first.
internal spec fn is_counted(cells: [u32], id: u32, step: Int, at: Int) -> Bool {
  holds(cells, at, id) and run_before(cells, id, step, at) % 2 == 1
}

// The seams below `end` that are counted, from left to right.
internal spec fn counted(cells: [u32], id: u32, step: Int, end: Int) -> [Int] {
  claim result.size <= max(end - Int(not holds(cells, 0, id)), 0)
  claim every at in result { at < end and is_counted(cells, id, step, at) }

  if end <= 0 { return [] }
  earlier = counted(cells, id, step, end - 1)
  if is_counted(cells, id, step, end - 1) { earlier + [end - 1] } else { earlier }
}

internal spec fn true_count(cells: [u32], id: u32, step: Int) -> Int {
  counted(cells, id, step, cells.size).size
}

// Whether two lists of cells have an id in the same places.
internal spec fn agree_on(id: u32, a: [u32], b: [u32]) -> Bool {
  a.size == b.size and every at in 0..a.size { (a[at] == id) == (b[at] == id) }
}

// Whether the second list of cells has an id wherever the first does, and at just one more seam.
internal spec fn adds_seam(seam: Int, id: u32, a: [u32], b: [u32]) -> Bool {
  a.size == b.size
    and not holds(a, seam, id)
    and holds(b, seam, id)
    and every at in 0..a.size { at == seam or (a[at] == id) == (b[at] == id) }
}

internal spec fn is_rising(seams: [u32]) -> Bool {
  every j in 0..seams.size {
    every i in 0..j { seams[i] < seams[j] }
  }
}

// Whether these are all the seams whose cells hold an id, from left to right.
internal spec fn are_seams_of(seams: [u32], id: u32, cells: [u32]) -> Bool {
  is_rising(seams)
    and (every seam in seams { holds(cells, seam, id) })
    and every at in 0..cells.size {
      if cells[at] == id {
        any seam in seams { seam == at }
      }
    }
}

// Whether any two of an id's seams are a step apart, or else at least `span`.
internal spec fn are_spaced(cells: [u32], id: u32, step: Int, span: Int) -> Bool {
  0 <= step <= span and every j in 0..cells.size {
    every i in 0..j {
      if cells[i] == id and cells[j] == id { j == i + step or j >= i + span }
    }
  }
}

// Takes seams from left to right, and leaves out each that overlaps the last one that it took.
internal spec fn without_overlaps(seams: [u32], span: Int) -> [Int] {
  claim result.size <= seams.size and every kept in result {
    any seam in seams { seam == kept }
  }

  last = seams.last() else return []
  kept = without_overlaps(seams[..seams.size - 1], span)
  if kept.last() is some(previous) and last < previous + span { kept } else { kept + [Int(last)] }
}

internal proof fn count_is_kept(a: [u32], b: [u32], id: u32, step: Int) {
  require agree_on(id, a, b)
  claim true_count(a, id, step) == true_count(b, id, step)

  same_counted(a, b, id, step, a.size)
}

internal proof fn same_counted(a: [u32], b: [u32], id: u32, step: Int, end: Int) {
  require every at in 0..end { holds(a, at, id) == holds(b, at, id) }
  claim counted(a, id, step, end) == counted(b, id, step, end)

  if end > 0 {
    same_counted(a, b, id, step, end - 1)
    same_run_before(a, b, id, step, end - 1)
  }
}

internal proof fn same_run_before(a: [u32], b: [u32], id: u32, step: Int, end: Int) {
  require every at in 0..end { holds(a, at, id) == holds(b, at, id) }
  decreases max(end, 0)
  claim run_before(a, id, step, end) == run_before(b, id, step, end)

  if step > 0 and holds(a, end - step, id) { same_run_before(a, b, id, step, end - step) }
}

internal proof fn same_run_after(a: [u32], b: [u32], id: u32, step: Int, start: Int) {
  require a.size == b.size, every at in start + 1..a.size { holds(a, at, id) == holds(b, at, id) }
  decreases max(a.size - start, 0)
  claim run_after(a, id, step, start) == run_after(b, id, step, start)

  if step > 0 and holds(a, start + step, id) { same_run_after(a, b, id, step, start + step) }
}

// A pair's count is only 0 if no cell has its id.
internal proof fn seams_are_counted(cells: [u32], id: u32, step: Int) {
  claim (true_count(cells, id, step) > 0) == cells.has(id)
}

internal proof fn counted_are_listed(cells: [u32], id: u32, step: Int, end: Int) {
  claim every at in 0..end {
    if is_counted(cells, id, step, at) { counted(cells, id, step, end).has(at) }
  }

  if end > 0 { counted_are_listed(cells, id, step, end - 1) }
}

internal proof fn nothing_between(cells: [u32], id: u32, step: Int, from: Int, to: Int) {
  require from <= to, every at in from..to { not holds(cells, at, id) }
  decreases to - from
  claim counted(cells, id, step, to) == counted(cells, id, step, from)

  if from < to { nothing_between(cells, id, step, from, to - 1) }
}

// A new seam joins two runs, which gain a pair if each had a piece left over.
internal proof fn joining_runs(apart: [u32], joined: [u32], id: u32, step: Int, seam: Int) {
  require adds_seam(seam, id, apart, joined)
  decreases apart.size - seam
  claim true_count(joined, id, step)
    == true_count(apart, id, step) + Int(
      run_before(apart, id, step, seam) % 2 == 1 and run_after(apart, id, step, seam) % 2 == 1
    )
  claim run_before(joined, id, step, seam) == run_before(apart, id, step, seam)
  claim run_after(joined, id, step, seam) == run_after(apart, id, step, seam)

  same_run_before(apart, joined, id, step, seam)
  same_run_after(apart, joined, id, step, seam)
  next = seam + step
  if step > 0 and holds(apart, next, id) {
    // Take away the next seam, add this one, and then put that back.
    other = id +% 1
    neither = apart.with_item_at(next, other)
    first_only = joined.with_item_at(next, other)
    joining_runs(neither, apart, id, step, next)
    joining_runs(first_only, joined, id, step, next)
    lengthening_a_run(neither, first_only, id, step, seam, apart.size)
  } else {
    lengthening_a_run(apart, joined, id, step, seam, apart.size)
  }
}

proof fn lengthening_a_run(a: [u32], b: [u32], id: u32, step: Int, seam: Int, end: Int) {
  require adds_seam(seam, id, a, b), step <= 0 or not holds(a, seam + step, id)
  claim counted(b, id, step, end).size
    == counted(a, id, step, end).size + Int(seam < end and run_before(a, id, step, seam) % 2 == 1)

  if end > 0 {
    lengthening_a_run(a, b, id, step, seam, end - 1)
    if holds(b, end - 1, id) { only_ends_differ(a, b, id, step, end - 1) }
  }
}

// If one list only adds seams to another at the ends of runs, the runs before each seam are the
// same.
internal proof fn only_ends_differ(a: [u32], b: [u32], id: u32, step: Int, seam: Int) {
  require a.size == b.size, holds(b, seam, id)
  require every at in 0..a.size {
    if holds(a, at, id) {
      holds(b, at, id)
    } else {
      step <= 0 or not (holds(b, at, id) and holds(b, at + step, id))
    }
  }

  claim run_before(a, id, step, seam) == run_before(b, id, step, seam)

  if step > 0 and holds(b, seam - step, id) { only_ends_differ(a, b, id, step, seam - step) }
}

// The same, for seams that are added at the starts of runs.
internal proof fn only_starts_differ(a: [u32], b: [u32], id: u32, step: Int, seam: Int) {
  require a.size == b.size, holds(b, seam, id), step > 0
  require every at in 0..a.size {
    if holds(a, at, id) {
      holds(b, at, id)
    } else {
      not (holds(b, at, id) and holds(b, at - step, id))
    }
  }

  decreases a.size - seam
  claim run_after(a, id, step, seam) == run_after(b, id, step, seam)

  if holds(b, seam + step, id) { only_starts_differ(a, b, id, step, seam + step) }
}

// How many pairs some runs lose, if each loses the piece beyond one of these seams. `cells` is
// what they leave, and `are_ends` says which end of its run each seam was at.
internal spec fn pairs_lost(cells: [u32], id: u32, step: Int, seams: [u32], are_ends: Bool) -> Int {
  claim 0 <= result <= seams.size and (step > 0 or result == seams.size)

  seam = seams.last() else return 0
  length = if are_ends {
    run_before(cells, id, step, seam)
  } else {
    run_after(cells, id, step, seam)
  }

  pairs_lost(cells, id, step, seams[..seams.size - 1], are_ends) + length % 2
}

internal proof fn losing_seams(
  before: [u32],
  after: [u32],
  id: u32,
  step: Int,
  seams: [u32],
  are_ends: Bool,
) {
  require before.size == after.size, is_rising(seams), step >= 0
  require every at, cell in before {
    (cell == id) == (after[at] == id or any seam in seams { seam == at })
  }

  require every seam in seams {
    holds(before, seam, id)
      and not holds(after, seam, id)
      and (step == 0 or not holds(before, if are_ends { seam + step } else { seam - step }, id))
  }

  decreases seams.size
  claim true_count(before, id, step)
    == true_count(after, id, step) + pairs_lost(after, id, step, seams, are_ends)

  if seams.last() is some(seam) {
    fewer = before.with_item_at(seam, after[seam])
    losing_seams(fewer, after, id, step, seams[..seams.size - 1], are_ends)
    joining_runs(fewer, before, id, step, seam)
    if step > 0 {
      if are_ends {
        only_ends_differ(after, before, id, step, seam)
      } else {
        only_starts_differ(after, before, id, step, seam)
      }
    }
  }
}

// Leaving out the overlaps from all of a pair's seams gives the ones that are counted.
internal proof fn overlaps_are_left_out(seams: [u32], cells: [u32], id: u32, step: Int, span: Int) {
  require are_seams_of(seams, id, cells), are_spaced(cells, id, step, span)
  require step < span <= 2 * step or step == 0
  claim without_overlaps(seams, span) == counted(cells, id, step, cells.size)

  first_overlaps_are_left_out(seams, cells, id, step, span, seams.size)
}

proof fn first_overlaps_are_left_out(
  seams: [u32],
  cells: [u32],
  id: u32,
  step: Int,
  span: Int,
  taken: Int,
) {
  require are_seams_of(seams, id, cells),
    are_spaced(cells, id, step, span),
    0 <= taken <= seams.size
  require step < span <= 2 * step or step == 0

  spec end = if taken < seams.size { Int(seams[taken]) } else { cells.size }
  claim without_overlaps(seams[..taken], span) == counted(cells, id, step, end)

  if taken == 0 {
    nothing_between(cells, id, step, 0, end)
  } else {
    seam = Int(seams[taken - 1])
    first_overlaps_are_left_out(seams, cells, id, step, span, taken - 1)
    nothing_between(cells, id, step, seam + 1, end)
  }
}

// Without a step, each seam is counted.
internal proof fn each_seam_is_counted(seams: [u32], cells: [u32], id: u32) {
  require are_seams_of(seams, id, cells)
  claim true_count(cells, id, 0) == seams.size

  overlaps_are_left_out(seams, cells, id, 0, 0)
  prove every taken in 0..seams.size + 1 { without_overlaps(seams[..taken], 0).size == taken }
}
