// Describes each stage of building the index and its lists.
part of pair_index

// The cells that a list is counted for, and the id that its pair has there.
spec data Counted { id: u32, cells: [u32], tiling: Tiling }

proof fn counting_a_list(seams: [u32], pair: Pair, of: Counted) {
  require are_seams_of(seams, of.id, of.cells)
  require not pair.is_twins()
    or seams.is_empty()
    or (of.tiling.is_valid() and of.tiling.is_id_of(pair, of.id, of.cells))

  spec step = of.tiling.step(pair)
  claim true_count(of.cells, of.id, step)
    == if pair.is_twins() and seams.size > 1 {
      without_overlaps(seams, 2 * step).size
    } else {
      seams.size
    }

  if pair.is_twins() and not seams.is_empty() {
    seams_are_spaced(of.tiling, pair, of.id, of.cells)
    overlaps_are_left_out(seams, of.cells, of.id, step, 2 * step)
  } else {
    each_seam_is_counted(seams, of.cells, of.id)
  }
}

spec fn has_distinct_pairs(tallies: [Tally]) -> Bool {
  every i, a in tallies {
    every j, b in tallies { i == j or a.pair != b.pair }
  }
}

spec fn is_renamed(pair: Pair, numbers: Pair, symbols: [Symbol]) -> Bool {
  symbols.get(Int(numbers.left)) == pair.left and symbols.get(Int(numbers.right)) == pair.right
}

spec fn has_same_lists(tallies: [Tally], earlier: [Tally]) -> Bool {
  tallies.size == earlier.size and every id, tally in tallies {
    tally.pair == earlier[id].pair and tally.seams == earlier[id].seams
  }
}

// Whether each cell but the first has the id of the pair of items' numbers that meet there.
spec fn has_ids_of_pairs(cells: [u32], numbers: [u32], tallies: [Tally]) -> Bool {
  cells.size == numbers.size
    and cells.first() == numbers.first()
    and tallies.size <= wall
    and has_distinct_pairs(tallies)
    and every at in 1..cells.size { has_id_at(at, cells, numbers, tallies) }
}

spec fn has_id_at(at: Int, cells: [u32], numbers: [u32], tallies: [Tally]) -> Bool {
  0 < at < cells.size
    and cells.size == numbers.size
    and cells[at] < tallies.size
    and tallies[cells[at]].pair
      == Pair { left: Symbol(numbers[at - 1]), right: Symbol(numbers[at]) }
}

// The same, for the first few of some seams. The others' cells still have their numbers.
spec fn has_ids_up_to(
  count: Int,
  seams: [u32],
  cells: [u32],
  numbers: [u32],
  tallies: [Tally],
) -> Bool {
  cells.size == numbers.size
    and cells.first() == numbers.first()
    and tallies.size <= count
    and has_distinct_pairs(tallies)
    and every at, seam in seams {
      if at < count {
        has_id_at(seam, cells, numbers, tallies)
      } else {
        cells.get(seam) == numbers.get(seam)
      }
    }
}

spec fn grid_id(left: u32, right: u32, item_count: Int) -> Int { left * item_count + right }

spec fn start_of_group(ends: [u32], number: Int) -> Int { Int(ends.get(number - 1) else 0) }

// Whether each seam is listed once, in the group of its left number.
spec fn are_sorted_by_left(seams: [u32], ends: [u32], lefts: [u32]) -> Bool {
  seams.size == lefts.size
    and start_of_group(ends, ends.size) == seams.size
    and (every at, seam in seams {
      0 < seam <= lefts.size and sorted_place(lefts, seam - 1) == at
    })
    and (every each in 0..lefts.size { seams.get(sorted_place(lefts, each)) == each + 1 })
    and every number, end in ends {
      start_of_group(ends, number) <= end <= seams.size
        and every at in start_of_group(ends, number)..end { lefts.get(seams[at] - 1) == number }
    }
}

// How often a number comes before a position.
spec fn count_below(numbers: [u32], number: Int, end: Int) -> Int {
  claim result >= 0

  if end <= 0 {
    0
  } else {
    count_below(numbers, number, end - 1) + Int(numbers.get(end - 1) == number)
  }
}

// How many of the numbers are lower than this one.
spec fn count_of_lower(numbers: [u32], number: Int) -> Int {
  claim result >= 0

  if number <= 0 {
    0
  } else {
    count_of_lower(numbers, number - 1) + count_below(numbers, number - 1, numbers.size)
  }
}

// Where a stable sort would put the number at a position.
spec fn sorted_place(numbers: [u32], at: Int) -> Int {
  number = numbers.get(at) else return -1
  count_of_lower(numbers, number) + count_below(numbers, number, at)
}

// A number's place is in its own group, which is apart from the others, and after the earlier ones.
proof fn places_are_distinct(numbers: [u32], at: Int) {
  require 0 <= at < numbers.size

  spec place = sorted_place(numbers, at)
  claim place < count_of_lower(numbers, numbers[at] + 1)
  claim every other: u32 {
    other == numbers[at]
      or place < count_of_lower(numbers, other)
      or place >= count_of_lower(numbers, other + 1)
  }
}

proof fn every_place_has_a_group(numbers: [u32], item_count: Int) {
  require item_count >= 0, every number in numbers { number < item_count }
  claim count_of_lower(numbers, item_count) == numbers.size
  claim every number in 0..=item_count { count_of_lower(numbers, number) <= numbers.size }
  claim every at in 0..numbers.size { is_in_a_group(at, numbers, item_count) }

  prove every number in 0..item_count + 1 {
    count_of_lower(numbers, number) == numbers.count(each => each < number)
  } by {
    counting_lower_numbers(numbers, number)
  }

  prove every at in 0..numbers.size { is_in_a_group(at, numbers, item_count) } by {
    some_group_has(at, numbers, item_count)
  }
}

spec fn is_in_a_group(at: Int, numbers: [u32], item_count: Int) -> Bool {
  any number in 0..item_count {
    count_of_lower(numbers, number) <= at < count_of_lower(numbers, number + 1)
  }
}

proof fn some_group_has(at: Int, numbers: [u32], item_count: Int) {
  require 0 <= at < count_of_lower(numbers, item_count)
  claim is_in_a_group(at, numbers, item_count)

  if at < count_of_lower(numbers, item_count - 1) { some_group_has(at, numbers, item_count - 1) }
}

proof fn counting_lower_numbers(numbers: [u32], number: Int) {
  claim count_of_lower(numbers, number) == numbers.count(each => each < number)

  if number > 0 {
    counting_lower_numbers(numbers, number - 1)
    prove every end in 0..numbers.size + 1 {
      numbers[..end].count(each => each < number)
        == numbers[..end].count(each => each < number - 1) + count_below(numbers, number - 1, end)
    }
  }
}

// The room that the lists of the ids below this one take.
spec fn room_below(tallies: [Tally], id: Int) -> Int {
  claim result >= 0

  if not 0 < id <= tallies.size { return 0 }
  tally = tallies[id - 1]
  room_below(tallies, id - 1)
    + if tally.pair.is_twins() {
      max(Int(tally.count), min(2 * tally.count, Int(tally.seams.length())))
    } else {
      Int(tally.count)
    }
}

proof fn room_only_grows(tallies: [Tally], count: Int) {
  require 0 <= count <= tallies.size
  claim every j in 0..count + 1 {
    every i in 0..j { room_below(tallies, i + 1) <= room_below(tallies, j) }
  }

  if count > 0 { room_only_grows(tallies, count - 1) }
}

// Whether a tally's list runs from the start of its room, and stays inside that.
spec fn has_block(
  id: Int,
  tallies: [Tally],
  earlier: [Tally],
  lists: SeamLists,
  ends: [u32],
) -> Bool {
  start = room_below(earlier, id)
  tally = tallies.get(id) else return false
  was = earlier.get(id) else return false
  end = ends.get(id) else return false
  tally.pair == was.pair
    and tally.count == was.count
    and start <= end <= room_below(earlier, id + 1)
    and tally.seams.size == end - start < linked
    and if tally.seams.size == 1 {
      lists.blocks.get(start) == tally.seams.head
    } else {
      tally.seams.head == start
    }
}

spec fn are_apart(starts: [u32], ends: [u32]) -> Bool {
  starts.size == ends.size and every j in 0..ends.size {
    every i in 0..j { ends[i] <= starts[j] }
  }
}

// Whether each id's seams below `limit` have been written from its start up. That's only so if none
// has run into the next one's room.
spec fn has_scattered(cells: [u32], limit: Int, starts: [u32], ends: [u32], blocks: [u32]) -> Bool {
  if starts.size != ends.size { return false }
  if not every id, end in ends {
    starts[id] <= end and (end == starts[id] or end <= blocks.size)
  } {
    return false
  }

  if not are_apart(starts, ends) { return true }

  are_in_order = every id, end in ends {
    every at in starts[id]..end {
      blocks[at] < limit
        and cells.get(blocks[at]) == id
        and every earlier in starts[id]..at { blocks[earlier] < blocks[at] }
    }
  }

  are_in_order and every seam, id in cells {
    seam >= limit
      or id >= wall
      or (id < ends.size and any at in starts[id]..ends[id] { blocks[at] == seam })
  }
}

spec fn are_seams_between(seams: [u32], start: Int, end: Int, cells: [u32]) -> Bool {
  is_rising(seams)
    and (every seam in seams { start <= seam < end and is_seam(cells, seam) })
    and every at in start..end {
      not is_seam(cells, at) or any seam in seams { seam == at }
    }
}

// Whether each id has a list of its own, with no links and no seams but its own.
spec fn PairIndex.has_exact_lists(self) -> Bool {
  @tallies.size <= wall and every i, a in @tallies {
    a.seams.size < linked
      and @lists.is_sound(a.seams)
      and are_seams_of(@lists.seams(a.seams), u32(i), @cells.values)
      and every j, b in @tallies { i == j or a.seams.is_apart_from(b.seams) }
  }
}
