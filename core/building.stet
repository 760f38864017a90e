// Builds the index from the input's items.
part of pair_index

// A loop that reads memory at random asks for it this many passes early.
const lookahead = 40

// Indexes a sequence of items, given each one's number, which is its place in `symbols`. The pairs
// are tallied by those numbers, so that the time doesn't depend on how high the symbols are.
internal fn PairIndex.new(
  take numbers: List<u32>,
  symbols: [Symbol],
  widths: ProofOnly<List<Int>>,
) -> PairIndex {
  require numbers.size < wall and symbols.size <= wall
  proved require every number in numbers { number < symbols.size }
  proved require symbols.all_distinct(symbol => symbol)
  proved require every symbol in symbols { widths.get(Int(symbol)) == 1 }
  claim result.is_valid() and result.tiling == tiling_of(numbers, symbols, widths)
  claim every at: Int { result.has_pair_at(at) == (0 < at < numbers.size) }

  input_size = numbers.size
  tiling: ProofOnly<Tiling> = proof_only(tiling_of(numbers, symbols, widths))
  var tallies = if symbols.size <= 1024 and symbols.size * symbols.size <= input_size {
    tally_by_grid(edit numbers, symbols.size)
  } else {
    tally_by_left(edit numbers, symbols.size)
  }

  spec numbered = tallies
  for id, edit tally in tallies {
    invariant tallies.size == numbered.size and tallies[id..] == numbered[id..]
    invariant every done in 0..id { is_renamed(tallies[done].pair, numbered[done].pair, symbols) }

    tally.pair = Pair { left: symbols[Int(tally.pair.left)], right: symbols[Int(tally.pair.right)] }
  }

  numbers.push(wall)
  var cells = Cells.new(numbers)
  if input_size > 0 { cells.set_wall(0, symbols[cells.values[0]]) }
  var index = PairIndex {
    cells,
    runs: Runs.new(input_size),
    tallies,
    free_ids: [],
    seam_count: max(input_size - 1, 0),
    tiling,
  }

  prove index.tiling.is_valid() and walls_have_labels(index.cells, index.tiling)
  index.rebuild_lists()
  index.count_lists()
  index.rebuild_ids()
  index.settle()
  index
}

// Counts each pair's seams, and frees the ids of the pairs that have none.
fn PairIndex.count_lists(edit self) {
  proved require @has_exact_lists() and @free_ids.is_empty() and has_distinct_pairs(@tallies)
  proved require @tiling.is_valid() and cells_have_pairs(@cells.values, @tallies, @tiling)
  proved require every tally in @tallies { @tiling.width(tally.pair.left) == 1 }
  claim @counts(@cells.values)
    and ids_are_free(@free_ids, @tallies)
    and has_same_lists(@tallies, old @tallies)
  claim every tally in @tallies {
    tally.count < 1 << 31 and (tally.count == 0 or tally.pair.newer() < @tiling.widths.size)
  }

  claim identical(self, PairIndex { ..old self, tallies: @tallies, free_ids: @free_ids })

  for id in 0..@tallies.size {
    invariant every free in @free_ids { free < id }

    edit tally = @tallies[id]
    tally.count = count_list(
      @lists,
      tally.seams,
      tally.pair,
      1,
      proof_only(Counted { id: u32(id), cells: @cells.values, tiling: @tiling }),
    )
    if tally.count == 0 { @free_ids.push(u32(id)) }
  }

  prove every id, tally in @tallies { (tally.count > 0) == @cells.values.has(u32(id)) }
}

// Counts a pair's occurrences from a list that has just its seams, and no links. `width` only
// matters if its symbols are twins.
inline fn count_list(
  lists: SeamLists,
  list: SeamList,
  pair: Pair,
  width: Size,
  of: ProofOnly<Counted>,
) -> u32 {
  proved require list.size < linked
    and lists.is_sound(list)
    and are_seams_of(lists.seams(list), of.id, of.cells)
  proved require not pair.is_twins()
    or list.size == 0
    or (of.tiling.is_valid()
      and of.tiling.is_id_of(pair, of.id, of.cells)
      and width == of.tiling.step(pair))
  claim result == true_count(of.cells, of.id, of.tiling.step(pair)) and result <= list.size

  proof counting_a_list(lists.seams(list), pair, of)
  if pair.is_twins() and list.is_block() {
    u32(count_twins(lists.seams_in_block(list), width))
  } else {
    list.size
  }
}

// These two take cells that hold the items' numbers, and replace each but the first with the id of
// the pair that it's the right of. They return the pairs' tallies, whose pairs still hold numbers
// in place of symbols. Overlapping occurrences are still counted too, but those counts are only
// used to size the lists.

// Has an id for every pair of numbers.
fn tally_by_grid(edit cells: [u32], item_count: Size) -> List<Tally> {
  proved require item_count <= 1024 and every number in cells { number < item_count }
  claim has_ids_of_pairs(cells, old cells, result)

  // The first cell isn't a seam, so each part starts one later.
  bounds =
    large_lists.bounds_for_cores(max(cells.size - 1, 0)).map(bound => min(bound + 1, cells.size))
  first_lefts = bounds.map(bound => cells.get(bound - 1) else 0)
  part_counts = parallel.map_parts(edit cells, bounds, (place, edit part) => {
    invariant every at, cell in cells {
      cell
        == if 0 < at < bounds[place] {
          grid_id((old cells)[at - 1], (old cells)[at], item_count)
        } else {
          Int((old cells)[at])
        }
    }

    number_by_grid(edit part, first_lefts[place], item_count)
  })

  tallies = List.filled_by(item_count * item_count, id => {
    Tally { pair: grid_pair(id, item_count), count: u32(part_counts.sum(counts => counts[id])) }
  })

  prove every at in 1..cells.size {
    cells[at] < tallies.size
      and tallies[cells[at]].pair
        == Pair { left: Symbol((old cells)[at - 1]), right: Symbol((old cells)[at]) }
  }

  tallies
}

// Does one core's part, given the item's number before that. Returns how often it met each id.
fn number_by_grid(edit cells: [u32], first_left: u32, item_count: Size) -> List<u32> {
  claim every at, cell in cells {
    cell == grid_id(
      if at == 0 { first_left } else { (old cells)[at - 1] },
      (old cells)[at],
      item_count,
    )
  }

  var counts = List.filled(item_count * item_count, u32(0)), left = first_left
  for edit cell in cells {
    id = left * u32(item_count) + cell
    left = replace(edit cell, id)
    counts[id] += 1
  }

  counts
}

fn grid_pair(id: Int, item_count: Size) -> Pair {
  claim id == grid_id(u32(result.left), u32(result.right), item_count)

  Pair { left: Symbol(id / item_count), right: Symbol(id % item_count) }
}

// Takes the seams by their left numbers, and gives an id to each right number that one of those
// meets.
fn tally_by_left(edit cells: [u32], item_count: Size) -> List<Tally> {
  proved require cells.size < wall
  claim has_ids_of_pairs(cells, old cells, result)

  (seams, ends) = sort_by_left(cells[..cells.size - 1], item_count)

  // For each right number, this is the number of tallies that there were after its latest.
  var tallies = List<Tally>(), latest = List.filled(item_count, u32(0))
  for left, end in ends {
    spec from = start_of_group(ends, left)

    invariant has_ids_up_to(from, seams, cells, old cells, tallies)

    earlier_tallies = tallies.size
    for at in (ends.get(left - 1) else 0)..end {
      invariant has_ids_up_to(at, seams, cells, old cells, tallies)
        and earlier_tallies <= tallies.size
      invariant every id, tally in tallies {
        if id < earlier_tallies {
          Int(tally.pair.left) < left
        } else {
          Int(tally.pair.left) == left and latest.get(Int(tally.pair.right)) == id + 1
        }
      }

      invariant every right, count in latest {
        count <= tallies.size
          and (count <= earlier_tallies or Int(tallies[count - 1].pair.right) == right)
      }

      if seams.get(at + 2 * lookahead) is some(later) { cells.prefetch(later) }
      right = cells[seams[at]]
      if latest[right] <= earlier_tallies {
        tallies.push(Tally { pair: Pair { left: Symbol(left), right: Symbol(right) } })
        latest[right] = u32(tallies.size)
      }

      id = latest[right] - 1
      cells[seams[at]] = id
      tallies[id].count += 1
    }
  }

  tallies
}

// Returns the seams in the order of their left numbers, and where each number's seams end.
fn sort_by_left(lefts: [u32], item_count: Size) -> (List<u32>, List<u32>) {
  claim are_sorted_by_left(result.0, result.1, lefts)

  var ends = group_starts(lefts, item_count), seams = large_lists.filled(lefts.size, u32(0))
  spec starts = ends
  for start, left in lefts {
    invariant every number, end in ends {
      end == starts[number] + count_below(lefts, number, start)
        and end <= count_of_lower(lefts, number + 1)
    }

    invariant every each in 0..start { seams.get(sorted_place(lefts, each)) == each + 1 }
    invariant every number, end in ends {
      every at in starts[number]..end {
        0 < seams[at] <= start
          and lefts[seams[at] - 1] == number
          and sorted_place(lefts, seams[at] - 1) == at
      }
    }

    proof places_are_distinct(lefts, start)
    if lefts.get(start + lookahead) is some(later) { seams.prefetch(ends[later]) }
    seams[ends[left]] = u32(start + 1)
    ends[left] += 1
  }

  proof every_place_has_a_group(lefts, item_count)
  (seams, ends)
}

// Returns where each number would start if they were sorted.
fn group_starts(numbers: [u32], item_count: Size) -> List<u32> {
  claim result.size == item_count and every number in numbers { number < item_count }
  claim every number, start in result { start == count_of_lower(numbers, number) }

  var starts = List.filled(item_count, u32(0)), total: u32 = 0
  for at, number in numbers {
    invariant every each, count in starts { count == count_below(numbers, each, at) }

    starts[number] += 1
  }

  for edit start in starts { total += replace(edit start, total) }

  starts
}

// Has a piece for each item.
internal spec fn tiling_of(numbers: [u32], symbols: [Symbol], widths: [Int]) -> Tiling {
  require numbers.size <= 1 << 48 and every number in numbers { number < symbols.size }

  Tiling {
    pieces: range_list(0, numbers.size)
      .map(at => Piece { symbol: symbols[numbers[at]], start: at, end: at + 1 }),
    widths,
  }
}
