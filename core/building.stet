// Builds the index from the input's symbols, and its lists and table from the cells and tallies.
part of pair_index

// A loop that reads memory at random asks for it this many passes early.
const lookahead = 40

const batch_size = 1024

// Indexes a sequence of items, given their symbols, which are all less than `alphabet_size`.
pub fn PairIndex.new(take symbols: List<u32>, alphabet_size: Size) -> PairIndex {
  input_size = symbols.size
  tiling: ProofOnly<Tiling> = proof_only(tiling_of(symbols, alphabet_size))
  var tallies = if alphabet_size <= 1024 and alphabet_size * alphabet_size <= input_size {
    tally_by_grid(edit symbols, alphabet_size)
  } else {
    tally_by_left_symbol(edit symbols, alphabet_size)
  }

  if input_size > 0 { symbols[0] |= wall }
  symbols.push(wall)
  var index = PairIndex {
    cells: Cells.new(symbols),
    runs: Runs.new(input_size),
    tallies,
    free_ids: [],
    seam_count: max(input_size - 1, 0),
    tiling,
  }

  index.rebuild_lists()
  for id, edit tally in index.tallies {
    if tally.count == 0 {
      index.free_ids.push(u32(id))
    } else if tally.pair.is_twins() and tally.count > 1 {
      tally.count = u32(count_twins(index.lists.seams_in_block(tally.seams), 1))
    }
  }

  index.rebuild_ids()
  index.settle()
  index
}

// These two replace each symbol but the first with the id of the pair that it's the right of. They
// return the pairs' tallies, in which overlapping occurrences are still counted.

// Has an id for every pair that the alphabet allows.
fn tally_by_grid(edit cells: [u32], alphabet_size: Size) -> List<Tally> {
  // The first cell isn't a seam, so each part starts one later.
  bounds =
    large_lists.bounds_for_cores(max(cells.size - 1, 0)).map(bound => min(bound + 1, cells.size))
  first_lefts = bounds.map(bound => cells.get(bound - 1) else 0)
  part_counts = parallel.map_parts(edit cells, bounds, (place, edit part) => {
    var counts = List.filled(alphabet_size * alphabet_size, u32(0)), left = first_lefts[place]
    for edit cell in part {
      id = left * u32(alphabet_size) + cell
      left = replace(edit cell, id)
      counts[id] += 1
    }

    counts
  })

  List.filled_by(alphabet_size * alphabet_size, id => {
    pair = Pair { left: Symbol(id / alphabet_size), right: Symbol(id % alphabet_size) }
    Tally { pair, count: u32(part_counts.sum(counts => counts[id])) }
  })
}

// Sorts the seams by their left symbols, and numbers the right symbols that each of those meets.
fn tally_by_left_symbol(edit cells: [u32], alphabet_size: Size) -> List<Tally> {
  lefts = cells[..cells.size - 1]
  var ends = List.filled(alphabet_size, u32(0)), total: u32 = 0
  for left in lefts { ends[left] += 1 }
  for edit end in ends { total += replace(edit end, total) }

  var seams = large_lists.filled(lefts.size, u32(0))
  for start, left in lefts {
    if lefts.get(start + lookahead) is some(later) { seams.prefetch(ends[later]) }
    seams[ends[left]] = u32(start + 1)
    ends[left] += 1
  }

  // For each right symbol, this is the number of tallies that there were after its latest.
  var tallies = List<Tally>(), latest = List.filled(alphabet_size, u32(0)), from: u32 = 0
  for left, end in ends {
    earlier_tallies = tallies.size
    for at in replace(edit from, end)..end {
      if seams.get(at + 2 * lookahead) is some(later) { cells.prefetch(later) }
      right = cells[seams[at]]
      if latest[right] <= earlier_tallies {
        tallies.push(Tally { pair: Pair { left: Symbol(left), right: Symbol(right) } })
        latest[right] = u32(tallies.size)
      }

      id = latest[right] - 1
      cells[seams[at]] = id
      tallies[id].count += 1
    }
  }

  tallies
}

// Gives each pair a new list that has just its current seams.
fn PairIndex.rebuild_lists(edit self) {
  @lists = SeamLists.new([])

  // A pair's seams are written from its start up, and `ends` says how far they've got.
  var total: u32 = 0
  var ends = @tallies.map(tally => replace(edit total, total + tally.most_seams()))
  var blocks = large_lists.filled(total, u32(0), spare: total / 2)
  scatter_seams(@cells.values, edit ends, edit blocks)
  @lists = SeamLists.new(blocks)
  var start: u32 = 0
  for id, edit tally in @tallies {
    room = tally.most_seams()
    tally.seams = @lists.block(start, ends[id] - start)
    start += room
  }
}

// Writes each seam to `blocks`, at its pair's entry in `ends`, which then moves up.
fn scatter_seams(cells: [u32], edit ends: [u32], edit blocks: [u32]) {
  // The seams are picked out a batch at a time, so that walls cost no branch.
  var seams = [u32(0); batch_size]
  for start in 0..cells.size by batch_size {
    var count = 0
    for offset, value in cells[start..min(start + batch_size, cells.size)] {
      seams[count] = u32(start + offset)
      count += Int(value < wall)
    }

    for seam in seams[..count] {
      edit end = ends[cells[seam]]
      blocks.prefetch(Int(end) + 16)
      blocks[end] = seam
      end += 1
    }
  }
}

// Each pair that's counted in a run may have one that overlaps it.
fn Tally.most_seams(self) -> u32 {
  if @pair.is_twins() { max(@count, min(2 * @count, @seams.length())) } else { @count }
}

// Makes a new table of the pairs that occur, with room for as many again.
fn PairIndex.rebuild_ids(edit self) {
  proved require @tallies.size <= wall and pairs_are_distinct(@tallies, -1)
  claim are_findable(@ids, @logged_ids, @tallies, -1) and @logged_ids.is_fresh()
  claim self == PairIndex { ..old self, ids: @ids, logged_ids: @logged_ids }

  @logged_ids = PairLog.new()
  @ids = PairTable.new(0)
  @ids = PairTable.new(2 * @tallies.size + 64)
  for id, tally in @tallies {
    invariant every each, earlier in @tallies[..id] {
      earlier.count == 0 or is_in_table(@ids, earlier.pair, each)
    }

    if tally.count > 0 { @ids.add(tally.pair, u32(id)) }
  }
}

// Moves the logged pairs to the table, where edits at one spot find them sooner.
fn PairIndex.empty_log(edit self) {
  proved require @is_consistent(-1)
  claim @is_consistent(-1) and @logged_ids.is_fresh()
  claim self == PairIndex { ..old self, ids: @ids, logged_ids: @logged_ids }

  if @logged_ids.ids.size > @tallies.size / 8 { return @rebuild_ids() }

  for at, id in @logged_ids.ids {
    invariant every each, tally in @tallies {
      tally.count == 0
        or is_in_table(@ids, tally.pair, each)
        or any later in at..@logged_ids.ids.size { @logged_ids.ids[later] == each }
    }

    if @tallies[id].count > 0 { @ids.add(@tallies[id].pair, id) }
  }

  @logged_ids = PairLog.new()
}

// Has a piece for each item.
pub spec fn tiling_of(symbols: [u32], alphabet_size: Int) -> Tiling {
  require symbols.size <= 1 << 48

  Tiling {
    pieces: range_list(0, symbols.size)
      .map(at => Piece { symbol: Symbol(symbols[at]), start: at, end: at + 1 }),
    widths: range_list(0, alphabet_size).map(_ => 1),
  }
}
