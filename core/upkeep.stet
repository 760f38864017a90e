// Clears away what edits leave behind. An edit never takes a seam out of a list, or a pair out of
// the table, so those fill up with stale ones. Each limit here lets enough pile up that the edits
// which left it pay for clearing it. None of this changes an answer.
//
// - One pair's list is pruned by `link` if adding a seam makes it bloated, and by `tidy` if
//   `recount` has noted that the pair has dwindled.
// - All the lists are rebuilt by `tidy` if they're wasteful.
// - The table is rebuilt by `tidy` if it's full, and takes over the log's pairs when `link` first
//   has to look one up.
//
// Apart from that, `fuse_all` shortens the list that it's about to use, as `prepare_fusions` may
// have done for it.
part of pair_index

// `scatter_seams` reads this many cells at a time.
const batch_size = 1024

// Clears away what edits have left behind, if it has piled up.
internal inline fn PairIndex.tidy(edit self) {
  proved require @is_valid()
  claim @is_valid() and @stands_for_the_same_as(old self)
  claim before PairIndex.prune(index, id) { index.tallies[id].is_worth_pruning() }

  if @ids.is_full() { @rebuild_ids() }

  // Pruning takes room in the blocks, so their size is checked after each list.
  loop {
    invariant @is_valid() and @stands_for_the_same_as(old self)

    if is_wasteful(@lists, @seam_count, @cells.values.size) { @rebuild_lists() }
    id = @dwindled_ids.pop() else break
    if @tallies[id].has_dwindled() { @prune(id) }
  }
}

// Returns true if a list that has just grown should be pruned, so that editing one spot again and
// again can't make it slow to read. With 8 seams for each occurrence, at least three quarters are
// stale. The 64 more keep a rare pair's list from being pruned every few edits.
fn Tally.is_bloated(self) -> Bool {
  claim if result { @is_worth_pruning() }

  Int(@seams.length()) >= 8 * Int(@count) + 64
}

// Returns true if a pair still occurs, but has left so many of its seams that finding it is slow.
// The limit is looser than that of `is_bloated`, which would cost a compressor nearly 20% of its
// time here, where this costs about 5%. A list of 1,024 seams is quick to read anyway.
inline fn Tally.has_dwindled(self) -> Bool {
  @count > 0 and Int(@seams.length()) > 32 * Int(@count) + 1024
}

// Returns true if so much has been left behind that the lists should all be made again. That reads
// every cell, so it has to free a fair part of their size. Each 64 keeps a tiny input's lists from
// being rebuilt every few edits.
fn is_wasteful(lists: SeamLists, seam_count: Size, cell_count: Size) -> Bool {
  claim if result and seam_count <= cell_count <= 1 << 31 {
    lists.link_count() >= cell_count / 4 or lists.blocks.size >= seam_count + cell_count / 4
  }

  // Edits at one spot keep adding links, which take more memory than a block's seams, and which
  // even pruning doesn't free.
  if lists.link_count() > cell_count / 2 + 64 { return true }

  // Pruning and `fuse_all` keep adding blocks. This holds those to two seams for each cell, and in
  // a very long input to what 32 bits can address.
  if lists.blocks.size > min(2 * cell_count + 64, max_blocks_size) { return true }

  // Fusions keep taking seams away. This gives their memory back once over four fifths of the
  // blocks are stale, if that frees enough to be worth reading the cells.
  lists.blocks.size > 5 * seam_count + cell_count / 4 + 64
}

// Leaves only the current seams in a pair's list.
inline fn PairIndex.prune(edit self, id: u32) {
  proved require @is_valid() and id < @tallies.size and @tallies[id].count > 0
  claim @is_valid() and @only_changes_list(id, old self)

  @lists.prune(edit @tallies[id].seams, id, @cells.values)
  proof extending_keeps_lists(@lists, old @lists)
  proof new_room_is_apart(old @lists, @tallies[id].seams)
}

// Gives each pair a new list that has just its current seams.
fn PairIndex.rebuild_lists(edit self) {
  proved require @tallies.size <= wall
  claim @has_exact_lists() and self == PairIndex { ..old self, lists: @lists, tallies: @tallies }
  claim @tallies.size == old @tallies.size and every id, was in old @tallies {
    @tallies[id].pair == was.pair and @tallies[id].count == was.count
  }

  @lists = SeamLists.new([])

  // A pair's seams are written from its start up, and `ends` says how far they've got.
  var ends = List<u32>(), total: u32 = 0
  ends.reserve_exact(@tallies.size)
  for id, tally in @tallies {
    invariant total == room_below(@tallies, id) and ends.size == id
    invariant every each, end in ends { end == room_below(@tallies, each) }

    ends.push(total)
    total += tally.most_seams()
  }

  var blocks = large_lists.filled(total, u32(0), spare: total / 2)
  spec starts = ends
  scatter_seams(@cells.values, edit ends, edit blocks)
  @lists = SeamLists.new(blocks)
  assign_blocks(edit @tallies, @lists, ends)
  proof room_only_grows(old @tallies, @tallies.size)
  prove every id, tally in @tallies {
    @lists.seams(tally.seams) == @lists.blocks[starts[id]..ends[id]]
  }
}

// Gives each tally the list that has been written from the start of its room.
inline fn assign_blocks(edit tallies: List<Tally>, lists: SeamLists, ends: [u32]) {
  claim tallies.size == old tallies.size
    and every id in 0..tallies.size { has_block(id, tallies, old tallies, lists, ends) }

  var start: u32 = 0
  for id, edit tally in tallies {
    invariant start == room_below(old tallies, id) and tallies[id..] == (old tallies)[id..]

    room = tally.most_seams()
    if ends[id] - start > room { panic("a pair's count allows for all of its seams") }

    tally.seams = lists.block(start, ends[id] - start)
    start += room
  }
}

// Writes each seam to `blocks`, at its pair's entry in `ends`, which then moves up.
fn scatter_seams(cells: [u32], edit ends: [u32], edit blocks: [u32]) {
  proved require ends.size <= wall
  claim has_scattered(cells, cells.size, old ends, ends, blocks)

  // The seams are picked out a batch at a time, so that walls cost no branch.
  var seams = [u32(0); batch_size], start: Size = 0
  while start < cells.size {
    batch_end = min(start + batch_size, cells.size)
    count = pick_seams(cells, start, batch_end, edit seams)
    for at, seam in seams[..count] {
      invariant has_scattered(
        cells,
        if at < count { Int(seams[at]) } else { batch_end },
        old ends,
        ends,
        blocks,
      )

      edit end = ends[cells[seam]]
      blocks.prefetch(Int(end) + 16)
      blocks[end] = seam
      end += 1
    }

    start = batch_end
  }
}

// Lists the seams in a range of the cells, and returns how many there are.
inline fn pick_seams(cells: [u32], start: Size, end: Size, edit seams: [u32; batch_size]) -> Size {
  claim result <= batch_size and are_seams_between(seams[..result], start, end, cells)

  var count: Size = 0
  for offset, value in cells[start..end] {
    seams[count] = u32(start + offset)
    count += Int(value < wall)
  }

  count
}

// Each pair that's counted in a run may have one that overlaps it.
fn Tally.most_seams(self) -> u32 {
  if @pair.is_twins() { max(@count, min(2 * @count, @seams.length())) } else { @count }
}

// Makes a new table of the pairs that occur, with room for as many again.
fn PairIndex.rebuild_ids(edit self) {
  proved require @tallies.size <= wall and pairs_are_distinct(@tallies, -1)
  claim are_findable(@ids, @logged_ids, @tallies, -1) and @logged_ids.is_fresh()
  claim identical(self, PairIndex { ..old self, ids: @ids, logged_ids: @logged_ids })

  @logged_ids = PairLog.new()
  @ids = PairTable.new(0)
  @ids = PairTable.new(2 * @tallies.size + 64)
  for id, tally in @tallies {
    if tally.count > 0 { @ids.add(tally.pair, u32(id)) }
  }
}

// Moves the logged pairs to the table, where edits at one spot find them sooner.
fn PairIndex.empty_log(edit self) {
  proved require @is_consistent(-1)
  claim @is_consistent(-1) and @logged_ids.is_fresh()
  claim identical(self, PairIndex { ..old self, ids: @ids, logged_ids: @logged_ids })

  if @logged_ids.ids.size > @tallies.size / 8 { return @rebuild_ids() }

  for at, id in @logged_ids.ids {
    invariant every each, tally in @tallies {
      tally.count == 0
        or is_in_table(@ids, tally.pair, each)
        or any later in at..@logged_ids.ids.size { @logged_ids.ids[later] == each }
    }

    if @tallies[id].count > 0 { @ids.add(@tallies[id].pair, id) }
  }

  @logged_ids = PairLog.new()
}

// The claims above are written in terms of this definition.

// Whether pruning would drop at least half of a list, so that the edits which left those seams
// behind pay for it. A pair has at most two seams for each occurrence that's counted.
spec fn Tally.is_worth_pruning(self) -> Bool { @seams.length() >= 4 * Int(@count) }
