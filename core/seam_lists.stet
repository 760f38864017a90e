// Keeps a list of seams for each pair. The seams that a pair starts out with lie side by side in a
// block, from left to right, and any later ones are linked in front of that.
//
// A seam stays in its list when its pair has left it, and may be added again. Its cell says whether
// it's still the pair's.

// `size` has the bit `linked` if `head` is the index of a link. Otherwise `head` is where the block
// starts, or is the seam itself if there's only one.
pub type SeamList { head: u32 = 0, size: u32 = 0 }

const linked: u32 = 1 << 31

type Link { seam: u32, rest: SeamList }

// A part of `blocks` that no list uses.
type Gap { start: u32, size: u32 }

// Smaller gaps aren't worth keeping track of.
const least_gap = 64

// This leaves room below 2^32 for the lists that one edit prunes.
const max_blocks_size = 3 << 30

pub type SeamLists {
  pub blocks: List<u32> = [],
  links: List<Link> = [],
  // The gaps, by the number of bits in their sizes.
  gaps: List<List<Gap>> = [],
}

pub fn SeamList.empty() -> SeamList { SeamList {} }

// Returns a list with no links.
pub fn SeamList.of(head: u32, size: u32) -> SeamList { SeamList { head, size } }

// Returns true if the list has several seams, and they're all in its block.
pub fn SeamList.is_block(self) -> Bool { 1 < @size < linked }

// Returns the number of seams, including those that the pair has left.
pub fn SeamList.length(self) -> u32 { @size & ~linked }

// Returns true if a list that has grown should be pruned, given its pair's count. So editing one
// spot again and again can't make it slow to read.
pub fn SeamList.is_bloated(self, count: u32) -> Bool {
  Int(@length()) >= min(8 * Int(count) + 64, Int(linked) - 1)
}

pub fn SeamLists.new(take blocks: List<u32>) -> SeamLists { SeamLists { blocks } }

// Returns the list of the seams that have been written to this part of `blocks`.
pub fn SeamLists.block(self, start: u32, size: u32) -> SeamList {
  SeamList { head: if size == 1 { @blocks[start] } else { start }, size }
}

// Returns the seams of a list that's just a block.
pub fn SeamLists.seams_in_block(self, list: SeamList) -> [u32] {
  require list.is_block()

  @blocks[list.head..list.head + list.size]
}

// Returns true if so much has been left behind that the lists should all be made again. That reads
// every cell, so it has to free a fair part of their size.
pub fn SeamLists.is_wasteful(self, seam_count: Size, cell_count: Size) -> Bool {
  @links.size > cell_count / 2 + 64
    or @blocks.size > min(2 * cell_count + 64, max_blocks_size)
    or @blocks.size > 5 * seam_count + cell_count / 4 + 64
}

pub fn SeamLists.has_room_for(self, size: Size) -> Bool { @blocks.size + size <= max_blocks_size }

// Returns the start of some unused room in `blocks`.
pub inline fn SeamLists.allocate(edit self, size: u32) -> u32 {
  if size >= least_gap and @take_gap(size) is some(start) { return start }

  @blocks.grow_by(size, 0)
  u32(@blocks.size - size)
}

// Frees the block of a list that has no links.
pub inline fn SeamLists.release(edit self, list: SeamList) {
  if list.size >= least_gap { @add_gap(Gap { start: list.head, size: list.size }) }
}

fn SeamLists.add_gap(edit self, gap: Gap) {
  @gaps.grow_to(gap.size.bit_width() + 1, [])
  @gaps[gap.size.bit_width()].push(gap)
}

fn SeamLists.take_gap(edit self, size: u32) -> u32? {
  for bits in size.bit_width()..@gaps.size {
    gap = @gaps[bits].last() else continue
    if gap.size < size { continue }

    @gaps[bits].pop()
    @release(SeamList { head: gap.start + size, size: gap.size - size })
    return gap.start
  }

  none
}

// Visits the seams of a list that has no links.
pub inline fn SeamLists.each(self, list: SeamList, visit: fn(u32)) {
  if list.size == 1 { return visit(list.head) }

  for seam in @seams_in_block(list) { visit(seam) }
}

// Keeps the seams of a block that pass a test, of which there have to be several. `prefetch` gets
// each seam some time before the test does.
pub inline fn SeamLists.retain(
  edit self,
  edit list: SeamList,
  prefetch: fn(u32),
  test: fn(u32) -> Bool,
) {
  list.size = u32(move_to_front(edit @blocks[list.head..list.head + list.size], prefetch, test))
}

// Returns how many seams passed. It has no branch on the test, whose answers are hard to predict.
inline fn move_to_front(edit seams: [u32], prefetch: fn(u32), test: fn(u32) -> Bool) -> Size {
  var kept: Size = 0
  for at in 0..seams.size {
    if seams.get(at + 48) is some(later) { prefetch(later) }
    seam = seams[at]
    seams[kept] = seam
    kept += Int(test(seam))
  }

  kept
}

pub inline fn SeamLists.add(edit self, edit list: SeamList, seam: u32) {
  if list.size == 0 {
    list = SeamList.of(seam, 1)
  } else {
    @links.push(Link { seam, rest: list })
    list = SeamList { head: u32(@links.size - 1), size: (list.length() + 1) | linked }
  }
}

// Returns a list's seams whose cells still hold its pair's id, from left to right.
pub fn SeamLists.current(self, list: SeamList, id: u32, cells: [u32]) -> List<u32> {
  claim every seam in result { seam < cells.size and cells[seam] == id }

  var seams = List<u32>(), rest = list
  while rest.size >= linked {
    seams.push(@links[rest.head].seam)
    rest = @links[rest.head].rest
  }

  if rest.size == 1 {
    seams.push(rest.head)
  } else {
    seams.extend(@blocks[rest.head..rest.head + rest.size])
  }

  seams.truncate(
    move_to_front(edit seams, later => cells.prefetch(later), seam => cells[seam] == id)
  )
  if list.size >= linked {
    seams.sort_by_int(seam => seam)
    seams.dedup()
  }

  seams
}

// Leaves only the current seams in a list.
pub fn SeamLists.prune(edit self, edit list: SeamList, id: u32, cells: [u32]) {
  seams = @current(list, id, cells)
  start = u32(@blocks.size)
  @blocks.extend(seams)
  list = @block(start, u32(seams.size))
}
