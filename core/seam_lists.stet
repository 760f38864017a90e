// Keeps a list of seams for each pair. The seams that a pair starts out with lie side by side in a
// block, from left to right, and any later ones are linked in front of that.
//
// A seam stays in its list when its pair has left it, and may be added again. Its cell says whether
// it's still the pair's.

import hint

// `size` has the bit `linked` if `head` is the index of a link. Otherwise `head` is where the block
// starts, or is the seam itself if there's only one.
pub type SeamList { head: u32 = 0, size: u32 = 0 }

const linked: u32 = 1 << 31

type Link { seam: u32, rest: SeamList }

pub type SeamLists { pub blocks: List<u32> = [], links: List<Link> = [] }

pub fn SeamList.empty() -> SeamList { SeamList {} }

pub fn SeamList.of_one(seam: u32) -> SeamList { SeamList { head: seam, size: 1 } }

// Returns the number of seams, including those that the pair has left.
pub fn SeamList.length(self) -> u32 { @size & ~linked }

// Returns true if the list should be pruned, given its pair's count. That keeps the time to read it
// in proportion to the count.
pub fn SeamList.is_bloated(self, count: u32) -> Bool {
  Int(@length()) >= min(16 * Int(count) + 64, Int(linked) - 1)
}

pub fn SeamLists.new(take blocks: List<u32>) -> SeamLists { SeamLists { blocks } }

// Returns the list of the seams that have been written to this part of `blocks`.
pub fn SeamLists.block(self, start: u32, size: u32) -> SeamList {
  SeamList { head: if size == 1 { @blocks[start] } else { start }, size }
}

// Returns the seams of a list that's just a block.
pub fn SeamLists.seams_in_block(self, list: SeamList) -> [u32] {
  require 1 < list.size < linked

  @blocks[list.head..list.head + list.size]
}

// Returns true if so much has been left behind that the lists should all be made again.
pub fn SeamLists.is_wasteful(self, input_size: Size) -> Bool {
  @links.size > input_size / 2 + 64 or @blocks.size > min(2 * input_size + 64, 3 << 30)
}

pub inline fn SeamLists.add(edit self, edit list: SeamList, seam: u32) {
  if list.size == 0 {
    list = SeamList.of_one(seam)
  } else {
    @links.push(Link { seam, rest: list })
    list = SeamList { head: u32(@links.size - 1), size: (list.length() + 1) | linked }
  }
}

// Returns a list's seams whose cells still hold its pair's id, from left to right.
pub fn SeamLists.current(self, list: SeamList, id: u32, cells: [u32]) -> List<u32> {
  var seams = List<u32>(), rest = list
  while rest.size >= linked {
    seams.push(@links[rest.head].seam)
    rest = @links[rest.head].rest
  }

  if rest.size == 1 {
    seams.push(rest.head)
  } else {
    seams.extend(@blocks[rest.head..rest.head + rest.size])
  }

  var kept = 0
  for at in 0..seams.size {
    if at + 32 < seams.size { cells.prefetch(seams[at + 32]) }
    seam = seams[at]
    seams[kept] = seam
    kept += Int(cells[seam] == id)
  }

  seams.truncate(kept)
  if list.size >= linked {
    seams.sort_by_int(seam => seam)
    seams.dedup()
  }

  seams
}

// Leaves only the current seams in a list.
pub fn SeamLists.prune(edit self, edit list: SeamList, id: u32, cells: [u32]) {
  hint.no_inline()
  seams = @current(list, id, cells)
  start = u32(@blocks.size)
  @blocks.extend(seams)
  list = @block(start, u32(seams.size))
}
