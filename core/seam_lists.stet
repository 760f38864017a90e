// Keeps a list of seams for each pair. The seams that a pair starts out with lie side by side in a
// block, from left to right, and any later ones are linked in front of that.
//
// A seam stays in its list when its pair has left it, and may be added again. Its cell says whether
// it's still the pair's. upkeep.stet says when those seams are cleared away.
import ./counting { are_seams_of, holds, is_rising }
import ./gaps { Gaps, least_gap }

// `size` has the bit `linked` if `head` is the index of a link. Otherwise `head` is where the block
// starts, or is the seam itself if there's only one.
pub type SeamList { pub readonly head: u32 = 0, pub readonly size: u32 = 0 }

pub const linked: u32 = 1 << 31

// A list's length stops counting here, though the list can go on growing. That's more seams than
// any pair has at one time, and `is_wasteful` still limits the links.
const max_length: u32 = linked - 1

type Link { seam: u32, rest: SeamList, chain: ProofOnly<Chain> }

// What following a list's links leads to: their seams, and then a list that has no links.
spec data Chain { seams: [u32], base: SeamList }

// This leaves room below 2^32 for the lists that one edit prunes.
pub const max_blocks_size = 3 << 30

pub type SeamLists {
  pub readonly blocks: List<u32> = [],
  links: List<Link> = [],
  gaps: Gaps = Gaps.new(),
}
  claim every at: Int {
    if @gaps.has(at) { at < @blocks.size }
  }
  claim every link in @links {
    link.rest.starts_in(@links)
      and link.chain == link.rest.chain(@links).after(link.seam)
      and link.chain.base.size < linked
  }

internal fn SeamList.empty() -> SeamList { SeamList {} }

// Returns a list with no links.
internal fn SeamList.of(head: u32, size: u32) -> SeamList {
  require size < linked

  SeamList { head, size }
}

// Returns true if the list has several seams, and they're all in its block.
internal fn SeamList.is_block(self) -> Bool { 1 < @size < linked }

// Returns the number of seams, including those that the pair has left, up to `max_length`.
internal fn SeamList.length(self) -> u32 { @size & ~linked }

internal fn SeamLists.new(take blocks: List<u32>) -> SeamLists {
  claim result.blocks == blocks and every at in 0..blocks.size { result.is_used(at) }

  SeamLists { blocks }
}

// Returns the list of the seams that have been written to this part of `blocks`.
internal fn SeamLists.block(self, start: u32, size: u32) -> SeamList {
  SeamList.of(if size == 1 { @blocks[start] } else { start }, size)
}

// Returns the seams of a list that's just a block.
internal fn SeamLists.seams_in_block(self, list: SeamList) -> [u32] {
  require list.is_block()

  @blocks[list.head..list.head + list.size]
}

internal fn SeamLists.link_count(self) -> Size { @links.size }

// Returns true if the blocks may grow by this many seams.
internal fn SeamLists.has_room_for(self, size: Size) -> Bool {
  @blocks.size + size <= max_blocks_size
}

// Returns the start of some unused room in `blocks`.
internal inline fn SeamLists.allocate(edit self, size: u32) -> u32 {
  claim @extends(old self)
  claim every at in result..result + size { @is_used(at) and not (old self).is_used(at) }

  if size >= least_gap and @gaps.take_room(size) is some(start) { return start }

  @blocks.grow_by(size, 0)
  u32(@blocks.size - size)
}

// Writes a seam to some room that has been allocated, which is filled from its start up.
internal inline fn SeamLists.write(edit self, at: u32, seam: u32) {
  @blocks.prefetch(Int(at) + 16)
  @blocks[at] = seam
}

// Frees the block of a list that has no links.
internal inline fn SeamLists.release(edit self, list: SeamList) {
  require list.is_block()
  proved require @has_block_of(list)
  claim every other: SeamList {
    if (old self).base(other).is_apart_from(list) { @keeps(old self, other) }
  }

  @gaps.add(list.head, list.size)
}

// Returns a seam of a list that has no links.
internal inline fn SeamLists.seam_at(self, list: SeamList, index: Size) -> u32 {
  require index < list.size < linked
  claim @seams(list).get(index) == result or not @is_sound(list)

  if list.size == 1 { list.head } else { @blocks[list.head + index] }
}

// Keeps the seams of a block that pass a test. `prefetch` gets each seam some time before the test
// does.
internal inline fn SeamLists.retain(
  edit self,
  edit list: SeamList,
  prefetch: fn(u32),
  test: fn(u32) -> Bool,
) {
  require list.is_block()
  proved require @is_sound(list)
  claim @is_sound(list)
    and @base(list) == list
    and list.is_within(old list)
    and @has_block_of(old list)
  claim every seam in (old self).seams(old list) {
    if test(seam) { @seams(list).has(seam) }
  }

  claim every other: SeamList {
    if (old self).base(other).is_apart_from(old list) { @keeps(old self, other) }
  }

  kept = move_to_front(edit @blocks[list.head..list.head + list.size], prefetch, test)
  list = @block(list.head, u32(kept))
}

// Returns how many seams passed. It has no branch on the test, whose answers are hard to predict.
inline fn move_to_front(edit seams: [u32], prefetch: fn(u32), test: fn(u32) -> Bool) -> Size {
  claim result <= seams.size and are_kept(seams[..result], old seams, test)

  var kept: Size = 0
  for at in 0..seams.size {
    invariant kept <= at and seams[at..] == (old seams)[at..]
    invariant are_kept(seams[..kept], (old seams)[..at], test)

    if seams.get(at + 48) is some(later) { prefetch(later) }
    seam = seams[at]
    seams[kept] = seam
    kept += Int(test(seam))
  }

  kept
}

internal inline fn SeamLists.add(edit self, edit list: SeamList, seam: u32) {
  proved require @is_sound(list)
  claim @is_sound(list) and @seams(list) == [seam] + (old self).seams(old list)
  claim @base(list).is_within((old self).base(old list)) and @extends(old self)

  if list.size == 0 {
    list = SeamList.of(seam, 1)
  } else {
    @links.push(Link { seam, rest: list, chain: proof_only(list.chain(@links).after(seam)) })
    list = SeamList {
      head: u32(@links.size - 1),
      size: min(list.length() + 1, max_length) | linked,
    }
  }
}

// Returns a list's seams whose cells still hold its pair's id, from left to right.
internal fn SeamLists.current(self, list: SeamList, id: u32, cells: [u32]) -> List<u32> {
  proved require @is_sound(list) and @lists_all(list, id, cells)
  claim are_seams_of(result, id, cells)

  var seams = List<u32>(), rest = list
  while rest.size >= linked {
    invariant rest.starts_in(@links) and @base(rest) == @base(list)
    invariant seams + rest.chain(@links).seams == list.chain(@links).seams

    seams.push(@links[rest.head].seam)
    rest = @links[rest.head].rest
  }

  if rest.size == 1 {
    seams.push(rest.head)
  } else {
    seams.extend(@blocks[rest.head..rest.head + rest.size])
  }

  prove seams == @seams(list)
  keep_current(edit seams, id, cells)
  if list.size >= linked { sort_distinct(edit seams) }

  seams
}

inline fn keep_current(edit seams: List<u32>, id: u32, cells: [u32]) {
  claim every seam in seams { holds(cells, seam, id) }
  claim every seam in old seams {
    if holds(cells, seam, id) { seams.has(seam) }
  }

  claim is_rising(seams) or not is_rising(old seams)

  seams.truncate(
    move_to_front(edit seams, later => cells.prefetch(later), seam => cells.get(seam) == id)
  )
}

inline fn sort_distinct(edit seams: List<u32>) {
  claim is_rising(seams)
  claim (every seam in seams { (old seams).has(seam) })
    and every seam in old seams { seams.has(seam) }

  seams.sort_by_int(seam => seam)
  seams.dedup()
}

// Leaves only the current seams in a list.
internal fn SeamLists.prune(edit self, edit list: SeamList, id: u32, cells: [u32]) {
  proved require @is_sound(list) and @lists_all(list, id, cells)
  claim @is_sound(list) and @lists_all(list, id, cells) and @base(list) == list
  claim @extends(old self) and (old self).has_none_of(list)

  seams = @current(list, id, cells)
  start = u32(@blocks.size)
  @blocks.extend(seams)
  list = @block(start, u32(seams.size))
}

// The claims above are written in terms of these definitions.

// All of a list's seams, including any that its pair has left.
internal spec fn SeamLists.seams(self, list: SeamList) -> [u32] {
  Chain { seams, base } = list.chain(@links)
  seams
    + if base.size == 1 {
      [base.head]
    } else if base.end() <= @blocks.size {
      @blocks[base.head..base.end()]
    } else {
      []
    }
}

// The part of a list that comes after its links.
internal spec fn SeamLists.base(self, list: SeamList) -> SeamList { list.chain(@links).base }

// Whether a list has every seam whose cell holds an id.
internal spec fn SeamLists.lists_all(self, list: SeamList, id: u32, cells: [u32]) -> Bool {
  every at in 0..cells.size {
    if cells[at] == id {
      any seam in @seams(list) { seam == at }
    }
  }
}

// Whether a list's links and block are here, with the block's seams from left to right.
internal spec fn SeamLists.is_sound(self, list: SeamList) -> Bool {
  base = @base(list)
  list.starts_in(@links)
    and @has_block_of(base)
    and (base.size <= 1
      or (base.end() <= @blocks.size and is_rising(@blocks[base.head..base.end()])))
}

internal spec fn SeamLists.is_used(self, at: Int) -> Bool {
  0 <= at < @blocks.size and not @gaps.has(at)
}

internal spec fn SeamLists.has_block_of(self, list: SeamList) -> Bool {
  list.size <= 1
    or (list.end() <= @blocks.size and every at in list.head..list.end() { @is_used(at) })
}

internal spec fn SeamLists.has_none_of(self, list: SeamList) -> Bool {
  list.size <= 1 or every at in list.head..list.end() { not @is_used(at) }
}

// Whether all that was in use earlier is still the same.
internal spec fn SeamLists.extends(self, earlier: SeamLists) -> Bool {
  earlier.links.is_prefix_of(@links)
    and earlier.blocks.size <= @blocks.size
    and every at in 0..earlier.blocks.size {
      if earlier.is_used(at) { @is_used(at) and @blocks[at] == earlier.blocks[at] }
    }
}

internal spec fn SeamLists.only_differs_in(self, start: Int, end: Int, other: SeamLists) -> Bool {
  @links == other.links
    and @gaps == other.gaps
    and @blocks.size == other.blocks.size
    and every at, seam in @blocks { start <= at < end or seam == other.blocks[at] }
}

// Whether a list that was sound earlier is still the same.
internal spec fn SeamLists.keeps(self, earlier: SeamLists, list: SeamList) -> Bool {
  not earlier.is_sound(list)
    or (@is_sound(list)
      and @seams(list) == earlier.seams(list)
      and @base(list) == earlier.base(list))
}

internal spec fn list_of(head: u32, size: u32) -> SeamList { SeamList { head, size } }

internal spec fn SeamList.end(self) -> Int { @head + @size }

// These two compare the blocks of lists that have no links.
internal spec fn SeamList.is_apart_from(self, other: SeamList) -> Bool {
  @size <= 1 or other.size <= 1 or @end() <= other.head or other.end() <= @head
}

internal spec fn SeamList.is_within(self, other: SeamList) -> Bool {
  @size <= 1 or (@head == other.head and @size <= other.size)
}

spec fn SeamList.starts_in(self, links: [Link]) -> Bool { @size < linked or @head < links.size }

spec fn SeamList.chain(self, links: [Link]) -> Chain {
  if @size >= linked and @head < links.size {
    links[@head].chain
  } else {
    Chain { seams: [], base: self }
  }
}

spec fn Chain.after(self, seam: u32) -> Chain { Chain { seams: [seam] + @seams, base: @base } }

// Whether these are the seams that pass a test, in the order that they had.
spec fn are_kept(kept: [u32], seams: [u32], test: fn(u32) -> Bool) -> Bool {
  (every seam in kept { seams.has(seam) and test(seam) })
    and (every seam in seams {
      if test(seam) { kept.has(seam) }
    })
    and (is_rising(kept) or not is_rising(seams))
}

internal proof fn extending_keeps_lists(lists: SeamLists, earlier: SeamLists) {
  require lists.extends(earlier)
  claim every list: SeamList { lists.keeps(earlier, list) }
}

// New room is apart from the block of every list that there was.
internal proof fn new_room_is_apart(earlier: SeamLists, list: SeamList) {
  require earlier.has_none_of(list)
  claim every other: SeamList {
    if earlier.is_sound(other) { earlier.base(other).is_apart_from(list) }
  }
}
