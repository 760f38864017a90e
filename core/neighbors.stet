// Groups the seams on one side of a pair's occurrences by the pairs that were there. When the pair
// is fused, each group moves to one new pair, so the index only changes once for each group.
import ./cells { wall }
import ./seam_lists { SeamLists }

pub data Group {
  old_id: u32,
  new_id: u32,
  size: u32,
  // The head of the group's SeamList, and where its next seam is to be written.
  head: u32,
  next: u32 = 0,
}

type Move { seam: u32, slot: u32 }

const no_group = Group { old_id: wall, new_id: 0, size: 0, head: 0 }

pub type Neighbors {
  // A hash table of groups by `old_id`. Only as much of it is used as is needed, to stay in cache.
  slots: List<Group> = [],
  mask: u32 = 0,
  used_slots: List<u32> = [],
  moves: List<Move> = [],
  // The most moves that there has been room for.
  room: Size = 0,
}

pub fn Neighbors.new() -> Neighbors { Neighbors {} }

// Returns the number of groups.
pub fn Neighbors.size(self) -> Size { @used_slots.size }

// Makes room for this many seams and groups, and gives back room that's far more than that.
pub inline fn Neighbors.prepare(edit self, most_seams: Size, most_groups: Size) {
  if @room > 4 * most_seams + 65_536 { self = Neighbors {} }
  @room = max(@room, most_seams)
  @moves.reserve(most_seams)

  bits = max(u64(most_groups).bit_width() + 1, 5)
  @mask = u32((1 << bits) - 1)
  if @slots.size <= @mask { @slots.grow_to(1 << bits, no_group) }
}

// Adds a seam, and returns its new id. The first seam of each group gets that from `new_id`.
pub inline fn Neighbors.add(edit self, seam: u32, old_id: u32, new_id: fn(u32) -> u32) -> u32 {
  var slot = u32.wrap((u64(old_id) *% 0x9e37_79b9_7f4a_7c15) >> 32) & @mask
  while @slots[slot].old_id != old_id {
    if @slots[slot].old_id == wall {
      @slots[slot] = Group { old_id, new_id: new_id(old_id), size: 0, head: seam }
      @used_slots.push(slot)
      break
    }

    slot = (slot +% 1) & @mask
  }

  @moves.push(Move { seam, slot })
  @slots[slot].size += 1
  @slots[slot].new_id
}

// Writes each group's list, and sets its `head`.
pub inline fn Neighbors.write_lists(edit self, edit lists: SeamLists) {
  if @moves.size > @used_slots.size { @write_blocks(edit lists) }
  @moves.clear()
}

// Removes a group.
pub inline fn Neighbors.pop(edit self) -> Group? {
  slot = try @used_slots.pop()
  replace(edit @slots[slot], no_group)
}

inline fn Neighbors.write_blocks(edit self, edit lists: SeamLists) {
  var room: u32 = 0
  for slot in @used_slots { room += @slots[slot].size * u32(@slots[slot].size > 1) }

  // A group of one needs no block. To save a branch, its seam is written to a spare place.
  var end = lists.allocate(room + 1)
  spare = end + room
  for slot in @used_slots {
    edit group = @slots[slot]
    has_block = u32(group.size > 1)
    group.head = group.head * (1 - has_block) + end * has_block
    end += group.size * has_block
    group.next = spare * (1 - has_block) + group.head * has_block
  }

  for move in @moves {
    edit next = @slots[move.slot].next
    lists.write(next, move.seam)
    next += 1
  }
}
