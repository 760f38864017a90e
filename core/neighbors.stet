// Groups the seams on one side of a pair's occurrences by the pairs that were there. When the pair
// is fused, each group moves to one new pair, so the index only changes once for each group.
import ./cells { wall }
import ./counting { is_rising }
import ./hashing { hash_multiplier }
import ./seam_lists { SeamList, SeamLists, linked, list_of }

pub data Group {
  old_id: u32,
  new_id: u32,
  size: u32,
  // The head of the group's SeamList, and where its next seam is to be written.
  head: u32,
  next: u32 = 0,
}

// A seam that's moving to the new pair of the group in this slot.
type Move { seam: u32, slot: u32 }

const no_group = Group { old_id: wall, new_id: 0, size: 0, head: 0 }

// A group is in one of this many slots from its home on, unless they were all taken.
const max_probes = 16

pub type Neighbors {
  // A hash table of groups by `old_id`. Only as much of it is used as is needed, to stay in cache.
  slots: List<Group> = [],
  mask: u32 = 0,
  // The slots of the groups that found no room near their homes, which come after the table's. Ids
  // that were chosen to collide only end up here.
  overflow: Map<u32, u32> = Map(),
  used_slots: List<u32> = [],
  moves: List<Move> = [],
  // The most moves that there has been room for.
  room: Size = 0,
  // Each group's slot, by its old id.
  places: ProofOnly<SpecMap<u32, u32>> = proof_only(SpecMap<u32, u32>()),
  // The old id of each seam that has been added since `prepare`.
  pub readonly sources: ProofOnly<SpecMap<Int, u32>> = proof_only(SpecMap<Int, u32>()),
}
  claim @used_slots.all_distinct(slot => slot)
  claim every slot in @used_slots { slot < @slots.size and @slots[slot].is_real() }
  claim every slot, group in @slots {
    if group.is_real() { @places.get(group.old_id) is some(place) and place == slot }
  }
  claim every old_id, slot in @places {
    slot < @slots.size and @slots[slot].old_id == old_id and @used_slots.has(slot)
  }

internal fn Neighbors.new() -> Neighbors {
  claim result.is_empty()

  Neighbors {}
}

// Returns the number of groups.
internal fn Neighbors.size(self) -> Size { @used_slots.size }

// Makes room for this many seams and groups, and gives back room that's far more than that.
internal inline fn Neighbors.prepare(edit self, most_seams: Size, most_groups: Size) {
  proved require @is_empty()
  claim @is_filling() and every old_id: u32 { @group_of(old_id) is none }
  claim every seam: Int { not @sources.has(seam) }

  if @room > 4 * most_seams + 65_536 { self = Neighbors {} }
  @room = max(@room, most_seams)
  @moves.reserve(most_seams)

  bits = max(u64(most_groups).bit_width() + 1, 5)
  @mask = u32((1 << bits) - 1)
  @slots.grow_to(@mask + max_probes + most_groups, no_group)
  if not @overflow.is_empty() { @overflow = Map() }
  @sources = proof_only(SpecMap<Int, u32>())
}

// Returns the slot that has an id's group, or else the vacant one where that should go.
internal inline fn Neighbors.slot_for(self, old_id: u32) -> u32 {
  proved require @is_filling() and old_id != wall
  claim @is_slot_for(old_id, result)

  // No choice of ids can put a group in the table far from where its search starts.
  claim 0 <= Int(result) - home_of(old_id, @mask) < 16 or result >= @first_overflow_slot()
  claim terminates

  home = home_of(old_id, @mask)
  for slot in home..home + max_probes {
    if @slots[slot].old_id == old_id or @slots[slot].old_id == wall { return slot }
  }

  @overflow.get(old_id) else u32(@first_overflow_slot() + @used_slots.size)
}

inline fn Neighbors.first_overflow_slot(self) -> Size { Int(@mask) + max_probes }

internal inline fn Neighbors.is_vacant(self, slot: u32) -> Bool { @slots[slot].old_id == wall }

// Starts a group with its first seam. Seams have to be added from left to right.
internal inline fn Neighbors.start_group(
  edit self,
  slot: u32,
  seam: u32,
  old_id: u32,
  new_id: u32,
) {
  proved require @is_filling() and @is_slot_for(old_id, slot) and @group_of(old_id) is none
  proved require old_id != wall and every earlier, _ in @sources { earlier < seam }
  claim @has_added(seam, old_id, new_id, old self)

  proof no_moves_to(@moves, slot)
  if slot >= @first_overflow_slot() { @overflow[old_id] = slot }
  @slots[slot] = Group { old_id, new_id, size: 1, head: seam }
  @used_slots.push(slot)
  @moves.push(Move { seam, slot })
  @places = proof_only(@places.with_entry(old_id, slot))
  @sources = proof_only(@sources.with_entry(seam, old_id))
}

// Adds a seam to a group, and returns its new id.
internal inline fn Neighbors.add(edit self, slot: u32, seam: u32, old_id: u32) -> u32 {
  proved require @is_filling() and @is_slot_for(old_id, slot) and @group_of(old_id) is not none
  proved require every earlier, _ in @sources { earlier < seam }
  claim (old self).new_id_of(old_id) == result and @has_added(seam, old_id, result, old self)

  @moves.push(Move { seam, slot })
  @slots[slot].size += 1
  @sources = proof_only(@sources.with_entry(seam, old_id))
  @slots[slot].new_id
}

// Writes each group's list, and sets its `head`.
internal inline fn Neighbors.write_lists(edit self, edit lists: SeamLists) {
  require @moves.size < linked
  proved require @is_filling()
  claim @is_written_to(lists) and lists.extends(old lists) and @sources == old @sources
  claim every old_id: u32 { @new_id_of(old_id) == (old self).new_id_of(old_id) }
  claim every old_id: u32 {
    if @group_of(old_id) is some(group) { (old lists).has_none_of(group.list()) }
  }

  if @moves.size > @used_slots.size { write_blocks(edit @slots, @used_slots, @moves, edit lists) }
  prove every slot in @used_slots { lists.seams(@slots[slot].list()) == seams_to(@moves, slot) }
  prove every slot in @used_slots { is_rising(seams_to(@moves, slot)) } by {
    moves_keep_their_order(@moves, slot)
  }

  @moves.clear()
}

// Removes a group.
internal inline fn Neighbors.pop(edit self) -> Group? {
  claim @is_left_by(result, old self)

  slot = try @used_slots.pop()
  @places = proof_only(@places.without(@slots[slot].old_id))
  replace(edit @slots[slot], no_group)
}

// test/crafted_inputs.stet copies this hash, and the table's size from `prepare`, to find ids that
// collide. If either changes alone, that script still passes, but tests nothing.
inline fn home_of(old_id: u32, mask: u32) -> u32 {
  claim result <= mask

  u32.wrap((u64(old_id) *% hash_multiplier) >> 32) & mask
}

inline fn write_blocks(edit slots: List<Group>, used: [u32], moves: [Move], edit lists: SeamLists) {
  proved require used.all_distinct(slot => slot) and moves.size < linked
  proved require every move in moves { used.has(move.slot) }
  proved require every slot in used {
    slot < slots.size and slots[slot].tallies(seams_to(moves, slot))
  }

  claim has_same_groups(slots, old slots) and lists.extends(old lists) and are_apart(slots, used)
  claim every slot in used {
    list = slots[slot].list()
    lists.seams(list) == seams_to(moves, slot)
      and lists.has_block_of(list)
      and (old lists).has_none_of(list)
  }

  var room: u32 = 0
  for slot in used { room += slots[slot].size * u32(slots[slot].size > 1) }

  // A group of one needs no block. To save a branch, its seam is written to a spare place.
  start = lists.allocate(room + 1)
  place_blocks(edit slots, used, start, start + room)
  fill_blocks(edit slots, used, moves, edit lists, proof_only(Room { start, spare: start + room }))
}

// Gives each group of several seams a block, between `start` and `spare`.
inline fn place_blocks(edit slots: List<Group>, used: [u32], start: u32, spare: u32) {
  proved require used.all_distinct(slot => slot) and every slot in used { slot < slots.size }
  proved require spare == start + used.sum(slot => room_for(slots, slot))
  claim has_same_groups(slots, old slots) and are_apart(slots, used)
  claim every slot in used {
    slots[slot].is_placed(start, spare) and slots[slot].next == slots[slot].first_place(spare)
  }

  var end = start
  for at, slot in used {
    invariant start <= end and end + used[at..].sum(each => room_for(old slots, each)) == spare
    invariant every each in used[..at] {
      slots[each].is_placed(start, end) and slots[each].next == slots[each].first_place(spare)
    }

    edit group = slots[slot]
    has_block = u32(group.size > 1)
    group.head = group.head * (1 - has_block) + end * has_block
    end += group.size * has_block
    group.next = spare * (1 - has_block) + group.head * has_block
  }
}

inline fn fill_blocks(
  edit slots: List<Group>,
  used: [u32],
  moves: [Move],
  edit lists: SeamLists,
  room: ProofOnly<Room>,
) {
  proved require (every slot in used { slot < slots.size }) and are_apart(slots, used)
  proved require room.start <= room.spare < lists.blocks.size
    and every move in moves { used.has(move.slot) }
  proved require every slot in used {
    group = slots[slot]
    group.size == seams_to(moves, slot).size
      and group.is_placed(room.start, room.spare)
      and group.next == group.first_place(room.spare)
  }

  claim has_same_lists(slots, old slots)
    and lists.only_differs_in(room.start, room.spare + 1, old lists)
  claim every slot in used {
    group = slots[slot]
    group.size <= 1 or lists.blocks[group.head..group.head + group.size] == seams_to(moves, slot)
  }

  for at, move in moves {
    invariant every slot in used {
      group = slots[slot]
      done = seams_to(moves[..at], slot)
      done.size <= group.size
        and group.next == group.first_place(room.spare) + done.size
        and (group.size <= 1
          or every index, seam in done { lists.blocks[group.head + index] == seam })
    }

    proof earlier_moves_are_fewer(moves, move.slot, at + 1)
    edit next = slots[move.slot].next
    lists.write(next, move.seam)
    next += 1
  }
}

// The claims above are written in terms of these definitions.

internal spec fn Neighbors.group_of(self, old_id: u32) -> Group? {
  @slots.get(try @places.get(old_id))
}

internal spec fn Neighbors.new_id_of(self, old_id: u32) -> u32? { @group_of(old_id)?.new_id }

internal spec fn Group.list(self) -> SeamList { list_of(@head, @size) }

internal spec fn Neighbors.has_no_moves(self) -> Bool { @moves.is_empty() }

internal spec fn Neighbors.is_empty(self) -> Bool { @used_slots.is_empty() and @has_no_moves() }

// Whether seams can be added.
internal spec fn Neighbors.is_filling(self) -> Bool {
  opaque
  @first_overflow_slot() <= @slots.size
    and (every slot in @used_slots {
      slot < @first_overflow_slot() + @used_slots.size
        and @is_reached(@slots[slot].old_id, slot)
        and (slot < @first_overflow_slot() or @overflow.get(@slots[slot].old_id) == slot)
        and @slots[slot].tallies(seams_to(@moves, slot))
    })
    and (every old_id, slot in @overflow { @places.get(old_id) == slot })
    and (@moves.size > @used_slots.size
      or (@moves.size == @used_slots.size and every slot in @used_slots { @slots[slot].size == 1 }))
    and are_in_order(@moves)
    and (every move in @moves {
      @used_slots.has(move.slot) and @sources.get(move.seam) == @slots[move.slot].old_id
    })
    and every seam, _ in @sources {
      any move in @moves { move.seam == seam }
    }
}

internal spec fn Neighbors.is_slot_for(self, old_id: u32, slot: u32) -> Bool {
  if @places.get(old_id) is some(place) { return slot == place }

  not @used_slots.has(slot)
    and slot <= @first_overflow_slot() + @used_slots.size
    and @is_reached(old_id, slot)
}

// Whether these are some earlier neighbors with one more seam.
internal spec fn Neighbors.has_added(
  self,
  seam: u32,
  old_id: u32,
  new_id: u32,
  earlier: Neighbors,
) -> Bool {
  @is_filling() and @sources == earlier.sources.with_entry(seam, old_id) and every each: u32 {
    @new_id_of(each) == if each == old_id { new_id } else { earlier.new_id_of(each) }
  }
}

// Whether these are some earlier neighbors without one group, or else there were no groups.
internal spec fn Neighbors.is_left_by(self, popped: Group?, earlier: Neighbors) -> Bool {
  if @sources != earlier.sources or @has_no_moves() != earlier.has_no_moves() { return false }
  group = popped
    else return identical(self, earlier)
      and @size() == 0
      and every old_id: u32 { @group_of(old_id) is none }

  earlier.group_of(group.old_id) == group and every old_id: u32 {
    @group_of(old_id) == if old_id == group.old_id { none } else { earlier.group_of(old_id) }
  }
}

// Whether each group has a list of just its own seams, and no two of those share any room.
internal spec fn Neighbors.is_written_to(self, lists: SeamLists) -> Bool {
  @has_no_moves() and every old_id: u32 {
    if @group_of(old_id) is some(group) {
      group.is_written_to(lists, @sources) and every other_id: u32 {
        if other_id != old_id and @group_of(other_id) is some(other) {
          group.list().is_apart_from(other.list())
        }
      }
    }
  }
}

internal spec fn Group.is_written_to(self, lists: SeamLists, sources: SpecMap<Int, u32>) -> Bool {
  seams = lists.seams(@list())
  0 < @size < linked
    and lists.is_sound(@list())
    and is_rising(seams)
    and (every seam in seams { sources.get(seam) == @old_id })
    and every source, id in sources {
      if id == @old_id {
        any seam in seams { seam == source }
      }
    }
}

// The room that's allocated for the blocks runs from `start` up to and including `spare`.
spec data Room { start: Int, spare: Int }

spec fn Group.is_real(self) -> Bool { @old_id != wall }

spec fn Group.tallies(self, seams: [u32]) -> Bool { @size == seams.size and seams.first() == @head }

spec fn Group.is_placed(self, start: Int, end: Int) -> Bool {
  @size <= 1 or (start <= @head and @head + @size <= end)
}

spec fn Group.first_place(self, spare: Int) -> Int {
  if @size > 1 { Int(@head) } else { spare }
}

spec fn room_for(slots: [Group], slot: u32) -> Int {
  claim result >= 0

  if slot < slots.size and slots[slot].size > 1 { Int(slots[slot].size) } else { 0 }
}

spec fn has_same_groups(slots: [Group], earlier: [Group]) -> Bool {
  slots.size == earlier.size and every slot, group in slots {
    was = earlier[slot]
    group.old_id == was.old_id
      and group.new_id == was.new_id
      and group.size == was.size
      and (group.size > 1 or group.head == was.head)
  }
}

spec fn has_same_lists(slots: [Group], earlier: [Group]) -> Bool {
  has_same_groups(slots, earlier)
    and every slot, group in slots { group.head == earlier[slot].head }
}

spec fn are_apart(slots: [Group], used: [u32]) -> Bool {
  every a in used {
    every b in used {
      a < slots.size
        and b < slots.size
        and (a == b or slots[a].list().is_apart_from(slots[b].list()))
    }
  }
}

// Whether a search for an id would get as far as a slot, or else to the overflow.
spec fn Neighbors.is_reached(self, old_id: u32, slot: u32) -> Bool {
  home = home_of(old_id, @mask)
  (home <= slot < home + max_probes or slot >= @first_overflow_slot())
    and every passed, group in @slots {
      if home <= passed < min(Int(slot), home + max_probes) { group.is_real() }
    }
}

spec fn are_in_order(moves: [Move]) -> Bool {
  every j in 0..moves.size {
    every i in 0..j { moves[i].seam < moves[j].seam }
  }
}

// The seams of the moves to one slot.
spec fn seams_to(moves: [Move], slot: u32) -> [u32] {
  claim result.size <= moves.size
  claim every seam in result { moves.has(Move { seam, slot }) }
  claim every move in moves {
    if move.slot == slot { result.has(move.seam) }
  }

  last = moves.last() else return []
  earlier = seams_to(moves[..moves.size - 1], slot)
  if last.slot == slot { earlier + [last.seam] } else { earlier }
}

proof fn no_moves_to(moves: [Move], slot: u32) {
  claim if every move in moves { move.slot != slot } { seams_to(moves, slot).is_empty() }
}

proof fn earlier_moves_are_fewer(moves: [Move], slot: u32, count: Int) {
  require 0 <= count <= moves.size
  claim seams_to(moves[..count], slot).size <= seams_to(moves, slot).size

  if count < moves.size {
    earlier_moves_are_fewer(moves[..moves.size - 1], slot, count)
  }
}

proof fn moves_keep_their_order(moves: [Move], slot: u32) {
  require are_in_order(moves)
  claim is_rising(seams_to(moves, slot))

  if not moves.is_empty() { moves_keep_their_order(moves[..moves.size - 1], slot) }
}
