test "groups whose ids all have one home are kept apart, fusion after fusion" {
  var neighbors = Neighbors.new()
  for size in [100, 40, 100] {
    neighbors.prepare(2 * size, size)
    ids = List.filled_by(100_000, id => u32(id)).filter(id => home_of(id, neighbors.mask) == 0)
    for seam in 0..2 * size {
      old_id = ids[seam % size]
      slot = neighbors.slot_for(old_id)
      expect neighbors.is_vacant(slot) == (seam < size)
      if seam < size {
        neighbors.start_group(slot, u32(seam), old_id, old_id + 1)
      } else {
        expect neighbors.add(slot, u32(seam), old_id) == old_id + 1
      }
    }

    var lists = SeamLists.new([])
    neighbors.write_lists(edit lists)
    for at in reverse 0..size {
      group = neighbors.pop() else panic("each id has a group")
      expect group.old_id == ids[at]
      expect lists.seams_in_block(SeamList.of(group.head, group.size)) == [u32(at), u32(at + size)]
    }

    expect neighbors.pop() is none
  }
}
